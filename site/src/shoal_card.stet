// One survey request in the ranking, with the ships that it holds and what each berth beyond it has
// to gain.
import locale
import ../../share/chart { Stretch }
import ../../share/ranking { Shoal, Stake }
import ../../share/verdicts { Ship }
import ./figures { DepthChange }
import ./port_time { TimeAgo }
import ./ship_marks { ShipAndTime }

pub view ShoalCard(shoal: Shoal, place: Int, may_survey: Bool) {
  live stretch = shoal.stretch
  live limited = shoal.stakes.filter(stake => stake.is_limited)
  live others = shoal.stakes.filter(stake => not stake.is_limited)

  <li class="card shoal" class.idle={@limited.is_empty() and shoal.held.is_empty()}>
    <span class="place">"{place}"</span>
    <div class="stack">
      <header>
        <div>
          <h3><a href="/channel/{@stretch.id}">{@stretch.name}</a></h3>
          <Doubt stretch={@stretch}/>
        </div>
        <dl class="figures">
          <div><dt>"Limits"</dt><dd>{@limited.size.with_noun("berth", "berths")}</dd></div>
          <div><dt>"Could win back"</dt><dd>"{shoal.total_gain()} m"</dd></div>
        </dl>
        if may_survey {
          <a
            class="button"
            class.primary={place == 1}
            href="/survey/{@stretch.id}"
            aria-label="Enter a survey of {@stretch.name}"
          >
            "Enter survey"
          </a>
        }
      </header>
      <HeldShips ships={shoal.held} stretch={@stretch}/>
      if not @limited.is_empty() {
        <Stakes stakes={@limited} stretch={@stretch} class="limited"/>
      }
      if not @others.is_empty() {
        <details>
          <summary>
            "{@others.size.with_noun("berth lies", "berths lie")} beyond it with nothing to win yet"
          </summary>
          <Stakes stakes={@others} stretch={@stretch} class="others"/>
        </details>
      }
    </div>
  </li>
}

view Doubt(stretch: Stretch) {
  <small class="muted">
    if stretch.is_reduced() {
      <strong class="reduced">"{stretch.usable()} m"</strong>
      " for now, listed {stretch.listed} m"
    } else {
      "Listed {stretch.listed} m"
    }
    " · {stretch.open_reports.with_noun("report", "reports")}"
    if stretch.doubted_since is some(since) {
      ", first noticed "
      <TimeAgo at={since}/>
    }
  </small>
  if stretch.unassessed > 0 { <span class="badge danger">"Needs a temporary depth"</span> }
}

view HeldShips(ships: [Ship], stretch: Stretch) {
  <ul class="stakes held">
    for ship in ships {
      others = ship.causes().filter(it => it.id != stretch.id).map(it => it.name)
      <li>
        <span>"Holds " <ShipAndTime ship={ship}/></span>
        if not others.is_empty() {
          <small class="muted">"also held by {locale.list(others)}"</small>
        }
      </li>
    }
  </ul>
}

view Stakes(stakes: [Stake], stretch: Stretch, ...ul) {
  <ul class="stakes" ...>
    for stake in stakes key stake.berth.id {
      berth = stake.berth
      <li>
        <a href="/berths/{berth.id}">{berth.name}</a>
        <small class="muted">{explanation(stake, stretch)}</small>
        <DepthChange from={berth.depth} to={stake.best()}/>
      </li>
    }
  </ul>
}

// Says why a berth wouldn't get the stretch's whole listed depth. Only a ship is said to be held.
fn explanation(stake: Stake, surveyed: Stretch) -> Text {
  shallowest = stake.berth.route.filter(it => it.id != surveyed.id and it.usable() == stake.best())
  if shallowest.is_empty() or stake.best() == surveyed.listed { return "" }

  names = locale.list(shallowest.map(it => it.name))
  if stake.gain > 0.0 { return "then shallowest at {names}" }
  if stake.is_limited { "needs {names} surveyed too" } else { "shallowest at {names}" }
}
