// The first screen, which answers the question in the app's name.
import icons { Icon }
import widgets/dialog
import ../../share/chart { Chart, Stretch, listed_along }
import ../../share/ranking
import ../../share/ranking { Shoal }
import ../../share/verdicts { Ship, ships_on }
import ../../src/account
import ../../src/port
import ../../src/sample
import ../../src/ships
import ./layout { Shell }
import ./port_map { PortMap }
import ./shoal_card { ShoalCard }
import ./trip_planner { TripPlanner }

view Desk() at "/" in Shell {
  live me = await Server.account.me()
  live chart = await Server.port.chart()
  live expected = await Server.ships.expected()
  live due = ships_on(@chart, @expected)
  live shoals = ranking.rank(@chart, @due)

  // The map has a row for each berth, so a large port's would push the ranking far down the page.
  live is_map_first = @chart.berths.size <= 14

  <main class="flow">
    <header>
      <hgroup>
        <h1>"Which shoal to survey first"</h1>
        <p>
          "Doubtful stretches, ranked by the ships that they hold in the next week, and then by the berths that they're really limiting."
        </p>
      </hgroup>
      if not @chart.stretches.is_empty() {
        <a class="button" class.primary={@me.role is :pilot} href="/reports/new">
          <Icon name={icons.flag}/>
          "Report shallow water"
        </a>
      }
    </header>
    if @chart.stretches.is_empty() {
      <NoChannel may_keep={@me.allowed.has(:keep_channel)}/>
    } else {
      <UnassessedAlert chart={@chart}/>
      <Totals chart={@chart} first={@shoals.first()?.stretch}/>
      if @is_map_first { <PortMap chart={@chart} shoals={@shoals}/> }
      <h2>"Survey requests"</h2>
      <Requests shoals={@shoals} chart={@chart} due={@due} may_survey={@me.allowed.has(:survey)}/>
      if not @is_map_first { <PortMap chart={@chart} shoals={@shoals}/> }
    }
  </main>
}

view Requests(shoals: [Shoal], chart: Chart, due: [Ship], may_survey: Bool) {
  if shoals.is_empty() {
    <p class="empty">"No stretch is in doubt, so every berth has its listed depth."</p>
  }
  <div class="requests">
    <ol class="cards">
      for i, shoal in shoals key shoal.stretch.id {
        <ShoalCard shoal={shoal} place={i + 1} may_survey={may_survey}/>
      }
    </ol>
    if shoals.size > 1 {
      <TripPlanner shoals={shoals} berths={chart.berths} ships={due}/>
    }
  </div>
}

view NoChannel(may_keep: Bool) {
  <div class="empty stack">
    <p>"The survey office hasn't listed the channel yet."</p>
    if may_keep {
      <div class="row">
        <a class="button primary" href="/channel">"List the first stretch"</a>
        <button on.click={await offer_sample()}>"Load a sample port"</button>
      </div>
    }
  </div>
}

fn offer_sample() {
  detail = "It's made up, and its reports stay on record for good. Only load it on a trial server."
  if await dialog.confirm("Load a sample port?", detail: detail, accept: "Load it") {
    await Server.sample.load()
  }
}

// The ranking can't weigh these reports, so they're called out above it.
view UnassessedAlert(chart: Chart) {
  live count = chart.stretches.sum(stretch => stretch.unassessed)

  if @count > 0 {
    <p class="alert danger">
      <span>
        "{@count.with_noun("report has", "reports have")} no temporary depth yet, so there may be less water than is shown here. "
        <a href="/reports">"See the reports"</a>
      </span>
    </p>
  }
}

view Totals(chart: Chart, first: Stretch?) {
  live losses = chart.berths.map(berth => listed_along(berth.route) - berth.depth)

  <dl class="stats">
    <div class="named">
      <dt>"Survey first"</dt><dd class.reduced={first is not none}>{first?.name else "Nothing"}</dd>
    </div>
    <div>
      <dt>"Berths that lost depth"</dt>
      <dd>"{@losses.count(loss => loss > 0.0)} of {chart.berths.size}"</dd>
    </div>
    <div><dt>"Lost over all berths"</dt><dd>"{@losses.sum()} m"</dd></div>
    <div><dt>"Open reports"</dt><dd>"{chart.stretches.sum(it => it.open_reports)}"</dd></div>
  </dl>
}
