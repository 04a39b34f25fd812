// The expected calls, and those that have arrived or been cancelled.
import icons { Icon }
import ../../share/verdicts { ships_on }
import ../../src/account
import ../../src/port
import ../../src/ships { EndedCall }
import ./call_card { CallCard, CallFigures }
import ./call_forms { NewCallDialog }
import ./layout { Shell }
import ./port_time

view ExpectedCalls() at "/ships" in Shell {
  live me = await Server.account.me()
  live chart = await Server.port.chart()
  live expected = await Server.ships.expected()
  live may_keep = @me.allowed.has(:keep_calls)
  var is_adding = false

  <main class="flow">
    <ShipsHeader shows_ended={false}>
      if @may_keep and not @chart.berths.is_empty() {
        <button class="primary" on.click={@is_adding = true}>
          <Icon name={icons.plus}/>"New call"
        </button>
      }
    </ShipsHeader>
    if @expected.calls.is_empty() { <p class="empty">"No ship is expected."</p> }
    <ul class="cards">
      for ship in ships_on(@chart, @expected) {
        <CallCard ship={ship} berths={@chart.berths} may_keep={@may_keep}/>
      }
    </ul>
  </main>
  if @is_adding {
    <NewCallDialog berths={@chart.berths} on.close={@is_adding = false}/>
  }
}

view EndedCalls(before: Text? = none) at "/ships/ended" in Shell {
  live page = await Server.ships.ended(before)

  <main class="flow">
    <ShipsHeader shows_ended={true}/>
    if @page.calls.is_empty() {
      <p class="empty">"There are no arrived or cancelled calls to show."</p>
    }
    <ul class="cards">
      for call in @page.calls { <EndedCard call={call}/> }
    </ul>
    <nav class="row">
      if before is not none { <a href="/ships/ended">"Newest calls"</a> }
      if @page.next is some(next) {
        <a href="/ships/ended?before={next}" class="end">"Older calls"</a>
      }
    </nav>
  </main>
}

view ShipsHeader(shows_ended: Bool, children: view()) {
  <title>"Ships"</title>
  <header>
    <h1>"Ships"</h1>
    <nav class="switch" aria-label="Which calls">
      <a href="/ships" aria-current={if not shows_ended { "page" }}>
        "Expected"
      </a>
      <a href="/ships/ended" aria-current={if shows_ended { "page" }}>
        "Arrived or cancelled"
      </a>
    </nav>
    children()
  </header>
}

view EndedCard(call: EndedCall) {
  live has_arrived = call.outcome is :arrived

  <li class="card report call">
    <div class="stack">
      <div class="row">
        <h3>{call.details.ship}</h3>
        <span class="badge">
          if @has_arrived { "Arrived" } else { "Cancelled" }
        </span>
      </div>
      <p class="due">"{call.berth_name}, was due {port_time.date_time(call.details.due_at)}"</p>
      <CallFigures details={call.details}/>
    </div>
    <small class="muted">
      "{if @has_arrived { "Marked arrived" } else { "Cancelled" }} {port_time.date_time(call.ended_at)}"
    </small>
  </li>
}
