// One berth, with the route to it and the reports along that.
import locale
import ../../share/chart { Berth, Chart, listed_along, shallowest }
import ../../share/verdicts { ships_on }
import ../../src/account { Profile }
import ../../src/port
import ../../src/reports
import ../../src/ships
import ./call_card { CallCard }
import ./depth_profile { DepthProfile }
import ./edit_dialogs { BerthEditor }
import ./figures { BerthStatus }
import ./layout { Shell }
import ./report_card { ReportCards }

view BerthScreen(id: Text) at "/berths/{id}" in Shell {
  live me = await Server.account.me()
  live chart = await Server.port.chart()
  live open = await Server.reports.open()
  live expected = await Server.ships.expected()

  <main class="flow">
    if @chart.berths.first_where(it => it.id == id) is some(berth) {
      on_the_way = @open.filter(report => berth.is_beyond(report.stretch_id))
      due_here = ships_on(@chart, @expected).filter(ship => ship.berth.id == id)
      <title>{berth.name}</title>
      <BerthHeader berth={berth} chart={@chart} me={@me}/>
      <BerthFigures berth={berth}/>
      <h2>"Expected calls"</h2>
      if due_here.is_empty() { <p class="muted">"No ship is expected here."</p> }
      <ul class="cards">
        for ship in due_here {
          <CallCard ship={ship} berths={@chart.berths} may_keep={@me.allowed.has(:keep_calls)}/>
        }
      </ul>
      <h2>"From the sea to the berth"</h2>
      <DepthProfile berth={berth}/>
      <h2>"Open reports on the way"</h2>
      if on_the_way.is_empty() { <p class="empty">"No stretch of this route is in doubt."</p> }
      <ReportCards reports={on_the_way}/>
    } else {
      <h1>"That berth isn't in the port any more."</h1>
      <a href="/berths">"See all the berths"</a>
    }
  </main>
}

view BerthHeader(berth: Berth, chart: Chart, me: Profile) {
  var is_editing = false

  <header>
    <div class="row"><h1>{berth.name}</h1><BerthStatus berth={berth}/></div>
    if me.allowed.has(:keep_channel) { <button on.click={@is_editing = true}>"Edit"</button> }
  </header>
  if @is_editing {
    <BerthEditor
      berth={berth}
      chart={chart}
      may_reroute={me.allowed.has(:reroute)}
      on.close={@is_editing = false}
    />
  }
}

view BerthFigures(berth: Berth) {
  <dl class="stats">
    <div><dt>"Usable depth"</dt><dd>"{berth.depth} m"</dd></div>
    <div class="named">
      <dt>"Shallowest point"</dt>
      <dd>{locale.list(shallowest(berth.route).map(stretch => stretch.name))}</dd>
    </div>
    <div><dt>"With no open reports"</dt><dd>"{listed_along(berth.route)} m"</dd></div>
  </dl>
}
