// One stretch, with its open reports and the berths that are reached through it.
import icons { Icon }
import ../../share/chart { Berth, Chart, Stretch }
import ../../src/account { Profile }
import ../../src/log
import ../../src/port
import ../../src/reports
import ./channel_screen { ChannelLayout }
import ./edit_dialogs { StretchEditor }
import ./figures { BerthStatus }
import ./log_screen { LogLines }
import ./port_time
import ./report_card { ReportCards }
import ./void_screen { VoidLink }

view StretchScreen(id: Text) at "/channel/{id}" in ChannelLayout {
  live me = await Server.account.me()
  live chart = await Server.port.chart()
  live here = await Server.reports.oldest_on(id)
  live history = await Server.log.lines(id, none)

  <a class="narrow-only" href="/channel">"← The whole channel"</a>
  if @chart.stretch(id) is some(stretch) {
    <title>{stretch.name}</title>
    <StretchHeader stretch={stretch} chart={@chart} me={@me}/>
    <StretchFigures stretch={stretch}/>
    <h2>"Open reports"</h2>
    if @here.is_empty() { <p class="muted">"Nobody doubts this stretch."</p> }
    if @here.size < stretch.open_reports {
      <p class="muted">
        "These are the oldest {@here.size} of {stretch.open_reports.with_commas()}. "
        <a href="/reports">"See them all"</a>
      </p>
    }
    <ReportCards reports={@here}/>
    <h2>"Berths beyond it"</h2>
    <BerthList berths={@chart.berths_beyond(id)}/>
    <h2>"History"</h2>
    <LogLines lines={@history.lines}/>
    if @history.next is some(next) { <a href="/log?stretch={id}&before={next}">"Older lines"</a> }
  } else {
    <h1>"That stretch isn't in the channel any more."</h1>
  }
}

view StretchHeader(stretch: Stretch, chart: Chart, me: Profile) {
  live parent = chart.stretch(stretch.parent_id else "")
  var is_editing = false

  <header class="row">
    <hgroup>
      <h1>{stretch.name}</h1>
      <p>"Leads on from {@parent?.name else "the open sea"}"</p>
    </hgroup>
    <div class="row end">
      if me.allowed.has(:keep_channel) { <button on.click={@is_editing = true}>"Edit"</button> }
      <a class="button" href="/reports/new?stretch={stretch.id}">
        <Icon name={icons.flag}/>"Report"
      </a>
      if me.allowed.has(:void_survey) { <VoidLink stretch_id={stretch.id}/> }
      if me.allowed.has(:survey) {
        <a class="button primary" href="/survey/{stretch.id}">"Enter survey"</a>
      }
    </div>
  </header>
  if @is_editing {
    <StretchEditor
      stretch={stretch}
      chart={chart}
      may_reroute={me.allowed.has(:reroute)}
      on.close={@is_editing = false}
    />
  }
}

view StretchFigures(stretch: Stretch) {
  <dl class="stats">
    <div>
      <dt>"Usable depth"</dt>
      <dd class.reduced={stretch.is_reduced()}>"{stretch.usable()} m"</dd>
    </div>
    <div><dt>"Listed depth"</dt><dd>"{stretch.listed} m"</dd></div>
    <div>
      <dt>"Last measured"</dt>
      <dd>{stretch.measured_at.map(at => port_time.date(at)) else "Not yet"}</dd>
    </div>
  </dl>
}

view BerthList(berths: [Berth]) {
  if berths.is_empty() {
    <p class="muted">"No berth is reached through this stretch."</p>
  }
  <ul class="list berths-beyond">
    for berth in berths {
      <li>
        <div><a href="/berths/{berth.id}">{berth.name}</a></div>
        <BerthStatus berth={berth}/>
        <strong class="change">"{berth.depth} m"</strong>
      </li>
    }
  </ul>
}
