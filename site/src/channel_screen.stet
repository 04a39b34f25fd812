// The channel as a tree, beside whichever stretch is open.
import icons { Icon }
import router
import extra/tree_view
import extra/viewers/trees
import ../../share/chart { Chart }
import ../../src/account
import ../../src/port
import ./channel_forms { NewStretchDialog }
import ./layout { Shell }

pub view ChannelLayout(children: view()) in Shell {
  live me = await Server.account.me()
  live chart = await Server.port.chart()
  live open_id = router.segments().get(1).map(id => Text(id))
  var is_adding = false

  <title>"Channel"</title>
  <main class="channel" class.has-stretch={@open_id is not none}>
    <aside class="stack">
      <div class="row">
        <h2>"Channel"</h2>
        if @me.allowed.has(:keep_channel) {
          <button class="end" on.click={@is_adding = true}>
            <Icon name={icons.plus}/>
            "New stretch"
          </button>
        }
      </div>
      if @chart.stretches.is_empty() {
        <p class="empty">"The survey office hasn't listed any stretches yet."</p>
      } else {
        <ChannelTree chart={@chart} open_id={@open_id}/>
      }
    </aside>
    <article class="stack">children()</article>
  </main>
  if @is_adding {
    <NewStretchDialog chart={@chart} parent_id={@open_id else ""} on.close={@is_adding = false}/>
  }
}

view ChannelTree(chart: Chart, open_id: Text?) {
  live outline = trees.from_records(
    chart.stretches,
    it => trees.Item { id: it.id, label: it.name, detail: "{it.usable()} m", starts_open: true },
    it => it.parent_id,
  )
  live tree = tree_view.tree(
    @outline,
    selected: open_id,
    selects_branches: true,
    on.select: router.push("/channel/{value}"),
  )

  <tree_view.Rows tree={@tree} label="Stretches" class="channel-tree">
    view row(it) {
      <tree_view.TreeRow tree={@tree} row={it}>
        <span>{it.label}</span>
        if chart.stretch(it.id)?.doubted_since is not none {
          <Icon name={icons.flag} class="reduced" aria-label="In doubt"/>
        }
        <small class="muted end">{it.detail}</small>
      </tree_view.TreeRow>
    }
  </tree_view.Rows>
}

view ChannelScreen() at "/channel" in ChannelLayout {
  <p class="empty">
    "The channel is a tree of stretches that branches from the sea to the berths. Choose a stretch to see its reports and its berths."
  </p>
}
