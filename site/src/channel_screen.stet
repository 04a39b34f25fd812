// The channel as a tree, which the survey office adds to.
import icons { Icon }
import extra/tree_view
import extra/viewers/trees
import ../../share/chart { Chart }
import ../../src/account
import ../../src/port
import ./channel_forms { NewStretchDialog }
import ./layout { Shell }

view ChannelScreen() at "/channel" in Shell {
  live me = await Server.account.me()
  live chart = await Server.port.chart()
  var is_adding = false

  <title>"Channel"</title>
  <main class="flow">
    <header>
      <h1>"Channel"</h1>
      if @me.allowed.has(:keep_channel) {
        <button on.click={@is_adding = true}><Icon name={icons.plus}/>"New stretch"</button>
      }
    </header>
    if @chart.stretches.is_empty() {
      <p class="empty">"The survey office hasn't listed any stretches yet."</p>
    } else {
      <ChannelTree chart={@chart}/>
    }
  </main>
  if @is_adding {
    <NewStretchDialog chart={@chart} on.close={@is_adding = false}/>
  }
}

view ChannelTree(chart: Chart) {
  live outline = trees.from_records(
    chart.stretches,
    it => trees.Item { id: it.id, label: it.name, detail: "{it.listed} m", starts_open: true },
    it => it.parent_id,
  )
  live tree = tree_view.tree(@outline)

  <tree_view.Rows tree={@tree} label="Stretches" class="channel-tree"/>
}
