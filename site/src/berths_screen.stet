// Every berth, with its depth and the shallowest point on the way to it.
import fields
import icons { Icon }
import extra/data_table
import ../../share/chart { Berth, listed_along, shallowest }
import ../../share/depths { Depth, Meters }
import ../../src/account
import ../../src/port
import ./channel_forms { NewBerthDialog }
import ./figures { BerthStatus }
import ./layout { Shell }

// `lost` is how much depth the open reports are costing it.
data Row { id: Text, name: Text, depth: Depth, listed: Depth, shallowest: Text, lost: Meters }

Row is fields.Fields

fn Row.new(berth: Berth) -> Row {
  listed = listed_along(berth.route)
  Row {
    id: berth.id,
    name: berth.name,
    depth: berth.depth,
    listed,
    shallowest: shallowest(berth.route).map(stretch => stretch.name).join(" and "),
    lost: listed - berth.depth,
  }
}

view BerthsScreen() at "/berths" in Shell {
  live me = await Server.account.me()
  live chart = await Server.port.chart()
  var is_adding = false

  <title>"Berths"</title>
  <main class="flow">
    <header>
      <hgroup>
        <h1>"Berths"</h1>
        <p>"A berth is only as deep as the shallowest point on the way to it."</p>
      </hgroup>
      if @me.allowed.has(:keep_channel) and not @chart.stretches.is_empty() {
        <button on.click={@is_adding = true}><Icon name={icons.plus}/>"New berth"</button>
      }
    </header>
    <BerthTable berths={@chart.berths}/>
  </main>
  if @is_adding {
    <NewBerthDialog chart={@chart} on.close={@is_adding = false}/>
  }
}

view BerthTable(berths: [Berth]) {
  var typed = ""
  live needed = depth_needed(@typed)
  live deep_enough = berths.filter(berth => @needed is some(least) and F64(berth.depth) >= least)
  live why_empty = match (berths.is_empty(), @needed) {
    (true, _) => "No berths have been listed yet."
    (false, none) => "Enter the depth needed as a number, such as 9.85."
    (false, some(_)) => "No berth has that much water."
  }

  live columns = [
    data_table.column("name", "Berth", cell_class: "wrap"),
    data_table.column("depth", "Usable depth", cell_class: "card-top"),
    data_table.column("listed", "As listed", cell_class: "wide-only"),
    data_table.column("shallowest", "Shallowest point", filter: true, cell_class: "wrap"),
    data_table.column("lost", "Status", cell_class: "wrap", searchable: false),
  ]
  live table = data_table.table(
    @deep_enough.map(berth => Row(berth)),
    row => row.id,
    @columns,
    default_sort: "name",
  )
  live shown = @table.visible_columns.map(column => column.field)

  <data_table.DataTable table={@table} label="Berths" empty={@why_empty}>
    view filters() {
      <input
        class="needed"
        aria-label="Depth needed (m)"
        placeholder="Depth needed (m)"
        inputmode="decimal"
        data-never-store=""
        value={edit @typed}
      />
    }
    view cell(row, field) {
      match field {
        "name" => {
          <a class="row-link" href="/berths/{row.id}">{row.name}</a>

          // Only this column can't be turned off, so it stands in for the two that matter.
          if not @shown.has("depth") {
            <div class="stand-in">"Usable " <strong>"{row.depth} m"</strong></div>
          }
          if not @shown.has("lost") {
            <div class="stand-in"><Status id={row.id} berths={berths}/></div>
          }
        }
        "depth" => <strong>"{row.depth} m"</strong>
        "listed" => <span class="muted">"{row.listed} m"</span>
        "lost" => <Status id={row.id} berths={berths}/>
        else => "{@table.cell_text(row, field)}"
      }
    }
  </data_table.DataTable>
}

view Status(id: Str, berths: [Berth]) {
  for berth in berths if berth.id == id { <BerthStatus berth={berth}/> }
}

// A ship's needs may be finer than a tenth. What can't be read gives none, and then no berth is
// listed, since listing them all would look as if they were all deep enough.
fn depth_needed(typed: Str) -> F64? {
  if typed.is_blank() { 0.0 } else { typed.trim().replace(",", ".").to_float() }
}
