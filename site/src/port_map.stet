// A diagram of the whole port. Pointing at a berth picks out its route, and pointing at a stretch
// picks out the berths beyond it.
import extra/zoomable { Zoomable }
import ../../share/chart { Chart, listed_along }
import ../../share/ranking { Shoal }
import ./map_layout
import ./map_layout { Grid, PlacedBerth, PlacedStretch }

// These are in the drawing's own units, which are about pixels.
const sea_width = 44.0
const bend_width = 36.0
const stretch_width = 168.0
const berth_width = 210.0
const row_height = 36.0
const margin = 10.0

// A small port is drawn in this much room too, so that it isn't blown up.
const least_width = 1000.0

fn left_of(column: Int) -> F64 {
  sea_width + bend_width + F64(column) * (stretch_width + bend_width)
}

fn middle_of(row: F64) -> F64 { margin + (row + 0.5) * row_height }

pub view PortMap(chart: Chart, shoals: [Shoal]) {
  live grid = map_layout.arrange(chart)
  live width = max(least_width, left_of(@grid.columns) + berth_width)
  live height = F64(max(@grid.rows, 6)) * row_height + 2.0 * margin
  var pointed_at: Text? = none
  live lit = @pointed_at.map(id => routes_through(chart, id))

  <figure>
    <Zoomable label="Map of the port">
      <svg viewBox="0 0 {@width} {@height}">
        <rect class="sea" width={sea_width} height={@height}/>
        <text class="sea-name" transform="translate(22 16) rotate(-90)">"Open sea"</text>
        for id, placed in @grid.stretches {
          <path class="bend" class.dim={@lit?.has(id) == false} d={way_in(@grid, placed)}/>
        }
        for placed in @grid.berths key placed.berth.id {
          <BerthMark
            grid={@grid}
            placed={placed}
            x={@width - berth_width}
            class.dim={@lit?.has(placed.berth.id) == false}
            on.pointerenter={@pointed_at = placed.berth.id}
            on.pointerleave={@pointed_at = none}
          />
        }
        for id, placed in @grid.stretches {
          <StretchMark
            placed={placed}
            rank={shoals.find_where(shoal => shoal.stretch.id == id)}
            class.dim={@lit?.has(id) == false}
            on.pointerenter={@pointed_at = id}
            on.pointerleave={@pointed_at = none}
          />
        }
      </svg>
    </Zoomable>
    <Legend/>
  </figure>
}

// The ids of the berths that are at or beyond this place, and of every stretch on their routes.
fn routes_through(chart: Chart, id: Str) -> Set<Text> {
  berths = chart.berths.filter(berth => berth.id == id or berth.is_beyond(id))
  var ids = Set.of(berths.flat_map(berth => berth.route.map(it => it.id) + [berth.id]))
  ids.add(id)
  ids
}

fn bend(x: F64, from_y: F64, to_y: F64) -> Text {
  halfway = x + bend_width / 2.0
  "M {x} {from_y} C {halfway} {from_y} {halfway} {to_y} {x + bend_width} {to_y}"
}

fn way_in(grid: Grid, placed: PlacedStretch) -> Text {
  from_row = grid.stretches.get(placed.stretch.parent_id else "")?.row else placed.row
  bend(left_of(placed.column) - bend_width, middle_of(from_row), middle_of(placed.row))
}

// `rank` is its place among the survey requests, counting from 0.
view StretchMark(placed: PlacedStretch, rank: Int?, ...g) {
  live stretch = placed.stretch

  <g
    class="stretch"
    class.reduced={@stretch.is_reduced()}
    class.unassessed={@stretch.unassessed > 0}
    ...
  >
    <a href="/channel/{@stretch.id}" aria-label="{@stretch.name}, {@stretch.usable()} m">
      <title>{@stretch.name}</title>
      <g transform="translate({left_of(placed.column)} {middle_of(placed.row)})">
        <rect y="-13" width={stretch_width} height="26" rx="6"/>
        <text x="14">{shortened(@stretch.name, 15)}</text>
        <text class="depth" x={stretch_width - 8.0}>"{@stretch.usable()}"</text>
        if rank is some(place) {
          <circle cx="-1" r="10"/>
          <text class="rank" x="-1">"{place + 1}"</text>
        }
      </g>
    </a>
  </g>
}

view BerthMark(grid: Grid, placed: PlacedBerth, x: F64, ...g) {
  live berth = placed.berth
  live y = middle_of(placed.row)

  <g
    class="berth"
    class.reduced={@berth.depth < listed_along(@berth.route)}
    class.unassessed={@berth.unassessed() > 0}
    ...
  >
    if grid.stretches.get(@berth.stretch_id()) is some(last) {
      <path d="{bend(left_of(last.column) + stretch_width, middle_of(last.row), @y)} H {x}"/>
    }
    <a href="/berths/{@berth.id}" aria-label="{@berth.name}, {@berth.depth} m">
      <title>{@berth.name}</title>
      <circle cx={x} cy={@y} r="5"/>
      <text x={x + 14.0} y={@y}>{shortened(@berth.name, 18)}</text>
      <text class="depth" x={x + berth_width - 14.0} y={@y}>"{@berth.depth} m"</text>
    </a>
  </g>
}

view Legend() {
  <figcaption class="row muted">
    <span><i></i>"As listed"</span>
    <span><i class="reduced"></i>"Temporary depth"</span>
    <span><i class="unassessed"></i>"Report not counted yet"</span>
    <span class="end wide-only">
      "Meters below chart datum. Circled numbers are the order to survey in."
    </span>
  </figcaption>
}

fn shortened(name: Str, most_bytes: Int) -> Text {
  if name.size <= most_bytes { name } else { "{name.first_bytes(most_bytes - 1).trim()}…" }
}
