// A diagram of the whole port. Pointing at a berth picks out its route, and pointing at a stretch
// picks out the berths beyond it.
import ../../share/chart { Chart, listed_along }
import ../../share/ranking { Shoal }
import ./map_frame { MapFrame, Point }
import ./map_labels { Label, line_height }
import ./map_layout
import ./map_layout { Grid, PlacedBerth, PlacedStretch }

// These are in the drawing's own units, which are about pixels.
const sea_width = 44.0
const bend_width = 36.0
const margin = 10.0

// A small port is drawn in this much room too, so that it isn't blown up.
const least_width = 1000.0

// Each column is as wide as its widest name needs, and the rows are as tall as the tallest needs.
data Sizes { column_widths: List<F64>, berth_width: F64 = 210.0, row_height: F64 = 36.0 }

// What's added to a name's width is for its depth and the gaps around them.
fn Sizes.new(grid: Grid) -> Sizes {
  var sizes = Sizes { column_widths: List.filled(grid.columns, 168.0) }, extra_height = 0.0
  for _, placed in grid.stretches {
    label = Label(placed.stretch.name)
    edit width = sizes.column_widths[placed.column]
    width = max(width, label.width() + 62.0)
    extra_height = max(extra_height, label.extra_height())
  }

  for placed in grid.berths {
    label = Label(placed.berth.name)
    sizes.berth_width = max(sizes.berth_width, label.width() + 88.0)
    extra_height = max(extra_height, label.extra_height())
  }

  sizes.row_height += extra_height
  sizes
}

fn Sizes.left_of(self, column: Int) -> F64 {
  sea_width + F64(column + 1) * bend_width + @column_widths[..column].sum()
}

fn Sizes.middle_of(self, row: F64) -> F64 { margin + (row + 0.5) * @row_height }

fn Sizes.center_of(self, placed: PlacedStretch) -> Point {
  x = @left_of(placed.column) + @column_widths[placed.column] / 2.0
  Point { x, y: @middle_of(placed.row) }
}

pub view PortMap(chart: Chart, shoals: [Shoal]) {
  live grid = map_layout.arrange(chart)
  live sizes = Sizes(@grid)
  live width = max(least_width, @sizes.left_of(@grid.columns) + @sizes.berth_width)
  live height = F64(max(@grid.rows, 6)) * @sizes.row_height + 2.0 * margin
  live first = shoals.first().map(shoal => shoal.stretch.id)
  live focus = @grid.stretches.get(@first else "").map(placed => @sizes.center_of(placed))
    else Point { x: 0.0, y: @height / 2.0 }
  var pointed_at: Text? = none
  live lit = @pointed_at.map(id => routes_through(chart, id))

  <figure>
    <MapFrame width={@width} height={@height} focus={@focus}>
      <svg viewBox="0 0 {@width} {@height}">
        <rect class="sea" width={sea_width} height={@height}/>
        <text class="sea-name" transform="translate(22 16) rotate(-90)">"Open sea"</text>
        for id, placed in @grid.stretches {
          <path class="bend" class.dim={@lit?.has(id) == false} d={way_in(@grid, @sizes, placed)}/>
        }
        for placed in @grid.berths key placed.berth.id {
          <BerthMark
            grid={@grid}
            placed={placed}
            sizes={@sizes}
            x={@width - @sizes.berth_width}
            class.dim={@lit?.has(placed.berth.id) == false}
            on.pointerenter={@pointed_at = placed.berth.id}
            on.pointerleave={@pointed_at = none}
          />
        }
        for id, placed in @grid.stretches {
          <StretchMark
            placed={placed}
            sizes={@sizes}
            rank={shoals.find_where(shoal => shoal.stretch.id == id)}
            class.dim={@lit?.has(id) == false}
            on.pointerenter={@pointed_at = id}
            on.pointerleave={@pointed_at = none}
          />
        }
      </svg>
    </MapFrame>
    <Legend/>
  </figure>
}

// The ids of the berths that are at or beyond this place, and of every stretch on their routes.
fn routes_through(chart: Chart, id: Str) -> Set<Text> {
  berths = chart.berths.filter(berth => berth.id == id or berth.is_beyond(id))
  var ids = Set.of(berths.flat_map(berth => berth.route.map(it => it.id) + [berth.id]))
  ids.add(id)
  ids
}

fn bend(x: F64, from_y: F64, to_y: F64) -> Text {
  halfway = x + bend_width / 2.0
  "M {x} {from_y} C {halfway} {from_y} {halfway} {to_y} {x + bend_width} {to_y}"
}

fn way_in(grid: Grid, sizes: Sizes, placed: PlacedStretch) -> Text {
  from_row = grid.stretches.get(placed.stretch.parent_id else "")?.row else placed.row
  bend(
    sizes.left_of(placed.column) - bend_width,
    sizes.middle_of(from_row),
    sizes.middle_of(placed.row),
  )
}

// `rank` is its place among the survey requests, counting from 0.
view StretchMark(placed: PlacedStretch, sizes: Sizes, rank: Int?, ...g) {
  live stretch = placed.stretch
  live label = Label(placed.stretch.name)
  live width = sizes.column_widths[placed.column]
  live height = 26.0 + @label.extra_height()

  <g
    class="stretch"
    class.reduced={@stretch.is_reduced()}
    class.unassessed={@stretch.unassessed > 0}
    ...
  >
    <a href="/channel/{@stretch.id}" aria-label="{@stretch.name}, {@stretch.usable()} m">
      <title>{@stretch.name}</title>
      <g transform="translate({sizes.left_of(placed.column)} {sizes.middle_of(placed.row)})">
        <rect y={-@height / 2.0} width={@width} height={@height} rx="6"/>
        <Name label={@label} x={14.0} y={0.0}/>
        <text class="depth" x={@width - 8.0}>"{@stretch.usable()}"</text>
        if rank is some(place) {
          <circle cx="-1" r="10"/>
          <text class="rank" x="-1">"{place + 1}"</text>
        }
      </g>
    </a>
  </g>
}

view BerthMark(grid: Grid, placed: PlacedBerth, sizes: Sizes, x: F64, ...g) {
  live berth = placed.berth
  live y = sizes.middle_of(placed.row)

  <g
    class="berth"
    class.reduced={@berth.depth < listed_along(@berth.route)}
    class.unassessed={@berth.unassessed() > 0}
    ...
  >
    if grid.stretches.get(@berth.stretch_id()) is some(last) {
      right = sizes.left_of(last.column) + sizes.column_widths[last.column]
      <path d="{bend(right, sizes.middle_of(last.row), @y)} H {x}"/>
    }
    <a href="/berths/{@berth.id}" aria-label="{@berth.name}, {@berth.depth} m">
      <title>{@berth.name}</title>
      <circle cx={x} cy={@y} r="5"/>
      <Name label={Label(@berth.name)} x={x + 14.0} y={@y}/>
      <text class="depth" x={x + sizes.berth_width - 14.0} y={@y}>"{@berth.depth} m"</text>
    </a>
  </g>
}

// `y` is the middle of its lines.
view Name(label: Label, x: F64, y: F64) {
  <text>
    for i, line in label.lines key i {
      if i > 0 { " " }
      <tspan
        x={x}
        y={y - label.extra_height() / 2.0 + F64(i) * line_height}
        textLength={line.width}
        lengthAdjust="spacingAndGlyphs"
      >
        {line.text}
      </tspan>
    }
  </text>
}

view Legend() {
  <figcaption class="row muted">
    <span><i></i>"As listed"</span>
    <span><i class="reduced"></i>"Temporary depth"</span>
    <span><i class="unassessed"></i>"Report not counted yet"</span>
    <span class="end wide-only">
      "Meters below chart datum. Circled numbers are the order to survey in."
    </span>
  </figcaption>
}
