// The frame that the map is panned and zoomed in. If the whole map would be too small to read on a
// phone or a tablet, it opens zoomed in, and after that only the person pans it.
import browser
import extra/zoomable { Zoom, Zoomable }

// This many pixels to each of the map's units draws its 13px names at 11.7px.
const readable = 0.9

// A frame of this many pixels is wider than any phone, even on its side.
const desk_width = 960.0

pub data Point { x: F64, y: F64 }

// The drawing's size in its own units, and its frame's in pixels.
data Framing { width: F64, height: F64, frame_width: F64, frame_height: F64 }

// The pixels to a unit when all of the drawing is shown in a cramped frame.
fn Framing.fit(self) -> F64 { min(@frame_width / @width, @frame_height / @height) }

// Draws each unit this many pixels in size, with `point` as near the middle as the edges allow.
fn Framing.zoom_to(self, point: Point, pixels: F64) -> Zoom {
  Zoom.new(
    scale: pixels / @fit(),
    x: middle_near(point.x, @width, @frame_width / pixels),
    y: middle_near(point.y, @height, @frame_height / pixels),
  )
}

// Gives a fraction of the drawing's `length`, of which the frame has room for `shown`.
fn middle_near(wanted: F64, length: F64, shown: F64) -> F64 {
  half = min(shown, length) / 2.0
  max(half, min(wanted, length - half)) / length
}

// `width` and `height` are the drawing's, in its own units, and `focus` is the point to open on.
pub view MapFrame(width: F64, height: F64, focus: Point, children: view()) {
  var frame_width = desk_width
  var frame_height = 1.0
  var zoom = Zoom.new()
  live is_cramped = @frame_width < min(desk_width, width * readable)
  live framing = Framing { width, height, frame_width: @frame_width, frame_height: @frame_height }
  live opening_scale = if @is_cramped { readable / @framing.fit() } else { 1.0 }

  // A frame that's found to be cramped gets another height, so the map is still opening until that
  // has been measured. From then on, `opened_in` is the framing that `zoom` goes by.
  var was_measured_cramped = false
  var opened_in: Framing? = none

  task open {
    restart on @framing

    if not @is_cramped {
      if @opened_in is not none { @zoom = Zoom.new() }
    } else if @opened_in is some(was) {
      // The phone has been turned or the port has changed, so this keeps what was in view.
      middle = Point { x: @zoom.x * was.width, y: @zoom.y * was.height }
      @zoom = @framing.zoom_to(middle, @zoom.scale * was.fit())
    } else {
      @zoom = @framing.zoom_to(focus, readable)
    }

    @opened_in = if @is_cramped and @was_measured_cramped { @framing } else { none }
  }

  fn measure(element: HTMLElement) {
    box = element.get_bounding_client_rect()
    if box.width > 0.0 and box.height > 0.0 {
      @was_measured_cramped = @is_cramped
      (@frame_width, @frame_height) = (box.width, box.height)
    }
  }

  <div
    class.cramped={@is_cramped}
    style.height={if @is_cramped { "{height * readable}px" }}
    on.mount={ResizeObserver(_ => measure(element)).observe(element)}
  >
    <Zoomable
      label="Map of the port"
      zoom={edit @zoom}
      fills={@is_cramped}
      most={max(8.0, if @is_cramped { 2.0 * @opening_scale } else { width / 250.0 })}
    >
      if @is_cramped {
        <div style.width="{width * @framing.fit()}px">children()</div>
      } else {
        children()
      }
    </Zoomable>
  </div>
}
