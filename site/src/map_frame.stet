// The frame that the map is panned and zoomed in. If the whole map would be too small to read on a
// phone or a tablet, it opens zoomed in at the sea.
import browser
import extra/zoomable { Zoom, Zoomable }

// This many pixels to each of the map's units draws its 13px names at 11.7px.
const readable = 0.9

// A frame of this many pixels is wider than any phone, even on its side.
const desk_width = 960.0

// `width` and `height` are the drawing's, in its own units.
pub view MapFrame(width: F64, height: F64, children: view()) {
  var frame_width = desk_width
  var frame_height = 1.0
  var zoom = Zoom.new()
  live is_cramped = @frame_width < min(desk_width, width * readable)

  // The pixels to a unit when all of the drawing is shown in a cramped frame.
  live fit = min(@frame_width / width, @frame_height / height)
  live opening_scale = if @is_cramped { readable / @fit } else { 1.0 }

  task open {
    restart on @opening_scale

    middle = if @is_cramped { @frame_width / 2.0 / (width * readable) } else { 0.5 }
    @zoom = Zoom.new(scale: @opening_scale, x: middle)
  }

  fn measure(element: HTMLElement) {
    box = element.get_bounding_client_rect()
    if box.width > 0.0 and box.height > 0.0 {
      (@frame_width, @frame_height) = (box.width, box.height)
    }
  }

  <div
    class.cramped={@is_cramped}
    style.height={if @is_cramped { "{height * readable}px" }}
    on.mount={ResizeObserver(_ => measure(element)).observe(element)}
  >
    <Zoomable
      label="Map of the port"
      zoom={edit @zoom}
      fills={@is_cramped}
      most={max(8.0, if @is_cramped { 2.0 * @opening_scale } else { width / 250.0 })}
    >
      if @is_cramped { <div style.width="{width * @fit}px">children()</div> } else { children() }
    </Zoomable>
  </div>
}
