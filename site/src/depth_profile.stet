// A side view of a route, from the sea to the berth. It's drawn with boxes and not as an SVG, so
// that its words keep their size on a phone.
import ../../share/chart { Berth, Stretch }
import ../../share/depths { Meters }

pub view DepthProfile(berth: Berth) {
  // The bottom of the picture leaves some seabed under the deepest stretch.
  live floor = F64(berth.route.map(stretch => stretch.listed).max() else 0.0) + 1.0

  <div class="profile">
    <ol aria-label="The route from the sea" style.--level="{percent(berth.depth, @floor)}%">
      for stretch in berth.route {
        <Column stretch={stretch} floor={@floor} is_shallowest={stretch.usable() == berth.depth}/>
      }
    </ol>
  </div>
}

view Column(stretch: Stretch, floor: F64, is_shallowest: Bool) {
  <li class.shallowest={is_shallowest}>
    <div class="sounding">
      <div class="water" style.height="{percent(stretch.usable(), floor)}%">
        <strong>"{stretch.usable()} m"</strong>
      </div>
      if stretch.is_reduced() {
        <div
          class="doubtful"
          style.height="{percent(stretch.listed - stretch.usable(), floor)}%"
        ></div>
      }
    </div>
    <a href="/channel/{stretch.id}">{stretch.name}</a>
    if stretch.is_reduced() { <small class="muted">"listed {stretch.listed} m"</small> }
    if is_shallowest { <span class="badge primary">"Shallowest"</span> }
    if stretch.unassessed > 0 { <span class="badge danger">"New report"</span> }
  </li>
}

fn percent(depth: Meters, floor: F64) -> F64 { (F64(depth) * 1000.0 / floor).round() / 10.0 }
