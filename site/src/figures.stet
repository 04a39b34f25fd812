// Small parts that show a depth or its state.
import ../../share/chart { Berth, listed_along }
import ../../share/depths { Depth, Meters }

// One entry of a `<dl class="figures">`.
pub view Figure(label: Str, depth: Depth?, ...div) {
  <div ...>
    <dt>{label}</dt>
    if depth is some(meters) { <dd>"{meters} m"</dd> } else { <dd class="muted">"None"</dd> }
  </div>
}

// Says how far a berth's depth can be trusted.
pub view BerthStatus(berth: Berth) {
  live lost = listed_along(berth.route) - berth.depth

  <span class="row badges">
    if @lost > 0.0 { <span class="badge warning">"Down {@lost} m"</span> }
    if berth.unassessed() > 0 {
      <UncountedBadge/>
    } else if @lost == 0.0 {
      <span class="muted">"As listed"</span>
    }
  </span>
}

pub view UncountedBadge() { <span class="badge danger">"Report not counted yet"</span> }

pub view DepthChange(from: Meters, to: Meters) {
  <span class="change">
    if from == to {
      <span>"{from} m"</span>
    } else {
      <span class="muted">"{from} → "</span>
      <strong class={if to > from { "success" } else { "danger" }}>
        "{to} m"
      </strong>
    }
  </span>
}
