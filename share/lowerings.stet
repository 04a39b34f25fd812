// What a survey lists, where the listed depth has been lowered by hand. The server decides by this,
// and the survey form previews by it.
import ./depths { Depth }

// Someone lowered a stretch's listed depth to `depth` by hand, at that time.
pub data Lowering { at: Moment, depth: Depth }

// The smallest depth that the stretch has been lowered to, at or after the time of a measurement.
fn lowered_since(lowerings: [Lowering], measured_at: Moment) -> Depth? {
  lowerings.filter(it => it.at >= measured_at).map(it => it.depth).min()
}

pub fn depth_to_list(measured: Depth, measured_at: Moment, lowerings: [Lowering]) -> Depth {
  claim result <= measured and every it in lowerings { it.at < measured_at or result <= it.depth }
  claim result == measured or any it in lowerings { it.at >= measured_at and result == it.depth }

  min(measured, lowered_since(lowerings, measured_at) else measured)
}

// Says which depth stands and why, or is none if the stretch hasn't been lowered since.
pub fn ruling(measured: Depth, measured_at: Moment, lowerings: [Lowering]) -> Text? {
  lowered = try lowered_since(lowerings, measured_at)
  if lowered < measured {
    "{lowered} m stands, because the stretch has been lowered to that by hand since the measurement."
  } else {
    "{measured} m stands, because it's no deeper than the {lowered} m that the stretch has been lowered to since."
  }
}
