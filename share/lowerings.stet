// What a survey lists, where the listed depth has been lowered by hand.
import ./depths { Depth }

// Someone lowered a stretch's listed depth to `depth` by hand, at that time.
pub data Lowering { at: Moment, depth: Depth }
