// The port as the server shows it to everyone who works there.
import ./depths { Depth }

// `parent_id` is the next stretch toward the sea, and is none for one that starts there.
pub data Stretch { key id: Text, name: Text, parent_id: Text?, listed: Depth }

pub data Chart { stretches: List<Stretch> }
