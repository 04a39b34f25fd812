// Which reports a survey closes. The server decides by this, and the survey form previews by it.
import ./depths { Depth }

pub data OpenReport { noticed_at: Moment, temporary: Depth? }

// Times are entered to the minute, so something noticed in the minute of the measurement may have
// been noticed after it. That report stays open too.
pub fn is_answered(noticed_at: Moment, measured_at: Moment) -> Bool { noticed_at < measured_at }
