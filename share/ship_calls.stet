// The ships that are due at the port's berths.
import unicode
import ./depths { Meters }

pub type ShipName = Text
  where not unicode.trim(it).is_empty() and it.char_count() <= 40,
    "Enter a name of up to 40 characters."

pub type ShipDraft = Meters where 0.1 <= it <= 30.0, "Enter a draft from 0.1 to 30.0 meters."
pub type Clearance = Meters where 0.0 <= it <= 9.9, "Enter a clearance from 0.0 to 9.9 meters."
pub type Tide = Meters where -5.0 <= it <= 20.0, "Enter a tide from -5.0 to 20.0 meters."

// All that the office enters for a call. This is saved too.
pub data CallDetails {
  ship: ShipName,
  berth_id: Text,
  due_at: Moment,
  draft: ShipDraft,
  clearance: Clearance,
  tide: Tide,
}

// The depth below chart datum that the ship needs, which a high tide can make negative.
pub fn CallDetails.need(self) -> Meters {
  claim result + @tide - @draft == @clearance  // That much water leaves just the clearance.

  @draft + @clearance - @tide
}

pub type Timing = overdue | soon | later

pub fn timing_of(due_at: Moment, now: Moment) -> Timing {
  if due_at < now { :overdue } else if due_at <= now + 168h { :soon } else { :later }
}

// The server works out `timing`, since a device's clock may be wrong.
pub data ExpectedCall { key id: Text, details: CallDetails, timing: Timing }

// `revision` is the port's when the calls were sent.
pub data Expected { calls: List<ExpectedCall>, revision: Size }
