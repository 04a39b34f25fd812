// A made-up port, so that someone who is trying the app has something to look at. It's entered by
// the ordinary mutations, in the name of whoever loads it, and so follows the same rules.
import calls { Seen }
import server/backend { Tx }
import ../share/chart { PlaceName }
import ../share/depths { Depth }
import ./access
import ./berths
import ./channel
import ./reports
import ./state { Remarks, State }
import ./times { Noticed }

data SampleStretch { name: PlaceName, parent: Text, listed: Depth, berths: List<PlaceName> = [] }

data SampleReport {
  stretch: Text,
  age: Duration,
  reading: Depth?,
  temporary: Depth?,
  remarks: Remarks,
}

// Each comes after its parent, and "" is the sea.
const sample_stretches: List<SampleStretch> = [
  SampleStretch { name: "Outer Bar", parent: "", listed: 15.5 },
  SampleStretch { name: "Deepwater Cut", parent: "Outer Bar", listed: 15.0, berths: ["Oil Jetty"] },
  SampleStretch { name: "Long Reach", parent: "Outer Bar", listed: 13.5 },
  SampleStretch {
    name: "Container Basin",
    parent: "Long Reach",
    listed: 13.0,
    berths: ["Container North", "Container South"],
  },
  SampleStretch {
    name: "Heron Bend",
    parent: "Long Reach",
    listed: 11.5,
    berths: ["Grain Terminal"],
  },
  SampleStretch {
    name: "Mill Reach",
    parent: "Heron Bend",
    listed: 10.5,
    berths: ["Timber Wharf", "Cement Quay"],
  },
  SampleStretch { name: "Dock Cut", parent: "Heron Bend", listed: 7.5, berths: ["Dry Dock"] },
  SampleStretch { name: "Town Channel", parent: "Outer Bar", listed: 8.5, berths: ["Ferry Slip"] },
  SampleStretch { name: "Fish Harbor", parent: "Town Channel", listed: 5.5, berths: ["Fish Quay"] },
]

const sample_reports: List<SampleReport> = [
  SampleReport {
    stretch: "Outer Bar",
    age: 140h,
    reading: 14.9,
    temporary: 14.6,
    remarks: "The sounder jumped twice between buoys 2 and 4, inbound on a loaded tanker.",
  },
  SampleReport {
    stretch: "Heron Bend",
    age: 75h,
    reading: 10.1,
    temporary: 9.8,
    remarks: "She smelled the ground on the inside of the bend, and was slow to answer the helm.",
  },
  SampleReport {
    stretch: "Heron Bend",
    age: 28h,
    reading: none,
    temporary: 10.5,
    remarks: "Heavy mud in the wake off the beacon, drawing 9.6 m.",
  },
  SampleReport {
    stretch: "Mill Reach",
    age: 51h,
    reading: 10.4,
    temporary: 10.1,
    remarks: "Silting below the outfall since last week's rain.",
  },
  SampleReport {
    stretch: "Container Basin",
    age: 20h,
    reading: 12.4,
    temporary: 12.1,
    remarks: "A ridge at the north edge of the turning circle, perhaps thrown up by the tugs.",
  },
  SampleReport {
    stretch: "Town Channel",
    age: 2h,
    reading: 7.7,
    temporary: none,
    remarks: "Less water than I expected abeam the old lighthouse.",
  },
]

export mutation load(edit db: State, edit tx: Tx) {
  access.permit(tx.role, :keep_channel)
  if db.stretches.size() > 0 { fail calls.invalid("The channel has been listed already.") }

  spec old_lines = db.log.size()
  spec start = db
  var ids = Map<Text, Text>()
  for done, sample in sample_stretches {
    invariant db.log.size() >= old_lines + done
    invariant every id: Text { db.stretches.row(id)?.lowerings.is_empty() != false }
    invariant adds_own_lines(start, db, old tx.user_id, old tx.now)

    id = channel.add_stretch(edit db, edit tx, ids.get(sample.parent), sample.name, sample.listed)
    for name in sample.berths {
      invariant db.log.size() > old_lines + done
      invariant adds_own_lines(start, db, old tx.user_id, old tx.now)

      _ = berths.add(edit db, edit tx, id, name)
    }

    ids[sample.name] = id
  }

  for sample in sample_reports {
    invariant db.log.size() > old_lines
    invariant every id: Text {
      start.reports.row(id) is none or db.reports.row(id) == start.reports.row(id)
    }

    invariant adds_own_lines(start, db, old tx.user_id, old tx.now)

    stretch_id = ids.get(sample.stretch) else panic("each is on a sample stretch")
    noticed = Noticed.at(tx.now - sample.age)
    id = reports.file(edit db, edit tx, stretch_id, noticed, sample.reading, sample.remarks)
    unassessed = Seen.of(reports.ReportVersion { report_id: id, temporary: none })
    if sample.temporary is some(depth) { reports.assess(edit db, edit tx, unassessed, depth) }
  }
}

// The loops keep this, which the rules need of the log.
spec fn adds_own_lines(before: State, after: State, user_id: Str, now: Moment) -> Bool {
  (every id: Text {
    if after.log.row(id) is some(line) and before.log.row(id) != line {
      line.user_id == user_id and line.at == now
    }
  })
    and every id: Text {
      before.log.row(id) is none or after.log.row(id) == before.log.row(id)
    }
}
