// What a survey or a voiding would do. Each changes one stretch's listed depth and open reports, so
// each is put as a Prospect, which gives the berths' depths and the ships' verdicts.
import ./chart { Berth, Stretch }
import ./closing { OpenReport, is_answered }
import ./depths { Depth }
import ./outlook { depth_if_found }
import ./verdicts { Ship, Verdict, verdict_on }

// What some reports come to. `temporary` is the smallest of their temporary depths, and
// `unassessed` counts those that have none.
pub data ReportTotals { count: Size, temporary: Depth?, unassessed: Size }

// `depths` has each report's temporary depth.
pub fn ReportTotals.new(depths: [Depth?]) -> ReportTotals {
  ReportTotals {
    count: depths.size,
    temporary: smallest(depths),
    unassessed: depths.count(depth => depth is none),
  }
}

fn smallest(depths: [Depth?]) -> Depth? { depths.filter_map(depth => depth).min() }

// How a stretch would stand afterwards. `open` is for the reports that would then be open on it.
pub data Prospect { stretch_id: Text, listed: Depth, open: ReportTotals }

// `listed` is the depth that the survey would list, and `open` has the stretch's open reports.
pub fn after_survey(
  stretch_id: Str,
  listed: Depth,
  measured_at: Moment,
  open: [OpenReport],
) -> Prospect {
  staying = open.filter_map(report => {
    if is_answered(report.noticed_at, measured_at) { none } else { some(report.temporary) }
  })

  Prospect { stretch_id, listed, open: ReportTotals(staying) }
}

// `listed` is the depth that the voiding would list.
pub fn after_voiding(stretch: Stretch, listed: Depth, reopened: ReportTotals) -> Prospect {
  open = ReportTotals {
    count: stretch.open_reports + reopened.count,
    temporary: smallest([stretch.temporary, reopened.temporary]),
    unassessed: stretch.unassessed + reopened.unassessed,
  }

  Prospect { stretch_id: stretch.id, listed, open }
}

pub fn Prospect.usable(self) -> Depth { min(@listed, @open.temporary else @listed) }

pub fn Prospect.depth(self, berth: Berth) -> Depth {
  depth_if_found(berth.route, @stretch_id, @usable())
}

pub fn Prospect.verdict(self, ship: Ship) -> Verdict {
  (listed, ReportTotals { temporary, unassessed, .. }) = (@listed, @open)
  route = ship.berth.route.map(it => {
    if it.id == @stretch_id { Stretch { ..it, listed, temporary, unassessed } } else { it }
  })

  verdict_on(route, ship.need())
}

// ## The berths beyond the stretch
// The two previews differ in their warnings. A survey's warns as things stand, even of a report
// that it will close. A voiding's warns as things will stand, so also of one that it will reopen.

// `is_warned` is for a report on the way that has no temporary depth.
pub data BerthChange { key id: Text, name: Text, from: Depth, to: Depth, is_warned: Bool }

// `prospect` is none until the form has been filled in.
pub fn surveyed_berth(berth: Berth, prospect: Prospect?) -> BerthChange {
  to = prospect?.depth(berth) else berth.depth
  BerthChange(berth, to, berth.unassessed() > 0)
}

pub fn voided_berth(berth: Berth, prospect: Prospect) -> BerthChange {
  BerthChange(berth, prospect.depth(berth), berth.unassessed() > 0 or prospect.open.unassessed > 0)
}

fn BerthChange.new(berth: Berth, to: Depth, is_warned: Bool) -> BerthChange {
  BerthChange { id: berth.id, name: berth.name, from: berth.depth, to, is_warned }
}
