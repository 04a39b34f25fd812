# Notes

## Open questions
There are none.

## Rules that must always hold

### Who may do what
Everyone is invited by an admin. A visitor sees only the sign-in form.

| | Pilot | Survey office | Surveyor | Admin |
|-|-|-|-|-|
| See the channel, berths, reports, surveys, calls and log | yes | yes | yes | yes |
| Report shallow water, and withdraw their own report until it has a temporary depth | yes | yes | yes | yes |
| Mark a call arrived, whatever its verdict | yes | yes | yes | yes |
| Add, change or cancel a call | | yes | yes | yes |
| Give a report a temporary depth, or lower one | | yes | yes | yes |
| Move an open report to another stretch, if that raises no depth | | yes | yes | yes |
| Add or rename a stretch or a berth, or lower a listed depth | | yes | yes | yes |
| Enter or void a survey, raise a temporary depth or set one deeper than the reading, move a report so that its old stretch gets deeper, move or remove a stretch or a berth, or pass one's old name on to another | | | yes | |
| See email addresses, invite and disable people, give roles | | | | yes |

### Depths
- A berth's depth is always the smallest along its route from the sea, counting temporary depths on open reports.
- Only surveyors can raise a depth. That covers the roundabout ways too: closing a report that has a temporary depth, moving one so that its old stretch gets deeper, changing a route, removing a stretch or a berth to add it again deeper, and giving its old name to another.
- A survey's measurement becomes the listed depth, even if it's shallower. If the stretch was lowered by hand at or after the time of measurement, the survey lists the smallest of those depths and its own. A listed depth only goes up by a survey, or by voiding one.
- A survey never lists a stretch deeper than it was lowered to by hand since the measurement. First listing a stretch isn't a lowering.
- Only a surveyor can overrule a pilot's reading with a deeper figure. The office and the admin may still lower a temporary depth to any figure, or save it as it is.
- Only a survey gets rid of a temporary depth.
- While an open report has no temporary depth, every berth beyond it carries a warning, whatever other reports its stretch has.
- No choice on the Berths screen hides a shown berth's usable depth or its warning.
- Every stretch and berth has exactly one route from the sea, and every open report is on a stretch.

### Reports and surveys
- A survey never closes a report of something noticed after the measurement was taken.
- However many reports a survey closes, it never closes one that came in since the surveyor's screen was up to date.
- A survey closes every open report on its stretch that was noticed before the measurement, and none on another stretch.
- No device's time zone changes which reports a survey closes.
- An older measurement never replaces a newer one that isn't void.
- Only an existing stretch's last-entered survey that isn't void can be voided, and that takes a reason. The survey before it is then the latest again.
- Voiding reopens just the reports that the survey closed, with their temporary depths. The listed depth returns to what it was just before the survey, or to the smallest that it has been lowered to by hand since, if that's smaller.
- Entering a survey and at once voiding it leaves every depth, open report, warning and rank as it was.
- A move never loses or doubles a report, and each open report counts on exactly one stretch.
- A moved report keeps its pilot, its time noticed, its reading, its remarks and any temporary depth. Where it was first filed stays on record.
- Only an open report moves, and a move never closes it, even if its new stretch has been surveyed since it was noticed.
- Nothing is noticed or measured in the future.
- Nobody reports, surveys, voids or adds to the log in someone else's name.
- Every change to a stretch, a berth, a report or a call adds a line to the log.
- What a pilot reported is never rewritten or deleted. Nor is a survey, a voiding or a line of the log. A closed report only changes by reopening, when its survey is voided.

### Ships
- No ship is shown as Clear on figures that the server hasn't confirmed for over two minutes.
- No ship is shown as Clear unless every stretch on its route has the depth that it needs, and every open report there has a temporary depth.
- Finding all the stretches that hold a ship to be as listed gives it enough water, and leaving any one out doesn't.
- No call changes a depth, a report or a warning, and with no ship held the ranking goes by the berths alone.
- An arrived or cancelled call never changes, counts for nothing, and stays readable. No call is deleted.
- A berth with an expected call can't be removed.
- A change to a call from a stale screen is refused. A change to a call never makes a survey's or a voiding's screen stale.

## Other rules that a user would notice
- Depths are in meters below chart datum, to a tenth, from 0.0 to 99.9. A tide only counts toward what one call needs, and whoever enters the call gives it.
- The admin isn't a surveyor. The admin decides who is one, though, so could make a second account for that.
- Listing a stretch or a berth under a new name isn't raising a depth, since it had none before. So the office may list a "Dry Dock 2" in deeper water than Dry Dock, and the log shows it.
- A pilot's reading doesn't count toward a berth's depth. Only a temporary depth does.
- A berth has no depth of its own. To count the water alongside, list it as a stretch.
- Every stretch that has an open report is a survey request. Those that hold a ship that's overdue or due within 168 hours come first, by their earliest such ship. Ties, and all other requests, are ranked by how many berths they limit, then by the meters they could win back over all berths, and then by the oldest report.
- A stretch limits a berth if it's the shallowest point on the way there, and no listed depth on that route is as shallow.
- If two doubtful stretches on a route are equally shallow, both limit the berth, and each counts it in the ranking. Neither is said to win anything back alone.
- "Could win back" assumes that the survey finds the listed depth and closes all of the stretch's reports, and that nothing else changes.
- A temporary depth can't be set deeper than the stretch's listed depth. A report can be moved to a stretch that's listed shallower than its temporary depth, and the listed depth then counts.
- A report that was noticed at the very time of a measurement stays open. Times are entered to the minute, so it may be the later of the two.
- There's no limit on one person's reports. Thousands of open ones slow the Reports screen and the berths' pages, until the admin disables that person and a survey closes them.
- With over 500 reports, the preview of a survey or a voiding gives counts in place of the list, and a stretch's page lists the oldest 500.
- A survey that a later lowering overrules is still recorded as measured, and closes its reports. The form's preview and the log say which depth stands, and why.
- A report that comes in after a survey was entered stays open, even if it was noticed before the measurement. A surveyor can enter that measurement again to close it, which is also how a mistyped depth is corrected.
- Any surveyor may void a survey, whoever entered it, from the stretch's page. The reason has up to 1,000 characters and can't be blank, and the log gives it with their name.
- Before voiding, a surveyor sees the reports that will reopen and each berth's depth before and after. If any of that has changed since, the voiding is refused.
- A stretch can only be removed once it has no open report, and nothing lies beyond it.
- No two stretches are given the same name, and nor are two berths. Case and extra spaces don't make a name different. README.md says which characters a name may have.
- A saved name that would now be refused hinders no other change. Once it has been changed, it can't be taken back.
- A report whose time is left blank is dated when it arrives, by the server's clock. So is one that's up to five minutes ahead, since a pilot's watch may be fast.
- A stretch or a berth can take its own old name back, unless another has had it since. Once a surveyor has removed it, its names are free.
- A time that's over a year ago is refused as a likely slip.
- The office is offered the pilot's reading less 0.3 m as a temporary depth, and may choose another up to the reading.
- Any name is whole on every screen, and covers no figure. One that's too long for its place goes on several lines, even in the middle of a word. A closed select may show only its start.
- If Usable depth or Status is turned off under Columns, it's shown under each berth's name instead.
- The map shows every stretch's and berth's whole name, with no overlaps. A long name goes on several lines.
- On a phone or a small tablet, the map opens with its names at least 11 pixels in size, zoomed in on the stretch to survey first, or at the sea if there's none. After that, only the person pans it, and turning the phone keeps what's in the middle. It opens afresh if it changes its place on the desk, which it does when the port goes past 14 berths. On a wider screen it opens whole.
- A request's card keeps "held" and "holds" for ships. A berth is "shallowest at" a stretch.
- The sample port can only be loaded while the channel is empty, and its reports stay on record. It has no calls.
- Every time is typed and shown in the port's zone, on every device, and each field for a time names that zone.
- In the hour that the port's clocks repeat as they go back, a report gets the later of the two moments, if that has come, and a survey or a call the earlier. A time that they skip is read as if they hadn't changed yet, so Berlin's 02:30 becomes 03:30.

### A page that has lost the server
- Once the server hasn't confirmed a page's figures for two minutes, counting time asleep or hidden, every signed-in screen warns that they may be out of date. The warning gives the minute in which the page last heard, by the server's clock and in the port's zone. It can't be dismissed, and stays in view.
- A ship that was Clear then reads "Not known", with nothing to spare, and so does each Clear in a survey's or a voiding's preview. Other verdicts, depths and anything typed stay.
- That ends once the page has the port's present depths and calls, and not just when the server first answers.
- A page that stays in view and in touch never warns, whatever its device's clock says. A clock that's put forward looks like sleep, though, so the page asks at once, and Clear reads "Not known" until the answer comes. It warns if that takes over a second.

### Moving a report
- The office and the admin may move a report that has a temporary depth if its old stretch stays as shallow without it, because of another report or its listed depth. It's that stretch's depth that counts, even if no berth would gain. Any other such move is a surveyor's, so it's best to move a report before giving it a temporary depth.
- A moved report is like any other on its new stretch. Its pilot may withdraw it on the same terms, and voiding a survey that closed it reopens it there.
- Its card says where it was first filed, unless it's back there, and still does once it's closed. If that stretch has been removed, the card says so, and the log has its name.
- A move is one line of the log, which names both stretches and is in the history of each.
- A move to the stretch that the report is on, or to one that has been removed, is refused.
- A move or a temporary depth is refused if the report has been moved since the screen showed it, even there and back, or its temporary depth has changed.

### Calls and verdicts
- A call has a ship's name, a berth, a time due, and three figures in meters, to a tenth. The name has up to 40 characters, isn't blank or all invisible, and may repeat. The draft is 0.1 to 30.0. The clearance is 0.0 to 9.9, and is offered as 0.5. The tide is −5.0 to 20.0, and blank means 0.0.
- A time due is within 365 days of when it's set, either way. A change that leaves the time alone doesn't set it again.
- Expected calls are listed soonest first, and then in the order entered. One that's past its time is marked Overdue, and still counts.
- Overdue and the ranking go by the server's clock, and an open page catches up within two minutes.
- Arrived and cancelled calls have their own list, with the last to end first. Each keeps the name that its berth had then.
- A ship needs its draft plus its clearance less the tide. What it's short or has to spare is always measured from its berth's usable depth. Exactly enough water is enough.
- A call's verdict is the first of these that fits its berth's route as it now stands. The berth's warning is shown beside it, on the Ships screen and on the berth's page.
  1. **Too deep:** a listed depth is less than its need. Those stretches are named, and no request holds it.
  2. **Held:** the berth's depth is less than its need. Every stretch with too little water holds it, and is named.
  3. **Unconfirmed:** an open report on the route has no temporary depth. Each such stretch is named, with the lowest reading among those reports, if any.
  4. **Clear.**
- Each request's card lists every ship that it holds, however far off, with its time and the other stretches that hold it.
- The trip planner lists the held ships that the ticked surveys would let in, and marks any that would still be Unconfirmed. It assumes what "Could win back" does.
- The previews of a survey and of a voiding list each ship that would go from one of the four verdicts to another. One that would only be held by fewer stretches isn't listed.
- A call's lines are in the port's log, and not in any stretch's history.
