# Notes

## Open questions
There are none.

## Rules that must always hold

### Who may do what
Everyone is invited by an admin. A visitor sees only the sign-in form.

| | Pilot | Survey office | Surveyor | Admin |
|-|-|-|-|-|
| See the channel, berths, reports, surveys, calls and log | yes | yes | yes | yes |
| Report shallow water, and withdraw their own report until it has a temporary depth | yes | yes | yes | yes |
| Mark a call arrived, whatever its verdict | yes | yes | yes | yes |
| Add, change or cancel a call | | yes | yes | yes |
| Give a report a temporary depth up to any reading that it has, keep one, or lower one to any figure | | yes | yes | yes |
| Move an open report to another stretch, if that raises no depth | | yes | yes | yes |
| Add or rename a stretch or a berth, or lower a listed depth | | yes | yes | yes |
| Enter a survey or void anyone's, raise a temporary depth or overrule a reading with a deeper one, move a report so that its old stretch gets deeper, move or remove a stretch or a berth, or pass one's old name on to another | | | yes | |
| See email addresses, invite and disable people, give roles | | | | yes |

### Depths
- Every stretch and berth has exactly one route from the sea. A berth's depth is always the smallest along it, counting temporary depths on open reports.
- Only surveyors can raise a depth, whether directly or in one of the roundabout ways that the table keeps for them.
- A listed depth only goes up by a survey, or by voiding one. Only a survey gets rid of a temporary depth.
- While an open report has no temporary depth, every berth beyond it carries a warning, whatever other reports its stretch has. No choice on the Berths screen hides a shown berth's warning or its usable depth.

### Surveys and voidings
- A survey closes just the open reports on its own stretch that were noticed before the measurement, however many they are, and whatever any device's time zone is.
- A survey's measurement becomes the listed depth, even if it's shallower. But if the stretch was lowered by hand at or after the time of measurement, the survey lists the smallest of those depths and its own. First listing a stretch isn't a lowering.
- An older measurement never replaces a newer one that isn't void.
- Only an existing stretch's last-entered survey that isn't void can be voided, and that takes a reason. The survey before it is then the latest again.
- Voiding reopens just the reports that the survey closed, with their temporary depths. The listed depth returns to what it was just before the survey, or to the smallest that it has been lowered to by hand since, if that's smaller. So a survey that's voided at once leaves every depth, open report, warning and rank as it was.

### Reports and the record
- Each open report counts on exactly one stretch. Only an open one moves, and a move never loses, doubles or closes it, even if its new stretch has been surveyed since it was noticed. It keeps any temporary depth, and where it was first filed stays on record.
- What a pilot reported is never rewritten or deleted. Nor is a survey, a voiding or a line of the log. A closed report only changes by reopening, when its survey is voided.
- Nothing is noticed or measured in the future, and nobody reports, surveys, voids or adds to the log in someone else's name.
- Every change to a stretch, a berth, a report or a call adds a line to the log.

### Ships
- No ship is shown as Clear unless every stretch on its route has the depth that it needs, every open report there has a temporary depth, and the server has confirmed those figures in the last two minutes.
- Finding all the stretches that hold a ship to be as listed gives it enough water, and leaving any one out doesn't.
- No call changes a depth, a report or a warning, and with no ship held the ranking goes by the berths alone.
- An arrived or cancelled call never changes, counts for nothing, and stays readable. No call is deleted, and a berth with an expected call can't be removed.

### Stale screens
These are refused if what the person's screen showed has changed since:

| What's refused | What has changed |
|-|-|
| A survey | Its stretch's open reports, so it never closes one that came in unseen |
| A voiding | The reports that would reopen, or a berth's depth before or after, all of which the surveyor sees first |
| A move or a temporary depth | The report's temporary depth or its stretch, even if it has been moved there and back |
| A change to a call | That call. No change to a call makes a survey's or a voiding's screen stale |

## Other rules that a user would notice

### People and places
- The admin decides who is a surveyor, so could make a second account for that.
- Depths are in meters below chart datum, to a tenth, from 0.0 to 99.9.
- A berth has no depth of its own. To count the water alongside, list it as a stretch.
- A stretch can only be removed once it has no open report, and nothing lies beyond it.
- No two stretches are given the same name, and nor are two berths. Case and extra spaces don't make a name different.
- A stretch or a berth can take its own old name back, unless another has had it since, or its characters would now be refused. Once a surveyor has removed it, its names are free.
- Listing a stretch or a berth under a new name isn't raising a depth, since it had none before. So the office may list a "Dry Dock 2" in deeper water than Dry Dock, and the log shows it.
- The sample port can only be loaded while the channel is empty. It has no calls.

### Times
- Every time is typed and shown in the port's zone, on every device, and each field for a time names that zone.
- In the hour that the port's clocks repeat as they go back, a report gets the later of the two moments, if that has come, and a survey or a call the earlier. A time that they skip is read as if they hadn't changed yet, so Berlin's 02:30 becomes 03:30.
- A report whose time is left blank is dated when it arrives, by the server's clock. So is one that's up to five minutes ahead, since a pilot's watch may be fast.
- A time that's over 365 days ago is refused as a likely slip, and so is a time due that's over 365 days ahead. A change to a call that leaves its time alone isn't judged by that.

### Reports
- A pilot's reading doesn't count toward a berth's depth. The office is offered that reading less 0.3 m as the temporary depth, which does.
- A temporary depth can't be set deeper than the stretch's listed depth.
- There's no limit on one person's reports. Thousands of open ones slow the Reports screen and the berths' pages, until the admin disables that person and a survey closes them.
- With over 500 reports, the preview of a survey or a voiding gives counts in place of the list, and a stretch's page lists the oldest 500.

### Moving a report
- A move raises no depth if the old stretch stays as shallow without the report, because of another report or its listed depth. It's that stretch's depth that counts, even if no berth would gain. So it's best to move a report before giving it a temporary depth.
- A report can go to a stretch that's listed shallower than its temporary depth, and the listed depth then counts. It can't go to the stretch that it's on, or to one that has been removed.
- Its card says where it was first filed, unless it's back there, and still does once it's closed. If that stretch has been removed, the card says so, and the log has its name.
- A move is one line of the log, which names both stretches and is in the history of each.

### Surveys and voidings
- A report that was noticed at the very time of a measurement stays open. Times are entered to the minute, so it may be the later of the two.
- A report that comes in after a survey was entered stays open, even if it was noticed before the measurement. A surveyor can enter that measurement again to close it, which is also how a mistyped depth is corrected.
- A survey that a later lowering overrules is still recorded as measured, and closes its reports. The form's preview and the log say which depth stands, and why.
- A survey is voided from its stretch's page. The reason has up to 1,000 characters and can't be blank, and the log gives it with the surveyor's name.
- A survey's preview warns a berth of uncounted reports as things stand, even if the survey will close them. A voiding's warns as things will stand.
- Both previews list each ship that would go from one of the four verdicts to another. One that would only be held by fewer stretches isn't listed.

### The ranking
- Every stretch that has an open report is a survey request. Those that hold a ship that's overdue or due within 168 hours come first, by their earliest such ship. Ties, and all other requests, are ranked by how many berths they limit, then by the meters they could win back over all berths, and then by the oldest report.
- A stretch limits a berth if it's the shallowest point on the way there, and no listed depth on that route is as shallow. If two doubtful stretches on a route are equally shallow, both limit the berth, and neither is said to win anything back alone.
- "Could win back" and the trip planner assume that a survey finds the listed depth and closes all of the stretch's reports, and that nothing else changes. The planner lists the held ships that the ticked surveys would let in, and marks any that would still be Unconfirmed.
- A request's card lists every ship that it holds, however far off, with its time and the other stretches that hold it. It keeps "held" and "holds" for ships, and says that a berth is "shallowest at" a stretch.

### Calls and verdicts
- A call has a ship's name, a berth, a time due, and three figures in meters, to a tenth. The name has up to 40 characters, isn't blank, and may repeat. The draft is 0.1 to 30.0. The clearance is 0.0 to 9.9, and is offered as 0.5. The tide is −5.0 to 20.0, and blank means 0.0.
- A ship needs its draft plus its clearance less the tide, which whoever enters the call gives, and which counts for that call alone. What it's short or has to spare is always measured from its berth's usable depth. Exactly enough water is enough.
- A call's verdict is the first of these that fits its berth's route as it now stands. The berth's warning is shown beside it, on the Ships screen and on the berth's page.
  1. **Too deep:** a listed depth is less than its need. Those stretches are named, and no request holds it.
  2. **Held:** the berth's depth is less than its need. Every stretch with too little water holds it, and is named.
  3. **Unconfirmed:** an open report on the route has no temporary depth. Each such stretch is named, with the lowest reading among those reports, if any.
  4. **Clear.**
- Expected calls are listed soonest first, and then in the order entered. One that's past its time is marked Overdue, and still counts. Overdue and the ranking go by the server's clock, and an open page catches up within two minutes.
- Arrived and cancelled calls have their own list, with the last to end first. Each keeps the name that its berth had then.
- A call's lines are in the port's log, and not in any stretch's history.

### The screens
- Any name is whole on every screen, including the map, and covers no figure or other name. One that's too long for its place goes on several lines, and off the map it may break in the middle of a word. A closed select may show only its start.
- If Usable depth or Status is turned off under Columns, it's shown under each berth's name instead.
- The map opens whole on a wide screen. On a phone or a small tablet, it opens with its names at least 11 pixels in size, zoomed in on the stretch to survey first, or at the sea if there's none. After that, only the person pans it, and turning the phone keeps what's in the middle. It opens afresh if it changes its place on the desk, which it does when the port goes past 14 berths.

### A page that has lost the server
- Once the server hasn't confirmed a page's figures for two minutes, counting time asleep or hidden, every signed-in screen warns that they may be out of date. The warning gives the minute in which the page last heard, by the server's clock. It can't be dismissed, and stays in view.
- A ship that was Clear then reads "Not known", with nothing to spare, and so does each Clear in a survey's or a voiding's preview. Other verdicts, depths and anything typed stay.
- That ends once the page has the port's present depths and calls, and not just when the server first answers.
- A page that stays in view and in touch never warns, whatever its device's clock says. A clock that's put forward looks like sleep, though, so the page asks at once, and Clear reads "Not known" until the answer comes. It warns if that takes over a second.
