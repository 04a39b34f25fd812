# Reviews

## 2027-01-09, of commit 1bafd9e

### What was tried
- **In the page,** by scenes in the simulated browser and in Chromium: stale screens for a temporary depth, a withdrawal, a call and a new stretch; a lost reply, a two-hour outage and a session that ends; typing that comes back after a reload; depths typed in English, German and Arabic browsers; odd years and odd names; the berths' filter; 1,000 reports and 300 calls; and the phone's map at five sizes, with 41 stretches and 121 berths.
- **On the built server:** a visitor, 16 callers at once, up to 25,000 open reports on one stretch, and a restart.
- **Not tried:** data from an earlier release, and real mail.

Two bugs turned up, and neither is likely by accident. No wrong depth, verdict or ranking was seen for the data that was saved.

### Bugs

**1. The office can make Dry Dock read 14.6 m in place of 7.5 m, by a name that looks the same.**
- **Input:** Load the sample port. As the office, rename the berth Dry Dock to Old Dock. Then add a berth on Deepwater Cut, called "Dry Dock" with U+2800 (a blank Braille cell) pasted after it.
- **Right answer:** It's refused, as plain "Dry Dock" is. NOTES.md says that invisible characters don't make a name different, and that only a surveyor may give a place's old name to another, since that raises a depth.
- **What it did:** It added the berth. In Chromium, the Berths screen has one Dry Dock, at 14.6 m, and nothing marks its name as different.
- **Also accepted:** "Dry Dock" followed by U+FFFC, U+202E followed by "kcoD yrD", and "Dry Dock" with a Cyrillic о (U+043E). Each is accepted with no renaming too, so that two berths show under one name. So is a second "Heron Bend" with U+2800, and the map then has one at 9.8 m and one at 15.0 m.

**2. A stretch with 25,000 open reports can't be surveyed.**
- **Input:** On the built server, a pilot's script files 25,000 reports on Fish Harbor, which took 9 seconds. A surveyor fetches `surveys/request`, and sends that to `surveys/enter` with a depth and the present time, as the form does.
- **Right answer:** The survey is saved, and closes them. NOTES.md sets no limit on a person's reports, and gives a survey as the way to clear a flood of them.
- **What it did:** It answered 413, "the request is too large", so the reports stay open and the measurement isn't listed. With 20,000 the survey was saved in 0.2 seconds.

### For the owner to decide
Each of these was seen, and follows NOTES.md or README.md, but could hurt someone.

1. **Should the office be able to clear a ship by moving a report?** Tern, with a draft of 7.9 m, needs 8.4 m at Ferry Slip, and a pilot has read 7.7 m in Town Channel. The office moves that report to a stretch that leads nowhere, and Tern goes from Unconfirmed to Clear. The ticket asks for such moves, but the dialog doesn't say which ships one would clear, as a survey's form does.
2. **Should the office be able to move a report that has a temporary depth?** The ticket says so, but it's refused for Container Basin's report, as for any whose depth is all that keeps its stretch shallow. This is the open question in NOTES.md.
3. **Should an older sounding close a report whose temporary depth has been lowered since?** The office lowers Heron Bend's 9.8 m to 8.0 m. A surveyor then enters 11.5 m, measured an hour before that, and Grain Terminal has 11.5 m. Had the office lowered the listed depth instead, 8.0 m would have stood.
4. **Should an older sounding replace a depth that has just been listed?** The office lists a new stretch at 9.0 m. A survey of 14.0 m, measured eleven months ago, makes it 14.0 m.
5. **Should the office be able to dismiss a report that has no reading?** It gives "Touched bottom" in Dock Cut the listed 7.5 m, and Dry Dock loses its warning with no change of depth.
6. **Should a page that has lost the server go on saying Clear?** After two hours it still did. Its only warning was a notice that can be dismissed, and that doesn't say how old the figures are.
7. **Should a survey from the hour that the clocks repeat say which 02:10 it means?** Berlin's second 02:10 is saved as the first. So 13.5 m from the first 02:40, entered afterwards, replaces a newer 9.0 m.
8. **May a phone's map jump when the fifteenth berth is added?** It opens afresh on the stretch that's then first, though the ticket says that only the person pans it.
