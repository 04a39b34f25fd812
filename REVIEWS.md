# Reviews

## 2027-01-09, of commit 1bafd9e

### What was tried
- **In the page,** by scenes in the simulated browser and in Chromium: stale screens for a temporary depth, a withdrawal, a call and a new stretch; a lost reply, a two-hour outage and a session that ends; typing that comes back after a reload; depths typed in English, German and Arabic browsers; odd years and odd names; the berths' filter; 1,000 reports and 300 calls; and the phone's map at five sizes, with 41 stretches and 121 berths.
- **On the built server:** a visitor, 16 callers at once, up to 25,000 open reports on one stretch, and a restart.
- **Not tried:** data from an earlier release, and real mail.

Two bugs turned up, and neither is likely by accident. No wrong depth, verdict or ranking was seen for the data that was saved.

### Bugs

**1. The office can make Dry Dock read 14.6 m in place of 7.5 m, by a name that looks the same.**
- **Input:** Load the sample port. As the office, rename the berth Dry Dock to Old Dock. Then add a berth on Deepwater Cut, called "Dry Dock" with U+2800 (a blank Braille cell) pasted after it.
- **Right answer:** It's refused, as plain "Dry Dock" is. NOTES.md says that invisible characters don't make a name different, and that only a surveyor may give a place's old name to another, since that raises a depth.
- **What it did:** It added the berth. In Chromium, the Berths screen has one Dry Dock, at 14.6 m, and nothing marks its name as different.
- **Also accepted:** "Dry Dock" followed by U+FFFC, U+202E followed by "kcoD yrD", and "Dry Dock" with a Cyrillic о (U+043E). Each is accepted with no renaming too, so that two berths show under one name. So is a second "Heron Bend" with U+2800, and the map then has one at 9.8 m and one at 15.0 m.

**2. A stretch with 25,000 open reports can't be surveyed.**
- **Input:** On the built server, a pilot's script files 25,000 reports on Fish Harbor, which took 9 seconds. A surveyor fetches `surveys/request`, and sends that to `surveys/enter` with a depth and the present time, as the form does.
- **Right answer:** The survey is saved, and closes them. NOTES.md sets no limit on a person's reports, and gives a survey as the way to clear a flood of them.
- **What it did:** It answered 413, "the request is too large", so the reports stay open and the measurement isn't listed. With 20,000 the survey was saved in 0.2 seconds.

### For the owner to decide
Each of these was seen, and follows NOTES.md or README.md, but could hurt someone.

1. **Should the office be able to clear a ship by moving a report?** Tern, with a draft of 7.9 m, needs 8.4 m at Ferry Slip, and a pilot has read 7.7 m in Town Channel. The office moves that report to a stretch that leads nowhere, and Tern goes from Unconfirmed to Clear. The ticket asks for such moves, but the dialog doesn't say which ships one would clear, as a survey's form does.
2. **Should the office be able to move a report that has a temporary depth?** The ticket says so, but it's refused for Container Basin's report, as for any whose depth is all that keeps its stretch shallow. This is the open question in NOTES.md.
3. **Should an older sounding close a report whose temporary depth has been lowered since?** The office lowers Heron Bend's 9.8 m to 8.0 m. A surveyor then enters 11.5 m, measured an hour before that, and Grain Terminal has 11.5 m. Had the office lowered the listed depth instead, 8.0 m would have stood.
4. **Should an older sounding replace a depth that has just been listed?** The office lists a new stretch at 9.0 m. A survey of 14.0 m, measured eleven months ago, makes it 14.0 m.
5. **Should the office be able to dismiss a report that has no reading?** It gives "Touched bottom" in Dock Cut the listed 7.5 m, and Dry Dock loses its warning with no change of depth.
6. **Should a page that has lost the server go on saying Clear?** After two hours it still did. Its only warning was a notice that can be dismissed, and that doesn't say how old the figures are.
7. **Should a survey from the hour that the clocks repeat say which 02:10 it means?** Berlin's second 02:10 is saved as the first. So 13.5 m from the first 02:40, entered afterwards, replaces a newer 9.0 m.
8. **May a phone's map jump when the fifteenth berth is added?** It opens afresh on the stretch that's then first, though the ticket says that only the person pans it.

## 2027-01-09, a second review, of commit bc61fe4

### What was tried
This looked where the first review didn't. The code is the same, so that one's bugs and questions still stand.
- **Upgrades:** data from four earlier releases (4e9f006, 4417262, ed17fb4 and 57d1564), then moving, surveying and voiding on it, going back to the old release, and an old page that's left open.
- **Accounts,** with a mail relay on this machine: invitations that are repeated, withdrawn or bounced, two admins demoting each other at once, ADMIN_EMAIL naming an existing member, disabling someone whose page is open, and README.md's first start on a clean clone.
- **Saved data:** killing the server under six writers, a journal that's cut short, and a second server on one folder. No save that had been answered was lost, and the last two refused to start.
- **In the page,** by scenes and in Chromium: a choice that's renamed or removed under an open form, a call that's edited on a bad network, times finer than a millisecond, control characters in a ship's name, long names on a phone, voiding a survey of 1,500 reports, and a river of 240 stretches in a row, whose desk opened in 3 seconds.
- **Not tried:** a relay with TLS or a login, `stet release` and its backups, and a server's clock that steps back.

Two small bugs turned up. Neither gives a wrong depth, verdict or ranking, or loses data.

### Bugs

**1. Started as README.md says, the app prints an invitation whose link opens a blank page.**
- **Input:** On a clean clone, run README.md's command, which ends in `stet run --watch`. Sign in at http://127.0.0.1:8081, invite a surveyor on the People screen, and open the link that's printed.
- **Right answer:** The "Choose a password" form. README.md gives these as the first steps, and an invitation is the only way to get a surveyor.
- **What it did:** It printed `http://127.0.0.1:8080/reset#…`. In Chromium that page was still empty after 15 seconds, with no message. The link works if 8080 is changed to 8081 by hand, and so does the link from a plain `stet run`.

**2. On a phone, a long word in a stretch's name is drawn over the desk's figures.**
- **Input:** Load the sample port, rename Heron Bend to "Norderelbfahrwasser", and open the desk 390 pixels wide.
- **Right answer:** "Survey first" and "Berths that lost depth" can both be read. A name may have 40 characters, and one-word names are usual in German and Dutch ports.
- **What it did:** The end of the name and the count of berths were drawn on top of each other. "Noordzeekanaal", with 14 letters, already overlaps. On Grain Terminal's page, "Shallowest point" runs off the screen as "Norderelbfahr", and the page is 469 pixels wide, so it scrolls sideways. With a name of 40 wide letters, so do the desk and the stretch's, survey's and voiding's pages.

### For the owner to decide
Each of these was seen. The numbers go on from the first review's.

9. **Should an upgrade recover old lowerings and names from the log?** README.md names both gaps. With data from 4417262, where Long Reach had just been lowered to 9.0 m, a sounding from three hours before put it back to 13.5 m. With data from 4e9f006, where Dry Dock had been renamed, the admin could add a new Dry Dock on Deepwater Cut.
10. **Should disabling an admin end the invitations that they sent?** An admin invites a second address as an admin, and is then disabled. The link still works, and the new account signs in. Until then it's listed as Invited, with no sign of who sent it.
11. **May two people have one name?** The admin invited a second surveyor called "sam", and the log shows both people's surveys as sam's. Each admin that ADMIN_EMAIL adds is called "Admin", and a name can't be changed once its invitation has been accepted.
12. **Should a closed report show a corrected depth?** A surveyor mistypes 15.0 m for Mill Reach, and enters that measurement again as 10.5 m, as NOTES.md says to. The closed card still says "Measured at 15.0 m", with no sign of the correction.
13. **Should the survey form preview a survey that it will refuse?** Container Basin was measured at 12.0 m an hour ago. With 13.0 m and a time before that, or in the future, the form says that Maren goes "Too deep → Clear". Only Save says that the time won't do.
14. **May the Berths screen hide its warnings?** Turning off Status under Columns hides "Report not counted yet" until the page is reloaded. With 8.4 m needed, Ferry Slip is then listed at 8.5 m with no warning, though a pilot has read 7.7 m on the way.
