# Which Shoal to Survey First

This is a port's desk for reports of shallow water, and it tells the survey boat where to go first.

Pilots report stretches of channel that seem shallower than listed. The survey office gives each report a cautious temporary depth, and surveyors close reports by measuring. The desk maps the port, shows the shallowest point on the way to every berth, and says whether each ship that's due has enough water. It ranks the doubtful stretches by the ships that each holds, and then by the berths that it's really limiting, with what a survey could win back.

[NOTES.md](NOTES.md) says who may do what, and has the rules.

## Trying it
The app is written in Stet, and needs Node 22.15 or later. This example takes you from an empty server to a first survey.

1. Start the server from this folder, and leave it running. The settings add an admin, without whom nobody could sign in, and have each mail printed in place of being sent.

       ADMIN_EMAIL=you@example.com ADMIN_PASSWORD=a-long-password TIME_ZONE=Europe/Berlin \
         SMTP=log SITE_URL=http://127.0.0.1:8081 stet run --watch

2. Open http://127.0.0.1:8081, and sign in as `you@example.com` with the password `a-long-password`.
3. Press **Load a sample port**, and then **Load it**. In a real port, you would list your own stretches and berths instead.
4. An admin can't enter a survey, so invite a surveyor. Open **People**, enter the name `Sam` and the email `sam@example.com`, choose the role **Surveyor**, and press **Invite**.
5. The server prints the invitation, with a link that begins `http://127.0.0.1:8081/reset#`. Open that link, enter `another-password`, and press **Set password**. Then press **Sign in with it**, and sign in as `sam@example.com`.
6. The desk puts Heron Bend first, since it limits 3 berths and has 2.3 m to win back. Press **Enter survey** on its card.
7. Enter `11.2` as the depth, and an hour ago in Berlin as the time. The form says that both reports will close, that Grain Terminal goes from 9.8 to 11.2 m, that Timber Wharf and Cement Quay go from 9.8 to 10.1 m, and that Dry Dock stays at 7.5 m.
8. Press **Save survey**. The desk now says that 5 of 9 berths have lost 3.0 m in all, and that 4 reports are open. Container Basin is the next to survey, ahead of Mill Reach, Outer Bar and Town Channel.

The server saves everything in the folder data/. To start afresh, stop it and delete that folder.

## What's proved and what's only tested
`stet prove` checks the proofs, and `stet test --scripts` runs the tests. The proofs go by the times and depths that are saved, and take Stet's store on trust. They say nothing of a request that panics, never ends or is too large for the server to read. Nothing checks that the times and depths that people enter are true.

### The brief's three promises
1. **A berth's depth is the smallest on its route from the sea,** among the listed depths and the temporary depths of open reports. That's proved of what the server sends, for any saved data. That the screens draw those figures, and the warnings, is only tested.
2. **Nobody but a surveyor can make a berth or a stretch deeper,** even by moving a report. That's proved of every change, including any kind that's added later. It's about the place, whatever it's called: that its name doesn't go to a deeper place is only checked, and some look-alike names get past that check (see [Names](#names)). It doesn't cover warnings either, so the office can make an Unconfirmed ship Clear by moving a report off its route.
3. **A survey never closes a report of something noticed after the measurement.** It's proved of every change that a survey closes just the open reports on its own stretch that were noticed before then. That the page reads a typed time rightly is only tested.

### What else is proved
**The server sends what's saved.** No berth, stretch or expected call is left out, and each figure for a stretch is what the saved rows say. Each open report counts once, on the stretch that it's now on, and a berth is warned just when an open report on its route has no temporary depth. Calls come soonest first, and are marked overdue or due soon by the server's clock. That calls due together keep the order entered is only tested.

**The page works out the ranking, each ship's verdict and the stretches that hold it as NOTES.md defines them.** A route's shallowest points are exact, and so are the depths and the ships that the trip planner finds. No ship is Clear unless its whole route has the depth that it needs and every open report there has a temporary depth, and no survey is said to win more than the reports have cost. What a ship is short or has to spare is only tested, and so are the stretches that Too deep and Unconfirmed name, and the previews of a survey and a voiding.

Those figures hold for the last data that the page was sent. Of how old that may be, it's only proved that the page's record of the server's answers counts none from over two minutes ago, and counts at least as much time as either of the device's two clocks. That the page keeps that record, compares its figures with it, warns, and shows "Not known" in place of Clear is only tested. It reads the clocks once a second, so a device that wakes with the page already in view may take that long to withhold a Clear, and a second more to warn.

**Every change keeps the rules about saved data,** in src/rules.stet, apart from the few that are only checked (see below). These are the proved ones:
- A survey or a voiding lists the depth that NOTES.md gives, and a voiding reopens just what its survey closed. That a survey undoes no later lowering is about listed depths: a temporary depth goes when its report is closed, even if it was set or lowered after the measurement.
- A move changes nothing else about a report. Only a survey gets rid of a temporary depth, none is set deeper than the listed depth, and only a surveyor overrules a reading.
- A pilot can't set a temporary depth, move a report or change the channel, and can't change a call except to mark it arrived. Only its filer withdraws a report.
- No call changes a depth, a report or a warning. None is deleted, or changed once it has ended, and a time due is within a year of when it's set.
- What was reported, surveys, voidings and lines of the log are in the name of whoever entered them, aren't dated in the future, and are never rewritten. Each change to the port adds a line to the log, though what that line says is only tested.
- No berth or open report is put on a missing stretch, no expected call at a missing berth, and neither kind of place is removed while it's in use.

**The server accepts each of these just when NOTES.md allows it:** filing, withdrawing or moving a report, setting a temporary depth, entering or voiding a survey, and adding a call, cancelling one or marking one arrived. It saves the depths and times that the page sent, except that it dates a report as NOTES.md says. A move takes just that report to the stretch that was asked for, and logs one line under both stretches. When a change to a stretch, a berth or a call's details is accepted, and that it saves what was typed, is only tested. So are which ships' names count as blank, and that a blank reason is refused.

**The server refuses those if what the page says that it showed is out of date.** Filing a report, withdrawing one and adding a call have no such check, so a pilot can withdraw a report without having seen that it was moved. That the page tells the server what it really showed is only tested, as is that the survey form is sent all of a stretch's open reports. That form sends them back as a count and a SHA-256 hash, and it's only tested that the hash changes just when they do, and that what a survey or a voiding sends doesn't grow with them.

### What's only checked
Some rules are checked on every change, which is refused if it breaks one. Every stretch has to have a route from the sea, with no circle, and working out a route only ends because of that. No two stretches or berths may be given one name, a new name has to follow the rule under [Names](#names), and only an admin may set another person's name. Only a surveyor may pass a place's old name on, though names that were given up before the table `name_holders` was added aren't known.

The compiler checks the limits in package.stet. Only the modules for accounts and routing may look up an email address, and no mutation may skip the proofs. Neither a form, the ranking nor Overdue may read the device's clock, or call the functions that go by its time zone.

### How the rest is tested
- **A plain model of the port** is compared with the server, on generated days and on each role's next steps from one day. They have to agree on whether each change is accepted, and on the chart, the verdicts and the ranking after it. The same days test that the depths and verdicts in each preview come true, that no name gets deeper water without a surveyor, and that a survey that's voided at once leaves the depths and the reports as they were.
- **Generated mishaps,** such as outages, lost answers, hiding, links and Back, test that no page shows a ship as Clear over two minutes after it stopped being so.
- **Scenes** run the real page against the real server. They test what each screen shows, including long names, the map on a phone, a moved report's card and histories, and the warning that the server is lost. They also test stale screens, races, lost replies, crashes, time zones and changes of the clocks, that visitors see nothing, and that nobody but an admin can tell an email address from any reply.
- **A script** has the built server close 25,000 reports with the longest remarks by a survey, and reopen them by voiding it. By hand, both worked from the page with 500,000 reports. With a million, Stet's store gave up on a survey after about ten seconds, and saved nothing.

## Known limits
- The office can end the warning of a report that has no reading, by giving it the listed depth.
- A disabled admin's invitations still work.
- Two people may have one name.
- A closed report still shows a mistyped depth after its measurement is entered again.
- The survey form previews a time that Save will refuse.
- An overdue ship is still judged by the tide that was entered for it.
- Remarks, a voiding's reason and a person's name can be made to look blank, with U+2800 for one.

## Names
A new or changed name of a stretch or a berth has up to 40 characters, and only these, whoever gives it:
- letters of any script, with their accents, but from at most one of the Latin, Greek and Cyrillic alphabets
- digits, and what Unicode counts as punctuation, such as `. , ' ( ) - / & #`
- ordinary, no-break and ideographic spaces

So symbols such as `+` and emoji, line breaks, thin spaces and invisible characters, including joiners, are refused with the reason. A name that's already saved may stay, and hinders no other change. A ship's name may have any characters, but one that's all invisible is blank.

**No rule catches every look-alike.** These still count as different names, so the office could list one in deeper water, and only the log would show it:
- characters that look alike within one alphabet, as in "0il Jetty" or "OiI Jetty", or a faint accent or dot
- a name that's wholly in another alphabet, such as Cyrillic "Сосо" for Latin "Coco"
- a letter from outside those three alphabets, such as an Armenian օ or a mathematical 𝗈
- a plain name that looks like one that was saved before this rule, such as "Dock Cut" beside "Dock Cut" with U+2800

## Data from earlier releases
It still opens, with each report where it was filed, but back it up first, since an earlier release can't open it afterwards.
- **Lowerings from before stretches kept them aren't known,** so an old sounding can still undo one.
- **A survey from before voiding was added can't be voided,** since the depth that it replaced wasn't kept. The refusal says so.

Have everyone reload the page after the upgrade, since an earlier release's page may know nothing of ships, goes on saying Clear without the server, can't give a moved report its temporary depth, and may go by its device's time zone.

## Finding your way
- src/state.stet is the saved data, src/rules.stet its rules, and src/access.stet who may do what. src/port.stet works out the depths. src/true_chart.stet and src/deepening.stet are only for proofs. Everyone who is invited may read every table, so none is `Private`.
- share/ has the depth arithmetic, the ships' verdicts, the ranking and the previews, as plain functions.
- site/src/ is the page, which starts in app.stet. The server doesn't draw its first screen, since one whose script never came couldn't warn that it's out of date.
- Each .tests file is beside the code that it tests. Scenes get their ports and helpers from src/test_port.tests and src/tab_steps.tests.

The page uses Stet's look, data table, tree view, zoomable picture, dialogs, menus and toasts. These parts were left:
- Tabs, since each list of reports or calls has an address, and so are links.
- The combobox, since a plain select gives a pilot the phone's own picker, and a port has only dozens of stretches and berths.
- The tree's dragging, since moving a stretch changes depths, and should be a deliberate act in a form.
- The relative time, since its tooltip is always in the device's time zone.
- The data table for reports, calls and the log, which are prose and not columns.

## Putting it online
Stet's pages are experimental.

For a hosting service, run `stet release --verify --target x86_64-linux-gnu` and then `stet deploy docker`, which adds a Dockerfile and out/backup. Ship everything in out/, and give it these settings. `stet doc DEPLOY BACKUPS` has the rest.
- HOST=0.0.0.0 serves other machines, and PORT is 8080 by default. HOSTS lists the names that people call it by, separated by commas, such as notes.example.com or a router's nas.lan or nas.fritz.box. The server refuses any other, apart from an address or a local name such as localhost.
- STET_BEHIND_PROXY=https says that a proxy in front of it handles TLS. With no proxy, as on a local network, set it to `none`. Passwords and cookies then travel unencrypted.
- TIME_ZONE is the port's zone, such as Europe/Berlin. It's UTC by default, and an unknown name stops the start. Changing it moves no saved moment. The zones' rules are built in, so build again with a newer Stet if your country changes them.
- DATA is the folder that it saves in, which has to be on a disk that lasts. After the first start, set DATA_THERE=1, so that it won't start empty if that disk is missing. Back it up with `out/backup --from FOLDER --to NEW_FOLDER`, and never with cp.
- ADMIN_EMAIL and ADMIN_PASSWORD add an admin. Admins give roles, and can demote or disable each other. Use an address that's yours, since its mail can reset the password. If no admin can sign in, a new address adds another.
- SMTP is the mail relay's HOST:PORT, and SMTP_LOGIN is user:password@HOST if it needs a login. MAIL_FROM is the sender's address, and SITE_URL is where a mail's links lead.
