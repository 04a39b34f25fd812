# Which Shoal to Survey First

A port's desk for reports of shallow water. Pilots report stretches of channel that seem shallower than listed, the survey office moves any report that's on the wrong stretch and gives each a cautious temporary depth, and surveyors close reports by measuring. The desk maps the port, shows the shallowest point on the way to every berth, and says whether each ship that's due has enough water. It ranks the doubtful stretches by the ships that each holds, and then by the berths that it's really limiting, with what a survey could win back.

[NOTES.md](NOTES.md) says who may do what, and has the rules and the open questions.

## Starting it
It's written in Stet, and needs Node 22.15 or later for these commands.

    ADMIN_EMAIL=you@example.com ADMIN_PASSWORD=a-long-password TIME_ZONE=Europe/Berlin \
      SMTP=log SITE_URL=http://127.0.0.1:8081 stet run --watch
    stet prove
    stet test --scripts

Open http://127.0.0.1:8081 and sign in as that admin. List your channel, or load the sample port from the empty desk. Then invite people on the People screen, with at least one surveyor, since an admin isn't one. SMTP=log prints each invitation in place of mailing it. With no settings the server starts, but nobody can sign in.

## Names
A new or changed name of a stretch or a berth has up to 40 characters, and only these, whoever gives it:
- letters of any script, with their accents, but from at most one of the Latin, Greek and Cyrillic alphabets
- digits, and what Unicode counts as punctuation, such as `. , ' ( ) - / & #`
- ordinary, no-break and ideographic spaces

So symbols such as `+` and emoji, line breaks, thin spaces and invisible characters, including joiners, are refused with the reason. A name that's already saved may stay. A ship's name may have any characters, but one that's all invisible is blank.

**No rule catches every look-alike.** These still count as different names, so the office could list one in deeper water, and only the log would show it:
- characters that look alike within one alphabet, as in "0il Jetty" or "OiI Jetty", or a faint accent or dot
- a name that's wholly in another alphabet, such as Cyrillic "Сосо" for Latin "Coco"
- a letter from outside those three alphabets, such as an Armenian օ or a mathematical 𝗈
- a plain name that looks like one that was saved before this rule, such as "Dock Cut" beside "Dock Cut" with U+2800

## What's proved
The proofs go by the times and depths that are saved, and take Stet's store on trust. They say nothing of a request that panics, never ends or is too large for the server to read.

**What the server shows,** for any saved data:
- **A berth's depth is the smallest on its route from the sea,** among the listed depths and the temporary depths of open reports. No berth or stretch is left out.
- **A berth is marked as having a report that isn't counted yet** just when an open report on its route has no temporary depth.
- **Each open report counts once, on the stretch that it was last moved to or else filed on, and on no other.**
- Each stretch's listed and temporary depths, its counts of reports, its lowest reading that isn't counted yet, and when it was first doubted and last measured are what the saved rows say.
- **Every expected call is sent as it's saved, soonest first,** and no arrived or cancelled one is among them. Each is marked overdue, or due within 168 hours, by the server's clock. That calls due together keep the order entered is only tested.

**What the page works out from that:**
- **Each stretch that has an open report is a survey request once,** and no other is one. It has just the berths beyond it. Whether each is limited, what it could win back, and the order of the requests are as NOTES.md defines them.
- A survey is never said to win more than the reports have cost, and a berth that has lost depth is limited by at least one stretch.
- A route's shallowest points, and its depth after the surveys in the trip planner, are exact.
- **No ship is Clear unless every stretch on its route has the depth that it needs, and every open report there has a temporary depth.** Each call gets the first of the four verdicts that fits.
- **Finding all the stretches that hold a ship to be as listed gives it enough water, and leaving any one out doesn't.** Each request has just the ships that it holds. The planner has just the held ships that its surveys would let in, and knows which would still be Unconfirmed.
- **With no ship held, the ranking goes by the berths alone.**

These hold for the last data that the page was sent. Of how old that may be, it's proved that the page's record of the server's answers only counts those from the last two minutes, and that it counts at least as much time as either of the device's two clocks. That the page keeps that record, compares its figures with it, warns, and shows "Not known" in place of Clear is only tested. It reads them once a second, so a device that wakes with the page already in view may take that long to withhold a Clear, and a second more to warn.

That the screens draw the figures and the warnings is only tested. So are what a ship is short or has to spare, and the stretches that Too deep and Unconfirmed name.

**What every change keeps true,** including any kind of change that's added later:
- **Nobody but a surveyor can make a berth or a stretch deeper, even by moving a report.** Nor can anyone else raise a listed depth or a report's temporary depth, or move or remove a stretch or a berth.
  - This is about the place, whatever it's called. That its name doesn't go to a deeper place is only checked, and some look-alike names get past that check (see Names).
  - It doesn't cover warnings. The office can make an Unconfirmed ship Clear by moving a report off its route.
- **A survey closes just the open reports on its own stretch that were noticed before it was measured.**
- **A survey's measurement becomes the listed depth,** whether it's deeper or shallower, unless the stretch has been lowered further by hand since it was measured. Apart from voiding, an existing stretch's listed depth goes up in no other way, and an older measurement never replaces a newer one.
- **A survey never lists a stretch deeper than it was lowered to by hand since the measurement.** Each lowering is kept, with its time. This is about listed depths: a temporary depth goes when its report is closed, even if it was set or lowered after the measurement.
- **Only a surveyor voids a survey, and only a stretch's latest.** Just the reports that it closed reopen, as they were. The survey before it is the latest again, and the listed depth is the smallest of the one that it replaced and any lowering since.
- **Only a surveyor gives a report a temporary depth that's deeper than its reading.** Others can only keep or lower such a depth.
- **A moved report keeps its pilot, its time noticed, its reading, its remarks, any temporary depth and where it was first filed.** Only an open report moves, and it stays open.
- Only a survey gets rid of a temporary depth, and none is set deeper than the listed depth of the stretch that its report is then on. A pilot can't set one, move a report, or change the channel.
- Reports, surveys, voidings and lines of the log are in the name of whoever enters them, and aren't dated in the future. Only its filer withdraws a report. What was reported, surveys, voidings and the log are never rewritten, and a closed report only changes when voiding reopens it.
- **No call changes a depth, a report or a warning.**
- The only change that a pilot can make to a call is to mark it arrived. An arrived or cancelled call never changes, and keeps its berth's name, and no call is deleted. A time due is within a year of when it's set.
- A change to a stretch, a berth, a report or a call adds a line to the log. What the line says is only tested.
- A berth is only put on a stretch that exists, and so is an open report. A stretch that's in use isn't removed. An expected call is only put at a berth that exists, and a berth that has one isn't removed.

**What the server accepts:**
- **It accepts each of these just when NOTES.md allows it:** filing, withdrawing or moving a report, setting a temporary depth, entering or voiding a survey, and adding a call, cancelling one or marking one arrived.
- It refuses them if what the page says that it showed is out of date. Filing a report, withdrawing one and adding a call have no such check, so a pilot can withdraw a report without having seen that it was moved. A survey's screen gives its reports by their count and a SHA-256 hash.
- Depths and times are saved as the page sent them. But a report with no time, or from a fast clock, is dated when it arrives, and one whose time could be either of two moments gets the latest that has come.
- **A move never loses or doubles a report.** The report goes to the stretch that was asked for, and no other changes. The log gets one line, filed under both stretches.

Around those, these are only tested:
- that the page reads a typed time rightly, and tells the server what it really showed
- that a survey's hash changes just when its reports do, and that what a survey or a voiding sends doesn't grow with them
- that the survey form is sent all of a stretch's open reports, that a voiding's preview is true, and that a blank reason is refused
- that both stretches' histories list a move, and what a report's card says of where it was first filed
- which ships' names count as blank
- when a change to a call's details is accepted, and that it saves what was typed

## What's only checked or tested
- **Checked on every change,** which is refused if it fails: every stretch has a route from the sea, with no circle, no two stretches or berths are given one name, each new or changed name follows the rule under Names, only a surveyor passes an old name on, and only an admin sets someone else's name. Working out a route only ends because of the first. Names that were given up before the table `name_holders` was added aren't known.
- **Checked by the compiler:** only the modules for accounts and routing may look up an email address, no mutation may skip the proofs, and neither a form, the ranking nor Overdue may read the device's clock, or call the functions that go by its time zone (package.stet).
- **Tested against a plain model,** on generated days and on each role's next steps from one day: that each change to the port is accepted or refused as it should be, the whole chart, the verdicts and the ranking after it, that the ships' verdicts become what a survey's or a voiding's preview said, that no name gets deeper water without a surveyor, and that a survey that's voided at once leaves the chart and the reports as they were. This is what covers accepting changes to stretches, berths and calls.
- **Tested on generated mishaps,** such as outages, lost answers, hiding, links and Back: that no page shows a ship as Clear over two minutes after it stopped being so.
- **Tested by scenes:** that visitors see nothing, that nobody but an admin can tell an email address from any reply or refusal, and what the pages show, including that no screen cuts off the widest names, the whole names on the map, their size on a phone, where the map opens there and that only the person pans it, the Berths screen with every set of its columns, the lists of reports and calls, and the previews of a survey and a voiding. They also cover the warning on every screen that has lost the server, stale screens, that a call never makes a survey's or a voiding's stale, that an open desk follows the server's clock, races, lost replies, crashes, changes of the clocks, and that a device's time zone changes nothing that's saved or shown.
- **Tested on the built server:** that a survey closes 25,000 reports with the longest remarks, and that voiding it reopens them. By hand, both worked from the page with 500,000 reports. With a million, Stet's store gave up on a survey after about ten seconds, and saved nothing.
- **Neither:** that the times and depths that people enter are true.

## Data from earlier releases
It still opens, with each report where it was filed, but back it up first, since an earlier release can't open it afterwards.
- **Lowerings from before stretches kept them aren't known,** so an old sounding can still undo one.
- **A survey from before voiding was added can't be voided,** since the depth that it replaced wasn't kept. The refusal says so.

Have everyone reload the page after the upgrade, since an earlier release's page may know nothing of ships, goes on saying Clear without the server, can't give a moved report its temporary depth, and may go by its device's time zone.

## Finding your way
- src/state.stet is the saved data, src/rules.stet its rules, and src/access.stet who may do what. src/port.stet works out the depths. src/true_chart.stet and src/deepening.stet are only for proofs. Everyone who is invited may read every table, so none is `Private`.
- share/ has the depth arithmetic, the ships' verdicts and the ranking, as plain functions.
- site/src/ is the page, which starts in app.stet. The server doesn't draw its first screen, since one whose script never came couldn't warn that it's out of date.

The page uses Stet's look, data table, tree view, zoomable picture, dialogs, menus and toasts. These parts were left:
- Tabs, since each list of reports or calls has an address, and so are links.
- The combobox, since a plain select gives a pilot the phone's own picker, and a port has only dozens of stretches and berths.
- The tree's dragging, since moving a stretch changes depths, and should be a deliberate act in a form.
- The relative time, since its tooltip is always in the device's time zone.
- The data table for reports, calls and the log, which are prose and not columns.

## Putting it online
Stet's pages are experimental.

For a hosting service, run `stet release --verify --target x86_64-linux-gnu` and then `stet deploy docker`, which adds a Dockerfile and out/backup. Ship everything in out/, and give it these settings. `stet doc DEPLOY BACKUPS` has the rest.
- HOST=0.0.0.0 serves other machines, and PORT is 8080 by default. HOSTS lists the names that people call it by, separated by commas, such as notes.example.com or a router's nas.lan or nas.fritz.box. The server refuses any other, apart from an address or a local name such as localhost.
- STET_BEHIND_PROXY=https says that a proxy in front of it handles TLS. With no proxy, as on a local network, set it to `none`. Passwords and cookies then travel unencrypted.
- TIME_ZONE is the port's zone, such as Europe/Berlin. It's UTC by default, and an unknown name stops the start. Changing it moves no saved moment. The zones' rules are built in, so build again with a newer Stet if your country changes them.
- DATA is the folder that it saves in, which has to be on a disk that lasts. After the first start, set DATA_THERE=1, so that it won't start empty if that disk is missing. Back it up with `out/backup --from FOLDER --to NEW_FOLDER`, and never with cp.
- ADMIN_EMAIL and ADMIN_PASSWORD add an admin. Admins give roles, and can demote or disable each other. Use an address that's yours, since its mail can reset the password. If no admin can sign in, a new address adds another.
- SMTP is the mail relay's HOST:PORT, and SMTP_LOGIN is user:password@HOST if it needs a login. MAIL_FROM is the sender's address, and SITE_URL is where a mail's links lead.
