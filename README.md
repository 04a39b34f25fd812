# Which Shoal to Survey First

A port's desk for reports of shallow water. Pilots report stretches of channel that seem shallower than listed, the survey office gives each report a cautious temporary depth, and surveyors close reports by measuring. The desk maps the port, shows the shallowest point on the way to every berth, and ranks the doubtful stretches by the berths that each is really limiting, with what a survey could win back.

[NOTES.md](NOTES.md) says who may do what, and has the rules and the open questions.

## Starting it
It's written in Stet, and needs Node 22.15 or later for these commands.

    ADMIN_EMAIL=you@example.com ADMIN_PASSWORD=a-long-password stet run --watch
    stet prove
    stet test --scripts

Open http://127.0.0.1:8081 and sign in as that admin. List your channel, or load the sample port from the empty desk. Then invite people on the People screen, with at least one surveyor, since an admin isn't one. `stet run` prints each invitation in place of mailing it. With no settings the server starts, but nobody can sign in.

## What's proved
These hold for any saved data, taking Stet's store on trust.

- **The depth that the server gives for a berth is the smallest on its route from the sea,** among the listed depths and the temporary depths of open reports. No berth is left out.
- **Nobody but a surveyor can raise a listed or a temporary depth,** close a report that has one, or move or remove a stretch or a berth. That nobody else can therefore make a berth deeper is only tested.
- **A survey only closes reports on its own stretch that were noticed before it was measured.**
- An existing stretch's listed depth only goes up to a new survey's measurement, and an older measurement never replaces a newer one.
- A pilot can't change the channel or set a temporary depth.
- Reports and surveys are in the name of whoever enters them, and aren't dated in the future. Only its filer withdraws a report. What was reported, closed reports, surveys and the log are never rewritten.
- The ranking has every stretch that the chart marks as doubtful, in the order that NOTES.md gives. On one route, what a survey could win is never more than the reports have cost, and a berth that has lost depth is limited by at least one stretch. Gathering those figures for each request is only tested.

## What's only checked or tested
- **Checked on every change,** which is refused if it fails: a survey leaves no earlier report on its stretch open, every stretch and berth has a route from the sea, a stretch that's in use isn't removed, and each change to the port is logged.
- **Tested:** that the allowed actions succeed and save what was entered, that visitors see nothing and only admins see email addresses, and what the pages show. Generated days at the port compare the depths and the promised gains with a plain model. Scenes cover stale screens, races, lost replies, crashes and time zones.
- **Neither:** that the times and depths that people enter are true.

## Finding your way
- src/state.stet is the saved data, src/rules.stet its rules, and src/access.stet who may do what. src/port.stet works out the depths. Everyone who is invited may read every table, so none is `Private`.
- share/ has the depth arithmetic and the ranking, as plain functions.
- site/src/ is the page, which starts in app.stet.

The page uses Stet's look, data table, tree view, zoomable picture, dialogs, menus and toasts. These parts were left:
- Tabs, since open and closed reports each have an address, and so are links.
- The combobox, since a plain select gives a pilot the phone's own picker, and a port has only dozens of stretches.
- The tree's dragging, since moving a stretch changes depths, and should be a deliberate act in a form.
- The data table for reports and the log, which are prose and not columns.

## Putting it online
Stet's pages are experimental.

For a hosting service, run `stet release --verify --target x86_64-linux-gnu` and then `stet deploy docker`, which adds a Dockerfile and out/backup. Ship everything in out/, and give it these settings. `stet doc DEPLOY BACKUPS` has the rest.
- HOST=0.0.0.0 serves other machines, and PORT is 8080 by default. HOSTS lists the names that people call it by, separated by commas, such as notes.example.com or a router's nas.lan or nas.fritz.box. The server refuses any other, apart from an address or a local name such as localhost.
- STET_BEHIND_PROXY=https says that a proxy in front of it handles TLS. With no proxy, as on a local network, set it to `none`. Passwords and cookies then travel unencrypted.
- DATA is the folder that it saves in, which has to be on a disk that lasts. After the first start, set DATA_THERE=1, so that it won't start empty if that disk is missing. Back it up with `out/backup --from FOLDER --to NEW_FOLDER`, and never with cp.
- ADMIN_EMAIL and ADMIN_PASSWORD add an admin. Admins give roles, and can demote or disable each other. Use an address that's yours, since its mail can reset the password. If no admin can sign in, a new address adds another.
- SMTP is the mail relay's HOST:PORT, and SMTP_LOGIN is user:password@HOST if it needs a login. MAIL_FROM is the sender's address, and SITE_URL is where a mail's links lead.
