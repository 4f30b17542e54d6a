# Station Blackout Restart

A guide to restoring power at an Antarctic station, one circuit at a time, on one small generator.

The engineer lists the circuits and declares a blackout. The board then shows everyone the spare watts and which buildings will freeze first, and tells technicians what to restore next and why. They record each switch and type in measured loads, and it plans again. It starts a large motor early if its surge wouldn't fit later, says what to switch off in an overload or for a building that's about to freeze, and keeps a log. Between blackouts it shows what would happen if the power failed now.

It only knows what people record, and isn't connected to any breaker or meter. NOTES.md has the rules, and the assumptions that an engineer should check before relying on it.

## Starting it

    ADMIN_EMAIL=you@example.com ADMIN_PASSWORD='a long password' stet run --watch

Open http://127.0.0.1:8081 and sign in with those, as the engineer. On Circuits, list the station or press "Try a sample station". On People, invite the technicians and the crew. This needs Node 22.15 or later.

It sends no mail, since a dark station can't count on any. An engineer hands each person a link for choosing a password, so could sign in as someone else. Engineers can demote or disable each other.

## What's proved
`stet prove` shows these for every change that the server can make. They're also checked as each is saved.
- A circuit is only recorded as on during a blackout, when its surge fits on top of all that's running or still starting. No switch-on leaves the generator over its limit, whoever else is acting at the time. A measurement, a corrected circuit or a lowered limit can.
- A circuit is never on while its prerequisite is off, and its prerequisite exists.
- Only an engineer changes the circuits' details or the generator's limit, or declares or ends a blackout. The crew can't record a switch or a load.
- Each change to a circuit during a blackout adds to the log, under the account that made it, and no entry is changed or removed. What the entry says is only tested.

It also shows these of the functions that decide them. That each is given the right values is only tested.
- A circuit that's off is offered exactly when its prerequisite is on and its surge fits.
- A measured load replaces the estimate as a circuit's running load.
- Switching a circuit doesn't change how cold its building is at that moment.

## What's only tested
- **The plan.** On generated stations, each step can be taken, following it comes to an end, and while no building is at risk it leaves out just what a search of every order does. Following it for two days keeps the sample station from freezing. It doesn't promise that for every station where that's possible.
- **The countdowns and all of the page,** against figures that were worked out by hand.
- **Who may see what,** and people acting at once, screens that are out of date, lost replies, crashes and restarts.
- **That prerequisites never form a loop,** and that only an engineer sets someone else's name. Both are checked on every save.

`stet test --scripts` also opens the built server in Chromium, and runs it with 500 circuits, which needs Python 3.

## Where things are
- src/state.stet has the saved data and its rules, whose conditions are in src/rules.stet. src/access.stet says who may do what.
- src/switching.stet records switches, src/freezing.stet keeps the buildings' clocks, and src/plan.stet and src/wiring.stet plan.
- site/src/ is the page, with the board in site/src/board/.

The page uses Stet's look, data tables, dialogs, menus, comboboxes, toasts and tooltips. It leaves extra/tree_view, since a prerequisite is one column among a circuit's figures, and widgets/relative_time, since the countdowns have to go by the server's clock and to the minute. Stet has no part for charts, so the gauge and the log's chart are drawn here.

## Putting it online
Run it on a machine at the station that has its own battery, along with the network. Stet's pages are experimental.

Run `stet release --verify --target x86_64-linux-gnu`, and for a container `stet deploy docker`, which adds a Dockerfile and out/backup. Ship everything in out/, and give it these settings. `stet doc DEPLOY BACKUPS` has the rest.
- HOST=0.0.0.0 serves other machines, and PORT is 8080 by default. HOSTS lists the names that people call it by, separated by commas. The server refuses any other, apart from an address or a local name such as localhost.
- STET_BEHIND_PROXY=https says that a proxy in front of it handles TLS. With no proxy, as on a local network, set it to `none`. Passwords and cookies then travel unencrypted.
- DATA is the folder that it saves in, which has to be on a disk that lasts. After the first start, set DATA_THERE=1, so that it won't start empty if that disk is missing. Back it up with `out/backup --from FOLDER --to NEW_FOLDER`, and never with cp.
- ADMIN_EMAIL and ADMIN_PASSWORD add the first engineer. If the only engineer loses her password, a new ADMIN_EMAIL adds another, who can then reset or disable the first.
