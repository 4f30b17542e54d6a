# Station Blackout Restart

A guide to restoring power at an Antarctic station, one circuit at a time, on one small generator.

The engineer lists the circuits and declares a blackout. The board then shows everyone the spare watts and which buildings will freeze first, and tells technicians what to restore next and why. They record each switch and type in measured loads, and it plans again. Whoever taps "Switch off" by mistake has five minutes to undo it. The guide starts a large motor early if its surge wouldn't fit later, puts a heater first if its building can't wait for its turn, says what to switch off in an overload or for a building that's about to freeze, advises a short break in other heat if only that lets a surge in, and keeps a log. Between blackouts it shows what would happen if the power failed now.

When the generator can't keep up, the engineer chooses what to save. She marks circuits as vital on their forms, and gives up buildings on the board. Anyone can ask the board for the outlook, which says which buildings would freeze in the next 48 hours if the crew followed the guide.

It only knows what people record, and isn't connected to any breaker or meter. NOTES.md has the rules, and the assumptions that an engineer should check before relying on it.

## Starting it

    ADMIN_EMAIL=you@example.com ADMIN_PASSWORD='a long password' stet run --watch

Open http://127.0.0.1:8081 and sign in with those, as the engineer. On Circuits, list the station or press "Try a sample station". On People, invite the technicians and the crew. This needs Node 22.15 or later.

It sends no mail, since a dark station can't count on any. An engineer hands each person a link for choosing a password, so could sign in as someone else. Engineers can demote or disable each other, which cancels that engineer's unused links. It doesn't touch an account that has already joined, even if she joined it herself.

## What's proved
`stet prove` shows that these hold for every change that the server can make, including any that's added later. They're also checked as each change is saved.
- **The limit.** A circuit is only recorded as on during a blackout. Its surge has to fit on top of all that's running or still starting, unless it's an undo, which starts no surge. No switch-on or undo leaves the generator over its limit, whoever else is acting at the time. A measurement, a corrected circuit or a lowered limit can. A circuit that's on is never removed.
- **Undoing.** Only a switch-off can be undone: once, within five minutes, by whoever recorded it. It can't be undone after that circuit's next switch, a reported trip or the end of the blackout. If the circuit was still starting, the rest of its surge counts again.
- **Measurements.** During a blackout, a circuit's measured load only changes by a new measurement, which is logged. The engineer can still remove a circuit that's off, and its measurement with it.
- **Prerequisites.** A circuit is never on while its prerequisite is off, and is only recorded as on once that one's surge time has passed. Its prerequisite exists, and no circuit needs itself, however indirectly.
- **The blackout.** It has a generator, and isn't dated in the future, replaced or re-dated. When it ends, it's kept on record and no circuit is left on.
- **The heaters' clocks.** Each heater has a clock for how long its building has gone without it. During a blackout, no switch, undo, trip, measurement or correction resets that clock. The next blackout starts from it, less the time on main power. Only an engineer can clear it, between blackouts.
- **Given-up buildings.** A given-up building never has a vital heater, and is no longer given up once its blackout or its last heater has gone. A circuit counts as vital if it's marked, if a vital one needs it, or if it heats a building that a vital one heats. That no other circuit counts is only tested.
- **Roles.** Only an engineer changes the list of circuits, the generator's limit or someone else's name, declares or ends a blackout, or gives up a building or takes it back. The crew can't record a switch or a load, or add to the log.
- **The log.** Each switch and undo is logged with its circuit's name and which way it went. A trip or the end of the blackout has one entry for all of the circuits. Any other change to a circuit during a blackout adds an entry too, as does giving up a building or taking it back. Each entry has the right time, account and blackout, and is never changed or removed.
- **No false entries.** If the log tells of a switch, an undo, a declaration, an end, or a building given up or taken back, that change was saved with it. If it tells of a trip, every circuit was left off.

It also shows that these hold of what the server sends the board, whatever has been saved.
- **The watts.** The running load is the sum of the circuits that are on, with measured loads in place of estimates. For the spare watts, a circuit that's still starting counts at its surge.
- **The offers.** Every circuit is listed. It's offered exactly when it's off, its prerequisite is on and has finished starting, and its surge fits. In a blackout, a technician's press on an offer is accepted, then or later, unless the station has been changed in between. What the other rows say, such as "On" or why a circuit can't start, is only tested.
- **The Undo button.** It's only offered to whoever recorded the switch-off, and only for five minutes. While it's offered, a technician's undo is accepted exactly when what the circuit draws fits, and its prerequisite is on and has finished starting. That it appears after every switch-off, and doesn't go early, is only tested.
- **Which buildings freeze first.** Every building that a circuit heats is listed once, soonest first. Of its heaters that are off, the first to run out gives its time, which is never more than the engineer listed for that heater. Waiting never makes that moment later.
- **The clock's warning.** The board warns exactly while the server's clock is more than a minute earlier than some entry in this blackout's log.
- **Triage changes no countdown.** Marking a circuit as vital, giving up a building and taking it back all leave the countdowns as they were.
- **The planner always stops.** Nothing else is proved about what the guide advises, or about the outlook.

On the page, it shows that no length of time is negative when it's put in hours and minutes. The compiler checks that only one function there reads the device's clocks.

The compiler also checks that the routes for the board, the circuits, the switches, the blackout, giving up, the outlook, the sample and the log never look up an account, which is where email addresses are kept.

Where the proofs stop:
- **A building has no clock of its own.** So one with two heaters gets time back when the crew swap them, though it never counted as heated. Its time also changes if the engineer corrects a heater's hours or building, or removes a heater that's off.
- **They go by the server's clock.** If that's set back, the countdowns may show too much time, and an undo's five minutes can open again. The board only warns while the clock is behind this blackout's log, so after a quiet spell it can miss hours. It also misses a clock that was wrong from the start, runs slow, stops or jumps ahead. The warning goes once the clock catches up with the log, though it may be as wrong as before, and it also shows if a fast clock is put right.
- **They go by accounts.** Signing in, and who can give an account its role, are only tested. The log shows each account's present name, which its owner can change to a colleague's.
- **They're about changes.** Data that another release saved is checked when the server starts, and only for prerequisites, a blackout's generator, leftover switches and given-up buildings.
- **They don't rule out a panic,** which fails that request, and they trust Stet's store.
- **They cover nothing else on the page,** nor how the saved log is read back and worded for it.

## What's only tested
- **What the plan advises.** On generated stations with nothing marked, each step can be taken, following it comes to an end, and while no building is at risk it leaves out just what a search of every order does. With the clocks running, and through trips, measurements and new limits, it asks for at most two switches an hour for each circuit, on average, and it never rests while it could make room for a building at risk. If the generator can start all of the heating, nothing freezes in those runs, in which the blackout is declared at once and each building lasts 30 minutes or more. With a late declaration, ten-minute surges or buildings that last only minutes, every building is still heated, and none freezes on the way, provided that each is either overdue already or can last until the last turn. The sample station, which takes a rotation, lasts two days.
- **Short breaks.** On generated stations whose small surges were started first, each paused heater is reckoned to have five minutes left at its turn, and the guide keeps to the steps that it showed until all are on again. It never rests while a search of every choice finds heaters to pause that could each last the whole break with five minutes over. The plan itself tries only some choices, so it could miss a break that's tighter than that. Scenes check that undoing one of a break's own switch-offs has it planned afresh, and that undoing any other doesn't.
- **Breaks that are upset.** In 2,000 generated runs of switches, undos, measurements, corrections, marks, limits and waits, a break couldn't be taken without any one of its switch-offs, each is for a circuit that's still to start, and a break that the board has stopped showing never returns. One that only time has ended is forgotten at the next change, so it could return if the server's clock were set back before that.
- **Putting a heater first.** On 20,000 stations with marks and running clocks, no building runs out before its turn if starting its offered heater first would save it at no cost. The plan only changes to save or heat a building, and then no other runs out, and no heater or vital circuit is left off. Both are judged by the plans as they're shown, and the board plans again after each step, so it can miss a rescue that only a later plan would make work.
- **The plan with marks.** On 50,000 small stations, followed step by step with the clocks stopped, a vital circuit only goes off in an overload or for another vital one, and only if a search of every order finds that switching off all the ordinary ones wouldn't do. That includes breaks that were begun before the marks were made. The plan comes to an end, with no vital circuit off that could start in the ordinary ones' place, and no given-up heater on that nothing needs. On 5,000 stations with nothing marked, the plans before any heater is put first are compared with saved figures, and on as many they're the same with everything vital as with nothing.
- **The outlook.** On generated stations with marks, its switches and times are exactly those of a crew who record each of the board's steps for 48 hours. It's a query, so it can't save anything.
- **That every other valid request is accepted, and saves what was sent.** Generated runs of switches, undos by two people, trips, corrections, marks, measurements and waits are compared with a plain model, along with the countdowns and the time that the guide quotes for each building.
- **The log's figures,** and what it says of a measurement, a new limit or a change to the list.
- **All of the page,** including its subtraction for the spare watts, and each building's bar of warmth, against figures that were worked out by hand. One test measures the Undo button at a phone's width, so `stet test` needs Chromium.
- **Who may see what.** Two scenes are played twice, with one email address changed, and nobody but an engineer is sent anything different.
- **Password links.** In generated runs, a link works just while it's that person's newest, is unused, and its maker has stayed an engineer. Making one and using one are each raced against her removal.
- **People acting at once.** A switch-on is raced against another, a measurement, a lowered limit, a trip, its prerequisite's switch-off and the end of the blackout, each in about ten orders. An undo is raced against a switch-on that wants its room, a trip and itself. Giving up a building is raced against making its heater vital.
- **Screens that are out of date,** lost replies, crashes and restarts. A reply that comes late doesn't tell a technician to close a breaker once its surge is no longer counted, and a go-ahead is withdrawn as soon as the board shows that its room has gone. A page that can't reach the server can't learn of that.
- **A phone that sleeps.** Scenes wake it at different points of a go-ahead, and to the server, to nothing, to an old screen and to a late reply. A script does it in Chromium, with a clock that's an hour out. None uses a real phone.

The page knows of a sleep from the phone's date moving on. So it can't notice one during which that date stands still or is set back, or one that comes before the board has finished loading. The countdowns are then behind until the server is heard from, and a go-ahead can last too long.

That no two circuits have the same name is checked on every save.

`stet test --scripts` also opens the built server in Chromium, and runs it with 500 circuits, which needs Python 3. Planning takes time that grows with the cube of the number of circuits, so it isn't meant for many more than that. While a building is at risk, recording a switch-off plans too. Each heater that's tried first takes another plan, so the guide tries at most 10,000 divided by the number of circuits, the most urgent first, and all but the first twentieth less thoroughly. On a large station with many buildings about to freeze, it could miss one that it might have saved. With 500 circuits, the slowest of 300 such plans took 0.44 s.

The same script times the outlook on 50 circuits that take some 11,000 switches, and records a switch meanwhile on a server with one core. The outlook plans after every switch, so its time depends on how many there are. Following the guide on 2,500 stations of that size took 0.04 s on average on a development machine, and 2.3 s for the slowest. It declines a larger station.

## Where things are
- src/state.stet has the saved data and its rules, whose conditions are in src/rules.stet. src/access.stet says who may do what.
- src/switching.stet records switches and undos, src/freezing.stet keeps the buildings' clocks, and src/plan.stet, src/breaks.stet, src/rescue.stet and src/wiring.stet plan. src/advice.stet keeps track of a break that's under way.
- src/vital.stet finds which circuits count as vital, src/giving_up.stet keeps the given-up buildings, and src/outlook.stet follows the guide ahead.
- src/headroom.stet and src/chains.stet are only for the proofs, and src/model.tests is the plain model.
- site/src/ is the page, with the board in site/src/board/. site/src/board/clocks.stet keeps its time.

The page uses Stet's look, data tables, dialogs, menus, comboboxes, toasts and tooltips. It leaves extra/tree_view, since a prerequisite is one column among a circuit's figures, and widgets/relative_time, since the countdowns have to go by the server's clock and to the minute. Stet has no part for charts, so the gauge and the log's chart are drawn here.

## Putting it online
Run it on a machine at the station that has its own battery, along with the network. Stet's pages are experimental.

Run `stet release --verify --target x86_64-linux-gnu`, and for a container `stet deploy docker`, which adds a Dockerfile and out/backup. Ship everything in out/, and give it these settings. `stet doc DEPLOY BACKUPS` has the rest.
- HOST=0.0.0.0 serves other machines, and PORT is 8080 by default. HOSTS lists the names that people call it by, separated by commas. The server refuses any other, apart from an address or a local name such as localhost.
- STET_BEHIND_PROXY=https says that a proxy in front of it handles TLS. With no proxy, as on a local network, set it to `none`. Passwords and cookies then travel unencrypted.
- DATA is the folder that it saves in, which has to be on a disk that lasts. After the first start, set DATA_THERE=1, so that it won't start empty if that disk is missing. Back it up with `out/backup --from FOLDER --to NEW_FOLDER`, and never with cp.
- ADMIN_EMAIL and ADMIN_PASSWORD add the first engineer. If the only engineer loses her password, a new ADMIN_EMAIL adds another, who can then reset or disable the first.
