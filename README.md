# Station Blackout Restart

This web app guides the crew of an Antarctic station through a blackout, when they have to restore power one circuit at a time on one small generator. It shows everyone the spare watts and which buildings will freeze first, and it tells technicians what to switch next and why.

It isn't connected to any breaker or meter, so it only knows what people record. Its plan is advice, and a technician may record any switch that the rules allow. NOTES.md has those rules, which an engineer should read before relying on it.

## Trying a blackout
Start the server from this folder. It needs Node 22.15 or later.

    ADMIN_EMAIL=you@example.com ADMIN_PASSWORD='a long password' stet run --watch

1. Open http://127.0.0.1:8081, and sign in with that address and password. You are the engineer.
2. Go to Circuits, and press "Try a sample station".
3. Go to Board, press "Declare a blackout", and then press "Declare it". The board has 28,000 W spare. It says to restore Pipe heat trace, since "Water plant freezes in 1 h 29 min".
4. Press "Record Pipe heat trace as on". The page gives you the go-ahead to close its breaker. There are now 23,000 W spare, since it counts at its starting surge, and Medical heater is next.
5. Wait 30 seconds for the surge to pass. There are then 23,800 W spare.

Go on in the same way until no more will fit, and press "End the blackout" when main power is back. Always record a switch-on before you close the breaker, and a switch-off after you've opened it.

At a real station, the engineer lists the circuits on Circuits, and invites the others on People. The app sends no mail, so she hands each of them a link for choosing a password. Technicians can type in measured loads, and undo a switch-off that they tapped by mistake. If the generator can't heat everything, the guide has buildings take turns, and the engineer can mark circuits as vital or give up a building. Anyone can ask for the outlook, which says what would freeze in the next 48 hours if the crew followed the guide.

## What's proved
`stet prove` shows that these hold for every change that the server can make. They're also checked as each change is saved.
- **The limit.** A circuit is only recorded as on in a blackout, and no switch-on or undo leaves the generator over its limit, whoever else is acting. A switch-on needs room for its whole surge. A circuit that's on is never removed, and in a blackout only a new measurement changes a circuit's measured load.
- **Prerequisites.** A circuit is never on while its prerequisite is off, and only comes on once that has finished starting. Its prerequisite exists, and no circuit needs itself.
- **Undoing.** Only a switch-off can be undone, once, within five minutes, by whoever recorded it.
- **Time.** A blackout is never dated in the future, re-dated or forgotten. Nothing that's recorded in it resets a heater's clock, and nor does its end.
- **Given-up buildings.** A given-up building never has a vital heater, and the mark goes with its blackout or its last heater.
- **Roles.** Only an engineer changes the list of circuits, the limit or someone else's name, declares or ends a blackout, or gives up a building or takes it back. The crew can't record a switch or a load.
- **The log.** Each switch and undo is logged, as is giving up a building or taking it back, and an entry that tells of one of those was saved with it. Every entry has the right time and account, and is never changed or removed.

It also shows that these hold of the board that the server sends.
- The watts add up, and a circuit is offered exactly when it's off, its prerequisite has finished starting and its surge fits. A technician's press on an offer is accepted, unless the station has changed since.
- Undo is only offered to whoever recorded the switch-off, and only for five minutes.
- Every building that has a heater is listed once, soonest to freeze first. Of its heaters that are off, the first to run out gives its time. Neither a vital mark nor giving up a building changes that time.
- The board warns exactly while the server's clock is more than a minute behind this blackout's log.
- Planning always comes to an end.

The compiler also checks that the station's routes never look up an account, which is where email addresses are kept. The proofs trust Stet's store, and they don't rule out a panic, which fails that one request. Data from another release is only checked at the start, and only for some of these rules.

## What's only tested
`stet test --scripts` runs the tests, which need Chromium and Python 3. They alone cover these:
- They check all that the guide advises, and the outlook, by following the plan on many thousands of generated stations.
- They check that other valid requests are accepted and save what was sent, against a plain model. That includes the log's figures, and that no more circuits count as vital than should.
- They check the page, including its go-aheads and countdowns when replies are late or a phone sleeps. None uses a real phone.
- They check signing in, password links, who may give a role and who may see what.
- They race people against each other, and kill and restart the server.

## Known limits
The buildings:
- A building has no clock of its own, so swapping its two heaters gives it all of its time back. A spare heater that's listed in mid-blackout can make a warm building count as freezing.
- Correcting the spelling of a given-up building's name takes it back.

The guide:
- Buildings that last an hour or less only take turns once they're freezing. A freezing building's heater is never paused, even if a short break would save another.
- It can take one building's heat for a heater whose partner will never fit, and then both buildings freeze.
- It can miss a very tight break. It can also miss a heater that should go first, if only a later plan would make that work or a large station has many buildings about to freeze.
- Planning slows sharply beyond some 500 circuits, and the outlook declines more than 50.
- The outlook is only worked out on request, so an old one can still say that nothing would freeze. It can also differ from the guide if a circuit was removed during a break.

Switching:
- The go-ahead's seconds don't normally count down, and they leave the motor no time to start, so a breaker that's closed late can have two surges overlap. Pressing OK gives up its warning, and a page that can't reach the server can't warn.
- If an undo is refused, the breaker is closed while the board shows it as off, and only that technician is told.
- A trip can't be reported while every circuit is recorded as off, so a chance to undo can outlast it.

Clocks:
- The server's clock has to be right, and the board only notices if it falls behind this blackout's log. Setting it back can show too much time, reopen an undo, revive a break that time had ended, or show a false overload that blocks every switch-on. Putting it right again can credit a building with heat that it never had.
- A phone can't notice a sleep during which its date stands still or goes back, or one before the board has loaded. Its countdowns are then behind until it hears from the server, and a go-ahead can last too long.

People:
- Anyone can take a colleague's name, and the log shows each person's present one.
- An engineer can use a link that she made, and so sign in as someone else. Removing her cancels her unused links, but not an account that she has already joined.

## Where things are
- src/state.stet has the saved data and its rules, whose conditions are in src/rules.stet. src/access.stet says who may do what, and src/switching.stet records the switches.
- src/plan.stet names the planner's three stages. src/break_under_way.stet keeps to a break that the crew have begun, and src/outlook.stet follows the guide ahead.
- site/src/ is the page, and src/testing/ has the tests' shared helpers.

The page uses Stet's look, data tables, dialogs, menus, comboboxes, toasts and tooltips. It leaves extra/tree_view, since a prerequisite is one column among a circuit's figures, and widgets/relative_time, since the countdowns have to go by the server's clock and to the minute. Stet has no part for charts, so the gauge and the log's chart are drawn here.

## Putting it online
Run it on a machine at the station that has its own battery, along with the network. Stet's pages are experimental.

Run `stet release --verify --target x86_64-linux-gnu`, and for a container `stet deploy docker`, which adds a Dockerfile and out/backup. Ship everything in out/, and give it these settings. `stet doc DEPLOY BACKUPS` has the rest.
- HOST=0.0.0.0 serves other machines, and PORT is 8080 by default. HOSTS lists the names that people call it by, separated by commas. The server refuses any other, apart from an address or a local name such as localhost.
- STET_BEHIND_PROXY=https says that a proxy in front of it handles TLS. With no proxy, as on a local network, set it to `none`. Passwords and cookies then travel unencrypted.
- DATA is the folder that it saves in, which has to be on a disk that lasts. After the first start, set DATA_THERE=1, so that it won't start empty if that disk is missing. Back it up with `out/backup --from FOLDER --to NEW_FOLDER`, and never with cp.
- ADMIN_EMAIL and ADMIN_PASSWORD add the first engineer. If the only engineer loses her password, a new ADMIN_EMAIL adds another, who can then reset or disable the first.
