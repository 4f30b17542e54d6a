# Reviews

## 2027-01-09, of 6bc6c72
I found two bugs, both in the guide's advice. I found no way past the limit, the prerequisites, the roles or the rules for an undo.

**What I tried**
- On the built server: a stranger, the crew, odd names, one undo sent eight times at once after a kill and a restart, and 9,000 random switches and undos from six callers at once.
- On the page: double taps, oddly typed loads, hours and prerequisites, an Undo question that's left open, ten minutes offline, and long names at a phone's width.
- On a copy of the planner, with marks and shared buildings: 240,000 stations followed for a day with the clocks running, and 18 million single plans. Every plan could be taken, and none panicked. Two days on 50 circuits took at most 0.5 s, and one plan for 500 at most 0.2 s.

Each case below was run against the real server in a scene. The limit is 10,000 W, the surge time is 30 s and the blackout is declared at once, unless it says otherwise. Loads are running/surge, and the crew take 30 s a step.

### Bug 1. A building freezes, even a vital one, while the guide makes room for a less urgent one
**Input.** Trace 1,000/1,000 heats Tank (1 h). Boiler 4,000/9,000 heats Quarters (1.2 h). Eight lights of 750/750 heat nothing, and are recorded as on at once. After 57 min 10 s, Tank has under 3 minutes left and Quarters under 15. There are 4,000 W spare, and Trace is offered.

**Right answer.** On Trace, then off the lights, then on Boiler. A crew who do that have Quarters heated with 10 minutes over, and nothing freezes. NOTES.md says that the plan takes buildings in the order that they'll freeze, and that a large surge only goes ahead of one with 15 minutes or less if that gets another building heated.

**What it did.** The plan is: off seven lights, on Boiler, on Trace. The guide keeps to that as Tank's time runs out, and Tank has been freezing for 70 s when Trace comes on. The outlook foresees the freeze. With Trace marked as vital, the plan and the freeze are the same. The unmarked plan and its outlook are also the same on the built server, with the blackout declared 57 minutes late.

### Bug 2. The guide follows what's left of a break that's over, or was dropped hours ago
NOTES.md allows a break only when there's no other room for a building at risk, and has it planned afresh once a step can't be taken or is for a given-up building.

**a. It lets a building freeze.** Trace 3,000/3,000 heats Tank (0.75 h), and is recorded as on at once. Fan 2,000/9,000 heats Galley (3 h), and Boiler 2,000/10,500 heats Quarters (2.5 h). After 61 minutes, Trace is recorded as off, which begins a break for Fan. The engineer lowers the limit to 8,000 W, so Fan can't start, and Trace is recorded as on again. 88 min 10 s later, when Quarters has 50 s left and Galley 30 minutes, she raises the limit to 14,000 W.
- **Right answer.** On Boiler, then on Fan, and nothing freezes. That's the plan if Trace was never switched off.
- **What it did.** The plan is just: on Fan, as a step of a break. Boiler's surge then no longer fits, so it takes another break, and Quarters freezes.

**b. It switches off heat for a fan that's already running.** Trace A and Trace B, each 2,000/2,000, heat Tank A and Tank B (0.75 h), and are recorded as on at the start. Fan 2,000/9,000 heats Galley (3 h). After 61 minutes the plan is: off B, off A, on Fan, on A, on B. B is recorded as off. A is measured at 1,000 W, so Fan is offered, and a technician records it as on.
- **Right answer.** On B.
- **What it did.** The plan is: off A, on A, on B. The guide says of A, "This is a short break, to let Fan start. Galley freezes in 1 h 58 min", though Fan is on.

**c. It delays a freezing building's heat.** As in b, until B is off. The engineer gives up Galley, and the crew follow the new plan, which is: on B. Three hours later she raises the limit to 20,000 W and takes Galley back.
- **Right answer.** On Fan, whose surge has 7,000 W to spare.
- **What it did.** The plan is: off A, on Fan, on A, as "a short break, to let Fan start".

### For the owner to decide
I saw each of these. README.md or NOTES.md allows it, but it could hurt someone. The worst is first.
1. **Swapping a building's heaters gives it all of its time back.** East and West, each 4,000/4,000, heat Lab (3 h), and the limit is 5,000 W. With only East on for 170 minutes, Lab has 10 minutes left. Record East as off and West as on, and it has 3 hours. The guide swaps them too, and the outlook has no freeze in 48 hours, though Lab never counts as heated. That's safe only if each heater has its own part of the building.
2. **An old outlook still says "No building would freeze."** It said so five hours after a trip and a lowered limit, with both buildings freezing. Only the note below it gives its age.
3. **The go-ahead leaves the motor no time.** It says to close the breaker "within 29 s", and the next surge is offered at 30 s. The limit's form says that those 30 s are for the motor to start as well. A breaker that's closed late can have two surges overlap.
4. **A clock that's set back can go unnoticed.** Two hours after the last switch-off, setting it back 118 minutes took Galley from 1 h left to 2 h 58 min, with no warning. That switch-off could then be undone.
5. **A vital building waits behind ordinary ones that are already freezing.** With six of those and ample room, a vital heater that had 2 minutes left was seventh in the plan, and the outlook had it freeze.
6. **A freezing building's heater is never paused, so another building can freeze too.** The limit is 5,000 W. Trace 3,000/3,000 heats Tank (1 h), and Fan 2,000/3,000 heats Galley (2 h). The blackout is declared 90 minutes late, and Trace is recorded as on. The plan is then empty, and Galley freezes, though a one-minute break would have both heated.
7. **A refused undo leaves a real overload off the board** (NOTES.md, question 1). Fan 2,000 was recorded as off by mistake, and someone used its room. The board had 9,000 W running while 11,000 W were, and only the person who tried the undo was told.
8. **A trip can't be reported while every circuit is recorded as off.** So the chance to undo outlasts it, and an undo then shows that circuit as on and its building as heated.
9. **"Leave the breaker of Pump open" stays beside a later "Close its breaker now"** for the same circuit, until it's dismissed.
10. **A technician who takes a colleague's name has all of their log entries shown under it,** including past ones.

## 2027-01-09, of 8229954
I looked where the review above didn't, and found three more bugs: two on a phone that has been asleep, and one in the guide's advice. The code hasn't changed since that review, so its bugs are still open, and the numbers here go on from its own.

**What I tried**
- On the built server: data that three earlier releases saved in mid-blackout, a new ADMIN_EMAIL, invitations to disabled and existing accounts, a second server on the same folder, a journal that's cut short, a log of 30,000 entries, and 398-step plans and a trip on 500 circuits. Nothing went wrong, beyond the cut journal's last lines being set aside, which the server's log reports.
- In Chromium, with touch: a tap just as a colleague's switch changes the button, which is dropped for at least 0.6 s, a frozen tab, a sleeping device, and similar names in the form's lists. In scenes: leaving the board while a reply is late, hours typed in German and Spanish browsers, and a 200-day blackout.
- On a copy of the planner, with marks and shared buildings: 150,000 stations followed for ten hours, and single plans for those of 3 million drawn states that weren't overloaded. Nothing froze where the generator could start all of the heating and vital circuits, no run took over 25 switches a circuit, and no plan was empty while a heater that's wanted could start. Searching for heaters that are planned too late found bug 4, and many cases like bug 1.

The limit is 10,000 W and the surge time is 30 s. Loads are running/surge. Each bug was seen on the built server.

I had no phone. For "asleep", I froze the tab, stopped Chromium, and kept that time out of its monotonic clock while its wall clock ran on. site/src/board/go_ahead.stet itself says that a locked phone may do that.

### Bug 3. A phone that wakes says "Close its breaker now" after the room has gone to someone else
**Input.** Fan 2,000/9,000 heats Galley (3 h), and Stove 6,000/6,000 heats Quarters (4 h). Bo records Fan as on and gets the go-ahead. Two seconds later his phone sleeps for 40 s, as it might while he walks to the breaker. After 31 s of that, Fan's surge is no longer counted, and Una records Stove as on.

**Right answer.** The go-ahead has gone when he looks again. Closing the breaker now would draw 15,000 W. README.md says that a go-ahead is withdrawn as soon as the board shows that its room has gone. It does go if the tab is frozen for the same 40 s with its clock running.

**What it did.** For about ten seconds after waking, it said "Fan is recorded as on. Close its breaker now, within 29 s." The board behind that was up to date, with 2,000 W spare and Stove starting. No warning followed.

### Bug 4. An ordinary building freezes behind a break for a vital one that has two hours left
**Input.** Traces A to D, each 1,500/1,500, heat Tanks A to D (1.5 h). Fan 2,000/9,000 heats Clinic (3 h). Those five are marked as vital. Stove 500/500 heats Hut (1.05 h). The blackout is declared 61 minutes late, and the four traces are recorded as on. Hut has 2 minutes left, Clinic has 119, and Stove is offered. The crew take 30 s a step.

**Right answer.** On Stove, and then the break for Fan. A crew who do that take the same nine steps of the break, no vital building has under 25 minutes left, and nothing freezes. It's also what the guide advises with nothing marked. NOTES.md says that an urgent ordinary heater can start before a vital circuit, provided that the vital ones still fit, and that a break waits for any other heater that it would leave with under five minutes. It also applies the plan's rules within each group, but here the freeze gains Clinic only 30 s.

**What it did.** The plan is: off the four traces, on Fan, on the four traces, on Stove. The guide keeps to that, and Hut has been freezing for 2 min 30 s when Stove comes on. The outlook foresees the freeze. Unlike in bug 1, it takes the marks, and the steps in the way are a break's.

### Bug 5. Out of reach of the server, a phone's countdowns leave out the time that it slept
**Input.** The station is as in bug 3, and the blackout is declared 177 minutes late, so Bo's board gives Galley 2 minutes. His phone sleeps for four minutes, and the server can't be reached when it wakes.

**Right answer.** Galley is freezing, or else it has no countdown. NOTES.md says that a building is never listed with more time than it has.

**What it did.** Twelve seconds after waking, it said "Galley 2 min left". The page did say that it couldn't be brought up to date.

### For the owner to decide
I saw each of these. README.md or NOTES.md allows it, but it could hurt someone. The worst is first.

11. **Buildings that last an hour or less take turns only once they're freezing.** Three heaters of 4,000/4,000 each heat a building (1 h), so two fit at once. The outlook has all three freeze, after 60, 121 and 182 minutes, since a swap needs an hour's difference. At 1.25 h, none freezes in 48 hours.
12. **One building loses its heat for half of another's heating, and both freeze.** East 6,000/6,000 and West 6,000/11,000 heat Clinic (3 h), which is vital. West can never start. Boiler 6,000/6,000 heats Quarters (4 h), and is on. The plan is: off Boiler, on East. The outlook then has Clinic freeze after 3 hours, as it would have anyway, and Quarters after 4.
13. **Pressing OK on the go-ahead gives up its warning.** On a phone the go-ahead covers the links at the foot of the screen, so there's reason to press it before closing the breaker. Bo did, Una recorded Fan as off and Stove as on, and he got no warning.
14. **The go-ahead's seconds don't count down.** It said "within 29 s" with 20 s left, and under a resting pointer with 3 s left.
15. **Putting a wrong clock right can give a building hours of heat that it never had.** Lab (6 h) had 10 minutes left when the clock went back five hours. Its heater was recorded as on, the clock was put right 31 s later, and the heater was recorded as off. Lab then had 5 h 59 min, and the warning had gone.
16. **A clock that's set back shows an overload that isn't there, and blocks every switch-on.** With 8,000 W running and the clock set back 150 minutes, three circuits counted as starting again. The board said "2,500 W over the limit" and "wait up to 8399 s", beside its warning about the clock, and a 500 W radio was refused.
17. **Listing a spare heater makes a warm building "freeze".** After Quarters (4 h) had been heated for a day, the engineer added a second heater that didn't fit beside the rest. Quarters was then 20 hours overdue, and the guide said to switch off its working boiler for the spare.
18. **Correcting a given-up building's spelling takes it back.** After "Garge" became "Garage", the guide said to switch off the boiler of Quarters for it. The outlook then had Quarters freeze, which it hadn't before. The log said only "Corrected Garage heater".
