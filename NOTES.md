# Notes

## Open questions
The brief and the tickets don't settle these. Each has the answer that the app gives today.

1. **Does an offered heater go first if the plan has no turn for it at all?** It does if its building would run out during the plan, or is at risk and every step could still be taken afterward. The alternative is to leave it out, and its building may then freeze.
2. **Does a heater that's already on have a "place in the plan"?** It does. So another heater doesn't go first if that would have this one switched off and not brought back, even though its building has hours left. The alternative is to take its heat, and save the building that has minutes.

## Rules that always hold
Who may do what:
- Only people whom an engineer has invited can see anything.
- The **crew** see the board, the outlook, the circuits and the log, and change none of them.
- **Technicians** also record switches and measured loads, and undo their own switch-offs.
- Only the person who recorded a switch-off can undo it, once, and within five minutes. Not even an engineer can undo someone else's.
- **Engineers** also list the circuits and mark them as vital, set the generator's limit, declare and end a blackout, give up buildings and take them back, and manage people. Only they see email addresses. Nothing else is private.
- An unused password link stops working, for good, once the engineer who made it is disabled or demoted.

The generator:
- A circuit is only offered, or recorded as on, during a blackout, when its prerequisite is on and has finished starting, and its surge fits on top of the running load. An undo starts no new surge, so it only needs room for what the circuit is already drawing.
- No switch or undo takes the generator over its limit, even if two technicians act at once. A circuit that's still starting counts at its surge.
- An undo that would put the generator over its limit, or a circuit on before its prerequisite is on and has finished starting, is refused. Its breaker is then closed while the board shows it as off, so the refusal says to open it.
- A circuit is never on while its prerequisite is off, or while there's no blackout.
- A circuit that's on can't be removed.
- A measured load replaces the estimate in every sum. During a blackout, nothing but a measurement changes it.

The buildings:
- Every building that a circuit heats is listed once, in the order that they'll freeze, and never with more time than it has.
- Nothing that's recorded during a blackout resets a building's clock, and nor does its end.
- A phone's sleep never lengthens a go-ahead, or gives a building more time than it has.

The guide:
- It never lets a building freeze where starting its offered heater first would save it, on the terms given below.
- It never switches anything off for a break that doesn't need it.
- Once it has dropped a break it never goes back to it, and only plans afresh.

Triage:
- A circuit counts as vital if it's marked, if a vital circuit needs it, or if it heats a building that a vital circuit heats. The rest are ordinary.
- The guide only advises switching off a vital circuit for another vital one or an overload, and only when switching off every ordinary one wouldn't do.
- A given-up building never has a vital heater. It's only given up during a blackout, and while it has a heater.
- Neither mark changes a countdown, or what a technician may record. With nothing marked, neither has any effect on the plan.
- The outlook saves nothing, and no switch waits for it.

The records:
- A circuit's prerequisite exists, and no circuit needs itself, however indirectly.
- There's one blackout at a time, and its start never changes.
- Every switch is logged with its circuit and which way it went, under the account of whoever recorded it, and the log is never rewritten.
- Every undo is logged, under the account of whoever made it.
- Giving up a building and taking it back are both logged.

## Other rules
- A password link works once, for a week. Making a new one signs that person out and ends their password. An engineer has to be given a lower role first.
- A link that's cancelled is refused as an expired one is, and that person is still listed as invited. Links from before their makers were recorded run out their week.
- An engineer can't change their own role or disable themselves.
- No two circuits have the same name, whatever its case. A circuit needs at most one other first, and can't be removed while another needs it.
- A surge is the whole draw while a circuit starts, so it can't be entered as less than the running load. A measured load that's higher than the surge is used as the surge too.
- The engineer sets one surge time for the station, 30 seconds at first. It runs from when the switch is recorded.
- A measurement, a corrected circuit or a lowered limit is saved even if it puts the load over the limit. Everyone sees the overload and what to switch off, and nothing can be switched on until it's gone. If only a surge is over, they're told to leave that breaker open, or to wait if it's already closed.
- A circuit whose hours are left blank heats nothing.
- A minute of heat wins back a minute of cold, up to a building's full time. Main power counts as heat, so a blackout that follows soon after another starts with cold buildings.
- A building with several heating circuits counts as heated only when all of them are on, and freezes when the first of them runs out.
- A prerequisite has finished starting once its surge time has passed. Until then, the row and the refusal of a circuit that needs it name it, and the guide gives the seconds to wait. A circuit that's already on can be corrected to need one that's still starting.
- A circuit waits for its prerequisite even while the clock is wrong. If that's set back to before the prerequisite's surge ended, what needs it is refused until the clock is put right or catches up, or the prerequisite is recorded as off and on again.
- A circuit can't be switched off until those that need it are.
- A building's clock belongs to its heater. One that's added in a blackout counts as off since that began, a corrected one keeps its clock, and a removed one takes its clock with it.
- The countdowns and surges go by the server's clock. If that's set back, the countdowns go back with it, as far as each circuit's last switch, and stand still there until the clock catches up.
- While the server's clock is more than a minute earlier than the latest time in this blackout's log, everyone's board warns that it's wrong, and that the countdowns may show too much time.
- While the clock is earlier than the blackout's start, the board's heading is just "Blackout", and the log gives its length as "Unknown".
- Within two seconds of a phone's waking, its countdowns include the sleep, with or without the server. A device's own date may be wrong. If that's put forward, the countdowns show too little time until the server answers.
- A blackout can be dated up to a week back. Ending it takes every circuit off the generator. If it's dated before the last one's end, the minutes that they share count once.
- After a drill or a mistaken blackout, an engineer can mark all the buildings as warm. That can't be done during a blackout, and isn't logged.
- An engineer can load a sample station while the list is empty and there's no blackout. It keeps a limit that has already been set.
- Technicians record a switch-on before they close the breaker, and a switch-off after they've opened it.
- For five minutes after a switch-off, its row has an Undo button for whoever recorded it, on any device and through a restart. They confirm that the breaker was never opened, and aren't told to close it. Nothing else can be undone, and nor can a switch-off that an earlier release recorded.
- The chance to undo ends once that circuit is switched again, a trip is reported or the blackout ends. There's none while the server's clock is earlier than the switch-off. An undo that's refused says why, and doesn't use up the chance.
- After an undo, the building counts as heated from the undo, and not from the switch-off. A circuit that was switched off while it was starting counts at its surge until that would have ended, and needs room for it.
- After a switch-on, the page asks the server how long the surge's room is still held, and says to close the breaker within that time. If that's under 3 seconds, the generator is over its limit or the server can't be reached, it says to leave the breaker open.
- The go-ahead goes for good once the technician's board shows that circuit as off or switched again, the generator over its limit or the blackout ended. It does so on any screen. They're then told to leave the breaker open, even if it had faded by itself, unless they dismissed it, or recorded the circuit as off or the trip themselves.
- A go-ahead fades after 12 seconds, which include any sleep. One that's still showing after a sleep counts down, and goes when under 3 seconds are left. A phone that wakes is still warned of what happened while it slept.
- A page has one go-ahead or one warning for each circuit, and the newer replaces the older. Those about other circuits stay.
- Loads are measured during a blackout. A measurement lasts into later ones, until there's another or the engineer changes the estimate between blackouts. The circuit's form says whether a new estimate will discard it. A circuit that's removed takes its measurement with it. The page asks about one that's under half or over twice the load that it replaces.
- A building is at risk, and shown in red, in its last two hours, unless it's given up. Its name is matched whatever its case.
- The plan takes buildings in the order that they'll freeze, and then the circuits that heat nothing, in the order that they were listed. It leaves one out only if no order of starting has room for it beside the more urgent ones.
- A large surge is planned ahead of a more urgent circuit if it wouldn't fit afterward. It only goes ahead of a building with 15 minutes or less if that gets another building heated. Unless both have that little, it doesn't if the first would run out during the wait, though one that's already overdue does wait.
- A circuit that heats nothing doesn't go early if a building would then have under 15 minutes left at its turn. Each step is reckoned to take the whole surge time.
- For a building that's at risk and doesn't fit, the plan switches off circuits that heat nothing, and then heaters whose buildings would last at least an hour longer. In an overload it switches off whichever are least urgent.
- If that doesn't make room, the plan advises a short break: other heaters go off, with any prerequisites that have to, the surge starts, and they go on again. Each has to fit again, and its building has to have five minutes left at its turn, by the first of its heaters to run out. Otherwise the board says to tell the engineer.
- One break serves as many buildings at risk as it can. It waits for an overload to end, and for any other heater that it would leave with under five minutes.
- A break serves vital buildings or ordinary ones, and never both, so no ordinary heater starts during a break in vital heat. An ordinary building whose surge only fits while a vital heater is off is left to freeze, and the board says to tell the engineer.
- Once a step of a break has been recorded, the guide keeps to the rest, however slow the crew are. It only plans afresh after a trip, if one of that break's own switch-offs is undone, if all that it paused is put back on ahead of its surge, if a step can no longer be taken, if a paused heater's building would run out, or if the marks rule out a step. They rule out one that's for a given-up building, that switches off a vital circuit against the rule above, or that starts an ordinary circuit which would then go off for a vital one.
- A break skips any switch-off that its other steps, in the same order, don't need, and advises it again if they come to. If what a switch-off was for has started, the guide names the circuit that still lacks room.
- Those rules for the plan apply among the vital circuits, and among the ordinary ones. The vital ones get their room first. Ordinary ones go off for them at once, least urgent first and no more than it takes, even if a building then freezes, and come back if they fit. In an overload the vital ones go last.
- Whatever gets room starts in the usual order, so an urgent ordinary heater can start before a vital circuit, provided that the vital ones still fit.
- Ahead of all that, if a building would run out before its turn, and starting its offered heater now would save it, that goes first, whether it's vital or ordinary. Of several, the soonest to freeze goes first. A heater that's only waiting for a surge to pass counts as offered.
- It doesn't go first if another building would then run out, if another heater or a vital circuit would lose its place, or if the very next step would be to switch it off. A building that's already freezing can wait for it. A break that's under way isn't interrupted.
- If the plan has no room for a vital circuit, nothing goes off for it. The board names it and says to tell the engineer, between blackouts too.
- The engineer can mark a circuit as vital at any time, and none starts marked. In a blackout that's logged as a correction.
- A building is given up by its name, whatever its case, after the engineer confirms. The mark lapses, with no entry of its own in the log, when the blackout ends or the building has no heater left.
- Giving up a building that has a vital heater is refused, as is any change to the list that would make a given-up building's heater vital. Both refusals name the heater and the building.
- A given-up building keeps its clock and its place in the freeze order. Its heaters are only planned as prerequisites, and aren't named as having no room. Any that nothing on or planned needs goes off first, unless a building that's short of time can be started without waiting for that. One that nothing on needs also gives its room to any circuit that comes sooner in the plan.
- The outlook follows the guide for 48 hours from when it's asked for, or between blackouts from a failure at that moment. Each step takes the surge time, and with nothing to do it looks again in five minutes. It declines a station of more than 50 circuits.
- The outlook lists each building once, at the first time that the board would show it as freezing. It's only worked out again on request, though in a blackout its times count down. It goes when a blackout is declared or ended.
- The plan is advice. A technician may record any switch that the rules allow.
- A technician can record that the generator has tripped, which marks every circuit as off.
- People can change their own names to any other, even a colleague's, and the log shows each person's present one.
