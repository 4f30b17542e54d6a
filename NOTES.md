# Notes

## Rules that always hold
Who may do what:
- Only people whom an engineer has invited can see anything.
- The **crew** see the board, the outlook, the circuits and the log, and change none of them.
- **Technicians** also record switches, trips and measured loads.
- **Engineers** also list the circuits and mark them as vital, set the generator's limit, declare and end a blackout, give up buildings and take them back, and manage people. Only they see email addresses. Nothing else is private.
- An unused password link stops working, for good, once the engineer who made it is disabled or demoted.

The generator:
- A circuit is only offered, or recorded as on, during a blackout, when its prerequisite is on and has finished starting, and its surge fits on top of the running load.
- Only the person who recorded a switch-off can undo it, once, and within five minutes. Not even an engineer can undo someone else's. An undo starts no new surge, so it only needs room for what the circuit is already drawing. It's refused without that room, or until its prerequisite is on and has finished starting, and the refusal says to open the breaker.
- No switch or undo takes the generator over its limit, even if two technicians act at once. A circuit that's still starting counts at its surge.
- A circuit is never on while its prerequisite is off, or while there's no blackout. One that's on can't be removed.
- A measured load replaces the estimate in every sum. During a blackout, nothing but a measurement changes it.

The buildings:
- Every building that a circuit heats is listed once, in the order that they'll freeze, and never with more time than it has.
- Nothing that's recorded during a blackout resets a heater's clock, and nor does its end. A building has no clock of its own.
- A phone's sleep never lengthens a go-ahead, or gives a building more time than it has.

The guide:
- It never lets a building freeze where starting its offered heater first would save it, on the terms given below.
- It never switches anything off for a break that doesn't need it. Once it has dropped a break it never goes back to it, and only plans afresh.

Triage:
- A circuit counts as vital if it's marked, if a vital circuit needs it, or if it heats a building that a vital circuit heats. The rest are ordinary.
- The guide only advises switching off a vital circuit for another vital one or an overload, and only when switching off every ordinary one wouldn't do.
- A given-up building never has a vital heater. It's only given up during a blackout, and while it has a heater.
- Neither mark changes a countdown, or what a technician may record.
- The outlook saves nothing, and no switch waits for it.

The records:
- A circuit's prerequisite exists, and no circuit needs itself, however indirectly.
- There's one blackout at a time, and its start never changes.
- Every switch and undo is logged with its circuit and which way it went, and so is giving up a building or taking it back. Each entry is under the account of whoever made it, and the log is never rewritten.

## Other rules
People:
- A password link works once, for a week. Making a new one signs that person out and ends their password, and an engineer has to be given a lower role first. A cancelled link is refused as an expired one is, and that person is still listed as invited. Links from before their makers were recorded run out their week.
- An engineer can't change their own role or disable themselves.

Circuits and loads:
- No two circuits have the same name. The names of circuits and of buildings are matched whatever their case.
- A circuit needs at most one other first. That one can't be removed while it's needed, or switched off until those that need it are. Until its surge time has passed, the row and the refusal of a circuit that needs it name it, and the guide gives the seconds to wait. A circuit that's already on can be corrected to need one that's still starting.
- A surge is the whole draw while a circuit starts, so it can't be entered as less than the running load, and a measured load that's higher is used as the surge too. The engineer sets one surge time for the station, 30 seconds at first, which runs from when the switch is recorded.
- Loads are measured during a blackout, and the page asks about one that's under half or over twice the load that it replaces. A measurement lasts into later blackouts, until there's another, the circuit is removed or the engineer changes the estimate between blackouts. The circuit's form says whether a new estimate will discard it.
- A measurement, a corrected circuit or a lowered limit is saved even if it puts the load over the limit. Everyone sees the overload and what to switch off, and nothing can be switched on until it's gone. If only a surge is over, they're told to leave that breaker open, or to wait if it's already closed.
- The sample station can be loaded while the list is empty and there's no blackout. It keeps a limit that has already been set.

Buildings and time:
- A circuit whose hours are left blank heats nothing. A building counts as heated only when all of its heaters are on, and freezes when the first of them runs out. It's at risk, and shown in red, in its last two hours, unless it's given up.
- On a heater's clock, a minute of heat wins back a minute of cold, up to its full time, and main power counts as heat. A heater that's added in a blackout counts as off since that began, a corrected one keeps its clock, and a removed one takes its clock with it. Between blackouts an engineer can mark all the buildings as warm, which isn't logged.
- A blackout can be dated up to a week back. If that's before the last one's end, the minutes that they share count once. Its end, or a reported trip, marks every circuit as off.
- Countdowns, surges and undos go by the server's clock, even while it's wrong. If it's set back:
  - The countdowns go back with it, as far as each circuit's last switch, and stand still until it catches up. A switch-off that's now in the future can't be undone.
  - A circuit waits for a prerequisite whose surge seems not to have ended, until the clock is put right or catches up, or the prerequisite is recorded as off and on again.
  - While it's more than a minute earlier than the latest time in this blackout's log, every board warns that the countdowns may show too much time. While it's earlier than the blackout's start, the heading is just "Blackout", and the log gives the length as "Unknown".
- A device's own date may be wrong. Within two seconds of waking, a phone's countdowns include its sleep, with or without the server. If its date is put forward, they show too little time until the server answers.

Switching:
- **The go-ahead.** After a switch-on, the page says to close the breaker within the time that the server still holds the surge's room. If that's under 3 seconds, the generator is over its limit or the server can't be reached, it warns to leave the breaker open instead.
  - It fades after 12 seconds, which include any sleep. One that's still showing after a sleep counts down, and goes when under 3 seconds are left.
  - It goes for good, on any screen, once the technician's board shows that circuit as off or switched again, the generator over its limit or the blackout ended. They then get the warning, even if it had faded or the phone slept, unless they dismissed it or recorded the switch-off or the trip themselves.
  - A page has one go-ahead or one warning for each circuit, and the newer replaces the older. A warning stays until it's dismissed, which isn't logged.
- **Undoing.** Only a switch-off can be undone. Its row has an Undo button for whoever recorded it, on any device and through a restart. They confirm that the breaker was never opened, and aren't told to close it.
  - The chance ends early once that circuit is switched again, a trip is reported or the blackout ends. A refused undo says why, and doesn't use it up.
  - The building counts as heated from the undo, and not from the switch-off. A circuit that was still starting counts at its surge until that would have ended, and needs room for it.

The plan:
- **The order.** It takes buildings in the order that they'll freeze, and then the circuits that heat nothing, in the order that they were listed. It leaves one out only if no order of starting has room for it beside the more urgent ones. Each step is reckoned to take the whole surge time.
- **Going early.** A large surge goes ahead of a more urgent circuit if it wouldn't fit afterward. It only goes ahead of a building with 15 minutes or less if that gets another building heated. Unless both have that little, it doesn't if the first would run out during the wait, though one that's already overdue does wait. A circuit that heats nothing doesn't go early if a building would then have under 15 minutes left at its turn.
- **Making room.** For a building that's at risk and doesn't fit, the plan switches off circuits that heat nothing, and then heaters whose buildings would last at least an hour longer. In an overload it switches off whichever are least urgent.
- **Short breaks.** If that doesn't make room, other heaters go off, with any prerequisites that have to, the surge starts, and they go on again. Each has to fit again, and its building has to have five minutes left at its turn. Otherwise the board says to tell the engineer.
  - One break serves as many buildings at risk as it can, but never both vital and ordinary ones. So an ordinary building whose surge only fits while a vital heater is off is left to freeze. A break waits for an overload to end, and for any other heater that it would leave with under five minutes.
  - Once one of its switch-offs has been recorded, the guide keeps to the rest, however slow the crew are. It skips a switch-off that the other steps, in the same order, don't need, and advises it again if they come to. If what a switch-off was for has started, it names the circuit that still lacks room.
  - It only plans afresh after a trip or the blackout's end, if one of the break's own switch-offs is undone, if all that it paused is put back on ahead of its surge, if a step can no longer be taken, if a paused heater's building would run out, or if the marks rule out a step. They rule out one that's for a given-up building, that switches off a vital circuit against the rule above, or that starts an ordinary circuit which would then go off for a vital one.
- **Vital circuits.** Those rules apply among the vital circuits, and among the ordinary ones. The vital ones get their room first, and go last in an overload. Ordinary ones go off for them at once, least urgent first and no more than it takes, even if a building then freezes, and come back if they fit. Whatever gets room starts in the usual order, so an urgent ordinary heater can start first if the vital ones still fit. If there's no room for a vital circuit, nothing goes off for it, and the board names it and says to tell the engineer, between blackouts too.
- **Putting a heater first.** Ahead of all that, an offered heater goes first, vital or ordinary, if that saves a building that would run out before its turn. One that has no turn at all goes first if its building would run out during the plan, or is at risk and every step could still be taken afterward. Of several, the soonest to freeze goes first, and one that's only waiting for a surge to pass counts as offered.
  - It doesn't if another building would then run out, if the very next step would switch it off, or if another heater or a vital circuit would lose its place. A heater that's already on has a place too, however long its building could last.
  - A building that's already freezing can wait for it, but a break that's under way isn't interrupted.

Triage:
- The engineer can mark a circuit as vital at any time, and none starts marked. In a blackout that's logged as a correction.
- She confirms before giving up a building. That's refused if it has a vital heater, as is any change to the list that would make a given-up building's heater vital, and both refusals name the heater and the building. The mark lapses, with no entry in the log, when the blackout ends or the building has no heater left.
- A given-up building keeps its countdown and its place in the freeze order. Its heaters are only planned as prerequisites, and aren't named as having no room. Any that nothing on or planned needs goes off first, unless a building that's short of time can be started without waiting for that. One that nothing on needs also gives its room to any circuit that comes sooner in the plan.
- The outlook follows the guide from when it's asked for, or between blackouts from a failure at that moment. Each step takes the surge time, and with nothing to do it looks again in five minutes. It lists each building once, at the first time that the board would show it as freezing. In a blackout its times count down, and it goes when a blackout is declared or ended.
