// Works out what to switch next. A plan is only advice: the board offers its first step if the
// generator's rules allow that, and plans again after every change.
//
// It takes the circuits in the order that their buildings will freeze, and then those that heat
// nothing. Each gets a place, with its prerequisites, if some order of starting has room for it and
// for all that are more urgent. For a building that's at risk, it also makes room, or failing that
// begins with a short break in other heat (breaks.stet).
//
// It does that for the vital circuits first, and holds their room while it places the ordinary
// ones. Last, it puts a heater ahead of all that if its building can't wait (rescue.stet).
import ./breaks
import ./ranking { may_give_way, priority, urgency }
import ./rescue
import ./station { Station }
import ./step { Step, turn_of }
import ./wiring

// A building with this long left goes before all the rest, unless that would cost another its heat.
const pressing_window = 15m

// `begun` is what's left of a break that the crew have started on.
pub fn steps(station: Station, begun: [Step] = []) -> List<Step> {
  // Everyone's board waits for this, so it ends even if it's given prerequisites that loop.
  claim terminates

  rest = rest_of_break(station, begun)
  if rest.is_empty() { return rescue.steps(station) }
  copy rest + without_break(station.after(rest))
}

// The steps of `begun` that the guide still advises, which are none if it drops that break.
pub fn rest_of_break(station: Station, begun: [Step]) -> List<Step> {
  if begun.is_empty() { return [] }
  rest = breaks.still_needed(station, begun)
  may_go_on = breaks.may_finish(station, rest) and not takes_vital_room(station, rest)

  if may_go_on { rest } else { [] }
}

// The plan before any heater is put ahead of it.
pub fn usual_steps(station: Station) -> List<Step> {
  usual = without_break(station)
  short_break = breaks.steps(station, usual)
  if short_break.is_empty() { return usual }
  copy short_break + without_break(station.after(short_break))
}

// Whether a break starts an ordinary circuit that would then have to go off for a vital one.
fn takes_vital_room(station: Station, begun: [Step]) -> Bool {
  if not station.nodes.any(it => it.is_vital) { return false }
  afterward = without_break(station.after(begun))
  started =
    begun.filter(it => it.to_on and not station.nodes[it.circuit].is_vital).map(it => it.circuit)
  afterward.any(step => started.has(step.circuit) and step.is_for_vital(station.nodes))
}

// Which given-up heaters are unwanted depends on the plan, so it's made again with those off first.
fn without_break(station: Station) -> List<Step> {
  first = tidied(station, without_unwanted(station, []))
  unwanted = first
    .map(it => it.circuit)
    .filter(i => station.nodes[i].is_given_up and turn_of(first, i) is none)
  if unwanted.is_empty() { return first }

  second = tidied(station, without_unwanted(station, unwanted))
  if unwanted.all(i => turn_of(second, i) is none) { second } else { first }
}

// Ends these steps by switching off any given-up heater that they leave unneeded.
fn tidied(station: Station, taken: [Step]) -> List<Step> {
  var plan = Plan { station }
  for step in taken { plan.add(step) }
  plan.release(plan.station.positions(it => it.is_on and it.is_given_up))
  plan.steps
}

fn without_unwanted(station: Station, unwanted: [Size]) -> List<Step> {
  var plan = Plan { station }
  waiting = station.positions(it => not it.is_on)
  plan.release(unwanted)
  _ = plan.make_room(-plan.station.spare(), goal: none, starting: [])
  plan.release(unwanted)

  // No ordinary circuit has any say in which vital ones get room.
  vital_only = Plan { ..copy plan, station: plan.station.without_ordinary() }
  vital = vital_only.best_for(waiting.filter(i => station.nodes[i].is_vital))
  displaced = plan.hold_room_for(vital)

  // An ordinary circuit that only goes off for a vital one's surge may fit again afterward.
  goals = (waiting + displaced).filter(
    i => plan.held.has(i) or not (station.nodes[i].is_vital or station.nodes[i].is_given_up)
  )
  for_both = plan.best_for(goals).steps

  // If no ordinary circuit comes into it, the vital ones keep just the order that they had alone.
  is_mixed =
    for_both.any(step => step.goal is not none and not station.nodes[step.circuit].is_vital)
  if is_mixed or not station.can_take(vital.steps) { for_both } else { vital.steps }
}

type Plan {
  station: Station,  // as it will be after `steps`
  steps: List<Step> = [],
  held: Map<Size, Size> = Map(),  // the circuits that have been promised room, each with its goal
  first_group: List<Size> = [],   // the circuits that were started for the first group of goals
}

fn Plan.add(edit self, step: Step) {
  @station.nodes[step.circuit].is_on = step.to_on
  @steps.push(step)
}

// ## Comparing plans

// Greater is better. What counts is that each building, from the most urgent on, is heated, and in
// time. After that, it's that none is made to run closer than `pressing_window`.
fn Plan.merit(self, heaters: [Size]) -> (List<(Bool, Bool)>, List<Duration>) {
  margins = heaters.map(i => turn_of(@steps, i).map(turn => @station.left_at(i, turn)))
  fates = margins.map(margin => (margin is not none, margin is some(left) and left > 0s))
  (fates, margins.filter_map(margin => margin.map(left => min(left, pressing_window))))
}

// ## Switching on

fn Plan.best_for(self, wanted: [Size]) -> Plan {
  nodes = @station.nodes
  goals = wanted.sorted_by(i => (urgency(nodes[i]), i))
  pressing = goals.count(i => nodes[i].time_left is some(left) and left <= pressing_window)
  heaters = goals.count(i => nodes[i].time_left is not none)

  // The first of these can keep a heater's large surge out for good, or a building waiting behind
  // circuits that heat nothing. The second is followed if it serves the buildings better.
  pressing_first = @restored(goals[..pressing], goals[pressing..])
  if pressing == heaters { return pressing_first }
  heating_first = @restored(goals[..heaters], goals[heaters..])
  is_better = heating_first.merit(goals[..heaters]) > pressing_first.merit(goals[..heaters])

  if is_better { heating_first } else { pressing_first }
}

// No surge for the second group of goals goes ahead of the first group, unless its room is held.
fn Plan.restored(self, first: [Size], second: [Size]) -> Plan {
  var plan = copy self
  plan.restore(first)
  plan.first_group = plan.steps.filter(step => step.to_on).map(step => step.circuit)
  plan.put_off(@offs_that_can_wait())
  plan.restore(second)
  plan
}

fn Plan.restore(edit self, goals: [Size]) {
  var chosen = List<Size>(), goal_of = Map<Size, Size>()
  var held = @held.keys().filter(i => not @station.nodes[i].is_on)
  for goal in goals {
    added = @chain_to(goal).filter(i => not goal_of.has(i))
    still_held = held.filter(i => not added.has(i))
    if not @held.has(goal) {
      group = copy chosen + added + still_held
      shortfall = wiring.room_needed(@station.nodes, group) - @station.spare()
      if not @make_room(shortfall, goal: goal, starting: group) { continue }
    }

    for i in added { goal_of[i] = goal }
    chosen += added
    held = still_held
  }

  for circuit in wiring.start_order(@station.nodes, chosen + held, @station.spare()) {
    most_urgent = chosen.first_where(i => not @station.nodes[i].is_on) else break
    goal = goal_of.get(circuit) else @held[circuit]
    @add(Step { circuit, goal, is_early: most_urgent != circuit })
  }
}

// The circuits that have to be switched on for `goal` to be, ending with itself.
fn Plan.chain_to(self, goal: Size) -> List<Size> {
  var chain = List<Size>(), next: Size? = goal
  while next is some(i) and not @station.nodes[i].is_on {
    decreases @station.nodes.size - chain.size

    if chain.size >= @station.nodes.size { panic("no circuit needs itself") }
    chain.push(i)
    next = @station.nodes[i].needs
  }

  chain.reversed()
}

// ## Switching off

// Switches off those of these given-up heaters that nothing else needs.
fn Plan.release(edit self, heaters: [Size]) {
  for _ in heaters {
    unneeded = wiring.unneeded(@station.nodes, @station.positions(it => it.is_on))
      .filter(i => heaters.has(i))
    if unneeded.is_empty() { return }
    for circuit in unneeded {
      @add(Step { circuit, to_on: false, goal: none, is_unwanted: true })
    }
  }
}

// Frees `watts`, or changes nothing and returns false.
fn Plan.make_room(edit self, watts: Int, goal: Size?, starting: [Size]) -> Bool {
  enough = @least_urgent(watts, goal, starting) else return false
  for circuit in @without_extras(enough, watts) { @add(Step { circuit, to_on: false, goal }) }

  true
}

// Picks circuits to switch off until they free `watts`. None is picked while another that's on, or
// about to be, still needs it.
fn Plan.least_urgent(self, watts: Int, goal: Size?, starting: [Size]) -> List<Size>? {
  nodes = @station.nodes
  if watts <= 0 { return [] }

  // Of two that are equal, the one that was listed first is picked.
  var choices = List<Size>(), others = List<Size>()
  for i, node in reverse nodes {
    if not node.is_on { continue }
    if goal.map(it => may_give_way(node, nodes[it])) else true {
      choices.push(i)
    } else {
      others.push(i)
    }
  }

  if wiring.total_running(nodes, choices) < watts { return none }
  ranked = choices.sorted_by(i => (priority(nodes[i]), nodes[i].running))
  var staying = wiring.Group(nodes, ranked, beside: others + starting)
  var picked = List<Size>()
  var freed = 0
  for _ in choices {
    next = try staying.remove_last(_ => true)
    picked.push(next)
    freed += nodes[next].running
    if freed >= watts { break }
  }

  picked
}

// A large circuit that was picked late may have made the earlier ones unnecessary. Those that are
// `certain` go off after them in any case.
fn Plan.without_extras(self, picked: [Size], watts: Int, certain: [Size] = []) -> List<Size> {
  nodes = @station.nodes
  var needed = picked + certain
  for i in reverse picked {
    loses_prerequisite = nodes[i].needs is some(prerequisite) and needed.has(prerequisite)
    others_suffice = wiring.total_running(nodes, needed) - nodes[i].running >= watts
    if others_suffice and not loses_prerequisite { needed.retain(other => other != i) }
  }

  needed
}

// ## Room for the vital circuits

// Makes room for all that `vital` starts, with its first group still ahead of the rest. Returns the
// circuits that go off for them.
fn Plan.hold_room_for(edit self, vital: Plan) -> List<Size> {
  promised = vital.steps.filter(step => step.goal is not none)
  last_swap = promised.find_last_where(step => not step.to_on) else 0
  last_before = promised[..last_swap].find_last_where(step => step.to_on)
    else return @hold(promised, vital.first_group)

  // A vital circuit goes off once the first group is on. Holding all the room at once could have it
  // go off sooner, for an ordinary circuit's sake.
  displaced = @hold(promised[..last_before + 1], vital.first_group)
  @restore(@held.values())
  @held.clear()
  displaced + @hold(promised[last_before + 1..], vital.first_group)
}

// Takes the switch-offs that are `promised`, after any ordinary ones that its switch-ons call for.
fn Plan.hold(edit self, promised: [Step], sooner: [Size]) -> List<Size> {
  var swaps = Map<Size, Step>()
  for step in promised {
    if step.to_on {
      @held[step.circuit] = step.goal else panic("a switch-on has a goal")
      @station.nodes[step.circuit].starts = if sooner.has(step.circuit) { :sooner } else { :later }
    } else {
      swaps[step.circuit] = step
    }
  }

  if @held.is_empty() { return [] }

  ordinary_load = wiring.load(@station.nodes) - wiring.load(@station.without_ordinary().nodes)
  ordinary =
    @least_urgent(ordinary_load, goal: none, starting: []) else panic("they draw that much")
  shortfall = wiring.room_needed(@station.nodes, @held.keys()) - @station.spare()
  displaced = @without_extras(ordinary, shortfall, certain: swaps.keys())
  swapped = wiring.total_running(@station.nodes, swaps.keys())
  starts = @held.map((circuit, goal) => Step { circuit, goal })
  for circuit in displaced {
    // If none lacks room, this one goes off because its prerequisite is swapped out.
    goal = @station.first_without_room(starts, freed: swapped) else swaps.values().first()?.goal
    @add(swaps.get(circuit) else Step { circuit, to_on: false, goal })
  }

  displaced
}

// The switch-offs at the end that are of unwanted heaters, or for vital circuits which start later.
fn Plan.offs_that_can_wait(self) -> List<Step> {
  last_urgent = @steps.find_last_where(step => {
    is_for_later = step.goal is some(goal) and @station.nodes[goal].starts is :later
    step.to_on or not (step.is_unwanted or is_for_later)
  })

  @steps[(last_urgent.map(turn => turn + 1) else 0)..]
}

// Has each of these switch-offs wait until a step needs it, so that a building that's short of time
// doesn't wait for it instead.
fn Plan.put_off(edit self, offs: [Step]) {
  if offs.is_empty() or @first_group.is_empty() { return }
  var at_start = copy @station, waiting = offs.reversed(), order = List<Step>()
  for step in reverse @steps { at_start.nodes[step.circuit].is_on = not step.to_on }
  for step in @steps.filter(it => not offs.has(it)) {
    while waiting.any(it => it.goal == step.circuit) or not at_start.can_take(copy order + [step]) {
      order.push(waiting.pop() else panic("it could be taken after all of them"))
    }

    order.push(step)
  }

  @steps = order + waiting.reversed()
}
