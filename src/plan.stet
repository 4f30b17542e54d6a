// Works out what to switch next. A plan is only advice: the board offers its first step if the
// generator's rules allow that, and plans again after every change.
//
// It takes the circuits in the order that their buildings will freeze, and then those that heat
// nothing. Each gets a place, with its prerequisites, if some order of starting has room for it and
// for all that are more urgent. For a building that's at risk, it also makes room, or failing that
// begins with a short break in other heat (breaks.stet).
//
// It does that for the vital circuits first, and holds their room while it places the ordinary
// ones. Last, it puts a heater ahead of all that if its building can't wait (rescue.stet).
import ./breaks
import ./ranking { may_give_way, priority, urgency }
import ./rescue
import ./step { Step, turn_of }
import ./wiring { Node }

// A building with this long left goes before all the rest, unless that would cost another its heat.
const pressing_window = 15m

// `begun` is what's left of a break that the crew have started on.
pub fn steps(nodes: [Node], limit: Int, surge_time: Duration, begun: [Step] = []) -> List<Step> {
  // Everyone's board waits for this, so it ends even if it's given prerequisites that loop.
  claim terminates

  rest = rest_of_break(nodes, limit, surge_time, begun)
  if rest.is_empty() { return rescue.steps(nodes, limit, surge_time) }
  copy rest + after_break(rest, nodes, limit, surge_time)
}

// The steps of `begun` that the guide still advises, which are none if it drops that break.
pub fn rest_of_break(nodes: [Node], limit: Int, surge_time: Duration, begun: [Step]) -> List<Step> {
  if begun.is_empty() { return [] }
  rest = breaks.still_needed(nodes, limit, surge_time, begun)
  may_go_on = breaks.may_finish(nodes, limit, surge_time, rest)
    and not takes_vital_room(rest, nodes, limit, surge_time)

  if may_go_on { rest } else { [] }
}

// The plan before any heater is put ahead of it.
pub fn usual_steps(nodes: [Node], limit: Int, surge_time: Duration) -> List<Step> {
  usual = without_break(nodes, limit, surge_time)
  short_break = breaks.steps(nodes, limit, surge_time, usual)
  if short_break.is_empty() { return usual }
  copy short_break + after_break(short_break, nodes, limit, surge_time)
}

fn after_break(short_break: [Step], nodes: [Node], limit: Int, surge_time: Duration) -> List<Step> {
  var plan = Plan { nodes, limit }
  for step in short_break { plan.add(step) }
  without_break(plan.nodes, limit, surge_time)
}

// Whether a break starts an ordinary circuit that would then have to go off for a vital one.
fn takes_vital_room(begun: [Step], nodes: [Node], limit: Int, surge_time: Duration) -> Bool {
  if not nodes.any(it => it.is_vital) { return false }
  afterward = after_break(begun, nodes, limit, surge_time)
  started = begun.filter(it => it.to_on and not nodes[it.circuit].is_vital).map(it => it.circuit)
  afterward.any(step => started.has(step.circuit) and step.is_for_vital(nodes))
}

// Which given-up heaters are unwanted depends on the plan, so it's made again with those off first.
fn without_break(nodes: [Node], limit: Int, surge_time: Duration) -> List<Step> {
  first = tidied(without_unwanted(nodes, limit, surge_time, []), nodes, limit)
  unwanted =
    first.map(it => it.circuit).filter(i => nodes[i].is_given_up and turn_of(first, i) is none)
  if unwanted.is_empty() { return first }

  second = tidied(without_unwanted(nodes, limit, surge_time, unwanted), nodes, limit)
  if unwanted.all(i => turn_of(second, i) is none) { second } else { first }
}

// Ends these steps by switching off any given-up heater that they leave unneeded.
fn tidied(taken: [Step], nodes: [Node], limit: Int) -> List<Step> {
  var plan = Plan { nodes, limit }
  for step in taken { plan.add(step) }
  plan.release(plan.positions(is_on: true).filter(i => nodes[i].is_given_up))
  plan.steps
}

fn without_unwanted(
  nodes: [Node],
  limit: Int,
  surge_time: Duration,
  unwanted: [Size],
) -> List<Step> {
  var plan = Plan { nodes, limit }
  waiting = plan.positions(is_on: false)
  plan.release(unwanted)
  _ = plan.make_room(-plan.spare(), goal: none, starting: [])
  plan.release(unwanted)

  // No ordinary circuit has any say in which vital ones get room.
  vital_only = Plan { ..copy plan, nodes: wiring.without_ordinary(plan.nodes) }
  vital = vital_only.best_for(waiting.filter(i => nodes[i].is_vital), surge_time)
  displaced = plan.hold_room_for(vital)

  // An ordinary circuit that only goes off for a vital one's surge may fit again afterward.
  goals = (waiting + displaced).filter(
    i => plan.held.has(i) or not (nodes[i].is_vital or nodes[i].is_given_up)
  )
  for_both = plan.best_for(goals, surge_time).steps

  // If no ordinary circuit comes into it, the vital ones keep just the order that they had alone.
  is_mixed = for_both.any(step => step.goal is not none and not nodes[step.circuit].is_vital)
  if is_mixed or not can_take(vital.steps, nodes, limit) { for_both } else { vital.steps }
}

type Plan {
  nodes: List<Node>,  // as they'll be after `steps`
  limit: Int,
  steps: List<Step> = [],
  held: Map<Size, Size> = Map(),  // the circuits that have been promised room, each with its goal
  first_group: List<Size> = [],   // the circuits that were started for the first group of goals
}

fn Plan.positions(self, is_on: Bool) -> List<Size> {
  var found = List<Size>()
  for i, node in @nodes {
    if node.is_on == is_on { found.push(i) }
  }

  found
}

fn Plan.spare(self) -> Int { @limit - wiring.load(@nodes) }

fn Plan.add(edit self, step: Step) {
  @nodes[step.circuit].is_on = step.to_on
  @steps.push(step)
}

// ## Comparing plans

// How long a heater's building will have left when its turn comes, if each step before it takes a
// whole surge. That's none if it gets no turn.
fn Plan.margin(self, heater: Size, surge_time: Duration) -> Duration? {
  turn = try turn_of(@steps, heater)
  (@nodes[heater].time_left else panic("a heater has a building")) - surge_time * turn
}

// Greater is better. What counts is that each building, from the most urgent on, is heated, and in
// time. After that, it's that none is made to run closer than `pressing_window`.
fn Plan.merit(self, heaters: [Size], surge_time: Duration) -> (List<(Bool, Bool)>, List<Duration>) {
  margins = heaters.map(i => @margin(i, surge_time))
  fates = margins.map(margin => (margin is not none, margin is some(left) and left > 0s))
  (fates, margins.filter_map(margin => margin.map(left => min(left, pressing_window))))
}

// ## Switching on

fn Plan.best_for(self, wanted: [Size], surge_time: Duration) -> Plan {
  goals = wanted.sorted_by(i => (urgency(@nodes[i]), i))
  pressing = goals.count(i => @nodes[i].time_left is some(left) and left <= pressing_window)
  heaters = goals.count(i => @nodes[i].time_left is not none)

  // The first of these can keep a heater's large surge out for good, or a building waiting behind
  // circuits that heat nothing. The second is followed if it serves the buildings better.
  pressing_first = @restored(goals[..pressing], goals[pressing..])
  if pressing == heaters { return pressing_first }
  heating_first = @restored(goals[..heaters], goals[heaters..])
  is_better = heating_first.merit(goals[..heaters], surge_time)
    > pressing_first.merit(goals[..heaters], surge_time)

  if is_better { heating_first } else { pressing_first }
}

// No surge for the second group of goals goes ahead of the first group, unless its room is held.
fn Plan.restored(self, first: [Size], second: [Size]) -> Plan {
  var plan = copy self
  plan.restore(first)
  plan.first_group = plan.steps.filter(step => step.to_on).map(step => step.circuit)
  plan.put_off(@offs_that_can_wait())
  plan.restore(second)
  plan
}

fn Plan.restore(edit self, goals: [Size]) {
  var chosen = List<Size>(), goal_of = Map<Size, Size>()
  var held = @held.keys().filter(i => not @nodes[i].is_on)
  for goal in goals {
    added = @chain_to(goal).filter(i => not goal_of.has(i))
    still_held = held.filter(i => not added.has(i))
    if not @held.has(goal) {
      group = copy chosen + added + still_held
      shortfall = wiring.room_needed(@nodes, group) - @spare()
      if not @make_room(shortfall, goal: goal, starting: group) { continue }
    }

    for i in added { goal_of[i] = goal }
    chosen += added
    held = still_held
  }

  for circuit in wiring.start_order(@nodes, chosen + held, @spare()) {
    most_urgent = chosen.first_where(i => not @nodes[i].is_on) else break
    goal = goal_of.get(circuit) else @held[circuit]
    @add(Step { circuit, goal, is_early: most_urgent != circuit })
  }
}

// The circuits that have to be switched on for `goal` to be, ending with itself.
fn Plan.chain_to(self, goal: Size) -> List<Size> {
  var chain = List<Size>(), next: Size? = goal
  while next is some(i) and not @nodes[i].is_on {
    decreases @nodes.size - chain.size

    if chain.size >= @nodes.size { panic("no circuit needs itself") }
    chain.push(i)
    next = @nodes[i].needs
  }

  chain.reversed()
}

// ## Switching off

// Switches off those of these given-up heaters that nothing else needs.
fn Plan.release(edit self, heaters: [Size]) {
  for _ in heaters {
    unneeded = wiring.unneeded(@nodes, @positions(is_on: true)).filter(i => heaters.has(i))
    if unneeded.is_empty() { return }
    for circuit in unneeded {
      @add(Step { circuit, to_on: false, goal: none, is_unwanted: true })
    }
  }
}

// Frees `watts`, or changes nothing and returns false.
fn Plan.make_room(edit self, watts: Int, goal: Size?, starting: [Size]) -> Bool {
  enough = @least_urgent(watts, goal, starting) else return false
  for circuit in @without_extras(enough, watts) { @add(Step { circuit, to_on: false, goal }) }

  true
}

// Picks circuits to switch off until they free `watts`. None is picked while another that's on, or
// about to be, still needs it.
fn Plan.least_urgent(self, watts: Int, goal: Size?, starting: [Size]) -> List<Size>? {
  if watts <= 0 { return [] }

  // Of two that are equal, the one that was listed first is picked.
  var choices = List<Size>(), others = List<Size>()
  for i, node in reverse @nodes {
    if not node.is_on { continue }
    if goal.map(it => may_give_way(node, @nodes[it])) else true {
      choices.push(i)
    } else {
      others.push(i)
    }
  }

  if wiring.total_running(@nodes, choices) < watts { return none }
  ranked = choices.sorted_by(i => (priority(@nodes[i]), @nodes[i].running))
  var staying = wiring.Group(@nodes, ranked, beside: others + starting)
  var picked = List<Size>()
  var freed = 0
  for _ in choices {
    next = try staying.remove_last(_ => true)
    picked.push(next)
    freed += @nodes[next].running
    if freed >= watts { break }
  }

  picked
}

// A large circuit that was picked late may have made the earlier ones unnecessary. Those that are
// `certain` go off after them in any case.
fn Plan.without_extras(self, picked: [Size], watts: Int, certain: [Size] = []) -> List<Size> {
  var needed = picked + certain
  for i in reverse picked {
    loses_prerequisite = @nodes[i].needs is some(prerequisite) and needed.has(prerequisite)
    others_suffice = wiring.total_running(@nodes, needed) - @nodes[i].running >= watts
    if others_suffice and not loses_prerequisite { needed.retain(other => other != i) }
  }

  needed
}

// ## Room for the vital circuits

// Makes room for all that `vital` starts, with its first group still ahead of the rest. Returns the
// circuits that go off for them.
fn Plan.hold_room_for(edit self, vital: Plan) -> List<Size> {
  promised = vital.steps.filter(step => step.goal is not none)
  last_swap = promised.find_last_where(step => not step.to_on) else 0
  last_before = promised[..last_swap].find_last_where(step => step.to_on)
    else return @hold(promised, vital.first_group)

  // A vital circuit goes off once the first group is on. Holding all the room at once could have it
  // go off sooner, for an ordinary circuit's sake.
  displaced = @hold(promised[..last_before + 1], vital.first_group)
  @restore(@held.values())
  @held.clear()
  displaced + @hold(promised[last_before + 1..], vital.first_group)
}

// Takes the switch-offs that are `promised`, after any ordinary ones that its switch-ons call for.
fn Plan.hold(edit self, promised: [Step], sooner: [Size]) -> List<Size> {
  var swaps = Map<Size, Step>()
  for step in promised {
    if step.to_on {
      @held[step.circuit] = step.goal else panic("a switch-on has a goal")
      @nodes[step.circuit].starts = if sooner.has(step.circuit) { :sooner } else { :later }
    } else {
      swaps[step.circuit] = step
    }
  }

  if @held.is_empty() { return [] }

  ordinary_load = wiring.load(@nodes) - wiring.load(wiring.without_ordinary(@nodes))
  ordinary =
    @least_urgent(ordinary_load, goal: none, starting: []) else panic("they draw that much")
  shortfall = wiring.room_needed(@nodes, @held.keys()) - @spare()
  displaced = @without_extras(ordinary, shortfall, certain: swaps.keys())
  swapped = wiring.total_running(@nodes, swaps.keys())
  for circuit in displaced {
    // If none lacks room, this one goes off because its prerequisite is swapped out.
    goal = @first_without_room(@spare() + swapped) else swaps.values().first()?.goal
    @add(swaps.get(circuit) else Step { circuit, to_on: false, goal })
  }

  displaced
}

// The goal of the first held circuit that these watts wouldn't start.
fn Plan.first_without_room(self, watts: Int) -> Size? {
  var spare = watts
  for circuit, goal in @held {
    if @nodes[circuit].surge > spare { return goal }
    spare -= @nodes[circuit].running
  }

  none
}

// The switch-offs at the end that are of unwanted heaters, or for vital circuits which start later.
fn Plan.offs_that_can_wait(self) -> List<Step> {
  last_urgent = @steps.find_last_where(step => {
    is_for_later = step.goal is some(goal) and @nodes[goal].starts is :later
    step.to_on or not (step.is_unwanted or is_for_later)
  })

  @steps[(last_urgent.map(turn => turn + 1) else 0)..]
}

// Has each of these switch-offs wait until a step needs it, so that a building that's short of time
// doesn't wait for it instead.
fn Plan.put_off(edit self, offs: [Step]) {
  if offs.is_empty() or @first_group.is_empty() { return }
  var at_start = copy @nodes, waiting = offs.reversed(), order = List<Step>()
  for step in reverse @steps { at_start[step.circuit].is_on = not step.to_on }
  for step in @steps.filter(it => not offs.has(it)) {
    while waiting.any(it => it.goal == step.circuit)
        or not can_take(copy order + [step], at_start, @limit) {
      order.push(waiting.pop() else panic("it could be taken after all of them"))
    }

    order.push(step)
  }

  @steps = order + waiting.reversed()
}

// ## Checking steps

// Whether the generator's rules allow each step when its turn comes.
pub fn can_take(all: [Step], nodes: [Node], limit: Int) -> Bool {
  var is_on = nodes.map(node => node.is_on), load = wiring.load(nodes)
  var dependents = List.filled(nodes.size, 0)
  for node in nodes {
    if node.is_on and node.needs is some(first) { dependents[first] += 1 }
  }

  for step in all {
    node = nodes[step.circuit]
    is_allowed = if step.to_on {
      load + node.surge <= limit and (node.needs.map(first => is_on[first]) else true)
    } else {
      dependents[step.circuit] == 0
    }

    if not is_allowed or is_on[step.circuit] == step.to_on { return false }
    is_on[step.circuit] = step.to_on
    change = if step.to_on { 1 } else { -1 }
    load += change * node.running
    if node.needs is some(first) { dependents[first] += change }
  }

  true
}
