// The plan's first stage, which decides what gets room and in what order it starts.
//
// It takes the circuits in the order that their buildings will freeze, and then those that heat
// nothing. Each gets a place, with its prerequisites, if some order of starting has room for it and
// for all that are more urgent. For a building that's at risk, it also makes room.
//
// It does that for the vital circuits first, and holds their room while it places the ordinary
// ones.
import ./ranking { may_give_way, priority, urgency }
import ./station { Station }
import ./step { Step, turn_of }
import ./wiring

// A building with this long left goes before all the rest, unless that would cost another its heat.
const pressing_window = 15m

// Which given-up heaters are unwanted depends on the plan, so it's made again with those off first.
pub fn steps(station: Station) -> List<Step> {
  first = ending_with_unwanted_off(station, place_all(station, unwanted: []))
  unwanted = first
    .map(it => it.circuit)
    .filter(i => station.nodes[i].is_given_up and turn_of(first, i) is none)
  if unwanted.is_empty() { return first }

  second = ending_with_unwanted_off(station, place_all(station, unwanted))
  if unwanted.all(i => turn_of(second, i) is none) { second } else { first }
}

// Switches off the `unwanted` heaters, ends any overload, and then places the vital circuits and
// the ordinary ones.
fn place_all(station: Station, unwanted: [Size]) -> List<Step> {
  nodes = station.nodes
  waiting = station.positions(it => not it.is_on)
  var draft = Draft { station }
  draft.switch_off_unneeded(unwanted)
  _ = draft.make_room(-draft.station.spare(), goal: none, starting: [])
  draft.switch_off_unneeded(unwanted)

  // No ordinary circuit has any say in which vital ones get room.
  vital_only = Draft { ..copy draft, station: draft.station.without_ordinary() }
  vital = vital_only.with_best_start(waiting.filter(i => nodes[i].is_vital))
  displaced = draft.make_room_for_vital(vital)

  // An ordinary circuit that only goes off for a vital one's surge may fit again afterward.
  goals = (waiting + displaced).filter(
    i => draft.held.has(i) or not (nodes[i].is_vital or nodes[i].is_given_up)
  )
  for_both = draft.with_best_start(goals).steps

  // If no ordinary circuit comes into it, the vital ones keep just the order that they had alone.
  is_mixed = for_both.any(step => step.goal is not none and not nodes[step.circuit].is_vital)
  if is_mixed or not station.can_take(vital.steps) { for_both } else { vital.steps }
}

// Ends these steps by switching off any given-up heater that they leave unneeded.
fn ending_with_unwanted_off(station: Station, taken: [Step]) -> List<Step> {
  var draft = Draft { station: station.after(taken), steps: taken }
  draft.switch_off_unneeded(draft.station.positions(it => it.is_on and it.is_given_up))
  draft.steps
}

type Draft {
  station: Station,  // as it will be after `steps`
  steps: List<Step> = [],
  held: Map<Size, Size> = Map(),  // the circuits that have been promised room, each with its goal
  first_group: List<Size> = [],   // the circuits that were started for the first group of goals
}

fn Draft.add(edit self, step: Step) {
  @station.nodes[step.circuit].is_on = step.to_on
  @steps.push(step)
}

// ## Comparing plans

// Greater is better. What counts is that each building, from the most urgent on, is heated, and in
// time. After that, it's that none is made to run closer than `pressing_window`.
fn Draft.merit(self, heaters: [Size]) -> (List<(Bool, Bool)>, List<Duration>) {
  margins = heaters.map(i => turn_of(@steps, i).map(turn => @station.left_at(i, turn)))
  fates = margins.map(margin => (margin is not none, margin is some(left) and left > 0s))
  (fates, margins.filter_map(margin => margin.map(left => min(left, pressing_window))))
}

// ## Switching on

// Starts as many of `wanted` as it can, the most urgent first.
fn Draft.with_best_start(self, wanted: [Size]) -> Draft {
  nodes = @station.nodes
  goals = wanted.sorted_by(i => (urgency(nodes[i]), i))
  pressing = goals.count(i => nodes[i].time_left is some(left) and left <= pressing_window)
  heaters = goals.count(i => nodes[i].time_left is not none)

  // The first of these can keep a heater's large surge out for good, or a building waiting behind
  // circuits that heat nothing. The second is followed if it serves the buildings better.
  pressing_first = @with_goals_started(goals[..pressing], goals[pressing..])
  if pressing == heaters { return pressing_first }
  heating_first = @with_goals_started(goals[..heaters], goals[heaters..])
  is_better = heating_first.merit(goals[..heaters]) > pressing_first.merit(goals[..heaters])

  if is_better { heating_first } else { pressing_first }
}

// No surge for the second group of goals goes ahead of the first group, unless its room is held.
fn Draft.with_goals_started(self, first: [Size], second: [Size]) -> Draft {
  var draft = copy self
  draft.start_goals(first)
  draft.first_group = draft.steps.filter(step => step.to_on).map(step => step.circuit)
  draft.put_off(@offs_that_can_wait())
  draft.start_goals(second)
  draft
}

// Starts each goal that there's room for, or that room can be made for, from the first on.
fn Draft.start_goals(edit self, goals: [Size]) {
  var chosen = List<Size>(), goal_of = Map<Size, Size>()
  var held = @held.keys().filter(i => not @station.nodes[i].is_on)
  for goal in goals {
    added = @chain_to(goal).filter(i => not goal_of.has(i))
    still_held = held.filter(i => not added.has(i))
    if not @held.has(goal) {
      group = copy chosen + added + still_held
      shortfall = wiring.room_needed(@station.nodes, group) - @station.spare()
      if not @make_room(shortfall, goal: goal, starting: group) { continue }
    }

    for i in added { goal_of[i] = goal }
    chosen += added
    held = still_held
  }

  for circuit in wiring.start_order(@station.nodes, chosen + held, @station.spare()) {
    most_urgent = chosen.first_where(i => not @station.nodes[i].is_on) else break
    goal = goal_of.get(circuit) else @held[circuit]
    @add(Step { circuit, goal, is_early: most_urgent != circuit })
  }
}

// The circuits that have to be switched on for `goal` to be, ending with itself.
fn Draft.chain_to(self, goal: Size) -> List<Size> {
  var chain = List<Size>(), next: Size? = goal
  while next is some(i) and not @station.nodes[i].is_on {
    decreases @station.nodes.size - chain.size

    if chain.size >= @station.nodes.size { panic("no circuit needs itself") }
    chain.push(i)
    next = @station.nodes[i].needs
  }

  chain.reversed()
}

// ## Switching off

// Switches off those of these given-up heaters that nothing else needs.
fn Draft.switch_off_unneeded(edit self, heaters: [Size]) {
  for _ in heaters {
    unneeded = wiring.unneeded(@station.nodes, @station.positions(it => it.is_on))
      .filter(i => heaters.has(i))
    if unneeded.is_empty() { return }
    for circuit in unneeded {
      @add(Step { circuit, to_on: false, goal: none, is_unwanted: true })
    }
  }
}

// Frees `watts`, or changes nothing and returns false.
fn Draft.make_room(edit self, watts: Int, goal: Size?, starting: [Size]) -> Bool {
  enough = @least_urgent(watts, goal, starting) else return false
  for circuit in @fewest_that_free(enough, watts) { @add(Step { circuit, to_on: false, goal }) }

  true
}

// Picks circuits to switch off until they free `watts`. None is picked while another that's on, or
// about to be, still needs it.
fn Draft.least_urgent(self, watts: Int, goal: Size?, starting: [Size]) -> List<Size>? {
  nodes = @station.nodes
  if watts <= 0 { return [] }

  // Of two that are equal, the one that was listed first is picked.
  var choices = List<Size>(), others = List<Size>()
  for i, node in reverse nodes {
    if not node.is_on { continue }
    if goal.map(it => may_give_way(node, nodes[it])) else true {
      choices.push(i)
    } else {
      others.push(i)
    }
  }

  if wiring.total_running(nodes, choices) < watts { return none }
  ranked = choices.sorted_by(i => (priority(nodes[i]), nodes[i].running))
  var staying = wiring.Group(nodes, ranked, beside: others + starting)
  var picked = List<Size>()
  var freed = 0
  for _ in choices {
    next = try staying.remove_last(_ => true)
    picked.push(next)
    freed += nodes[next].running
    if freed >= watts { break }
  }

  picked
}

// Leaves out any of `picked` that a large circuit, picked later, has made unnecessary. Those that
// are `certain` go off after them in any case.
fn Draft.fewest_that_free(self, picked: [Size], watts: Int, certain: [Size] = []) -> List<Size> {
  nodes = @station.nodes
  var needed = picked + certain
  for i in reverse picked {
    loses_prerequisite = nodes[i].needs is some(prerequisite) and needed.has(prerequisite)
    others_suffice = wiring.total_running(nodes, needed) - nodes[i].running >= watts
    if others_suffice and not loses_prerequisite { needed.retain(other => other != i) }
  }

  needed
}

// ## Room for the vital circuits

// Makes room for all that `vital` starts, with its first group still ahead of the rest. Returns the
// circuits that go off for them.
fn Draft.make_room_for_vital(edit self, vital: Draft) -> List<Size> {
  promised = vital.steps.filter(step => step.goal is not none)
  last_swap = promised.find_last_where(step => not step.to_on) else 0
  last_before = promised[..last_swap].find_last_where(step => step.to_on)
    else return @promise_room(promised, vital.first_group)

  // A vital circuit goes off once the first group is on. Holding all the room at once could have it
  // go off sooner, for an ordinary circuit's sake.
  displaced = @promise_room(promised[..last_before + 1], vital.first_group)
  @start_goals(@held.values())
  @held.clear()
  displaced + @promise_room(promised[last_before + 1..], vital.first_group)
}

// Holds room for the switch-ons that are `promised`, by switching off ordinary circuits and then
// taking the switch-offs that are. Returns all that go off.
fn Draft.promise_room(edit self, promised: [Step], sooner: [Size]) -> List<Size> {
  var swaps = Map<Size, Step>()
  for step in promised {
    if step.to_on {
      @held[step.circuit] = step.goal else panic("a switch-on has a goal")
      @station.nodes[step.circuit].starts = if sooner.has(step.circuit) { :sooner } else { :later }
    } else {
      swaps[step.circuit] = step
    }
  }

  if @held.is_empty() { return [] }

  ordinary_load = wiring.load(@station.nodes) - wiring.load(@station.without_ordinary().nodes)
  ordinary =
    @least_urgent(ordinary_load, goal: none, starting: []) else panic("they draw that much")
  shortfall = wiring.room_needed(@station.nodes, @held.keys()) - @station.spare()
  displaced = @fewest_that_free(ordinary, shortfall, certain: swaps.keys())
  swapped = wiring.total_running(@station.nodes, swaps.keys())
  starts = @held.map((circuit, goal) => Step { circuit, goal })
  for circuit in displaced {
    // If none lacks room, this one goes off because its prerequisite is swapped out.
    goal = @station.first_without_room(starts, freed: swapped) else swaps.values().first()?.goal
    @add(swaps.get(circuit) else Step { circuit, to_on: false, goal })
  }

  displaced
}

// The switch-offs at the end that are of unwanted heaters, or for vital circuits which start later.
fn Draft.offs_that_can_wait(self) -> List<Step> {
  last_urgent = @steps.find_last_where(step => {
    is_for_later = step.goal is some(goal) and @station.nodes[goal].starts is :later
    step.to_on or not (step.is_unwanted or is_for_later)
  })

  @steps[(last_urgent.map(turn => turn + 1) else 0)..]
}

// Has each of these switch-offs wait until a step needs it, so that a building that's short of time
// doesn't wait for it instead.
fn Draft.put_off(edit self, offs: [Step]) {
  if offs.is_empty() or @first_group.is_empty() { return }
  var at_start = copy @station, waiting = offs.reversed(), order = List<Step>()
  for step in reverse @steps { at_start.nodes[step.circuit].is_on = not step.to_on }
  for step in @steps.filter(it => not offs.has(it)) {
    while waiting.any(it => it.goal == step.circuit) or not at_start.can_take(copy order + [step]) {
      order.push(waiting.pop() else panic("it could be taken after all of them"))
    }

    order.push(step)
  }

  @steps = order + waiting.reversed()
}
