// Works out what to switch next. A plan is only advice: the board offers its first step if the
// generator's rules allow that, and plans again after every change.
//
// It takes the circuits in the order that their buildings will freeze, and then those that heat
// nothing. Each gets a place, with its prerequisites, if some order of starting has room for it and
// for all that are more urgent. For a building that's at risk, it also makes room, or failing that
// begins with a short break in other heat (breaks.stet).
import ../share/risk { risk_window }
import ./breaks
import ./wiring { Node }

// A building with this long left goes before all the rest, unless that would cost another its heat.
const pressing_window = 15m

// A building only gives up its heat if it would last this much longer than the one that gets it.
// Otherwise the two would be swapped back and forth.
const swap_margin = 1h

// `goal` is the circuit that the step is for, which may be itself, and is none if it's to end an
// overload. `is_early` says that it comes before a more urgent one, since it wouldn't fit later.
// `is_break` says that it's a step of a short break, and `is_paused` that the break switches this
// circuit both off and on.
pub data Step {
  circuit: Size,
  to_on: Bool = true,
  goal: Size?,
  is_early: Bool = false,
  is_break: Bool = false,
  is_paused: Bool = false,
}

// `begun` is what's left of a break that the crew have started on.
pub fn steps(nodes: [Node], limit: Int, surge_time: Duration, begun: [Step] = []) -> List<Step> {
  // Everyone's board waits for this, so it ends even if it's given prerequisites that loop.
  claim terminates

  usual = without_break(nodes, limit, surge_time)
  short_break = breaks.steps(nodes, limit, surge_time, usual, begun)
  if short_break.is_empty() { return usual }

  var plan = Plan { nodes, limit }
  for step in short_break { plan.add(step) }
  short_break + without_break(plan.nodes, limit, surge_time)
}

fn without_break(nodes: [Node], limit: Int, surge_time: Duration) -> List<Step> {
  var plan = Plan { nodes, limit }
  goals = plan.positions(is_on: false).sorted_by(i => urgency(nodes[i]))
  pressing = goals.count(i => nodes[i].time_left is some(left) and left <= pressing_window)
  heaters = goals.count(i => nodes[i].time_left is not none)
  _ = plan.make_room(-plan.spare(), goal: none, starting: [])

  // The first of these can keep a heater's large surge out for good, or a building waiting behind
  // circuits that heat nothing. The second is followed if it serves the buildings better.
  pressing_first = plan.restored(goals[..pressing], goals[pressing..])
  heating_first = plan.restored(goals[..heaters], goals[heaters..])
  is_better = heating_first.merit(goals[..heaters], surge_time)
    > pressing_first.merit(goals[..heaters], surge_time)

  if is_better { heating_first.steps } else { pressing_first.steps }
}

// The most urgent sorts first.
pub fn urgency(node: Node) -> (Bool, Duration) { (node.time_left is none, node.time_left else 0s) }

pub fn may_give_way(node: Node, goal: Node) -> Bool {
  goal_left = goal.time_left else return false
  goal_left <= risk_window
    and (node.time_left.map(left => left >= max(0s, goal_left) + swap_margin) else true)
}

// `nodes` are as they'll be after `steps`.
type Plan { nodes: List<Node>, limit: Int, steps: List<Step> = [] }

fn Plan.positions(self, is_on: Bool) -> List<Size> {
  var found = List<Size>()
  for i, node in @nodes {
    if node.is_on == is_on { found.push(i) }
  }

  found
}

fn Plan.spare(self) -> Int {
  @limit - wiring.total_running(@nodes, @positions(is_on: true))
}

fn Plan.add(edit self, step: Step) {
  @nodes[step.circuit].is_on = step.to_on
  @steps.push(step)
}

// ## Comparing plans

// How long a heater's building will have left when its turn comes, if each step before it takes a
// whole surge. That's none if it gets no turn.
fn Plan.margin(self, heater: Size, surge_time: Duration) -> Duration? {
  turn = try @steps.find_where(step => step.circuit == heater and step.to_on)
  (@nodes[heater].time_left else panic("a heater has a building")) - surge_time * turn
}

// Greater is better. What counts is that each building, from the most urgent on, is heated, and in
// time. After that, it's that none is made to run closer than `pressing_window`.
fn Plan.merit(self, heaters: [Size], surge_time: Duration) -> (List<(Bool, Bool)>, List<Duration>) {
  margins = heaters.map(i => @margin(i, surge_time))
  fates = margins.map(margin => (margin is not none, margin is some(left) and left > 0s))
  (fates, margins.filter_map(margin => margin.map(left => min(left, pressing_window))))
}

// ## Switching on

// No surge for the second group of goals goes ahead of the first group.
fn Plan.restored(self, first: [Size], second: [Size]) -> Plan {
  var plan = copy self
  plan.restore(first)
  plan.restore(second)
  plan
}

fn Plan.restore(edit self, goals: [Size]) {
  var chosen = List<Size>(), goal_of = Map<Size, Size>()
  for goal in goals {
    added = @chain_to(goal).filter(i => not goal_of.has(i))
    group = chosen + added
    shortfall = wiring.room_needed(@nodes, group) - @spare()
    if not @make_room(shortfall, goal: goal, starting: group) { continue }
    for i in added { goal_of[i] = goal }
    chosen = group
  }

  for circuit in wiring.start_order(@nodes, chosen, @spare()) {
    is_early = chosen.first_where(i => not @nodes[i].is_on) != circuit
    @add(Step { circuit, goal: goal_of[circuit], is_early })
  }
}

// The circuits that have to be switched on for `goal` to be, ending with itself.
fn Plan.chain_to(self, goal: Size) -> List<Size> {
  var chain = List<Size>(), next: Size? = goal
  while next is some(i) and not @nodes[i].is_on {
    decreases @nodes.size - chain.size

    if chain.size >= @nodes.size { panic("no circuit needs itself") }
    chain.push(i)
    next = @nodes[i].needs
  }

  chain.reversed()
}

// ## Switching off

// Frees `watts`, or changes nothing and returns false.
fn Plan.make_room(edit self, watts: Int, goal: Size?, starting: [Size]) -> Bool {
  enough = @least_urgent(watts, goal, starting) else return false
  for circuit in @without_extras(enough, watts) { @add(Step { circuit, to_on: false, goal }) }

  true
}

// Picks circuits to switch off until they free `watts`. None is picked while another that's on, or
// about to be, still needs it.
fn Plan.least_urgent(self, watts: Int, goal: Size?, starting: [Size]) -> List<Size>? {
  var staying = @positions(is_on: true) + starting, picked = List<Size>()
  while wiring.total_running(@nodes, picked) < watts {
    choices = wiring.unneeded(@nodes, staying).filter(i => {
      @nodes[i].is_on and (goal.map(it => may_give_way(@nodes[i], @nodes[it])) else true)
    })

    next = copy try choices.max_by(i => (urgency(@nodes[i]), @nodes[i].running))
    picked.push(next)
    staying.retain(i => i != next)
  }

  picked
}

// A large circuit that was picked late may have made the earlier ones unnecessary.
fn Plan.without_extras(self, picked: [Size], watts: Int) -> List<Size> {
  var needed: List<Size> = picked
  for i in reverse picked {
    loses_prerequisite = @nodes[i].needs is some(prerequisite) and needed.has(prerequisite)
    others_suffice = wiring.total_running(@nodes, needed) - @nodes[i].running >= watts
    if others_suffice and not loses_prerequisite { needed.retain(other => other != i) }
  }

  needed
}
