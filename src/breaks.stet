// Works out a short break in the heat. Heaters that can't give up their room go off while a large
// surge starts, and then go on again. Each step is reckoned to take the whole surge time.
import ../share/risk { risk_window }
import ./plan { can_take }
import ./ranking { may_give_way, priority, urgency }
import ./step { Step, turn_of }
import ./wiring { Node }

// A break is only begun if it leaves each building that waits for it this long.
const reserve = 5m

// Returns no steps unless a break is called for. `usual` is the plan without one.
pub fn steps(nodes: [Node], limit: Int, surge_time: Duration, usual: [Step]) -> List<Step> {
  station = Station { nodes, limit, surge_time }
  if wiring.load(nodes) > limit { return [] }

  planned =
    usual.filter(it => it.to_on and not nodes[it.circuit].is_on).map(it => it.circuit).sorted()
  for_vital = usual.filter(step => step.is_for_vital(nodes))
  var goals = List<Size>(), best = List<Step>()
  for goal in station.left_out(usual) {
    // An ordinary building waits while room is being made for a vital circuit.
    is_vital = nodes[goal].is_vital
    is_busy = for_vital.any(step => not step.to_on) or goals.any(i => nodes[i].is_vital)
    if is_busy and not is_vital { break }

    // One break serves as many buildings as it can, so that no heater is paused twice running.
    found = station.break_for(copy goals + [goal], planned) else continue
    rivals = if is_vital { for_vital[..] } else { usual }
    if station.endangers(found, rivals) or station.endangers(found, best) { continue }
    goals.push(goal)
    best = found
  }

  best
}

type Station { nodes: [Node], limit: Int, surge_time: Duration }

fn Station.positions(self) -> List<Size> { List.filled_by(@nodes.size, i => Size(i)) }

// Returns the heaters at risk that `usual` doesn't start, the vital and the most urgent first.
fn Station.left_out(self, usual: [Step]) -> List<Size> {
  at_risk = @positions().filter(i => {
    not @nodes[i].is_on and @nodes[i].time_left is some(left) and left <= risk_window
  })

  at_risk.filter(i => turn_of(usual, i) is none).sorted_by(i => priority(@nodes[i]))
}

// ## Choosing the steps

// The break starts `goals`, of which the last is the least urgent. Every circuit that's on or
// `planned` is on at its end too, unless it may give way. No vital one is paused for an ordinary
// one.
fn Station.break_for(self, goals: [Size], planned: [Size]) -> List<Step>? {
  least_urgent = @nodes[try goals.last()]
  others = @positions().filter(i => @nodes[i].is_on) + planned
  goal_of =
    @with_prerequisites(others.filter(i => not may_give_way(@nodes[i], least_urgent)) + goals)
  kept = goal_of.keys()
  var pausable =
    kept.filter(i => @nodes[i].is_on and (least_urgent.is_vital or not @nodes[i].is_vital))
  loop {
    decreases pausable.size

    paused = try @choose_pauses(kept, pausable)
    if paused.is_empty() { return none }
    found = @without_extras(@steps_around(paused, goal_of, goals[0]))
    (heater, time_off) = @first_to_run_short(found, reserve) else return found

    // Others may do instead, but hardly in less time.
    fewer = pausable.filter(i => {
      i != heater and (@nodes[i].time_left.map(left => left >= time_off + reserve) else true)
    })

    if fewer.size >= pausable.size { return none }
    pausable = fewer
  }
}

// Returns these circuits and all that they need, each with the one that it's for. The heaters that
// can still be in time come first, by urgency, and the circuits that heat nothing come last.
fn Station.with_prerequisites(self, goals: [Size]) -> Map<Size, Size> {
  var goal_of = Map<Size, Size>()
  for goal in goals.sorted_by(i => ((@nodes[i].time_left else 0s) <= 0s, urgency(@nodes[i]))) {
    var circuit = goal
    for _ in @nodes {
      if goal_of.has(circuit) { break }
      goal_of[circuit] = goal
      circuit = @nodes[circuit].needs else break
    }
  }

  goal_of
}

// Picks circuits to pause, so that all of `kept` can end up on. Like `wiring.room_needed`, it works
// back from the one that starts last, and only takes one that's on when no other would fit.
fn Station.choose_pauses(self, kept: [Size], pausable: [Size]) -> List<Size>? {
  var rest: List<Size> = kept, paused = List<Size>()
  may_pause = Set.of(pausable)
  for _ in kept {
    room = @limit - wiring.total_running(@nodes, rest)
    ends = wiring.unneeded(@nodes, rest)
    waiting =
      copy (ends.filter(i => not @nodes[i].is_on).min_by(i => @nodes[i].extra_surge()) else break)
    shortfall = @nodes[waiting].extra_surge() - room
    if shortfall <= 0 {
      rest.retain(i => i != waiting)
      continue
    }

    // The fewer are paused, the shorter the break.
    choices = ends.filter(i => may_pause.has(i) and @nodes[i].extra_surge() <= room)
    next = copy try choices.max_by(i => (min(@nodes[i].running, shortfall), urgency(@nodes[i])))
    paused.push(next)
    rest.retain(i => i != next)
  }

  paused
}

// Switches off all that isn't kept and then `paused`, and starts all that's kept and off.
fn Station.steps_around(self, paused: [Size], goal_of: Map<Size, Size>, goal: Size) -> List<Step> {
  spared = @positions().filter(i => @nodes[i].is_on and not goal_of.has(i))
  starting = goal_of.keys().filter(i => not @nodes[i].is_on or paused.has(i))
  spare = @limit - wiring.load(@nodes) + wiring.total_running(@nodes, spared + paused)
  offs = @stop_order(spared) + @stop_order(paused)
  ons = wiring.start_order(@nodes, starting, spare)
  offs.map(circuit => Step {
    circuit,
    to_on: false,
    goal,
    is_break: true,
    is_paused: paused.has(circuit),
  })
    + ons.map(circuit => Step {
      circuit,
      goal: goal_of[circuit],
      is_break: true,
      is_paused: paused.has(circuit),
    })
}

// The one that can best be spared goes first, but never before one that needs it.
fn Station.stop_order(self, group: [Size]) -> List<Size> {
  wiring.stop_order(@nodes, group.sorted_by(i => priority(@nodes[i])))
}

// Leaves on each circuit that the other steps have room for, from the most urgent on. One that's
// left on needs no room to start again, which may spare another.
fn Station.without_extras(self, all: [Step]) -> List<Step> {
  var needed: List<Step> = all
  loop {
    decreases needed.size

    size = needed.size
    for extra in needed.filter(step => not step.to_on).reversed() {
      fewer = needed.filter(step => step.circuit != extra.circuit)
      if can_take(fewer, @nodes, @limit) { needed = fewer }
    }

    if needed.size >= size { return needed }
  }
}

// ## A break that has been begun

// Leaves out the switch-offs that it no longer needs. If one was for a circuit that has started,
// it's now for the first that still lacks room.
pub fn still_needed(nodes: [Node], limit: Int, surge_time: Duration, begun: [Step]) -> List<Step> {
  station = Station { nodes, limit, surge_time }
  needed = station.without_extras(begun)
  lacking = station.first_without_room(needed) else return needed
  needed.map(step => {
    has_started = not step.to_on and step.goal is some(goal) and turn_of(needed, goal) is none
    Step { ..step, goal: if has_started { lacking } else { step.goal } }
  })
}

// The goal of the first circuit that couldn't start if nothing were switched off.
fn Station.first_without_room(self, all: [Step]) -> Size? {
  var spare = @limit - wiring.load(@nodes)
  for step in all.filter(it => not @nodes[it.circuit].is_on) {
    if @nodes[step.circuit].surge > spare { return step.goal }
    spare -= @nodes[step.circuit].running
  }

  none
}

// ## Judging the steps

// Whether the crew may go on with what's left of a break. A slow crew may use up the reserve, since
// turning back would only mean another break.
pub fn may_finish(nodes: [Node], limit: Int, surge_time: Duration, begun: [Step]) -> Bool {
  station = Station { nodes, limit, surge_time }
  wiring.load(nodes) <= limit
    and can_take(begun, nodes, limit)
    and station.first_to_run_short(begun, 0s) is none
    and not begun.any(step => step.goal is some(goal) and nodes[goal].is_given_up)
    and station.spares_vital_circuits(begun)
}

// Whether each vital circuit that goes off does so for another, and would have to even with every
// ordinary one off. The marks may have changed since the break was planned.
fn Station.spares_vital_circuits(self, begun: [Step]) -> Bool {
  vital = begun.filter(step => @nodes[step.circuit].is_vital)
  offs = vital.filter(step => not step.to_on)
  if offs.is_empty() { return true }

  var nodes = wiring.without_ordinary(@nodes)
  needed = Station { ..self, nodes }.without_extras(vital)
  if needed != vital or not offs.all(step => step.is_for_vital(nodes)) { return false }

  // Nor would another order of starting do without the last of them.
  for step in offs[..offs.size - 1] { nodes[step.circuit].is_on = false }
  waiting = vital.filter(it => it.to_on and not nodes[it.circuit].is_on).map(it => it.circuit)
  wiring.room_needed(nodes, waiting) > @limit - wiring.load(nodes)
}

// Finds a heater that these steps pause, and whose building would have under `least` at its turn.
// Returns it with how long it would have been off.
fn Station.first_to_run_short(self, steps: [Step], least: Duration) -> (Size, Duration)? {
  var off_since: List<Int?> = @nodes.map(node => if node.is_on { none } else { some(0) })
  for turn, step in steps {
    node = @nodes[step.circuit]
    if step.to_on and step.is_paused and node.time_left is not none {
      // Another of its building's heaters may run out sooner.
      for i, other in @nodes {
        is_same =
          i == step.circuit or (other.building is not none and other.building == node.building)
        if is_same and off_since[i] is some(since) and @left_at(i, turn - since) < least {
          paused_at = off_since[step.circuit] else panic("it's off before it's switched on")
          return (step.circuit, @surge_time * (turn - paused_at))
        }
      }
    }

    off_since[step.circuit] = if step.to_on { none } else { turn }
  }

  none
}

// Whether `other` would start a heater in time, which these steps would put off until it had less
// than the reserve.
fn Station.endangers(self, steps: [Step], other: [Step]) -> Bool {
  for turn, step in other {
    heater = step.circuit
    if @nodes[heater].is_on or @nodes[heater].time_left is none { continue }
    later = turn_of(steps, heater) else steps.size
    if later > turn and @left_at(heater, turn) > 0s and @left_at(heater, later) < reserve {
      return true
    }
  }

  false
}

// How long a heater's building would have left, with it off for this many steps.
fn Station.left_at(self, heater: Size, turns: Int) -> Duration {
  (@nodes[heater].time_left else panic("a heater has a building")) - @surge_time * turns
}
