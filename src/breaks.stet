// The plan's second stage, which works out a short break in the heat. Heaters that can't give up
// their room go off while a large surge starts, and then go on again.
import ../share/risk { risk_window }
import ./placing
import ./ranking { may_give_way, priority, urgency }
import ./station { Station }
import ./step { Step, turn_of }
import ./wiring

// A break is only begun if it leaves each building that waits for it this long.
const reserve = 5m

// The first stage's steps, unless a break is called for.
pub fn steps(station: Station) -> List<Step> {
  placed = placing.steps(station)
  short_break = choose_break(station, placed)
  if short_break.is_empty() { placed } else { followed_by_placing(station, short_break) }
}

pub fn followed_by_placing(station: Station, short_break: [Step]) -> List<Step> {
  short_break + placing.steps(station.after(short_break))
}

// Returns no steps unless a break would start a heater at risk that `placed` leaves out.
fn choose_break(station: Station, placed: [Step]) -> List<Step> {
  if station.spare() < 0 { return [] }

  nodes = station.nodes
  planned =
    placed.filter(it => it.to_on and not nodes[it.circuit].is_on).map(it => it.circuit).sorted()
  for_vital = placed.filter(step => step.is_for_vital(nodes))
  var goals = List<Size>(), best = List<Step>()
  for goal in left_out(station, placed) {
    // An ordinary building waits while room is being made for a vital circuit.
    is_vital = nodes[goal].is_vital
    is_busy = for_vital.any(step => not step.to_on) or goals.any(i => nodes[i].is_vital)
    if is_busy and not is_vital { break }

    // One break serves as many buildings as it can, so that no heater is paused twice running.
    found = break_for(station, copy goals + [goal], planned) else continue
    rivals = if is_vital { for_vital[..] } else { placed }
    if endangers(station, found, rivals) or endangers(station, found, best) { continue }
    goals.push(goal)
    best = found
  }

  best
}

// Returns the heaters at risk that `placed` doesn't start, the vital and the most urgent first.
fn left_out(station: Station, placed: [Step]) -> List<Size> {
  at_risk =
    station.positions(it => not it.is_on and it.time_left is some(left) and left <= risk_window)
  at_risk.filter(i => turn_of(placed, i) is none).sorted_by(i => priority(station.nodes[i]))
}

// ## Choosing the steps

// The break starts `goals`, of which the last is the least urgent. Every circuit that's on or
// `planned` is on at its end too, unless it may give way. No vital one is paused for an ordinary
// one.
fn break_for(station: Station, goals: [Size], planned: [Size]) -> List<Step>? {
  nodes = station.nodes
  least_urgent = nodes[try goals.last()]
  others = station.positions(it => it.is_on) + planned
  goal_of = with_prerequisites(
    station,
    others.filter(i => not may_give_way(nodes[i], least_urgent)) + goals,
  )
  kept = goal_of.keys()
  var pausable =
    kept.filter(i => nodes[i].is_on and (least_urgent.is_vital or not nodes[i].is_vital))
  loop {
    decreases pausable.size

    paused = try choose_pauses(station, kept, pausable)
    if paused.is_empty() { return none }
    found = without_needless_offs(station, steps_around(station, paused, goal_of, goals[0]))
    (heater, time_off) = first_to_run_short(station, found, reserve) else return found

    // Others may do instead, but hardly in less time.
    fewer = pausable.filter(i => {
      i != heater and (nodes[i].time_left.map(left => left >= time_off + reserve) else true)
    })

    if fewer.size >= pausable.size { return none }
    pausable = fewer
  }
}

// Returns these circuits and all that they need, each with the one that it's for. The heaters that
// can still be in time come first, by urgency, and the circuits that heat nothing come last.
fn with_prerequisites(station: Station, goals: [Size]) -> Map<Size, Size> {
  nodes = station.nodes
  var goal_of = Map<Size, Size>()
  for goal in goals.sorted_by(i => ((nodes[i].time_left else 0s) <= 0s, urgency(nodes[i]))) {
    var circuit = goal
    for _ in nodes {
      if goal_of.has(circuit) { break }
      goal_of[circuit] = goal
      circuit = nodes[circuit].needs else break
    }
  }

  goal_of
}

// Picks circuits to pause, so that all of `kept` can end up on. Like `wiring.room_needed`, it works
// back from the one that starts last, and only takes one that's on when no other would fit.
fn choose_pauses(station: Station, kept: [Size], pausable: [Size]) -> List<Size>? {
  nodes = station.nodes
  var rest: List<Size> = kept, paused = List<Size>()
  may_pause = Set.of(pausable)
  for _ in kept {
    room = station.limit - wiring.total_running(nodes, rest)
    ends = wiring.unneeded(nodes, rest)
    waiting =
      copy (ends.filter(i => not nodes[i].is_on).min_by(i => nodes[i].extra_surge()) else break)
    shortfall = nodes[waiting].extra_surge() - room
    if shortfall <= 0 {
      rest.retain(i => i != waiting)
      continue
    }

    // The fewer are paused, the shorter the break.
    choices = ends.filter(i => may_pause.has(i) and nodes[i].extra_surge() <= room)
    next = copy try choices.max_by(i => (min(nodes[i].running, shortfall), urgency(nodes[i])))
    paused.push(next)
    rest.retain(i => i != next)
  }

  paused
}

// Switches off all that isn't kept and then `paused`, and starts all that's kept and off.
fn steps_around(
  station: Station,
  paused: [Size],
  goal_of: Map<Size, Size>,
  goal: Size,
) -> List<Step> {
  spared = station.positions(it => it.is_on).filter(i => not goal_of.has(i))
  starting = goal_of.keys().filter(i => not station.nodes[i].is_on or paused.has(i))
  spare = station.spare() + wiring.total_running(station.nodes, spared + paused)
  offs = stop_order(station, spared) + stop_order(station, paused)
  ons = wiring.start_order(station.nodes, starting, spare)
  offs.map(circuit => Step {
    circuit,
    to_on: false,
    goal,
    is_break: true,
    is_paused: paused.has(circuit),
  })
    + ons.map(circuit => Step {
      circuit,
      goal: goal_of[circuit],
      is_break: true,
      is_paused: paused.has(circuit),
    })
}

// The one that can best be spared goes first, but never before one that needs it.
fn stop_order(station: Station, group: [Size]) -> List<Size> {
  wiring.stop_order(station.nodes, group.sorted_by(i => priority(station.nodes[i])))
}

// Leaves on each circuit that the other steps have room for, from the most urgent on. One that's
// left on needs no room to start again, which may spare another.
pub fn without_needless_offs(station: Station, all: [Step]) -> List<Step> {
  var needed: List<Step> = all
  loop {
    decreases needed.size

    size = needed.size
    for extra in needed.filter(step => not step.to_on).reversed() {
      fewer = needed.filter(step => step.circuit != extra.circuit)
      if station.can_take(fewer) { needed = fewer }
    }

    if needed.size >= size { return needed }
  }
}

// ## Judging the steps

// Finds a heater that these steps pause, and whose building would have under `least` at its turn.
// Returns it with how long it would have been off.
pub fn first_to_run_short(station: Station, steps: [Step], least: Duration) -> (Size, Duration)? {
  nodes = station.nodes
  var off_since: List<Int?> = nodes.map(node => if node.is_on { none } else { some(0) })
  for turn, step in steps {
    node = nodes[step.circuit]
    if step.to_on and step.is_paused and node.time_left is not none {
      // Another of its building's heaters may run out sooner.
      for i, other in nodes {
        is_same =
          i == step.circuit or (other.building is not none and other.building == node.building)
        if is_same and off_since[i] is some(since) and station.left_at(i, turn - since) < least {
          paused_at = off_since[step.circuit] else panic("it's off before it's switched on")
          return (step.circuit, station.surge_time * (turn - paused_at))
        }
      }
    }

    off_since[step.circuit] = if step.to_on { none } else { turn }
  }

  none
}

// Whether `other` would start a heater in time, which these steps would put off until it had less
// than the reserve.
fn endangers(station: Station, steps: [Step], other: [Step]) -> Bool {
  for turn, step in other {
    heater = step.circuit
    if station.nodes[heater].is_on or station.nodes[heater].time_left is none { continue }
    later = turn_of(steps, heater) else steps.size
    if later > turn
        and station.left_at(heater, turn) > 0s
        and station.left_at(heater, later) < reserve {
      return true
    }
  }

  false
}
