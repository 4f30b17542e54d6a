// Puts an offered heater ahead of the usual plan, if that saves a building at no cost to another.
// Each step is reckoned to take the whole surge time.
import ../share/risk { risk_window }
import ./breaks
import ./ranking { urgency }
import ./station { Station }
import ./step { Step, turn_of }
import ./wiring { Node }

// Each heater that's tried takes another plan, and everyone's board waits for them all. A try costs
// as much effort as there are circuits, and the first few are the most thorough.
const most_effort = 10_000
const thorough_effort = 500

type Effort = Int where 0 <= it <= most_effort

pub fn with_heaters_first(station: Station, take usual: List<Step>) -> List<Step> {
  var spent: Effort = 0
  improve(station, usual, edit spent)
}

// A heater is judged by all that the guide would advise after it, which may be to start another.
fn improve(station: Station, take usual: List<Step>, edit spent: Effort) -> List<Step> {
  decreases most_effort - spent
  claim spent >= old spent

  var best = usual
  for heater in offered(station) {
    invariant spent >= old spent

    if not is_neglected(station, heater, best) { continue }
    spent = Effort.of(spent + max(1, station.nodes.size)) else break
    first = Step { circuit: heater, goal: heater }
    after = after_the_time_for(station, [first])
    rest = breaks.steps(after)

    // A failure is seldom put right, unless it's of a heater that could start next.
    if spent > thorough_effort {
      next = offered(after)
      if not failures(station, heater, with_returns(station, [first] + rest), best)
          .all(i => next.has(i)) {
        continue
      }
    }

    // allow(deep-input): each level starts a circuit and spends effort, so there are at most 100.
    instead = with_returns(station, [first] + improve(after, rest, edit spent))
    if failures(station, heater, instead, best).is_empty()
        and not goes_straight_off(station, heater) {
      best = instead
    }
  }

  best
}

// The heaters that can start now, and haven't run out. The most urgent is first.
fn offered(station: Station) -> List<Size> {
  spare = station.spare()
  var found = List<Size>()
  for i, node in station.nodes {
    is_ready = not node.is_on and (node.needs.map(first => station.nodes[first].is_on) else true)
    if is_ready and node.surge <= spare and (node.time_left else 0s) > 0s { found.push(i) }
  }

  found.sorted_by(i => urgency(station.nodes[i]))
}

// Whether its building would run out before its turn. One that has no turn also counts if it's at
// risk, and the steps could all be taken after it.
fn is_neglected(station: Station, heater: Size, all: [Step]) -> Bool {
  node = station.nodes[heater]
  for i, other in station.nodes {
    if other.is_on or other.building != node.building { continue }
    if other.time_left is some(left)
        and left <= station.surge_time * (turn_of(all, i) else all.size) {
      return true
    }
  }

  turn_of(all, heater) is none
    and (node.time_left else panic("a heater has a building")) <= risk_window
    and station.can_take([Step { circuit: heater, goal: heater }] + all)
}

// The next step is shown at once, before its building has had any heat. If that were to switch it
// off, a quick crew would go back and forth.
fn goes_straight_off(station: Station, heater: Size) -> Bool {
  started = station.after([Step { circuit: heater, goal: heater }])
  breaks.steps(started).first()?.circuit == heater
}

fn after_the_time_for(station: Station, all: [Step]) -> Station {
  Station { ..station, nodes: fates_of(station, all, all.size).map(fate => fate.node) }
}

// A plan doesn't say that a circuit which goes off for a surge may then fit again. The next one
// does, and such a circuit hasn't lost its place.
fn with_returns(station: Station, all: [Step]) -> List<Step> {
  is_any_left_off =
    all.any(it => is_wanted(station.nodes[it.circuit]) and turn_of(all, it.circuit) is none)
  if not is_any_left_off { return all }
  next = breaks.steps(after_the_time_for(station, all))
  if next.all(step => step.to_on and not station.nodes[step.circuit].is_given_up) {
    all + next
  } else {
    all
  }
}

fn is_wanted(node: Node) -> Bool { node.is_vital or node.time_left is not none }

// The circuits that `instead` fails. Those are the heaters and vital circuits that lose their
// place, and the heaters that run out where `usual` kept their building from freezing. It has to do
// right by `heater` and its building in any case.
fn failures(station: Station, heater: Size, instead: [Step], usual: [Step]) -> List<Size> {
  turns = max(instead.size, usual.size)
  (fates, usual_fates) = (fates_of(station, instead, turns), fates_of(station, usual, turns))
  var lost = Set<Text?>(), found = List<Size>()
  for fate in usual_fates {
    if fate.runs_out and fate.node.building != station.nodes[heater].building {
      _ = lost.add(fate.node.building)
    }
  }

  for i, node in station.nodes {
    is_kept = usual_fates[i].node.is_on and is_wanted(node)
    loses_place = (is_kept or i == heater) and not fates[i].node.is_on
    if loses_place or (fates[i].runs_out and not lost.has(node.building)) { found.push(i) }
  }

  found
}

// A circuit as it is at `turn`, and whether it has run out while it was off.
data Fate { node: Node, turn: Int = 0, runs_out: Bool = false }

fn fates_of(station: Station, all: [Step], turns: Int) -> List<Fate> {
  var fates = station.nodes.map(node => Fate { node })
  for turn, step in all {
    fates[step.circuit].wait_for(turn, station.surge_time)
    fates[step.circuit].node.is_on = step.to_on
  }

  for edit fate in fates { fate.wait_for(turns, station.surge_time) }

  fates
}

fn Fate.wait_for(edit self, turn: Int, surge_time: Duration) {
  @node.wait(surge_time * (turn - @turn))
  @turn = turn
  if not @node.is_on and @node.time_left is some(left) and left <= 0s { @runs_out = true }
}
