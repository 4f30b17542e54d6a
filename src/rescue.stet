// Puts an offered heater ahead of the usual plan, if that saves a building at no cost to another.
// Each step is reckoned to take the whole surge time.
import ../share/risk { risk_window }
import ./plan { can_take }
import ./ranking { urgency }
import ./step { Step, turn_of }
import ./wiring { Node }

// Each heater that's tried takes another plan, and everyone's board waits for them all. A try costs
// as much effort as there are circuits, and the first few are the most thorough.
const most_effort = 10_000
const thorough_effort = 500

type Effort = Int where 0 <= it <= most_effort

pub fn steps(nodes: [Node], limit: Int, surge_time: Duration) -> List<Step> {
  station = Station { nodes, limit, surge_time }
  var spent: Effort = 0
  station.improve(station.usual_steps(), edit spent)
}

type Station { nodes: List<Node>, limit: Int, surge_time: Duration }

fn Station.usual_steps(self) -> List<Step> { plan.usual_steps(@nodes, @limit, @surge_time) }

// A heater is judged by all that the guide would advise after it, which may be to start another.
fn Station.improve(self, take usual: List<Step>, edit spent: Effort) -> List<Step> {
  decreases most_effort - spent
  claim spent >= old spent

  var best = usual
  for heater in @offered() {
    invariant spent >= old spent

    if not @is_neglected(heater, best) { continue }
    spent = Effort.of(spent + max(1, @nodes.size)) else break
    first = Step { circuit: heater, goal: heater }
    after = @after([first])
    rest = after.usual_steps()

    // A failure is seldom put right, unless it's of a heater that could start next.
    if spent > thorough_effort {
      next = after.offered()
      if not @failures(heater, @with_returns([first] + rest), best).all(i => next.has(i)) {
        continue
      }
    }

    // allow(deep-input): each level starts a circuit and spends effort, so there are at most 100.
    instead = @with_returns([first] + after.improve(rest, edit spent))
    if @failures(heater, instead, best).is_empty() and not @goes_straight_off(heater) {
      best = instead
    }
  }

  best
}

// The heaters that can start now, and haven't run out. The most urgent is first.
fn Station.offered(self) -> List<Size> {
  spare = @limit - wiring.load(@nodes)
  var found = List<Size>()
  for i, node in @nodes {
    is_ready = not node.is_on and (node.needs.map(first => @nodes[first].is_on) else true)
    if is_ready and node.surge <= spare and (node.time_left else 0s) > 0s { found.push(i) }
  }

  found.sorted_by(i => urgency(@nodes[i]))
}

// Whether its building would run out before its turn. One that has no turn also counts if it's at
// risk, and the steps could all be taken after it.
fn Station.is_neglected(self, heater: Size, all: [Step]) -> Bool {
  node = @nodes[heater]
  for i, other in @nodes {
    if other.is_on or other.building != node.building { continue }
    if other.time_left is some(left) and left <= @surge_time * (turn_of(all, i) else all.size) {
      return true
    }
  }

  turn_of(all, heater) is none
    and (node.time_left else panic("a heater has a building")) <= risk_window
    and can_take([Step { circuit: heater, goal: heater }] + all, @nodes, @limit)
}

// The next step is shown at once, before its building has had any heat. If that were to switch it
// off, a quick crew would go back and forth.
fn Station.goes_straight_off(self, heater: Size) -> Bool {
  var started = copy self
  started.nodes[heater].is_on = true
  started.usual_steps().first()?.circuit == heater
}

fn Station.after(self, all: [Step]) -> Station {
  Station { ..self, nodes: @fates(all, all.size).map(fate => fate.node) }
}

// A plan doesn't say that a circuit which goes off for a surge may then fit again. The next one
// does, and such a circuit hasn't lost its place.
fn Station.with_returns(self, all: [Step]) -> List<Step> {
  is_any_left_off =
    all.any(it => is_wanted(@nodes[it.circuit]) and turn_of(all, it.circuit) is none)
  if not is_any_left_off { return all }
  next = @after(all).usual_steps()
  if next.all(step => step.to_on and not @nodes[step.circuit].is_given_up) {
    all + next
  } else {
    all
  }
}

fn is_wanted(node: Node) -> Bool { node.is_vital or node.time_left is not none }

// The circuits that `instead` fails. Those are the heaters and vital circuits that lose their
// place, and the heaters that run out where `usual` kept their building from freezing. It has to do
// right by `heater` and its building in any case.
fn Station.failures(self, heater: Size, instead: [Step], usual: [Step]) -> List<Size> {
  turns = max(instead.size, usual.size)
  (fates, usual_fates) = (@fates(instead, turns), @fates(usual, turns))
  var lost = Set<Text?>(), found = List<Size>()
  for fate in usual_fates {
    if fate.runs_out and fate.node.building != @nodes[heater].building {
      _ = lost.add(fate.node.building)
    }
  }

  for i, node in @nodes {
    is_kept = usual_fates[i].node.is_on and is_wanted(node)
    loses_place = (is_kept or i == heater) and not fates[i].node.is_on
    if loses_place or (fates[i].runs_out and not lost.has(node.building)) { found.push(i) }
  }

  found
}

// A circuit as it is at `turn`, and whether it has run out while it was off.
data Fate { node: Node, turn: Int = 0, runs_out: Bool = false }

fn Station.fates(self, all: [Step], turns: Int) -> List<Fate> {
  var fates = @nodes.map(node => Fate { node })
  for turn, step in all {
    fates[step.circuit].wait_for(turn, @surge_time)
    fates[step.circuit].node.is_on = step.to_on
  }

  for edit fate in fates { fate.wait_for(turns, @surge_time) }

  fates
}

fn Fate.wait_for(edit self, turn: Int, surge_time: Duration) {
  @node.wait(surge_time * (turn - @turn))
  @turn = turn
  if not @node.is_on and @node.time_left is some(left) and left <= 0s { @runs_out = true }
}
