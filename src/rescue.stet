// The plan's last stage, which puts an offered heater ahead of the usual plan if that saves a
// building at no cost to another. Each step is reckoned to take the whole surge time.
import ../share/risk { risk_window }
import ./breaks
import ./ranking { urgency }
import ./station { Station }
import ./step { Step, turn_of }
import ./wiring { Node }

pub fn with_heaters_first(station: Station, take usual: List<Step>) -> List<Step> {
  var budget = Budget {}
  search(station, usual, edit budget)
}

// ## The rule

// The heaters that can start now, and haven't run out. The most urgent is first.
fn offered(station: Station) -> List<Size> {
  spare = station.spare()
  found = station.positions(node => {
    is_ready = not node.is_on and (node.needs.map(first => station.nodes[first].is_on) else true)
    is_ready and node.surge <= spare and (node.time_left else 0s) > 0s
  })

  found.sorted_by(i => urgency(station.nodes[i]))
}

fn needs_to_go_first(station: Station, heater: Size, usual: [Step]) -> Bool {
  building_runs_out(station, heater, usual) or is_left_out_needlessly(station, heater, usual)
}

// `instead` is the whole plan that would begin with this heater.
fn may_go_first(station: Station, heater: Size, instead: [Step], usual: [Step]) -> Bool {
  Comparison(station, heater, instead, usual).failed_circuits().is_empty()
    and not goes_straight_off(station, heater)
}

// Whether any heater of its building runs out before its turn, or before the end if it has none.
fn building_runs_out(station: Station, heater: Size, steps: [Step]) -> Bool {
  building = station.nodes[heater].building
  for i, other in station.nodes {
    if other.is_on or other.building != building or other.time_left is none { continue }
    if station.left_at(i, turn_of(steps, i) else steps.size) <= 0s { return true }
  }

  false
}

// Whether it has no turn, though its building is at risk and every step could be taken after it.
fn is_left_out_needlessly(station: Station, heater: Size, steps: [Step]) -> Bool {
  turn_of(steps, heater) is none
    and station.left_at(heater, 0) <= risk_window
    and station.can_take([start_of(heater)] + steps)
}

// The next step is shown at once, before its building has had any heat. If that were to switch it
// off, a quick crew would go back and forth.
fn goes_straight_off(station: Station, heater: Size) -> Bool {
  breaks.steps(station.after([start_of(heater)])).first()?.circuit == heater
}

fn start_of(heater: Size) -> Step { Step { circuit: heater, goal: heater } }

// ## What it would cost

// How each circuit fares with `heater` put first, and in the usual plan, over the same time.
type Comparison { heater: Size, instead: List<Fate>, usual: List<Fate> }

fn Comparison.new(station: Station, heater: Size, instead: [Step], usual: [Step]) -> Comparison {
  turns = max(instead.size, usual.size)
  Comparison {
    heater,
    instead: fates(station, instead, turns),
    usual: fates(station, usual, turns),
  }
}

fn Comparison.failed_circuits(self) -> List<Size> { @losing_their_place() + @running_out() }

// The heater itself is owed a place, as is each heater or vital circuit that the usual plan ends
// with on.
fn Comparison.losing_their_place(self) -> List<Size> {
  var found = List<Size>()
  for i, usual in @usual {
    is_owed_a_place = i == @heater or (usual.node.is_on and is_heater_or_vital(usual.node))
    if is_owed_a_place and not @instead[i].node.is_on { found.push(i) }
  }

  found
}

// This leaves out any other building that the usual plan would lose too.
fn Comparison.running_out(self) -> List<Size> {
  var lost_anyway = Set<Text?>(), found = List<Size>()
  for fate in @usual {
    if fate.runs_out and fate.node.building != @usual[@heater].node.building {
      _ = lost_anyway.add(fate.node.building)
    }
  }

  for i, fate in @instead {
    if fate.runs_out and not lost_anyway.has(fate.node.building) { found.push(i) }
  }

  found
}

fn is_heater_or_vital(node: Node) -> Bool { node.is_vital or node.time_left is not none }

// A plan doesn't say that a circuit which goes off for a surge may then fit again. The next plan
// does, so this adds that one if it only switches on. Such a circuit hasn't lost its place.
fn with_later_restarts(station: Station, steps: [Step]) -> List<Step> {
  nodes = station.nodes
  is_any_left_off =
    steps.any(it => is_heater_or_vital(nodes[it.circuit]) and turn_of(steps, it.circuit) is none)
  if not is_any_left_off { return steps }

  next = breaks.steps(after_time_for(station, steps))
  only_starts = next.all(step => step.to_on and not nodes[step.circuit].is_given_up)
  if only_starts { steps + next } else { steps }
}

// ## Running the clocks

// A circuit as it is at `turn`, and whether it has run out while it was off.
data Fate { node: Node, turn: Int = 0, runs_out: Bool = false }

fn fates(station: Station, steps: [Step], turns: Int) -> List<Fate> {
  var all = station.nodes.map(node => Fate { node })
  for turn, step in steps {
    all[step.circuit].wait_for(turn, station.surge_time)
    all[step.circuit].node.is_on = step.to_on
  }

  for edit fate in all { fate.wait_for(turns, station.surge_time) }

  all
}

fn Fate.wait_for(edit self, turn: Int, surge_time: Duration) {
  @node.wait(surge_time * (turn - @turn))
  @turn = turn
  if not @node.is_on and @node.time_left is some(left) and left <= 0s { @runs_out = true }
}

// The station once these steps have been taken, and its buildings have warmed or cooled meanwhile.
fn after_time_for(station: Station, steps: [Step]) -> Station {
  Station { ..station, nodes: fates(station, steps, steps.size).map(fate => fate.node) }
}

// ## The search, and its budget

// Tries each heater that needs to go first. It's judged by all that the guide would advise after
// it, which may be to put another first, so the search goes on from there.
fn search(station: Station, take usual: List<Step>, edit budget: Budget) -> List<Step> {
  decreases most_effort - budget.spent
  claim budget.spent >= old budget.spent

  var best = usual
  for heater in offered(station) {
    invariant budget.spent >= old budget.spent

    if not needs_to_go_first(station, heater, best) { continue }
    if not budget.pay_for_try(station) { break }
    later = after_time_for(station, [start_of(heater)])
    rest = breaks.steps(later)
    if budget.is_tight() and looks_hopeless(station, heater, later, rest, best) { continue }

    // allow(deep-input): each level starts a circuit and spends effort, so there are at most 100.
    instead = with_later_restarts(station, [start_of(heater)] + search(later, rest, edit budget))
    if may_go_first(station, heater, instead, best) { best = instead }
  }

  best
}

// Judges a try as it stands, before the search goes on from it. Going on only puts first a heater
// that's offered `later`, so it seldom helps any other circuit that the try fails.
fn looks_hopeless(
  station: Station,
  heater: Size,
  later: Station,
  rest: [Step],
  usual: [Step],
) -> Bool {
  could_go_next = offered(later)
  as_it_stands = with_later_restarts(station, [start_of(heater)] + rest)
  Comparison(station, heater, as_it_stands, usual)
    .failed_circuits()
    .any(i => not could_go_next.has(i))
}

// Each try takes another plan, and everyone's board waits for them all. So a try costs as much
// effort as there are circuits, and only the first few are followed up if they look hopeless.
const most_effort = 10_000
const thorough_effort = 500

type Effort = Int where 0 <= it <= most_effort
type Budget { spent: Effort = 0 }

// Returns false if there isn't enough left.
fn Budget.pay_for_try(edit self, station: Station) -> Bool {
  // The search is proved to end from this.
  claim if result { @spent > old @spent } else { @spent == old @spent }

  @spent = Effort.of(@spent + max(1, station.nodes.size)) else return false
  true
}

fn Budget.is_tight(self) -> Bool { @spent > thorough_effort }
