// Works out what to switch next. A plan is only advice: the board offers its first step if the
// generator's rules allow that, and plans again after every change.
//
// It takes the circuits in the order that their buildings will freeze, and then those that heat
// nothing. Each gets a place, with its prerequisites, if some order of starting has room for it and
// for all that are more urgent.
import ./wiring { Node }

// A building with this long left isn't kept waiting while a less urgent circuit's surge passes.
const cannot_wait = 15m

// `goal` is the circuit that the step is for, which may be itself. `is_early` says that it comes
// before a more urgent one, since its surge wouldn't fit later.
pub data Step { circuit: Size, goal: Size, is_early: Bool = false }

pub fn steps(nodes: [Node], limit: Int) -> List<Step> {
  var plan = Plan { nodes, limit }
  goals = plan.positions(is_on: false).sorted_by(i => urgency(nodes[i]))
  pressing = goals.count(i => nodes[i].time_left is some(left) and left <= cannot_wait)
  plan.restore(goals[..pressing])
  plan.restore(goals[pressing..])
  plan.steps
}

// The most urgent sorts first.
fn urgency(node: Node) -> (Bool, Duration) { (node.time_left is none, node.time_left else 0s) }

// `nodes` are as they'll be after `steps`.
type Plan { nodes: List<Node>, limit: Int, steps: List<Step> = [] }

fn Plan.positions(self, is_on: Bool) -> List<Size> {
  var found = List<Size>()
  for i, node in @nodes {
    if node.is_on == is_on { found.push(i) }
  }

  found
}

fn Plan.spare(self) -> Int {
  @limit - wiring.total_running(@nodes, @positions(is_on: true))
}

fn Plan.restore(edit self, goals: [Size]) {
  var chosen = List<Size>(), goal_of = Map<Size, Size>()
  for goal in goals {
    added = @chain_to(goal).filter(i => not goal_of.has(i))
    group = chosen + added
    if wiring.room_needed(@nodes, group) > @spare() { continue }
    for i in added { goal_of[i] = goal }
    chosen = group
  }

  order = wiring.start_order(@nodes, chosen, @spare())
  for circuit in order {
    is_early = chosen.first_where(i => not @nodes[i].is_on) != circuit
    @steps.push(Step { circuit, goal: goal_of[circuit], is_early })
    @nodes[circuit].is_on = true
  }
}

// The circuits that have to be switched on for `goal` to be, ending with itself.
fn Plan.chain_to(self, goal: Size) -> List<Size> {
  var chain = List<Size>(), next: Size? = goal
  while next is some(i) and not @nodes[i].is_on {
    chain.push(i)
    next = @nodes[i].needs
  }

  chain.reversed()
}
