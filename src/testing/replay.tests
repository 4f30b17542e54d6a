// The tests' own way to take a plan's steps, and to search for others. It restates the rules on
// purpose, so don't merge it with the planner's.
import ../break_under_way
import ../station { Station }
import ../step { Step }
import ../wiring { Node }

pub fn load_of(nodes: [Node]) -> Int {
  nodes.sum(it => if it.is_on { it.running } else { 0 })
}

// The brief's rule for offering a circuit.
pub fn can_start(nodes: [Node], i: Size, limit: Int) -> Bool {
  has_prerequisite = nodes[i].needs.map(earlier => nodes[earlier].is_on) else true
  not nodes[i].is_on and has_prerequisite and load_of(nodes) + nodes[i].surge <= limit
}

// Tries every order.
pub fn can_start_all(nodes: [Node], group: [Size], limit: Int) -> Bool {
  waiting = group.filter(i => not nodes[i].is_on)
  for i in waiting.filter(i => can_start(nodes, i, limit)) {
    var after: List<Node> = copy nodes
    after[i].is_on = true
    if can_start_all(after, waiting, limit) { return true }
  }

  waiting.is_empty()
}

pub fn with_prerequisites(nodes: [Node], i: Size) -> List<Size> {
  if nodes[i].needs is some(earlier) { with_prerequisites(nodes, earlier) + [i] } else { [i] }
}

// Takes a step, and fails the test if the server would refuse it.
pub fn follow(edit nodes: List<Node>, step: Step, limit: Int) {
  if step.to_on {
    expect can_start(nodes, step.circuit, limit)
  } else {
    expect nodes[step.circuit].is_on and not nodes.any(it => it.is_on and it.needs == step.circuit)
  }

  nodes[step.circuit].is_on = step.to_on
}

pub fn without_ordinary(nodes: [Node]) -> List<Node> {
  nodes.map(it => Node { ..it, is_on: it.is_on and it.is_vital })
}

// Takes all of the steps, and searches every order for a way round each vital switch-off.
fn check_steps(station: Station, steps: [Step]) {
  var nodes = copy station.nodes
  for turn, step in steps {
    if not step.to_on and step.goal is some(goal) {
      expect steps[turn..].any(it => it.to_on and it.circuit == goal)
    }

    if step.to_on and nodes[step.circuit].is_given_up {
      expect steps[turn..].any(it => it.to_on and nodes[it.circuit].needs == step.circuit)
    }

    if step.is_unwanted {
      expect not steps[turn..].any(it => it.to_on and it.circuit == step.circuit)
    }

    if not step.to_on and nodes[step.circuit].is_vital {
      if step.goal is some(goal) {
        wanted = steps[turn..].filter(it => it.to_on and nodes[it.circuit].is_vital)
        expect nodes[goal].is_vital
        expect not can_start_all(
          without_ordinary(nodes),
          wanted.map(it => it.circuit),
          station.limit,
        )
      } else {
        expect load_of(without_ordinary(nodes)) > station.limit
      }
    }

    follow(edit nodes, step, station.limit)
  }

  expect load_of(nodes) <= station.limit
  for i, node in nodes {
    if not node.is_on or not node.is_given_up { continue }
    expect nodes.any(it => it.is_on and it.needs == i)
  }
}

// Takes the first step of each plan until there's none, and returns the circuits as that leaves
// them.
pub fn settled(start: Station, rest_of_break: [Step] = []) -> List<Node> {
  var station = copy start, begun: List<Step> = rest_of_break, taken = 0
  loop {
    steps = break_under_way.advise(station, begun).steps
    check_steps(station, steps)
    step = steps.first() else return station.nodes
    follow(edit station.nodes, step, start.limit)
    begun = steps[1..].filter(it => it.is_break)
    taken += 1
    expect taken <= start.nodes.size * 4
  }
}
