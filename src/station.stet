// The station as the planner sees it, and what the generator's rules allow there.
import ./step { Step }
import ./wiring { Node }

pub data Station { nodes: List<Node>, limit: Int, surge_time: Duration }

// This goes by running loads, and is negative in an overload.
pub fn Station.spare(self) -> Int { @limit - wiring.load(@nodes) }

pub fn Station.positions(self, is_wanted: fn(Node) -> Bool) -> List<Size> {
  var found = List<Size>()
  for i, node in @nodes {
    if is_wanted(node) { found.push(i) }
  }

  found
}

// How long a heater's building would have left, with it off for this many steps. Each is reckoned
// to take the whole surge time.
pub fn Station.left_at(self, heater: Size, turns: Int) -> Duration {
  (@nodes[heater].time_left else panic("a heater has a building")) - @surge_time * turns
}

// The station as these steps would leave it, if they took no time.
pub fn Station.after(self, steps: [Step]) -> Station {
  var later = copy self
  for step in steps { later.nodes[step.circuit].is_on = step.to_on }

  later
}

// The station as it would be with every ordinary circuit switched off.
pub fn Station.without_ordinary(self) -> Station {
  nodes = @nodes.map(node => Node { ..node, is_on: node.is_on and node.is_vital })
  Station { nodes, limit: @limit, surge_time: @surge_time }
}

// Whether the generator's rules allow each step when its turn comes.
pub fn Station.can_take(self, steps: [Step]) -> Bool {
  var is_on = @nodes.map(node => node.is_on), load = wiring.load(@nodes)
  var dependents = List.filled(@nodes.size, 0)
  for node in @nodes {
    if node.is_on and node.needs is some(first) { dependents[first] += 1 }
  }

  for step in steps {
    node = @nodes[step.circuit]
    is_allowed = if step.to_on {
      load + node.surge <= @limit and (node.needs.map(first => is_on[first]) else true)
    } else {
      dependents[step.circuit] == 0
    }

    if not is_allowed or is_on[step.circuit] == step.to_on { return false }
    is_on[step.circuit] = step.to_on
    change = if step.to_on { 1 } else { -1 }
    load += change * node.running
    if node.needs is some(first) { dependents[first] += change }
  }

  true
}

// The goal of the first of these switch-ons that wouldn't fit, if just `freed` watts went off.
pub fn Station.first_without_room(self, starts: [Step], freed: Int = 0) -> Size? {
  var spare = @spare() + freed
  for step in starts {
    if @nodes[step.circuit].surge > spare { return step.goal }
    spare -= @nodes[step.circuit].running
  }

  none
}
