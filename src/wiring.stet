// The circuits as the planner sees them, and the order in which a group of them can be started. A
// circuit is known here by its position in the list.

// A circuit that starts `sooner` comes before every one that starts `later`.
pub type Timing = any_time | sooner | later

// `time_left` is how long its building would last with this circuit off, if it heats one. The
// heaters of one building have the same `building`.
pub data Node {
  needs: Size?,
  running: Int,
  surge: Int,
  time_left: Duration?,
  is_on: Bool,
  building: Text? = none,
  is_vital: Bool = false,  // If it is, so is its prerequisite.
  is_given_up: Bool = false,  // If its building is, it has no `time_left`.
  starts: Timing = :any_time,
}

pub fn Node.extra_surge(self) -> Int { @surge - @running }

pub fn total_running(nodes: [Node], group: [Size]) -> Int { group.sum(i => nodes[i].running) }

pub fn load(nodes: [Node]) -> Int { nodes.sum(node => if node.is_on { node.running } else { 0 }) }

// The station as it would be with every ordinary circuit switched off.
pub fn without_ordinary(nodes: [Node]) -> List<Node> {
  nodes.map(node => Node { ..node, is_on: node.is_on and node.is_vital })
}

// The members of `group` that no other member needs.
pub fn unneeded(nodes: [Node], group: [Size]) -> List<Size> {
  var is_needed = List.filled(nodes.size, false)
  for i in group {
    if nodes[i].needs is some(prerequisite) { is_needed[prerequisite] = true }
  }

  group.filter(i => not is_needed[i])
}

fn may_start_last(nodes: [Node], group: [Size]) -> List<Size> {
  var ends = unneeded(nodes, group)
  if group.any(i => nodes[i].starts is :later) { ends.retain(i => nodes[i].starts is not :sooner) }
  ends
}

// Both of these work back from the circuit that starts last, whose surge comes on top of all the
// others' running loads. Setting a circuit aside only makes it easier for the rest, so neither ever
// has to undo a choice. (This is Lawler's rule for scheduling.)

// The fewest spare watts with which the whole group can be started, in the best order.
pub fn room_needed(nodes: [Node], group: [Size]) -> Int {
  var rest: List<Size> = group, needed = 0
  while may_start_last(nodes, rest).min_by(i => nodes[i].extra_surge()) is some(last) {
    needed = max(needed, total_running(nodes, rest) + nodes[last].extra_surge())
    rest.retain(i => i != last)
  }

  needed
}

// Keeps the group in its order, except where a surge only fits if it comes sooner. `spare` has to
// be at least `room_needed`.
pub fn start_order(nodes: [Node], group: [Size], spare: Int) -> List<Size> {
  var rest: List<Size> = group, order = List<Size>()
  while not rest.is_empty() {
    room = spare - total_running(nodes, rest)
    last = copy (may_start_last(nodes, rest).last_where(i => nodes[i].extra_surge() <= room)
      else panic("the group needs more room"))
    order.push(last)
    rest.retain(i => i != last)
  }

  order.reversed()
}

// Switches the group off from its end, but never a circuit before one that needs it.
pub fn stop_order(nodes: [Node], group: [Size]) -> List<Size> {
  start_order(nodes, group, Int.max_value()).reversed()
}
