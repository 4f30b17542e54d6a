// The circuits as the planner sees them, and the order in which a group of them can be started. A
// circuit is known here by its position in the list.

// A circuit that starts `sooner` comes before every one that starts `later`.
pub type Timing = any_time | sooner | later

// `time_left` is how long its building would last with this circuit off, if it heats one. The
// heaters of one building have the same `building`.
pub data Node {
  needs: Size?,
  running: Int,
  surge: Int,
  time_left: Duration?,
  is_on: Bool,
  building: Text? = none,
  endurance: Duration? = none,  // the most `time_left` that heat can give it
  is_vital: Bool = false,       // If it is, so is its prerequisite.
  is_given_up: Bool = false,    // If its building is, it has no `time_left`.
  starts: Timing = :any_time,
}

pub fn Node.extra_surge(self) -> Int { @surge - @running }

// Lets its building warm up or cool down for this long.
pub fn Node.wait(edit self, time: Duration) {
  left = @time_left else return
  @time_left = if @is_on { min(left + time, @endurance else left) } else { left - time }
}

pub fn total_running(nodes: [Node], group: [Size]) -> Int { group.sum(i => nodes[i].running) }

pub fn load(nodes: [Node]) -> Int {
  nodes.sum(node => if node.is_on { node.running } else { 0 })
}

// The members of `group` that no other member needs.
pub fn unneeded(nodes: [Node], group: [Size]) -> List<Size> {
  var is_needed = List.filled(nodes.size, false)
  for i in group {
    if nodes[i].needs is some(prerequisite) { is_needed[prerequisite] = true }
  }

  group.filter(i => not is_needed[i])
}

// A group that's taken apart from its end, so a member only leaves once no other has to follow it.
pub type Group {
  nodes: [Node],
  members: List<Size>,
  dependents: List<Int>,  // how many members need each circuit
  later: Int,             // how many members start later
  pub readonly running: Int,
}

// Nor does one leave if it's needed by a circuit that's `beside` the group.
pub fn Group.new(nodes: [Node], take members: List<Size>, beside: [Size] = []) -> Group {
  var dependents = List.filled(nodes.size, 0)
  for i in members[..] + beside {
    if nodes[i].needs is some(first) { dependents[first] += 1 }
  }

  (later, running) = (members.count(i => nodes[i].starts is :later), total_running(nodes, members))
  Group { nodes, members, dependents, later, running }
}

// Removes the last member that can leave and that `is_fit` accepts.
pub fn Group.remove_last(edit self, is_fit: fn(Node) -> Bool) -> Size? {
  at = try @members.find_last_where(i => {
    @dependents[i] == 0 and (@later == 0 or @nodes[i].starts is not :sooner) and is_fit(@nodes[i])
  })

  last = @members.remove(at)
  if @nodes[last].needs is some(first) { @dependents[first] -= 1 }
  if @nodes[last].starts is :later { @later -= 1 }
  @running -= @nodes[last].running
  last
}

// Both of these work back from the circuit that starts last, whose surge comes on top of all the
// others' running loads. Setting a circuit aside only makes it easier for the rest, so neither ever
// has to undo a choice. (This is Lawler's rule for scheduling.)

// The fewest spare watts with which the whole group can be started, in the best order.
pub fn room_needed(nodes: [Node], group: [Size]) -> Int {
  var rest = Group(nodes, group.sorted_by(i => -nodes[i].extra_surge())), needed = 0
  for _ in group {
    last = rest.remove_last(_ => true) else panic("no circuit needs itself")
    needed = max(needed, rest.running + nodes[last].surge)
  }

  needed
}

// Keeps the group in its order, except where a surge only fits if it comes sooner. `spare` has to
// be at least `room_needed`.
pub fn start_order(nodes: [Node], group: [Size], spare: Int) -> List<Size> {
  var rest = Group(nodes, group), order = List<Size>()
  for _ in group {
    room = spare - rest.running
    last = rest.remove_last(node => node.extra_surge() <= room)
    order.push(last else panic("the group needs more room"))
  }

  order.reversed()
}

// Switches the group off from its end, but never a circuit before one that needs it.
pub fn stop_order(nodes: [Node], group: [Size]) -> List<Size> {
  start_order(nodes, group, Int.max_value()).reversed()
}
