import ./testing/boards { in_words }
import ./testing/replay { can_start_all, follow, load_of, with_prerequisites }
import ./wiring { Node }

fn steps_for(nodes: [Node], limit: Int) -> List<Step> {
  steps(Station { nodes, limit, surge_time: 30s })
}

fn node(running: Int, surge: Int, left: Duration? = none, needs: Size? = none) -> Node {
  Node { needs, running, surge, time_left: left, is_on: false }
}

fn order(nodes: [Node], limit: Int) -> List<Size> {
  steps_for(nodes, limit).map(step => step.circuit)
}

test "the building that freezes first comes first, and circuits that heat nothing come last" {
  nodes = [node(1, 1), node(1, 1, left: 5h), node(1, 1, left: -1h), node(1, 1, left: 5h)]
  expect order(nodes, 10) == [2, 1, 3, 0]
  expect order([], 10).is_empty()
}

test "a prerequisite is as urgent as the building that it's for" {
  nodes = [node(1, 1, left: 2h), node(1, 1, left: 1h, needs: 2), node(1, 1)]
  expect steps_for(nodes, 10)
    == [Step { circuit: 2, goal: 1 }, Step { circuit: 1, goal: 1 }, Step { circuit: 0, goal: 0 }]
}

test "a heater that can't fit doesn't hold up the rest" {
  nodes = [node(6, 6, left: 3h), node(5, 5, left: 4h), node(4, 4, left: 5h), node(1, 1)]
  expect order(nodes, 10) == [0, 2]
}

test "a large surge goes early if that lets both buildings be heated" {
  nodes = [node(1, 1, left: 1h), node(3, 3, left: 2h), node(2, 9, left: 3h)]
  expect order(nodes, 13) == [0, 1, 2]
  expect order(nodes, 10) == [0, 2, 1]
  expect steps_for(nodes, 10).map(step => step.is_early) == [false, true, false]
}

test "but not if the building that it goes ahead of would run out meanwhile" {
  expect order([node(3, 3, left: each(16m, 15m, 31s, -1h)), node(2, 9, left: 3h)], 10) == [1, 0]
  expect order([node(3, 3, left: each(30s, 1s)), node(2, 9, left: 3h)], 10) == [0]
}

test "a surge that heats nothing doesn't go ahead of a building with 15 minutes or less" {
  expect order([node(3, 3, left: 16m), node(2, 9)], 10) == [1, 0]
  expect order([node(3, 3, left: each(15m, -1h)), node(2, 9)], 10) == [0]
}

// ## Switching off

fn running(watts: Int, left: Duration? = none, needs: Size? = none) -> Node {
  Node { ..node(watts, watts, left: left, needs: needs), is_on: true }
}

fn plan_for(nodes: [Node], limit: Int) -> Text { in_words(steps_for(nodes, limit), i => "{i}") }

test "an overload is ended by switching off the least urgent, and no more than it takes" {
  expect plan_for([running(4, left: 1h), running(4, left: 9h), running(1)], 8) == "off 2"
  expect plan_for([running(4, left: 1h), running(4, left: 9h), running(1)], 7) == "off 1"
  expect plan_for([running(4, left: 1h), running(4, left: 9h), running(1)], 4) == "off 2, off 1"
}

test "a circuit goes off before the one that it needs" {
  expect plan_for([running(5), running(1, left: 9h, needs: 0), running(2, left: 1h)], 3)
    == "off 1, off 0"
}

test "room is made for a building once it's at risk" {
  expect plan_for([running(8, left: 9h), node(5, 5, left: 121m)], 10) == ""
  expect plan_for([running(8, left: 9h), node(5, 5, left: 120m)], 10) == "off 0, on 1"
}

test "a building keeps its heat unless it would last an hour longer" {
  expect plan_for([running(8, left: 89m), node(5, 5, left: 30m)], 10) == ""
  expect plan_for([running(8, left: 90m), node(5, 5, left: 30m)], 10) == "off 0, on 1"
  expect plan_for([running(8, left: 59m), node(5, 5, left: -5h)], 10) == ""
}

test "making room spares the goal's prerequisite, and isn't begun if it can't succeed" {
  expect plan_for([running(4), running(3, left: 9h), node(5, 5, left: 1h, needs: 0)], 10)
    == "off 1, on 2"
  expect plan_for([running(4), running(3, left: 9h), node(7, 7, left: 1h, needs: 0)], 10) == ""
}

// ## Short breaks

test "a break pauses as few heaters as it can, and those with the most time" {
  fan = node(2, 8, left: 1h)
  expect plan_for([running(1, left: 50m), running(2, left: 20m), running(1, left: 50m), fan], 10)
    == "off 1, on 3, on 1"
  expect plan_for([running(2, left: 20m), running(2, left: 50m), fan], 10) == "off 1, on 2, on 1"
  expect plan_for([running(3, left: 3m), running(2, left: 50m), running(1, left: 9m), fan], 11)
    == "off 1, off 2, on 3, on 2, on 1"
}

test "there's no break for a building that isn't at risk, or that room can be made for" {
  expect plan_for([running(3, left: 45m), node(2, 9, left: 121m)], 10) == ""
  expect plan_for([running(3, left: 45m), running(3), node(2, 7, left: 1h)], 10) == "off 1, on 2"
}

test "what can be spared goes off before the break, and a paused heater's pump comes back first" {
  expect plan_for([running(2, left: 45m), running(2), node(2, 9, left: 1h)], 10)
    == "off 1, off 0, on 2, on 0, on 1"
  expect plan_for([running(2), running(2, left: 45m, needs: 0), node(2, 9, left: 1h)], 10)
    == "off 1, off 0, on 2, on 0, on 1"
}

test "a heater isn't paused if its own surge wouldn't fit afterward" {
  expect plan_for([Node { ..running(3, left: 45m), surge: 8 }, node(2, 9, left: 1h)], 10)
    == "off 0, on 1, on 0"
  expect plan_for([Node { ..running(3, left: 45m), surge: 9 }, node(2, 9, left: 1h)], 10) == ""
}

test "a heater isn't paused while another leaves its building under five minutes" {
  (stove, fan) = (Node { ..running(3, left: 45m), building: "hut" }, node(2, 9, left: 1h))
  floor = Node { ..node(11, 11, left: 6m), building: "hut" }
  expect plan_for([copy stove, copy fan, copy floor], 10) == "off 0, on 1, on 0"
  expect plan_for([stove, fan, Node { ..floor, time_left: 359s }], 10) == ""
}

test "one break takes in all the heaters that are waiting, unless one of them can't wait" {
  (trace, fan) = (running(2, left: 45m), node(1, 9, left: 1h))
  expect plan_for([copy trace, copy fan, node(1, 9, left: 90m)], 10) == "off 0, on 1, on 2, on 0"
  expect plan_for([copy trace, copy fan, node(2, 2, left: 9m)], 10) == "off 0, on 1, on 2, on 0"
  expect plan_for([trace, fan, node(2, 2, left: 4m)], 10) == "on 2"
}

// ## Vital circuits

fn vital(circuit: Node) -> Node { Node { ..circuit, is_vital: true } }

test "ordinary circuits go off for a vital one at once, the least urgent first" {
  (tank, lab, lights) = (running(3, left: 1m), running(3, left: 9h), running(3))
  expect plan_for([copy tank, copy lab, copy lights, vital(node(6, 6))], 10) == "off 2, off 1, on 3"
  expect plan_for([copy tank, copy lab, copy lights, vital(node(9, 9))], 10)
    == "off 2, off 1, off 0, on 3"
  expect plan_for([tank, lab, lights, vital(node(9, 11))], 10) == ""
}

test "a building that's nearly out of time starts first, provided that the vital circuits fit" {
  tank = node(3, 3, left: 20s)
  expect plan_for([copy tank, vital(node(2, 7))], 10) == "on 0, on 1"
  expect plan_for([copy tank, vital(node(2, 8))], 10) == "on 1, on 0"
  expect plan_for([tank, vital(node(8, 8))], 10) == "on 1"
}

test "a building that's nearly out of time doesn't wait while room is made for a vital radio" {
  nodes = [vital(node(1, 1, left: 9m)), node(1, 1, left: 20s), running(5), vital(node(6, 6))]
  expect plan_for(nodes, 10) == "on 1, on 0, off 2, on 3"
}

test "in an overload a vital circuit goes last, and only if all the ordinary ones wouldn't do" {
  nodes = [vital(running(4)), running(2, left: 1m), vital(running(3, left: 9h))]
  expect plan_for(nodes, 7) == "off 1"
  expect plan_for(nodes, 6) == "off 0"
  expect plan_for(nodes, 4) == "off 1, off 0"
}

test "a vital heater is only paused or swapped for another if the ordinary ones wouldn't do" {
  (trace, fan) = (vital(running(2, left: each(45m, 9h))), vital(node(2, 8, left: 1h)))
  expect plan_for([copy trace, running(2, left: 1m), copy fan], 10) == "off 1, on 2, on 1"
  expect plan_for([trace, running(2, left: 1m), fan], 9).starts_with("off 1, off 0, on 2")
}

test "a break for an ordinary building goes round the vital circuits, and leaves them room" {
  (trace, fan) = (running(3, left: 45m), node(2, 9, left: 1h))
  expect plan_for([copy trace, copy fan, vital(running(1))], 10) == "off 0, on 1, on 0"
  expect plan_for([copy trace, copy fan, vital(running(2))], 10) == ""
  expect plan_for([copy trace, copy fan, vital(node(5, 5))], 10) == "off 0, on 1, on 0, on 2"
  expect plan_for([trace, fan, vital(node(6, 6))], 10) == "on 2"
}

// ## Given-up buildings

fn given_up(heater: Node) -> Node { Node { ..heater, is_given_up: true } }

test "a given-up building's heater goes off, and its room goes to others" {
  expect plan_for([given_up(node(1, 1))], 10) == ""
  expect plan_for([given_up(running(1)), given_up(running(1, needs: 0))], 10) == "off 1, off 0"
  expect plan_for([given_up(running(6)), node(6, 6)], 10) == "off 0, on 1"
  expect plan_for([running(6), given_up(running(5))], 10) == "off 1"
}

test "but it's started, or left on, for a circuit that needs it and has room" {
  expect plan_for([given_up(node(3, 3)), node(7, 7, needs: 0)], 10) == "on 0, on 1"
  expect plan_for([given_up(running(3)), node(7, 7, needs: 0)], 10) == "on 1"
  expect plan_for([given_up(running(3)), node(8, 8, needs: 0)], 10) == "off 0"
  expect plan_for([given_up(running(3)), node(1, 1, needs: 0), node(8, 8, left: 9h)], 10)
    == "off 0, on 2"
}

// Reckoning with its switch-off would leave the lab too little time to start it again.
test "one that has just been started early for another circuit isn't switched straight off" {
  (lab, melter) = (vital(node(5, 5, left: 16m)), node(3, 6, needs: 1))
  expect plan_for([copy lab, given_up(node(2, 4)), copy melter], 10) == "on 1, on 2, on 0"
  expect plan_for([lab, given_up(Node { ..running(2), surge: 4 }), melter], 10) == "on 2, on 0"
}

test "a building that's nearly out of time only waits for the switch-offs that it needs" {
  unwanted = [given_up(running(4)), given_up(running(4))]
  expect plan_for(unwanted[..] + [node(2, 2, left: 1m)], 10) == "on 2, off 0, off 1"
  expect plan_for(unwanted[..] + [node(6, 6, left: 1m)], 10) == "off 0, on 2, off 1"
}

// ## Generated stations

type Small = Int where 0 <= it <= 11
data Drawn { needs: Small?, running: Small, extra: Small, hours: Small?, is_on: Bool }

// A circuit can only need an earlier one, so there are no loops.
fn station_of(drawn: [Drawn]) -> List<Node> {
  var nodes = List<Node>()
  for i, it in drawn[..min(drawn.size, 7)] {
    needs: Size? = if i > 0 and it.needs is some(earlier) { earlier % i } else { none }
    nodes.push(Node {
      needs,
      running: it.running + 1,
      surge: it.running + 1 + it.extra,
      time_left: it.hours.map(hours => 1h * (hours - 1)),
      is_on: it.is_on and (needs.map(earlier => nodes[earlier].is_on) else true),
    })
  }

  nodes
}

test "each step can be taken when its turn comes, and no overload is left" (
  drawn: List<Drawn>,
  a: Small,
  b: Small,
) {
  var nodes = station_of(drawn)
  limit = a * 4 + b
  for step in steps_for(nodes, limit) { follow(edit nodes, step, limit) }
  expect load_of(nodes) <= limit
}

test "technicians who always take the first step come to an end" (
  drawn: List<Drawn>,
  a: Small,
  b: Small,
) {
  var nodes = station_of(drawn), taken = 0
  limit = a * 4 + b
  while steps_for(nodes, limit).first() is some(step) {
    follow(edit nodes, step, limit)
    taken += 1
    expect taken <= nodes.size * 4
  }
}

test "without an overload, heat is only lost to a building that would freeze sooner, or for a break" (
  drawn: List<Drawn>,
  extra: Small,
) {
  nodes = station_of(drawn)
  plan = steps_for(nodes, load_of(nodes) + extra)
  for step in plan.filter(it => not it.to_on) {
    goal = step.goal else never
    expect (step.is_paused
        and plan.any(it => it.is_break and it.to_on and it.circuit == step.circuit))
      or (nodes[step.circuit].time_left else 1_000h) > (nodes[goal].time_left else never)
    expect plan.any(later => later.to_on and later.circuit == goal)
  }
}

test "a circuit is only left out if no order has room for it and the more urgent ones" (
  drawn: List<Drawn>,
  a: Small,
  b: Small,
) {
  // No building here is at risk, and the generator isn't overloaded.
  nodes = station_of(drawn).map(it => Node { ..it, time_left: it.time_left.map(left => left + 4h) })
  limit = load_of(nodes) + a * 3 + b
  var positions = List.filled_by(nodes.size, i => Size(i)), kept = List<Size>()
  positions.sort_by(i => nodes[i].time_left else 1_000h)
  for i in positions {
    wanted = kept + with_prerequisites(nodes, i).filter(it => not kept.has(it))
    if can_start_all(nodes, wanted, limit) { kept = wanted }
  }

  expect order(nodes, limit).sorted() == kept.filter(i => not nodes[i].is_on).sorted()
}
