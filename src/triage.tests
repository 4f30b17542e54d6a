// What must hold of the plan whatever is marked, on thousands of stations.
import random
import ./plan { Step, can_start_all, follow, load_of, with_prerequisites }
import ./unmarked { seeded_station }
import ./wiring { Node }

pub data Station { nodes: List<Node>, limit: Int, surge_time: Duration }

pub fn marked_station(seed: Int) -> Station {
  (unmarked, limit) = seeded_station(seed)
  var nodes = copy unmarked, rng = random.new(seed + 1_000_000_000)
  for i in 0..nodes.size {
    if rng.below(2 + seed % 4) > 0 { continue }
    for needed in with_prerequisites(unmarked, i) { nodes[needed].is_vital = true }
  }

  for building in unmarked.filter_map(it => copy it.building) {
    if rng.below(5) >= seed % 5 or nodes.any(it => it.is_vital and it.building == building) {
      continue
    }

    for edit node in nodes {
      if node.building == building { node = Node { ..node, time_left: none, is_given_up: true } }
    }
  }

  Station { nodes, limit, surge_time: [5s, 30s, 10m][seed % 3] }
}

pub fn Station.plan(self, begun: [Step] = []) -> List<Step> {
  plan.steps(@nodes, @limit, @surge_time, begun: begun)
}

fn without_ordinary(nodes: [Node]) -> List<Node> {
  nodes.map(it => Node { ..it, is_on: it.is_on and it.is_vital })
}

// Takes all of the steps, and searches every order for a way round each vital switch-off.
pub fn Station.check_steps(self, steps: [Step]) {
  var nodes = copy @nodes
  for turn, step in steps {
    if not step.to_on and step.goal is some(goal) {
      expect steps[turn..].any(it => it.to_on and it.circuit == goal)
    }

    if step.to_on and nodes[step.circuit].is_given_up {
      expect steps[turn..].any(it => it.to_on and nodes[it.circuit].needs == step.circuit)
    }

    if step.is_unwanted {
      expect not steps[turn..].any(it => it.to_on and it.circuit == step.circuit)
    }

    if not step.to_on and nodes[step.circuit].is_vital {
      if step.goal is some(goal) {
        wanted = steps[turn..].filter(it => it.to_on and nodes[it.circuit].is_vital)
        expect nodes[goal].is_vital
        expect not can_start_all(without_ordinary(nodes), wanted.map(it => it.circuit), @limit)
      } else {
        expect load_of(without_ordinary(nodes)) > @limit
      }
    }

    follow(edit nodes, step, @limit)
  }

  expect load_of(nodes) <= @limit
  for i, node in nodes {
    if not node.is_on or not node.is_given_up { continue }
    expect nodes.any(it => it.is_on and it.needs == i)
  }
}

// Takes the first step of each plan until there's none, and returns the circuits as that leaves
// them.
pub fn settled(start: Station, rest_of_break: [Step] = []) -> List<Node> {
  var station = copy start, begun: List<Step> = rest_of_break, taken = 0
  loop {
    steps = station.plan(begun: begun)
    station.check_steps(steps)
    step = steps.first() else return station.nodes
    follow(edit station.nodes, step, start.limit)
    begun = steps[1..].filter(it => it.is_break)
    taken += 1
    expect taken <= start.nodes.size * 4
  }
}

test "a vital circuit only goes off if the ordinary ones wouldn't do, and none is left off for them" {
  set_time_limit(4m)
  for seed in 0..50_000 {
    station = marked_station(seed)
    bare = without_ordinary(settled(station))
    for i, node in bare {
      if node.is_on or not node.is_vital { continue }
      expect not can_start_all(bare, with_prerequisites(bare, i), station.limit)
    }
  }
}

test "nor does a break that was begun before the marks were made switch one off needlessly" {
  set_time_limit(4m)
  for seed in 0..50_000 {
    var station = marked_station(seed)
    (unmarked, limit) = seeded_station(seed)
    short_break = plan.steps(unmarked, limit, station.surge_time).filter(it => it.is_break)
    follow(edit station.nodes, short_break.first() else continue, limit)
    _ = settled(station, rest_of_break: short_break[1..])
  }
}

test "if every circuit is vital, the plan is as if none were" {
  set_time_limit(2m)
  for seed in 0..5_000 {
    (nodes, limit) = seeded_station(seed)
    all_vital = nodes.map(it => Node { ..it, is_vital: true })
    expect plan.usual_steps(all_vital, limit, 30s) == plan.usual_steps(nodes, limit, 30s)

    // A circuit that heats nothing only keeps its place against a heater if it's vital.
    if nodes.any(it => it.time_left is none) { continue }
    expect plan.steps(all_vital, limit, 30s) == plan.steps(nodes, limit, 30s)
  }
}
