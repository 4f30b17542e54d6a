// Small stations for the planner, each drawn from a seed.
import random
import ../station { Station }
import ../wiring { Node }
import ./replay { with_prerequisites }

// The same seed always gives the same circuits, with a limit that's near their load. Many of the
// buildings are short of time, so that there are swaps and breaks.
pub fn seeded_station(seed: Int) -> (List<Node>, Int) {
  var rng = random.new(seed), nodes = List<Node>()
  for i in 0..2 + rng.below(8) {
    needs: Size? = if i > 0 and rng.below(3) == 0 { Size(rng.below(i)) } else { none }
    running = 1 + rng.below(6)
    minutes = [20, 70, 300][rng.below(3)]
    time_left = if rng.below(4) > 0 { some(1m * (rng.below(minutes) - 3)) } else { none }
    (extra, building) = (rng.below(2) * rng.below(12), rng.below(20))
    nodes.push(Node {
      needs,
      running,
      surge: running + extra,
      time_left,
      is_on: rng.below(2 + extra) < 1 + rng.below(2)
        and (needs.map(it => nodes[it].is_on) else true),
      building: time_left.map(_ => "{building}"),
    })
  }

  load = nodes.sum(it => if it.is_on { it.running } else { 0 })
  (nodes, max(1, load - 4 + rng.below(18)))
}

// The same circuits, with some of them vital and some of their buildings given up.
pub fn marked_station(seed: Int) -> Station {
  (unmarked, limit) = seeded_station(seed)
  var nodes = copy unmarked, rng = random.new(seed + 1_000_000_000)
  for i in 0..nodes.size {
    if rng.below(2 + seed % 4) > 0 { continue }
    for needed in with_prerequisites(unmarked, i) { nodes[needed].is_vital = true }
  }

  for building in unmarked.filter_map(it => copy it.building) {
    if rng.below(5) >= seed % 5 or nodes.any(it => it.is_vital and it.building == building) {
      continue
    }

    for edit node in nodes {
      if node.building == building { node = Node { ..node, time_left: none, is_given_up: true } }
    }
  }

  Station { nodes, limit, surge_time: [5s, 30s, 10m][seed % 3] }
}
