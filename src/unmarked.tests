// With nothing marked, no plan changes by accident.
import random
import ./plan { Step }
import ./wiring { Node }

// The same seed always gives the same circuits, with a limit that's near their load. Many of the
// buildings are short of time, so that there are swaps and breaks.
pub fn seeded_station(seed: Int) -> (List<Node>, Int) {
  var rng = random.new(seed), nodes = List<Node>()
  for i in 0..2 + rng.below(8) {
    needs: Size? = if i > 0 and rng.below(3) == 0 { Size(rng.below(i)) } else { none }
    running = 1 + rng.below(6)
    minutes = [20, 70, 300][rng.below(3)]
    time_left = if rng.below(4) > 0 { some(1m * (rng.below(minutes) - 3)) } else { none }
    (extra, building) = (rng.below(2) * rng.below(12), rng.below(20))
    nodes.push(Node {
      needs,
      running,
      surge: running + extra,
      time_left,
      is_on: rng.below(2 + extra) < 1 + rng.below(2)
        and (needs.map(it => nodes[it].is_on) else true),
      building: time_left.map(_ => "{building}"),
    })
  }

  load = nodes.sum(it => if it.is_on { it.running } else { 0 })
  (nodes, max(1, load - 4 + rng.below(18)))
}

fn fold(edit digest: Int, steps: [Step]) {
  for step in steps {
    flags = [step.to_on, step.is_early, step.is_break, step.is_paused]
    for part in [step.circuit, step.goal else 99] + flags.map(it => if it { 1 } else { 0 }) {
      digest = (digest * 101 + part) % 1_000_000_000_039
    }
  }
}

// Only a change to the planner's rules may change these figures.
test "the usual plans for 5,000 unmarked stations, and the rest of each break, are as they were" {
  set_time_limit(2m)
  var digest = 0, breaks = 0
  for seed in 0..5_000 {
    (nodes, limit) = seeded_station(seed)
    surge_time = [5s, 30s, 10m][seed % 3]
    steps = plan.usual_steps(nodes, limit, surge_time)
    fold(edit digest, steps)
    if steps.first() is some(first) and first.is_break {
      var after = copy nodes
      after[first.circuit].is_on = first.to_on
      begun = steps[1..].filter(it => it.is_break)
      fold(edit digest, plan.steps(after, limit + seed % 5 - 1, surge_time, begun: begun))
      breaks += 1
    }
  }

  expect (digest, breaks) == (720_439_422_449, 304)
}
