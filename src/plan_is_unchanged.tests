// With nothing marked, no plan changes by accident.
import ./station { Station }
import ./step { Step }
import ./testing/seeded { seeded_station }
import ./breaks
import ./break_under_way

fn fold(edit digest: Int, steps: [Step]) {
  for step in steps {
    flags = [step.to_on, step.is_early, step.is_break, step.is_paused]
    for part in [step.circuit, step.goal else 99] + flags.map(it => if it { 1 } else { 0 }) {
      digest = (digest * 101 + part) % 1_000_000_000_039
    }
  }
}

// Only a change to the planner's rules may change these figures.
test "the usual plans for 5,000 unmarked stations, and the rest of each break, are as they were" {
  set_time_limit(2m)
  var digest = 0, break_count = 0
  for seed in 0..5_000 {
    (nodes, limit) = seeded_station(seed)
    station = Station { nodes, limit, surge_time: [5s, 30s, 10m][seed % 3] }
    steps = breaks.steps(station)
    fold(edit digest, steps)
    if steps.first() is some(first) and first.is_break {
      after = Station { ..station.after([first]), limit: limit + seed % 5 - 1 }
      begun = steps[1..].filter(it => it.is_break)
      fold(edit digest, break_under_way.advise(after, begun).steps)
      break_count += 1
    }
  }

  expect (digest, break_count) == (720_439_422_449, 304)
}
