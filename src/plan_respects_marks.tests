// On thousands of stations, the plan respects the vital circuits and the given-up buildings.
import ./plan
import ./station { Station }
import ./testing/replay { can_start_all, follow, settled, with_prerequisites, without_ordinary }
import ./testing/seeded { marked_station, seeded_station }
import ./wiring { Node }
import ./breaks

test "a vital circuit only goes off if the ordinary ones wouldn't do, and none is left off for them" {
  set_time_limit(4m)
  for seed in 0..50_000 {
    station = marked_station(seed)
    bare = without_ordinary(settled(station))
    for i, node in bare {
      if node.is_on or not node.is_vital { continue }
      expect not can_start_all(bare, with_prerequisites(bare, i), station.limit)
    }
  }
}

test "nor does a break that was begun before the marks were made switch one off needlessly" {
  set_time_limit(4m)
  for seed in 0..50_000 {
    var station = marked_station(seed)
    (nodes, limit) = seeded_station(seed)
    unmarked = Station { nodes, limit, surge_time: station.surge_time }
    short_break = plan.steps(unmarked).filter(it => it.is_break)
    follow(edit station.nodes, short_break.first() else continue, limit)
    _ = settled(station, rest_of_break: short_break[1..])
  }
}

test "if every circuit is vital, the plan is as if none were" {
  set_time_limit(2m)
  for seed in 0..5_000 {
    (nodes, limit) = seeded_station(seed)
    unmarked = Station { nodes, limit, surge_time: 30s }
    all_vital = Station { ..unmarked, nodes: nodes.map(it => Node { ..it, is_vital: true }) }
    expect breaks.steps(all_vital) == breaks.steps(unmarked)

    // A circuit that heats nothing only keeps its place against a heater if it's vital.
    if nodes.any(it => it.time_left is none) { continue }
    expect plan.steps(all_vital) == plan.steps(unmarked)
  }
}
