// A building isn't left to freeze behind other steps while its heater is on offer.
import random
import test_tabs { css }
import server/scenarios { wait }
import ./account { engineer }
import ./blackout
import ./circuit { Details, Hours }
import ./main { play }
import ./people { technician }
import ./plan
import ./step { Step, turn_of }
import ./testing/boards { plan_of }
import ./testing/client { add, board_of, on, set_limit }
import ./testing/desk { Desk, desk_in_blackout, heater }
import ./testing/replay { can_start, follow, settled }
import ./testing/seeded { marked_station }
import ./wiring { Node }

fn with_eight_lights(heaters: [Details]) -> Desk {
  lights =
    List.filled_by(8, i => Details { name: "{i + 1}", building: "Hall", running: 750, surge: 750 })
  desk_in_blackout(heaters + lights, on: lights.map(it => it.name))
}

const seven_off = "off 1, off 2, off 3, off 4, off 5, off 6, off 7"

test "a tank with under three minutes doesn't wait while room is made for the quarters" {
  trace = Details { ..heater("Trace", "Tank", 1_000, 1_000, 1.0), is_vital: each(false, true) }
  var desk = with_eight_lights([trace, heater("Boiler", "Quarters", 4_000, 9_000, 1.2)])
  desk.wait(57m + 10s)
  expect plan_of(desk.board()).starts_with("on Trace, {seven_off}, off 8, on Boiler")
  desk.check_nothing_freezes()
}

test "but it does if the quarters would then run out" {
  boiler = Details { ..heater("Boiler", "Quarters", 4_000, 9_000, 1.0), is_vital: true }
  var desk = with_eight_lights([heater("Trace", "Tank", 2_000, 2_000, 1.0), boiler])
  desk.wait(56m + 15s)
  expect plan_of(desk.board()).starts_with("{seven_off}, on Boiler, on Trace")
}

// The eighth light's surge leaves 250 W.
test "a heater that's only waiting for a surge still goes first" with scenarios, test_tabs {
  play(() => {
    (ingrid, bo) = (engineer(), technician("Bo"))
    set_limit(ingrid, 10_000)
    _ = add(ingrid, "Trace", "Tank", 1_000, 1_000, hours: 1.0)
    _ = add(ingrid, "Boiler", "Quarters", 4_000, 9_000, hours: 1.2)
    for i in 1..=8 {
      _ = add(ingrid, "{i}", "Hall", 750, if i == 8 { 4_500 } else { 750 })
    }

    ingrid.send(Server.blackout.declare(57))
    for i in 1..=8 { bo.send(on(bo, "{i}")) }
    wait(10s)
    expect plan_of(board_of(bo)) == "on Trace, {seven_off}, off 8, on Boiler"
    tab = bo.open_tab("/")
    expect tab.is_visible("Wait up to 20 s for the last surge to pass.")
    expect tab.count(css(".next button")) == 0
  })
}

// The clinic's fan takes a break of nine steps.
fn clinic_and(ordinary: [Details]) -> Desk {
  traces = ["A", "B", "C", "D"].map(name => heater(name, "Tank {name}", 1_500, 1_500, 1.5))
  vital = (traces[..] + [heater("Fan", "Clinic", 2_000, 9_000, 3.0)]).map(it => Details {
    ..it,
    is_vital: true,
  })

  desk_in_blackout(vital + ordinary, on: traces.map(it => it.name), minutes_ago: 61)
}

const break_for_fan = "off D, off C, off B, off A, on Fan, on A, on B, on C, on D"

test "an ordinary hut with two minutes doesn't wait for a break for a vital building" {
  desk = clinic_and([heater("Stove", "Hut", 500, 500, 1.05)])
  expect plan_of(desk.board()) == "on Stove, {break_for_fan}"
  desk.check_nothing_freezes()
}

test "of two, the sooner to freeze goes first" {
  desk =
    clinic_and([heater("Tape", "Shed", 500, 500, 1.06), heater("Stove", "Hut", 500, 500, 1.05)])
  expect plan_of(desk.board()) == "on Stove, on Tape, {break_for_fan}"
  desk.check_nothing_freezes()
}

test "both heaters of one building go first, though neither would save it alone" {
  desk =
    clinic_and([heater("Stove", "Hut", 500, 500, 1.05), heater("Floor", "Hut", 500, 500, 1.06)])
  expect plan_of(desk.board()) == "on Stove, on Floor, {break_for_fan}"
}

// The hut has 300 s at first, and the break takes 270 s.
test "a heater keeps its turn for as long as that's in time" {
  var desk = clinic_and([heater("Stove", "Hut", 500, 500, 1.1)])
  desk.wait(29s)
  expect plan_of(desk.board()) == "{break_for_fan}, on Stove"
  desk.wait(1s)
  expect plan_of(desk.board()) == "on Stove, {break_for_fan}"
}

// The stove's surge only fits before the fan is on.
test "one that would never get a turn goes first too, once its building is at risk" {
  (hours, expected): (Hours, Text) = each((3.0, "on Stove, {break_for_fan}"), (3.1, break_for_fan))
  expect plan_of(clinic_and([heater("Stove", "Hut", 500, 4_000, hours)]).board()) == expected
}

test "a break that's under way isn't interrupted" {
  var desk = clinic_and([heater("Stove", "Hut", 500, 500, 1.05)])
  expect desk.switch(desk.row("D") else never, to_on: false)
  expect "off D, {plan_of(desk.board())}" == "{break_for_fan}, on Stove"
}

// Starting the stove first delays the tape, which then goes second.
test "buildings that are already freezing wait for those that can still be saved" {
  lost = ["1", "2"].map(name => heater(name, name, 500, 500, 0.5))
  var desk = desk_in_blackout(
    lost[..] + [heater("Tape", "Shed", 500, 500, 1.02), heater("Stove", "Hut", 500, 500, 1.02)],
    on: [],
    minutes_ago: 60,
  )

  expect plan_of(desk.board()) == "on Stove, on Tape, on 1, on 2"
  expect desk.outlook().freezes.all(it => it.is_already)
}

// With the stove on, the other surge would never fit, and the stove can't be paused for it.
test "it doesn't go first if another heater or a vital circuit would lose its place" {
  fan = heater("Fan", "Galley", 2_000, 9_000, 0.5)
  other = each(fan, Details { ..fan, hours_unheated: none, is_vital: true })
  var desk = desk_in_blackout([other, heater("Stove", "Hut", 3_000, 3_000, 1.0)], on: [])
  desk.wait(59m + 40s)
  expect plan_of(desk.board()) == "on Fan, on Stove"
}

// ## Generated stations

// About half of its buildings have only a few steps' time, or are already freezing.
fn hurried_station(seed: Int) -> Station {
  var station = marked_station(seed), rng = random.new(seed + 2_000_000_000)
  for edit node in station.nodes {
    left = node.time_left else continue
    is_hurried = rng.below(if node.is_on { 6 } else { 2 }) == 0
    time_left = if is_hurried { station.surge_time * (rng.below(16) - 2) / 2 } else { left }
    node.time_left = time_left
    node.endurance = max(time_left, 0s) + [1s, 1m, 3h][rng.below(3)]
  }

  station
}

// A crew take one step in each surge time, and note which buildings freeze.
data Run { station: Station, frozen: Set<Text> = Set() }

fn Run.take_turn(edit self, step: Step?) {
  @note_freezes()
  if step is some(it) { follow(edit @station.nodes, it, @station.limit) }
  for edit node in @station.nodes {
    left = node.time_left else continue
    time = @station.surge_time
    node.time_left = if node.is_on {
      min(left + time, node.endurance else never)
    } else {
      left - time
    }
  }

  @note_freezes()
}

fn Run.note_freezes(edit self) {
  for node in @station.nodes {
    if not node.is_on and node.time_left is some(left) and left <= 0s {
      _ = @frozen.add(node.building else never)
    }
  }
}

fn run_of(station: Station, steps: [Step], turns: Int) -> Run {
  var run = Run { station }
  for turn in 0..turns { run.take_turn(copy steps.get(turn)) }

  run
}

// Whether `steps` freeze no building, and leave off no heater or vital circuit, that `other` don't.
fn is_no_worse(station: Station, steps: [Step], other: [Step]) -> Bool {
  turns = max(steps.size, other.size)
  (run, other_run) = (run_of(station, steps, turns), run_of(station, other, turns))
  for i, node in other_run.station.nodes {
    has_place = node.is_on and (node.is_vital or node.time_left is not none)
    if has_place and not run.station.nodes[i].is_on { return false }
  }

  for building in run.frozen {
    if not other_run.frozen.has(building) { return false }
  }

  true
}

test "no building runs out before its turn if starting its offered heater first would save it" {
  set_time_limit(4m)
  for seed in 0..20_000 {
    station = hurried_station(seed)
    advised = plan.steps(station)
    for heater, node in station.nodes {
      if node.time_left is none or not can_start(station.nodes, heater, station.limit) { continue }
      (building, turn) = (node.building else never, turn_of(advised, heater) else continue)
      if not run_of(station, advised, turn).frozen.has(building) { continue }

      first = [Step { circuit: heater, goal: heater }]
      instead = first[..] + plan.steps(run_of(station, first, 1).station)
      is_saved = not run_of(station, instead, max(instead.size, advised.size)).frozen.has(building)
      expect not (is_saved and is_no_worse(station, instead, advised))
    }
  }
}

test "the usual plan is only changed to save a building or heat one, and at no cost to another" {
  set_time_limit(4m)
  var changed = 0
  for seed in 0..20_000 {
    station = hurried_station(seed)
    (advised, usual) = (plan.steps(station), breaks.steps(station))
    if advised == usual { continue }
    changed += 1
    expect advised[0].to_on and is_no_worse(station, advised, usual)
    expect not is_no_worse(station, usual, advised)
  }

  expect changed > 100
}

test "the rules for marks still hold, and a crew who take no time at all come to an end" {
  set_time_limit(4m)
  for seed in 0..50_000 { _ = settled(hurried_station(seed)) }
}

fn waiting(building: Str, running: Int, surge: Int, left: Duration, needs: Size? = none) -> Node {
  Node { needs, running, surge, time_left: left, is_on: false, building, endurance: 3h }
}

// The hut's heater has just gone off for the vital ones, and is offered again.
test "a heater isn't started if the very next step would be to switch it off" {
  vital = [
    waiting("Lab", 5, 8, 10m),
    waiting("Shed", 5, 5, 30s, needs: 0),
    waiting("Clinic", 1, 4, 45s),
  ].map(it => Node { ..it, is_vital: true })

  nodes = vital[..] + [waiting("Hut", 2, 2, 15s)]
  steps = plan.steps(Station { nodes, limit: 9, surge_time: 30s })
  expect steps.map(it => it.circuit) == [2, 0, 3]
}
