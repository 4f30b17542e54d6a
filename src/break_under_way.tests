// When a break that the crew have begun goes on, and when it ends. The guide never follows one
// that's over, or a part of one that isn't needed.
import random { Rng }
import ./board { Board }
import ./circuit { Details, Hours }
import ./plan
import ./station { Station }
import ./step { Step, turn_of }
import ./testing/boards { is_on, plan_of }
import ./testing/desk { Desk, desk_in_blackout, heater }
import ./testing/seeded { marked_station }
import ./wiring { Node }

fn record(edit desk: Desk, name: Str, to_on: Bool) {
  expect desk.switch(desk.row(name) else never, to_on)
}

test "the guide doesn't go back to a break that a lowered limit ended" {
  var desk = desk_in_blackout(
    [
      heater("Trace", "Tank", 3_000, 3_000, 0.75),
      heater("Fan", "Galley", 2_000, 9_000, 3.0),
      heater("Boiler", "Quarters", 2_000, 10_500, 2.5),
    ],
    on: ["Trace"],
  )

  desk.wait(61m)
  record(edit desk, "Trace", to_on: false)
  expect desk.set_limit(8_000)
  record(edit desk, "Trace", to_on: true)
  desk.wait(88m + 10s)
  expect desk.set_limit(14_000)
  expect plan_of(desk.board()) == "on Boiler, on Fan"
  desk.check_nothing_freezes()
}

fn b_is_paused() -> Desk {
  var desk = desk_in_blackout(
    [
      heater("A", "Tank A", 2_000, 2_000, 0.75),
      heater("B", "Tank B", 2_000, 2_000, 0.75),
      heater("Fan", "Galley", 2_000, 9_000, 3.0),
    ],
    on: ["A", "B"],
  )

  desk.wait(61m)
  expect plan_of(desk.board()) == "off B, off A, on Fan, on A, on B"
  record(edit desk, "B", to_on: false)
  desk
}

test "a break skips a switch-off that it no longer needs, and what was paused still comes back" {
  var desk = b_is_paused()
  expect desk.measure(desk.row("A") else never, 1_000)
  expect plan_of(desk.board()) == "on Fan, on B"
  record(edit desk, "Fan", to_on: true)
  expect plan_of(desk.board()) == "on B" and desk.board().steps[0].is_break
}

test "taking a building back doesn't bring back the break that was for it" {
  var desk = b_is_paused()
  expect desk.give_up("Galley")
  record(edit desk, "B", to_on: true)
  desk.wait(3h)
  expect desk.set_limit(20_000) and desk.take_back("Galley")
  expect plan_of(desk.board()) == "on Fan" and not desk.board().steps[0].is_break
}

test "removing the circuit that a break is for ends it" {
  var desk = b_is_paused()
  expect desk.remove(desk.row("Fan") else never)
  expect plan_of(desk.board()) == "on B" and not desk.board().steps[0].is_break
}

test "removing a heater that it has paused doesn't" {
  var desk = b_is_paused()
  expect desk.remove(desk.row("B") else never)
  expect plan_of(desk.board()) == "off A, on Fan, on A"
  expect desk.board().steps.all(it => it.is_break)
}

test "a break doesn't outlast its blackout" {
  var desk = b_is_paused()
  expect desk.end() and desk.declare(0)
  expect plan_of(desk.board()) == "on Fan, on A, on B"
  expect not desk.board().steps.any(it => it.is_break)
}

test "a crew who do nothing for twenty minutes still finish the break" {
  var desk = b_is_paused()
  desk.wait(20m)
  expect plan_of(desk.board()) == "off A, on Fan, on A, on B"
}

test "a switch-off that was skipped is advised again if the break needs it after all" {
  var desk = b_is_paused()
  for watts in [1_000, 2_000] { expect desk.measure(desk.row("A") else never, watts) }
  expect plan_of(desk.board()) == "off A, on Fan, on A, on B"
}

// Tank B has 45 minutes, and then an hour. Planned afresh, it comes back first.
test "a break that time has ended doesn't return when its paused building is given longer" {
  var desk = b_is_paused()
  desk.wait(44m)
  expect plan_of(desk.board()) == "on B"
  expect desk.save(heater("B", "Tank B", 2_000, 2_000, 1.0))
  expect plan_of(desk.board()) == "off A, on Fan, on B, on A"
}

// The correction leaves Tank A 12 s, and its pause would take a minute.
test "nor does one that a correction has ended, as the next building to be paused warms up" {
  var desk = desk_in_blackout(
    [
      heater("A", "Tank A", 2_000, 2_000, 1.2),
      heater("B", "Tank B", 2_000, 2_000, 1.5),
      heater("Fan", "Galley", 2_000, 9_000, 3.0),
    ],
    on: ["A", "B"],
    minutes_ago: 61,
  )

  record(edit desk, "B", to_on: false)
  expect plan_of(desk.board()) == "off A, on Fan, on A, on B"
  expect desk.save(heater("A", "Tank A", 2_000, 2_000, 1.02))
  for _ in 0..3 {
    expect plan_of(desk.board()) == "on B"
    desk.wait(1m)
  }
}

test "a break is over once the crew put back all that it paused, without starting its surge" {
  var desk = b_is_paused()
  expect desk.set_limit(13_000)
  expect plan_of(desk.board()) == "on Fan, on B"
  record(edit desk, "B", to_on: true)
  expect plan_of(desk.board()) == "on Fan" and not desk.board().steps[0].is_break
}

// B's own surge only fits beside the fan while A is off.
test "a switch-off that's still needed once the fan is on is for what still lacks room" {
  var desk = desk_in_blackout(
    [
      heater("B", "Tank B", 2_000, 8_000, 0.7),
      heater("A", "Tank A", 2_000, 2_000, 0.6),
      heater("Fan", "Galley", 2_000, 9_000, 3.0),
    ],
    on: ["B", "A"],
  )

  desk.wait(61m)
  expect plan_of(desk.board()) == "off B, off A, on Fan, on B, on A"
  record(edit desk, "B", to_on: false)
  expect desk.measure(desk.row("A") else never, 1_000)
  record(edit desk, "Fan", to_on: true)
  board = desk.board()
  expect plan_of(desk.board()) == "off A, on B, on A"
    and board.rows[board.steps[0].goal else never].name == "B"
}

test "the switch-offs that an earlier release kept from a finished break are no part of the next" {
  var db = State {}
  db.offs_of_break = ["radio"]
  var current = Break.saved(db)
  pause = BreakStep { circuit: "trace", to_on: false, goal: "fan", is_paused: true }
  current.switch_off("trace", () => [copy pause, BreakStep { ..pause, to_on: true }])
  current.undo_switch_off("radio")
  expect current.is_under_way() and current.offs == ["trace"]
}

// ## Generated stations

// Each of a break's switch-offs is for a circuit that's still to start, and the break couldn't be
// taken without it.
fn check_offs_are_needed(station: Station, steps: [Step]) {
  short_break = steps.filter(it => it.is_break)
  for off in short_break.filter(it => not it.to_on) {
    goal = off.goal else never
    expect not station.nodes[goal].is_on and turn_of(short_break, goal) is not none
    others = steps[..(steps.find_last_where(it => it.is_break) else never) + 1]
    expect not station.can_take(others.filter(it => it.circuit != off.circuit or not it.is_break))
  }
}

test "a new break switches nothing off that it doesn't need" {
  set_time_limit(4m)
  for seed in 0..50_000 {
    station = marked_station(seed)
    check_offs_are_needed(station, plan.steps(station))
  }
}

// This has just what it takes to tell whether a step is allowed.
fn station_on(board: Board) -> Station {
  nodes = board.rows.map(row => Node {
    needs: board.rows.find_where(it => it.name == row.needs),
    running: row.running,
    surge: row.surge,
    time_left: none,
    is_on: is_on(row),
  })

  Station { nodes, limit: board.load.limit, surge_time: 0s }
}

// The figures come from short lists, so that a later change often puts back an earlier one.
fn drawn_heater(edit rng: Rng, name: Str) -> Details {
  hours: [Hours] = [0.02, 0.1, 0.12, 0.75, 0.75]
  running = 1_000 * (1 + rng.below(3))
  heater(name, name, running, running + [0, 0, 4_000][rng.below(3)], hours[rng.below(5)])
}

fn drawn_station(edit rng: Rng) -> Desk {
  var circuits = [
    heater("Fan", "Fan", 1_000 * (1 + rng.below(2)), 9_000, 3.0),
    heater("Blower", "Blower", 1_000, 1_000 * (7 + rng.below(5)), 2.5),
    Details { name: "Light", building: "Hall", running: 1_000, surge: 1_000 },
  ].list()

  for name in ["A", "B", "C"] { circuits.push(drawn_heater(edit rng, name)) }
  var desk = desk_in_blackout(circuits, on: [])
  for name in ["A", "B", "C", "Light"] {
    _ = desk.switch(desk.row(name) else never, to_on: true)
    desk.wait(30s)
  }

  desk.wait(61m)
  desk
}

// Makes one change, which may be refused, or lets time pass. Returns a circuit to switch off, if
// that's what was drawn.
fn upset(edit desk: Desk, edit rng: Rng) -> Size? {
  board = desk.board()
  (i, next) = (rng.below(board.rows.size), board.steps.first())
  row = board.rows[i]
  match rng.below(14) {
    0 | 1 => _ = desk.set_limit(
      [8_000, 10_000, 10_000, 12_000][rng.below(4)],
      surge_seconds: [30, 30, 120][rng.below(3)],
    )
    2 => _ = desk.measure(row, [500, 2_000, 6_000][rng.below(3)])
    3 => _ = desk.give_up(row.building) or desk.take_back(row.building)
    4 => _ = desk.mark(row.name, is_vital: not row.is_vital)
    5 => _ = desk.save(drawn_heater(edit rng, ["A", "B", "C"][rng.below(3)]))
    6 => _ = desk.undo(row) or (board.rows.size > 4 and desk.remove(row))
    7 | 8 => if not desk.switch(row, to_on: true) { return i }
    9 | 10 => if next is some(step) and not desk.switch(board.rows[step.circuit], to_on: true) {
      return step.circuit
    }
    else => desk.wait([30s, 1m, 6m, 50m][rng.below(4)])
  }

  none
}

fn break_shown(board: Board) -> List<(Text, Bool)> {
  board.steps.filter(it => it.is_break).map(it => (copy board.rows[it.circuit].id, it.to_on))
}

test "whatever happens during a break, its switch-offs are needed, and once dropped it stays so" {
  set_time_limit(8m)
  var resumptions = 0
  for seed in 0..2_000 {
    var rng = random.new(seed)
    var desk = drawn_station(edit rng), begun = List<(Text, Bool)>()
    for turn in 0..25 {
      before = desk.board()
      to_stop = if turn == 0 { before.steps.first()?.circuit } else { upset(edit desk, edit rng) }
      if to_stop is some(i) and desk.switch(before.rows[i], to_on: false) {
        if begun.is_empty() and break_shown(before).has((copy before.rows[i].id, false)) {
          begun = break_shown(before)
        }
      }

      board = desk.board()
      check_offs_are_needed(station_on(board), board.steps)
      shown = break_shown(board)
      if shown.is_empty() or not shown.all(step => begun.has(step)) { begun = [] }
      if board.steps != desk.fresh_steps() {
        expect not begun.is_empty()
        resumptions += 1
      }
    }
  }

  expect resumptions > 300
}
