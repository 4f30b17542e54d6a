// A crew follow the guide on generated stations, with the heaters' clocks running.
import ../share/risk { risk_window }
import ./board { Board, Row }
import ./circuit { Details, Hours }
import ./step { Step }
import ./testing/boards { is_any_freezing, is_on }
import ./testing/desk { Desk }

type Small = Int where 0 <= it <= 11
data Drawn { needs: Small?, running: Small, extra: Small, periods: Small? }
type Station = List<Drawn> where 2 <= it.size <= 6

// Each circuit has a building of its own, which can go from 1 to 12 of `period` unheated.
fn set_up(station: [Drawn], limit: Int, period: Hours = 0.5) -> Desk {
  var desk = Desk()
  expect desk.set_limit(limit)
  for i, it in station {
    needs = if i > 0 and it.needs is some(earlier) { desk.row("{earlier % i}")?.id } else { none }
    expect desk.save(Details {
      name: "{i}",
      building: "{i}",
      running: it.running + 1,
      surge: it.running + 1 + it.extra,
      needs,
      hours_unheated: it.periods.map(n => Hours.units(period.units * (n + 1))),
    })
  }

  desk
}

fn set_up_and_declare(station: [Drawn], limit: Int) -> Desk {
  var desk = set_up(station, limit)
  expect desk.declare(0)
  desk
}

// Whether this circuit heats a building that wouldn't last an hour longer than the goal's.
fn can_only_pause(row: Row, goal: Row, now: Moment) -> Bool {
  row.freezes_at is some(moment) and moment < max(goal.freezes_at else never, now) + 1h
}

// If the first step pauses a heater, returns the steps until all that are paused are on again.
fn break_at_start(board: Board, surge_time: Duration) -> List<Step> {
  var length = 0
  for turn, step in board.steps {
    goal = board.rows[step.goal else break]
    row = board.rows[step.circuit]
    if step.to_on or not can_only_pause(row, goal, board.now) {
      if turn >= length { break }
      continue
    }

    back = board.steps.find_where(it => it.to_on and it.circuit == step.circuit) else never
    expect (goal.freezes_at else never) - board.now <= risk_window
    expect (row.freezes_at else never) - board.now - surge_time * (back - turn) >= 5m
    length = max(length, back + 1)
  }

  board.steps[..length]
}

// A switch takes the crew 20 s. With none to make, they look again in five minutes. Returns how
// many they made. Once they've paused a heater, the guide has to keep to the steps that it showed.
fn follow(edit desk: Desk, time: Duration, surge_time: Duration = 30s, check: fn(Board)) -> Int {
  end = desk.board().now + time
  var switches = 0, promised = List<Step>()
  loop {
    board = desk.board()
    if board.now >= end { return switches }
    check(board)
    if promised.is_empty() { promised = break_at_start(board, surge_time) }
    if promised.first() is some(next) {
      expect board.steps.first().map(it => (it.circuit, it.to_on)) == (next.circuit, next.to_on)
    }

    step = board.steps.first() else {
      expect board.load.running <= board.load.limit
      desk.wait(5m)
      continue
    }

    row = board.rows[step.circuit]
    if row.status is not :blocked(:another_is_starting | :prerequisite_is_starting(_)) {
      expect desk.switch(row, step.to_on)
      switches += 1
      if not promised.is_empty() { _ = promised.remove(0) }
    }

    desk.wait(20s)
  }
}

// Tries every order of starting `wanted`, on top of `load`. `on` has the names of those that are
// on.
fn can_start_all(wanted: [Row], on: [Text], load: Int, limit: Int) -> Bool {
  wanted.is_empty() or wanted.any(row => {
    (row.needs.map(first => on.has(first)) else true)
      and load + row.surge <= limit
      and can_start_all(
        wanted.filter(it => it.id != row.id),
        on + [copy row.name],
        load + row.running,
        limit,
      )
  })
}

// The circuits that `is_wanted` picks, and all that they need.
fn with_prerequisites(rows: [Row], is_wanted: fn(Row) -> Bool) -> List<Row> {
  var found = List<Row>()
  for row in reverse rows {
    if is_wanted(row) or found.any(it => it.needs == row.name) { found.push(row) }
  }

  found
}

fn heating_of(station: [Drawn]) -> List<Row> {
  with_prerequisites(set_up(station, 1).board().rows, row => row.freezes_at is not none)
}

fn least_limit_for(wanted: [Row]) -> Int {
  var least = 1
  while not can_start_all(wanted, [], 0, least) { least += 1 }

  least
}

test "if the generator can start all of the heating, nothing freezes" (
  station: Station,
  spare: Small,
) {
  set_time_limit(2m)
  var desk = set_up_and_declare(station, least_limit_for(heating_of(station)) + spare / 4)
  _ = follow(edit desk, 12h, board => { expect not is_any_freezing(board) })
}

// These buildings last from 6 to 72 minutes, so few of them could ever give up their heat.
test "however late the start and long the surges, heating that the generator can start is started" (
  station: Station,
  spare: Small,
  lateness: Small,
) {
  set_time_limit(2m)
  heating = heating_of(station)
  (limit, surge_seconds) = (least_limit_for(heating) + spare / 4, each(30, 600))
  var desk = set_up(station, limit, period: 0.1)
  expect desk.set_limit(limit, surge_seconds: surge_seconds) and desk.declare(lateness * 5)

  // A building that can't last until the last turn may have to be saved at another's cost.
  start = desk.board()
  last_turn = start.now + (1s * surge_seconds + 1m) * (heating.size - 1)
  in_time = start.buildings.filter(it => (it.freezes_at else never) > start.now)
  if in_time.any(it => (it.freezes_at else never) <= last_turn) { return }

  _ = follow(edit desk, 90m, surge_time: 1s * surge_seconds, board => {
    for building in board.buildings.filter(it => in_time.any(saved => saved.name == it.name)) {
      expect building.freezes_at.map(moment => moment > board.now) else true
    }
  })

  expect desk.board().buildings.all(it => it.freezes_at is none)
}

// Tries every choice of the circuits that are `running` to pause, and every order of starting.
fn can_make_room(board: Board, running: [Row], starting: [Row], surge_time: Duration) -> Bool {
  for choice in 0..(1 << running.size) {
    var paused = List<Row>(), staying = List<Row>()
    for i, row in running {
      if ((choice >> i) & 1) == 1 { paused.push(row) } else { staying.push(row) }
    }

    if staying.any(row => paused.any(it => row.needs == it.name)) { continue }
    last_turn = board.now + surge_time * (paused.size * 2 + starting.size - 1)
    if paused.any(it => it.freezes_at is some(moment) and moment < last_turn + 5m) { continue }
    (names, load) = (staying.map(row => row.name), staying.sum(row => row.running))
    if can_start_all(starting + paused, names, load, board.load.limit) { return true }
  }

  false
}

// The guide only rests once nothing that can be spared, or paused, would make room for a building
// at risk.
fn check_nothing_is_neglected(board: Board, surge_time: Duration) {
  if not board.steps.is_empty() { return }
  for goal in board.rows.filter(row => not is_on(row)) {
    freezes_at = goal.freezes_at else continue
    if freezes_at - board.now > risk_window { continue }

    kept = with_prerequisites(board.rows, row => {
      row.id == goal.id or (is_on(row) and can_only_pause(row, goal, board.now))
    })

    (running, starting) = (kept.filter(is_on), kept.filter(row => not is_on(row)))
    expect not can_make_room(board, running, starting, surge_time)
  }
}

fn follow_for_a_shift(edit desk: Desk, surge_time: Duration = 30s) {
  switches = follow(edit desk, 4h, surge_time: surge_time, board => {
    check_nothing_is_neglected(board, surge_time)
  })

  expect switches <= 8 * desk.board().rows.size
}

// These buildings last from 3 to 36 minutes or from 15 minutes to 3 hours. A technician has started
// the small surges first, which is what keeps a large one out.
test "after switches out of order, the guide advises any break that's safe, and sees it through" (
  station: Station,
  limit: Small,
  lateness: Small,
) {
  set_time_limit(4m)
  (period, surge_seconds): (Hours, Int) = each((0.05, 30), (0.25, 5), (0.25, 30), (0.25, 600))
  heaters = station.map(it => Drawn { ..it, running: it.running / 3, periods: it.periods else 11 })
  var desk = set_up(each(station, heaters), 10 + limit, period: period)
  expect desk.set_limit(10 + limit, surge_seconds: surge_seconds) and desk.declare(lateness)
  for row in desk.board().rows.sorted_by(it => it.surge) {
    if desk.switch(row, to_on: true) { desk.wait(1s * surge_seconds) }
  }

  follow_for_a_shift(edit desk, surge_time: 1s * surge_seconds)
}

type Upset =
  | trip
  | set_limit(Small)
  | measure(circuit: Small, watts: Small)
  | switch(circuit: Small)

type Upsets = List<Upset> where 1 <= it.size <= 4

test "through upsets, each step is accepted, no building is neglected, and the crew get to rest" (
  station: Station,
  limit: Small,
  upsets: Upsets,
) {
  set_time_limit(2m)
  var desk = set_up_and_declare(station, 8 + limit * 3)
  follow_for_a_shift(edit desk)
  for upset in upsets {
    rows = desk.board().rows
    _ = match upset {
      :trip => desk.trip()
      :set_limit(small) => desk.set_limit(8 + small * 3)
      :measure(i, watts) => desk.measure(rows[i % rows.size], watts * 2 + 1)
      :switch(i) => desk.switch(rows[i % rows.size], to_on: not is_on(rows[i % rows.size]))
    }

    follow_for_a_shift(edit desk)
  }
}

// The tank can never spare an hour, so once its heater is on, the fan's surge never has room.
test "a large surge isn't kept out for good by a building that could have waited for it" {
  var desk = Desk()
  trace = Details { name: "Trace", building: "Tank", running: 3, surge: 3, hours_unheated: 0.75 }
  fan = Details { name: "Fan", building: "Galley", running: 2, surge: 9, hours_unheated: 3.0 }
  expect desk.set_limit(10) and desk.save(trace) and desk.save(fan)

  expect desk.declare(each(29, 30, 44))
  _ = follow(edit desk, 4h, board => { expect not is_any_freezing(board) })
}

// Each of these surges takes ten minutes, and leaves no room for the next until it has passed.
test "a circuit that heats nothing doesn't go early if a building would freeze meanwhile" {
  var desk = Desk()
  pump = Details { name: "Fuel", building: "Hut", running: 2, surge: 6 }
  expect desk.set_limit(11, surge_seconds: 600) and desk.save(pump)
  expect desk.save(Details { ..pump, name: "Glycol", needs: desk.row("Fuel")?.id })
  boiler = Details { ..pump, name: "Boiler", needs: desk.row("Glycol")?.id, hours_unheated: 0.4 }
  expect desk.save(boiler)
  expect desk.save(Details { name: "Melter", building: "Shed", running: 1, surge: 11 })

  expect desk.declare(0)
  _ = follow(edit desk, 4h, board => { expect not is_any_freezing(board) })
}

// Once the pump is on, the hut's heater could start in time, but the tank's trace would never fit.
test "a break is finished even if its own goal then has to wait" {
  var desk = Desk()
  expect desk.set_limit(12, surge_seconds: 600)
  expect desk.save(Details {
    name: "Trace",
    building: "Tank",
    running: 2,
    surge: 7,
    hours_unheated: 0.5,
  })

  expect desk.save(Details { name: "Pump", building: "Hut", running: 5, surge: 11 })
  heater = Details { name: "Heater", building: "Hut", running: 1, surge: 1, hours_unheated: 0.3 }
  expect desk.save(Details { ..heater, needs: desk.row("Pump")?.id }) and desk.declare(0)
  expect desk.switch(desk.row("Trace") else never, to_on: true)
  desk.wait(10m)

  expect follow(edit desk, 1h, surge_time: 10m, _ => {}) == 4 and desk.board().rows.all(is_on)
}
