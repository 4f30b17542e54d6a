// A crew follow the guide on generated stations, with the buildings' clocks running.
import ../share/risk { risk_window }
import ./board { Board, Row }
import ./circuit { Details, Hours }
import ./desk { Desk }

type Small = Int where 0 <= it <= 11
data Drawn { needs: Small?, running: Small, extra: Small, periods: Small? }
type Station = List<Drawn> where 2 <= it.size <= 6

// Each circuit has a building of its own, which can go from 1 to 12 of `period` unheated.
fn set_up(station: [Drawn], limit: Int, period: Hours = 0.5) -> Desk {
  var desk = Desk()
  expect desk.set_limit(limit)
  for i, it in station {
    needs = if i > 0 and it.needs is some(earlier) { desk.row("{earlier % i}")?.id } else { none }
    expect desk.save(Details {
      name: "{i}",
      building: "{i}",
      running: it.running + 1,
      surge: it.running + 1 + it.extra,
      needs,
      hours_unheated: it.periods.map(n => Hours.units(period.units * (n + 1))),
    })
  }

  desk
}

fn in_blackout(station: [Drawn], limit: Int) -> Desk {
  var desk = set_up(station, limit)
  expect desk.declare(0)
  desk
}

fn is_on(row: Row) -> Bool { row.status is :on | :starting(_) }

fn is_frozen(board: Board) -> Bool {
  board.buildings.any(it => it.freezes_at is some(moment) and moment <= board.now)
}

// A switch takes the crew 20 s, which is less than a surge. With none to make, they look again in
// five minutes. Returns how many they made.
fn follow(edit desk: Desk, time: Duration, check: fn(Board)) -> Int {
  end = desk.board().now + time
  var switches = 0
  loop {
    board = desk.board()
    if board.now >= end { return switches }
    check(board)
    step = board.steps.first() else {
      expect board.load.running <= board.load.limit
      desk.wait(5m)
      continue
    }

    row = board.rows[step.circuit]
    if row.status is not :blocked(:another_is_starting) {
      expect desk.switch(row, step.to_on)
      switches += 1
    }

    desk.wait(20s)
  }
}

// Tries every order of starting `wanted`, on top of `load`. `on` has the names of those that are
// on.
fn can_start_all(wanted: [Row], on: [Text], load: Int, limit: Int) -> Bool {
  wanted.is_empty() or wanted.any(row => {
    (row.needs.map(first => on.has(first)) else true)
      and load + row.surge <= limit
      and can_start_all(
        wanted.filter(it => it.id != row.id),
        on + [copy row.name],
        load + row.running,
        limit,
      )
  })
}

// The circuits that `is_wanted` picks, and all that they need.
fn with_prerequisites(rows: [Row], is_wanted: fn(Row) -> Bool) -> List<Row> {
  var found = List<Row>()
  for row in reverse rows {
    if is_wanted(row) or found.any(it => it.needs == row.name) { found.push(row) }
  }

  found
}

fn heating_of(station: [Drawn]) -> List<Row> {
  with_prerequisites(set_up(station, 1).board().rows, row => row.freezes_at is not none)
}

fn least_limit_for(wanted: [Row]) -> Int {
  var least = 1
  while not can_start_all(wanted, [], 0, least) { least += 1 }

  least
}

test "if the generator can start all of the heating, nothing freezes" (
  station: Station,
  spare: Small,
) {
  set_time_limit(2m)
  var desk = in_blackout(station, least_limit_for(heating_of(station)) + spare / 4)
  _ = follow(edit desk, 12h, board => { expect not is_frozen(board) })
}

// These buildings last from 6 to 72 minutes, so few of them could ever give up their heat.
test "however late the start and long the surges, heating that the generator can start is started" (
  station: Station,
  spare: Small,
  lateness: Small,
) {
  set_time_limit(2m)
  heating = heating_of(station)
  (limit, surge_seconds) = (least_limit_for(heating) + spare / 4, each(30, 600))
  var desk = set_up(station, limit, period: 0.1)
  expect desk.set_limit(limit, surge_seconds: surge_seconds) and desk.declare(lateness * 5)

  // A building that can't last until the last turn may have to be saved at another's cost.
  start = desk.board()
  last_turn = start.now + (1s * surge_seconds + 1m) * (heating.size - 1)
  in_time = start.buildings.filter(it => (it.freezes_at else never) > start.now)
  if in_time.any(it => (it.freezes_at else never) <= last_turn) { return }

  _ = follow(edit desk, 90m, board => {
    for building in board.buildings.filter(it => in_time.any(saved => saved.name == it.name)) {
      expect building.freezes_at.map(moment => moment > board.now) else true
    }
  })

  expect desk.board().buildings.all(it => it.freezes_at is none)
}

// The guide only rests once nothing that can be spared would make room for a building at risk.
fn check_nothing_is_neglected(board: Board) {
  if not board.steps.is_empty() { return }
  for goal in board.rows.filter(row => not is_on(row)) {
    freezes_at = goal.freezes_at else continue
    if freezes_at - board.now > risk_window { continue }

    can_spare_from = max(freezes_at, board.now) + 1h
    kept = with_prerequisites(board.rows, row => {
      row.id == goal.id
        or (is_on(row) and row.freezes_at is some(moment) and moment < can_spare_from)
    })

    (staying, starting) = (kept.filter(is_on), kept.filter(row => not is_on(row)))
    load = staying.sum(row => row.running)
    expect not can_start_all(starting, staying.map(row => row.name), load, board.load.limit)
  }
}

fn follow_for_a_shift(edit desk: Desk) {
  switches = follow(edit desk, 4h, check_nothing_is_neglected)
  expect switches <= 8 * desk.board().rows.size
}

type Upset =
  | trip
  | set_limit(Small)
  | measure(circuit: Small, watts: Small)
  | switch(circuit: Small)

type Upsets = List<Upset> where 1 <= it.size <= 4

test "through upsets, each step is accepted, no building is neglected, and the crew get to rest" (
  station: Station,
  limit: Small,
  upsets: Upsets,
) {
  set_time_limit(2m)
  var desk = in_blackout(station, 8 + limit * 3)
  follow_for_a_shift(edit desk)
  for upset in upsets {
    rows = desk.board().rows
    _ = match upset {
      :trip => desk.trip()
      :set_limit(small) => desk.set_limit(8 + small * 3)
      :measure(i, watts) => desk.measure(rows[i % rows.size], watts * 2 + 1)
      :switch(i) => desk.switch(rows[i % rows.size], to_on: not is_on(rows[i % rows.size]))
    }

    follow_for_a_shift(edit desk)
  }
}

// The tank can never spare an hour, so once its heater is on, the fan's surge never has room.
test "a large surge isn't kept out for good by a building that could have waited for it" {
  var desk = Desk()
  trace = Details { name: "Trace", building: "Tank", running: 3, surge: 3, hours_unheated: 0.75 }
  fan = Details { name: "Fan", building: "Galley", running: 2, surge: 9, hours_unheated: 3.0 }
  expect desk.set_limit(10) and desk.save(trace) and desk.save(fan)

  expect desk.declare(each(29, 30, 44))
  _ = follow(edit desk, 4h, board => { expect not is_frozen(board) })
}

// Each of these surges takes ten minutes, and leaves no room for the next until it has passed.
test "a circuit that heats nothing doesn't go early if a building would freeze meanwhile" {
  var desk = Desk()
  pump = Details { name: "Fuel", building: "Hut", running: 2, surge: 6 }
  expect desk.set_limit(11, surge_seconds: 600) and desk.save(pump)
  expect desk.save(Details { ..pump, name: "Glycol", needs: desk.row("Fuel")?.id })
  boiler = Details { ..pump, name: "Boiler", needs: desk.row("Glycol")?.id, hours_unheated: 0.4 }
  expect desk.save(boiler)
  expect desk.save(Details { name: "Melter", building: "Shed", running: 1, surge: 11 })

  expect desk.declare(0)
  _ = follow(edit desk, 4h, board => { expect not is_frozen(board) })
}
