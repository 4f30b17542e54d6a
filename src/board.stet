// What everyone sees of a blackout.
import calls { Seen }
import fields
import unicode
import server/backend { Now, Tx, User }
import ./access
import ./account
import ./break_under_way { Break }
import ./circuit { Circuit, Position, undo_window }
import ./circuits
import ./freezing { Building }
import ./generator { Load, Obstacle }
import ./headroom
import ./log
import ./roles { Role }
import ./state { Blackout, State }
import ./step { Step }
import ./survey { Survey }
import ./switching { Breaker }
import ./vital

pub type Status = offered | blocked(Obstacle) | starting(until: Moment) | on

// `needs` is its prerequisite's name. `freezes_at` is when its building would freeze with the
// circuit off from now on.
pub data Row {
  key id: Text,
  name: Text,
  building: Text,
  running: Int,
  is_measured: Bool,
  surge: Int,
  needs: Text?,
  freezes_at: Moment?,
  is_vital: Bool,
  is_given_up: Bool,  // whether it heats a building that is
  status: Status,
  switched_by: Text?,
  switched_by_id: Text?,  // Two people may have the same name.
  breaker: Breaker,
  undo_until: Moment?,  // only for whoever can undo its switch-off
}

pub Row is fields.Fields

// With no blackout, this is what the board would show if the power failed now.
pub data Board {
  now: Moment,  // The countdowns go by the server's time, since a device's clock may be wrong.
  is_clock_behind: Bool,
  blackout: Blackout?,
  load: Load,
  rows: List<Row>,
  buildings: List<Building>,
  given_up: List<Text>,  // as they're named in `buildings`
  steps: List<Step>,     // These name circuits by their positions in `rows`.
}

// Returns none until the generator's limit has been set.
export query current(user: User, db: State, now: Now) -> Board? {
  claim succeeds and result?.load.limit == db.generator?.limit
  claim if succeeds and result is some(board) { board.blackout == db.blackout and board.now == now }
  claim if succeeds and result is some(board) {
    board.load.running == headroom.running_load(db)
      and board.load.drawn == headroom.drawn_load(db, now)
  }

  // It warns just when any entry in this blackout's log is more than a minute ahead of the clock.
  claim if succeeds and result is some(board) {
    board.is_clock_behind == any key: (Text, Text) {
      key.0 == db.blackout?.id and db.log.row(key) is some(entry) and entry.at - now > 1m
    }
  }

  // Every circuit has a row, which offers it just when the brief says to.
  claim if succeeds and result is some(board) {
    every id: Text {
      if db.circuits.row(id) is not none {
        any row in board.rows { row.id == id }
      }
    }
  }

  claim if succeeds and result is some(board) {
    every row in board.rows {
      db.circuits.row(row.id) is some(circuit)
        and row.running == headroom.running_watts(circuit)
        and row.surge == headroom.surge_watts(circuit)
        and (row.status is :offered) == headroom.may_start(db, circuit, now)
        and row.undo_until == headroom.undo_deadline(circuit, user.id, now)
        and (if db.blackout is some(blackout) { row.breaker == Breaker(row.id, circuit, blackout) })
    }
  }

  claim if succeeds and result is some(board) {
    freezing.is_freeze_order(board.buildings, headroom.listed(db), db.blackout?.began else now, now)
  }

  generator = try db.generator
  load = db.load(generator, now)
  blackout = db.blackout else Blackout { id: "", began: now }
  buildings = freeze_order(db, blackout.began, now)
  deadlines = Map.of(buildings, it => (unicode.name_key(it.name), it.freezes_at))
  Board {
    now,
    is_clock_behind: log.is_ahead_of_clock(db, now),
    blackout: db.blackout,
    load,
    rows: rows_for(db, user.id, load, deadlines, blackout, now),
    given_up: buildings.map(it => it.name).filter(name => db.given_up.has(unicode.name_key(name))),
    buildings,
    steps: Break.saved(db).advice(Survey(db, now)).steps,
  }
}

fn freeze_order(db: State, began: Moment, now: Moment) -> List<Building> {
  claim freezing.is_freeze_order(result, headroom.listed(db), began, now)

  freezing.buildings(db.circuits.all().values(), began, now)
}

// `deadlines` has when each building will freeze as things stand, by its name's key.
fn rows_for(
  db: State,
  viewer_id: Str,
  load: Load,
  deadlines: Map<Text, Moment?>,
  blackout: Blackout,
  now: Moment,
) -> List<Row> {
  proved require db.generator?.limit == load.limit
  proved require load.running <= load.drawn and load.drawn == headroom.drawn_load(db, now)

  // The board's claims about its rows are proved from these.
  claim every id: Text {
    if db.circuits.row(id) is not none {
      any row in result { row.id == id }
    }
  }

  claim every row in result {
    db.circuits.row(row.id) is some(circuit)
      and row.running == headroom.running_watts(circuit)
      and row.surge == headroom.surge_watts(circuit)
      and (row.status is :offered) == headroom.may_start(db, circuit, now)
      and row.undo_until == headroom.undo_deadline(circuit, viewer_id, now)
      and row.breaker == Breaker(row.id, circuit, blackout)
  }

  saved = db.circuits.all().to_map()
  vital_ids = vital.counted(saved)
  saved.map(
    (id, circuit) => row_for(db, viewer_id, id, circuit, vital_ids, load, deadlines, blackout, now)
  )
}

fn row_for(
  db: State,
  viewer_id: Str,
  id: Str,
  circuit: Circuit,
  vital_ids: Set<Text>,
  load: Load,
  deadlines: Map<Text, Moment?>,
  blackout: Blackout,
  now: Moment,
) -> Row {
  // Another of its building's heaters may run out sooner.
  freezes_at = freezing.time_left(circuit, blackout.began, now).map(left => {
    min(now + left, deadlines[unicode.name_key(circuit.details.building)] else now + left)
  })

  Row {
    id,
    name: circuit.name(),
    building: circuit.details.building,
    running: circuit.running(),
    is_measured: circuit.measured is not none,
    surge: circuit.surge(),
    needs: circuits.prerequisite_of(db, circuit.details)?.name(),
    freezes_at,
    is_vital: vital_ids.has(id),
    is_given_up: db.heats_given_up(circuit),
    status: status_of(circuit, db.prerequisite_position(circuit), load, now),
    switched_by: circuit.last_switch.map(switch => account.name_of(db, switch.by)),
    switched_by_id: circuit.last_switch?.by,
    breaker: Breaker(id, circuit, blackout),
    undo_until: undo_deadline(circuit, viewer_id, now),
  }
}

fn undo_deadline(circuit: Circuit, viewer_id: Str, now: Moment) -> Moment? {
  (switch, _) = (try circuit.last_switch, try circuit.undo_chance)
  until = switch.at + undo_window
  if access.may_undo(viewer_id, switch) and switch.at <= now < until { until } else { none }
}

fn status_of(circuit: Circuit, prerequisite: Position?, load: Load, now: Moment) -> Status {
  claim (result is :offered)
    == (not circuit.is_on()
      and (prerequisite is none or (prerequisite is some(:on(ends)) and ends <= now))
      and max(load.running, load.drawn) + circuit.surge() <= load.limit)

  if circuit.last_switch?.position is some(:on(surge_ends)) {
    return if now < surge_ends { :starting(surge_ends) } else { :on }
  }

  match load.obstacle(circuit.surge(), prerequisite, now) {
    some(obstacle) => :blocked(obstacle)
    none => :offered
  }
}

// Nothing calls this. It proves that a technician who presses a button that the board offered is
// never refused, then or later, unless someone has changed the station in between.
pub fn offer_is_accepted(
  user: User,
  edit db: State,
  edit tx: Tx,
  shown_at: Now,
  position: Size,
) -> Bool fails nothing {
  claim result

  if tx.role < Role.technician.rank or tx.now < shown_at { return true }
  shown = current(user, db, shown_at) catch _ { return false }
  board = shown else return true
  row = board.rows.get(position) else return true
  if board.blackout is none or row.status is not :offered { return true }

  // The offer was worked out when it was shown, and still holds now.
  proof headroom.waiting_adds_no_load(db, shown_at, tx.now)
  switching.switch_on(user, edit db, edit tx, Seen.of(row.breaker)) catch _ { return false }
  db.circuits.get(row.id)?.is_on() == true
}
