// What technicians record during a blackout. Changes take effect one at a time, so each is checked
// against all that anyone has recorded before it, whatever its own screen was showing.
import calls { Seen }
import server/backend { Tx, User }
import ../share/words
import ./access
import ./account
import ./circuit { Circuit, Position, Switch, UndoChance, Watts, undo_window }
import ./circuits
import ./freezing
import ./generator { Obstacle }
import ./headroom
import ./log
import ./roles { Role }
import ./state { Blackout, State }

// A circuit's breaker as a screen showed it. Its `revision` is new with each switch and each
// blackout, so a press that arrives late can't undo a newer one.
pub data Breaker { circuit_id: Text, revision: Text }

pub fn Breaker.new(id: Str, circuit: Circuit, blackout: Blackout) -> Breaker {
  Breaker { circuit_id: id, revision: circuit.last_switch?.id else blackout.id }
}

export mutation switch_on(_user: User, edit db: State, edit tx: Tx, seen: Seen<Breaker>) {
  spec wanted = seen.value.circuit_id
  claim succeeds
    == (old tx.role >= Role.technician.rank
      and (old db).blackout is some(blackout)
      and (old db).circuits.row(wanted) is some(saved)
      and seen.value == Breaker(wanted, saved, blackout)
      and headroom.may_start(old db, saved, old tx.now))
  claim if succeeds {
    db.circuits.row(wanted) is some(saved) and headroom.is_on(saved)
  }

  claim db.circuits.differs_only_at((old db).circuits, wanted)

  access.check_technician(tx)
  id = seen.value.circuit_id
  var circuit = circuit_to_switch(db, seen, to_on: true)
  generator = db.generator else panic("a blackout is only declared once there's a generator")
  load = db.load(generator, tx.now)
  if load.obstacle(circuit.surge(), db.prerequisite_position(circuit), tx.now) is some(obstacle) {
    fail calls.invalid(explain(db, circuit, obstacle))
  }

  record(edit circuit, :on(tx.now + generator.surge_time()), edit tx, current_blackout(db).began)
  db.circuits.put(id, circuit)
  log.write(edit db, edit tx, :switched_on(circuit.name()))
}

export mutation switch_off(_user: User, edit db: State, edit tx: Tx, seen: Seen<Breaker>) {
  access.check_technician(tx)
  id = seen.value.circuit_id
  var circuit = circuit_to_switch(db, seen, to_on: false)

  // Recording these as off too would be wrong if their breakers were still closed.
  dependents = db.circuits.all().values().filter(it => it.is_on() and it.details.needs == id)
  if not dependents.is_empty() {
    names = dependents.map(it => it.name())
    fail calls.invalid("{circuit.name()} is still needed. First switch off {names.join(", ")}.")
  }

  :on(surge_ends) = circuit.last_switch?.position else panic("it's on")
  record(edit circuit, :off, edit tx, current_blackout(db).began)
  circuit.undo_chance = UndoChance { surge_ends }
  db.circuits.put(id, circuit)
  prove every it in db.circuits.all().values() { not it.is_on() or it.details.needs != id }
  log.write(edit db, edit tx, :switched_off(circuit.name()))
}

// The breaker was never opened, so there's no new surge, though the last one may not have passed.
export mutation undo_switch_off(_user: User, edit db: State, edit tx: Tx, seen: Seen<Breaker>) {
  spec wanted = seen.value.circuit_id
  claim succeeds
    == (old tx.role >= Role.technician.rank
      and (old db).blackout is some(blackout)
      and (old db).circuits.row(wanted) is some(saved)
      and seen.value == Breaker(wanted, saved, blackout)
      and headroom.may_undo(old db, saved, old tx.user_id, old tx.now))
  claim if succeeds {
    db.circuits.row(wanted) is some(saved) and headroom.is_on(saved)
  }

  claim db.circuits.differs_only_at((old db).circuits, wanted)

  access.check_technician(tx)
  id = seen.value.circuit_id
  var circuit = circuit_to_switch(db, seen, to_on: true)
  chance = chance_to_undo(circuit, tx)
  record(edit circuit, :on(chance.surge_ends), edit tx, current_blackout(db).began)

  // While it was recorded as off, its room may have gone, or its prerequisite.
  generator = db.generator else panic("a blackout is only declared once there's a generator")
  (load, watts) = (db.load(generator, tx.now), circuit.draw(tx.now))
  if load.obstacle(watts, db.prerequisite_position(circuit), tx.now) is some(obstacle) {
    fail undo_refusal(circuit, explain_undo(db, circuit, obstacle))
  }

  db.circuits.put(id, circuit)
  log.write(edit db, edit tx, :undid_switch_off(circuit.name()))
}

fn chance_to_undo(circuit: Circuit, tx: Tx) -> UndoChance {
  (some(switch), some(chance)) = (circuit.last_switch, circuit.undo_chance) else fail calls.invalid(
    "Only a switch-off can be undone, and not once a trip has been reported."
  )

  access.check_may_undo(tx, switch)
  if tx.now < switch.at {
    fail undo_refusal(circuit, "The server's clock has been set back since the switch-off.")
  }

  if tx.now >= switch.at + undo_window {
    fail undo_refusal(circuit, "The five minutes for an undo have passed.")
  }

  chance
}

// Its load is on the generator, and in none of the sums.
fn undo_refusal(circuit: Circuit, reason: Str) -> calls.CallError {
  calls.invalid("{reason} {circuit.name()} is still recorded as off, so open its breaker.")
}

// When the generator trips, everything goes dark at once. `seen` has the circuits that were on, so
// a second report of the same trip can't mark off one that has been restored since.
export mutation trip(_user: User, edit db: State, edit tx: Tx, seen: Seen<List<Breaker>>) {
  access.check_technician(tx)
  blackout = current_blackout(db)
  closed = db.circuits.all().to_map().filter((_, circuit) => circuit.is_on())
  if closed.is_empty() {
    fail calls.invalid("Every circuit is already recorded as off.")
  }

  message = "Someone has switched a circuit since you saw the board. Check it, and try again."
  seen.check_unchanged(
    closed.map((id, circuit) => Breaker(id, circuit, blackout)),
    message: message,
  )
  switch_all_off(edit db, edit tx, blackout.began)
  log.write(edit db, edit tx, :tripped)
}

fn switch_all_off(edit db: State, edit tx: Tx, began: Moment) {
  // The rules about prerequisites and measurements are proved from this.
  claim every id: Text {
    db.circuits.row(id)?.details == (old db).circuits.row(id)?.details
      and db.circuits.row(id)?.measured == (old db).circuits.row(id)?.measured
      and db.circuits.row(id)?.is_on() != true
      and db.circuits.row(id)?.undo_chance is none
  }

  claim every it in db.circuits.all().values() { not it.is_on() and it.undo_chance is none }

  ids = db.circuits.keys_in(:all)
  for done, id in ids {
    invariant every i in 0..done { db.circuits.row(ids[i])?.is_on() != true }
    invariant every i in 0..done { db.circuits.row(ids[i])?.undo_chance is none }
    invariant every other: Text {
      db.circuits.row(other)?.details == (old db).circuits.row(other)?.details
        and db.circuits.row(other)?.measured == (old db).circuits.row(other)?.measured
    }

    var circuit = db.circuits.get(id) else continue
    if not circuit.is_on() and circuit.undo_chance is none { continue }
    if circuit.is_on() { record(edit circuit, :off, edit tx, began) }
    circuit.undo_chance = none
    db.circuits.put(id, circuit)
  }
}

// A measurement is saved even if it shows an overload, since refusing it would only hide that.
// `seen` is the load that it's meant to replace.
export mutation measure(
  _user: User,
  edit db: State,
  edit tx: Tx,
  id: Text,
  seen: Seen<Int>,
  watts: Watts,
) {
  access.check_technician(tx)
  _ = current_blackout(db)
  var circuit = circuits.find(db, id)
  message = "Someone has just changed this load to {words.watts(circuit.running())}."
  seen.check_unchanged(circuit.running(), message: message)
  circuit.measured = watts
  db.circuits.put(id, circuit)
  log.write(edit db, edit tx, :measured(circuit.name(), watts))
}

fn record(edit circuit: Circuit, position: Position, edit tx: Tx, began: Moment) {
  // Flicking a breaker wins a building no time, which would hide that it's about to freeze.
  claim freezing.chill(circuit, began, tx.now) == freezing.chill(old circuit, began, tx.now)

  chill = freezing.chill(circuit, began, tx.now)
  circuit.last_switch = Switch { id: tx.new_id(), position, at: tx.now, by: tx.user_id, chill }
  circuit.undo_chance = none
}

fn current_blackout(db: State) -> Blackout {
  db.blackout else fail calls.invalid("There's no blackout now, so nothing was recorded.")
}

fn circuit_to_switch(db: State, seen: Seen<Breaker>, to_on: Bool) -> Circuit {
  (blackout, id) = (current_blackout(db), seen.value.circuit_id)
  circuit = circuits.find(db, id)
  if circuit.is_on() == to_on {
    switch = circuit.last_switch else fail calls.invalid("{circuit.name()} is already off.")
    (who, way) = (account.name_of(db, switch.by), if to_on { "on" } else { "off" })
    fail calls.invalid("{who} has already switched {circuit.name()} {way}.")
  }

  message = "{circuit.name()} has been switched since you saw it. Check it, and try again."
  seen.check_unchanged(Breaker(id, circuit, blackout), message: message)
  circuit
}

fn explain(db: State, circuit: Circuit, obstacle: Obstacle) -> Text {
  prerequisite = circuits.prerequisite_of(db, circuit.details)?.name() else "another circuit"
  reason = match obstacle {
    :prerequisite_is_off => "It needs {prerequisite} first."
    :prerequisite_is_starting(_) => "It's waiting for {prerequisite} to finish starting."
    :no_room(short) => "Its surge would put the generator {words.watts(short)} over its limit."
    :another_is_starting => "Another circuit is still starting, and both surges won't fit."
  }

  "Leave {circuit.name()} off. {reason}"
}

fn explain_undo(db: State, circuit: Circuit, obstacle: Obstacle) -> Text {
  prerequisite = circuits.prerequisite_of(db, circuit.details)?.name() else "another circuit"
  match obstacle {
    :prerequisite_is_off => "It needs {prerequisite}, which is off."
    :prerequisite_is_starting(_) => "It needs {prerequisite}, which is still starting."
    :no_room(short) => "An undo would put the generator {words.watts(short)} over its limit."
    :another_is_starting => "There's no room for an undo while another circuit is starting."
  }
}
