// What technicians record during a blackout. Changes take effect one at a time, so each is checked
// against all that anyone has recorded before it, whatever its own screen was showing.
import calls { Seen }
import server/backend { Tx, User }
import ../share/words
import ./access
import ./account
import ./circuit { Circuit, Position, Switch, Watts }
import ./circuits
import ./freezing
import ./generator { Generator, Obstacle }
import ./state { Blackout, State }

// A circuit's breaker as a screen showed it. Its `revision` is new with each switch and each
// blackout, so a press that arrives late can't undo a newer one.
pub data Breaker { circuit_id: Text, revision: Text }

pub fn Breaker.new(id: Str, circuit: Circuit, blackout: Blackout) -> Breaker {
  Breaker { circuit_id: id, revision: circuit.last_switch?.id else blackout.id }
}

export mutation switch_on(_user: User, edit db: State, edit tx: Tx, seen: Seen<Breaker>) {
  access.check_technician(tx)
  id = seen.value.circuit_id
  var circuit = circuit_to_switch(db, seen, to_on: true)
  generator = db.generator else fail calls.invalid("Set the generator's limit first.")
  load = db.load(generator, tx.now)
  if load.obstacle(circuit.surge(), db.has_prerequisite(circuit)) is some(obstacle) {
    fail calls.invalid(explain(db, circuit, obstacle))
  }

  record(edit circuit, :on(tx.now + generator.surge_time()), edit tx, current_blackout(db).began)
  db.circuits.put(id, circuit)
}

export mutation switch_off(_user: User, edit db: State, edit tx: Tx, seen: Seen<Breaker>) {
  access.check_technician(tx)
  id = seen.value.circuit_id
  var circuit = circuit_to_switch(db, seen, to_on: false)

  // Recording these as off too would be wrong if their breakers were still closed.
  if db.circuits.count_by(it => it.running_on, id) > 0 {
    names = db.circuits.all_with_key(it => it.running_on, id).map(row => row.value().name())
    fail calls.invalid("{circuit.name()} is still needed. First switch off {names.join(", ")}.")
  }

  record(edit circuit, :off, edit tx, current_blackout(db).began)
  db.circuits.put(id, circuit)
}

// A measurement is saved even if it shows an overload, since refusing it would only hide that.
// `seen` is the load that it's meant to replace.
export mutation measure(
  _user: User,
  edit db: State,
  edit tx: Tx,
  id: Text,
  seen: Seen<Int>,
  watts: Watts,
) {
  access.check_technician(tx)
  _ = current_blackout(db)
  var circuit = circuits.find(db, id)
  message = "Someone has just changed this load to {words.watts(circuit.running())}."
  seen.check_unchanged(circuit.running(), message: message)
  circuit.measured = watts
  db.circuits.put(id, circuit)
}

fn record(edit circuit: Circuit, position: Position, edit tx: Tx, began: Moment) {
  // Flicking a breaker wins a building no time, which would hide that it's about to freeze.
  claim freezing.chill(circuit, began, tx.now) == freezing.chill(old circuit, began, tx.now)

  chill = freezing.chill(circuit, began, tx.now)
  circuit.last_switch = Switch { id: tx.new_id(), position, at: tx.now, by: tx.user_id, chill }
}

pub fn current_blackout(db: State) -> Blackout {
  db.blackout else fail calls.invalid("There's no blackout now, so nothing was recorded.")
}

fn circuit_to_switch(db: State, seen: Seen<Breaker>, to_on: Bool) -> Circuit {
  (blackout, id) = (current_blackout(db), seen.value.circuit_id)
  circuit = circuits.find(db, id)
  if circuit.is_on() == to_on {
    switch = circuit.last_switch else fail calls.invalid("{circuit.name()} is already off.")
    (who, way) = (account.name_of(db, switch.by), if to_on { "on" } else { "off" })
    fail calls.invalid("{who} has already switched {circuit.name()} {way}.")
  }

  message = "{circuit.name()} has been switched since you saw it. Check it, and try again."
  seen.check_unchanged(Breaker(id, circuit, blackout), message: message)
  circuit
}

fn explain(db: State, circuit: Circuit, obstacle: Obstacle) -> Text {
  reason = match obstacle {
    :prerequisite_is_off => "It needs {circuits.prerequisite_of(db, circuit.details)?.name() else "another circuit"} first."
    :no_room(short) => "Its surge would put the generator {words.watts(short)} over its limit."
    :another_is_starting => "Another circuit is still starting, and both surges won't fit."
  }

  "Leave {circuit.name()} off. {reason}"
}
