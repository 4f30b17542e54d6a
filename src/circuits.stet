// The engineer's list of circuits.
import calls { Edit, Seen }
import fields
import time
import unicode
import server/backend { Tx, User }
import ./access
import ./chains
import ./circuit { Circuit, Details }
import ./giving_up
import ./log
import ./state { State }
import ./vital

pub type Endurance = time.Seconds where it >= 0s

// A row of the list. `needs` is its prerequisite's name. It may count as vital without being
// marked.
pub data Listed {
  key id: Text,
  name: Text,
  building: Text,
  running: Int,
  is_measured: Bool,
  surge: Int,
  needs: Text?,
  endurance: Endurance?,
  is_marked: Bool,
  is_vital: Bool,
}

pub Listed is fields.Fields

export query list(_user: User, db: State) -> List<Listed> {
  saved = db.circuits.all().to_map()
  vital_ids = vital.counted(saved)
  saved.map((id, circuit) => listed(db, id, circuit, is_vital: vital_ids.has(id)))
}

fn listed(db: State, id: Str, circuit: Circuit, is_vital: Bool) -> Listed {
  Listed {
    id,
    name: circuit.name(),
    building: circuit.details.building,
    running: circuit.running(),
    is_measured: circuit.measured is not none,
    surge: circuit.surge(),
    needs: prerequisite_of(db, circuit.details)?.name(),
    endurance: circuit.details.endurance(),
    is_marked: circuit.details.is_vital,
    is_vital,
  }
}

export query details_of(_user: User, db: State, id: Text) -> Details { find(db, id).details }

export mutation add(_user: User, edit db: State, edit tx: Tx, details: Details) -> Text {
  access.check_engineer(tx)
  insert(edit db, edit tx, details)
}

// Returns the new circuit's id.
pub fn insert(edit db: State, edit tx: Tx, details: Details) -> Text {
  // The sample station, which inserts many in one change, is proved from this.
  claim if succeeds and chains.all_end((old db).circuits.contents()) {
    chains.all_end(db.circuits.contents())
  }

  claim every key in db.given_up { (old db).given_up.has(key) }

  id = tx.new_id()
  check_details(db, id, details)
  db.circuits.insert(id, Circuit { details })
  proof chains.saving_makes_no_loop((old db).circuits.contents(), db.circuits.contents(), id)
  giving_up.follow_list_or_refuse(edit db)
  log.write(edit db, edit tx, :added(details.name))
  id
}

export mutation update(
  _user: User,
  edit db: State,
  edit tx: Tx,
  id: Text,
  change: Edit<Details>,
) -> Details {
  access.check_engineer(tx)
  var circuit = find(db, id)
  details = change.over(circuit.details)
  check_details(db, id, details)

  // A new estimate means that the equipment has changed, or that the measurement was wrong. During
  // a blackout that takes another measurement, or the board could show room that isn't there.
  if db.blackout is none and details.running != circuit.details.running { circuit.measured = none }
  circuit.details = details
  if circuit.is_on() and db.prerequisite_position(circuit) is some(:off) {
    fail calls.invalid("This circuit is on, so it can't need one that's off.", field: "needs")
  }

  db.circuits.put(id, circuit)
  proof chains.saving_makes_no_loop((old db).circuits.contents(), db.circuits.contents(), id)
  giving_up.follow_list_or_refuse(edit db)
  log.write(edit db, edit tx, :corrected(details.name))
  details
}

export mutation remove(_user: User, edit db: State, edit tx: Tx, id: Text, seen: Seen<Details>) {
  access.check_engineer(tx)
  circuit = find(db, id)
  seen.check_unchanged(circuit.details)
  if circuit.is_on() { fail calls.invalid("It can't be removed while it's on.") }
  if db.circuits.count_by(it => it.needs, id) > 0 {
    names = db.circuits.all_with_key(it => it.needs, id).map(row => row.value().name())
    fail calls.invalid("It can't be removed while it's needed by {names.join(", ")}.")
  }

  db.circuits.remove(id)
  giving_up.follow_list_or_refuse(edit db)
  log.write(edit db, edit tx, :removed(circuit.name()))
}

pub fn find(db: State, id: Str) -> Circuit {
  db.circuits.get(id) else fail calls.not_found("That circuit isn't on the list any more.")
}

pub fn prerequisite_of(db: State, details: Details) -> Circuit? {
  db.circuits.get(try details.needs)
}

fn check_details(db: State, id: Str, details: Details) {
  if db.circuits.find(it => it.name, unicode.name_key(details.name)) is some((other, _))
      and other != id {
    fail calls.invalid("Another circuit has that name.", field: "name")
  }

  if details.surge < details.running {
    fail calls.invalid("The surge includes the running load, so it can't be less.", field: "surge")
  }

  if details.needs is some(prerequisite) { check_prerequisite(db, id, prerequisite) }
}

fn check_prerequisite(db: State, id: Str, prerequisite: Str) {
  if not db.circuits.has(prerequisite) {
    fail calls.invalid("That circuit isn't on the list any more.", field: "needs")
  }

  if not ends_without(db, prerequisite, id) {
    fail calls.invalid(
      "That would make a loop, in which nothing could start first.",
      field: "needs",
    )
  }
}

// Whether the chain of prerequisites from `first` comes to an end without reaching `avoided`.
fn ends_without(db: State, first: Str, avoided: Str) -> Bool {
  claim result == chains.ends_within(db.circuits.contents(), first, db.circuits.size(), avoided)

  var id = Text(first)
  for done in 0..db.circuits.size() {
    invariant chains.ends_within(db.circuits.contents(), first, db.circuits.size(), avoided)
      == chains.ends_within(db.circuits.contents(), id, db.circuits.size() - done, avoided)

    if id == avoided { return false }
    circuit = db.circuits.get(id) else return false
    id = circuit.details.needs else return true
  }

  false
}
