import calls
import unicode
import server/backend { Tx, User }
import ./access
import ./circuit { Circuit }
import ./log
import ./state { State }
import ./vital

// These take the blackout's id, so that a screen that's out of date can't decide for a later one.
export mutation give_up(
  _user: User,
  edit db: State,
  edit tx: Tx,
  blackout_id: Text,
  building: Text,
) {
  claim leaves_clocks_alone(old db, db)

  access.check_engineer(tx)
  (key, name) = find(db, blackout_id, building)
  if db.given_up.has(key) { fail calls.invalid("{name} has already been given up.") }
  db.given_up.push(key)
  heaters = vital_heaters_given_up(db)
  if not heaters.is_empty() {
    fail calls.invalid("{name} can't be given up, since it has vital heating: {names_of(heaters)}.")
  }

  log.write(edit db, edit tx, :gave_up(name))
}

export mutation take_back(
  _user: User,
  edit db: State,
  edit tx: Tx,
  blackout_id: Text,
  building: Text,
) {
  claim leaves_clocks_alone(old db, db)

  access.check_engineer(tx)
  (key, name) = find(db, blackout_id, building)
  if not db.given_up.has(key) { fail calls.invalid("{name} isn't given up.") }
  db.given_up.retain(other => other != key)
  log.write(edit db, edit tx, :took_back(name))
}

// The countdowns, and what a technician may record, are worked out from just these.
spec fn leaves_clocks_alone(before: State, after: State) -> Bool {
  identical(after.circuits, before.circuits)
    and after.blackout == before.blackout
    and after.generator == before.generator
}

// Call this after each change to the list of circuits. It drops the mark of a building that has no
// heater left, and refuses a change that would give a given-up building a vital one.
pub fn follow_list_or_refuse(edit db: State) {
  db.given_up = db.given_up.filter(key => heater_of(db, key) is not none)
  heaters = vital_heaters_given_up(db)
  first = heaters.first() else return
  names = names_of(heaters.filter(it => it.details.heats() == first.details.heats()))
  fail calls.invalid(
    "{first.details.building} has been given up, and that would make its heating vital: {names}."
  )
}

fn names_of(circuits: [Circuit]) -> Text { circuits.map(circuit => circuit.name()).join(", ") }

// Returns the building's key, and its name as the list spells it.
fn find(db: State, blackout_id: Str, building: Str) -> (Text, Text) {
  claim if succeeds {
    db.blackout is not none and result.0 == unicode.name_key(result.1)
  }

  claim if succeeds {
    db.circuits.all().values().any(it => it.details.heats() == result.0)
  }

  if db.blackout?.id != blackout_id { fail calls.invalid("That blackout isn't under way.") }
  key = unicode.name_key(building)
  heater = heater_of(db, key) else fail calls.invalid("No circuit on the list heats that building.")
  (key, heater.details.building)
}

fn heater_of(db: State, key: Str) -> Circuit? {
  claim if result is some(heater) { heater.details.heats() == key }
  claim (result is none)
    == db.circuits.all().values().all(circuit => circuit.details.heats() != key)

  copy db.circuits.all().values().first_where(circuit => circuit.details.heats() == key)
}

fn vital_heaters_given_up(db: State) -> List<Circuit> {
  spec saved = db.circuits.all().to_map()
  claim if result.is_empty() and not db.given_up.is_empty() {
    every id, circuit in saved {
      not (vital.counted(saved).has(id) and db.heats_given_up(circuit))
    }
  }

  if db.given_up.is_empty() { return [] }
  circuits = db.circuits.all().to_map()
  vital_ids = vital.counted(circuits)
  circuits.filter((id, circuit) => vital_ids.has(id) and db.heats_given_up(circuit)).values()
}
