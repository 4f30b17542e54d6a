// Setting the generator's limit, and declaring and ending a blackout.
import calls { Edit }
import server/backend { Tx, User }
import ./access
import ./generator { Generator }
import ./state { Blackout, State }

pub type MinutesAgo = Int
  where 0 <= it <= 10_080, "Enter from 0 to 10,080 minutes, which is a week."

export query generator_of_station(_user: User, db: State) -> Generator? { db.generator }

// The limit may be lowered below the load, as when the generator falters. The board then shows an
// overload.
// allow(mass-assignment): every field of a Generator is the engineer's to set.
export mutation set_generator(
  _user: User,
  edit db: State,
  edit tx: Tx,
  change: Edit<Generator?>,
) -> Generator? {
  access.check_engineer(tx)
  db.generator = change.over(db.generator) else fail calls.invalid("Enter the generator's limit.")
  db.generator
}

// The buildings began to cool when the power failed, which may be well before it's declared.
export mutation declare(_user: User, edit db: State, edit tx: Tx, minutes_ago: MinutesAgo) {
  access.check_engineer(tx)
  if db.blackout is not none { fail calls.invalid("A blackout has already been declared.") }
  if db.generator is none { fail calls.invalid("Set the generator's limit first.") }
  db.blackout = Blackout { id: tx.new_id(), began: tx.now - 1m * minutes_ago }
}

// This takes the blackout's id, so that a screen that's out of date can't end a later one.
export mutation end(_user: User, edit db: State, edit tx: Tx, id: Text) {
  access.check_engineer(tx)
  if db.blackout?.id != id { fail calls.invalid("That blackout has already ended.") }
  db.blackout = none
  clear_switches(edit db)
}

fn clear_switches(edit db: State) {
  // The rules about prerequisites are proved from this.
  claim every id: Text {
    db.circuits.row(id)?.details == (old db).circuits.row(id)?.details
      and db.circuits.row(id)?.last_switch is none
  }

  ids = db.circuits.keys_in(:all)
  for done, id in ids {
    invariant every i in 0..done { db.circuits.row(ids[i])?.last_switch is none }
    invariant every other: Text {
      db.circuits.row(other)?.details == (old db).circuits.row(other)?.details
    }

    _ = db.circuits.update(id, circuit => circuit.last_switch = none)
  }
}
