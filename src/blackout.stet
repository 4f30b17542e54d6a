// Setting the generator's limit, and declaring and ending a blackout.
import calls { Edit }
import server/backend { Tx, User }
import ./access
import ./circuit { Circuit, LeftCold }
import ./freezing
import ./generator { Generator }
import ./log
import ./state { Blackout, PastBlackout, State }

pub type MinutesAgo = Int
  where 0 <= it <= 10_080, "Enter from 0 to 10,080 minutes, which is a week."

export query generator_of_station(_user: User, db: State) -> Generator? { db.generator }

// The limit may be lowered below the load, as when the generator falters. The board then shows an
// overload.
// allow(mass-assignment): every field of a Generator is the engineer's to set.
export mutation set_generator(
  _user: User,
  edit db: State,
  edit tx: Tx,
  change: Edit<Generator?>,
) -> Generator? {
  access.check_engineer(tx)
  generator = change.over(db.generator) else fail calls.invalid("Enter the generator's limit.")
  db.generator = generator
  log.write(edit db, edit tx, :set_generator(generator.limit, generator.surge_seconds))
  generator
}

// The buildings began to cool when the power failed, which may be well before it's declared.
export mutation declare(_user: User, edit db: State, edit tx: Tx, minutes_ago: MinutesAgo) {
  access.check_engineer(tx)
  if db.blackout is not none { fail calls.invalid("A blackout has already been declared.") }
  if db.generator is none { fail calls.invalid("Set the generator's limit first.") }
  db.blackout = Blackout { id: tx.new_id(), began: tx.now - 1m * minutes_ago }
  log.write(edit db, edit tx, :declared)
}

// This takes the blackout's id, so that a screen that's out of date can't end a later one.
export mutation end(_user: User, edit db: State, edit tx: Tx, id: Text) {
  access.check_engineer(tx)
  began = if db.blackout is some(current) and current.id == id {
    current.began
  } else {
    fail calls.invalid("That blackout has already ended.")
  }

  clear_switches(edit db, began, tx.now)
  log.write(edit db, edit tx, :ended)
  db.past_blackouts.insert(id, PastBlackout { began, ended: tx.now })
  db.blackout = none
  db.given_up = []
}

// Each heater's clock is kept, since main power may fail again before it has warmed up.
fn clear_switches(edit db: State, began: Moment, now: Moment) {
  // The rules about prerequisites and clocks are proved from this.
  claim every id: Text {
    db.circuits.row(id) == (old db).circuits.row(id).map(was => on_main_power(was, began, now))
  }

  ids = db.circuits.keys_in(:all)
  for done, id in ids {
    invariant every i in 0..done {
      db.circuits.row(ids[i])
        == (old db).circuits.row(ids[i]).map(was => on_main_power(was, began, now))
    }

    invariant every other: Text {
      ids[..done].has(other) or db.circuits.row(other) == (old db).circuits.row(other)
    }

    _ = db.circuits.update(id, circuit => circuit = on_main_power(circuit, began, now))
  }
}

fn on_main_power(circuit: Circuit, began: Moment, now: Moment) -> Circuit {
  left_cold = LeftCold { at: now, chill: freezing.chill(circuit, began, now) }
  Circuit { ..circuit, last_switch: none, left_cold, undo_chance: none }
}

// For after a drill, or a blackout that was declared by mistake.
export mutation mark_warm(_user: User, edit db: State, edit tx: Tx) {
  access.check_engineer(tx)
  if db.blackout is not none { fail calls.invalid("That can't be done during a blackout.") }
  forget_cold(edit db)
}

fn forget_cold(edit db: State) {
  // The rules are proved from this.
  claim every id: Text {
    db.circuits.row(id)?.details == (old db).circuits.row(id)?.details
      and db.circuits.row(id)?.last_switch == (old db).circuits.row(id)?.last_switch
      and db.circuits.row(id)?.undo_chance == (old db).circuits.row(id)?.undo_chance
  }

  for id in db.circuits.keys_in(:all) {
    invariant every other: Text {
      db.circuits.row(other)?.details == (old db).circuits.row(other)?.details
        and db.circuits.row(other)?.last_switch == (old db).circuits.row(other)?.last_switch
        and db.circuits.row(other)?.undo_chance == (old db).circuits.row(other)?.undo_chance
    }

    _ = db.circuits.update(id, circuit => circuit.left_cold = none)
  }
}
