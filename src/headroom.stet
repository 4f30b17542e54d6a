// The brief's sums, and the rules for offering a circuit and for an undo, in terms of the saved
// rows. Only proofs use these. They call none of the code that they judge, so that one slip can't
// change both.
import ./circuit { Circuit }
import ./state { State }

pub spec fn is_on(circuit: Circuit) -> Bool { circuit.last_switch?.position is some(:on(_)) }

pub spec fn running_watts(circuit: Circuit) -> Int { circuit.measured else circuit.details.running }

pub spec fn surge_watts(circuit: Circuit) -> Int {
  max(circuit.details.surge, running_watts(circuit))
}

pub spec fn listed(db: State) -> List<Circuit> { db.circuits.entries().map(entry => entry.1) }

pub spec fn running_load(db: State) -> Int {
  listed(db).sum(circuit => if is_on(circuit) { running_watts(circuit) } else { 0 })
}

// This counts each circuit that's still starting at its surge.
pub spec fn drawn_load(db: State, now: Moment) -> Int {
  listed(db).sum(circuit => match circuit.last_switch?.position {
    some(:on(surge_ends)) if now < surge_ends => surge_watts(circuit)
    some(:on(_)) => running_watts(circuit)
    else => 0
  })
}

pub spec fn may_start(db: State, circuit: Circuit, now: Moment) -> Bool {
  can_carry(db, circuit, surge_watts(circuit), now)
}

// When this person's chance to undo the circuit's switch-off will end, if they have one now.
pub spec fn undo_deadline(circuit: Circuit, user_id: Str, now: Moment) -> Moment? {
  switch = circuit.last_switch else return none
  is_open = circuit.undo_chance is not none and switch.at <= now < switch.at + 5m
  if is_open and switch.by == user_id { switch.at + 5m } else { none }
}

// An undo only needs room for a surge if the one that was under way hasn't passed.
pub spec fn may_undo(db: State, circuit: Circuit, user_id: Str, now: Moment) -> Bool {
  chance = circuit.undo_chance else return false
  watts = if now < chance.surge_ends { surge_watts(circuit) } else { running_watts(circuit) }
  undo_deadline(circuit, user_id, now) is not none and can_carry(db, circuit, watts, now)
}

spec fn can_carry(db: State, circuit: Circuit, watts: Int, now: Moment) -> Bool {
  not is_on(circuit)
    and (if circuit.details.needs is some(id) {
      db.circuits.contents().get(id) is some(first)
        and first.last_switch?.position is some(:on(surge_ends))
        and surge_ends <= now
    })
    and db.generator is some(generator)
    and drawn_load(db, now) + watts <= generator.limit
}

// A surge can only end as time passes, so waiting takes no room away.
pub proof fn waiting_adds_no_load(db: State, earlier: Moment, later: Moment) {
  require earlier <= later

  claim drawn_load(db, later) <= drawn_load(db, earlier)
}
