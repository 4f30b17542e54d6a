// The conditions behind the rules in state.stet. Each compares the State before a change with the
// State after it. The mutations make their own checks, so that one slip can't get past both.
import unicode
import ./chains
import ./circuit { Circuit, LeftCold }
import ./freezing
import ./state { Event, State }
import ./vital

// ## Who may change what

pub fn only_own_name_changes(before: State, after: State, user_id: Str) -> Bool {
  after.names.all_changes(before.names, (id, _, _) => id == user_id)
}

pub fn setup_is_unchanged(before: State, after: State) -> Bool {
  list_is_unchanged(before, after)
    and after.generator == before.generator
    and after.blackout == before.blackout
    and after.past_blackouts.all_changes(before.past_blackouts, (_, _, _) => false)
}

fn list_is_unchanged(before: State, after: State) -> Bool {
  after.circuits.all_changes(before.circuits, (_, was, now) => was?.details == now?.details)
}

pub fn nothing_is_recorded(before: State, after: State) -> Bool {
  circuits_are_unchanged(before, after)
    and after.log.all_changes(before.log, (_, _, _) => false)
    and after.rest_of_break == before.rest_of_break
    and after.offs_of_break == before.offs_of_break
}

fn circuits_are_unchanged(before: State, after: State) -> Bool {
  after.circuits.all_changes(before.circuits, (_, was, now) => was == now)
}

// ## The generator

// A circuit that comes on fits on top of all that was drawn before. It then counts at its surge for
// the whole of the generator's surge time, which no later change can cut short while it's on. An
// undo starts no surge, and `stays_within_limit` sees that there's room for it.
pub fn surges_fit(before: State, after: State, now: Moment) -> Bool {
  after.circuits.all_changes(before.circuits, (_, old_row, new_row) => {
    circuit = new_row else return true
    if not circuit.is_on() { return true }
    if is_on(old_row) { return old_row?.last_switch == circuit.last_switch }
    if logs_undo(before, after, circuit) { return true }

    generator = before.generator else return false
    before.blackout is not none
      and total_draw(before, now) + circuit.surge() <= generator.limit
      and circuit.last_switch?.position == some(:on(now + generator.surge_time()))
  })
}

// This is the harm itself, so it also stops one change from starting two circuits that each fit.
pub fn stays_within_limit(before: State, after: State, now: Moment) -> Bool {
  nothing_comes_on = after.circuits.all_changes(
    before.circuits,
    (_, was, circuit) => is_on(was) or not is_on(circuit),
  )

  if nothing_comes_on { return true }

  added = after.circuits.total_change(before.circuits, circuit => circuit.draw(now))
  after.generator is some(generator) and i128(total_draw(before, now)) + added <= generator.limit
}

// Its load would still be on the generator, but in none of the sums.
pub fn no_live_circuit_is_removed(before: State, after: State) -> Bool {
  after.circuits.all_changes(before.circuits, (_, was, now) => not is_on(was) or now is not none)
}

// Losing a measurement could show room that isn't there. Each new one has its entry in the log.
pub fn measurements_are_kept(before: State, after: State) -> Bool {
  before.blackout is none or after.circuits.all_changes(before.circuits, (_, was, new_row) => {
    circuit = new_row else return true
    circuit.measured == was?.measured
      or (circuit.measured is some(watts) and logs(before, after, :measured(circuit.name(), watts)))
  })
}

fn total_draw(db: State, now: Moment) -> Int {
  db.circuits.all().values().sum(circuit => circuit.draw(now))
}

fn is_on(row: Circuit?) -> Bool { row is some(circuit) and circuit.is_on() }

// ## Undoing a switch-off

// The circuit goes back to the position that it had, so what's left of its surge still counts.
pub fn undos_are_own_and_prompt(before: State, after: State, user_id: Str, now: Moment) -> Bool {
  after.circuits.all_changes(before.circuits, (_, was, new_row) => {
    circuit = new_row else return true
    if is_on(was) or not circuit.is_on() or not logs_undo(before, after, circuit) { return true }

    (some(switch_off), some(chance)) = (was?.last_switch, was?.undo_chance) else return false
    before.blackout is not none
      and switch_off.by == user_id
      and 0s <= now - switch_off.at < 5m
      and circuit.last_switch?.position == some(:on(chance.surge_ends))
  })
}

// An undo is a switch too, so it uses up its chance. `entries_are_true` has a trip end them all.
pub fn undo_chances_follow_switch_offs(before: State, after: State, user_id: Str) -> Bool {
  after.circuits.all_changes(before.circuits, (_, was, new_row) => {
    circuit = new_row else return true
    chance = circuit.undo_chance else return true
    if circuit.last_switch == was?.last_switch { return was?.undo_chance == chance }

    was?.last_switch?.position == some(:on(chance.surge_ends))
      and not circuit.is_on()
      and circuit.last_switch?.by == user_id
      and logs(before, after, :switched_off(circuit.name()))
  })
}

fn logs_undo(before: State, after: State, circuit: Circuit) -> Bool {
  logs(before, after, :undid_switch_off(circuit.name()))
}

// ## The blackout

// Every heater's clock runs from `began`, so a later one would give them time that they haven't.
pub fn blackout_keeps_its_start(before: State, after: State, now: Moment) -> Bool {
  match (before.blackout, after.blackout) {
    (none, none) => true
    (none, some(declared)) => declared.began <= now
    (some(current), some(next)) => next == current
    (some(current), none) => after.past_blackouts.get(current.id)?.began == current.began
  }
}

pub fn blackout_has_generator(before: State, after: State) -> Bool {
  is_unchanged = after.blackout == before.blackout and after.generator == before.generator
  is_unchanged or after.blackout is none or after.generator is not none
}

// Even a switch-off that was left over would have its building go on cooling under main power.
pub fn switches_end_with_blackout(before: State, after: State) -> Bool {
  if after.blackout is not none { return true }
  if before.blackout is not none {
    return after.circuits.all().values().all(circuit => circuit.last_switch is none)
  }

  after.circuits.all_new_values(before.circuits, it => it.last_switch, switch => switch is none)
}

// A circuit's last switch holds its clock, so a new one has to take over from the old.
pub fn clocks_run_on(before: State, after: State, now: Moment) -> Bool {
  blackout = after.blackout else return true
  after.circuits.all_changes(before.circuits, (_, old_row, new_row) => {
    circuit = new_row else return true
    if circuit.last_switch == old_row?.last_switch { return true }

    (some(was), some(switch)) = (old_row, circuit.last_switch) else return false
    switch.at == now and switch.chill == freezing.chill(was, blackout.began, now)
  })
}

// The end of a blackout saves each heater's clock. Only an engineer can clear that, and not
// during a blackout.
pub fn cold_is_kept(before: State, after: State, now: Moment, is_engineer: Bool) -> Bool {
  if before.blackout is some(ended) and after.blackout is none {
    return before.circuits.keys_in(:all).all(id => {
      (some(was), some(circuit)) =
        (before.circuits.get(id), after.circuits.get(id)) else return true
      circuit.left_cold == LeftCold { at: now, chill: freezing.chill(was, ended.began, now) }
    })
  }

  (is_engineer and after.blackout is none)
    or after.circuits.all_changes(before.circuits, (_, was, circuit) => {
      circuit is none or circuit?.left_cold == was?.left_cold
    })
}

// ## The log

pub fn log_only_grows(before: State, after: State, user_id: Str) -> Bool {
  after.log.all_old_rows(before.log, _ => false)
    and after.log.all_new_values(before.log, entry => entry.by, by => by == user_id)
    and after.past_blackouts.all_old_rows(before.past_blackouts, _ => false)
}

pub fn changes_are_logged(before: State, after: State) -> Bool {
  before.blackout is none
    or circuits_are_unchanged(before, after)
    or after.log.size() > before.log.size()
}

// A trip and the end of a blackout each have one entry for all of the circuits that they take off.
pub fn switches_are_logged(before: State, after: State) -> Bool {
  after.circuits.all_changes(before.circuits, (_, was, new_row) => {
    circuit = new_row else return true
    if is_on(was) == circuit.is_on() { return true }
    if circuit.is_on() {
      return logs(before, after, :switched_on(circuit.name())) or logs_undo(before, after, circuit)
    }

    before.blackout is none
      or logs(before, after, :switched_off(circuit.name()))
      or logs(before, after, :tripped)
      or logs(before, after, :ended)
  })
}

fn logs(before: State, after: State, event: Event) -> Bool {
  not after.log.all_changes(before.log, (_, _, entry) => entry?.event != event)
}

pub fn entries_are_true(before: State, after: State, now: Moment) -> Bool {
  blackout_id = before.blackout?.id else after.blackout?.id
  after.log.all_changes(before.log, (key, _, new_row) => {
    entry = new_row else return true
    key.0 == blackout_id and entry.at == now and has_happened(before, after, entry.event)
  })
}

fn has_happened(before: State, after: State, event: Event) -> Bool {
  match event {
    :switched_on(name) | :undid_switch_off(name) => is_switched(before, after, name, to_on: true)
    :switched_off(name) => is_switched(before, after, name, to_on: false)
    :tripped => after.circuits.all().values().all(it => not it.is_on() and it.undo_chance is none)
    :declared => before.blackout is none
    :ended => after.blackout is none
    :gave_up(name) => is_given_up(after, name) and not is_given_up(before, name)
    :took_back(name) => is_given_up(before, name) and not is_given_up(after, name)
    :measured(_, _) | :set_generator(_, _) | :added(_) | :corrected(_) | :removed(_) => true
  }
}

fn is_switched(before: State, after: State, name: Str, to_on: Bool) -> Bool {
  not after.circuits.all_changes(before.circuits, (_, was, circuit) => {
    not (circuit?.name() == name and is_on(circuit) == to_on and is_on(was) != to_on)
  })
}

// ## Given-up buildings

fn is_given_up(db: State, name: Str) -> Bool { db.given_up.has(unicode.name_key(name)) }

fn has_heater(db: State, key: Str) -> Bool {
  db.circuits.all().values().any(circuit => circuit.details.heats() == key)
}

// A mark that lapses has no entry of its own.
pub fn decisions_are_logged(before: State, after: State) -> Bool {
  only_lapses = after.given_up.all(key => before.given_up.has(key)) and before.given_up.all(key => {
    after.given_up.has(key) or after.blackout is none or not has_heater(after, key)
  })

  // `entries_are_true` checks the entry's building, and which way it went.
  only_lapses or not after.log.all_changes(before.log, (_, _, entry) => {
    entry?.event is not some(:gave_up(_) | :took_back(_))
  })
}

pub fn given_up_marks_lapse(before: State, after: State) -> Bool {
  if after.blackout is none {
    return after.given_up.all(key => before.blackout is none and before.given_up.has(key))
  }

  is_same_list = list_is_unchanged(before, after)
  after.given_up.all(key => (is_same_list and before.given_up.has(key)) or has_heater(after, key))
}

pub fn no_vital_heater_is_given_up(before: State, after: State) -> Bool {
  if after.blackout is none { return true }  // `given_up_marks_lapse` deals with that.
  has_new_mark = after.given_up.any(key => not before.given_up.has(key))
  if after.given_up.is_empty() or (list_is_unchanged(before, after) and not has_new_mark) {
    return true
  }

  circuits = after.circuits.all().to_map()
  vital_ids = vital.counted(circuits)
  not circuits.any((id, circuit) => {
    vital_ids.has(id)
      and circuit.details.hours_unheated is not none
      and is_given_up(after, circuit.details.building)
  })
}

// ## Prerequisites

pub fn prerequisites_exist(before: State, after: State) -> Bool {
  circuits = after.circuits
  none_is_made_up = circuits.all_new_values(
    before.circuits,
    circuit => circuit.details.needs,
    needs => if needs is some(id) { circuits.has(id) } else { true },
  )

  none_is_removed = circuits.all_changes(before.circuits, (id, _, _) => {
    circuits.has(id) or circuits.count_by(it => it.needs, id) == 0
  })

  none_is_made_up and none_is_removed
}

pub fn prerequisites_are_on(before: State, after: State) -> Bool {
  circuits = after.circuits
  none_starts_early = circuits.all_new_values(
    before.circuits,
    circuit => if circuit.is_on() { circuit.details.needs } else { none },
    needs => if needs is some(id) { is_on(circuits.get(id)) } else { true },
  )

  none_stops_early = circuits.all_changes(before.circuits, (id, was, now) => {
    not is_on(was)
      or is_on(now)
      or not circuits.all().values().any(it => it.is_on() and it.details.needs == id)
  })

  none_starts_early and none_stops_early
}

// A circuit is recorded before its breaker is closed, so it may not be running until its surge time
// has passed. `prerequisites_are_on` deals with one that's off.
pub fn prerequisites_have_started(before: State, after: State, now: Moment) -> Bool {
  after.circuits.all_changes(before.circuits, (_, was, circuit) => {
    if is_on(was) or not is_on(circuit) { return true }
    first = circuit?.details.needs else return true
    :on(surge_ends) = after.circuits.get(first)?.last_switch?.position else return true
    surge_ends <= now
  })
}

// A new loop would have to go through a circuit that has just been given a prerequisite.
pub fn nothing_needs_itself(before: State, after: State) -> Bool {
  after.circuits.all_changes(before.circuits, (id, was, now) => {
    now?.details.needs is none or now?.details.needs == was?.details.needs or chain_ends(after, id)
  })
}

// A chain of prerequisites that's longer than the list of circuits has gone round a loop.
fn chain_ends(db: State, first: Str) -> Bool {
  claim result == chains.ends(db.circuits.contents(), first)

  var id = Text(first)
  for done in 0..db.circuits.size() + 1 {
    invariant chains.ends(db.circuits.contents(), first)
      == chains.ends_within(db.circuits.contents(), id, db.circuits.size() + 1 - done, none)

    circuit = db.circuits.get(id) else return false
    id = circuit.details.needs else return true
  }

  false
}
