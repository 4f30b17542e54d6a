// The conditions behind the rules in state.stet. Each compares the State before a change with the
// State after it. The mutations make their own checks, so that one slip can't get past both.
import ./state { State }

// ## Who may change what

pub fn only_own_name_changes(before: State, after: State, user_id: Str) -> Bool {
  after.names.all_changes(before.names, (id, _, _) => id == user_id)
}

pub fn setup_is_unchanged(before: State, after: State) -> Bool {
  after.circuits.all_changes(before.circuits, (_, was, now) => was?.details == now?.details)
}

// ## Prerequisites

pub fn prerequisites_exist(before: State, after: State) -> Bool {
  circuits = after.circuits
  none_is_made_up = circuits.all_new_values(
    before.circuits,
    circuit => circuit.details.needs,
    needs => if needs is some(id) { circuits.has(id) } else { true },
  )

  none_is_removed = circuits.all_changes(before.circuits, (id, _, _) => {
    circuits.has(id) or circuits.count_by(it => it.needs, id) == 0
  })

  none_is_made_up and none_is_removed
}

pub fn nothing_needs_itself(before: State, after: State) -> Bool {
  after.circuits.all_changes(before.circuits, (id, _, _) => chain_ends(after, id))
}

// A chain of prerequisites that's longer than the list of circuits has gone round a loop.
fn chain_ends(db: State, first: Str) -> Bool {
  var id = Text(first)
  for _ in 0..=db.circuits.size() { id = db.circuits.get(id)?.details.needs else return true }

  false
}
