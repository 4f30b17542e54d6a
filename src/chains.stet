// What it means for a chain of prerequisites not to loop. Only proofs use this.
import ./circuit { Circuit }

// Whether the chain that begins with circuit `id` comes to an end within `length` listed circuits,
// none of which is `avoided`.
pub spec fn ends_within(
  circuits: SpecMap<Text, Circuit>,
  id: Text,
  length: Int,
  avoided: Text?,
) -> Bool {
  circuit = circuits.get(id) else return false
  if length <= 0 or avoided == id { return false }
  next = circuit.details.needs else return true
  ends_within(circuits, next, length - 1, avoided)
}

pub spec fn ends(circuits: SpecMap<Text, Circuit>, id: Text) -> Bool {
  ends_within(circuits, id, circuits.size() + 1, none)
}

pub spec fn all_end(circuits: SpecMap<Text, Circuit>) -> Bool {
  every id: Text { circuits.get(id) is none or ends(circuits, id) }
}

// A circuit may be given any prerequisite whose own chain ends without coming back to it.
pub proof fn saving_makes_no_loop(
  before: SpecMap<Text, Circuit>,
  after: SpecMap<Text, Circuit>,
  saved: Text,
) {
  require every id: Text { id == saved or identical(after.get(id), before.get(id)) }
  require after.size() >= before.size()
  require after.get(saved) is some(circuit)
    and (if circuit.details.needs is some(id) { ends_within(before, id, before.size(), saved) })

  claim ends(after, saved)
  claim if before.get(saved) is none and all_end(before) { all_end(after) }

  if after.get(saved)?.details.needs is some(id) {
    still_ends(before, after, saved, id, before.size(), after.size(), saved)
  }

  prove every id: Text {
    if before.get(saved) is none and ends(before, id) { ends(after, id) }
  } by {
    still_ends(before, after, saved, id, before.size() + 1, after.size() + 1, none)
  }
}

// Saving one circuit makes no difference to a chain that it wasn't in.
proof fn still_ends(
  before: SpecMap<Text, Circuit>,
  after: SpecMap<Text, Circuit>,
  saved: Text,
  first: Text,
  length: Int,
  new_length: Int,
  avoided: Text?,
) {
  require every id: Text { id == saved or identical(after.get(id), before.get(id)) }
  require avoided == saved or before.get(saved) is none
  require ends_within(before, first, length, avoided) and length <= new_length
  decreases length

  claim ends_within(after, first, new_length, none)

  if before.get(first)?.details.needs is some(next) {
    still_ends(before, after, saved, next, length - 1, new_length - 1, avoided)
  }
}
