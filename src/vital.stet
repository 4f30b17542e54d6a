// Which circuits count as vital.
import ./circuit { Circuit, Details }

// Returns the ids of those that are marked, of whatever a vital circuit needs, and of the other
// heaters of a building that one heats.
pub fn counted(circuits: Map<Text, Circuit>) -> Set<Text> {
  claim misses_none(circuits, result)

  var ids = Set<Text>(), buildings = Set<Text>()
  loop {
    var has_grown = false
    for id, circuit in circuits {
      // A pass that adds nothing has checked every circuit against the final sets.
      invariant has_grown or every seen_id, seen in circuits {
        _rest.has(seen_id) or is_settled(seen_id, seen.details, ids, buildings)
      }

      heats = circuit.details.heats()
      if circuit.details.is_vital or ids.has(id) or (heats is some(key) and buildings.has(key)) {
        if ids.add(id) { has_grown = true }
        if circuit.details.needs is some(prerequisite) and ids.add(prerequisite) {
          has_grown = true
        }

        if heats is some(key) and buildings.add(key) { has_grown = true }
      }
    }

    if not has_grown { return ids }
  }
}

spec fn is_settled(id: Text, details: Details, ids: Set<Text>, buildings: Set<Text>) -> Bool {
  (if details.is_vital { ids.has(id) })
    and (if ids.has(id) and details.needs is some(prerequisite) { ids.has(prerequisite) })
    and (if details.heats() is some(key) { ids.has(id) == buildings.has(key) })
}

spec fn misses_none(circuits: Map<Text, Circuit>, ids: Set<Text>) -> Bool {
  every id, circuit in circuits {
    if ids.has(id) {
      (if circuit.details.needs is some(prerequisite) { ids.has(prerequisite) })
        and every other_id, other in circuits {
          if circuit.details.heats() is some(key) and other.details.heats() == key {
            ids.has(other_id)
          }
        }
    } else {
      not circuit.details.is_vital
    }
  }
}
