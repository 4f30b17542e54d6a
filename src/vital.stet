// Which circuits count as vital.
import ./circuit { Circuit }

// Returns the ids of those that are marked, of whatever a vital circuit needs, and of the other
// heaters of a building that one heats.
pub fn counted(circuits: Map<Text, Circuit>) -> Set<Text> {
  var ids = Set<Text>(), buildings = Set<Text>()
  loop {
    known = ids.size + buildings.size
    for id, circuit in circuits {
      heats = circuit.details.heats()
      if circuit.details.is_vital or ids.has(id) or (heats is some(key) and buildings.has(key)) {
        _ = ids.add(id)
        if circuit.details.needs is some(prerequisite) { _ = ids.add(prerequisite) }
        if heats is some(key) { _ = buildings.add(key) }
      }
    }

    if ids.size + buildings.size == known { return ids }
  }
}
