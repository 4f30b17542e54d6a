// One switch that the guide advises.
import ./wiring { Node }

// `goal` is the circuit that the step is for, which may be itself, and is none if it's to end an
// overload or `is_unwanted`, which says that it heats a given-up building and nothing needs it.
// `is_early` says that it comes before a more urgent one, since it wouldn't fit later. `is_break`
// says that it's a step of a short break, and `is_paused` that the break switches this circuit both
// off and on.
pub data Step {
  circuit: Size,
  to_on: Bool = true,
  goal: Size?,
  is_early: Bool = false,
  is_break: Bool = false,
  is_paused: Bool = false,
  is_unwanted: Bool = false,
}

pub fn Step.is_for_vital(self, nodes: [Node]) -> Bool {
  @goal is some(goal) and nodes[goal].is_vital
}

pub fn turn_of(all: [Step], circuit: Size) -> Size? {
  all.find_where(step => step.circuit == circuit and step.to_on)
}
