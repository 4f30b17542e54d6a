// Works out what to switch next. A plan is only advice: the board offers its first step if the
// generator's rules allow that, and plans again after every change.
//
// It's made in three stages, each of which builds on the one before:
// 1. placing.stet decides what gets room, and in what order it starts.
// 2. breaks.stet begins that with a short break in other heat, if a building at risk has no room.
// 3. rescue.stet puts a heater ahead of it all, if its building can't wait.
import ./breaks
import ./placing
import ./rescue
import ./station { Station }
import ./step { Step }

// `begun` is what's left of a break that the crew have started on.
pub fn steps(station: Station, begun: [Step] = []) -> List<Step> {
  // Everyone's board waits for this, so it ends even if it's given prerequisites that loop.
  claim terminates

  rest = rest_of_break(station, begun)
  if rest.is_empty() {
    return rescue.with_heaters_first(station, usual: breaks.steps(station))
  }

  breaks.followed_by_placing(station, rest)
}

// The steps of `begun` that the guide still advises, which are none if it drops that break.
pub fn rest_of_break(station: Station, begun: [Step]) -> List<Step> {
  if begun.is_empty() { return [] }
  rest = breaks.still_needed(station, begun)
  may_go_on = breaks.may_finish(station, rest) and not takes_vital_room(station, rest)

  if may_go_on { rest } else { [] }
}

// Whether a break starts an ordinary circuit that would then have to go off for a vital one.
fn takes_vital_room(station: Station, begun: [Step]) -> Bool {
  if not station.nodes.any(it => it.is_vital) { return false }
  afterward = placing.steps(station.after(begun))
  started =
    begun.filter(it => it.to_on and not station.nodes[it.circuit].is_vital).map(it => it.circuit)
  afterward.any(step => started.has(step.circuit) and step.is_for_vital(station.nodes))
}
