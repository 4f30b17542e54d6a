// The one generator, and the sum that decides whether it can start a circuit.
import json { Json }
import ./circuit { Position, Watts }

pub type SurgeSeconds = Int where 5 <= it <= 600, "Enter from 5 to 600 seconds."

// A circuit counts at its surge for `surge_seconds` after it's recorded as on.
pub data Generator { limit: Watts, surge_seconds: SurgeSeconds = 30 }

pub Generator is Json

pub fn Generator.surge_time(self) -> Duration {
  // The rules and the mutation both call this, so only this claim would notice a slip in it.
  claim result.ms() == @surge_seconds * 1_000

  1s * @surge_seconds
}

// What the generator is carrying. `drawn` counts each circuit that's still starting at its surge,
// and `running` is what that will settle to.
pub data Load { limit: Int, running: Int, drawn: Int }

// This is negative in an overload.
pub fn Load.spare(self) -> Int { @limit - @drawn }

// Why a circuit that's off isn't offered.
pub type Obstacle =
  | prerequisite_is_off
  | prerequisite_is_starting(until: Moment)
  | no_room(watts_short: Int)
  | another_is_starting

// Returns none if a circuit may come on and draw `watts`. That's its surge for a switch-on, and
// what it's already drawing for an undo. The board and the mutations all ask this, so the board
// offers just what the server would accept. `prerequisite` is that circuit's position, if it needs
// one.
pub fn Load.obstacle(self, watts: Watts, prerequisite: Position?, now: Moment) -> Obstacle? {
  spec is_ready = prerequisite is none or (prerequisite is some(:on(ends)) and ends <= now)
  claim (result is none) == (is_ready and @running + watts <= @limit and @drawn + watts <= @limit)

  if prerequisite is some(:off) { return :prerequisite_is_off }
  if prerequisite is some(:on(until)) and now < until { return :prerequisite_is_starting(until) }
  if @running + watts > @limit { return :no_room(@running + watts - @limit) }
  if watts > @spare() { return :another_is_starting }
  none
}
