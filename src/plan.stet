// Works out what to switch next. A plan is only advice: the board offers its first step if the
// generator's rules allow that, and plans again after every change.
//
// It's made in three stages, each of which builds on the one before:
// 1. placing.stet decides what gets room, and in what order it starts.
// 2. breaks.stet begins that with a short break in other heat, if a building at risk has no room.
// 3. rescue.stet puts a heater ahead of it all, if its building can't wait.
//
// This plans afresh. Once the crew have begun a break, break_under_way.stet keeps to it instead.
import ./breaks
import ./rescue
import ./station { Station }
import ./step { Step }

pub fn steps(station: Station) -> List<Step> {
  // Everyone's board waits for this, so it ends even if it's given prerequisites that loop.
  claim terminates

  rescue.with_heaters_first(station, usual: breaks.steps(station))
}
