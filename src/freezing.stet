// How long each building has left. Its *chill* grows by a minute for each minute without heat, and
// shrinks at the same rate with it. It freezes when that reaches the time that it can go unheated.
import unicode
import ./circuit { Circuit }

// `began` is when the power failed.
pub fn chill(circuit: Circuit, began: Moment, now: Moment) -> Duration {
  claim result >= 0s

  // The rules and the mutations both rest on this, so only this claim would notice a slip in it.
  claim match circuit.last_switch {
    none => result == max(0s, now - began)
    some(last) if now < last.at => result == max(0s, last.chill)
    some(last) if last.position is :off => result == max(0s, last.chill + (now - last.at))
    some(last) => result == max(0s, last.chill - (now - last.at))
  }

  switch = circuit.last_switch else return elapsed(began, now)
  change = elapsed(switch.at, now)
  max(0s, if circuit.is_on() { switch.chill - change } else { switch.chill + change })
}

// The server's clock may be set back.
fn elapsed(from: Moment, to: Moment) -> Duration { max(0s, to - from) }

// How long its building would last if this circuit were off from now on. That's negative once it's
// overdue, and none if the circuit heats nothing.
pub fn time_left(circuit: Circuit, began: Moment, now: Moment) -> Duration? {
  circuit.details.endurance().map(endurance => endurance - chill(circuit, began, now))
}

// A building that's heated has no `freezes_at`. `warmth` is the percentage of its time that's left.
pub data Building { key name: Text, freezes_at: Moment?, warmth: Int, circuit: Text }

// Returns the buildings that depend on a circuit for heat. The one that will freeze soonest is
// first, and those that are heated are last.
pub fn buildings(circuits: [Circuit], began: Moment, now: Moment) -> List<Building> {
  var heatings = circuits.filter_map(circuit => heated_by(circuit, began, now))
  heatings.sort_by(it => (it.freezes_at is none, it.freezes_at else now, it.warmth))

  // A building that has several heating circuits is as badly off as the worst of them.
  var seen = Set<Text>(), worst = List<Building>()
  for heating in take heatings {
    if seen.add(unicode.name_key(heating.name)) { worst.push(heating) }
  }

  worst
}

fn heated_by(circuit: Circuit, began: Moment, now: Moment) -> Building? {
  (endurance, left) = (try circuit.details.endurance(), try time_left(circuit, began, now))
  Building {
    name: circuit.details.building,
    freezes_at: if circuit.is_on() { none } else { now + left },
    warmth: max(0s, left) * 100 / endurance,
    circuit: circuit.name(),
  }
}
