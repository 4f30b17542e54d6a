// How long each building has left. Its *chill* grows by a minute for each minute without heat, and
// shrinks at the same rate with it. It freezes when that reaches the time that it can go unheated.
import unicode
import server/backend { Now }
import ./circuit { Circuit, Details }

// `began` is when the power failed.
pub fn chill(circuit: Circuit, began: Moment, now: Moment) -> Duration {
  claim result >= 0s

  // The rules and the mutations both rest on this, so only this claim would notice a slip in it.
  claim match circuit.last_switch {
    none => result == chill_at_start(circuit, began) + max(0s, now - began)
    some(last) if now < last.at => result == max(0s, last.chill)
    some(last) if last.position is :off => result == max(0s, last.chill + (now - last.at))
    some(last) => result == max(0s, last.chill - (now - last.at))
  }

  switch = circuit.last_switch else return chill_at_start(circuit, began) + elapsed(began, now)
  change = elapsed(switch.at, now)
  max(0s, if circuit.is_on() { switch.chill - change } else { switch.chill + change })
}

// Main power warms a building like any other heat. A blackout that's dated before the last one's
// end shares some of its minutes, which only count once.
fn chill_at_start(circuit: Circuit, began: Moment) -> Duration {
  claim match circuit.left_cold {
    none => result == 0s
    some(cold) if began >= cold.at => result == max(0s, cold.chill - (began - cold.at))
    some(cold) => result == max(0s, cold.chill - (cold.at - began))
  }

  cold = circuit.left_cold else return 0s
  max(0s, cold.chill - elapsed(cold.at, began) - elapsed(began, cold.at))
}

// The server's clock may be set back.
fn elapsed(from: Moment, to: Moment) -> Duration { max(0s, to - from) }

// How long its building would last if this circuit were off from now on. That's negative once it's
// overdue, and none if the circuit heats nothing.
pub fn time_left(circuit: Circuit, began: Moment, now: Moment) -> Duration? {
  // However long a building has been heated, it never has more than the engineer listed.
  claim if result is some(left) { circuit.details.endurance() is some(whole) and left <= whole }

  circuit.details.endurance().map(endurance => endurance - chill(circuit, began, now))
}

// A building that's heated has no `freezes_at`. `warmth` is the percentage of its time that's left.
pub data Building { key name: Text, freezes_at: Moment?, warmth: Int, circuit: Text }

// Returns the buildings that depend on a circuit for heat. The one that will freeze soonest is
// first, and those that are heated are last.
pub fn buildings(circuits: [Circuit], began: Moment, now: Moment) -> List<Building> {
  claim is_freeze_order(result, circuits, began, now)

  var heatings = circuits.filter_map(circuit => heated_by(circuit, began, now))
  heatings.sort_by(it => (it.freezes_at is none, it.freezes_at else now, it.warmth))
  worst_of_each(heatings)
}

// A building that has several heating circuits is as badly off as the worst of them.
fn worst_of_each(heatings: [Building]) -> List<Building> {
  proved require is_soonest_first(heatings)
  claim is_soonest_first(result) and has_no_repeats(result)
  claim every kept in result {
    any it in heatings { identical(it, kept) }
  }

  claim every it in heatings { allows_no_longer(result, it.name, it.freezes_at) }

  var seen = Set<Text>(), worst = List<Building>()
  for done, heating in heatings {
    // The heatings come soonest first, so the first with each name is that building's worst.
    invariant is_soonest_first(worst) and has_no_repeats(worst)
    invariant every kept in worst {
      any i in 0..done { identical(heatings[i], kept) }
    }

    invariant every i in 0..done {
      allows_no_longer(worst, heatings[i].name, heatings[i].freezes_at)
    }

    invariant every key: Text {
      seen.has(key) == any kept in worst { unicode.name_key(kept.name) == key }
    }

    if seen.add(unicode.name_key(heating.name)) { worst.push(heating) }
  }

  worst
}

fn heated_by(circuit: Circuit, began: Moment, now: Moment) -> Building? {
  claim (result is none) == (circuit.details.hours_unheated is none)
  claim if result is some(building) { is_limited_by(building, circuit, began, now) }

  (endurance, left) = (try circuit.details.endurance(), try time_left(circuit, began, now))
  Building {
    name: circuit.details.building,
    freezes_at: if circuit.is_on() { none } else { now + left },
    warmth: max(0s, left) * 100 / endurance,
    circuit: circuit.name(),
  }
}

// ## What the list of buildings promises

pub spec fn is_freeze_order(
  listed: [Building],
  circuits: [Circuit],
  began: Moment,
  now: Moment,
) -> Bool {
  none_has_too_long = every circuit in circuits {
    if circuit.details.hours_unheated is not none {
      allows_no_longer(listed, circuit.details.building, deadline(circuit, began, now))
    }
  }

  none_is_made_up = every building in listed {
    any circuit in circuits { is_limited_by(building, circuit, began, now) }
  }

  is_soonest_first(listed) and has_no_repeats(listed) and none_has_too_long and none_is_made_up
}

// When a circuit's building will freeze for want of it. That's never, if it's on or heats nothing.
spec fn deadline(circuit: Circuit, began: Moment, now: Moment) -> Moment? {
  endurance = circuit.details.endurance() else return none
  if circuit.is_on() { none } else { now + (endurance - chill(circuit, began, now)) }
}

spec fn is_no_later(a: Moment?, b: Moment?) -> Bool {
  if b is some(second) { a is some(first) and first <= second }
}

spec fn is_soonest_first(listed: [Building]) -> Bool {
  every j in 0..listed.size {
    every i in 0..j { is_no_later(listed[i].freezes_at, listed[j].freezes_at) }
  }
}

spec fn has_no_repeats(listed: [Building]) -> Bool {
  every j in 0..listed.size {
    every i in 0..j {
      unicode.name_key(listed[i].name) != unicode.name_key(listed[j].name)
    }
  }
}

// Whether this building is listed, and as freezing by `latest`.
spec fn allows_no_longer(listed: [Building], name: Str, latest: Moment?) -> Bool {
  any it in listed {
    unicode.name_key(it.name) == unicode.name_key(name) and is_no_later(it.freezes_at, latest)
  }
}

spec fn is_limited_by(building: Building, circuit: Circuit, began: Moment, now: Moment) -> Bool {
  circuit.details.hours_unheated is not none
    and building.name == circuit.details.building
    and building.freezes_at == deadline(circuit, began, now)
}

// While a building goes unheated, the time at which it's said to freeze never slips later.
pub proof fn waiting_wins_no_time(circuit: Circuit, began: Now, earlier: Now, later: Now) {
  require (circuit.last_switch?.at else began) <= earlier <= later
  require (circuit.last_switch?.chill else 0s) >= 0s  // `State.rules` saves only what `chill` gave.

  claim is_no_later(deadline(circuit, began, later), deadline(circuit, began, earlier))
}

pub proof fn vital_mark_changes_no_countdown(
  circuit: Circuit,
  is_vital: Bool,
  began: Now,
  now: Now,
) {
  spec marked = Circuit { ..circuit, details: Details { ..circuit.details, is_vital } }
  claim deadline(marked, began, now) == deadline(circuit, began, now)
}
