// Gives the saved station to the planner, and keeps track of a break that the crew have begun.
//
// The circuits alone don't show that a heater is only paused. Planning afresh could switch it
// straight back on, or give its room to another.
import ../share/risk { risk_window }
import ./circuit { Circuit }
import ./freezing
import ./generator { Generator }
import ./plan
import ./state { BreakStep, State }
import ./station { Station }
import ./step { Step }
import ./vital
import ./wiring { Node }

// These name circuits by their positions in `db.circuits`.
pub fn steps(db: State, generator: Generator, began: Moment, now: Moment) -> List<Step> {
  saved = db.circuits.all().to_map()
  station = station_of(db, saved, generator, began, now)
  plan.steps(station, begun: begun_break(db, saved))
}

pub fn begun_break(db: State, saved: Map<Text, Circuit>) -> List<Step> {
  db.rest_of_break.filter_map(step => {
    (circuit, goal) = (try saved.position(step.circuit), try saved.position(step.goal))
    some(Step { circuit, to_on: step.to_on, goal, is_break: true, is_paused: step.is_paused })
  })
}

pub fn station_of(
  db: State,
  saved: Map<Text, Circuit>,
  generator: Generator,
  began: Moment,
  now: Moment,
) -> Station {
  vital_ids = vital.counted(saved)
  nodes = saved.map((own_id, circuit) => Node {
    needs: circuit.details.needs.map(id => saved.position(id) else panic("a prerequisite exists")),
    running: circuit.running(),
    surge: circuit.surge(),
    time_left: time_to_save(db, circuit, began, now),
    is_on: circuit.is_on(),
    building: circuit.details.heats(),
    endurance: circuit.details.endurance(),
    is_vital: vital_ids.has(own_id),
    is_given_up: db.heats_given_up(circuit),
  })

  Station { nodes, limit: generator.limit, surge_time: generator.surge_time() }
}

fn time_to_save(db: State, circuit: Circuit, began: Moment, now: Moment) -> Duration? {
  if db.heats_given_up(circuit) { none } else { freezing.time_left(circuit, began, now) }
}

// Forgets a break that the guide has dropped, which might otherwise fit the station again one day.
// Call this before each change, since time alone can end a break, and again after it.
pub fn review_break(edit db: State, now: Moment) {
  if db.rest_of_break.is_empty() { return }
  (some(blackout), some(generator)) =
    (db.blackout, db.generator) else panic("a break ends with its blackout")

  saved = db.circuits.all().to_map()
  station = station_of(db, saved, generator, blackout.began, now)
  rest = plan.rest_of_break(station, begun_break(db, saved))
  if rest.is_empty() { db.rest_of_break = [] }
}

// What will be left of the break once this circuit is on. It's over if that puts back the last one
// that's paused, ahead of what it was paused for.
pub fn break_after_switch_on(db: State, id: Str) -> List<BreakStep> {
  turn = db.rest_of_break.find_where(step => step.circuit == id) else return db.rest_of_break
  rest = db.rest_of_break.filter(step => step.circuit != id)
  is_turned_back = db.rest_of_break[turn].is_paused
    and db.rest_of_break[..turn].any(step => step.to_on and not step.is_paused)
    and rest.all(step => not step.is_paused or db.circuits.get(step.circuit)?.is_on() == true)

  if is_turned_back { [] } else { rest }
}

// What will be left of the advised break once this circuit is off, and which circuits will have
// gone off for it. It's begun by taking one of its steps.
pub fn break_after_switch_off(
  db: State,
  id: Str,
  began: Moment,
  now: Moment,
) -> (List<BreakStep>, List<Text>) {
  is_begun = not db.rest_of_break.is_empty()
  advised = if is_begun { db.rest_of_break } else { new_break(db, began, now) }
  rest = advised.filter(step => step.to_on or step.circuit != id)
  is_step = rest.size < advised.size
  if not is_begun and not is_step { return ([], []) }

  var offs = db.offs_of_break.filter(other => is_begun and other != id)
  if is_step { offs.push(id) }
  (rest, offs)
}

fn new_break(db: State, began: Moment, now: Moment) -> List<BreakStep> {
  // Other changes wait for this one, so it only plans if there could be a break.
  is_any_at_risk = db.circuits.all().values().any(it => {
    not it.is_on() and time_to_save(db, it, began, now) is some(left) and left <= risk_window
  })

  if not is_any_at_risk { return [] }

  generator = db.generator else panic("a blackout is only declared once there's a generator")
  ids = db.circuits.keys_in(:all)
  steps(db, generator, began, now).filter(step => step.is_break).map(step => BreakStep {
    circuit: ids[step.circuit],
    to_on: step.to_on,
    goal: ids[step.goal else panic("a break is for a building")],
    is_paused: step.is_paused,
  })
}
