// What would happen if the crew followed the guide for the next two days.
import calls
import unicode
import server/backend { Now, User }
import ./break_under_way { Break }
import ./circuit { Circuit, Position, Switch }
import ./freezing
import ./generator { Load }
import ./state { State }
import ./step { Step }
import ./survey { Survey }
import ./wiring

const span = 48h
const longest_rest = 5m

// It plans after every switch, which would take too long for a larger station.
const max_circuits = 50

// `at` is when the building would first freeze, or when it began to if it `is_already` freezing.
pub data Freeze { key building: Text, at: Moment, is_given_up: Bool, is_already: Bool = false }

// `at` is when it was worked out. The soonest freeze is first.
pub data Outlook { at: Moment, switches: Int, freezes: List<Freeze> }

// Between blackouts, this supposes that the power fails now.
export query work_out(_user: User, db: State, now: Now) -> Outlook {
  generator = db.generator else fail calls.invalid("The generator's limit hasn't been set yet.")
  if db.circuits.size() > max_circuits {
    fail calls.invalid(
      "This station is too large for the outlook, which takes up to {max_circuits} circuits."
    )
  }

  var trial = Trial(db, now)
  end = now + span
  while trial.now < end {
    pause = if trial.take_next_step() { generator.surge_time() } else { trial.rest() }
    trial.wait(min(pause, end - trial.now))
  }

  Outlook {
    at: now,
    switches: trial.switches,
    freezes: trial.freezes.values().sorted_by(it => it.at),
  }
}

// A copy of the station, with a clock of its own.
type Trial {
  circuits: List<Circuit>,
  survey: Survey,  // the same circuits, for the planner
  begun: Break,
  began: Moment,
  now: Moment,
  switches: Int = 0,
  freezes: Map<Text, Freeze>,  // by the key of the building's name
}

fn Trial.new(db: State, now: Moment) -> Trial {
  (circuits, began) = (db.circuits.all().values(), db.blackout?.began else now)
  var freezes = Map<Text, Freeze>()
  for building in freezing.buildings(circuits, began, now) {
    if building.freezes_at is some(at) and at <= now {
      key = unicode.name_key(building.name)
      freezes[key] = Freeze {
        building: building.name,
        at,
        is_given_up: db.given_up.has(key),
        is_already: true,
      }
    }
  }

  survey = Survey(db, now)
  begun = Break.for_outlook(db, survey)
  Trial { circuits, survey, begun, began, now, freezes }
}

// Returns false if the guide has no step, or says to wait.
fn Trial.take_next_step(edit self) -> Bool {
  advice = @begun.advice(@survey)
  step = advice.steps.first() else return false
  if @has_to_wait(step) { return false }

  @begun.follow_advice(edit @survey, advice)
  position: Position = if step.to_on { :on(@now + @survey.station.surge_time) } else { :off }
  chill = freezing.chill(@circuits[step.circuit], @began, @now)
  @circuits[step.circuit].last_switch = Switch { id: "", position, at: @now, by: "", chill }
  @switches += 1
  true
}

// The crew wait out their own surges, but there may be some from before they began.
fn Trial.has_to_wait(self, step: Step) -> Bool {
  drawn = @circuits.sum(circuit => circuit.draw(@now))
  load = Load { limit: @survey.station.limit, running: wiring.load(@survey.station.nodes), drawn }
  if not step.to_on { return load.running <= load.limit < load.drawn }

  prerequisite: Position? =
    @survey.station.nodes[step.circuit].needs.map(i => @circuits[i].last_switch?.position else :off)
  load.obstacle(@circuits[step.circuit].surge(), prerequisite, @now) is not none
}

// How long the crew wait before they look again, which is sooner if a surge ends.
fn Trial.rest(self) -> Duration {
  var rest = longest_rest
  for circuit in @circuits {
    if circuit.last_switch?.position is some(:on(ends)) and ends > @now {
      rest = min(rest, ends - @now)
    }
  }

  rest
}

fn Trial.wait(edit self, time: Duration) {
  @now += time
  for i, circuit in @circuits {
    left = freezing.time_left(circuit, @began, @now) else continue
    edit node = @survey.station.nodes[i]
    if not node.is_given_up { node.time_left = left }
    if node.is_on or left > 0s { continue }

    // If it was overdue when it was switched off, it has been freezing since then.
    at = @now + max(left, -time)
    key = node.building else panic("a heater has a building")
    if @freezes.get(key) is some(known) and known.at <= at { continue }
    @freezes[key] = Freeze { building: circuit.details.building, at, is_given_up: node.is_given_up }
  }
}
