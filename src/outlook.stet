// What would happen if the crew followed the guide for the next two days.
import calls
import unicode
import server/backend { Now, User }
import ./advice
import ./circuit { Circuit, Position, Switch }
import ./freezing
import ./generator { Generator, Load }
import ./plan
import ./state { State }
import ./station { Station }
import ./step { Step }
import ./wiring

const span = 48h
const longest_rest = 5m

// It plans after every switch, which would take too long for a larger station.
const max_circuits = 50

// `at` is when the building would first freeze, or when it began to if it `is_already` freezing.
pub data Freeze { key building: Text, at: Moment, is_given_up: Bool, is_already: Bool = false }

// `at` is when it was worked out. The soonest freeze is first.
pub data Outlook { at: Moment, switches: Int, freezes: List<Freeze> }

// Between blackouts, this supposes that the power fails now.
export query work_out(_user: User, db: State, now: Now) -> Outlook {
  generator = db.generator else fail calls.invalid("The generator's limit hasn't been set yet.")
  if db.circuits.size() > max_circuits {
    fail calls.invalid(
      "This station is too large for the outlook, which takes up to {max_circuits} circuits."
    )
  }

  var trial = Trial(db, generator, now)
  end = now + span
  while trial.now < end {
    pause = if trial.take_next_step() { generator.surge_time() } else { trial.rest() }
    trial.wait(min(pause, end - trial.now))
  }

  Outlook {
    at: now,
    switches: trial.switches,
    freezes: trial.freezes.values().sorted_by(it => it.at),
  }
}

// A copy of the station, with a clock of its own.
type Trial {
  circuits: List<Circuit>,
  station: Station,   // the same circuits, for the planner
  begun: List<Step>,  // the rest of a break
  began: Moment,
  now: Moment,
  switches: Int = 0,
  freezes: Map<Text, Freeze>,  // by the key of the building's name
}

fn Trial.new(db: State, generator: Generator, now: Moment) -> Trial {
  (saved, began) = (db.circuits.all().to_map(), db.blackout?.began else now)
  circuits = saved.values()
  var freezes = Map<Text, Freeze>()
  for building in freezing.buildings(circuits, began, now) {
    if building.freezes_at is some(at) and at <= now {
      key = unicode.name_key(building.name)
      freezes[key] = Freeze {
        building: building.name,
        at,
        is_given_up: db.given_up.has(key),
        is_already: true,
      }
    }
  }

  station = advice.station_of(db, saved, generator, began, now)
  Trial { circuits, station, begun: advice.begun_break(db, saved), began, now, freezes }
}

// Returns false if the guide has no step, or says to wait.
fn Trial.take_next_step(edit self) -> Bool {
  steps = plan.steps(@station, begun: @begun)
  step = steps.first() else return false
  if @has_to_wait(step) { return false }

  // As in switching.stet, only a switch-off begins a break.
  @review_break()
  if @begun.is_empty() and step.is_break and not step.to_on {
    @begun = steps.filter(it => it.is_break)
  }

  @begun.retain(it => it.circuit != step.circuit or (it.to_on and not step.to_on))

  position: Position = if step.to_on { :on(@now + @station.surge_time) } else { :off }
  chill = freezing.chill(@circuits[step.circuit], @began, @now)
  @circuits[step.circuit].last_switch = Switch { id: "", position, at: @now, by: "", chill }
  @station.nodes[step.circuit].is_on = step.to_on
  @switches += 1
  @review_break()
  true
}

fn Trial.review_break(edit self) {
  rest = plan.rest_of_break(@station, @begun)
  if rest.is_empty() { @begun = [] }
}

// The crew wait out their own surges, but there may be some from before they began.
fn Trial.has_to_wait(self, step: Step) -> Bool {
  drawn = @circuits.sum(circuit => circuit.draw(@now))
  load = Load { limit: @station.limit, running: wiring.load(@station.nodes), drawn }
  if not step.to_on { return load.running <= load.limit < load.drawn }

  prerequisite: Position? =
    @station.nodes[step.circuit].needs.map(i => @circuits[i].last_switch?.position else :off)
  load.obstacle(@circuits[step.circuit].surge(), prerequisite, @now) is not none
}

// How long the crew wait before they look again, which is sooner if a surge ends.
fn Trial.rest(self) -> Duration {
  var rest = longest_rest
  for circuit in @circuits {
    if circuit.last_switch?.position is some(:on(ends)) and ends > @now {
      rest = min(rest, ends - @now)
    }
  }

  rest
}

fn Trial.wait(edit self, time: Duration) {
  @now += time
  for i, circuit in @circuits {
    left = freezing.time_left(circuit, @began, @now) else continue
    edit node = @station.nodes[i]
    if not node.is_given_up { node.time_left = left }
    if node.is_on or left > 0s { continue }

    // If it was overdue when it was switched off, it has been freezing since then.
    at = @now + max(left, -time)
    key = node.building else panic("a heater has a building")
    if @freezes.get(key) is some(known) and known.at <= at { continue }
    @freezes[key] = Freeze { building: circuit.details.building, at, is_given_up: node.is_given_up }
  }
}
