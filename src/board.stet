// What everyone sees of a blackout.
import fields
import server/backend { Now, User }
import ./circuit { Circuit }
import ./circuits
import ./freezing { Building }
import ./generator { Load, Obstacle }
import ./state { Blackout, State }
import ./switching { Breaker }

pub type Status = offered | blocked(Obstacle) | starting(until: Moment) | on

// `needs` is its prerequisite's name.
pub data Row {
  key id: Text,
  name: Text,
  building: Text,
  running: Int,
  is_measured: Bool,
  surge: Int,
  needs: Text?,
  status: Status,
  breaker: Breaker,
}

pub Row is fields.Fields

// `now` is the server's time, which the countdowns go by, since a device's clock may be wrong.
// With no blackout, the rest is what the board would show if the power failed now.
pub data Board {
  now: Moment,
  blackout: Blackout?,
  load: Load,
  rows: List<Row>,
  buildings: List<Building>,
}

// Returns none until the generator's limit has been set.
export query current(_user: User, db: State, now: Now) -> Board? {
  load = db.load(try db.generator, now)
  blackout = db.blackout else Blackout { id: "", began: now }
  rows = db.circuits.all().map(saved => {
    (id, circuit) = (saved.key(), saved.value())
    Row {
      id,
      name: circuit.name(),
      building: circuit.details.building,
      running: circuit.running(),
      is_measured: circuit.measured is not none,
      surge: circuit.surge(),
      needs: circuits.prerequisite_of(db, circuit.details)?.name(),
      status: status_of(circuit, db.has_prerequisite(circuit), load, now),
      breaker: Breaker(id, circuit, blackout),
    }
  })

  buildings = freezing.buildings(db.circuits.all().values(), blackout.began, now)
  Board { now, blackout: db.blackout, load, rows, buildings }
}

fn status_of(circuit: Circuit, has_prerequisite: Bool, load: Load, now: Moment) -> Status {
  claim if result is :offered {
    not circuit.is_on() and has_prerequisite and load.running + circuit.surge() <= load.limit
  }

  if circuit.last_switch?.position is some(:on(surge_ends)) {
    return if now < surge_ends { :starting(surge_ends) } else { :on }
  }

  match load.obstacle(circuit.surge(), has_prerequisite) {
    some(obstacle) => :blocked(obstacle)
    none => :offered
  }
}
