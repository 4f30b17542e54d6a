// Gives the saved station to the planner.
import ./circuit { Circuit }
import ./freezing
import ./state { State }
import ./station { Station }
import ./vital
import ./wiring { Node }

// The planner knows a circuit by its position in `db.circuits`, and `ids` is in that order too.
pub data Survey { station: Station, ids: Set<Text> }

// Between blackouts, this supposes that the power fails now.
pub fn Survey.new(db: State, now: Moment) -> Survey {
  generator = db.generator else panic("nothing is planned until there's a generator")
  saved = db.circuits.all().to_map()
  vital_ids = vital.counted(saved)
  nodes = saved.map((own_id, circuit) => Node {
    needs: circuit.details.needs.map(id => saved.position(id) else panic("a prerequisite exists")),
    running: circuit.running(),
    surge: circuit.surge(),
    time_left: time_to_save(db, circuit, now),
    is_on: circuit.is_on(),
    building: circuit.details.heats(),
    endurance: circuit.details.endurance(),
    is_vital: vital_ids.has(own_id),
    is_given_up: db.heats_given_up(circuit),
  })

  Survey {
    station: Station { nodes, limit: generator.limit, surge_time: generator.surge_time() },
    ids: Set.of(saved.keys()),
  }
}

// How long its building would last with this circuit off, unless that has been given up.
pub fn time_to_save(db: State, circuit: Circuit, now: Moment) -> Duration? {
  if db.heats_given_up(circuit) { return none }
  freezing.time_left(circuit, db.blackout?.began else now, now)
}
