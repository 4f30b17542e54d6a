// The engineer's list of circuits.
import calls
import fields
import time
import server/backend { Tx, User }
import ./access
import ./circuit { Circuit, Details }
import ./state { State }

// A row of the list. `needs` is its prerequisite's name.
pub data Listed {
  key id: Text,
  name: Text,
  building: Text,
  running: Int,
  surge: Int,
  endurance: time.Seconds?,
}

pub Listed is fields.Fields

export query list(_user: User, db: State) -> List<Listed> {
  db.circuits.all().map(row => listed(row.key(), row.value().details))
}

fn listed(id: Str, details: Details) -> Listed {
  Details { name, building, running, surge, .. } = details
  Listed { id, name, building, running, surge, endurance: details.endurance() }
}

export mutation add(_user: User, edit db: State, edit tx: Tx, details: Details) -> Text {
  access.check_engineer(tx)
  if details.surge < details.running {
    fail calls.invalid("The surge includes the running load, so it can't be less.", field: "surge")
  }

  id = tx.new_id()
  db.circuits.insert(id, Circuit { details })
  id
}
