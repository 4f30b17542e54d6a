// These tests break each rule on purpose. The mutations never do, so nothing else would notice if a
// rule were weakened or removed.
import ./circuit { Details, Watts }

fn circuit(name: Str, running: Watts, surge: Watts, needs: Text? = none) -> Circuit {
  Circuit { details: Details { name, building: "Hut", running, surge, needs } }
}

fn station() -> State {
  var db = State {}
  db.circuits.insert("pump", circuit("Pump", 1_000, 3_000))
  db.circuits.insert("boiler", circuit("Boiler", 2_000, 4_000, needs: "pump"))
  db
}

// Returns the name of the rule that stops Ann from making this edit to `before`, or "" if none
// does.
fn broken_rule(role: Role, make_edit: fn(edit State), before: State = station()) -> Text {
  var after = copy before, tx = saved_state.fake_tx("ann", Moment.epoch(), role.rank)
  make_edit(edit after)
  saved_state.run_rules(before, after, edit tx)
  if tx.broken_rule is some(rule) { "{rule.text()}" } else { "" }
}

test "only an engineer can set someone else's name" {
  expect broken_rule(:crew, db => db.names.put("ann", "Ann")) == ""
  expect broken_rule(:engineer, db => db.names.put("bo", "Bo")) == ""
  expect broken_rule(:technician, db => db.names.put("bo", "Bo")).contains("someone else's name")
}

test "only an engineer sets up the station" {
  (id, fan) = (each("fan", "boiler"), circuit("Fan", 100, 300))
  expect broken_rule(:engineer, db => db.circuits.put(id, fan)) == ""
  expect broken_rule(:technician, db => db.circuits.put(id, fan)).contains("sets up")
  expect broken_rule(:technician, db => db.circuits.remove("boiler")).contains("sets up")
}

test "a prerequisite exists" {
  fan = circuit("Fan", 100, 300, needs: "gone")
  expect broken_rule(:engineer, db => db.circuits.put("fan", fan)).contains("prerequisite exists")
  expect broken_rule(:engineer, db => db.circuits.remove("pump")).contains("prerequisite exists")
}

test "no circuit needs itself" {
  pump = circuit("Pump", 1_000, 3_000, needs: each("pump", "boiler"))
  expect broken_rule(:engineer, db => db.circuits.put("pump", pump)).contains("needs itself")
}
