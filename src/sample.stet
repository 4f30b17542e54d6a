// A made-up station, for trying the app out. Its generator can't heat every building at once.
import calls
import server/backend { Tx, User }
import ./access
import ./chains
import ./circuit { Details, Hours, Name, Watts }
import ./circuits
import ./generator { Generator }
import ./state { State }

export mutation load(_user: User, edit db: State, edit tx: Tx) {
  access.check_engineer(tx)
  if db.circuits.size() > 0 {
    fail calls.invalid("The sample can only go in an empty list.")
  }

  if db.blackout is not none {
    fail calls.invalid("The sample can't be loaded in a blackout.")
  }

  if db.generator is none { db.generator = Generator { limit: 28_000 } }

  var ids = Map<Sample, Text>()
  for sample in Sample.all {
    invariant db.blackout is none and identical(db.log, (old db).log)
    invariant every key in db.given_up { (old db).given_up.has(key) }
    invariant identical(db.past_blackouts, (old db).past_blackouts)
    invariant every id: Text {
      db.circuits.row(id)?.last_switch is none and db.circuits.row(id)?.undo_chance is none
    }

    invariant chains.all_end(db.circuits.contents())

    needs = prerequisite(sample).map(earlier => copy ids[earlier])
    ids[sample] = circuits.insert(edit db, edit tx, sample.details(needs))
  }
}

table Sample  | title: Name          | building: Name    | running: Watts | surge: Watts | hours: Hours? {
  fuel_pump   | "Fuel pump"          | "Power house"     | 900            | 3_600        | none
  glycol_pump | "Glycol pump"        | "Power house"     | 2_200          | 8_800        | none
  boiler      | "Quarters boiler"    | "Living quarters" | 6_500          | 9_000        | 4.0
  heat_trace  | "Pipe heat trace"    | "Water plant"     | 4_200          | 5_000        | 1.5
  medical     | "Medical heater"     | "Medical bay"     | 3_000          | 3_400        | 2.5
  galley      | "Galley air handler" | "Galley"          | 3_800          | 11_000       | 7.0
  comms       | "Comms heater"       | "Comms hut"       | 1_500          | 1_700        | 5.0
  lab         | "Lab heater"         | "Science lab"     | 4_500          | 5_200        | 10.0
  garage      | "Garage heater"      | "Vehicle garage"  | 7_000          | 8_500        | 18.0
  radio       | "HF radio"           | "Comms hut"       | 600            | 900          | none
  lights      | "Corridor lights"    | "Living quarters" | 700            | 700          | none
  snow_melter | "Snow melter"        | "Water plant"     | 5_000          | 5_500        | none
}

table prerequisite(sample: Sample) -> Sample? {
  :glycol_pump       => :fuel_pump
  :boiler or :galley => :glycol_pump
  :snow_melter       => :heat_trace
  else               => none
}

fn Sample.details(self, needs: Text?) -> Details {
  Details {
    name: @title,
    building: @building,
    running: @running,
    surge: @surge,
    needs,
    hours_unheated: @hours,
  }
}
