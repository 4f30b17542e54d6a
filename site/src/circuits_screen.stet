// The station's circuits, as the engineer has listed them.
import extra/data_table { column }
import ../../share/words
import ../../src/circuits { Listed }
import ./layout { Shell }

view CircuitsScreen() at "/" in Shell {
  live circuits = await Server.circuits.list()
  live columns = [
    column("name", "Circuit"),
    column("building", "Building"),
    column("running", "Running"),
    column("surge", "Surge"),
    column("endurance", "Can go unheated"),
  ]
  live table = data_table.table(@circuits, circuit => circuit.id, @columns)

  <main class="flow">
    <h1>"Circuits"</h1>
    <data_table.Table table={@table} label="Circuits" empty="No circuits are listed yet.">
      view cell(circuit, field) { {cell_text(circuit, field)} }
    </data_table.Table>
  </main>
}

fn cell_text(circuit: Listed, field: Str) -> Text {
  match field {
    "building" => circuit.building
    "running" => words.watts(circuit.running)
    "surge" => words.watts(circuit.surge)
    "endurance" => circuit.endurance.map(time => words.duration(time)) else "No heating"
    else => circuit.name
  }
}
