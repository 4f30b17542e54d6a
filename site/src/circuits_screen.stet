// The station's circuits, as the engineer has listed them.
import icons { Icon }
import extra/data_table { column }
import ../../share/words
import ../../src/account
import ../../src/blackout
import ../../src/circuits { Listed }
import ../../src/sample
import ./generator_settings { GeneratorSettings }
import ./layout { RunningLoad, Shell }

view CircuitsScreen() at "/circuits" in Shell {
  live me = await Server.account.me()
  live circuits = await Server.circuits.list()
  live generator = await Server.blackout.generator_of_station()

  <title>"Circuits"</title>
  <main class="flow">
    <header>
      <hgroup>
        <h1>"Circuits"</h1>
        <p>"What each one draws, what it needs first, and how long its building can wait."</p>
      </hgroup>
      if @me.rights.may_manage {
        <a class="button primary" href="/circuits/new"><Icon name={icons.plus}/>"Add a circuit"</a>
      }
    </header>
    <GeneratorSettings generator={@generator} may_edit={@me.rights.may_manage}/>
    if @circuits.is_empty() {
      <div class="empty">
        <p>"No circuits are listed yet."</p>
        if @me.rights.may_manage {
          <button on.click={await Server.sample.load()}>"Try a sample station"</button>
        }
      </div>
    } else {
      <CircuitTable circuits={@circuits} may_edit={@me.rights.may_manage}/>
    }
  </main>
}

view CircuitTable(circuits: List<Listed>, may_edit: Bool) {
  live columns = [
    column("name", "Circuit"),
    column("building", "Building"),
    column("running", "Running"),
    column("surge", "Surge"),
    column("needs", "Needs first"),
    column("endurance", "Can go unheated", numeric: true),
  ]
  live table = data_table.table(circuits, circuit => circuit.id, @columns, default_sort: "name")

  <data_table.DataTable table={@table} label="Circuits">
    view cell(circuit, field) {
      match field {
        "name" => <CircuitName circuit={circuit} may_edit={may_edit}/>
        "running" => <RunningLoad watts={circuit.running} is_measured={circuit.is_measured}/>
        "surge" => "{words.watts(circuit.surge)}"
        "endurance" => if circuit.endurance is some(time) {
          {words.duration(time)}
        } else {
          <span class="muted">"No heating"</span>
        }
        else => "{@table.cell_text(circuit, field)}"
      }
    }
  </data_table.DataTable>
}

view CircuitName(circuit: Listed, may_edit: Bool) {
  if may_edit {
    <a class="row-link" href="/circuits/{circuit.id}">{circuit.name}</a>
  } else {
    "{circuit.name}"
  }
  if circuit.is_vital {
    " "
    <span class="badge primary">
      if circuit.is_marked { "vital" } else { "counts as vital" }
    </span>
  }
}
