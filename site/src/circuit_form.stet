// The screens where an engineer adds a circuit, and corrects or removes one.
import calls
import editing { Draft }
import router
import text_search
import widgets/combobox
import widgets/dialog
import widgets/toasts
import ../../share/words
import ../../src/account
import ../../src/circuit { Details, Name }
import ../../src/circuits { Listed }
import ../../src/log
import ./layout { Field, Shell, WattsField }

// The server would refuse anyone else's save, so they aren't shown a form to fill in.
view EngineersOnly(children: view()) in Shell {
  live me = await Server.account.me()

  if @me.rights.may_manage {
    children()
  } else {
    <main class="flow narrow"><h1>"Only an engineer can change the circuits."</h1></main>
  }
}

view NewCircuitScreen() at "/circuits/new" in EngineersOnly {
  live others = await Server.circuits.list()
  var draft = Draft<Details>.blank()

  <title>"Add a circuit"</title>
  <main class="flow narrow">
    <h1>"Add a circuit"</h1>
    <form
      class="card"
      edits={edit @draft}
      key={1}
      on.submit={
        _ = await Server.circuits.add(form)
        toasts.show("The circuit has been added.", kind: :success)
        router.push("/circuits")
      }
    >
      <CircuitFields draft={edit @draft} others={@others}/>
      <footer>
        <button type="button" on.click={router.push("/circuits")}>"Cancel"</button>
        <button class="primary">"Add"</button>
      </footer>
    </form>
  </main>
}

view CircuitScreen(id: Text) at "/circuits/{id}" in EngineersOnly {
  live saved = await Server.circuits.details_of(id)
  live all = await Server.circuits.list()
  live blackouts = await Server.log.periods()
  live decision = calls.deciding_on(@saved)
  var draft = Draft.of(@saved)

  fn remove() {
    question = "Remove {@saved.name}?"
    if not await dialog.confirm(question, accept: "Remove it", is_destructive: true) { return }
    await Server.circuits.remove(id, @decision.seen)
    router.push("/circuits")
  }

  <title>{@saved.name}</title>
  <main class="flow narrow">
    <header>
      <h1>{@saved.name}</h1>
      <button class="ghost danger" on.click={await remove()}>"Remove"</button>
    </header>
    <form
      class="card"
      edits={edit @draft}
      key={id}
      on.submit={
        await Server.circuits.update(id, form)
        router.push("/circuits")
      }
    >
      if @all.first_where(it => it.id == id and it.is_measured) is some(measured) {
        <p class="alert">
          "It was measured at {words.watts(measured.running)}. "
          if @blackouts.any(it => it.ended is none) {
            "During a blackout, that still counts if you change the running load. Only another measurement replaces it."
          } else {
            "Changing the running load will discard that measurement."
          }
        </p>
      }
      <CircuitFields draft={edit @draft} others={@all.filter(other => other.id != id)}/>
      <footer>
        <button type="button" on.click={router.push("/circuits")}>"Cancel"</button>
        <button class="primary">"Save"</button>
      </footer>
    </form>
  </main>
}

view CircuitFields(edit draft: Draft<Details>, others: List<Listed>) {
  <div class="pair">
    <Field label="Name" value={edit @draft.name} required autocomplete="off"/>
    <BuildingField building={edit @draft.building} others={others}/>
  </div>
  <div class="pair">
    <WattsField
      label="Running load"
      hint="An estimate, until someone measures it."
      value={edit @draft.running}
    />
    <WattsField
      label="Starting surge"
      hint="All that it draws while it starts."
      value={edit @draft.surge}
    />
  </div>
  <PrerequisiteField needs={edit @draft.needs} others={others}/>
  <div>
    <label>
      "How long its building can go unheated"
      <span class="input">
        <input aria-label="Hours unheated" inputmode="decimal" value={edit @draft.hours_unheated}/>
        <span>"hours"</span>
      </span>
      <small>"Leave this blank only if no building depends on the circuit for heat."</small>
    </label>
  </div>
  <div>
    <label><input type="checkbox" checked={edit @draft.is_vital}/> "Vital"</label>
    <small class="muted">
      "It gets its room first, even if another building then freezes. So does whatever it needs, and any other heater of a building that it heats."
    </small>
  </div>
}

// This suggests the buildings that other circuits are in, so that each keeps one spelling.
view BuildingField(edit building: Draft<Name>, others: List<Listed>) {
  live known = Set.of(others.map(other => other.building)).into_list().sorted()

  <div>
    <label>
      "Building"
      <combobox.Combobox
        text={@building.text()}
        options={@known.filter(name => text_search.contains(name, @building.text()))}
        no_options=""
        form-part={edit @building}
        on.input={editing.enter(edit @building, value)}
        on.pick={editing.enter(edit @building, value)}
      >
        view row(name) { {name} }
      </combobox.Combobox>
    </label>
  </div>
}

view PrerequisiteField(edit needs: Draft<Text?>, others: List<Listed>) {
  var typed = ""
  live options = others.map(other => combobox.Option { value: other.id, label: other.name })

  <div>
    <label>
      "Circuit that it needs first"
      <combobox.SelectField
        value={edit @needs}
        options={@options.filter(option => text_search.contains(option.label, @typed))}
        saved={@options.first_where(option => option.value == @needs.text())}
        placeholder="None"
        on.search={@typed = value}
      />
    </label>
  </div>
}
