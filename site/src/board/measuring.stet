// The dialog in which a technician types a measured load.
import calls { Seen }
import widgets/dialog
import widgets/toasts
import ../../../share/words
import ../../../src/board { Row }
import ../../../src/circuit { Watts }
import ../../../src/switching
import ../layout { WattsField }

pub view MeasureDialog(row: Row, on.close) {
  fn save(watts: Watts) {
    // allow(unchecked-edit): a reading doesn't depend on the load that it replaces.
    (name, seen) = (copy row.name, Seen.of(row.running))
    if is_surprising(watts, row.running) {
      question = "Is {words.watts(watts)} right?"
      detail = "That's far from the {words.watts(row.running)} that {name} counts as now."
      if not await dialog.confirm(question, detail: detail, accept: "It's right") { return }
    }

    await Server.switching.measure(row.id, seen, watts)
    toasts.show("{name} now counts as {words.watts(watts)}.", kind: :success)
    await on.close()
  }

  <dialog.Dialog aria-label="Measure {row.name}" on.close={on.close()}>
    <form on.submit={await save(form)}>
      <h2>"Measure {row.name}"</h2>
      <WattsField
        label="Measured load"
        hint="Read it once the circuit has settled. It replaces {words.watts(row.running)}."
        name="watts"
        autofocus
      />
      <footer>
        <button type="button" on.click={on.close()}>"Cancel"</button>
        <button class="primary">"Save"</button>
      </footer>
    </form>
  </dialog.Dialog>
}

// A dropped digit, or kilowatts typed as watts, would show headroom that isn't there.
fn is_surprising(typed: Int, expected: Int) -> Bool { typed * 2 < expected or typed > expected * 2 }
