// The generator's limit and surge time, which an engineer can change at any time.
import editing { Draft }
import icons { Icon }
import widgets/dialog
import ../../share/words
import ../../src/blackout
import ../../src/generator { Generator }
import ./layout { WattsField }

pub view GeneratorSettings(generator: Generator?, may_edit: Bool) {
  var is_editing = false

  <div class="card row generator-settings">
    <Icon name={icons.fuel} class="emblem"/>
    if generator is some(saved) {
      <p>
        <strong>"The generator carries up to {words.watts(saved.limit)}"</strong>
        <small>"A circuit counts at its surge for {saved.surge_seconds} seconds."</small>
      </p>
    } else {
      <p><strong>"The generator's limit hasn't been set"</strong></p>
    }
    if may_edit {
      <button class="end" on.click={@is_editing = true}>"Set the limit"</button>
    }
  </div>
  if @is_editing {
    <GeneratorDialog generator={generator} on.close={@is_editing = false}/>
  }
}

view GeneratorDialog(generator: Generator?, on.close) {
  var draft = Draft.of(generator)

  <dialog.Dialog aria-label="The generator" on.close={on.close()}>
    <form
      edits={edit @draft}
      key={1}
      on.submit={
        await Server.blackout.set_generator(form)
        await on.close()
      }
    >
      <h2>"The generator"</h2>
      <WattsField
        label="Limit"
        hint="The most that it may carry, even for a moment."
        value={edit @draft.limit}
      />
      <div>
        <label>
          "Surge time"
          <span class="input">
            <input aria-label="Surge time" inputmode="numeric" value={edit @draft.surge_seconds}/>
            <span>"seconds"</span>
          </span>
          <small>"Long enough to close a breaker and for the slowest motor to start."</small>
        </label>
      </div>
      <footer>
        <button type="button" on.click={on.close()}>"Cancel"</button>
        <button class="primary">"Save"</button>
      </footer>
    </form>
  </dialog.Dialog>
}
