// The top of the board, where a blackout is declared and ended.
import calls { Seen }
import icons { Icon }
import locale
import widgets/dialog
import ../../../share/words
import ../../../src/access { Rights }
import ../../../src/blackout
import ../../../src/board { Row }
import ../../../src/state { Blackout }
import ../../../src/switching
import ./rows { is_on }

pub view StandbyHeader(may_manage: Bool, is_warming: Bool) {
  var is_declaring = false

  fn mark_warm() {
    detail =
      "Do this after a drill or a mistaken blackout. Each building gets all of its time back."
    if await dialog.confirm("Are all the buildings warm?", detail: detail, accept: "They're warm") {
      await Server.blackout.mark_warm()
    }
  }

  <title>"Main power is on"</title>
  <header class="banner">
    <Icon name={icons.zap}/>
    <hgroup>
      <h1>"Main power is on"</h1>
      <p>"This is what would happen if it failed now."</p>
    </hgroup>
    if may_manage and is_warming {
      <button on.click={await mark_warm()}>"Mark the buildings as warm"</button>
    }
    if may_manage {
      <button class="danger" on.click={@is_declaring = true}>"Declare a blackout"</button>
    }
  </header>
  if @is_declaring { <DeclareDialog on.close={@is_declaring = false}/> }
}

view DeclareDialog(on.close) {
  <dialog.Dialog aria-label="Declare a blackout" on.close={on.close()}>
    <form on.submit={await Server.blackout.declare(form)}>
      <h2>"Declare a blackout"</h2>
      <p>"Every circuit will count as off, so have all the breakers opened first."</p>
      <div>
        <label>
          "The power failed"
          <span class="input">
            <input
              aria-label="Minutes ago"
              name="minutes_ago"
              inputmode="numeric"
              value="0"
              required
            />
            <span>"minutes ago"</span>
          </span>
          <small>"The buildings have been cooling since then."</small>
        </label>
      </div>
      <footer>
        <button type="button" on.click={on.close()}>"Cancel"</button>
        <button class="primary">"Declare it"</button>
      </footer>
    </form>
  </dialog.Dialog>
}

pub view BlackoutHeader(blackout: Blackout, rows: List<Row>, now: Moment, rights: Rights) {
  live closed = rows.filter(row => is_on(row)).map(row => row.breaker)

  fn trip() {
    // allow(unchecked-edit): this is taken before the question, so a switch meanwhile is noticed.
    seen = Seen.of(@closed)
    detail = "Every circuit will be recorded as off. Open all the breakers before restarting it."
    if await dialog.confirm(
      "Has the generator tripped?",
      detail: detail,
      accept: "It has tripped",
      is_destructive: true,
    ) {
      await Server.switching.trip(seen)
    }
  }

  fn end() {
    id = copy blackout.id
    detail = "Do this once main power is back. The countdowns stop, and the switches are cleared."
    if await dialog.confirm("End the blackout?", detail: detail, accept: "End it") {
      await Server.blackout.end(id)
    }
  }

  <title>"Blackout"</title>
  <header class="banner alarm">
    <Icon name={icons.zap_off}/>
    <hgroup>
      <h1>
        if now < blackout.began {
          "Blackout"
        } else {
          "Blackout for {words.duration(now - blackout.began)}"
        }
      </h1>
      <p>"Main power failed on {locale.date_time(blackout.began)}."</p>
    </hgroup>
    if rights.may_switch and not @closed.is_empty() {
      <button on.click={await trip()}>"Report a generator trip"</button>
    }
    if rights.may_manage { <button on.click={await end()}>"End the blackout"</button> }
  </header>
}
