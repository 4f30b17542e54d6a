// The outlook, which is costly, so it's only worked out when someone asks.
import locale
import ../../../share/words
import ../../../src/outlook { Freeze, Outlook }

// In a blackout its times count down to `now`, so that an old outlook doesn't promise too long.
pub view OutlookPanel(now: Moment, is_rehearsal: Bool = false) {
  var shown: Outlook? = none

  <section class="outlook" aria-label="Outlook">
    <header class="row">
      <h2>"The next 48 hours"</h2>
      <button on.click={@shown = await Server.outlook.work_out()}>
        if @shown is none { "Show the outlook" } else { "Update the outlook" }
      </button>
    </header>
    <div class="stack" aria-live="polite">
      if @shown is some(shown) {
        <Findings
          findings={shown}
          now={if is_rehearsal { shown.at } else { max(now, shown.at) }}
          is_rehearsal={is_rehearsal}
        />
      } else {
        <p class="muted">"See which buildings would freeze if the crew followed the guide."</p>
      }
    </div>
  </section>
}

view Findings(findings: Outlook, now: Moment, is_rehearsal: Bool) {
  <p>
    "Following the guide would take "
    <strong>{findings.switches.with_noun("switch", "switches")}</strong> "."
  </p>
  if findings.freezes.is_empty() {
    <p class="alert success">"No building would freeze."</p>
  } else {
    <ol class="list">
      for freeze in findings.freezes { <FreezeRow freeze={freeze} now={now}/> }
    </ol>
  }
  <p class="muted">
    "This was worked out on {locale.date_time(findings.at)}"
    if is_rehearsal { ", supposing that the power failed then" }
    ". It's an estimate, for a crew who never fall behind."
  </p>
}

view FreezeRow(freeze: Freeze, now: Moment) {
  <li>
    <div>
      <strong>{freeze.building}</strong>
      if freeze.is_given_up { " " <span class="badge">"given up"</span> }
    </div>
    <div class="when">
      <span class.danger={not freeze.is_given_up}>
        if freeze.is_already {
          "Already freezing"
        } else if freeze.at < now {
          "Was due to freeze"
        } else {
          "Freezes in {words.duration(freeze.at - now)}"
        }
      </span>
      <small>
        if freeze.is_already { "since " }
        "{locale.date_time(freeze.at)}"
      </small>
    </div>
  </li>
}
