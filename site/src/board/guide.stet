// The plan: what to switch next, why, and what comes after that.
import icons { Icon }
import locale
import ../../../share/risk { risk_window }
import ../../../share/words
import ../../../src/board { Board, Row }
import ../../../src/step { Step }
import ./breakers { switch_off, switch_on }
import ./clocks { seconds_until }
import ./rows { is_on }

pub view NextStep(board: Board, now: Moment, may_switch: Bool) {
  <section class="card stack next" aria-label="Next step">
    // The plan goes by running loads, so it has no step for an overload that will pass.
    if board.load.running <= board.load.limit < board.load.drawn {
      <SurgeWarning rows={board.rows} now={now}/>
    } else if board.steps.first() is some(step) {
      row = board.rows[step.circuit]
      <h2 class="eyebrow">
        if step.to_on { "Restore next" } else { "Switch off next" }
      </h2>
      <p class="headline"><strong>{row.name}</strong> <span>{row.building}</span></p>
      <p class="reason">{reason(step, board.rows, now)}</p>
      <StepAction
        key={(row.id, step.to_on)}
        row={row}
        rows={board.rows}
        now={now}
        may_switch={may_switch}
      />
    } else {
      <NothingToSwitch board={board} now={now}/>
    }
  </section>
}

view SurgeWarning(rows: List<Row>, now: Moment) {
  live names =
    rows.filter(it => it.status is :starting(_) and it.surge > it.running).map(it => it.name)

  <h2 class="eyebrow">"Leave open"</h2>
  <p class="headline"><strong>{locale.list(@names)}</strong></p>
  <p class="reason alert danger">
    "The generator has no room for the surge. If a breaker is still open, leave it so, and record it as off. Otherwise wait up to {seconds_until(last_surge_ends(rows, now), now)} s."
  </p>
}

view NothingToSwitch(board: Board, now: Moment) {
  live at_risk = board.buildings
    .filter(building => building.freezes_at is some(moment) and moment - now <= risk_window)
    .map(building => building.name)
    .filter(name => not board.given_up.has(name))

  <h2 class="eyebrow">"Nothing to switch"</h2>
  if board.rows.all(row => is_on(row)) {
    <p class="headline"><strong>"Every circuit is on"</strong></p>
  } else if left_out(board).is_empty() {
    <p class="headline"><strong>"All that's wanted is on"</strong></p>
    <p class="reason">"Only the heaters of given-up buildings are off."</p>
  } else {
    <p class="headline"><strong>"No more will fit"</strong></p>
    if @at_risk.is_empty() {
      <p class="reason">
        "Measuring loads may find more room. "
        "Once a building is within {words.duration(risk_window)} of freezing, the guide looks for something to switch off for it."
      </p>
    } else {
      <p class="reason alert danger">
        "Nothing that can be spared would make room to heat {locale.list(@at_risk)}. Tell the engineer."
      </p>
    }
  }
}

view StepAction(row: Row, rows: List<Row>, now: Moment, may_switch: Bool) {
  <div class="row action">
    if is_on(row) {
      if may_switch {
        <button class="danger" on.click={await switch_off(row)}>
          <Icon name={icons.power_off}/>"Record {row.name} as off"
        </button>
      }
      <small>
        "That frees {words.watts(row.running)}."
        if may_switch { " Open the breaker first, then record it." }
      </small>
    } else if row.status is :offered {
      if may_switch {
        <button class="primary" on.click={await switch_on(row)}>
          <Icon name={icons.power}/>"Record {row.name} as on"
        </button>
      }
      <small>
        "It surges to {words.watts(row.surge)}."
        if may_switch { " Record it first, then close the breaker." }
      </small>
    } else if row.status is :blocked(:prerequisite_is_starting(until)) {
      <p class="alert warning">
        "Wait {seconds_until(until, now)} s for {row.needs else ""} to finish starting."
      </p>
    } else {
      <p class="alert warning">
        "Wait up to {seconds_until(last_surge_ends(rows, now), now)} s for the last surge to pass."
      </p>
    }
  </div>
}

fn last_surge_ends(rows: [Row], now: Moment) -> Moment {
  rows.map(row => if row.status is :starting(until) { until } else { now }).max() else now
}

// Lists the steps from `first` on.
pub view StepList(title: Str, board: Board, first: Size, now: Moment) {
  live left_off = left_out(board).map(row => row.name)

  <section class="steps">
    <h2>{title}</h2>
    if board.steps.size <= first { <p class="muted">"There are no more steps."</p> }
    <ol>
      for i, step in board.steps if i >= first key i {
        name = board.rows[step.circuit].name
        <li class.off={not step.to_on}>
          <span class="step-number">"{i + 1}"</span>
          <div>
            <strong>
              if step.to_on { "{name}" } else { "Switch off {name}" }
            </strong>
            if board.rows[step.circuit].is_vital { " " <span class="badge primary">"vital"</span> }
            <small>{reason(step, board.rows, now)}</small>
          </div>
        </li>
      }
    </ol>
    if not @left_off.is_empty() {
      <p class="alert warning left-off">"There's no room for {locale.list(@left_off)}."</p>
    }
  </section>
}

// This shows whatever else there is to switch, since only the engineer can do anything about it.
pub view VitalWarning(board: Board) {
  live names = left_out(board).filter(row => row.is_vital).map(row => row.name)

  if not @names.is_empty() {
    (verb, pronoun) = if @names.size == 1 { ("is", "it") } else { ("are", "them") }
    <p class="alert danger vital-warning" role="alert">
      "{locale.list(@names)} {verb} vital, but there's no room for {pronoun}. Tell the engineer."
    </p>
  }
}

// The circuits that are off and wanted, and that the plan has no room for.
fn left_out(board: Board) -> List<Row> {
  var found = List<Row>()
  for i, row in board.rows {
    is_planned = board.steps.any(step => step.circuit == i)
    if not is_on(row) and not is_planned and not row.is_given_up { found.push(row) }
  }

  found
}

fn reason(step: Step, rows: [Row], now: Moment) -> Text {
  row = rows[step.circuit]
  if step.is_unwanted {
    return "{row.building} has been given up, and nothing else needs this."
  }

  given_up = if row.is_given_up { "{row.building} has been given up. " } else { "" }
  given_up + purpose_of(step, rows, now)
}

fn purpose_of(step: Step, rows: [Row], now: Moment) -> Text {
  position = step.goal else return "The generator is overloaded, and this can best be spared."
  goal = rows[position]
  purpose = if not step.to_on and step.is_paused {
    "This is a short break, to let {goal.name} start. "
  } else if not step.to_on {
    "This makes room for {goal.name}. "
  } else if position != step.circuit {
    "{goal.name} needs it first. "
  } else {
    ""
  }

  hurry = if step.is_break and step.to_on {
    " This is part of a short break."
  } else if step.is_early {
    " It goes early, while there's room for the surge."
  } else {
    ""
  }

  "{purpose}{stakes(goal, now)}{hurry}"
}

fn stakes(goal: Row, now: Moment) -> Text {
  cold = goal.freezes_at.map(moment => if moment > now {
    "{goal.building} freezes in {words.duration(moment - now)}."
  } else {
    "{goal.building} is freezing now."
  })

  if not goal.is_vital {
    return cold else "No heating depends on it, but there's room."
  }

  if cold is some(text) { "{goal.name} is vital. {text}" } else { "{goal.name} is vital." }
}
