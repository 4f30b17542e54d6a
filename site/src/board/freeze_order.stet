// The buildings, in the order that they'll freeze.
import locale
import widgets/dialog
import ../../../share/risk { risk_window }
import ../../../share/words
import ../../../src/board { Board }
import ../../../src/freezing { Building }
import ../../../src/giving_up

// Between blackouts this is a rehearsal, so nothing is counting down.
pub view FreezeOrder(board: Board, now: Moment, may_manage: Bool = false) {
  live longest = (board.buildings.last()?.freezes_at else now) - now

  <section class="freeze-order">
    <h2>"Which buildings freeze first"</h2>
    if board.buildings.is_empty() {
      <p class="empty">"No circuit says how long its building can go unheated."</p>
    }
    <ol>
      for building in board.buildings {
        if board.blackout is some(blackout) {
          is_given_up = board.given_up.has(building.name)
          <BuildingRow building={building} is_given_up={is_given_up} now={now}>
            if may_manage {
              <GiveUpButton
                blackout_id={blackout.id}
                name={building.name}
                is_given_up={is_given_up}
              />
            }
          </BuildingRow>
        } else {
          <RehearsalRow building={building} now={now} longest={@longest}/>
        }
      }
    </ol>
  </section>
}

view RehearsalRow(building: Building, now: Moment, longest: Duration) {
  time = max(0s, (building.freezes_at else now) - now)

  <li class="cooling">
    <strong>{building.name}</strong>
    <span class="countdown">{words.duration(time)}</span>
    <div class="warmth" aria-hidden="true">
      <span style.width="{time * 100 / max(1s, longest)}%"></span>
    </div>
    <small>"Heated by {building.circuit}"</small>
    if building.warmth < 100 { <small>"Warming up again"</small> }
  </li>
}

view BuildingRow(building: Building, is_given_up: Bool, now: Moment, children: view()) {
  live left = building.freezes_at.map(moment => moment - now)

  <li class={if is_given_up { "given-up" } else { tone(@left) }}>
    <div>
      <strong>{building.name}</strong>
      if is_given_up { " " <span class="badge">"given up"</span> }
    </div>
    <span class="countdown">{@left.map(time => countdown(time)) else "Heated"}</span>
    <div class="warmth" aria-hidden="true"><span style.width="{building.warmth}%"></span></div>
    if building.freezes_at is some(moment) {
      <small>"{building.circuit} is off"</small>
      <small>{clock_time(moment, now)}</small>
    } else {
      <small>
        if building.warmth < 100 { "Warming up again" } else { "Fully warm" }
      </small>
    }
    children()
  </li>
}

view GiveUpButton(blackout_id: Text, name: Text, is_given_up: Bool) {
  fn give_up() {
    (id, building) = (copy blackout_id, copy name)
    detail = "The guide will stop heating it, so it will freeze. You can take it back, but its clock runs on."
    if await dialog.confirm(
      "Give up {building}?",
      detail: detail,
      accept: "Give it up",
      is_destructive: true,
    ) {
      await Server.giving_up.give_up(id, building)
    }
  }

  if is_given_up {
    <button
      aria-label="Take back {name}"
      on.click={await Server.giving_up.take_back(blackout_id, name)}
    >
      "Take back"
    </button>
  } else {
    <button aria-label="Give up {name}" on.click={await give_up()}>"Give up"</button>
  }
}

fn tone(left: Duration?) -> Literal {
  time = left else return "heated"
  if time <= risk_window { "at-risk" } else { "cooling" }
}

fn countdown(left: Duration) -> Text {
  if left > 0s { "{words.duration(left)} left" } else { "Freezing for {words.duration(-left)}" }
}

// The date is left out if it's today's.
fn clock_time(moment: Moment, now: Moment) -> Text {
  is_today = locale.local_date(moment) == locale.local_date(now)
  if is_today { locale.moment_time(moment) } else { locale.date_time(moment) }
}
