// The buildings, in the order that they'll freeze.
import locale
import ../../../share/risk { risk_window }
import ../../../share/words
import ../../../src/freezing { Building }

// In a rehearsal the power is still on, so nothing is counting down.
pub view FreezeOrder(buildings: List<Building>, now: Moment, is_rehearsal: Bool = false) {
  live longest = (buildings.last()?.freezes_at else now) - now

  <section class="freeze-order">
    <h2>"Which buildings freeze first"</h2>
    if buildings.is_empty() {
      <p class="empty">"No circuit says how long its building can go unheated."</p>
    }
    <ol>
      for building in buildings {
        if is_rehearsal {
          <RehearsalRow building={building} now={now} longest={@longest}/>
        } else {
          <BuildingRow building={building} now={now}/>
        }
      }
    </ol>
  </section>
}

view RehearsalRow(building: Building, now: Moment, longest: Duration) {
  live time = max(0s, (building.freezes_at else now) - now)

  <li class="cooling">
    <strong>{building.name}</strong>
    <span class="countdown">{words.duration(@time)}</span>
    <div class="warmth" aria-hidden="true">
      <span style.width="{@time * 100 / max(1s, longest)}%"></span>
    </div>
    <small>"Heated by {building.circuit}"</small>
    if building.warmth < 100 { <small>"Warming up again"</small> }
  </li>
}

view BuildingRow(building: Building, now: Moment) {
  live left = building.freezes_at.map(moment => moment - now)

  <li class={tone(@left)}>
    <strong>{building.name}</strong>
    <span class="countdown">{@left.map(time => countdown(time)) else "Heated"}</span>
    <div class="warmth" aria-hidden="true"><span style.width="{building.warmth}%"></span></div>
    if building.freezes_at is some(moment) {
      <small>"{building.circuit} is off"</small>
      <small>{clock_time(moment, now)}</small>
    } else {
      <small>
        if building.warmth < 100 { "Warming up again" } else { "Fully warm" }
      </small>
    }
  </li>
}

fn tone(left: Duration?) -> Literal {
  time = left else return "heated"
  if time <= risk_window { "at-risk" } else { "cooling" }
}

fn countdown(left: Duration) -> Text {
  if left > 0s { "{words.duration(left)} left" } else { "Freezing for {words.duration(-left)}" }
}

// The date is left out if it's today's.
fn clock_time(moment: Moment, now: Moment) -> Text {
  is_today = locale.local_date(moment) == locale.local_date(now)
  if is_today { locale.moment_time(moment) } else { locale.date_time(moment) }
}
