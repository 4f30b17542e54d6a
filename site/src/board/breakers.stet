// Every circuit's state, and the buttons that record a switch.
import calls { Seen }
import extra/data_table { column, Query }
import widgets/dialog
import widgets/toasts
import ../../../share/words
import ../../../src/board { Board, Row }
import ../../../src/switching
import ../layout { RunningLoad }
import ./clocks { seconds_until }
import ./go_ahead
import ./measuring { MeasureDialog }
import ./rows { is_on }

pub view BreakerTable(board: Board, now: Moment, may_switch: Bool) {
  live planned = Set.of(board.steps.map(step => board.rows[step.circuit].id))
  var measured_id: Text? = none

  // The rows go by name, so that none moves from under a finger when another is switched.
  var query = Query { page_size: 100 }
  live columns = [
    column("name", "Circuit", also_shows: ["building"]),
    column("state", "State", cell_class: "wrap", has_data: false),
    column("running", "Load"),
    column("surge", "Surge"),
    column("actions", "Record", hidden: not may_switch, cell_class: "record", has_data: false),
  ]
  live table = data_table.table(
    board.rows,
    row => row.id,
    @columns,
    @query,
    default_sort: "name",
    on.query: @query = value,
  )

  <section class="breakers">
    <header class="row"><h2>"All circuits"</h2><data_table.Search table={@table}/></header>
    <data_table.Table table={@table} label="All circuits">
      view cell(row, field) {
        match field {
          "name" => <div>
            <strong>{row.name}</strong>
            if row.is_vital { " " <span class="badge primary">"vital"</span> }
            if row.is_given_up { " " <span class="badge">"given up"</span> }
            <small>{row.building}</small>
          </div>
          "state" => <StatusText row={row} is_planned={@planned.has(row.id)} now={now}/>
          "running" => <RunningLoad watts={row.running} is_measured={row.is_measured}/>
          "surge" => "{words.watts(row.surge)}"
          else => <div class="row">
            <button class="ghost" aria-label="Measure {row.name}" on.click={@measured_id = row.id}>
              "Measure"
            </button>
            <SwitchButton row={row}/>
            if row.undo_until is some(until) and now < until {
              <button
                class="undo"
                aria-label="Undo the switch-off of {row.name}"
                on.click={await undo_switch_off(row)}
              >
                "Undo"
              </button>
            }
          </div>
        }
      }
    </data_table.Table>
    if @table.page_count > 1 { <data_table.Footer table={@table}/> }
  </section>
  if board.rows.first_where(row => row.id == @measured_id) is some(row) {
    <MeasureDialog row={row} on.close={@measured_id = none}/>
  }
}

view StatusText(row: Row, is_planned: Bool, now: Moment) {
  match row.status {
    :on => <span class="status success">"On"</span>
    :starting(until) => <span class="status warning">
      "Starting, {seconds_until(until, now)} s"
    </span>
    :offered if is_planned => <span class="status primary">"Off, and can start"</span>
    :offered => <span class="status">"Off, fits but isn't in the plan"</span>
    :blocked(:prerequisite_is_off) => <span class="status">"Off, needs {row.needs else ""}"</span>
    :blocked(:prerequisite_is_starting(_)) => <span class="status">
      "Off, waiting for {row.needs else ""}"
    </span>
    :blocked(:no_room(short)) => <span class="status">"Off, {words.watts(short)} short"</span>
    :blocked(:another_is_starting) => <span class="status">"Off, waiting for a surge"</span>
  }
}

view SwitchButton(row: Row) {
  if is_on(row) {
    <button aria-label="Switch off {row.name}" on.click={await switch_off(row)}>
      "Switch off"
    </button>
  } else if row.status is :offered {
    <button class="offer" aria-label="Switch on {row.name}" on.click={await switch_on(row)}>
      "Switch on"
    </button>
  }
}

// The record comes before the breaker, so that the headroom is this technician's when they use it.
pub fn switch_on(take row: Row) {
  // allow(unchecked-edit): the board keeps changing, and the button names its circuit.
  await Server.switching.switch_on(Seen.of(row.breaker))
  await go_ahead.give(row)
}

pub fn switch_off(take row: Row) {
  // allow(unchecked-edit): as above.
  await Server.switching.switch_off(Seen.of(row.breaker))
  toasts.show("{row.name} is recorded as off.")
}

fn undo_switch_off(take row: Row) {
  // allow(unchecked-edit): this is taken before the question, so a switch meanwhile is noticed.
  seen = Seen.of(row.breaker)
  if await dialog.confirm(
    "Was the breaker of {row.name} never opened?",
    detail: "Only undo the switch-off if it stayed closed. If it was opened, switch it on as usual.",
    accept: "It was never opened",
  ) {
    await Server.switching.undo_switch_off(seen)
    toasts.show("The switch-off of {row.name} is undone.")
  }
}
