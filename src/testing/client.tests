// The calls that scenes make on the server.
import calls { Edit, ExportCall, Seen }
import server/scenarios { TestClient, wait }
import ../board { Board, Row }
import ../circuit { Details, Hours, Name, Watts }
import ../generator { Generator }
import ../blackout
import ../circuits
import ../giving_up
import ../log
import ../switching
import ./boards { is_on, step_in_words }

pub fn add(
  client: TestClient,
  name: Name,
  building: Name,
  running: Watts,
  surge: Watts,
  needs: Text? = none,
  hours: Hours? = none,
) -> Text {
  details = Details { name, building, running, surge, needs, hours_unheated: hours }
  client.send(Server.circuits.add(details))
}

// Saves the form for a circuit, as `change` leaves it.
pub fn revise(client: TestClient, id: Str, change: fn(edit Details)) {
  saved = client.send(Server.circuits.details_of(id))
  var details = copy saved
  change(edit details)
  _ = client.send(Server.circuits.update(id, Edit.of(saved, details)))
}

pub fn mark(client: TestClient, name: Str, is_vital: Bool = true) {
  revise(client, row_of(client, name).id, details => details.is_vital = is_vital)
}

pub fn set_limit(client: TestClient, limit: Watts) {
  saved = client.send(Server.blackout.generator_of_station())
  _ = client.send(Server.blackout.set_generator(Edit.of(saved, some(Generator { limit }))))
}

pub fn board_of(client: TestClient) -> Board {
  client.send(Server.board.current()) else panic("there's no generator")
}

pub fn row_of(client: TestClient, name: Str) -> Row {
  copy (board_of(client).rows.first_where(row => row.name == name) else panic("not listed"))
}

pub fn logged(client: TestClient) -> List<Text> {
  (client.send(Server.log.report(none))?.lines else []).map(line => "{line.who}: {line.what}")
}

// These make the call that a screen would, from what it shows now. It can be sent later.
pub fn on(client: TestClient, name: Str) -> ExportCall<()> {
  Server.switching.switch_on(Seen.of(row_of(client, name).breaker))
}

pub fn off(client: TestClient, name: Str) -> ExportCall<()> {
  Server.switching.switch_off(Seen.of(row_of(client, name).breaker))
}

pub fn undo(client: TestClient, name: Str) -> ExportCall<()> {
  Server.switching.undo_switch_off(Seen.of(row_of(client, name).breaker))
}

pub fn trip(client: TestClient) -> ExportCall<()> {
  closed = board_of(client).rows.filter(row => is_on(row))
  Server.switching.trip(Seen.of(closed.map(row => row.breaker)))
}

pub fn measure(client: TestClient, name: Str, watts: Watts) -> ExportCall<()> {
  row = row_of(client, name)
  Server.switching.measure(row.id, Seen.of(row.running), watts)
}

pub fn give_up(client: TestClient, building: Str) -> ExportCall<()> {
  Server.giving_up.give_up(board_of(client).blackout?.id else "", building)
}

pub fn take_back(client: TestClient, building: Str) -> ExportCall<()> {
  Server.giving_up.take_back(board_of(client).blackout?.id else "", building)
}

// Switches these on one after another, and lets each surge pass.
pub fn restore(client: TestClient, names: [Str]) {
  for name in names {
    client.send(on(client, name))
    wait(31s)
  }
}

pub fn end_blackout(client: TestClient) {
  client.send(Server.blackout.end(board_of(client).blackout?.id else ""))
}

// A crew look at the board every `step_time`, and take its first step unless it says to wait. With
// no step, they look again in `rest_time`. Returns the switches that they made.
pub fn follow_guide(
  client: TestClient,
  time: Duration,
  step_time: Duration,
  rest_time: Duration,
  check: fn(Board),
) -> List<Text> {
  end = board_of(client).now + time
  var made = List<Text>()
  loop {
    board = board_of(client)
    if board.now > end { return made }
    check(board)
    step = board.steps.first() else {
      wait(rest_time)
      continue
    }

    row = board.rows[step.circuit]
    if row.status is not :blocked(_) {
      client.send(if step.to_on { on(client, row.name) } else { off(client, row.name) })
      made.push(step_in_words(step, row.name))
    }

    wait(step_time)
  }
}
