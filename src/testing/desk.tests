// Calls the exports on a State with no server around it, which is quick enough for long generated
// runs. Each change still has to pass the State's rules.
import calls { Edit, Seen }
import server/backend { Tx, User }
import server/saved_state
import ../blackout
import ../board { Board, Row }
import ../break_under_way
import ../circuit { Details, Hours, Watts }
import ../circuits
import ../generator { Generator, SurgeSeconds }
import ../giving_up
import ../outlook { Outlook }
import ../step { Step }
import ../roles { Role }
import ../sample
import ../state { State }
import ../switching
import ./boards { is_any_freezing, is_on, step_in_words }

// The changes that are made at one moment share a Tx, since two fake ones would give the same ids.
pub type Desk { db: State, tx: Tx }

fn tx_at(now: Moment, who: Str) -> Tx { saved_state.fake_tx(who, now, Role.engineer.rank) }

pub fn Desk.new() -> Desk {
  Desk { db: State {}, tx: tx_at(Moment.from_seconds(1_800_000_000), "ann") }
}

pub fn Desk.wait(edit self, time: Duration) { @tx = tx_at(@tx.now + time, @tx.user_id) }

// Another engineer takes over, `time` later.
pub fn Desk.hand_over(edit self, who: Str, time: Duration) { @tx = tx_at(@tx.now + time, who) }

fn Desk.user(self) -> User { backend.fake_user(@tx.user_id) }

pub fn Desk.board(self) -> Board {
  board.current(@user(), @db, @tx.now) else panic("there's no generator")
}

// The steps that the guide would advise if no break had ever been begun.
pub fn Desk.fresh_steps(self) -> List<Step> {
  var db = copy @db
  db.rest_of_break = []
  board.current(@user(), db, @tx.now)?.steps else panic("there's no generator")
}

pub fn Desk.outlook(self) -> Outlook { outlook.work_out(@user(), @db, @tx.now) }

pub fn Desk.row(self, name: Str) -> Row? { copy @board().rows.first_where(row => row.name == name) }

// Makes one change as an engineer, and returns false if it's refused.
fn Desk.change<E>(edit self, call: fn(User, edit State, edit Tx) fails E) -> Bool {
  var after = copy @db
  call(@user(), edit after, edit @tx) catch _ { return false }

  // The store does this after each change, but `run_rules` only does it to a copy.
  break_under_way.follow_change(@db, edit after, @tx.now)
  saved_state.run_rules(@db, after, edit @tx)
  expect @tx.broken_rule is none
  if after.rest_of_break.is_empty() { expect after.offs_of_break.is_empty() }
  @db = after
  true
}

pub fn Desk.set_limit(edit self, limit: Watts, surge_seconds: SurgeSeconds = 30) -> Bool {
  change = Edit.of(@db.generator, some(Generator { limit, surge_seconds }))
  @change((user, db, tx) => { _ = blackout.set_generator(user, edit db, edit tx, change) })
}

pub fn Desk.declare(edit self, minutes_ago: Int) -> Bool {
  @change((user, db, tx) => blackout.declare(user, edit db, edit tx, minutes_ago))
}

pub fn Desk.end(edit self) -> Bool {
  id = Text(@db.blackout?.id else "")
  @change((user, db, tx) => blackout.end(user, edit db, edit tx, id))
}

pub fn Desk.mark_warm(edit self) -> Bool {
  @change((user, db, tx) => blackout.mark_warm(user, edit db, edit tx))
}

// Adds the circuit, or corrects the one that has its name.
pub fn Desk.save(edit self, details: Details) -> Bool {
  row = @row(details.name)
    else return @change((user, db, tx) => { _ = circuits.add(user, edit db, edit tx, details) })

  change = Edit.of(circuits.find(@db, row.id).details, details)
  @change((user, db, tx) => { _ = circuits.update(user, edit db, edit tx, row.id, change) })
}

pub fn Desk.remove(edit self, row: Row) -> Bool {
  seen = Seen.of(circuits.find(@db, row.id).details)
  @change((user, db, tx) => circuits.remove(user, edit db, edit tx, row.id, seen))
}

pub fn Desk.switch(edit self, row: Row, to_on: Bool) -> Bool {
  seen = Seen.of(row.breaker)
  @change((user, db, tx) => if to_on {
    switching.switch_on(user, edit db, edit tx, seen)
  } else {
    switching.switch_off(user, edit db, edit tx, seen)
  })
}

pub fn Desk.undo(edit self, row: Row) -> Bool {
  seen = Seen.of(row.breaker)
  @change((user, db, tx) => switching.undo_switch_off(user, edit db, edit tx, seen))
}

pub fn Desk.trip(edit self) -> Bool {
  closed = @board().rows.filter(row => is_on(row))
  seen = Seen.of(closed.map(row => row.breaker))
  @change((user, db, tx) => switching.trip(user, edit db, edit tx, seen))
}

pub fn Desk.measure(edit self, row: Row, watts: Watts) -> Bool {
  seen = Seen.of(row.running)
  @change((user, db, tx) => switching.measure(user, edit db, edit tx, row.id, seen, watts))
}

pub fn Desk.load_sample(edit self) -> Bool {
  @change((user, db, tx) => sample.load(user, edit db, edit tx))
}

pub fn Desk.details(self, name: Str) -> Details {
  circuits.find(@db, @row(name)?.id else "").details
}

pub fn Desk.mark(edit self, name: Str, is_vital: Bool = true) -> Bool {
  @save(Details { ..@details(name), is_vital })
}

pub fn Desk.give_up(edit self, building: Str) -> Bool {
  id = Text(@db.blackout?.id else "")
  @change((user, db, tx) => giving_up.give_up(user, edit db, edit tx, id, building))
}

pub fn Desk.take_back(edit self, building: Str) -> Bool {
  id = Text(@db.blackout?.id else "")
  @change((user, db, tx) => giving_up.take_back(user, edit db, edit tx, id, building))
}

// A crew take each step in `step_time`, and with none to take look again in five minutes. Returns
// the switches that they made.
pub fn Desk.follow_guide(
  edit self,
  time: Duration,
  step_time: Duration,
  check: fn(Board),
) -> List<Text> {
  end = @tx.now + time
  var made = List<Text>()
  while @tx.now < end {
    shown = @board()
    check(shown)
    step = shown.steps.first() else {
      @wait(5m)
      continue
    }

    row = shown.rows[step.circuit]
    expect @switch(row, step.to_on)
    made.push(step_in_words(step, row.name))
    @wait(step_time)
  }

  made
}

pub fn Desk.check_nothing_freezes(self) {
  expect @outlook().freezes.is_empty()
  var desk = copy self
  _ = desk.follow_guide(3h, 30s, shown => { expect not is_any_freezing(shown) })
}

// ## Setting one up

pub fn heater(name: Str, building: Str, running: Watts, surge: Watts, hours: Hours) -> Details {
  Details { name, building, running, surge, hours_unheated: hours }
}

// The limit is 10,000 W, and the circuits that are `on` are recorded at once.
pub fn desk_in_blackout(circuits: [Details], on: [Text], minutes_ago: Int = 0) -> Desk {
  var desk = Desk()
  expect desk.set_limit(10_000)
  for details in circuits { expect desk.save(details) }
  expect desk.declare(minutes_ago)
  for name in on { expect desk.switch(desk.row(name) else never, to_on: true) }

  desk
}
