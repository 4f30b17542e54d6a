// The record of each blackout: who did what, and what the generator was carrying afterward.
import calls
import fields
import server/backend { Now, Tx, User }
import ../share/words
import ./account
import ./state { Entry, Event, State }

// Call this after the change that it describes. Outside a blackout it does nothing.
pub fn write(edit db: State, edit tx: Tx, event: Event) {
  blackout = db.blackout else return
  generator = db.generator else panic("a blackout is only declared once there's a generator")
  running = db.load(generator, tx.now).running
  entry = Entry { at: tx.now, by: tx.user_id, event, running, limit: generator.limit }
  db.log.insert((blackout.id, tx.new_id()), entry)
}

// The server can't know the true time, but a clock that's well behind this blackout's log has been
// set back. The newest entry needn't have the latest time.
pub fn is_ahead_of_clock(db: State, now: Moment) -> Bool {
  // The board's claim about its warning is proved from this.
  claim result == any key: (Text, Text) {
    key.0 == db.blackout?.id and db.log.row(key) is some(entry) and entry.at - now > 1m
  }

  blackout = db.blackout else return false
  db.log.all().under(blackout.id).values().any(entry => entry.at - now > 1m)
}

// `ended` is none for the blackout that's under way.
pub data Period { key id: Text, began: Moment, ended: Moment? }

// Returns the newest first.
export query periods(_user: User, db: State) -> List<Period> { all_periods(db) }

fn all_periods(db: State) -> List<Period> {
  var found = db.past_blackouts.all().map(row => {
    Period { id: row.key(), began: row.value().began, ended: row.value().ended }
  })

  if db.blackout is some(current) {
    found.push(Period { id: current.id, began: current.began, ended: none })
  }

  found.reversed()
}

pub data Line { number: Int, at: Moment, who: Text, what: Text, running: Int, limit: Int }

pub Line is fields.Fields

// `until` is when the blackout ended, or else now. The oldest line is first.
pub data Report { period: Period, until: Moment, lines: List<Line> }

// With no id, this is the latest blackout's, if there has been one.
export query report(_user: User, db: State, now: Now, id: Text?) -> Report? {
  period = all_periods(db).first_where(it => id is none or id == it.id) else {
    if id is none { return none }
    fail calls.not_found("There's no record of that blackout.")
  }

  var lines = List<Line>()
  for row in db.log.all().under(period.id) {
    Entry { at, by, event, running, limit } = row.value()
    who = account.name_of(db, by)
    lines.push(Line { number: lines.size + 1, at, who, what: describe(event), running, limit })
  }

  Report { period, until: period.ended else now, lines }
}

fn describe(event: Event) -> Text {
  match event {
    :declared => "Declared the blackout"
    :ended => "Ended the blackout"
    :switched_on(name) => "Switched on {name}"
    :switched_off(name) => "Switched off {name}"
    :undid_switch_off(name) => "Undid the switch-off of {name}"
    :measured(name, watts) => "Measured {name} at {words.watts(watts)}"
    :tripped => "Reported that the generator tripped"
    :set_generator(limit, seconds) =>
      "Set the limit to {words.watts(limit)}, with {seconds} s for a surge"
    :added(name) => "Added {name} to the list"
    :corrected(name) => "Corrected {name}"
    :removed(name) => "Removed {name} from the list"
    :gave_up(name) => "Gave up {name}"
    :took_back(name) => "Took back {name}"
  }
}
