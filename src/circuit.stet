// One circuit, as it's saved. A form shows the message that follows each `where`.
import unicode

pub type Name = Text
  where not it.is_blank() and it.char_count() <= 60, "Enter a name of up to 60 characters."

pub type Watts = Int where 1 <= it <= 10_000_000, "Enter whole watts, from 1 to 10,000,000."
pub type Hours = Decimal(2) where 0.01 <= it <= 1000.00, "Enter from 0.01 to 1,000 hours."

// What the engineer says about a circuit.
pub data Details {
  name: Name,
  building: Name,
  running: Watts,                 // an estimate
  surge: Watts,                   // all that it draws while it starts
  needs: Text? = none,            // its prerequisite's id
  hours_unheated: Hours? = none,  // none if no building depends on it for heat
  is_vital: Bool = false,         // her own mark, which makes others count too (vital.stet)
}

// The key of the name of the building that it heats, if it heats one.
pub fn Details.heats(self) -> Text? {
  // The rules and the mutations both rest on this, so only this claim would notice a slip in it.
  claim if @hours_unheated is none { result is none } else { result == unicode.name_key(@building) }

  @hours_unheated.map(_ => unicode.name_key(@building))
}

// How long its building can go without it, starting from warm.
pub fn Details.endurance(self) -> Duration? {
  // `units` are hundredths of an hour.
  claim match @hours_unheated {
    some(hours) => result is some(time) and time.ms() * 100 == hours.units * 3_600_000
    none => result is none
  }

  @hours_unheated.map(hours => 36s * hours.units)
}

pub type Position = off | on(surge_ends: Moment)

// `by` is the id of whoever recorded it, and `chill` is how cold the building was then
// (freezing.stet).
pub data Switch { id: Text, position: Position, at: Moment, by: Text, chill: Duration }

// How cold its building was when the last blackout ended.
pub data LeftCold { at: Moment, chill: Duration }

// What it takes to put a circuit back as it was before a switch-off.
pub data UndoChance { surge_ends: Moment }

pub const undo_window = 5m

// A circuit that has no `last_switch` has been off since the blackout began.
pub data Circuit {
  details: Details,
  measured: Watts? = none,
  last_switch: Switch? = none,
  left_cold: LeftCold? = none,
  undo_chance: UndoChance? = none,  // from a switch-off until the next switch, or a trip
}

pub fn Circuit.name(self) -> Text { @details.name }
pub fn Circuit.is_on(self) -> Bool { @last_switch?.position is some(:on(_)) }

pub fn Circuit.is_starting(self, now: Moment) -> Bool {
  @last_switch?.position is some(:on(surge_ends)) and now < surge_ends
}

pub fn Circuit.running(self) -> Watts {
  claim if @measured is some(watts) { result == watts } else { result == @details.running }

  @measured else @details.running
}

// Starting never takes less than running does.
pub fn Circuit.surge(self) -> Watts { max(@details.surge, @running()) }

// What it takes from the generator once any surge has passed.
pub fn Circuit.settled_draw(self) -> Int {
  if @is_on() { @running() } else { 0 }
}

// What it has to be counted as taking from the generator.
pub fn Circuit.draw(self, now: Moment) -> Int {
  // The rules and the mutations both rest on this, so only this claim would notice a slip in it.
  claim match @last_switch?.position {
    some(:on(surge_ends)) if now < surge_ends => result == max(@details.surge, @running())
    some(:on(_)) => result == @running()
    else => result == 0
  }

  if @is_starting(now) { @surge() } else { @settled_draw() }
}
