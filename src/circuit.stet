// One circuit, as it's saved. A form shows the message that follows each `where`.

pub type Name = Text
  where not it.is_blank() and it.char_count() <= 60, "Enter a name of up to 60 characters."

pub type Watts = Int where 1 <= it <= 10_000_000, "Enter whole watts, from 1 to 10,000,000."
pub type Hours = Decimal(2) where 0.01 <= it <= 1000.00, "Enter from 0.01 to 1,000 hours."

// What the engineer says about a circuit.
pub data Details {
  name: Name,
  building: Name,
  running: Watts,                 // an estimate
  surge: Watts,                   // all that it draws while it starts
  needs: Text? = none,            // its prerequisite's id
  hours_unheated: Hours? = none,  // none if no building depends on it for heat
}

// How long its building can go without it, starting from warm.
pub fn Details.endurance(self) -> Duration? { @hours_unheated.map(hours => 36s * hours.units) }

pub data Circuit { details: Details }
