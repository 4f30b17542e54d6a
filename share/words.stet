// How figures are written, on the screens and in the server's refusals alike.

pub fn watts(amount: Int) -> Text { "{amount.with_commas()} W" }

// This rounds down to a minute, so that a countdown never promises more time than there is.
pub fn duration(length: Duration) -> Text {
  proved require length >= 0s

  match (length / 1h, length / 1m % 60) {
    (0, 0) => "under 1 min"
    (0, minutes) => "{minutes} min"
    (hours, 0) => "{hours} h"
    (hours, minutes) => "{hours} h {minutes} min"
  }
}

expect watts(12_500) == "12,500 W"
expect duration(59s) == "under 1 min"
expect duration(119s) == "1 min"
expect duration(36h) == "36 h"
expect duration(150m) == "2 h 30 min"
