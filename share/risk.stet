// A building with this long left, or less, is at risk.
pub const risk_window = 2h
