// Time, which is counted in whole ticks.

// The limit lets any two times be added in an Int. It's over 30 years of nanoseconds.
pub const max_ticks = 1_000_000_000_000_000_000

// A time or a length of time, in whatever unit the caller chooses.
pub type Ticks = Int where 0 <= it <= max_ticks
