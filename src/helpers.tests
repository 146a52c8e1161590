// The time that's `hours` into Monday, 2 March 2026, in UTC.
pub fn hour(hours: Int) -> Moment { Moment.from_seconds(1_772_409_600) + 1h * hours }
