// The campus's week, which begins on Monday at 00:00 East Africa Time. That's three hours ahead of
// UTC all year.

pub const one_day = 24h
pub const one_week = 168h
pub const utc_offset = 3h

// 1970-01-05 was a Monday.
pub const a_monday = Moment.epoch() + one_day * 4 - utc_offset

// Returns how far into its week a moment is.
pub fn offset(moment: Moment) -> Duration {
  (moment - a_monday).micros().floor_mod(one_week.micros()) * 1us
}

// The time from `start` until just before `end`, each counted from the beginning of the week.
pub data Slot { start: Duration, end: Duration } where 0s <= start < end <= one_week

// Returns how long it is until the slot next comes round, or 0s during it.
pub fn Slot.wait_from(self, now: Moment) -> Duration {
  at = offset(now)
  if at < @start { @start - at } else if at < @end { 0s } else { @start + one_week - at }
}
