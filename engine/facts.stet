// The values that callers give and get, and how they convert to and from the stored ones.
import time { Date }
import ./calendar
import ./compare { Stretch }
import ./rows { Change, Day, Micros, Row, still_believed }

// The dates from `first` through `last`, including both.
pub data Period { first: Date, last: Date } where first <= last

// A period with no end, which runs through the last date there is.
pub fn Period.starting(first: Date) -> Period {
  Period { first, last: Date { year: 9999, month: 12, day: 31 } }
}

pub fn Period.on(date: Date) -> Period { Period { first: date, last: date } }

pub fn Period.always() -> Period { Period.starting(Date { year: 0, month: 1, day: 1 }) }

// A license's count for a period. With no count, it withdraws what was said about the period.
pub data Correction { license: u64, period: Period, count: u64? }

// An answer. It doesn't say whether it was corrected later, since that wasn't known at the time.
pub data Fact { license: u64, period: Period, count: u64, known_since: Moment }

// A fact, and the moment when a correction replaced it, if one has.
pub data Version { fact: Fact, superseded_at: Moment? }

// Days on which a license had one count at an earlier moment, and another at a later one.
pub data Difference { license: u64, period: Period, before: u64?, after: u64? }

// What one commit did to a license's count on some days, and why.
pub data Step { at: Moment, period: Period, before: u64?, after: u64?, reason: Text? }

pub inline fn day_of(date: Date) -> Day { calendar.day_of(date) }

pub fn days_of(period: Period) -> (Day, Day) { (day_of(period.first), day_of(period.last)) }

pub inline fn change_of(correction: Correction) -> Change {
  Correction { license, period, count } = correction
  Change { license, first_day: day_of(period.first), last_day: day_of(period.last), count }
}

pub inline fn fact_of(row: Row) -> Fact {
  claim result.license == row.license and result.count == row.count
  claim result.known_since.micros() == row.known_from

  period = period_of(calendar.date_of(row.first_day), calendar.date_of(row.last_day))
  Fact { license: row.license, period, count: row.count, known_since: moment_of(row.known_from) }
}

pub inline fn row_of(fact: Fact) -> Row {
  Fact { license, period, count, known_since } = fact
  (first_day, last_day) = days_of(period)
  Row { license, count, first_day, last_day, known_from: known_since.micros() }
}

pub fn difference_of(license: u64, stretch: Stretch) -> Difference {
  Difference { license, period: dates_of(stretch), before: stretch.before, after: stretch.after }
}

pub fn step_of(at: Micros, stretch: Stretch) -> Step {
  Stretch { before, after, reason, .. } = stretch
  Step { at: moment_of(at), period: dates_of(stretch), before, after, reason }
}

fn dates_of(stretch: Stretch) -> Period {
  period_of(calendar.date_of(stretch.first_day), calendar.date_of(stretch.last_day))
}

// Comparing two dates part by part takes branches that are hard to predict, and this takes one.
inline fn period_of(first: Date, last: Date) -> Period {
  if rank(first) > rank(last) { panic("a row doesn't end before it starts") }
  Period { first, last }
}

inline fn rank(date: Date) -> Int { date.year * 512 + date.month * 32 + date.day }

pub inline fn version_of(row: Row) -> Version {
  superseded_at = if row.known_until == still_believed { none } else { moment_of(row.known_until) }
  Version { fact: fact_of(row), superseded_at }
}

inline fn moment_of(micros: Micros) -> Moment {
  Moment.checked_from_micros(micros) else panic("a row's times are those of commits")
}
