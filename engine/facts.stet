// The values that callers give and get, and how they convert to and from the stored ones.
import time { Date }
import ./rows { Change, Day, Micros, Row, still_believed }

// The dates from `first` through `last`, including both.
pub data Period { first: Date, last: Date } where first <= last

// A period with no end, which runs through the last date there is.
pub fn Period.starting(first: Date) -> Period {
  Period { first, last: Date { year: 9999, month: 12, day: 31 } }
}

pub fn Period.on(date: Date) -> Period { Period { first: date, last: date } }

pub fn Period.always() -> Period { Period.starting(Date { year: 0, month: 1, day: 1 }) }

// A license's count for a period. With no count, it withdraws what was said about the period.
pub data Correction { license: u64, period: Period, count: u64? }

// An answer. It doesn't say whether it was corrected later, since that wasn't known at the time.
pub data Fact { license: u64, period: Period, count: u64, known_since: Moment }

// A fact, and the moment when a correction replaced it, if one has.
pub data Version { fact: Fact, superseded_at: Moment? }

pub fn day_of(date: Date) -> Day { i32(date.day_number()) }

pub fn days_of(period: Period) -> (Day, Day) { (day_of(period.first), day_of(period.last)) }

pub fn change_of(correction: Correction) -> Change {
  Correction { license, period, count } = correction
  Change { license, first_day: day_of(period.first), last_day: day_of(period.last), count }
}

pub fn fact_of(row: Row) -> Fact {
  Fact {
    license: row.license,
    period: Period {
      first: Date.from_day_number(row.first_day),
      last: Date.from_day_number(row.last_day),
    },
    count: row.count,
    known_since: moment_of(row.known_from),
  }
}

pub fn version_of(row: Row) -> Version {
  superseded_at = if row.known_until == still_believed { none } else { moment_of(row.known_until) }
  Version { fact: fact_of(row), superseded_at }
}

fn moment_of(micros: Micros) -> Moment {
  Moment.checked_from_micros(micros) else panic("a row's times are those of commits")
}
