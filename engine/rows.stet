// The row, which is the one thing that the store keeps, and the change that makes new rows.

// Days since 1970-01-01.
pub type Day = i32

// 0000-01-01.
pub const dawn_of_time: Day = -719_528

// 9999-12-31, which is the last day of a period that has no end.
pub const end_of_time: Day = 2_932_896

// Microseconds since the start of 1970, in UTC.
pub type Micros = Int

pub inline fn day_at(moment: Micros) -> Int { moment.floor_div(24h.micros()) }

// The `known_until` of a row that's still believed. It's later than any Moment.
pub const still_believed: Micros = Int.max_value()

// The count applied from `first_day` through `last_day`. That was believed from `known_from` until
// just before `known_until`.
pub data Row {
  license: u64,
  count: u64,
  first_day: Day,
  last_day: Day,
  known_from: Micros,
  known_until: Micros = still_believed,
}

// A row that's overruled within its own commit never was.
pub inline fn Row.was_believed(self) -> Bool { @known_from < @known_until }

// Given rows in order of some moment, puts those that share a moment in order of date.
pub inline fn sort_ties(edit rows: [Row], moment_of: fn(Row) -> Micros) {
  claim is_permutation(rows, old rows)

  var at = 1
  while at < rows.size {
    moment = moment_of(rows[at])
    if (moment == moment_of(rows[at - 1])) & (rows[at].first_day < rows[at - 1].first_day) {
      var start = at - 1
      while start > 0 and moment_of(rows[start - 1]) == moment { start -= 1 }
      while at < rows.size and moment_of(rows[at]) == moment { at += 1 }
      rows[start..at].sort_by(row => row.first_day)
    }

    at += 1
  }
}

// A new count for some days. With no count, it withdraws what was said about them.
pub data Change { license: u64, first_day: Day, last_day: Day, count: u64? }
  where first_day <= last_day

pub spec fn Row.covers(self, day: Int) -> Bool { @first_day <= day <= @last_day }

pub spec fn row_among(rows: [Row], day: Day) -> Row? {
  rows[try rows.find_where(row => row.covers(day))]
}

// The part of a row that has this day, once some other days have been corrected.
pub spec fn remainder(row: Row, day: Day, first_day: Day, last_day: Day, now: Micros) -> Row {
  if row.first_day <= last_day < day {
    Row { ..row, first_day: last_day + 1, known_from: now }
  } else if day < first_day <= row.last_day {
    Row { ..row, last_day: first_day - 1, known_from: now }
  } else {
    row
  }
}

// A day's row after a change, given its row before. The replay and the shortcut that facts take are
// both proved to follow this rule.
pub spec fn corrected(before: Row?, day: Day, change: Change, now: Micros) -> Row? {
  Change { license, first_day, last_day, .. } = change
  if first_day <= day <= last_day {
    Row { license, count: try change.count, first_day, last_day, known_from: now }
  } else {
    remainder(try before, day, first_day, last_day, now)
  }
}
