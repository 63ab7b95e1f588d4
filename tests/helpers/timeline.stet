// The plain version of the rule by which a correction closes and splits a license's rows. The store
// doesn't use it, but the tests compare the store with it.
import ../../engine/rows { Change, Day, Micros, Row }

pub type Timeline {
  pub readonly current: List<Row> = [],     // In order of date, with no overlaps.
  pub readonly superseded: List<Row> = [],  // In the order that they were closed.
}
  claim are_apart(@current)

// The rows are in order of date, and no day is in two of them.
spec fn are_apart(rows: [Row]) -> Bool {
  (every row in rows { row.first_day <= row.last_day }) and every j in 0..rows.size {
    every i in 0..j { rows[i].last_day < rows[j].first_day }
  }
}

spec fn gives(rows: [Row], day: Int, count: Int) -> Bool {
  any row in rows { row.first_day <= day <= row.last_day and row.count == count }
}

pub fn Timeline.new() -> Timeline { Timeline {} }

// Adds a current row that was recorded earlier.
pub fn Timeline.insert(edit self, row: Row) {
  require row.first_day <= row.last_day

  at = @current.partition_point(other => other.last_day < row.first_day)
  if @current.get(at) is some(next) and next.first_day <= row.last_day {
    panic("two current rows overlap")
  }

  @current.insert(at, row)
}

// Closes the current rows that the change overlaps. What they said about other days is stated again
// in new rows, so that a closed row differs from the original only in its `known_until`.
pub fn Timeline.correct(edit self, change: Change, now: Micros) {
  // The days that it names get the new count, and the others keep theirs.
  claim every day: Int, count: u64 {
    gives(@current, day, count)
      == if change.first_day <= day <= change.last_day {
        change.count == count
      } else {
        gives(old @current, day, count)
      }
  }

  // Nothing that was believed before now is lost.
  claim @superseded.starts_with(old @superseded)
  claim every row in old @current {
    if row.known_from < now {
      @current.has(row) or @superseded.has(Row { ..row, known_until: now })
    }
  }

  // Nothing is made to look as if it had been believed before now.
  claim every row in @current { row.known_from == now or (old @current).has(row) }
  claim every row in @superseded[(old @superseded).size..] {
    any was in old @current { row == Row { ..was, known_until: now } }
  }

  start = @current.partition_point(row => row.last_day < change.first_day)
  var end = start
  while end < @current.size and @current[end].first_day <= change.last_day {
    // A row from earlier in this same commit was never believed, so it leaves no history.
    if @current[end].known_from < now {
      @superseded.push(Row { ..@current[end], known_until: now })
    }

    end += 1
  }

  @current.replace_range(start, end, replacements(@current[start..end], change, now))
}

fn replacements(overlapped: [Row], change: Change, now: Micros) -> List<Row> {
  Change { license, first_day, last_day, .. } = change
  var rows = List<Row>()
  if overlapped.first() is some(row) and row.first_day < first_day {
    rows.push(Row { ..row, last_day: first_day - 1, known_from: now })
  }

  if change.count is some(count) {
    rows.push(Row { license, count, first_day, last_day, known_from: now })
  }

  if overlapped.last() is some(row) and row.last_day > last_day {
    rows.push(Row { ..row, first_day: last_day + 1, known_from: now })
  }

  rows
}

// Whether a row is what was believed about the day at that moment.
pub fn answers(row: Row, day: Day, known_at: Micros) -> Bool {
  row.first_day <= day <= row.last_day and row.known_from <= known_at < row.known_until
}

// Returns the row that was believed about the day at that moment, if it's one of these.
pub fn Timeline.find(self, day: Day, known_at: Micros) -> Row? {
  at = @current.partition_point(row => row.last_day < day)
  if @current.get(at) is some(row) and answers(row, day, known_at) { return row }

  closed_later = @superseded.partition_point(row => row.known_until <= known_at)
  for row in @superseded[closed_later..] {
    if answers(row, day, known_at) { return row }
  }

  none
}
