// Closes and splits one license's rows, for a run of its corrections.
//
// Each row's fate depends only on the corrections that overlap it, so a replay can leave out the
// rows that are outside the days that it's asked about.
import ./rows { Change, Day, Micros, Row, still_believed }

pub type Replay {
  first_day: Day = 0,
  last_day: Day = 0,

  // The rows that it began with, and then the others in the order that they were made. One that was
  // overruled within its own commit is closed at the moment when it was made.
  pub readonly rows: List<Row> = [],
  pub readonly current: List<Size> = [],  // Positions in `rows`, in order of date.
  pub readonly closed: List<Size> = [],   // Likewise, in the order that they were closed.
}

// The rows are in order of date, and no day is in two of them.
spec fn Replay.is_in_order(self) -> Bool {
  (every at in @current {
    at < @rows.size and @rows[at].first_day <= @rows[at].last_day
  })
    and every i in 1..@current.size {
      @rows[@current[i - 1]].last_day < @rows[@current[i]].first_day
    }
}

spec fn Replay.gives(self, day: Int, count: Int) -> Bool {
  any at in @current {
    @rows[at].first_day <= day <= @rows[at].last_day and @rows[at].count == count
  }
}

pub fn Replay.new() -> Replay { Replay {} }

// Starts again with no rows, to work out those that apply on any of these days.
pub inline fn Replay.begin(edit self, first_day: Day, last_day: Day) {
  @first_day = first_day
  @last_day = last_day
  @rows.clear()
  @current.clear()
  @closed.clear()
}

// Adds a current row that was recorded earlier, and comes after all the others.
pub inline fn Replay.add(edit self, row: Row) {
  if @current.last() is some(at) and @rows[at].last_day >= row.first_day {
    panic("two current rows overlap")
  }

  @current.push(@rows.size)
  @rows.push(row)
}

// Returns the first and last days on which a correction would make a difference.
pub inline fn Replay.reach(self) -> (Day, Day) {
  if @current.is_empty() { return (@first_day, @last_day) }
  (first, last) = (@current[0], @current[@current.size - 1])
  (min(@first_day, @rows[first].first_day), max(@last_day, @rows[last].last_day))
}

// Closes the current rows that the change overlaps. What they said about other days is stated again
// in new rows, so that a closed row differs from the original only in its `known_until`.
pub fn Replay.correct(edit self, change: Change, now: Micros) {
  claim if (old self).is_in_order() { @is_in_order() }

  // The days that it names get the new count, and the others keep theirs.
  tested claim every day: Int, count: u64 {
    if (old self).is_in_order() and @first_day <= day <= @last_day {
      @gives(day, count)
        == if change.first_day <= day <= change.last_day {
          change.count == count
        } else {
          (old self).gives(day, count)
        }
    }
  }

  // Nothing that was believed is lost, and nothing is made to look as if it had been.
  claim every at, row in old @rows {
    @rows[at] == row or ((old @current).has(at) and @rows[at] == Row { ..row, known_until: now })
  }

  claim every row in @rows[(old @rows).size..] { row.known_from == now }

  Change { license, first_day, last_day, .. } = change
  end = @rows_starting_by(last_day)
  var start = end
  while start > 0 and @rows[@current[start - 1]].last_day >= first_day { start -= 1 }

  made_at = @rows.size
  if start < end and @first_day < first_day {
    row = @rows[@current[start]]
    if row.first_day < first_day {
      @rows.push(Row { ..row, last_day: first_day - 1, known_from: now })
    }
  }

  if change.count is some(count) and first_day <= @last_day and @first_day <= last_day {
    @rows.push(Row { license, count, first_day, last_day, known_from: now })
  }

  if start < end and last_day < @last_day {
    row = @rows[@current[end - 1]]
    if row.last_day > last_day {
      @rows.push(Row { ..row, first_day: last_day + 1, known_from: now })
    }
  }

  for at in @current[start..end] {
    @rows[at].known_until = now
    @closed.push(at)
  }

  @replace_current(start, end, made_at)
}

// Most corrections are of recent days, so it tries the last few rows first.
inline fn Replay.rows_starting_by(self, day: Day) -> Size {
  var end = @current.size
  for _ in 0..16 {
    if end == 0 or @rows[@current[end - 1]].first_day <= day { return end }
    end -= 1
  }

  @current[..end].partition_point(at => @rows[at].first_day <= day)
}

// Puts the rows from `made_at` on in the place of some current ones.
inline fn Replay.replace_current(edit self, start: Size, end: Size, made_at: Size) {
  made = @rows.size - made_at
  after = @current.size - end
  if after == 0 {
    @current.truncate(start)
    for at in made_at..@rows.size { @current.push(at) }
    return
  }

  @current.grow_to(start + made + after, 0)
  if start + made != end { @current.copy_items(end, start + made, after) }
  @current.truncate(start + made + after)
  for index in 0..made { @current[start + index] = made_at + index }
}
