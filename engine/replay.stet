// Closes and splits one license's rows, for a run of its corrections.
//
// Each row's fate depends only on the corrections that overlap it, so a replay can leave out the
// rows that are outside the days that it's asked about.
import ./rows { Change, Day, Micros, Row, corrected, remainder, row_among, still_believed }

pub type Replay {
  pub readonly first_day: Day = 0,
  pub readonly last_day: Day = 0,

  // The rows that it began with, and then the others in the order that they were made. One that was
  // overruled within its own commit is closed at the moment when it was made.
  pub readonly rows: List<Row> = [],
  pub readonly current: List<Size> = [],  // Positions in `rows`, in order of date.
  pub readonly closed: List<Size> = [],   // Likewise, in the order that they were closed.
}
  // No day has two current rows.
  claim are_in_order(@rows, @current)
  // Each row is listed just once, as current or as closed. A migration takes its rows from there.
  claim every at in @closed { at < @rows.size }
  claim every at in 0..@rows.size { @current.has(at) != @closed.has(at) }
  claim are_distinct(@closed)
  claim every at in @current { @rows[at].known_until == still_believed }

// The rows at these positions are in order of date, and no day is in two of them.
spec fn are_in_order(rows: [Row], positions: [Size]) -> Bool {
  (every at in positions { at < rows.size and rows[at].first_day <= rows[at].last_day })
    and every j in 0..positions.size {
      every i in 0..j { rows[positions[i]].last_day < rows[positions[j]].first_day }
    }
}

spec fn are_distinct(positions: [Size]) -> Bool {
  every j in 0..positions.size {
    every i in 0..j { positions[i] != positions[j] }
  }
}

spec fn says(row: Row, day: Int, count: Int) -> Bool {
  row.first_day <= day <= row.last_day and row.count == count
}

spec fn Replay.gives(self, day: Int, count: Int) -> Bool {
  any at in @current { says(@rows[at], day, count) }
}

// The current row that has a day.
pub spec fn Replay.row_on(self, day: Day) -> Row? {
  opaque

  claim every at in @current {
    if @rows[at].covers(day) { result == @rows[at] }
  }

  claim if result is some(row) {
    row.covers(day) and any at in @current { @rows[at] == row }
  }

  @rows[@current[try @current.find_where(at => @rows.get(at) is some(row) and row.covers(day))]]
}

pub spec fn Replay.is_all_of(self, license: u64) -> Bool {
  every row in @rows { row.license == license }
}

// Its first rows are these, though some may have been closed since.
pub spec fn Replay.began_with(self, stored: [Row]) -> Bool {
  stored.size <= @rows.size and every at, row in stored {
    @rows[at] == Row { ..row, known_until: @rows[at].known_until }
  }
}

pub fn Replay.new() -> Replay { Replay {} }

// Starts again with no rows, to work out those that apply on any of these days.
pub inline fn Replay.begin(edit self, first_day: Day, last_day: Day) {
  claim @rows.is_empty() and @first_day == first_day and @last_day == last_day

  @first_day = first_day
  @last_day = last_day
  @rows.clear()
  @current.clear()
  @closed.clear()
}

// Adds a current row that was recorded earlier, and comes after all the others.
pub inline fn Replay.add(edit self, row: Row) {
  require row.first_day <= row.last_day and row.known_until == still_believed
  claim @rows == old @rows + [row] and @current == old @current + [(old @rows).size]

  if @current.last() is some(at) and @rows[at].last_day >= row.first_day {
    panic("two current rows overlap")
  }

  @current.push(@rows.size)
  @rows.push(row)
}

// Starts again with some current rows, which are in order of date.
pub inline fn Replay.begin_with(edit self, days: (Day, Day), stored: [Row]) {
  claim (@first_day, @last_day) == days and @rows == stored
  claim every day: Day { @row_on(day) == row_among(stored, day) }

  @begin(days.0, days.1)
  for row in stored { @add(row) }
}

// Returns the first and last days on which a correction would make a difference.
pub inline fn Replay.reach(self) -> (Day, Day) {
  claim result.0 <= @first_day and @last_day <= result.1
  claim every at in @current {
    result.0 <= @rows[at].first_day and @rows[at].last_day <= result.1
  }

  if @current.is_empty() { return (@first_day, @last_day) }
  (first, last) = (@current[0], @current[@current.size - 1])
  (min(@first_day, @rows[first].first_day), max(@last_day, @rows[last].last_day))
}

// Closes the current rows that the change overlaps. What they said about other days is stated again
// in new rows, so that a closed row differs from the original only in its `known_until`.
pub fn Replay.correct(edit self, change: Change, now: Micros) {
  // The days that it names get the new count, and the others keep theirs.
  claim every day: Int, count: u64 {
    if @first_day <= day <= @last_day {
      @gives(day, count)
        == if change.first_day <= day <= change.last_day {
          change.count == count
        } else {
          (old self).gives(day, count)
        }
    }
  }

  // The same goes for the period and the moment of each day's row.
  claim every day: Day {
    if @first_day <= day <= @last_day {
      @row_on(day) == corrected((old self).row_on(day), day, change, now)
    }
  }

  // It closes just the current rows that it overlaps, and changes nothing else about an earlier
  // row.
  claim @closed.starts_with(old @closed)
  claim every at, row in old @rows {
    if (old @current).has(at) and overlaps(row, change) {
      @rows[at] == Row { ..row, known_until: now } and @closed.has(at)
    } else {
      @rows[at] == row and @closed.has(at) == (old @closed).has(at)
    }
  }

  // A new row is current, and isn't made to look as if it had been believed before now.
  claim every at in (old @rows).size..@rows.size {
    @current.has(at) and @rows[at].known_from == now and @rows[at].known_until == still_believed
  }

  // It makes no row for another license.
  claim if (old self).is_all_of(change.license) { @is_all_of(change.license) }

  (start, end) = @overlapped_by(change)
  made_at = @rows.size
  add_replacements(edit @rows, @current[start..end], change, now, (@first_day, @last_day))
  close(edit @rows, edit @closed, @current[start..end], now)
  replace_with_run(edit @current, start, end, made_at, @rows.size - made_at)

  // The current rows are now just the new ones and those that it didn't overlap.
  prove every at in made_at..@rows.size {
    @current[start + at - made_at] == at and @current.has(at)
  }

  prove every at in old @current {
    if not overlaps((old @rows)[at], change) { @current.has(at) and @rows[at] == (old @rows)[at] }
  }

  prove every at in @current {
    at >= made_at
      or ((old @current).has(at)
        and @rows[at] == (old @rows)[at]
        and not overlaps(@rows[at], change))
  }

  prove every day: Day {
    if @first_day <= day <= @last_day
        and corrected((old self).row_on(day), day, change, now) is some(row) {
      row.covers(day) and any at in @current { @rows[at] == row }
    }
  }
}

spec fn overlaps(row: Row, change: Change) -> Bool {
  row.first_day <= change.last_day and change.first_day <= row.last_day
}

// Returns the range of `current` that a change overlaps.
inline fn Replay.overlapped_by(self, change: Change) -> (Size, Size) {
  claim result.0 <= result.1 <= @current.size
  claim every i, at in @current { (i < result.0) == (@rows[at].last_day < change.first_day) }
  claim every i, at in @current { (i < result.1) == (@rows[at].first_day <= change.last_day) }

  end = @rows_starting_by(change.last_day)
  var start = end
  while start > 0 and @rows[@current[start - 1]].last_day >= change.first_day {
    invariant every i in start..end { @rows[@current[i]].last_day >= change.first_day }

    start -= 1
  }

  (start, end)
}

// Most corrections are of recent days, so it tries the last few rows first.
inline fn Replay.rows_starting_by(self, day: Day) -> Size {
  claim result <= @current.size
  claim every i, at in @current { (i < result) == (@rows[at].first_day <= day) }

  var end = @current.size
  for _ in 0..16 {
    if end == 0 or @rows[@current[end - 1]].first_day <= day { return end }
    end -= 1
  }

  @current[..end].partition_point(at => @rows[at].first_day <= day)
}

// Adds the change's own row and what's left of those that it overlaps, if they're on these days.
inline fn add_replacements(
  edit rows: List<Row>,
  overlapped: [Size],
  change: Change,
  now: Micros,
  days: (Day, Day),
) {
  proved require are_in_order(rows, overlapped)
  proved require every at in overlapped { overlaps(rows[at], change) }
  proved require every at in overlapped { rows[at].known_until == still_believed }
  spec was = old rows
  claim every day: Day {
    if days.0 <= day <= days.1 and corrected(none, day, change, now) is some(row) {
      any at in was.size..rows.size { rows[at] == row }
    }
  }

  claim every day: Day {
    every from in overlapped {
      if days.0 <= day <= days.1
          and was[from].covers(day)
          and not (change.first_day <= day <= change.last_day) {
        any at in was.size..rows.size {
          rows[at] == remainder(was[from], day, change.first_day, change.last_day, now)
        }
      }
    }
  }

  claim every day: Day {
    every at in was.size..rows.size {
      if rows[at].covers(day) {
        if change.first_day <= day <= change.last_day {
          change.count is not none
        } else {
          any from in overlapped { was[from].covers(day) }
        }
      }
    }
  }

  claim every at in was.size..rows.size { rows[at].known_until == still_believed }
  claim if every row in was { row.license == change.license } {
    every row in rows { row.license == change.license }
  }

  claim rows.size >= was.size and every at, row in was { rows[at] == row }
  claim every at in was.size..rows.size {
    row = rows[at]
    row.known_from == now
      and row.first_day <= row.last_day
      and (change.first_day <= row.first_day
        or (overlapped.size > 0 and was[overlapped[0]].first_day <= row.first_day))
      and (row.last_day <= change.last_day
        or (overlapped.size > 0 and row.last_day <= was[overlapped[overlapped.size - 1]].last_day))
  }

  claim every j in was.size..rows.size {
    every i in was.size..j { rows[i].last_day < rows[j].first_day }
  }

  claim every day: Int, count: u64 {
    if days.0 <= day <= days.1 {
      (any at in was.size..rows.size { says(rows[at], day, count) })
        == if change.first_day <= day <= change.last_day {
          change.count == count
        } else {
          any at in overlapped { says(was[at], day, count) }
        }
    }
  }

  Change { license, first_day, last_day, .. } = change
  if not overlapped.is_empty() and days.0 < first_day {
    row = rows[overlapped[0]]
    if row.first_day < first_day {
      rows.push(Row { ..row, last_day: first_day - 1, known_from: now })
    }
  }

  if change.count is some(count) and first_day <= days.1 and days.0 <= last_day {
    rows.push(Row { license, count, first_day, last_day, known_from: now })
  }

  if not overlapped.is_empty() and last_day < days.1 {
    row = rows[overlapped[overlapped.size - 1]]
    if row.last_day > last_day {
      rows.push(Row { ..row, first_day: last_day + 1, known_from: now })
    }
  }
}

inline fn close(edit rows: [Row], edit closed: List<Size>, positions: [Size], now: Micros) {
  proved require are_distinct(closed), are_distinct(positions)
  proved require every at in positions { not closed.has(at) }
  claim closed == old closed + positions
  claim are_distinct(closed)
  claim every at, row in old rows {
    rows[at] == if positions.has(at) { Row { ..row, known_until: now } } else { row }
  }

  for index, at in positions {
    invariant closed == old closed + positions[..index]
    invariant every other, row in old rows {
      rows[other]
        == if positions[..index].has(other) { Row { ..row, known_until: now } } else { row }
    }

    rows[at].known_until = now
    closed.push(at)
  }
}

// Puts `size` positions, which count up from `first`, in the place of a range.
inline fn replace_with_run(
  edit positions: List<Size>,
  start: Size,
  end: Size,
  first: Size,
  size: Size,
) {
  proved require start <= end <= positions.size
  claim positions.size == (old positions).size - (end - start) + size
  claim every i in 0..start { positions[i] == (old positions)[i] }
  claim every i in start..start + size { positions[i] == first + i - start }
  claim every i in start + size..positions.size {
    positions[i] == (old positions)[i - start - size + end]
  }

  after = positions.size - end
  if after == 0 {
    positions.truncate(start)
    for at in first..first + size { positions.push(at) }
    return
  }

  positions.grow_to(start + size + after, 0)
  if start + size != end { positions.copy_items(end, start + size, after) }
  positions.truncate(start + size + after)
  for index in 0..size { positions[start + index] = first + index }
}
