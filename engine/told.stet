// What the store was told about one license, and the answers that follow from it. Only claims use
// this module, so it's as plain as it can be.
import ./rows { Change, Day, Micros, Row, corrected }

// A correction. `commit` is the number of commits before its own.
pub data Told { commit: u32, first_day: Day, last_day: Day, count: u64? }
  where first_day <= last_day

pub spec fn Told.spans(self, starts_by: Int, lasts_through: Int) -> Bool {
  @first_day <= starts_by and lasts_through <= @last_day
}

pub spec fn Told.change(self, license: u64) -> Change {
  Change { license, first_day: @first_day, last_day: @last_day, count: @count }
}

pub spec fn are_in_order(told: [Told]) -> Bool {
  every j in 0..told.size {
    every i in 0..j { told[i].commit <= told[j].commit }
  }
}

// The corrections before `end` are just those of the first few commits.
pub spec fn is_end_of(told: [Told], commits: Int, end: Int) -> Bool {
  0 <= end <= told.size and every i, one in told { (i < end) == (one.commit < commits) }
}

// Whether a row could be the one that was stored for a day.
pub spec fn is_row_for(stored: Row?, day: Day) -> Bool {
  rows.dawn_of_time <= day <= rows.end_of_time
    and if stored is some(row) { row.covers(day) } else { true }
}

// The row that corrections leave for a day. `stored` is its row before them all.
pub spec fn row_after(
  told: [Told],
  license: u64,
  day: Day,
  moments: [Micros],
  stored: Row?,
) -> Row? {
  claim if is_row_for(stored, day) { is_row_for(result, day) }

  last = told.last() else return stored
  before = row_after(told[..told.size - 1], license, day, moments, stored)
  corrected(before, day, last.change(license), moments.get(last.commit) else 0)
}

pub spec fn last_naming(told: [Told], day: Day) -> Told? {
  claim (result is none) == every one in told { not one.spans(day, day) }

  last = try told.last()
  if last.first_day <= day <= last.last_day {
    last
  } else {
    last_naming(told[..told.size - 1], day)
  }
}

// The corrections that had been made by a moment. `moments` has those of the commits.
pub spec fn known_by(told: [Told], moments: [Micros], known_at: Micros) -> [Told] {
  told.filter(one => moments.get(one.commit) is some(moment) and moment <= known_at)
}

// The first few commits are just those that had been made by a moment.
pub spec fn were_made_by(moments: [Micros], commits: Int, known_at: Micros) -> Bool {
  0 <= commits <= moments.size
    and every i, moment in moments { (i < commits) == (moment <= known_at) }
}

// Later commits change nothing about the row that was believed at a moment.
pub proof fn the_past_is_fixed(
  told: [Told],
  moments: [Micros],
  later: [Told],
  later_moments: [Micros],
  known_at: Micros,
  license: u64,
  day: Day,
  stored: Row?,
) {
  require every one in later { one.commit >= moments.size }
  require every moment in later_moments { moment > known_at }

  spec all_moments = moments + later_moments
  claim row_after(known_by(told + later, all_moments, known_at), license, day, all_moments, stored)
    == row_after(known_by(told, moments, known_at), license, day, moments, stored)

  prove known_by(later, all_moments, known_at).is_empty()
  prove known_by(told, all_moments, known_at) == known_by(told, moments, known_at)
  prove known_by(told + later, all_moments, known_at) == known_by(told, moments, known_at)
  ignores_other_moments(
    known_by(told, moments, known_at),
    license,
    day,
    moments,
    later_moments,
    stored,
  )
}

proof fn ignores_other_moments(
  told: [Told],
  license: u64,
  day: Day,
  moments: [Micros],
  others: [Micros],
  stored: Row?,
) {
  require every one in told { one.commit < moments.size }
  claim row_after(told, license, day, moments + others, stored)
    == row_after(told, license, day, moments, stored)

  if not told.is_empty() {
    ignores_other_moments(told[..told.size - 1], license, day, moments, others, stored)
  }
}

pub proof fn known_by_is_prefix(
  told: [Told],
  moments: [Micros],
  known_at: Micros,
  commits: Int,
  end: Int,
) {
  require were_made_by(moments, commits, known_at), is_end_of(told, commits, end)
  claim known_by(told, moments, known_at) == told[..end]
}

// A day has the count of the last correction that names it, or else keeps the one that it had.
pub proof fn last_correction_wins(
  told: [Told],
  license: u64,
  day: Day,
  moments: [Micros],
  stored: Row?,
) {
  spec count = row_after(told, license, day, moments, stored)?.count
  claim count == if last_naming(told, day) is some(one) { one.count } else { stored?.count }

  if not told.is_empty() {
    last_correction_wins(told[..told.size - 1], license, day, moments, stored)
  }
}

// The row that corrections leave for a day, if each has its position for a count and its commit for
// a moment. So it tells which of them was the last to name the day, even by a withdrawal.
pub spec fn source_row(told: [Told], day: Day) -> Row? {
  claim if result is none {
    every one in told { not one.spans(day, day) }
  }

  last = try told.last()
  position = told.size - 1
  change = Change { ..last.change(0), count: u64.wrap(position) }
  corrected(source_row(told[..position], day), day, change, last.commit)
}

pub proof fn source_gives_row(
  told: [Told],
  license: u64,
  day: Day,
  moments: [Micros],
  stored: Row?,
) {
  require told.size <= u64.max_value()
  claim if source_row(told, day) is some(source) {
    source.count < told.size
      and row_after(told, license, day, moments, stored)
        == if told[Int(source.count)].count is some(count) {
          some(Row { ..source, license, count, known_from: moments.get(source.known_from) else 0 })
        } else {
          none
        }
  }

  if not told.is_empty() {
    source_gives_row(told[..told.size - 1], license, day, moments, stored)
  }
}

pub spec fn leads_to(
  told: [Told],
  license: u64,
  day: Day,
  moments: [Micros],
  stored: Row?,
  row: Row?,
) -> Bool {
  is_row_for(stored, day) and row == row_after(told, license, day, moments, stored)
}

// A replay can start at a correction if the day has the right row by then, or is about to lose it.
pub spec fn can_start_at(
  told: [Told],
  start: Size,
  license: u64,
  day: Day,
  moments: [Micros],
  stored: Row?,
  row: Row?,
) -> Bool {
  if told.get(start) is some(next) and next.spans(day, day) { return is_row_for(stored, day) }
  start <= told.size and leads_to(told[..start], license, day, moments, stored, row)
}

// Corrections that overlap neither a day nor its row leave that row as it is.
pub proof fn unaffected(
  told: [Told],
  start: Int,
  end: Int,
  license: u64,
  day: Day,
  moments: [Micros],
  row: Row?,
) {
  require 0 <= start <= end <= told.size
  claim if every i in start..end {
    not told[i].spans(row?.last_day else day, row?.first_day else day)
  } {
    every stored: Row? {
      if leads_to(told[..start], license, day, moments, stored, row) {
        leads_to(told[..end], license, day, moments, stored, row)
      }
    }
  }

  if start < end { unaffected(told, start, end - 1, license, day, moments, row) }
}
