// What the store was told about one license, and the answers that follow from it. Only claims use
// this module, so it's as plain as it can be.
import ./rows { Change, Day, Row, corrected }

// A correction. `commit` is the number of commits before its own.
pub data Told { commit: u32, first_day: Day, last_day: Day, count: u64? }
  where first_day <= last_day

pub spec fn Told.spans(self, starts_by: Int, lasts_through: Int) -> Bool {
  @first_day <= starts_by and lasts_through <= @last_day
}

pub spec fn Told.change(self, license: u64) -> Change {
  Change { license, first_day: @first_day, last_day: @last_day, count: @count }
}

pub spec fn are_in_order(told: [Told]) -> Bool {
  every j in 0..told.size {
    every i in 0..j { told[i].commit <= told[j].commit }
  }
}

// The corrections before `end` are just those of the first few commits.
pub spec fn is_end_of(told: [Told], commits: Int, end: Int) -> Bool {
  0 <= end <= told.size and every i, one in told { (i < end) == (one.commit < commits) }
}

// The row that corrections leave for a day, if each has its position for a count and its commit for
// a moment. So it tells which of them was the last to name the day, even by a withdrawal.
pub spec fn source_row(told: [Told], day: Day) -> Row? {
  last = try told.last()
  position = told.size - 1
  change = Change { ..last.change(0), count: u64.wrap(position) }
  corrected(source_row(told[..position], day), day, change, last.commit)
}
