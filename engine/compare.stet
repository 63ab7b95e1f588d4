// Compares two sets of rows day by day, so that it makes no difference how the rows were split.
import ./reasons { Reason }
import ./rows { Day, Row, row_among }

// Neighboring days that have the same two counts, and the same reason or none.
pub data Stretch { first_day: Day, last_day: Day, before: u64?, after: u64?, reason: Text? }

// Visits the stretches on which each license's counts differ. Both lists of rows are in order of
// license and date.
pub fn each_difference(before: [Row], after: [Row], days: (Day, Day), visit: fn(u64, Stretch)) {
  var earlier = before, later = after
  while lowest(earlier.first()?.license, later.first()?.license) is some(license) {
    (earlier_end, later_end) = (end_of_license(earlier, license), end_of_license(later, license))
    for stretch in stretches(earlier[..earlier_end], later[..later_end], [], [], days) {
      visit(license, stretch)
    }

    (earlier, later) = (earlier[earlier_end..], later[later_end..])
  }
}

fn lowest(one: u64?, other: u64?) -> u64? { min(one else return other, other else return one) }

fn end_of_license(rows: [Row], license: u64) -> Size {
  rows.find_where(row => row.license != license) else rows.size
}

spec fn rows_are_apart(rows: [Row]) -> Bool {
  (every row in rows { row.first_day <= row.last_day }) and every j in 0..rows.size {
    every i in 0..j { rows[i].last_day < rows[j].first_day }
  }
}

pub spec fn reasons_are_apart(reasons: [Reason]) -> Bool {
  (every one in reasons { one.first_day <= one.last_day }) and every j in 0..reasons.size {
    every i in 0..j { reasons[i].last_day < reasons[j].first_day }
  }
}

spec fn count_on(rows: [Row], day: Day) -> u64? { row_among(rows, day)?.count }

pub spec fn reason_on(reasons: [Reason], day: Day) -> Text? {
  reasons[try reasons.find_where(one => one.first_day <= day <= one.last_day)].text
}

spec fn Stretch.covers(self, day: Day) -> Bool { @first_day <= day <= @last_day }

// They're in order within these days, no day is in two, and no two of them could be one.
spec fn are_longest(found: [Stretch], first_day: Int, last_day: Int) -> Bool {
  (every one in found { first_day <= one.first_day <= one.last_day <= last_day })
    and (every j in 0..found.size {
      every i in 0..j { found[i].last_day < found[j].first_day }
    })
    and every i in 1..found.size {
      (one, next) = (found[i - 1], found[i])
      one.last_day + 1 < next.first_day
        or one.before != next.before
        or one.after != next.after
        or one.reason != next.reason
    }
}

// Each day of a stretch has the counts and the reason that it gives, and would need to be listed
// even with no rewordings.
spec fn are_true(
  found: [Stretch],
  before: [Row],
  after: [Row],
  reasons: [Reason],
  rewordings: [Reason],
) -> Bool {
  every one in found {
    (one.before != one.after or one.reason is not none) and every day: Day {
      if one.covers(day) {
        one.before == count_on(before, day)
          and one.after == count_on(after, day)
          and one.reason == (reason_on(rewordings, day) else reason_on(reasons, day))
          and (one.before != one.after or reason_on(reasons, day) is not none)
      }
    }
  }
}

// Each of these days whose counts differ, or that has a reason, is in a stretch.
spec fn miss_nothing(
  found: [Stretch],
  before: [Row],
  after: [Row],
  reasons: [Reason],
  first_day: Int,
  last_day: Int,
) -> Bool {
  every day: Day {
    if first_day <= day <= last_day
        and (count_on(before, day) != count_on(after, day) or reason_on(reasons, day) is not none) {
      any one in found { one.covers(day) }
    }
  }
}

// Returns the longest stretches of some days on which one license's counts differ, or that have
// a reason. A rewording gives its text to the days that are listed anyway. Each list is in order of
// date.
pub fn stretches(
  before: [Row],
  after: [Row],
  reasons: [Reason],
  rewordings: [Reason],
  days: (Day, Day),
) -> List<Stretch> {
  spec is_sorted = rows_are_apart(before)
    and rows_are_apart(after)
    and reasons_are_apart(reasons)
    and reasons_are_apart(rewordings)
  claim if is_sorted { are_longest(result, days.0, days.1) }
  claim if is_sorted { are_true(result, before, after, reasons, rewordings) }
  claim if is_sorted { miss_nothing(result, before, after, reasons, days.0, days.1) }

  var found = List<Stretch>(), day = days.0
  while day <= days.1 {
    invariant if is_sorted {
      days.0 <= day and are_longest(found, days.0, min(day - 1, days.1))
    }

    // What's been found so far is true, and leaves out no earlier day.
    invariant if is_sorted { are_true(found, before, after, reasons, rewordings) }
    invariant if is_sorted { miss_nothing(found, before, after, reasons, days.0, day - 1) }

    (was, was_through) = count_from(before, day)
    (now, now_through) = count_from(after, day)
    (reason, reason_through) = reason_from(reasons, day)
    (reworded, reworded_through) = reason_from(rewordings, day)
    last_day =
      min(min(days.1, min(reason_through, reworded_through)), min(was_through, now_through))
    if was != now or reason is not none {
      join(edit found, Stretch {
        first_day: day,
        last_day,
        before: was,
        after: now,
        reason: reworded else reason,
      })
    }

    day = last_day + 1
  }

  found
}

// Returns a day's count, and a day through which that stays the same.
fn count_from(rows: [Row], day: Day) -> (u64?, Day) {
  claim if rows_are_apart(rows) {
    day <= result.1 and every other: Day {
      if day <= other <= result.1 { count_on(rows, other) == result.0 }
    }
  }

  row = rows.get(rows.partition_point(it => it.last_day < day)) else return (none, Day.max_value())
  if row.first_day <= day { (row.count, row.last_day) } else { (none, row.first_day - 1) }
}

fn reason_from(reasons: [Reason], day: Day) -> (Text?, Day) {
  claim if reasons_are_apart(reasons) {
    day <= result.1 and every other: Day {
      if day <= other <= result.1 { reason_on(reasons, other) == result.0 }
    }
  }

  next = reasons.partition_point(it => it.last_day < day)
  reason = reasons.get(next) else return (none, Day.max_value())
  if reason.first_day <= day {
    (reason.text, reason.last_day)
  } else {
    (none, reason.first_day - 1)
  }
}

fn join(edit found: List<Stretch>, take next: Stretch) {
  if found.last() is some(last) and last.runs_into(next) {
    found[found.size - 1].last_day = next.last_day
  } else {
    found.push(next)
  }
}

fn Stretch.runs_into(self, next: Stretch) -> Bool {
  @last_day + 1 == next.first_day
    and @before == next.before
    and @after == next.after
    and @reason == next.reason
}
