// Compares two sets of rows day by day, so that it makes no difference how the rows were split.
import ./reasons { Reason }
import ./rows { Day, Row }

// Neighboring days that have the same two counts, and the same reason or none.
pub data Stretch { first_day: Day, last_day: Day, before: u64?, after: u64?, reason: Text? }

// Visits the stretches on which each license's counts differ. Both lists of rows are in order of
// license and date.
pub fn each_difference(before: [Row], after: [Row], days: (Day, Day), visit: fn(u64, Stretch)) {
  var earlier = before, later = after
  while lowest(earlier.first()?.license, later.first()?.license) is some(license) {
    (earlier_end, later_end) = (end_of_license(earlier, license), end_of_license(later, license))
    for stretch in stretches(earlier[..earlier_end], later[..later_end], [], days) {
      visit(license, stretch)
    }

    (earlier, later) = (earlier[earlier_end..], later[later_end..])
  }
}

fn lowest(one: u64?, other: u64?) -> u64? { min(one else return other, other else return one) }

fn end_of_license(rows: [Row], license: u64) -> Size {
  rows.find_where(row => row.license != license) else rows.size
}

// Returns the longest stretches of some days on which one license's counts differ, or that have
// a reason. Each list is in order of date.
pub fn stretches(
  before: [Row],
  after: [Row],
  reasons: [Reason],
  days: (Day, Day),
) -> List<Stretch> {
  var found = List<Stretch>(), day = days.0
  while day <= days.1 {
    (was, was_through) = count_from(before, day)
    (now, now_through) = count_from(after, day)
    (reason, reason_through) = reason_from(reasons, day)
    last_day = min(min(days.1, reason_through), min(was_through, now_through))
    if was != now or reason is not none {
      join(edit found, Stretch { first_day: day, last_day, before: was, after: now, reason })
    }

    day = last_day + 1
  }

  found
}

// Returns a day's count, and a day through which that stays the same.
fn count_from(rows: [Row], day: Day) -> (u64?, Day) {
  row = rows.get(rows.partition_point(it => it.last_day < day)) else return (none, Day.max_value())
  if row.first_day <= day { (row.count, row.last_day) } else { (none, row.first_day - 1) }
}

fn reason_from(reasons: [Reason], day: Day) -> (Text?, Day) {
  next = reasons.partition_point(it => it.last_day < day)
  reason = reasons.get(next) else return (none, Day.max_value())
  if reason.first_day <= day {
    (reason.text, reason.last_day)
  } else {
    (none, reason.first_day - 1)
  }
}

fn join(edit found: List<Stretch>, take next: Stretch) {
  if found.last() is some(last) and last.runs_into(next) {
    found[found.size - 1].last_day = next.last_day
  } else {
    found.push(next)
  }
}

fn Stretch.runs_into(self, next: Stretch) -> Bool {
  @last_day + 1 == next.first_day
    and @before == next.before
    and @after == next.after
    and @reason == next.reason
}
