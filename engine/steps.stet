// Works out what each commit did to one license, from the rows that it closed and those that it
// made.
import ./compare { Stretch }
import ./reasons { Reason }
import ./rows { Day, Micros, Row }

// Visits the stretches that each commit after one moment and up to another changed or gave a reason
// for, in order of moment and date. `believed` has the license's rows that were believed at any
// time between those.
pub fn each_step(
  believed: [Row],
  take reasons: List<Reason>,
  days: (Day, Day),
  moments: (Micros, Micros),
  visit: fn(Micros, Stretch),
) {
  closed = believed.sorted_by(row => (row.known_until, row.first_day))
  made = believed.sorted_by(row => (row.known_from, row.first_day))
  reasons.sort_by(reason => (reason.at, reason.first_day))
  var commits = closed.map(row => row.known_until)
    + made.map(row => row.known_from)
    + reasons.map(reason => reason.at)
  commits.retain(at => moments.0 < at <= moments.1)
  commits.sort()
  commits.dedup()

  // What's left of a split row is among both, with the same count.
  for at in commits {
    before = with_moment(closed, at, row => row.known_until)
    after = with_moment(made, at, row => row.known_from)
    given = with_moment(reasons, at, reason => reason.at)
    for stretch in compare.stretches(before, after, given, days) { visit(at, stretch) }
  }
}

// The items are in order of their moments.
fn with_moment<T>(items: [T], at: Micros, moment_of: fn(T) -> Micros) -> [T] {
  start = items.partition_point(item => moment_of(item) < at)
  items[start..items.partition_point(item => moment_of(item) <= at)]
}
