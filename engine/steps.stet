// Works out what each commit did to one license, from the rows that it closed and those that it
// made.
import ./compare { Stretch, reason_on, reasons_are_apart }
import ./reasons { Reason }
import ./replay { Replay }
import ./rows { Change, Day, Micros, Row }
import ./sources

// Visits the stretches that each commit after one moment and up to another changed or gave a reason
// for, in order of moment and date. `believed` has the license's rows that were believed at any
// time between those, and `reasons` has the reasons and rewordings that it was given between them.
pub fn each_step(
  believed: [Row],
  take reasons: List<Reason>,
  days: (Day, Day),
  moments: (Micros, Micros),
  visit: fn(Micros, Stretch),
) {
  closed = believed.sorted_by(row => (row.known_until, row.first_day))
  made = believed.sorted_by(row => (row.known_from, row.first_day))
  reasons.sort_by(reason => (reason.commit(), reason.at, reason.first_day))
  var commits = closed.map(row => row.known_until)
    + made.map(row => row.known_from)
    + reasons.map(Reason.commit)
  commits.retain(at => moments.0 < at <= moments.1)
  commits.sort()
  commits.dedup()

  // What's left of a split row is among both, with the same count.
  for at in commits {
    before = with_moment(closed, at, row => row.known_until)
    after = with_moment(made, at, row => row.known_from)
    said = with_moment(reasons, at, Reason.commit)
    own = said.partition_point(reason => reason.rewords is none)
    rewordings = still_standing(said[own..], days)
    for stretch in compare.stretches(before, after, said[..own], rewordings, days) {
      visit(at, stretch)
    }
  }
}

// The position of the last of the first few rewordings that names a day.
spec fn last_naming(rewordings: [Reason], end: Int, day: Day) -> Int? {
  claim if result is some(index) { 0 <= index < end and index < rewordings.size }

  one = try rewordings.get(end - 1)
  if one.first_day <= day <= one.last_day { end - 1 } else { last_naming(rewordings, end - 1, day) }
}

// Given one commit's rewordings, oldest first, returns the parts that no later one names, in order
// of date. They're only right about these days.
fn still_standing(rewordings: [Reason], days: (Day, Day)) -> List<Reason> {
  claim reasons_are_apart(result)
  claim every day: Day {
    if days.0 <= day <= days.1 {
      reason_on(result, day)
        == if last_naming(rewordings, rewordings.size, day) is some(index) {
          some(rewordings[index].text)
        } else {
          none
        }
    }
  }

  // A day's text is that of its source, which is the last rewording to name it.
  var replay = Replay()
  replay.begin(days.0, days.1)
  for index, Reason { at, first_day, last_day, .. } in rewordings {
    invariant every day: Day {
      if days.0 <= day <= days.1 {
        replay.row_on(day).map(row => Int(row.count)) == last_naming(rewordings, index, day)
      }
    }

    replay.correct(sources.change_for(index, first_day, last_day), at)
  }

  replay.current.map(position => {
    part = replay.rows[position]
    Reason {
      ..rewordings[sources.position_of(part)],
      first_day: part.first_day,
      last_day: part.last_day,
    }
  })
}

// The items are in order of their moments.
fn with_moment<T>(items: [T], at: Micros, moment_of: fn(T) -> Micros) -> [T] {
  start = items.partition_point(item => moment_of(item) < at)
  items[start..items.partition_point(item => moment_of(item) <= at)]
}
