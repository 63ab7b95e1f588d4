import ../tests/helpers/timeline { Timeline }

type SmallDay = i32 where 0 <= it < 40
data Step { ends: (SmallDay, SmallDay), is_short: Bool, count: u64?, starts_commit: Bool }

fn in_order(take found: List<Row>) -> List<Row> {
  found.sorted_by(row => (row.known_until, row.first_day))
}

test "it makes the plain version's rows, on the days asked" (
  steps: List<Step>,
  asked: (SmallDay, SmallDay),
) {
  (first_day, last_day) = each((min(asked.0, asked.1), max(asked.0, asked.1)), (0, 39))
  var replay = Replay(), timeline = Timeline(), now = 0
  replay.begin(first_day, last_day)
  for step in steps {
    now += Int(step.starts_commit)
    first = min(step.ends.0, step.ends.1)
    last = if step.is_short { first } else { max(step.ends.0, step.ends.1) }
    change = Change { license: 7, first_day: first, last_day: last, count: step.count }
    timeline.correct(change, now)
    (from, through) = replay.reach()
    if first <= through and from <= last { replay.correct(change, now) }
  }

  [current, superseded] = [timeline.current, timeline.superseded].map(all => {
    all.filter(row => row.first_day <= last_day and first_day <= row.last_day)
  }) else panic("there are two")

  expect replay.current.map(at => replay.rows[at]) == current
  expect in_order(replay.closed.map(at => replay.rows[at]).filter(Row.was_believed))
    == in_order(superseded)
}
