fn change(first_day: Day, last_day: Day, count: u64?) -> Change {
  Change { license: 7, first_day, last_day, count }
}

fn row(first_day: Day, last_day: Day, count: u64, known_from: Micros) -> Row {
  Row { license: 7, count, first_day, last_day, known_from }
}

test "a correction inside a row closes it and leaves three" {
  var timeline = Timeline {}
  timeline.correct(change(1, 30, 500), 10)
  timeline.correct(change(11, 20, 450), 20)
  expect timeline.current == [row(1, 10, 500, 20), row(11, 20, 450, 20), row(21, 30, 500, 20)]
  expect timeline.superseded == [Row { ..row(1, 30, 500, 10), known_until: 20 }]
}

test "a correction leaves the rows that it only touches alone" {
  var timeline = Timeline {}
  timeline.correct(change(1, 10, 500), 10)
  timeline.correct(change(21, 30, 600), 10)
  timeline.correct(change(11, 20, 450), 20)
  expect timeline.current == [row(1, 10, 500, 10), row(11, 20, 450, 20), row(21, 30, 600, 10)]
  expect timeline.superseded.is_empty()
}

test "a row that's overruled in its own commit leaves no history" {
  var timeline = Timeline {}
  timeline.correct(change(1, 30, 500), 10)
  timeline.correct(change(1, 20, none), 10)
  expect timeline.current == [row(21, 30, 500, 10)]
  expect timeline.superseded.is_empty()
}

type SmallDay = i32 where 0 <= it < 8
data Step { ends: (SmallDay, SmallDay), count: u64?, starts_commit: Bool }

test "each moment keeps the calendar that it had" (steps: List<Step>) {
  var timeline = Timeline {}, calendars = [List<u64?>.filled(8, none)].list()
  for step in steps {
    if step.starts_commit { calendars.push(calendars[calendars.size - 1]) }
    now = calendars.size - 1
    (first_day, last_day) = (min(step.ends.0, step.ends.1), max(step.ends.0, step.ends.1))
    for day in first_day..=last_day { calendars[now][day] = step.count }
    timeline.correct(change(first_day, last_day, step.count), now)
  }

  all_rows = timeline.current + timeline.superseded
  for moment, calendar in calendars {
    for day, count in calendar {
      expect timeline.find(i32(day), moment)?.count == count
      expect all_rows.count(each => answers(each, i32(day), moment)) == Int(count is not none)
    }
  }
}
