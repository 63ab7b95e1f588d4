fn given(at: Micros, first_day: Day, last_day: Day, text: Str) -> Reason {
  Reason { license: 7, at, first_day, last_day, text }
}

fn reworded(at: Micros, first_day: Day, last_day: Day, text: Str) -> Reason {
  Reason { ..given(at, first_day, last_day, text), rewords: 1 }
}

// The commit at moment 1 gave days 2 through 5 a count, and the one at moment 2 changed it.
fn listed(reasons: [Reason], after: Micros = 0) -> List<Text> {
  first = Row { license: 7, count: 1, first_day: 2, last_day: 5, known_from: 1, known_until: 2 }
  second = Row { license: 7, count: 2, first_day: 2, last_day: 5, known_from: 2 }
  var found = List<Text>()
  each_step([first, second], reasons, (0, 9), (after, 9), (at, stretch) => {
    found.push("{at}: {stretch.first_day}-{stretch.last_day} {stretch.reason else "none"}")
  })

  found
}

test "a rewording reaches its commit's steps, with a reason or without, and no other day" {
  reasons = [given(1, 8, 8, "A"), given(2, 2, 5, "B"), reworded(3, 4, 9, "C")]
  expect listed(reasons) == ["1: 2-3 none", "1: 4-5 C", "1: 8-8 C", "2: 2-5 B"]
  expect listed(reasons[1..], after: 1) == ["2: 2-5 B"]
}

test "the latest rewording wins, in whatever order they're found, and equal texts are joined" {
  reasons = [
    reworded(5, 5, 9, "A"),
    reworded(4, 3, 3, "C"),
    given(1, 2, 5, "A"),
    reworded(3, 3, 5, "B"),
  ]
  expect listed(reasons) == ["1: 2-2 A", "1: 3-3 C", "1: 4-4 B", "1: 5-5 A", "2: 2-5 none"]
  expect listed(reasons + [reworded(6, 3, 4, "A")]) == ["1: 2-5 A", "2: 2-5 none"]
}
