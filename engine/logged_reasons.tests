import ./rows { Change, dawn_of_time, end_of_time }

data Said { license: u64, first_day: Day, last_day: Day, reason: Text }

fn logged(commits: [List<Said>]) -> LoggedReasons {
  var reasons = LoggedReasons(), roster = Roster()
  for at, commit in commits {
    record = Record(roster, at, commit.size, index => {
      Said { license, first_day, last_day, .. } = commit[index]
      Change { license, first_day, last_day, count: 1 }
    }, commit.map(said => said.reason))

    for license in record.new_licenses { roster.add(license) }
    reasons.add(record, roster)
  }

  reasons
}

fn said(license: u64, first_day: Day, last_day: Day, reason: Str) -> Said {
  Said { license, first_day, last_day, reason }
}

fn LoggedReasons.listed(self, license: u64, after: Micros = -1) -> List<Text> {
  var found = List<Reason>()
  scope = Scope { ..Scope.ever(license, (dawn_of_time, end_of_time)), earlier: after }
  @collect(scope, edit found)
  found.map(reason => "{reason.at}: {reason.first_day}-{reason.last_day} {reason.text}")
}

test "a day's reason is that of its commit's last correction, even if that has none" {
  reasons = logged([
    [
      said(8, 5, 5, "C"),
      said(7, 1, 9, "A"),
      said(7, 3, 4, "B"),
      said(8, 5, 5, ""),
      said(7, 7, 7, ""),
    ],
    [said(7, 1, 9, ""), said(9, 1, 9, "")],
    [said(7, 1, 9, ""), said(7, 2, 2, "D")],
  ])

  expect reasons.listed(7) == ["0: 1-2 A", "0: 3-4 B", "0: 5-6 A", "0: 8-9 A", "2: 2-2 D"]
  expect reasons.listed(7, after: 0) == ["2: 2-2 D"]
  expect reasons.listed(8).is_empty() and reasons.listed(9).is_empty()
}

test "a rewording is listed at its own moment, beside the reason that it replaces" {
  var log = logged([[said(7, 1, 9, "A")]]), found = List<Reason>()
  rewording = Reason { license: 7, at: 5, first_day: 3, last_day: 20, text: "B", rewords: 0 }
  log.add(Record.of_rewording(rewording), Roster())
  expect log.listed(7) == ["0: 1-9 A", "5: 3-20 B"]

  log.collect(Scope { ..Scope.ever(7, (0, 30)), later: 4 }, edit found)
  expect found.map(reason => reason.rewords) == [none]
  log.collect(Scope { ..Scope.ever(7, (0, 30)), earlier: 4 }, edit found)
  expect found[1..] == [rewording]
}
