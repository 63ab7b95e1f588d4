// The cases of the ticket "Fix a mistyped reason". Dates are in 2026.
import whenknown { Correction, Period, Store }
import ../drive { Drive, DriveError, SimulatedDisk }
import ./helpers/dates { moment, on, period, span }
import ./helpers/story {
  amended, april, difference, explained_store, filing, june, reword_spring, settle, signed, spring,
  step, year, years_steps,
}

with Drive = SimulatedDisk.new()

test "1: a rewording replaces the text, and makes no step, row or difference" {
  var store = explained_store()
  trail = store.trail(4711)
  reword_spring(edit store)
  settle(edit store)
  expect store.sealed_through() == on("10-01")
  expect store.explanation(4711, year) == years_steps("계약 C-17", "Amendment 8")
  expect store.explanation(4711, year, amended).is_empty()
  expect trail.size == 4 and store.trail(4711) == trail
  expect store.differences(year, filing) == [difference(4711, spring, 500, 450)]
}

test "2: steps are split and joined by their new reasons, and the latest text wins" {
  var store = explained_store()
  store.reword(on("10-01"), 4711, amended, april, "Amendment 8")
  settle(edit store)
  split = [
    step("09-14", span("03-01", "03-31"), 500, 450, "Amendment 3"),
    step("09-14", april, 500, 450, "Amendment 8"),
    step("09-14", span("05-01", "05-31"), 500, 450, "Amendment 3"),
  ]

  expect store.explanation(4711, year, filing) == split

  store.reword(on("10-02"), 4711, amended, span("04-01", "12-31"), "Amendment 3")
  settle(edit store)
  expect store.explanation(4711, year, filing) == [step("09-14", spring, 500, 450, "Amendment 3")]
  expect store.explanation(4711, year, filing, on("10-01")) == split
}

test "3: another commit's steps, and the days outside the period, keep their reasons" {
  var store = explained_store()
  store.reword(on("10-01"), 4711, signed, year, "계약 C-71")
  settle(edit store)
  january = period("2027-01-01", "2027-01-31")
  expect store.explanation(4711, year) == years_steps("계약 C-71", "Amendment 3")
  expect store.explanation(4711, january) == [step("01-05", january, none, 500, "계약 C-17")]
}

test "4: a step with no reason gets one, and a repeat or another license's step doesn't" {
  var store = explained_store()
  store.commit(on("10-01"), [
    Correction { license: 4711, period: june, count: 450 },
    Correction { license: 4711, period: span("07-01", "07-31"), count: 500 },
    Correction { license: 4712, period: june, count: 7 },
  ])

  settle(edit store)
  store.reword(on("10-02"), 4711, on("10-01"), span("06-01", "07-31"), "Amendment 4")
  settle(edit store)
  expect store.explanation(4711, year, amended) == [step("10-01", june, 500, 450, "Amendment 4")]
  expect store.explanation(4712, year, amended) == [step("10-01", june, none, 7, none)]
}

test "an explanation that ends before a rewording keeps the text that it had" {
  var store = explained_store()
  reword_spring(edit store)
  settle(edit store)
  for (later, text) in [
    (amended, "Amendment 3"),
    (on("10-01") - 1us, "Amendment 3"),
    (on("10-01"), "Amendment 8"),
  ] {
    expect store.explanation(4711, year, later: later) == years_steps("계약 C-17", text)
  }
}

test "a rewording can have 300 bytes, and be a leap that's meant" {
  var store = explained_store()
  (at, longest) = (moment("2027-09-15"), "가".repeat(100))
  store.reword(at, 4711, amended, spring, longest, is_leap_meant: true)
  settle(edit store)
  expect store.sealed_through() == at
  expect store.explanation(4711, year) == years_steps("계약 C-17", longest)
}

test "a seal, a rewording and a moment that's nearly a commit's have no step to reword" {
  var store = explained_store()
  store.seal(on("09-20"))
  reword_spring(edit store)
  settle(edit store)
  for commit in [amended - 1us, amended + 1us, on("09-20"), on("10-01"), on("10-02"), on("12-31")] {
    expect store.reword(on("10-02"), 4711, commit, Period.always(), "A") fails :no_such_step
  }
}

test "a store that's behind is told to open again, even about a commit that it hasn't seen" {
  var a = explained_store(), b = Store.open()
  a.correct(on("09-20"), 4711, june, 450)
  writes = Drive.writes
  for commit in [amended, on("09-20")] {
    expect b.reword(on("10-01"), 4711, commit, year, "A") fails :must_reopen
  }

  expect Drive.writes == writes
  b = Store.open()
  reword_spring(edit b)
  expect a.seal(on("10-02")) fails :must_reopen
}

test "README.md's way to tell whether a rewording was saved works with another store about" {
  var a = explained_store()
  Drive.fail_after(each(0..24))
  reword_spring(edit a) catch DriveError(_) {}
  Drive.cut_power(u64(each(0..4)))

  var b = Store.open()
  is_saved = b.sealed_through() == on("10-01")
  b.reword(on("10-02"), 4711, amended, spring, each("Amendment 8", "Amendment 9"))

  a = Store.open()
  steps = a.explanation(4711, spring, amended - 1us, on("10-01")).filter(it => it.at == amended)
  expect steps.all(it => it.reason == "Amendment 8") == is_saved
}
