// Which steps a rewording gives its text to, and from when.
import whenknown { Correction, Period }
import ../drive { Drive, SimulatedDisk }
import ./helpers/dates { moment, on, period, span }
import ./helpers/story {
  amended, april, difference, explained_store, filing, june, reword_spring, settle, signed, spring,
  step, year, years_steps,
}

with Drive = SimulatedDisk.new()

test "a rewording replaces the text, and makes no step, row or difference" {
  var store = explained_store()
  trail = store.trail(4711)
  reword_spring(edit store)
  settle(edit store)
  expect store.sealed_through() == on("10-01")
  expect store.explanation(4711, year) == years_steps("계약 C-17", "Amendment 8")
  expect store.explanation(4711, year, amended).is_empty()
  expect trail.size == 4 and store.trail(4711) == trail
  expect store.differences(year, filing) == [difference(4711, spring, 500, 450)]
}

test "steps are split and joined by their new reasons, and the latest text wins" {
  var store = explained_store()
  store.reword(on("10-01"), 4711, amended, april, "Amendment 8")
  settle(edit store)
  split = [
    step("09-14", span("03-01", "03-31"), 500, 450, "Amendment 3"),
    step("09-14", april, 500, 450, "Amendment 8"),
    step("09-14", span("05-01", "05-31"), 500, 450, "Amendment 3"),
  ]

  expect store.explanation(4711, year, filing) == split

  store.reword(on("10-02"), 4711, amended, span("04-01", "12-31"), "Amendment 3")
  settle(edit store)
  expect store.explanation(4711, year, filing) == [step("09-14", spring, 500, 450, "Amendment 3")]
  expect store.explanation(4711, year, filing, on("10-01")) == split
}

test "another commit's steps, and the days outside the period, keep their reasons" {
  var store = explained_store()
  store.reword(on("10-01"), 4711, signed, year, "계약 C-71")
  settle(edit store)
  january = period("2027-01-01", "2027-01-31")
  expect store.explanation(4711, year) == years_steps("계약 C-71", "Amendment 3")
  expect store.explanation(4711, january) == [step("01-05", january, none, 500, "계약 C-17")]
}

test "a step with no reason gets one, and a repeat or another license's step doesn't" {
  var store = explained_store()
  store.commit(on("10-01"), [
    Correction { license: 4711, period: june, count: 450 },
    Correction { license: 4711, period: span("07-01", "07-31"), count: 500 },
    Correction { license: 4712, period: june, count: 7 },
  ])

  settle(edit store)
  store.reword(on("10-02"), 4711, on("10-01"), span("06-01", "07-31"), "Amendment 4")
  settle(edit store)
  expect store.explanation(4711, year, amended) == [step("10-01", june, 500, 450, "Amendment 4")]
  expect store.explanation(4712, year, amended) == [step("10-01", june, none, 7, none)]
}

test "an explanation that ends before a rewording keeps the text that it had" {
  var store = explained_store()
  reword_spring(edit store)
  settle(edit store)
  for (later, text) in [
    (amended, "Amendment 3"),
    (on("10-01") - 1us, "Amendment 3"),
    (on("10-01"), "Amendment 8"),
  ] {
    expect store.explanation(4711, year, later: later) == years_steps("계약 C-17", text)
  }
}

test "a rewording can have 300 bytes, and be a leap that's meant" {
  var store = explained_store()
  (at, longest) = (moment("2027-09-15"), "가".repeat(100))
  store.reword(at, 4711, amended, spring, longest, is_leap_meant: true)
  settle(edit store)
  expect store.sealed_through() == at
  expect store.explanation(4711, year) == years_steps("계약 C-17", longest)
}

test "a seal, a rewording and a moment that's nearly a commit's have no step to reword" {
  var store = explained_store()
  store.seal(on("09-20"))
  reword_spring(edit store)
  settle(edit store)
  for commit in [amended - 1us, amended + 1us, on("09-20"), on("10-01"), on("10-02"), on("12-31")] {
    expect store.reword(on("10-02"), 4711, commit, Period.always(), "A") fails :no_such_step
  }
}
