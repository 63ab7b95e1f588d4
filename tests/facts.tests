// What a store says was true on a date, and when that was known.
import time
import whenknown { Correction, Fact, Period, Store, Version }
import ../drive { Drive, SimulatedDisk }
import ./helpers/dates { date, day, days, moment, on, period, span, tick }
import ./helpers/story { amended, difference, spring }

with Drive = SimulatedDisk.new()

test "last spring's count can be explained after the contract is corrected" {
  signed = time.parse("2026-01-05T09:00:00+09:00") else panic("not a time")
  corrected = time.parse("2026-09-14T09:00:00+09:00") else panic("not a time")
  year = period("2026-01-01", "2026-12-31")
  var store = Store.create(log_pages: 4)
  store.correct(signed, 7, year, 500)
  store.correct(corrected, 7, spring, 450)
  if each(false, true) { store.migrate() }
  if each(false, true) { store = Store.open() }

  april = date("2026-04-15")
  expect store.fact(7, april, signed - 1us) is none
  expect store.fact(7, april, corrected - 1us)
    == Fact { license: 7, period: year, count: 500, known_since: signed }
  expect store.fact(7, april, corrected)
    == Fact { license: 7, period: spring, count: 450, known_since: corrected }
  expect store.fact(7, april)?.count == 450
  expect store.fact(7, date("2026-06-01"))?.period == period("2026-06-01", "2026-12-31")
  expect store.fact(7, date("2027-01-01")) is none and store.fact(8, april) is none
  expect store.trail(7, Period.on(april)) == [
    Version {
      fact: Fact { license: 7, period: year, count: 500, known_since: signed },
      superseded_at: corrected,
    },
    Version {
      fact: Fact { license: 7, period: spring, count: 450, known_since: corrected },
      superseded_at: none,
    },
  ]
}

test "the first and last licenses, dates, counts and moments are kept" {
  (earliest, latest) = (tick(-(1 << 59)), tick(1 << 59))
  (dawn, dusk) = (Period.always().first, Period.always().last)
  most = u64.max_value()
  license = each(0, most)
  var store = Store.create(log_pages: 4)
  expect store.report(Period.always()).is_empty() and store.trail(license).is_empty()
  store.correct(earliest, license, Period.always(), most)
  if each(false, true) { store.migrate() }
  store.commit(
    latest,
    [dawn, dusk].map(end => Correction { license, period: Period.on(end), count: 0 }),
    is_leap_meant: true,
  )

  if each(false, true) { store.migrate() }
  store = Store.open()

  for end in [dawn, dusk] {
    expect store.fact(license, end, earliest)?.count == most
      and store.fact(license, end)?.count == 0
  }

  expect store.report(Period.always(), latest - 1us).map(fact => fact.count) == [most]
  expect store.report(Period.always()).map(fact => fact.count) == [0, most, 0]
  expect store.trail(license).map(version => version.superseded_at) == [latest, none, none, none]
}

test "a moment can't be asked about until no commit can change it" {
  var store = Store.create(log_pages: 4)
  expect store.sealed_through() is none and store.fact(7, day(1)) is none
  store.correct(tick(10), 7, days(0, 9), 500)
  expect store.fact(7, day(1), tick(11)) fails :not_sealed
  expect store.report(days(0, 9), tick(11)) fails :not_sealed

  store.seal(tick(20))
  store.seal(tick(15))
  if each(false, true) { store = Store.open() }
  expect store.sealed_through() == tick(20)
  expect store.correct(tick(each(5, 15, 20)), 7, days(0, 9), 1) fails :not_later
  expect store.fact(7, day(1), tick(20))?.count == 500
}

test "a count of zero is an answer, and a withdrawn one isn't" {
  var store = Store.create(log_pages: 4)
  store.commit(tick(1), [
    Correction { license: 7, period: days(0, 9), count: 0 },
    Correction { license: 7, period: days(5, 5), count: none },
  ])

  if each(false, true) { store = Store.open() }
  expect [4, 5, 6].map(number => store.fact(7, day(number))?.count) == [0, none, 0]
}

fn migrate_and_reopen(edit store: Store) {
  store.migrate()
  store = Store.open()
}

test "a period that has ended can be corrected" {
  var store = Store.create(log_pages: 4)
  march = span("03-01", "03-31")
  store.correct(on("01-05"), 4711, march, 500)
  migrate_and_reopen(edit store)
  for through in ["03-31", "04-01"] {
    store.seal(on(through))
    migrate_and_reopen(edit store)
  }

  store.correct(on("04-02"), 4711, span("03-15", "04-15"), 7)
  migrate_and_reopen(edit store)
  store.seal(on("04-16"))
  migrate_and_reopen(edit store)

  original = Fact { license: 4711, period: march, count: 500, known_since: on("01-05") }
  left_over = Fact { ..original, period: span("03-01", "03-14"), known_since: on("04-02") }
  corrected = Fact { ..left_over, period: span("03-15", "04-15"), count: 7 }
  expect store.trail(4711) == [
    Version { fact: original, superseded_at: on("04-02") },
    Version { fact: left_over, superseded_at: none },
    Version { fact: corrected, superseded_at: none },
  ]

  expect store.report(Period.always(), on("04-01")) == [original]
  expect store.differences(Period.always(), on("04-01")) == [
    difference(4711, span("03-15", "03-31"), 500, 7),
    difference(4711, span("04-01", "04-15"), none, 7),
  ]
}

test "a row that was believed for more than 30 years is in each of their reports once" {
  var store = Store.create(log_pages: 4)
  (start, ever_since) = (moment("1990-01-01"), Period.starting(date("1990-01-01")))
  store.correct(start, 4711, ever_since, 500)
  store.correct(amended, 4711, spring, 450, is_leap_meant: true)
  migrate_and_reopen(edit store)
  for number in 1990..=2026 {
    expect store.report(spring, moment("{number}-01-01"))
      == [Fact { license: 4711, period: ever_since, count: 500, known_since: start }]
  }

  expect store.report(spring, moment("1989-12-31")).is_empty()
  expect store.trail(4711).size == 4
}
