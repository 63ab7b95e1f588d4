// The story that many tests share. On 01-05, license 4711 gets 500 seats from 2026 on. The counts
// are filed on 06-30, and on 09-14 the spring is corrected to 450. Dates are in 2026.
import whenknown { Correction, Difference, Period, Step, Store }
import ./dates { date, on, span }

pub const signed = on("01-05")
pub const filing = on("06-30")
pub const amended = on("09-14")

pub const year = span("01-01", "12-31")
pub const spring = span("03-01", "05-31")
pub const april = span("04-01", "04-30")
pub const june = span("06-01", "06-30")

pub fn january_store(log_pages: Int = 4, reason: Str = "") -> Store {
  var store = Store.create(log_pages)
  store.correct(signed, 4711, Period.starting(year.first), 500, reason: reason)
  store
}

pub fn correct_spring(edit store: Store, at: Moment = amended, count: u64 = 450, reason: Str = "") {
  store.correct(at, 4711, spring, count, reason: reason)
}

// Both commits have reasons. A test that starts here is run with and without each migration.
pub fn explained_store() -> Store {
  var store = january_store(reason: "계약 C-17")
  if each(false, true) { store.migrate() }
  correct_spring(edit store, reason: "Amendment 3")
  settle(edit store)
  store
}

// The test is run with and without a migration here, and a reopening after that.
pub fn settle(edit store: Store) {
  if each(false, true) { store.migrate() }
  if each(false, true) { store = Store.open() }
}

pub fn correct_june(edit store: Store) {
  store.correct(on("10-01"), 4711, june, 450, reason: "Amendment 4")
}

pub fn reword_spring(edit store: Store) {
  store.reword(on("10-01"), 4711, amended, spring, "Amendment 8")
}

pub fn april_count(edit store: Store, license: u64 = 4711) -> u64? {
  store.fact(license, date("2026-04-15"))?.count
}

pub fn step(at: Str, days: Period, before: u64?, after: u64?, reason: Text?) -> Step {
  Step { at: on(at), period: days, before, after, reason }
}

pub fn difference(license: u64, days: Period, before: u64?, after: u64?) -> Difference {
  Difference { license, period: days, before, after }
}

// The explanation of the year, after the spring's correction.
pub fn years_steps(first_reason: Text?, second_reason: Text?) -> List<Step> {
  [step("01-05", year, none, 500, first_reason), step("09-14", spring, 500, 450, second_reason)]
}

// The spring is all that has changed since the filing.
pub fn expect_spring_explained(edit store: Store, first_reason: Text?, second_reason: Text?) {
  expect store.differences(span("04-01", "06-30"), filing)
    == [difference(4711, span("04-01", "05-31"), 500, 450)]
  expect store.differences(span("06-01", "12-31"), filing).is_empty()
  expect store.explanation(4711, span("06-01", "12-31"), filing).is_empty()
  expect store.explanation(4711, year) == years_steps(first_reason, second_reason)
}

// Its corrections overlap, one is a withdrawal, and the last overrules the first's reason.
pub fn overrule_april(edit store: Store) {
  corrections = [
    Correction { license: 4712, period: span("04-15", "04-15"), count: 9 },
    Correction { license: 4711, period: april, count: 400 },
    Correction { license: 4711, period: span("04-10", "04-20"), count: none },
    Correction { license: 4712, period: span("04-15", "04-15"), count: 0 },
  ]

  store.commit(on("10-01"), corrections, reasons: ["C", "A", "B", ""])
}

pub fn expect_april_overruled(edit store: Store) {
  (early, middle, late) = (span("04-01", "04-09"), span("04-10", "04-20"), span("04-21", "04-30"))
  differences = store.differences(april, amended)
  expect differences == [
    difference(4711, early, 450, 400),
    difference(4711, middle, 450, none),
    difference(4711, late, 450, 400),
    difference(4712, span("04-15", "04-15"), none, 0),
  ]

  steps = store.explanation(4711, april, amended)
  expect steps == [
    step("10-01", early, 450, 400, "A"),
    step("10-01", middle, 450, none, "B"),
    step("10-01", late, 450, 400, "A"),
  ]

  other_steps = store.explanation(4712, april, amended)
  expect other_steps == [step("10-01", span("04-15", "04-15"), none, 0, none)]
}
