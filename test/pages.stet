// Counts the pages that questions read on the usual shape of records: thousands of licenses with a
// few corrections a year each, all migrated. The limits are the same with and without reasons.
import random
import time { Date }
import whenknown { Correction, Period, Store }
import ../drive { Drive, SimulatedDisk }

const first_day = Date { year: 2017, month: 1, day: 1 }.day_number()
const corrections_per_year = 8

fn date(day: Int) -> Date { Date.from_day_number(first_day + day) }
fn moment(day: Int) -> Moment { date(day).start_of_day() }

// Mostly a count from today on, and otherwise one for up to 90 days of the last 13 months.
fn usual_correction(edit rng: random.Rng, license: Int, today: Int) -> Correction {
  first = today - rng.between(1, 396)
  period = if today == 0 or rng.chance(0.7) {
    Period.starting(date(today))
  } else {
    Period { first: date(first), last: date(min(first + rng.below(90), today - 1)) }
  }

  Correction { license: u64(license), period, count: u64(rng.below(5000)) }
}

// The most pages that each kind of report may read, which is about a tenth more than it does.
data Limits {
  today: Int,         // Today's counts.
  last_quarter: Int,  // The last quarter's, as they're known now.
  any_quarter: Int,   // Any quarter's, as they're known now.
  past: Int,          // Any quarter's, as they were known at an earlier moment.
}

data Shape { licenses: Int, days: Int, limits: Limits }

const shapes = [
  // Its trees take about 1,700 pages.
  Shape {
    licenses: 5000,
    days: 3650,
    limits: Limits { today: 10, last_quarter: 66, any_quarter: 260, past: 445 },
  },

  // Nearly all of its 560 or so pages are in one era, so a past report skips almost none.
  Shape {
    licenses: 20_000,
    days: 365,
    limits: Limits { today: 36, last_quarter: 285, any_quarter: 285, past: 565 },
  },
]

fn commit(edit store: Store, day: Int, corrections: [Correction], has_reasons: Bool) {
  reasons =
    List.filled_by(corrections.size * Int(has_reasons), index => "{day}/{index}".pad_end(40))
  store.commit(moment(day), corrections, reasons: reasons)
}

fn keep_records(licenses: Int, days: Int, has_reasons: Bool) {
  var rng = random.new(1), store = Store.create()
  begun = List.filled_by(licenses, license => usual_correction(edit rng, license, 0))
  commit(edit store, 0, begun, has_reasons)
  for day in 1..=days {
    daily = licenses * corrections_per_year / 365
    corrections = List.filled_by(daily, _ => usual_correction(edit rng, rng.below(licenses), day))
    commit(edit store, day, corrections, has_reasons)
  }

  store.migrate()
}

// Asks a store that has just been opened, so that only its index pages are in the cache.
fn check<E>(
  name: Str,
  limit: Int,
  edit disk: SimulatedDisk,
  is_answered: fn(edit Store, edit SimulatedDisk) -> Bool fails E,
) {
  var store = with Drive = edit disk { Store.open() }
  before = disk.reads
  if not is_answered(edit store, edit disk) { panic("{name} lacks an answer") }
  if disk.reads - before > limit {
    panic("{name} read {disk.reads - before} pages, and its limit is {limit}")
  }
}

fn check_report(
  shape: Shape,
  edit disk: SimulatedDisk,
  days: (Int, Int),
  known_on: Int,
  limit: Int,
) {
  period = Period { first: date(days.0), last: date(days.1) }
  check(
    "a report on days {days} as of day {known_on}",
    limit,
    edit disk,
    (edit store, edit drive) => {
      with Drive = edit drive {
        store.report(period, moment(known_on)).size >= shape.licenses
      }
    },
  )
}

// A fact reads a leaf of each shelf that may have it, and a trail one or two of every shelf.
fn check_license(edit disk: SimulatedDisk, license: u64, day: Int) {
  check("a present fact about day {day}", 3, edit disk, (edit store, edit drive) => {
    with Drive = edit drive { store.fact(license, date(day)) is not none }
  })

  check("a past fact as of day {day}", 5, edit disk, (edit store, edit drive) => {
    with Drive = edit drive { store.fact(license, date(day - 30), moment(day)) is not none }
  })

  check("the trail of license {license}", 16, edit disk, (edit store, edit drive) => {
    with Drive = edit drive { not store.trail(license).is_empty() }
  })

  // It reads what a trail does, and a leaf or two of reasons for each era.
  check("the explanation of license {license}", 16 + 8, edit disk, (edit store, edit drive) => {
    with Drive = edit drive { not store.explanation(license, Period.always()).is_empty() }
  })
}

fn check_differences(edit disk: SimulatedDisk, day: Int) {
  period = Period { first: date(day - 91), last: date(day) }
  var reporter = with Drive = edit disk { Store.open() }
  before = disk.reads
  with Drive = edit disk {
    _ = reporter.report(period, moment(day))
    _ = reporter.report(period)
  }

  check(
    "the differences since day {day}",
    disk.reads - before,
    edit disk,
    (edit store, edit drive) => {
      with Drive = edit drive { not store.differences(period, moment(day)).is_empty() }
    },
  )
}

fn check_shape(shape: Shape, has_reasons: Bool) {
  Shape { licenses, days: today, limits } = shape
  var disk = SimulatedDisk.new(), rng = random.new(2)
  with Drive = edit disk { keep_records(licenses, today, has_reasons) }

  check_report(shape, edit disk, (today, today), today, limits.today)
  check_report(shape, edit disk, (today - 91, today), today, limits.last_quarter)
  for day in 91..today by 73 {
    for days in [(day, day), (day - 91, day), (0, 91)] {
      check_report(shape, edit disk, days, today, limits.any_quarter)
      check_report(shape, edit disk, days, day, limits.past)
    }

    check_differences(edit disk, day)
    check_license(edit disk, u64(rng.below(licenses)), day)
  }
}

fn main() {
  for shape in shapes {
    for has_reasons in [false, true] { check_shape(shape, has_reasons) }
  }
}
