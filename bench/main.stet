// Builds ten years of a telecom's records, and prints what each kind of call costs. It checks every
// timed answer, and exits with 1 if one is wrong.
//
// Usage: bench [LICENSES [MONTHS]]
import random
import time { Date }
import whenknown { Correction, Period, Store }
import ../drive { Drive, SimulatedDisk }

const batch_size = 1000
const question_count = 200_000
const cold_question_count = 2000

// Each month, every license gets a count from then on, and one earlier month is corrected.
data Workload { licenses: Int, months: Int }

data WrongAnswer { license: Int, month: Int }
data BadUsage {}

BadUsage is Shown {
  fn text(self) -> Text { "usage: bench [LICENSES [MONTHS]]" }
}

fn month_start(month: Int) -> Date {
  Date { year: 2017 + month / 12, month: month % 12 + 1, day: 1 }
}

fn whole_month(month: Int) -> Period {
  Period { first: month_start(month), last: month_start(month).year_month().last_day() }
}

// A moment by which all of a month's commits have been made.
fn month_end(month: Int) -> Moment { whole_month(month).last.start_of_day() }

fn corrected_month(license: Int, month: Int) -> Int { (license * 31 + month * month) % (month + 1) }
fn first_count(license: Int, month: Int) -> u64 { u64(license + month) }
fn corrected_count(license: Int, month: Int) -> u64 { u64(license + month + 1000) }

fn expected_count(license: Int, month: Int, known_in: Int) -> u64 {
  for later in reverse min(month, known_in + 1)..known_in + 1 {
    if corrected_month(license, later) == month { return corrected_count(license, later) }
  }

  first_count(license, min(month, known_in))
}

fn load(edit store: Store, workload: Workload) {
  for month in 0..workload.months {
    for start in 0..workload.licenses by batch_size / 2 {
      var batch = List<Correction>()
      for license in start..min(start + batch_size / 2, workload.licenses) {
        batch.push(Correction {
          license: u64(license),
          period: Period.starting(month_start(month)),
          count: first_count(license, month),
        })

        batch.push(Correction {
          license: u64(license),
          period: whole_month(corrected_month(license, month)),
          count: corrected_count(license, month),
        })
      }

      store.commit(month_start(month).start_of_day() + start * 1us, batch)
    }
  }

  store.seal(month_end(workload.months - 1))
  store.migrate()
}

data Question { license: Int, month: Int, date: Date, known_at: Moment, expected: u64 }

fn questions(workload: Workload, count: Size, is_about_past: Bool) -> List<Question> {
  var rng = random.new(1)
  List.filled_by(count, _ => {
    (license, month) = (rng.below(workload.licenses), rng.below(workload.months))
    known_in = if is_about_past { rng.below(workload.months) } else { workload.months - 1 }
    Question {
      license,
      month,
      date: month_start(month),
      known_at: month_end(known_in),
      expected: expected_count(license, month, known_in),
    }
  })
}

fn ask(edit store: Store, all: [Question]) {
  for Question { license, month, date, known_at, expected } in all {
    if store.fact(u64(license), date, known_at)?.count != expected {
      fail WrongAnswer { license, month }
    }
  }
}

// Runs some calls, and prints their average time and the pages that they read and wrote.
fn measure<E>(edit disk: SimulatedDisk, name: Str, calls: Int, work: fn(edit SimulatedDisk) fails E)
    fails E {
  (reads, writes, start) = (disk.reads, disk.writes, Clock.monotonic())
  work(edit disk)
  micros = F64((Clock.monotonic() - start).micros())
  columns = [micros, F64(disk.reads - reads), F64(disk.writes - writes)].map(
    total => (total / F64(calls)).to_fixed(2).pad_start(14)
  )
  Console.print("{name.pad_end(36)}{columns.join("")}")
}

fn run(workload: Workload) {
  var disk = SimulatedDisk.new()
  var store = with Drive = edit disk { Store.create() }
  corrections = 2 * workload.licenses * workload.months
  Console.print(
    "{workload.licenses.with_commas()} licenses, {corrections.with_commas()} corrections"
  )
  Console.print("{"".pad_end(36)}  microseconds    pages read pages written")
  measure(edit disk, "correction, in batches", corrections, (edit it) => with Drive = edit it {
    load(edit store, workload)
  })

  for (name, is_about_past) in [("present", false), ("past", true)] {
    measure(edit disk, "open", 1, (edit it) => with Drive = edit it { store = Store.open() })
    warm = questions(workload, question_count, is_about_past)
    measure(edit disk, "{name} fact", warm.size, (edit it) => with Drive = edit it {
      ask(edit store, warm)
    })

    store = with Drive = edit disk { Store.open(cache_pages: 1) }
    cold = warm[..cold_question_count]
    measure(edit disk, "{name} fact, with no cache", cold.size, (edit it) => with Drive = edit it {
      ask(edit store, cold)
    })
  }

  store = with Drive = edit disk { Store.open() }
  month = workload.months / 2
  for (name, known_in) in [("present", workload.months - 1), ("past", month)] {
    measure(edit disk, "{name} report on one date", 1, (edit it) => with Drive = edit it {
      report = store.report(Period.on(month_start(month)), month_end(known_in))
      for license in 0..workload.licenses {
        if report.get(license)?.count != expected_count(license, month, known_in) {
          fail WrongAnswer { license, month }
        }
      }
    })
  }

  var rng = random.new(2)
  measure(
    edit disk,
    "correction, in a commit of its own",
    20_000,
    (edit it) => with Drive = edit it {
      for index in 1..=20_000 {
        at = month_end(workload.months - 1) + index * 1us
        store.correct(
          at,
          u64(rng.below(workload.licenses)),
          whole_month(rng.below(workload.months)),
          1,
        )
      }
    },
  )

  Console.print("The disk has {disk.size().with_commas()} pages.")
}

fn number_argument(index: Size, default: Int, limit: Int) -> Int {
  argument = Env.args().get(index) else return default
  if argument.to_int() is some(number) and 1 <= number <= limit { number } else { fail BadUsage {} }
}

fn main() {
  run(Workload {
    licenses: number_argument(0, 50_000, 1 << 32),
    months: number_argument(1, 120, 12 * 7000),
  })
}
