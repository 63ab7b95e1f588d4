// Counts the pages that reports read if counts have end dates, or an old period is corrected.
import time { Date }
import whenknown { Correction, Period, Store }
import ../drive { Drive, SimulatedDisk }
import ../tests/helpers/page_counts { counted_report }

fn date(text: Str) -> Date { Date.parse(text) else panic("not a date: {text}") }
fn moment(text: Str) -> Moment { date(text).start_of_day() }
fn period(first: Str, last: Str) -> Period { Period { first: date(first), last: date(last) } }

fn month(year: Int, later: Int) -> Period {
  first = Date { year: year + later / 12, month: later % 12 + 1, day: 1 }
  Period { first, last: first.year_month().last_day() }
}

fn check(name: Str, holds: Bool) {
  if not holds { panic("{name} is wrong") }
}

fn check_pages(name: Str, pages: Int, limit: Int) {
  Console.print("{name} read {pages} pages, of {limit} allowed.")
  check("that number of pages", pages <= limit)
}

// Each period has a commit on its first day, which gives every license a count for just that
// period.
fn count_each(periods: [Period], licenses: Int, migrates_often: Bool) -> SimulatedDisk {
  var disk = SimulatedDisk.new()
  with Drive = edit disk {
    var store = Store.create()
    for index, days in periods {
      corrections = List.filled_by(licenses, license => {
        Correction { license: u64(license), period: days, count: u64((license + index + 1) % 1000) }
      })

      store.commit(days.first.start_of_day(), corrections)
      if migrates_often { store.migrate() }
    }

    store.migrate()
  }

  disk
}

fn monthly_counts(migrates_often: Bool) {
  var disk = count_each(List.filled_by(23, later => month(2024, later)), 50_000, migrates_often)
  today = counted_report(edit disk, Period.on(date("2025-11-30")))
  check_pages("Today's report on monthly counts", today.pages, 156)
  check("that report", today.facts.size == 50_000 and today.facts[4711].count == 734)

  with Drive = edit disk {
    var store = Store.open()
    store.correct(moment("2025-11-20"), 4711, period("2025-10-15", "2025-11-25"), 9)
    store.migrate()
  }

  corrected = counted_report(edit disk, Period.on(date("2025-11-20")))
  check_pages("The report after a correction across two months", corrected.pages, 156)
  check("that report", corrected.facts.size == 50_000 and corrected.facts[4711].count == 9)
  with Drive = edit disk {
    var store = Store.open()
    now = ["10-14", "10-15", "11-25", "11-26"].map(on => store.fact(4711, date("2025-{on}"))?.count)
    then = ["10-15", "11-25"].map(on => {
      store.fact(4711, date("2025-{on}"), moment("2025-11-01"))?.count
    })

    check("a fact at that correction's edge", now == [733, 9, 9, 734] and then == [733, 734])
  }
}

fn daily_counts() {
  first = date("2024-01-01").day_number()
  periods = List.filled_by(700, index => Period.on(Date.from_day_number(first + index)))
  var disk = count_each(periods, 5000, false)
  today = counted_report(edit disk, Period.on(date("2025-11-30")))
  check_pages("Today's report on daily counts", today.pages, 27)
  check("that report", today.facts.size == 5000 and today.facts[4711].count == 411)
}

// Each month has new counts from then on, and each January corrects spring 2018 for 200 licenses.
fn old_corrections(migrates_often: Bool) {
  var disk = SimulatedDisk.new()
  (spring, filing) = (period("2018-03-01", "2018-05-31"), moment("2018-06-30"))
  with Drive = edit disk {
    var store = Store.create()
    for later in 0..9 * 12 {
      first = month(2018, later).first
      var corrections = List.filled_by(5000, license => {
        Correction {
          license: u64(license),
          period: Period.starting(first),
          count: u64(100 + later),
        }
      })

      if first.month == 1 and first.year >= 2020 {
        for license in first.year % 25..5000 by 25 {
          corrections.push(Correction { license: u64(license), period: spring, count: 50 })
        }
      }

      store.commit(first.start_of_day(), corrections)
      if migrates_often { store.migrate() }
    }

    store.migrate()
  }

  filed = counted_report(edit disk, spring, filing)
  check_pages("The spring's report as it was filed", filed.pages, 400)
  counts = filed.facts.map(fact => (fact.license, fact.count))
  check("that report", counts == List.filled_by(15_000, at => (u64(at / 3), u64(102 + at % 3))))
  with Drive = edit disk {
    var store = Store.open()
    check("the spring's report as it's known now", store.report(spring).size == 12_200)
    check("the spring's list of differences", store.differences(spring, filing).size == 4200)
  }
}

fn main() {
  for migrates_often in [false, true] {
    monthly_counts(migrates_often)
    old_corrections(migrates_often)
  }

  daily_counts()
}
