// A disk from the last build that kept ended rows among the others keeps its answers, and its next
// commit and migration make its reports cheaper.
import random
import time { Date }
import whenknown { Correction, Period, Store }
import ../drive { Drive, DriveError, SimulatedDisk }
import ./helpers/backups { back_up, disk_of }
import ./helpers/dates { date, moment, period }
import ./helpers/earlier_builds { fourth_monthly, is_open_to_builds_of, store_of }
import ./helpers/plain { Plain }

with Drive = SimulatedDisk.new()

const spring = period("2018-03-01", "2018-05-31")
const license_count = 30

// Each month from 2018 through 2026, the even licenses get a count from then on, and the odd ones
// get one for just that month. From 2020 on, each January corrects spring 2018 for a tenth of them.
// In the last year, each month gives one a period that's one, three or thirty years ahead.
fn monthly_commit(month: Int) -> (Moment, List<Correction>) {
  first = Date { year: 2018 + month / 12, month: month % 12 + 1, day: 1 }
  var corrections = List.filled_by(license_count, license => {
    last = if license % 2 == 0 { Period.always().last } else { first.year_month().last_day() }
    count = u64(month) * 0x9e37_79b9_7f4a + u64(license)
    Correction { license: u64(license), period: Period { first, last }, count }
  })

  if first.month == 1 and first.year >= 2020 {
    for license in first.year % 10..license_count by 10 {
      corrections.push(Correction { license: u64(license), period: spring, count: 50 })
    }
  }

  if first.year == 2026 {
    ahead = Date { ..first, year: first.year + [1, 3, 30][month % 3] }
    corrections.push(Correction {
      license: u64(2 * first.month + 1),
      period: Period.on(ahead),
      count: 7,
    })
  }

  (first.start_of_day(), corrections)
}

fn plain_of(months: Int) -> Plain {
  var plain = Plain()
  for (at, corrections) in List.filled_by(months, monthly_commit) { plain.commit(at, corrections) }
  plain
}

fn store_after_next_commit() -> Store {
  var store = store_of(fourth_monthly)
  (at, corrections) = monthly_commit(107)
  store.commit(at, corrections)
  store
}

fn report_pages(days: Period, known_at: Moment?) -> Int {
  var store = Store.open()
  reads = Drive.reads
  _ = store.report(days, known_at)
  Drive.reads - reads
}

test "it has the same answers before and after it's migrated, and as its periods end" {
  var rng = random.new(1), plain = plain_of(107), store = store_of(fourth_monthly)
  plain.expect_same(edit store, edit rng, 10)
  for month in [107, 108, 119, 131, 143] {
    (at, corrections) = monthly_commit(month)
    store.commit(at, corrections, is_leap_meant: true)
    plain.commit(at, corrections)
    store.migrate()
    store = Store.open()
    plain.expect_same(edit store, edit rng, 10)
  }
}

test "its reports are cheaper after a commit and a migration" {
  var store = store_after_next_commit()
  (today, filing) = (Period.on(date("2026-12-01")), moment("2018-06-30"))
  expect (report_pages(today, none), report_pages(spring, filing)) == (2, 10)
  store.migrate()
  expect (report_pages(today, none), report_pages(spring, filing)) == (1, 4)
}

test "a crash in that migration changes no answer, and once it's done that build is shut out" {
  _ = store_after_next_commit()
  (original, plain) = (disk_of(back_up()), plain_of(108))
  var rng = random.new(1)
  for calls in 0..1000 {
    var disk = copy original, has_finished = true
    var store = with Drive = edit disk { Store.open() }
    disk.fail_after(calls)
    with Drive = edit disk {
      store.migrate() catch DriveError(_) { has_finished = false }
    }

    disk.cut_power(u64(calls))
    with Drive = edit disk {
      store = Store.open()
      plain.expect_same(edit store, edit rng, 1)
      store.migrate()
      plain.expect_same(edit store, edit rng, 1)
      expect not is_open_to_builds_of(:with_rewordings)
    }

    if has_finished { return }
  }

  panic("the migration never finished")
}
