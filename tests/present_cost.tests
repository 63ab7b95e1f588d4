// What the present costs doesn't grow with the periods that have ended.
import random
import whenknown { Correction, Period, Store }
import ../drive { Drive, SimulatedDisk }
import ./helpers/dates { day, days }
import ./helpers/faults { open_on }
import ./helpers/page_counts { counted_report }

with Drive = SimulatedDisk.new()

const license_count = 150
const commit_count = 24

// Every `interval` days, each license's contract is replaced by one that starts `notice` days
// later.
data Habit { start: Int, interval: Int, notice: Int, is_irregular: Bool, migration_rate: F64 }

fn any_habit(edit rng: random.Rng) -> Habit {
  interval = [1, 7, 30, 91, 700][rng.below(5)]
  Habit {
    start: rng.between(-30_000, 3000),
    interval,
    notice: rng.below(2) * rng.below(interval),
    is_irregular: rng.chance(0.5),
    migration_rate: [0.0, 0.3, 1.0][rng.below(3)],
  }
}

fn Habit.today(self) -> Int { @start + (commit_count - 1) * @interval }

// Irregular counts end early, or years later, or in about 30 years, when the shelves come round.
fn Habit.length(self, edit rng: random.Rng) -> Int {
  if not @is_irregular or rng.chance(0.7) { return @interval }
  [1 + rng.below(@interval), 1 + rng.below(2000), rng.between(10_000, 12_000)][rng.below(3)]
}

fn kept_records(habit: Habit, seed: u64, has_ends: Bool) -> SimulatedDisk {
  var rng = random.new(seed), disk = SimulatedDisk.new()
  with Drive = edit disk {
    var store = Store.create(log_pages: 16)
    for today in habit.start..=habit.today() by habit.interval {
      first = today + habit.notice
      open = Period.starting(day(first))
      var corrections = List<Correction>()
      for license in 0..u64(license_count) {
        period = days(first, first + habit.length(edit rng) - 1)
        corrections.push(Correction { license, period: open, count: none })
        corrections.push(Correction {
          license,
          period: if has_ends { period } else { open },
          count: rng.next(),
        })
      }

      store.commit(day(today).start_of_day(), corrections, is_leap_meant: true)
      if rng.chance(habit.migration_rate) { store.migrate() }
    }

    store.migrate()
  }

  disk
}

fn fact_pages(edit disk: SimulatedDisk, license: u64, on: Int) -> Int {
  var store = open_on(edit disk)
  before = disk.reads
  with Drive = edit disk { _ = store.fact(license, day(on)) }
  disk.reads - before
}

test "a report on today or later reads little more than it would with no end dates" (seed: u64) {
  var rng = random.new(seed)
  habit = any_habit(edit rng)
  var ended = kept_records(habit, seed, true), open = kept_records(habit, seed, false)
  for on in [0, 1, habit.notice, rng.below(3000)].map(later => habit.today() + later) {
    period = days(on, on)
    expect counted_report(edit ended, period).pages <= 3 * counted_report(edit open, period).pages
  }

  for _ in 0..5 {
    expect fact_pages(edit ended, u64(rng.below(license_count)), habit.today()) <= 1
  }
}

test "a report on today skips the periods that are entered for later eras" {
  var disk = SimulatedDisk.new(), rng = random.new(1)
  with Drive = edit disk {
    var store = Store.create(log_pages: 64)
    corrections = List.filled_by(50 * 120, index => {
      first = 30 * (index / 50)
      Correction { license: u64(index % 50), period: days(first, first + 29), count: rng.next() }
    })

    store.commit(day(0).start_of_day(), corrections)
    store.migrate()
  }

  // Ten years of these take 20 pages, and an era's take 4.
  for today in 0..3600 by 200 {
    with Drive = edit disk {
      var store = Store.open()
      store.seal(day(today).start_of_day())
      store.migrate()
    }

    expect counted_report(edit disk, days(today, today)).pages <= 5
    expect fact_pages(edit disk, 7, today) == 1
  }
}

test "a migration reads the rows that wait for their end only once one of them has ended" {
  var store = Store.create(log_pages: 64)
  corrections = List.filled_by(5000, license => {
    Correction { license: u64(license), period: days(0, 9), count: u64(license) << 40 }
  })

  store.commit(day(0).start_of_day(), corrections)
  store.migrate()
  for today in [9, 10, 11] {
    store = Store.open()
    store.seal(day(today).start_of_day())
    reads = Drive.reads
    store.migrate()
    expect (Drive.reads - reads > 2) == (today == 10)
  }
}
