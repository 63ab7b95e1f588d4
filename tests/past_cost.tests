// Corrections of old periods only add their own rows to what a past report reads.
import random
import whenknown { Correction, Period, Store }
import ../drive { Drive, SimulatedDisk }
import ./helpers/dates { day, days }
import ./helpers/page_counts { counted_report }

const license_count = 120

// Every `interval` days, each license gets a new count.
data Habit { start: Int, interval: Int, commits: Int, migration_rate: F64 }

fn Habit.day(self, commit: Int) -> Int { @start + commit * @interval }

// After the commit `filed`, some of the commits also correct up to 90 days from before that one.
fn kept_records(habit: Habit, filed: Int, seed: u64, old_corrections: Int) -> SimulatedDisk {
  var rng = random.new(seed), corrector = random.new(seed +% 1), disk = SimulatedDisk.new()
  due = List.filled_by(old_corrections, _ => corrector.between(filed + 1, habit.commits - 1))
  with Drive = edit disk {
    var store = Store.create(log_pages: 32)
    for commit in 0..habit.commits {
      period = Period.starting(day(habit.day(commit)))
      var corrections = List.filled_by(license_count, license => {
        Correction { license: u64(license), period, count: rng.next() }
      })

      for _ in 0..due.count(at => at == commit) {
        first = corrector.between(habit.start, habit.day(filed))
        old = days(first, min(first + corrector.below(90), habit.day(filed)))
        corrections.push(Correction {
          license: u64(corrector.below(license_count)),
          period: old,
          count: 1,
        })
      }

      store.commit(period.first.start_of_day(), corrections)
      if rng.chance(habit.migration_rate) { store.migrate() }
    }

    store.migrate()
  }

  disk
}

test "old corrections add a page for their rows, and none of the later history" (seed: u64) {
  var rng = random.new(seed)
  habit = Habit {
    start: rng.between(-30_000, 3000),
    interval: [30, 91, 365][rng.below(3)],
    commits: 60,
    migration_rate: [0.0, 0.1][rng.below(2)],
  }

  filed = rng.below(habit.commits - 1)
  var plain = kept_records(habit, filed, seed, 0), corrected = kept_records(habit, filed, seed, 40)
  (period, known_at) = (days(habit.start, habit.day(filed)), day(habit.day(filed)).start_of_day())
  without = counted_report(edit plain, period, known_at, is_present_cached: true)
  found = counted_report(edit corrected, period, known_at, is_present_cached: true)

  // The rows that they close fit on one page, and may split another.
  expect found.facts == without.facts and found.pages <= without.pages + 2
}
