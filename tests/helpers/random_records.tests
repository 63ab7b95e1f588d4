// Random stores and commits.
import random
import whenknown { Correction, Period, Step, Store }
import ./dates { day, days }
import ./earlier_builds { first_format, second_format, store_of }

// A new store or one from an earlier build. Its log is pages 2 through 5.
pub fn any_start(edit rng: random.Rng) -> Store {
  if rng.chance(0.5) { return Store.create(log_pages: 4) }
  store_of(if rng.chance(0.5) { first_format } else { second_format })
}

// A seal, a commit that shares a page of the log, or one that needs two pages.
pub fn any_corrections(edit rng: random.Rng) -> List<Correction> {
  List.filled_by([0, 3, 3, 500][rng.below(4)], _ => {
    Correction { license: u64(rng.below(20)), period: days(rng.below(9), 9), count: rng.next() }
  })
}

// There are few, so that neighboring days often have the same one.
pub fn any_reason(edit rng: random.Rng) -> Text {
  if rng.chance(0.1) { "가".repeat(100) } else { ["", "", "A", "B"][rng.below(4)] }
}

// Makes a commit of `any_corrections`, some of which may have reasons. Now and then it rewords the
// last commit instead, if that has a step.
pub fn commit_any(edit store: Store, at: Moment, edit rng: random.Rng) {
  if rng.chance(0.3) and store.sealed_through() is some(last) {
    {
      return store.reword(at, u64(rng.below(20)), last, days(rng.below(9), 9), "Reworded")
    } catch :no_such_step {}
  }

  corrections = any_corrections(edit rng)
  reasons =
    corrections.map(_ => if rng.below(corrections.size) < 2 { any_reason(edit rng) } else { "" })
  store.commit(at, corrections, reasons: reasons)
}

// The steps of each license that `any_corrections` names.
pub fn every_step(edit store: Store) -> List<Step> {
  List.filled_by(20, license => store.explanation(u64(license), days(0, 9))).flatten()
}

// Mostly a count from today on, and otherwise one for up to 90 days of the last 13 months.
pub fn usual_correction(edit rng: random.Rng, license: Int, today: Int) -> Correction {
  first = today - rng.between(1, 396)
  period = if rng.chance(0.7) {
    Period.starting(day(today))
  } else {
    days(first, first + rng.below(90))
  }

  Correction { license: u64(license), period, count: u64(rng.below(5000)) }
}
