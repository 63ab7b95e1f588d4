// What changed between two moments, on random records.
import random
import time { Date }
import whenknown { Correction, Period, Store }
import ../drive { Drive, SimulatedDisk }
import ./helpers { any_reason, day, tick }
import ./model { Model }

with Drive = SimulatedDisk.new()

const licenses: [u64; 3] = [0, 7, u64.max_value()]

// There are few dates and counts, so that corrections often meet and repeat each other.
fn any_date(edit rng: random.Rng) -> Date {
  match rng.below(10) {
    0 => Period.always().first
    1 => Period.always().last
    else => day(rng.below(8))
  }
}

fn any_period(edit rng: random.Rng) -> Period {
  (one, other) = (any_date(edit rng), any_date(edit rng))
  Period { first: min(one, other), last: max(one, other) }
}

fn any_correction(edit rng: random.Rng) -> Correction {
  Correction {
    license: licenses[rng.below(licenses.size)],
    period: any_period(edit rng),
    count: if rng.chance(0.25) { none } else { u64(rng.below(3)) },
  }
}

// The commits are most of a year apart, so that they span several eras.
fn moment_of(commit: Int) -> Moment { tick(0) + (commit - 3) * 300 * 24h }

data Question { period: Period, earlier: Moment?, later: Moment }

// Its moments are those of commits, or just before them.
fn any_question(edit rng: random.Rng, last_commit: Int) -> Question {
  moments =
    List.filled_by(2, _ => moment_of(rng.below(last_commit + 1)) - rng.below(2) * 1us).sorted()
  Question {
    period: if rng.chance(0.3) { Period.always() } else { any_period(edit rng) },
    earlier: if rng.chance(0.2) { none } else { moments[0] },
    later: moments[1],
  }
}

// Makes random commits, with migrations and reopenings, and calls `check` after each.
fn keep_records(edit rng: random.Rng, check: fn(edit Store, Model, Question)) {
  var store = Store.create(log_pages: 4), model = Model {}
  for commit in 0..10 {
    corrections = List.filled_by(rng.below(8), _ => any_correction(edit rng))
    reasons: List<Text> = if rng.chance(0.2) {
      []
    } else {
      corrections.map(_ => any_reason(edit rng))
    }

    store.commit(moment_of(commit), corrections, reasons: reasons)
    model.commit(moment_of(commit), corrections, reasons)
    if rng.chance(0.3) { store.migrate() }
    if rng.chance(0.3) { store = Store.open() }
    check(edit store, model, any_question(edit rng, commit))
  }
}

test "the differences are the model's, and never change" (seed: u64) {
  var rng = random.new(seed), asked = List<Question>()
  keep_records(edit rng, (edit store, model, question) => {
    asked.push(question)
    for Question { period, earlier, later } in asked {
      expect store.differences(period, earlier, later) == model.differences(period, earlier, later)
    }
  })
}

test "the steps are the model's, and never change" (seed: u64) {
  var rng = random.new(seed), asked = List<Question>()
  keep_records(edit rng, (edit store, model, question) => {
    asked.push(question)
    for index, Question { period, earlier, later } in asked {
      license = licenses[index % licenses.size]
      expect store.explanation(license, period, earlier, later)
        == model.explanation(license, period, earlier, later)
    }
  })
}

fn has(period: Period, date: Date) -> Bool { period.first <= date <= period.last }

// This goes by the store's own facts, and not by the model.
test "nothing is unexplained" (seed: u64) {
  var rng = random.new(seed)
  dates =
    List.filled_by(10, number => day(number - 1)) + [Period.always().first, Period.always().last]
  keep_records(edit rng, (edit store, _, question) => {
    Question { period, earlier, later } = question
    differences = store.differences(period, earlier, later)
    for license in licenses {
      steps = store.explanation(license, period, earlier, later)
      for date in dates.filter(date => has(period, date)) {
        before = if earlier is none { none } else { store.fact(license, date, earlier)?.count }
        after = store.fact(license, date, later)?.count
        var count = before
        for step in steps.filter(step => has(step.period, date)) {
          expect step.before == count
          count = step.after
        }

        expect count == after
        listed = differences.filter(entry => entry.license == license and has(entry.period, date))
        expect listed.size == Int(before != after)
        expect listed.all(entry => entry.before == before and entry.after == after)
      }
    }
  })
}

test "an empty store has no differences or steps, and no moment that can be asked about" {
  var store = Store.create(log_pages: 1)
  expect store.differences(Period.always()).is_empty()
  expect store.explanation(7, Period.always()).is_empty()
  expect store.differences(Period.always(), earlier: tick(0)) fails :not_sealed
  expect store.differences(Period.always(), later: tick(0)) fails :not_sealed
}

test "an earlier moment has to be sealed, and can't be after the later one" {
  var store = Store.create(log_pages: 1)
  store.correct(tick(5), 7, Period.always(), 1)
  expect store.differences(Period.always(), tick(6), each(none, tick(5))) fails :not_sealed
  expect store.differences(Period.always(), tick(5), tick(4)) fails :out_of_order
  expect store.explanation(7, Period.always(), tick(6), each(none, tick(5))) fails :not_sealed
  expect store.explanation(7, Period.always(), tick(5), tick(4)) fails :out_of_order
}
