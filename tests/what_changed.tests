// What changed between two moments, on random records.
import random
import time { Date }
import whenknown { Correction, Period, Step, Store }
import ../drive { Drive, SimulatedDisk }
import ./helpers/dates { day, tick }
import ./helpers/model { Model, Rewording }
import ./helpers/random_records { any_reason }

with Drive = SimulatedDisk.new()

const licenses: [u64; 3] = [0, 7, u64.max_value()]

// There are few dates and counts, so that corrections often meet and repeat each other.
fn any_date(edit rng: random.Rng) -> Date {
  match rng.below(10) {
    0 => Period.always().first
    1 => Period.always().last
    else => day(rng.below(8))
  }
}

fn any_period(edit rng: random.Rng) -> Period {
  (one, other) = (any_date(edit rng), any_date(edit rng))
  Period { first: min(one, other), last: max(one, other) }
}

fn any_correction(edit rng: random.Rng) -> Correction {
  Correction {
    license: licenses[rng.below(licenses.size)],
    period: any_period(edit rng),
    count: if rng.chance(0.25) { none } else { u64(rng.below(3)) },
  }
}

// The commits are most of a year apart, so that they span several eras.
fn moment_of(commit: Int) -> Moment { tick(0) + (commit - 3) * 300 * 24h }

data Question { period: Period, earlier: Moment?, later: Moment }

// Its moments are those of commits, or just before them, where the rewordings are.
fn any_question(edit rng: random.Rng, last_commit: Int) -> Question {
  moments =
    List.filled_by(2, _ => moment_of(rng.below(last_commit + 1)) - rng.below(3) * 1us).sorted()
  Question {
    period: if rng.chance(0.3) { Period.always() } else { any_period(edit rng) },
    earlier: if rng.chance(0.2) { none } else { moments[0] },
    later: moments[1],
  }
}

// It's about one of the first few commits.
fn any_rewording(edit rng: random.Rng, at: Moment, commits: Int) -> Rewording {
  Rewording {
    at,
    license: licenses[rng.below(licenses.size)],
    commit: moment_of(max(rng.below(commits), rng.below(commits))),
    period: any_period(edit rng),
    text: ["A", "B", "C"][rng.below(3)],
  }
}

// Returns false if there's no such step.
fn try_rewording(edit store: Store, rewording: Rewording) -> Bool {
  Rewording { at, license, commit, period, text } = rewording
  store.reword(at, license, commit, period, text) catch :no_such_step { return false }
  true
}

// Makes random commits and rewordings, with migrations and reopenings, and calls `check` after each
// commit.
fn keep_records(edit rng: random.Rng, check: fn(edit Store, Model, Question)) {
  var store = Store.create(log_pages: 4), model = Model {}
  for commit in 0..10 {
    for lead in reverse 1..=min(commit, 3) {
      rewording = any_rewording(edit rng, moment_of(commit) - lead * 1us, commit)
      is_saved = try_rewording(edit store, rewording)
      expect is_saved == model.allows(rewording)
      if is_saved { model.rewordings.push(rewording) }
      if rng.chance(0.1) { store.migrate() }
    }

    corrections = List.filled_by(rng.below(8), _ => any_correction(edit rng))
    reasons: List<Text> = if rng.chance(0.2) {
      []
    } else {
      corrections.map(_ => any_reason(edit rng))
    }

    store.commit(moment_of(commit), corrections, reasons: reasons)
    model.commit(moment_of(commit), corrections, reasons)
    if rng.chance(0.3) { store.migrate() }
    if rng.chance(0.3) { store = Store.open() }
    check(edit store, model, any_question(edit rng, commit))
  }
}

test "the differences are the model's, and never change" (seed: u64) {
  var rng = random.new(seed), asked = List<Question>()
  keep_records(edit rng, (edit store, model, question) => {
    asked.push(question)
    for Question { period, earlier, later } in asked {
      expect store.differences(period, earlier, later) == model.differences(period, earlier, later)
    }
  })
}

test "the steps are the model's, and never change" (seed: u64) {
  var rng = random.new(seed), asked = List<Question>()
  keep_records(edit rng, (edit store, model, question) => {
    asked.push(question)
    for index, Question { period, earlier, later } in asked {
      license = licenses[index % licenses.size]
      expect store.explanation(license, period, earlier, later)
        == model.explanation(license, period, earlier, later)
    }
  })
}

fn has(period: Period, date: Date) -> Bool { period.first <= date <= period.last }

// Each day that a period can start or end on, and each day beside one.
fn telling_dates() -> List<Date> {
  List.filled_by(10, number => day(number - 1)) + [Period.always().first, Period.always().last]
}

// This goes by the store's own facts, and not by the model.
test "nothing is unexplained" (seed: u64) {
  var rng = random.new(seed)
  dates = telling_dates()
  keep_records(edit rng, (edit store, _, question) => {
    Question { period, earlier, later } = question
    differences = store.differences(period, earlier, later)
    for license in licenses {
      steps = store.explanation(license, period, earlier, later)
      for date in dates.filter(date => has(period, date)) {
        before = if earlier is none { none } else { store.fact(license, date, earlier)?.count }
        after = store.fact(license, date, later)?.count
        var count = before
        for step in steps.filter(step => has(step.period, date)) {
          expect step.before == count
          count = step.after
        }

        expect count == after
        listed = differences.filter(entry => entry.license == license and has(entry.period, date))
        expect listed.size == Int(before != after)
        expect listed.all(entry => entry.before == before and entry.after == after)
      }
    }
  })
}

// Every license's steps, cut into single days.
fn daily_steps(edit store: Store) -> List<(u64, Step)> {
  var found = List<(u64, Step)>()
  for license in licenses {
    for step in store.explanation(license, Period.always()) {
      for date in telling_dates().filter(date => has(step.period, date)) {
        found.push((license, Step { ..step, period: Period.on(date) }))
      }
    }
  }

  found.sorted_by(((license, step)) => (license, step.at, step.period.first))
}

// This goes by the store's own answers from before, and not by the model.
test "a rewording changes the reasons that it names, and nothing else" (seed: u64) {
  var rng = random.new(seed)
  keep_records(edit rng, (edit _, _, _) => {})
  var store = Store.open()
  trails = licenses.map(license => store.trail(license))
  for turn in 1..=12 {
    rewording = any_rewording(edit rng, moment_of(9) + turn * 1us, 10)
    var expected = daily_steps(edit store), is_any_named = false
    for edit entry in expected {
      (license, step) = entry
      if license == rewording.license
          and step.at == rewording.commit
          and has(rewording.period, step.period.first) {
        entry.1.reason = rewording.text
        is_any_named = true
      }
    }

    expect try_rewording(edit store, rewording) == is_any_named
    if rng.chance(0.3) { store.migrate() }
    if rng.chance(0.3) { store = Store.open() }
    expect daily_steps(edit store) == expected
    expect licenses.map(license => store.trail(license)) == trails
  }
}

test "an empty store has no differences or steps, and no moment that can be asked about" {
  var store = Store.create(log_pages: 1)
  expect store.differences(Period.always()).is_empty()
  expect store.explanation(7, Period.always()).is_empty()
  expect store.reword(tick(1), 7, tick(0), Period.always(), "A") fails :no_such_step
  expect store.differences(Period.always(), earlier: tick(0)) fails :not_sealed
  expect store.differences(Period.always(), later: tick(0)) fails :not_sealed
}

test "an earlier moment has to be sealed, and can't be after the later one" {
  var store = Store.create(log_pages: 1)
  store.correct(tick(5), 7, Period.always(), 1)
  expect store.differences(Period.always(), tick(6), each(none, tick(5))) fails :not_sealed
  expect store.differences(Period.always(), tick(5), tick(4)) fails :out_of_order
  expect store.explanation(7, Period.always(), tick(6), each(none, tick(5))) fails :not_sealed
  expect store.explanation(7, Period.always(), tick(5), tick(4)) fails :out_of_order
}
