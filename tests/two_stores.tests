// A store that hasn't seen what another one did on its disk can't overwrite that.
import random
import whenknown { Damaged, Fact, Period, Step, Store }
import ../drive { Drive, DriveError, SimulatedDisk, page_size }
import ./helpers/backups { back_up, restore }
import ./helpers/dates { day, on }
import ./helpers/random_records { any_start, commit_any, every_step }
import ./helpers/story {
  amended, april_count, correct_spring, explained_store, january_store, june, reword_spring, signed,
  spring, year,
}

with Drive = SimulatedDisk.new()

fn record_4712(edit store: Store) { store.correct(on("09-15"), 4712, spring, 30) }

fn expect_refused(edit store: Store) {
  writes = Drive.writes
  expect record_4712(edit store) fails :must_reopen
  expect store.seal(on("09-15")) fails :must_reopen
  expect store.migrate() fails :must_reopen
  expect Drive.writes == writes
  expect store.sealed_through() == signed and april_count(edit store) == 500
}

test "a store is refused once another has committed or migrated, until it's opened again" {
  _ = january_store()
  var a = Store.open(), b = Store.open()
  expect april_count(edit b) == 500
  only_migrates = each(false, true)
  if only_migrates { a.migrate() } else { correct_spring(edit a) }
  expect_refused(edit b)

  b = Store.open()
  record_4712(edit b)
  b = Store.open()
  expect april_count(edit b) == if only_migrates { 500 } else { 450 }
  expect april_count(edit b, 4712) == 30
}

test "a store that's behind is refused even if a copy of the header has been damaged since" {
  var a = january_store(), b = Store.open()
  if each(false, true) { a.migrate() } else { correct_spring(edit a) }
  Drive.damage(each(0, 1), 100)
  expect_refused(edit b)
}

test "a commit or migration that fails stops the other store once it may have been saved" {
  var a = january_store(), b = Store.open()
  (is_migration, calls) = (each(false, true), each(0..9))
  Drive.fail_after(calls)
  {
    if is_migration { a.migrate() } else { correct_spring(edit a) }
  } catch DriveError(_) {}

  Drive.resume()

  // Each reads the header's two copies, and a migration writes a leaf and flushes it.
  if calls >= if is_migration { 4 } else { 2 } { return expect_refused(edit b) }
  record_4712(edit b)
  expect correct_spring(edit a) fails :must_reopen
  b = Store.open()
  expect april_count(edit b) == 500 and april_count(edit b, 4712) == 30
}

test "a first reason that fails stops the other store once the header's second copy has changed" {
  var a = january_store(), b = Store.open()
  calls = each(0..11)
  Drive.fail_after(calls)
  expect a.correct(amended, 4711, Period.always(), 1, reason: "A") fails :failed
  Drive.resume()

  // It reads the two copies, and then writes and flushes each.
  if calls >= 4 { return expect_refused(edit b) }
  record_4712(edit b)
  expect correct_spring(edit a) fails :must_reopen
  b = Store.open()
  expect april_count(edit b) == 500 and april_count(edit b, 4712) == 30
}

type Question = fact | report | trail | differences | explanation

fn answer(edit store: Store, question: Question) -> Text {
  (licenses, all) = ([u64(0), 7, 4711], Period.always())
  match question {
    :fact => "{licenses.map(license => [day(9), day(104)].map(date => store.fact(license, date)))}"
    :report => "{store.report(all)}"
    :trail => "{licenses.map(license => store.trail(license))}"
    :differences => "{store.differences(all)}"
    :explanation => "{licenses.map(license => store.explanation(license, all))}"
  }
}

test "a store whose pages have been used again is told to open again" {
  var a = january_store()
  a.migrate()
  var b = Store.open()
  for (at, count) in [(amended, u64(450)), (on("09-15"), u64(400))] {
    correct_spring(edit a, at, count)
    a.migrate()
  }

  writes = Drive.writes
  expect answer(edit b, each(Question.all)) fails :must_reopen
  expect Drive.writes == writes
  b = Store.open()
  expect april_count(edit b) == 400
}

test "a store that isn't behind reports a damaged leaf" {
  var store = january_store()
  store.migrate()
  store = Store.open()
  page = u32(Drive.size() - 1)
  Drive.damage(page, 100)
  expect answer(edit store, each(Question.all)) fails Damaged { page }
}

test "a store that's behind reports real damage only once it's opened again" {
  var a = january_store()
  a.migrate()
  a = Store.open()
  var b = Store.open()
  b.correct(amended, 4712, spring, 30)
  page = u32(Drive.size() - 1)
  Drive.damage(page, 100)
  expect april_count(edit a) fails :must_reopen

  a = Store.open()
  expect april_count(edit a) fails Damaged { page }
  expect april_count(edit a, 4712) == 30
}

// An open store, and what the disk held when it was opened or last wrote.
type Caller { store: Store, seen: History }

data History {
  writes: Int,
  has_log: Bool,
  sealed: Moment?,
  facts: List<Fact>,
  steps: List<Step>,
  answers: List<Text>,  // One for each kind of question.
}

fn History.of(edit store: Store, writes: Int) -> History {
  History {
    writes,
    has_log: store.sealed_through() is not none,
    sealed: store.sealed_through(),
    facts: store.report(Period.always()),
    steps: every_step(edit store),
    answers: Question.all.map(question => answer(edit store, question)),
  }
}

fn Caller.take_turn(edit self, edit history: History, edit rng: random.Rng) {
  at = (history.sealed else day(0).start_of_day()) + 1h
  (is_behind, writes) = (@seen != history, Drive.writes)
  match rng.below(5) {
    0 => (@store, @seen) = (Store.open(cache_pages: 1), history)
    1 => {
      for index, question in Question.all {
        found = answer(edit @store, question) catch :must_reopen {
          expect is_behind
          continue
        }

        expect found == @seen.answers[index]
      }

      expect @store.sealed_through() == @seen.sealed and Drive.writes == writes
    }
    2 => if is_behind {
      expect @store.migrate() fails :must_reopen
      expect Drive.writes == writes
    } else if not @seen.has_log {
      @store.migrate()
      expect Drive.writes == writes
    } else {
      @store.migrate()
      history = History { ..history, writes: history.writes + 1, has_log: false }
      @seen = history
    }
    else => if is_behind {
      expect commit_any(edit @store, at, edit rng) fails :must_reopen
      expect Drive.writes == writes
    } else {
      commit_any(edit @store, at, edit rng)
      history = History.of(edit @store, history.writes + 1)
      expect history.sealed == at
      @seen = history
    }
  }
}

test "of stores that take turns, just those that are behind are refused" (seed: u64) {
  var rng = random.new(seed), first = any_start(edit rng)
  var history = History.of(edit first, 0)
  var callers = List.filled_by(3, _ => Caller { store: Store.open(), seen: history })

  // One copy of the header is damaged now and then.
  page = u32(rng.below(2))
  for _ in 0..25 {
    if rng.chance(0.2) { Drive.damage(page, rng.below(page_size)) }
    callers[rng.below(3)].take_turn(edit history, edit rng)
  }

  var last = Store.open()
  facts = last.report(Period.always())
  expect facts == history.facts and last.sealed_through() == history.sealed
  expect every_step(edit last) == history.steps
}

test "on a sound disk, a store that's behind answers as before or is told to open again" (
  seed: u64,
) {
  var rng = random.new(seed), a = any_start(edit rng)
  var left_open = List<Caller>(), backups = List<List<u8>>()
  for _ in 0..8 {
    if rng.chance(0.3) and rng.choice(backups) is some(backup) {
      restore(backup)
      a = Store.open()
    }

    commit_any(edit a, (a.sealed_through() else day(0).start_of_day()) + 1h, edit rng)
    if rng.chance(0.7) { a.migrate() }
    backups.push(back_up())
    left_open.push(Caller { store: Store.open(cache_pages: 1), seen: History.of(edit a, 0) })

    (index, writes) = (rng.below(Question.all.size), Drive.writes)
    for edit caller in left_open {
      found = answer(edit caller.store, Question.all[index]) catch :must_reopen { continue }
      expect found == caller.seen.answers[index]
    }

    expect Drive.writes == writes
  }
}

test "a store that's behind is told to open again, even about a commit that it hasn't seen" {
  var a = explained_store(), b = Store.open()
  a.correct(on("09-20"), 4711, june, 450)
  writes = Drive.writes
  for commit in [amended, on("09-20")] {
    expect b.reword(on("10-01"), 4711, commit, year, "A") fails :must_reopen
  }

  expect Drive.writes == writes
  b = Store.open()
  reword_spring(edit b)
  expect a.seal(on("10-02")) fails :must_reopen
}

test "an explanation tells whether a failed rewording was saved, even with another store about" {
  var a = explained_store()
  Drive.fail_after(each(0..24))
  reword_spring(edit a) catch DriveError(_) {}
  Drive.cut_power(u64(each(0..4)))

  var b = Store.open()
  is_saved = b.sealed_through() == on("10-01")
  b.reword(on("10-02"), 4711, amended, spring, each("Amendment 8", "Amendment 9"))

  a = Store.open()
  steps = a.explanation(4711, spring, amended - 1us, on("10-01")).filter(it => it.at == amended)
  expect steps.all(it => it.reason == "Amendment 8") == is_saved
}
