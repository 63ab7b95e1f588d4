// Damage is harmless or reported, and never takes a saved commit back.
import random
import whenknown { Correction, Damaged, Fact, Period, Store }
import ../drive { Drive, DriveError, PageNumber, SimulatedDisk, page_size }
import ./helpers/backups { back_up, disk_of }
import ./helpers/dates { date, day, days, tick }
import ./helpers/faults { crash_at_each_call, damage_each_page, open_on }
import ./helpers/random_records { any_corrections, any_start, commit_any, every_step }
import ./helpers/story {
  amended, april_count, correct_spring, expect_april_overruled, explained_store, january_store,
  overrule_april, reword_spring, signed, year, years_steps,
}

with Drive = SimulatedDisk.new()

const log_pages = 8

type Outcome = damaged | opened(Moment?, u64?)

fn outcome(edit disk: SimulatedDisk) -> Outcome {
  with Drive = edit disk {
    var store = Store.open() catch Damaged(_) { return :damaged }
    :opened(store.sealed_through(), april_count(edit store) catch Damaged(_) { return :damaged })
  }
}

fn expect_kept_or_damaged(edit disk: SimulatedDisk, sealed: Moment, count: u64) {
  first = outcome(edit disk)
  expect first == :damaged or first == :opened(sealed, count)
  expect outcome(edit disk) == first
}

fn expect_spring_survives_damage(disk: SimulatedDisk) {
  _ = damage_each_page(
    disk,
    () => 100,
    (edit damaged) => { expect_kept_or_damaged(edit damaged, amended, 450) },
  )
}

test "damage to one page doesn't take back the spring correction" {
  var disk = SimulatedDisk.new()
  with Drive = edit disk {
    var store = january_store(log_pages)
    correct_spring(edit store)
  }

  expect_spring_survives_damage(disk)
}

test "damage to any page is reported, or leaves each step its reason" {
  var store = explained_store()
  overrule_april(edit store)
  if each(false, true) { store.migrate() }
  reported = damage_each_page(
    disk_of(back_up()),
    () => 20,
    (edit disk) => {
      store = open_on(edit disk)
      with Drive = edit disk { expect_april_overruled(edit store) }
    },
  )

  expect not reported.is_empty()
}

test "damage to any page is reported, or leaves a rewording's text" {
  var store = explained_store()
  reword_spring(edit store)
  if each(false, true) { store.migrate() }
  reported = damage_each_page(
    disk_of(back_up()),
    () => 20,
    (edit disk) => {
      store = open_on(edit disk)
      steps = with Drive = edit disk { store.explanation(4711, year) }
      expect steps == years_steps("계약 C-17", "Amendment 8")
    },
  )

  expect not reported.is_empty()
}

test "a rewording that needs a damaged leaf reports it, and writes nothing" {
  var store = explained_store()
  store.migrate()
  store = Store.open()
  for page in 6..u32(Drive.size()) { Drive.damage(page, 20) }
  writes = Drive.writes
  expect reword_spring(edit store) fails Damaged { .. }
  expect Drive.writes == writes and store.sealed_through() == amended
}

test "damage to any set of the log's pages doesn't take back a hundred commits" {
  var disk = SimulatedDisk.new(), last = date("2026-09-14")
  with Drive = edit disk {
    var store = january_store(log_pages)
    correct_spring(edit store)
    for count in 1..=100 {
      last = last.plus_days(1) else panic("not a date")
      correct_spring(edit store, last.start_of_day(), u64(count))
    }
  }

  for set in 0..1 << log_pages {
    var damaged = copy disk
    for index in 0..log_pages {
      if ((set >> index) & 1) == 1 { damaged.damage(u32(2 + index), 100) }
    }

    expect_kept_or_damaged(edit damaged, last.start_of_day(), 100)
  }
}

fn january_on(edit disk: SimulatedDisk) -> Store {
  with Drive = edit disk { january_store(log_pages) }
}

fn correct_spring_on(edit disk: SimulatedDisk, edit store: Store) {
  with Drive = edit disk { correct_spring(edit store) }
}

test "a correction that a reopened store shows as saved isn't taken back by damage" {
  for crash in crash_at_each_call(SimulatedDisk.new(), january_on, correct_spring_on) {
    for try_number in 1..=20 {
      var disk = crash.restarted(try_number)
      found = outcome(edit disk)
      if found == :opened(amended, 450) {
        expect_spring_survives_damage(disk)
      } else {
        expect found == :opened(signed, 500) and not crash.has_finished
      }
    }
  }
}

test "a crash in a commit, and another in the recovery, never keep the store from opening" {
  var disk = SimulatedDisk.new(), rng = random.new(u64(each(0..8)))
  var store = january_on(edit disk)
  disk.fail_after(each(0..8))
  correct_spring_on(edit disk, edit store) catch DriveError(_) {}
  disk.cut_power(rng.next())

  for crash in crash_at_each_call(
    disk,
    (edit _) => 0,
    (edit again, edit _) => { _ = open_on(edit again) },
  ) {
    var again = crash.restarted(rng.between(1, 1_000_000))
    found = outcome(edit again)
    expect found == :opened(signed, 500) or found == :opened(amended, 450)
  }
}

test "a copy of the header that's damaged in an open store is mended before the other is at risk" {
  var store = january_store(log_pages)
  Drive.damage(each(0, 1), 100)
  Drive.fail_after(each(0..13))
  {
    if each(false, true) { store.migrate() } else { correct_spring(edit store) }
  } catch DriveError(_) {}

  Drive.cut_power(u64(each(0..10)))
  store = Store.open()
  expect april_count(edit store) == if store.sealed_through() == amended { 450 } else { 500 }
}

test "an open store writes nothing once both copies of the header are damaged" {
  var store = january_store(log_pages)
  for page in 0..u32(2) { Drive.damage(page, 100) }
  writes = Drive.writes
  expect correct_spring(edit store) fails Damaged { page: 0 }
  expect store.migrate() fails Damaged { page: 0 }
  expect Drive.writes == writes and april_count(edit store) == 500
}

fn next_hour(store: Store) -> Moment { (store.sealed_through() else day(0).start_of_day()) + 1h }

// Changes a byte of a page, zeroes it, or puts back what it held on an earlier copy of the disk.
fn harm(edit disk: SimulatedDisk, page: PageNumber, earlier: SimulatedDisk, edit rng: random.Rng) {
  if rng.chance(0.4) { return disk.damage(page, rng.below(page_size)) }
  var bytes = List.filled(page_size, u8(0)), source = copy earlier
  if rng.chance(0.5) {
    with Drive = edit source { Drive.read(page, edit bytes) }
  }

  with Drive = edit disk { Drive.write(page, bytes) }
}

test "what was acknowledged or shown as saved outlasts damage, or that's reported" (seed: u64) {
  var rng = random.new(seed), disk = SimulatedDisk.new()
  var store = with Drive = edit disk { any_start(edit rng) }
  var earlier: List<SimulatedDisk> = [disk], has_committed = false
  for _ in 0..8 {
    at = next_hour(store)
    if rng.chance(0.4) { disk.fail_after(rng.below(12)) }
    with Drive = edit disk {
      {
        commit_any(edit store, at, edit rng)
        if rng.chance(0.2) { store.migrate() }
      } catch DriveError(_) {
        Drive.cut_power(rng.next())
        store = Store.open()
      }
    }

    // A disk from an earlier build needn't be protected until its next commit.
    disk.resume()
    if store.sealed_through() == at { has_committed = true }
    if not has_committed { continue }

    saved = with Drive = edit disk { store.report(Period.always()) }
    saved_steps = with Drive = edit disk { every_step(edit store) }
    for _ in 0..6 {
      pages = if rng.chance(0.5) { [rng.below(disk.size())] } else { any_log_pages(edit rng) }
      var damaged = copy disk
      for page in pages {
        harm(edit damaged, u32(page), earlier[rng.below(earlier.size)], edit rng)
      }

      for _ in 0..2 {
        with Drive = edit damaged {
          {
            var reopened = Store.open()
            expect reopened.sealed_through() == store.sealed_through()
            found = reopened.report(Period.always())
            expect found == saved
            steps = every_step(edit reopened)
            expect steps == saved_steps
          } catch Damaged(_) {}
        }
      }
    }

    earlier.push(disk)
  }
}

fn any_log_pages(edit rng: random.Rng) -> List<Int> {
  List.filled_by(rng.between(1, 6), _ => rng.between(2, 5))
}

fn zero(pages: [Int]) {
  for page in pages { Drive.write(u32(page), List.filled(page_size, u8(0))) }
  Drive.flush()
}

fn expect_not_empty(log_size: Int) {
  writes = Drive.writes
  expect Store.open() fails Damaged { page: 0 }
  expect Store.create(log_size) fails Damaged { page: 0 }
  expect Drive.writes == writes
}

test "a store whose headers are blank isn't taken for an empty disk" {
  var store = january_store(log_pages)
  correct_spring(edit store)
  if each(false, true) { store.migrate() }
  zero([0, 1])
  expect_not_empty(log_pages)
}

test "a disk that still has commits or rows is never taken for an empty one" (seed: u64) {
  var rng = random.new(seed), store = any_start(edit rng)
  for _ in 0..rng.between(1, 4) {
    store.correct(next_hour(store), 7, Period.always(), 1)
    if rng.chance(0.5) { store.migrate() }
  }

  // A torn commit may have spoiled the first page of a log that a migration had emptied.
  has_rows = Drive.size() > 6
  Drive.fail_after(rng.below(8))
  store.commit(next_hour(store), any_corrections(edit rng)) catch DriveError(_) {}
  Drive.cut_power(rng.next())
  if rng.chance(0.5) { _ = Store.open() }

  // The zeros may run on through the log, and the first copy may be damaged rather than blank.
  zero(List.filled_by(if has_rows { rng.between(2, 6) } else { 2 }, page => page))
  if rng.chance(0.2) { Drive.damage(0, rng.below(page_size)) }
  expect_not_empty(rng.between(1, 8))
}

test "an old first copy of the header doesn't take the store back" {
  var store = Store.create(log_pages: 4), old_copy = List.filled(page_size, u8(0))
  store.correct(tick(1), 7, days(0, 9), 500)
  store.migrate()
  Drive.read(0, edit old_copy)
  store.correct(tick(2), 7, days(0, 9), 450)
  store.migrate()
  store.correct(tick(3), 7, days(0, 9), 400)

  // It's as if the disk had dropped the last write to that page.
  Drive.write(0, old_copy)
  store = Store.open()
  expect store.trail(7).map(version => version.fact.count) == [500, 450, 400]
}

// A disk that says that it made one of its writes, and didn't.
type ForgetfulDisk {
  disk: SimulatedDisk = SimulatedDisk.new(),
  writes_before: Int,
  dropped: PageNumber? = none,
}

ForgetfulDisk is Drive {
  fn read(edit self, page: PageNumber, edit bytes: [u8]) fails DriveError {
    with Drive = edit @disk { Drive.read(page, edit bytes) }
  }

  fn write(edit self, page: PageNumber, bytes: [u8]) fails DriveError {
    @writes_before -= 1
    if @writes_before == -1 {
      @dropped = page
    } else {
      with Drive = edit @disk { Drive.write(page, bytes) }
    }
  }

  fn flush(edit self) fails DriveError {
    with Drive = edit @disk { Drive.flush() }
  }
}

// Makes small and large commits, with some migrations.
fn keep_records(seed: u64, commits: Size) -> Store {
  var rng = random.new(seed), store = Store.create(log_pages: 8)
  for now in 0..commits {
    corrections = List.filled_by(if rng.chance(0.2) { 500 } else { 3 }, index => {
      Correction { license: u64(index), period: days(rng.below(9), 9), count: rng.next() }
    })

    store.commit(tick(now), corrections)
    if rng.chance(0.3) { store.migrate() }
  }

  store
}

fn every_report(edit store: Store, commits: Size) -> List<List<Fact>> {
  List.filled_by(commits, now => store.report(Period.always(), tick(now)))
}

test "a dropped write is reported or harmless" {
  (seed, commits, is_sealed) = (u64(each(0..3)), each(3, 9), each(false, true))
  var kept = keep_records(seed, commits)
  expected = every_report(edit kept, commits)
  for writes_before in 0..Drive.writes {
    var disk = ForgetfulDisk { writes_before }, reported: PageNumber? = none
    with Drive = edit disk {
      {
        var store = keep_records(seed, commits)
        if is_sealed { store.seal(tick(commits)) }
        store = Store.open()
        expect store.sealed_through() == tick(if is_sealed { commits } else { commits - 1 })
        reports = every_report(edit store, commits)
        expect reports == expected
      } catch Damaged(e) {
        reported = e.page
      }
    }

    expect disk.dropped is not none and (reported is none or reported == disk.dropped)
  }
}
