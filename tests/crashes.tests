// Whenever the disk or the power fails, a write is whole or absent, and stays if it was
// acknowledged. whenknown.tests has random crashes too.
import random
import whenknown { Correction, Damaged, Period, Refusal, Step, Store }
import ../drive { Drive, DriveError, SimulatedDisk }
import ./helpers/backups { back_up, disk_of, restore }
import ./helpers/dates { day, days, on, tick }
import ./helpers/earlier_builds {
  first_format, is_open_to_builds_of, store_from_before_reasons, store_of, third_spring,
}
import ./helpers/faults { crash_and_recover, crash_at_each_call, migrate_on, open_on }
import ./helpers/story {
  amended, april, expect_april_overruled, explained_store, overrule_april, reword_spring, year,
  years_steps,
}

with Drive = SimulatedDisk.new()

// Crashes a write on copies of the disk, and then the migration after it. `check` is given each
// restarted disk, and whether the write was acknowledged.
fn crash_write_and_migration(
  write: fn(edit SimulatedDisk, edit Store) fails DriveError | Damaged | Refusal,
  check: fn(SimulatedDisk, Bool),
) {
  original = disk_of(back_up())
  in_write = crash_at_each_call(original, open_on, write)
  in_migration = crash_at_each_call(original, (edit disk) => {
    var store = open_on(edit disk)
    write(edit disk, edit store)
    store
  }, migrate_on)

  for try_number in 0..8 {
    for crash in in_write { check(crash.restarted(try_number), crash.has_finished) }
    for crash in in_migration { check(crash.restarted(try_number), true) }
  }
}

test "a power cut in a commit or its migration leaves all of its reasons, or no commit" {
  // On an earlier build's disk, these are the first reasons.
  _ = if each(false, true) { store_from_before_reasons() } else { explained_store() }
  crash_write_and_migration(
    (edit disk, edit store) => with Drive = edit disk { overrule_april(edit store) },
    (disk, is_acknowledged) => with Drive = copy disk {
      expect_whole_commit_or_none(is_acknowledged)
    },
  )
}

fn expect_whole_commit_or_none(is_acknowledged: Bool) {
  was_open_to_earlier_builds = is_open_to_builds_of(:packed)
  var store = Store.open()
  if store.sealed_through() == on("10-01") {
    expect not was_open_to_earlier_builds and not is_open_to_builds_of(:packed)
    return expect_april_overruled(edit store)
  }

  expect not is_acknowledged and store.sealed_through() == amended
  expect store.differences(april, amended).is_empty()
  for license in [u64(4711), 4712] { expect store.explanation(license, april, amended).is_empty() }
}

test "a power cut in a rewording or its migration leaves all of it or none" {
  var store = match each(0..3) {
    0 => explained_store()
    1 => store_of(third_spring)
    else => store_from_before_reasons()
  }

  before = store.explanation(4711, year)
  crash_write_and_migration(
    (edit disk, edit writer) => with Drive = edit disk { reword_spring(edit writer) },
    (disk, is_acknowledged) => with Drive = copy disk {
      expect_whole_rewording_or_none(before, is_acknowledged)
    },
  )
}

fn expect_whole_rewording_or_none(before: [Step], is_acknowledged: Bool) {
  was_open_to_earlier_builds = is_open_to_builds_of(:with_reasons)
  var store = Store.open()
  expect store.explanation(4711, year, later: amended) == before
  if store.sealed_through() == on("10-01") {
    expect not was_open_to_earlier_builds and not is_open_to_builds_of(:with_reasons)
    expect store.explanation(4711, year) == years_steps(before[0].reason, "Amendment 8")
  } else {
    expect not is_acknowledged and store.sealed_through() == amended
  }
}

test "trying to create a store doesn't harm one whose migration was cut short" {
  var store = Store.create(log_pages: 4)
  store.correct(tick(1), 7, days(0, 9), 500)

  // The program dies with the header's first copy written but not flushed.
  Drive.fail_after(5)
  expect store.migrate() fails :failed
  Drive.resume()

  // It starts again, and the power fails as it mends the second copy.
  writes = Drive.writes
  expect Store.create(log_pages: 4) fails :store_exists
  expect Drive.writes == writes
  Drive.fail_after(7)
  expect Store.open() fails :failed
  expect Drive.writes == writes + 1
  Drive.cut_power(u64(each(0..100)))
  store = Store.open()
  expect store.fact(7, day(1))?.count == 500
}

test "after a failed commit, the store answers questions but takes no more commits" {
  var store = Store.create(log_pages: 4)
  store.correct(tick(1), 7, days(0, 9), 500)
  Drive.fail_after(each(3..7))  // From the write to the log through the last flush.
  expect store.correct(tick(2), 7, days(0, 9), 450) fails :failed
  Drive.resume()
  expect store.fact(7, day(1))?.count == 500
  expect store.correct(tick(3), 7, days(0, 9), 400) fails :must_reopen

  // The commit did reach the disk's cache. Once it has been seen, a power cut can't undo it.
  expect Store.open().sealed_through() == tick(2)
  Drive.cut_power(u64(each(0..6)))
  expect Store.open().sealed_through() == tick(2)
}

test "a commit that wasn't saved doesn't come back in place of the next one" {
  // This leaves the log's pages with old contents, as they are after any migration.
  var store = Store.create(log_pages: 4)
  for now in 0..30 { store.correct(tick(now), 7, days(0, 9), 500) }
  store.migrate()

  seed = each(0..200)
  for count in [u64(111), 222] {
    Drive.fail_after(4)  // The log's page is written, and isn't flushed.
    expect store.correct(tick(100), 7, days(0, 9), count) fails :failed
    Drive.cut_power(u64(1000 * seed) + count)
    store = Store.open()
    is_saved = store.sealed_through() == tick(100)
    expect store.fact(7, day(1))?.count == if is_saved { count } else { 500 }
    if is_saved { return }
  }
}

test "opening a store only writes to the disk once after a page is torn" {
  var store = Store.create(log_pages: 4)
  for now in 0..3 { store.correct(tick(now), 7, days(0, 9), 500) }
  store.migrate()
  store.correct(tick(3), 7, days(0, 9), 450)
  writes = Drive.writes
  expect Store.open().sealed_through() == tick(3) and Drive.writes == writes

  Drive.damage(3, 100)
  for _ in 0..2 {
    expect Store.open().sealed_through() == tick(3) and Drive.writes == writes + 1
  }
}

// Tries a commit until it's saved, with a power cut each time. As a caller's retries do, the tries
// differ in little, so what's left of one may fit another.
fn retry_until_saved(edit disk: SimulatedDisk, edit rng: random.Rng, size: Size) {
  date = day(9000)
  var at = date.start_of_day(), store = crash_and_recover(edit disk, edit rng, open_on)
  var corrections = List.filled_by(size, index => {
    Correction { license: u64(1000 + index), period: Period.on(date), count: rng.next() }
  })

  sealed_before = store.sealed_through()
  while store.sealed_through() == sealed_before {
    if rng.chance(0.5) { at += 1s } else { corrections[rng.below(size)].count = rng.next() }
    disk.fail_after(2 + rng.below(4))  // A commit starts with two reads.
    with Drive = edit disk {
      store.commit(at, corrections, is_leap_meant: true) catch DriveError(_) {}
    }

    store = crash_and_recover(edit disk, edit rng, open_on)
  }

  expect store.sealed_through() == at
  saved = with Drive = edit disk { store.report(Period.on(date)) }
  expect saved.filter(fact => fact.license >= 1000).map(fact => some(fact.count))
    == corrections.map(correction => correction.count)
}

test "of several tries at a commit, only the latest can turn out to be saved" (seed: u64) {
  var rng = random.new(seed), original = SimulatedDisk.new()
  is_first_format = each(false, true)
  with Drive = edit original {
    if is_first_format { restore(first_format) } else { _ = Store.create(log_pages: 4) }
  }

  for _ in 0..10 {
    var disk = copy original
    retry_until_saved(edit disk, edit rng, rng.between(1, if is_first_format { 162 } else { 600 }))
  }
}
