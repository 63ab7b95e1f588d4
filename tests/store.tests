import random
import time
import whenknown { Correction, Damaged, Fact, Period, Store, Version }
import ../drive { Drive, DriveError, PageNumber, SimulatedDisk, page_size }
import ./helpers/dates { date, day, days, period, tick }

with Drive = SimulatedDisk.new()

test "last spring's count can be explained after the contract is corrected" {
  signed = time.parse("2026-01-05T09:00:00+09:00") else panic("not a time")
  corrected = time.parse("2026-09-14T09:00:00+09:00") else panic("not a time")
  year = period("2026-01-01", "2026-12-31")
  spring = period("2026-03-01", "2026-05-31")
  var store = Store.create(log_pages: 4)
  store.correct(signed, 7, year, 500)
  store.correct(corrected, 7, spring, 450)
  if each(false, true) { store.migrate() }
  if each(false, true) { store = Store.open() }

  april = date("2026-04-15")
  expect store.fact(7, april, signed - 1us) is none
  expect store.fact(7, april, corrected - 1us)
    == Fact { license: 7, period: year, count: 500, known_since: signed }
  expect store.fact(7, april, corrected)
    == Fact { license: 7, period: spring, count: 450, known_since: corrected }
  expect store.fact(7, april)?.count == 450
  expect store.fact(7, date("2026-06-01"))?.period == period("2026-06-01", "2026-12-31")
  expect store.fact(7, date("2027-01-01")) is none and store.fact(8, april) is none
  expect store.trail(7, Period.on(april)) == [
    Version {
      fact: Fact { license: 7, period: year, count: 500, known_since: signed },
      superseded_at: corrected,
    },
    Version {
      fact: Fact { license: 7, period: spring, count: 450, known_since: corrected },
      superseded_at: none,
    },
  ]
}

test "the first and last licenses, dates, counts and moments are kept" {
  (earliest, latest) = (tick(-(1 << 59)), tick(1 << 59))
  (dawn, dusk) = (Period.always().first, Period.always().last)
  most = u64.max_value()
  license = each(0, most)
  var store = Store.create(log_pages: 4)
  expect store.report(Period.always()).is_empty() and store.trail(license).is_empty()
  store.correct(earliest, license, Period.always(), most)
  if each(false, true) { store.migrate() }
  store.commit(
    latest,
    [dawn, dusk].map(end => Correction { license, period: Period.on(end), count: 0 }),
    is_leap_meant: true,
  )

  if each(false, true) { store.migrate() }
  store = Store.open()

  for end in [dawn, dusk] {
    expect store.fact(license, end, earliest)?.count == most
      and store.fact(license, end)?.count == 0
  }

  expect store.report(Period.always(), latest - 1us).map(fact => fact.count) == [most]
  expect store.report(Period.always()).map(fact => fact.count) == [0, most, 0]
  expect store.trail(license).map(version => version.superseded_at) == [latest, none, none, none]
}

test "a moment can't be asked about until no commit can change it" {
  var store = Store.create(log_pages: 4)
  expect store.sealed_through() is none and store.fact(7, day(1)) is none
  store.correct(tick(10), 7, days(0, 9), 500)
  expect store.fact(7, day(1), tick(11)) fails :not_sealed
  expect store.report(days(0, 9), tick(11)) fails :not_sealed

  store.seal(tick(20))
  store.seal(tick(15))
  if each(false, true) { store = Store.open() }
  expect store.sealed_through() == tick(20)
  expect store.correct(tick(each(5, 15, 20)), 7, days(0, 9), 1) fails :not_later
  expect store.fact(7, day(1), tick(20))?.count == 500
}

test "a count of zero is an answer, and a withdrawn one isn't" {
  var store = Store.create(log_pages: 4)
  store.commit(tick(1), [
    Correction { license: 7, period: days(0, 9), count: 0 },
    Correction { license: 7, period: days(5, 5), count: none },
  ])

  if each(false, true) { store = Store.open() }
  expect [4, 5, 6].map(number => store.fact(7, day(number))?.count) == [0, none, 0]
}

test "a store isn't created twice, or opened before it's created" {
  expect Store.open() fails :no_store
  _ = Store.create(log_pages: 1)
  expect Store.create(log_pages: 1) fails :store_exists
}

test "trying to create a store doesn't harm one whose migration was cut short" {
  var store = Store.create(log_pages: 4)
  store.correct(tick(1), 7, days(0, 9), 500)

  // The program dies with the header's first copy written but not flushed.
  Drive.fail_after(5)
  expect store.migrate() fails :failed
  Drive.resume()

  // It starts again, and the power fails as it mends the second copy.
  writes = Drive.writes
  expect Store.create(log_pages: 4) fails :store_exists
  expect Drive.writes == writes
  Drive.fail_after(7)
  expect Store.open() fails :failed
  expect Drive.writes == writes + 1
  Drive.cut_power(u64(each(0..100)))
  store = Store.open()
  expect store.fact(7, day(1))?.count == 500
}

test "a commit has to fit in the log" {
  var store = Store.create(log_pages: 1)
  correction = Correction { license: 7, period: Period.always(), count: 1 }
  expect store.commit(tick(1), List.filled(163, correction)) fails :too_large
  expect store.commit(tick(1), List.filled(162, correction)) succeeds
}

test "the largest commit fits however badly it packs" (seed: u64) {
  var rng = random.new(seed), store = Store.create(log_pages: 2)
  for now in 0..2 {
    corrections = List.filled_by(2 * 162, _ => {
      first = rng.between(-700_000, 2_900_000)
      period = days(first, rng.between(first, 2_900_000))
      Correction {
        license: rng.next(),
        period,
        count: if rng.chance(0.1) { none } else { rng.next() },
      }
    })

    expect store.commit(tick(now), corrections) succeeds
  }
}

test "a reason counts as a correction for each 20 bytes, or part of that" {
  var store = Store.create(log_pages: 1)
  (bytes, weight) = each((0, 0), (1, 1), (20, 1), (21, 2), (300, 15))
  correction = Correction { license: 7, period: Period.always(), count: 1 }
  for size in [163 - weight, 162 - weight] {
    reasons = List.filled_by(size, index => "a".repeat(if index == 0 { bytes } else { 0 }))
    if size + weight > 162 {
      expect store.commit(tick(1), List.filled(size, correction), reasons: reasons) fails :too_large
    } else {
      expect store.commit(tick(1), List.filled(size, correction), reasons: reasons) succeeds
    }
  }
}

test "the largest commit with reasons fits however badly it packs" (seed: u64) {
  var rng = random.new(seed), store = Store.create(log_pages: 1)
  weight = each(1, 2, 8, 15)
  for now in 0..2 {
    var corrections = List<Correction>(), reasons = List<Text>(), room = 162
    while room > 0 {
      first = rng.between(-700_000, 2_900_000)
      period = days(first, rng.between(first, 2_900_000))
      count: u64? = if rng.chance(0.1) { none } else { rng.next() }
      corrections.push(Correction { license: rng.next(), period, count })
      own = if room > weight and (now == 0 or rng.chance(0.1)) { weight } else { 0 }
      reasons.push("a".repeat(20 * own))
      room -= 1 + own
    }

    expect store.commit(tick(now), corrections, reasons: reasons) succeeds
  }
}

test "a reason is returned exactly as it was given" (reason: Text) {
  var store = Store.create(log_pages: 1)
  for now, text in [reason.first_bytes(300), " \u{0}\r\n\u{feff}\u{1100}\u{1161} "] {
    store.correct(tick(now), 7, days(0, 9), u64(now), reason: text)
    if each(false, true) { store.migrate() }
    store = Store.open()
    [step] = store.explanation(7, Period.always(), tick(now - 1)) else panic("it has one step")
    expect (step.reason else "") == text and (step.reason is none) == text.is_empty()
  }
}

test "corrections that pack into almost nothing are still migrated in time" {
  var store = Store.create(log_pages: 3)
  has_new_licenses = each(false, true)
  for now in 0..if has_new_licenses { 2 } else { 13 } {
    expect Drive.size() == 5
    store.commit(
      tick(now),
      List.filled_by(3 * 162, index => {
        Correction {
          license: if has_new_licenses { u64(1000 * now + index) } else { 7 },
          period: days(0, 9),
          count: 1,
        }
      }),
    )
  }

  expect Drive.size() > 5
}

test "after a failed commit, the store answers questions but takes no more commits" {
  var store = Store.create(log_pages: 4)
  store.correct(tick(1), 7, days(0, 9), 500)
  Drive.fail_after(each(3..7))  // From the write to the log through the last flush.
  expect store.correct(tick(2), 7, days(0, 9), 450) fails :failed
  Drive.resume()
  expect store.fact(7, day(1))?.count == 500
  expect store.correct(tick(3), 7, days(0, 9), 400) fails :must_reopen

  // The commit did reach the disk's cache. Once it has been seen, a power cut can't undo it.
  expect Store.open().sealed_through() == tick(2)
  Drive.cut_power(u64(each(0..6)))
  expect Store.open().sealed_through() == tick(2)
}

test "a commit that wasn't saved doesn't come back in place of the next one" {
  // This leaves the log's pages with old contents, as they are after any migration.
  var store = Store.create(log_pages: 4)
  for now in 0..30 { store.correct(tick(now), 7, days(0, 9), 500) }
  store.migrate()

  seed = each(0..200)
  for count in [u64(111), 222] {
    Drive.fail_after(4)  // The log's page is written, and isn't flushed.
    expect store.correct(tick(100), 7, days(0, 9), count) fails :failed
    Drive.cut_power(u64(1000 * seed) + count)
    store = Store.open()
    is_saved = store.sealed_through() == tick(100)
    expect store.fact(7, day(1))?.count == if is_saved { count } else { 500 }
    if is_saved { return }
  }
}

test "opening a store only writes to the disk once after a page is torn" {
  var store = Store.create(log_pages: 4)
  for now in 0..3 { store.correct(tick(now), 7, days(0, 9), 500) }
  store.migrate()
  store.correct(tick(3), 7, days(0, 9), 450)
  writes = Drive.writes
  expect Store.open().sealed_through() == tick(3) and Drive.writes == writes

  Drive.damage(3, 100)
  for _ in 0..2 {
    expect Store.open().sealed_through() == tick(3) and Drive.writes == writes + 1
  }
}

test "an old first copy of the header doesn't take the store back" {
  var store = Store.create(log_pages: 4), old_copy = List.filled(page_size, u8(0))
  store.correct(tick(1), 7, days(0, 9), 500)
  store.migrate()
  Drive.read(0, edit old_copy)
  store.correct(tick(2), 7, days(0, 9), 450)
  store.migrate()
  store.correct(tick(3), 7, days(0, 9), 400)

  // It's as if the disk had dropped the last write to that page.
  Drive.write(0, old_copy)
  store = Store.open()
  expect store.trail(7).map(version => version.fact.count) == [500, 450, 400]
}

// A disk that says that it made one of its writes, and didn't.
type ForgetfulDisk {
  disk: SimulatedDisk = SimulatedDisk.new(),
  writes_before: Int,
  dropped: PageNumber? = none,
}

ForgetfulDisk is Drive {
  fn read(edit self, page: PageNumber, edit bytes: [u8]) fails DriveError {
    with Drive = edit @disk { Drive.read(page, edit bytes) }
  }

  fn write(edit self, page: PageNumber, bytes: [u8]) fails DriveError {
    @writes_before -= 1
    if @writes_before == -1 {
      @dropped = page
    } else {
      with Drive = edit @disk { Drive.write(page, bytes) }
    }
  }

  fn flush(edit self) fails DriveError {
    with Drive = edit @disk { Drive.flush() }
  }
}

// Makes small and large commits, with some migrations.
fn keep_records(seed: u64, commits: Size) -> Store {
  var rng = random.new(seed), store = Store.create(log_pages: 8)
  for now in 0..commits {
    corrections = List.filled_by(if rng.chance(0.2) { 500 } else { 3 }, index => {
      Correction { license: u64(index), period: days(rng.below(9), 9), count: rng.next() }
    })

    store.commit(tick(now), corrections)
    if rng.chance(0.3) { store.migrate() }
  }

  store
}

fn every_report(edit store: Store, commits: Size) -> List<List<Fact>> {
  List.filled_by(commits, now => store.report(Period.always(), tick(now)))
}

test "a dropped write is reported or harmless" {
  (seed, commits, is_sealed) = (u64(each(0..3)), each(3, 9), each(false, true))
  var kept = keep_records(seed, commits)
  expected = every_report(edit kept, commits)
  for writes_before in 0..Drive.writes {
    var disk = ForgetfulDisk { writes_before }, reported: PageNumber? = none
    with Drive = edit disk {
      {
        var store = keep_records(seed, commits)
        if is_sealed { store.seal(tick(commits)) }
        store = Store.open()
        expect store.sealed_through() == tick(if is_sealed { commits } else { commits - 1 })
        reports = every_report(edit store, commits)
        expect reports == expected
      } catch Damaged(e) {
        reported = e.page
      }
    }

    expect disk.dropped is not none and (reported is none or reported == disk.dropped)
  }
}
