// How much of the disk each call reads and writes, with pages of their real size.
import random
import whenknown { Correction, Period, Store }
import ../drive { Drive, DriveError, PageNumber, SimulatedDisk }
import ./helpers/dates { day, days, tick }

with Drive = SimulatedDisk.new()

const license_count = 10
const day_count = 30

// In each round, one day of every license is corrected to the round's number.
fn run_rounds(edit store: Store, start: Int, end: Int) {
  for round in start..end {
    period = Period.on(day(round % day_count))
    store.commit(
      tick(round),
      List.filled_by(license_count, license => Correction {
        license: u64(license),
        period,
        count: u64(round),
      }),
    )
  }
}

// A disk that lists the pages that are read. `Drive.read.calls` can't hold so many calls.
type WatchedDisk { disk: SimulatedDisk = SimulatedDisk.new(), pages_read: List<PageNumber> = [] }

WatchedDisk is Drive {
  fn read(edit self, page: PageNumber, edit bytes: [u8]) fails DriveError {
    @pages_read.push(page)
    with Drive = edit @disk { Drive.read(page, edit bytes) }
  }

  fn write(edit self, page: PageNumber, bytes: [u8]) fails DriveError {
    with Drive = edit @disk { Drive.write(page, bytes) }
  }

  fn flush(edit self) fails DriveError {
    with Drive = edit @disk { Drive.flush() }
  }
}

test "a question reads a few pages, and skips the rest of a long history"
    with Drive = WatchedDisk {} {
  rounds = 2000  // These supersede 19,700 rows, which need at least 194 leaves.
  var store = Store.create(log_pages: 256)
  run_rounds(edit store, 0, rounds)
  store.migrate()

  // With a cache of one page, every page that a question looks at is read from the disk.
  store = Store.open(cache_pages: 1)
  var rng = random.new(1)
  for _ in 0..200 {
    (license, round) = (u64(rng.below(license_count)), rng.between(day_count, rounds - 1))
    date = day(round % day_count)
    var reads = Drive.pages_read.size
    expect store.fact(license, date) is not none
    expect store.fact(license, day(day_count)) is none

    // The current tree has two levels, and history isn't read.
    expect Drive.pages_read.size - reads <= 2

    reads = Drive.pages_read.size
    expect store.fact(license, date, tick(round))?.count == u64(round)

    // The row was closed 30 rounds later, so it's in one of two neighboring leaves of history.
    // Those have at most two parents, and the root.
    expect Set.of(Drive.pages_read[reads..]).size <= 2 + (2 + 2 + 1)

    // The roots' bounds rule out a date that the records never mention.
    reads = Drive.pages_read.size
    expect store.fact(license, day(day_count), tick(round)) is none
    expect Drive.pages_read.size == reads

    // Bounds don't rule out the license's oldest rows, which may lie in two leaves, or the leaf
    // that it shares with the next license's oldest.
    expect store.fact(license, day(day_count - 1), tick(0)) is none
    expect Set.of(Drive.pages_read[reads..]).size <= 3 + 2 + 1
  }

  // A report reads up to three leaves for each license, in the same way. Opening the store has left
  // the index pages in the cache.
  store = Store.open()
  reads = Drive.pages_read.size
  expect store.report(Period.on(day(3)), tick(1000)).size == license_count
  expect Drive.pages_read.size - reads <= 3 * license_count
}

test "a commit reads and writes the header's copies, writes a page of log, and flushes twice" {
  var store = Store.create(log_pages: each(4, 256))
  run_rounds(edit store, 0, each(1, 300))
  store.migrate()
  (reads, writes, flushes) = (Drive.reads, Drive.writes, Drive.flushes)
  store.correct(tick(300), 7, days(3, 5), 450)
  expect (Drive.reads - reads, Drive.writes - writes, Drive.flushes - flushes) == (2, 3, 2)
}

test "a rewording reads a few pages of a long history, and writes what a commit does" {
  var store = Store.create(log_pages: 256)
  run_rounds(edit store, 0, 2000)
  store.migrate()
  store.reword(tick(2000), 7, tick(500), Period.always(), "A first one changes the header")
  store = Store.open()
  (reads, writes, flushes) = (Drive.reads, Drive.writes, Drive.flushes)
  store.reword(tick(2001), 7, tick(1000), Period.always(), "A")

  // Besides the header, it reads the current rows' leaf, and up to three of history.
  expect Drive.reads - reads <= 2 + 1 + 3
  expect (Drive.writes - writes, Drive.flushes - flushes) == (3, 2)
}

test "migrations reuse the pages that they free" {
  var store = Store.create(log_pages: 1)
  run_rounds(edit store, 0, 300)

  // 3,000 rows take 59 half-full pages, and one migration rewrites about 15 more.
  expect Drive.size() <= 80
}
