# whenknown
A row store for software license counts, with two timelines. It tells what was true on a date, and what the records claimed about that date at any earlier moment, however they've been corrected since.

Add it to a Stet program with `stet add PATH_TO_THIS_FOLDER audit/whenknown`.

```stet
import time { Date }
import audit/whenknown { Period, Store }
import audit/whenknown/drive { Drive, SimulatedDisk }

fn date(month: Int, day: Int) -> Date { Date { year: 2026, month, day } }

fn main() {
  with Drive = SimulatedDisk.new() {
    var store = Store.create()
    license = u64(4711)
    spring = Period { first: date(3, 1), last: date(5, 31) }

    // In January we record 500 seats. In September we learn that the spring had only 450.
    store.correct(date(1, 5).start_of_day(), license, Period.starting(date(1, 1)), 500)
    store.correct(date(9, 14).start_of_day(), license, spring, 450)

    for known_at in [date(6, 30).start_of_day(), date(9, 14).start_of_day()] {
      if store.fact(license, date(4, 15), known_at) is some(fact) {
        Console.print("{fact.count}")  // 500, and then 450
      }
    }
  }
}
```

demo/main.stet goes on to cut the power and explain the difference. Build it with `stet build demo/main.stet -o tmp/demo`, and run tmp/demo.

| Call | What it does |
|-|-|
| `Store.create()`, `Store.open()` | Makes an empty store, or opens one and recovers from any crash. There's nothing to close. |
| `correct(at, license, period, count)` | Records a count for a period, as known from the moment `at`. A count of `none` withdraws what was said. |
| `commit(at, corrections)` | Records several corrections, all or none. Where they overlap, the later one wins. |
| `seal(moment)` | Records that nothing more became known up to a moment. |
| `fact(license, date, known_at)` | Returns the one answer, or `none`. Leave out `known_at` to ask about the present. |
| `report(period, known_at)` | Returns the answers for every license. |
| `trail(license, period)` | Returns all that was ever believed, and when it was superseded. |
| `migrate()` | Moves superseded rows to history pages. It also happens whenever the log is full. |

- **Moments only move forward.** Each commit needs a later moment than the one before. A question about a moment after the last commit is refused, since its answer could still change, so seal up to today before an audit.
- **If the disk fails during a commit,** the commit may or may not have been saved. Open the store again, and see whether `sealed_through()` has reached its moment.
- **A commit has to fit in the log.** By default that's 663,552 corrections, and `log_pages` changes it.
- **The disk** is the port `Drive`, which reads, writes and flushes pages of 4 KiB. `SimulatedDisk` keeps them in memory, and can fill up, fail, tear writes and be damaged. Use a store only with the disk that it was opened on, and open one store on a disk at a time.

## How it works
A commit appends its corrections to a log and flushes once. The rows that it overlaps are closed and split in memory. A migration merges those into two B+ trees, one of current rows and one of history. It writes only to free pages, and then one header switches to both new trees and retires the log. Each pointer to a page holds the page's checksum and its bounds on both timelines, so a search skips the pages that can't hold its answer.

bench/main.stet makes 12 million corrections to 50,000 licenses over ten years, which fill 350,000 pages. Its times are for the simulated disk, so a real one adds its own time for each page and flush.

| Call | Time | Pages read |
|-|-|-|
| A fact about the present | 1.4 µs | 1.0, or 4 with no cache |
| A fact about the past | 2.9 µs | 2.3, or 6.6 with no cache |
| A correction in a batch of 1,000, with its share of migration | 1.1 µs | 0.4 |
| A correction in its own commit, likewise | 10 µs | 2.8 |
| A report on one date, for the present | 74 ms | 1.2 for each license |
| The same for five years ago | 200 ms | 3.9 for each license |

History is ordered by license, so a report reads a few pages for each one. It only skips most of history once a license has many pages of it.

## What's proved
- Among a license's rows in memory, no two current ones overlap. For a row that comes from the disk, that's checked as it comes in.
- A correction of those rows gives its days the new count, and leaves the counts of other days alone.
- It keeps each row that was believed earlier, either as it was or closed at the correction's moment, and dates no new row earlier than that.
- While a store is open, a commit that succeeds is later than the one before, and `fact` and `report` refuse any moment after the last commit.
- A commit's writes are flushed before it's applied or acknowledged, and a migration flushes its new trees before it writes the header.

## What's only tested
Everything that involves the pages' contents: bringing the right rows into memory for a correction, finding an answer, recovery and migration. So the rules in NOTES.md are tested, and not proved, for the store as a whole.
- Random corrections, migrations and crashes are compared with a model that just remembers what it was told, and each earlier moment's answers are compared with those that it gave at the time.
- A migration is crashed at each of its disk calls, with writes kept, lost and torn, and the rows are compared one by one.
- Each page is damaged in turn. That's reported or harmless, with one exception: damage to the log's last commit looks like a torn write, so that commit is dropped. `migrate()` leaves the log empty.
- The pages that each kind of question reads are counted.

As it runs, the store checks the checksum of each page that it reads from the disk, and panics if a migration would put the same row in a leaf twice or can't find one that it's moving.
