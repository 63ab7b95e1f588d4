# whenknown
A row store for software license counts, with two timelines. It tells what was true on a date, and what the records claimed about that date at any earlier moment, however they've been corrected since. It also tells what changed between two moments, and why.

Add it to a Stet program with `stet add PATH_TO_THIS_FOLDER audit/whenknown`.

```stet
import time { Date }
import audit/whenknown { Period, Store }
import audit/whenknown/drive { Drive, SimulatedDisk }

fn date(month: Int, day: Int) -> Date { Date { year: 2026, month, day } }

fn main() {
  with Drive = SimulatedDisk.new() {
    var store = Store.create()
    license = u64(4711)
    spring = Period { first: date(3, 1), last: date(5, 31) }

    // In January we record 500 seats. In September we learn that the spring had only 450.
    store.correct(date(1, 5).start_of_day(), license, Period.starting(date(1, 1)), 500)
    store.correct(date(9, 14).start_of_day(), license, spring, 450, reason: "Amendment 3")

    for known_at in [date(6, 30).start_of_day(), date(9, 14).start_of_day()] {
      if store.fact(license, date(4, 15), known_at) is some(fact) {
        Console.print("{fact.count}")  // 500, and then 450
      }
    }

    for step in store.explanation(license, spring, earlier: date(6, 30).start_of_day()) {
      Console.print(step.reason else "no reason")  // Amendment 3
    }

    // In October we see that the contract says "Amendment 8", and reword September's commit.
    september = date(9, 14).start_of_day()
    store.reword(date(10, 1).start_of_day(), license, september, spring, "Amendment 8")
    for step in store.explanation(license, spring, earlier: date(6, 30).start_of_day()) {
      Console.print(step.reason else "no reason")  // Amendment 8
    }
  }
}
```

demo/main.stet goes on to cut the power, and explains the difference with `differences` and `explanation`. Build it with `stet build demo/main.stet -o tmp/demo`, and run tmp/demo.

| Call | What it does |
|-|-|
| `Store.create()`, `Store.open()` | Makes an empty store, or opens one and recovers from any crash. There's nothing to close. |
| `correct(at, license, period, count)` | Records a count for a period, as known from the moment `at`. A count of `none` withdraws what was said. Add `reason: text` to say why. |
| `commit(at, corrections)` | Records several corrections, all or none. Where they overlap, the later one wins. To say why, add `reasons: texts`, with one for each correction in the same order. |
| `reword(at, license, commit, period, reason)` | Gives a new reason to the days of the period on which the commit at the moment `commit` has a step for that license, as known from the moment `at`. It changes no count, and makes no step. |
| `seal(moment)` | Records that nothing more became known up to a moment. |
| `fact(license, date, known_at)` | Returns the one answer, or `none`. Leave out `known_at` to ask about the present. |
| `report(period, known_at)` | Returns the answers for every license. |
| `trail(license, period)` | Returns all that was ever believed, and when it was superseded. |
| `differences(period, earlier, later)` | Returns each stretch of days on which a license's count isn't what it was at the earlier moment, with both counts, by license and date. Neighboring days with the same two counts are one entry. |
| `explanation(license, period, earlier, later)` | Returns the steps that the commits after `earlier` and up to `later` took, by moment and date. Each has its moment, its days, the counts before and after, and any reason. |
| `migrate()` | Moves superseded rows to history pages. It also happens whenever the log is full. |

- **Moments only move forward.** You give each commit its moment, so old records can be imported, and it has to be later than the one before. A question about a moment after the last commit is refused, since its answer could still change, so seal up to today before an audit.
- **A commit or seal can be at most 365 days after the last one,** so that a mistyped year can't shut the store. A later one is refused with `:too_far_ahead`, unless that call passes `is_leap_meant: true`. A store's first commit or seal has no such limit, so check its moment yourself.
- **For both questions about changes,** leave out `earlier` to start before the first commit, and `later` to end at the present. An earlier moment that's after the later one is refused with `:out_of_order`. Answers are cut off at the period's ends, and a count of `none` differs from 0.
- **A reason is up to 300 bytes of text,** and an empty one is no reason. A longer one refuses the whole commit, with `:reason_too_long`. A day's reason is that of the commit's last correction to name it, even if that has none. A correction that changes no count makes a step only if it has a reason.
- **A rewording is saved as a commit is,** so what's said here of a commit's moment, leaps, disk failures and other stores goes for it too. It works on a step that had no reason, and the latest text wins. It's refused with `:no_such_step` if the commit has no step there or doesn't exist, with `:reason_empty`, or with `:reason_too_long`.
- **An explanation has the reasons as they were worded at its later moment.** So one that ends before a rewording keeps the old text, and an answer that an auditor was given can always be shown again. To see an old step with today's text, leave out `later`.
- **If the disk fails during a commit,** the commit may or may not have been saved. Open the store again, and see whether `sealed_through()` has reached its moment. If another store may have committed since, look for it in the trail instead.
- **A rewording isn't in the trail.** To tell whether one was saved after a disk failure, with another store about, open the store again. If `sealed_through()` is before the rewording's moment, it wasn't saved. Otherwise ask for `explanation(license, period, later: at)`, where `at` is that moment, so that no later rewording shows. It was saved if the steps of the commit that it named all have its text. If they already had that text you can't tell, and it makes no difference.
- **A commit has to fit in the log.** By default that's 663,552 corrections, and `log_pages` changes it. A reason counts as one more correction for each 20 bytes, or part of that. So a commit can have 221,184 corrections with 40-byte reasons, or 41,472 with 300-byte ones. Smaller commits pack tightly, so the default log holds about 4 million usual corrections in all, or about 370,000 with 40-byte reasons.
- **Migrate after each audit period.** Rows only migrate when the log is full or when you call `migrate()`, and the default log holds about ten years of 50,000 licenses' corrections. Damage to the log keeps the whole store from opening, while damage to a leaf doesn't.
- **A damaged page isn't repaired.** A damaged leaf stops the questions and migrations that need it, and then all commits fail once the log is full. A damaged index page keeps the store from opening.
- **`create` needs a blank disk.** With no header, `create` and `open` look at the log's pages and the 16 after them, and report damage if any isn't blank, since other data can't be told from a damaged store's. `create` goes by its `log_pages`, and `open` by the default. So to reuse a disk, zero all of it.
- **A disk from any earlier build still opens,** and from then on damage to its last commit is reported too, and a restore is noticed. Its next migration converts it, and makes its reports as cheap as a new disk's. That reads all of its history once, so a damaged leaf anywhere there stops it.
- **An earlier build doesn't open a disk that this one has migrated.** Nor does a build from before reasons open one that has had a reason, and the same goes for rewordings. It reports page 0 as damaged, and writes nothing. The first release can't open a new disk either.
- **The disk** is the port `Drive`, which reads, writes and flushes pages of 4 KiB. `SimulatedDisk` keeps them in memory, and can fill up, fail, tear writes and be damaged. Use a store only with the disk that it was opened on.
- **Several stores can be open on a disk, if their calls take turns.** Once one commits, rewords or migrates, the others are behind. Their commits, seals, rewordings and migrations are refused with `:must_reopen`, even if there's nothing to write. Their answers stay as of the last commit that they know, and if a page that they need has been used again, the question gets that refusal too. Real damage is reported once they're opened again, if not before. A store of an earlier build doesn't take part in this, so don't use one beside another store.
- **Restoring a backup puts an open store behind in the same way,** unless the disk ends up with just the commits and migrations that it knows. Restore all of the pages between two calls.

## How it works
A commit packs its corrections into about 26 bits each, appends them to a log and flushes. Small commits share a page, without overwriting it. The header's two copies count the log's commits: the first is written along with each commit, and the second after it, with another flush. So a log that ends too soon is known to be damaged. The header also has a digest of all the commits, by which a store knows that the disk's are its own. The log's corrections are also kept in memory by license, and the rows that they overlap are closed and split when a question or a migration needs them.

A migration merges those rows into B+ trees, with current rows apart from history, and a tree for each two years. A row takes about 7 bytes there. It writes only to free pages, and then one header switches to all the new trees and retires the log. Each pointer to a page holds the page's checksum and its bounds on both timelines, so a search skips the pages that can't hold its answer.

Current rows that haven't ended are kept apart from those that have, and a migration moves the ones that have ended since the last. A superseded row that outlasted an era is also copied to a tree for that era, so a past fact or report searches no later one. The copies add a tenth to the usual records' pages, and more if many corrections reach back years: a row is copied once for each era that it outlasts, up to 14 times.

Reasons are in their commit's record in the log. A migration moves those that weren't overruled to trees of their own, by era and license, which facts, reports and trails never search. Differences compare two reports. An explanation compares the rows that each commit closed with those that it made, and adds the reasons, so it works on history from before there were any. A rewording is one more record in the log, however many steps it names, and migrates to the reasons' trees under its own moment. An explanation lays it over its commit's steps, and the old text stays where it was.

Reports, and the first question after many commits or after opening the store, use all cores.

## Speed
bench/decade.stet keeps ten years of records for 50,000 licenses (4 million corrections), and then asks for 200,000 facts, 10,000 trails and 60 reports. Each page that's read or written counts as 10 µs. The times are from four shared cores, and the memory includes the simulated disk.

| Load | Time | Pages | Memory | First release |
|-|-|-|-|-|
| As above | 1.8 s | 131,000 | 125 MB | 110 s, 1,140 MB |
| With `migrate()` before the questions | 6.5 s | 484,000 | 190 MB | 107 s |
| With random ids, 30-bit counts and irregular commit times | 7.4 s | 516,000 | 270 MB | 103 s, 1,140 MB |
| With only 10 licenses | 2.3 s | 131,000 | 28 MB | 2.5 s, 22 MB |

Each commit reads and writes the header's two copies, which is 95,000 of those pages, so batch corrections where you can.

The first load fills nine tenths of the default log, so it never migrates, and its questions read no pages. An eleventh or twelfth year, more licenses or larger counts would fill the log, and then the next two rows are the better guide.

`decade reasons` gives every correction its own reason of 40 bytes. The load then goes on to ask for 20 lists of differences, each of a quarter since its filing, and 1,000 explanations, each of a license's ten years. These times are from one run of each, on one machine.

| Part of the load | No reasons | No reasons, migrated | With reasons |
|-|-|-|-|
| Commits and migrations | 1.3 s, 118,000 pages | 2.0 s, 138,000 pages | 7.8 s, 364,000 pages |
| Opening | 50 ms, 4,100 pages | 47 ms, 4,500 pages | 73 ms, 5,100 pages |
| Facts, trails and reports | 0.3 s, no pages | 4.4 s, 333,000 pages | 4.3 s, 299,000 pages |
| One list of differences | 18 ms, no pages | 56 ms, 2,900 pages | 59 ms, 2,800 pages |
| One explanation | 0.02 ms, no pages | 0.13 ms, 9 pages | 0.27 ms, 19 pages |
| The disk's size | 4,100 pages | 22,400 pages | 80,700 pages |
| Memory, with the simulated disk | 125 MB | 190 MB | 510 MB |

Those reasons fill the default log about once a year, so that store's questions cost what a migrated one's do. Each migration writes the current era's reasons again, which is most of the extra time.

bench/main.stet makes 12 million corrections and migrates them, which fills 49,000 pages. Its times leave out the disk's.

| Call | Time | Pages read |
|-|-|-|
| A fact about the present | 0.8 µs | 0.4, or 3 with no cache |
| A fact about the past | 1.8 µs | 1.0, or 3.6 with no cache |
| A correction in a batch of 1,000, with its share of migration | 0.18 µs | Under 0.01 |
| A correction in its own commit | 2.2 µs | 2, and it writes 3 |
| A report on one date, for the present | 9 ms | 1,400 |
| The same for five years ago | 36 ms | 5,800 |

A rewording costs an explanation of its commit and period, and then a commit. Rewording a century's days one at a time, twice over, takes about 0.12 ms each, without the disk's time.

Until a migration, a trail, an explanation, a rewording or a report on a long period goes through all of a license's corrections in the log each time. That takes a tenth of a second or so if one license has 600,000 of them. A license can have any number of separate periods, but it's slower if very many of them didn't come in order of date, and so is a migration: 36,500 single days, latest first, take 0.16 s, and 292,000 take 10 s.

**A report as it's known now, on the day of the last commit or a later one, reads no period that had ended by the last migration.** That day is the moment's date in UTC. With a count for each month, it reads 50 pages for 50,000 licenses, about as many as with no end dates. A fact on the day of the last migration reads one leaf. There are two limits:
- **A report on an earlier day may read all the periods that ended in that day's two-year era.** For those monthly counts, that's about 1,050 pages.
- **Periods that are entered ahead cost more.** A report may read all those of the present era, and of its own day's. With a count for each month of the next five years, today's reads 55 pages for 5,000 licenses, where one count each takes about 6.

**A report on a past moment reads most of that moment's era,** and the rows from then that were closed in later eras, but none of their other history. So it only skips most history once there are several eras. 1,400 corrections of one old spring, beside 540,000 others, take that spring's report from 234 pages to 279. Records of more than 30 years share their eras' trees. These are the most pages that test/pages.stet sees, with 8 corrections a year for each license, all migrated.

| Report | 5,000 licenses, ten years (about 1,700 pages) | 20,000 licenses, one year (about 560 pages) |
|-|-|-|
| On today | 9 | 33 |
| On the last quarter, as it's known now | 60 | 257 |
| On any quarter, as it's known now | 234 | 257 |
| On a date or a quarter, as it was known then | 403 | 513 |

## What's proved
No rule in NOTES.md is proved for the store as a whole. The proofs cover the parts below, which are about rows and corrections in memory and the order of the disk's calls. What the pages hold, and reading it back, are only tested.

A *stored row* is one that was current at the last migration. A *replay* applies a license's corrections since then to its stored rows, which is how trails, migrations and reports on a period get their rows. The claims' plain definitions are `corrected` in engine/rows.stet, and engine/told.stet.

**One answer (rule 1).** No two of a replay's current rows ever overlap. For the stored rows, that's checked on every replay.

**The past is fixed (rule 2).**
- For a moment since the last migration, a license's row for a date depends only on its stored row and the corrections made by that moment. Later corrections can't change its count, its period or when it became known. That the store keeps those earlier corrections and rows through commits, migrations and crashes is only tested.
- While a store is open, each commit that succeeds is later than the one before. `fact` and `report` are refused just if their moment is after `sealed_through()`, or they find that the store is behind.
- When a report uses the log, it takes just the corrections that were made by the moment that's asked about. Deciding whether it needs the log, and choosing its stored rows, are only tested.

**A correction changes just its own dates (rule 3).**
- In a replay, a correction gives its days the new count, and the other days that were asked about keep theirs. It makes no row for another license.
- If the log has corrections of a license and date by the moment that's asked about, `fact` gives the count of the last one, or none if that withdrew it. That the log gives back the corrections that were committed is only tested.
- Facts and reports on one date take a shortcut, which gives a day the same row as a replay would. If no correction names the day, it keeps the stored row's count. Putting the licenses' rows together into a report is only tested.

**Commits are durable (rule 4).** Recovery after a crash is only tested.
- A commit writes to the disk, and flushes all that it wrote, before it takes effect or is acknowledged.
- Unless the header can't be read, it's refused just if its moment isn't later, a reason is too long, it's over the size limit, it's a leap that isn't meant, or the store has to be opened again. A commit that's refused writes nothing.
- A store has to be opened again if the header that it reads isn't its own, if it checks the log and finds that wanting, or once it has failed to write the log or the header.
- `create` and `open` flush the disk before they read anything from it.
- Saving a new header writes both copies, and flushes each before it goes on.

**No row is dropped or doubled (rule 5).** Each of these steps is proved, but carrying the rows from one to the next, down the trees and onto pages, is only tested. So are moving the rows that have ended, and copying those that outlast an era.
- A replay lists each row just once, as current or as closed. A correction closes just the current rows that it overlaps, at its own moment, and changes nothing else in them. Its new rows are current, and known from that moment.
- From a replay, a migration makes three lists: the closed rows that were ever believed, the new current rows, and the stored rows to remove because they changed. Each such row is on its list once.
- If a leaf's rows are in order, merging changes into it keeps each row that isn't removed and each added one, once, and takes in no other. The same goes for a leaf of reasons.
- A migration flushes its new trees before it writes the new header.

**Damage to the log is reported (rule 6).** The header counts the log's commits. Keeping that count right, passing it to recovery, and recovering the first release's log are only tested.
- A commit isn't acknowledged until the log has been flushed, and the header's second copy has then been saved with the store's count plus one.
- Recovery fails if the last commit that it finds has a lower number than the count. That it reads back every commit up to that one is only tested.
- If recovery reports damage to the log, it has written nothing.

**A store that's behind writes nothing, and raises no false alarm (rule 8).** Reading the header's two copies, that another store's work or a restore shows in them, and checking the log when the second copy is damaged or old, are only tested. Two histories are told apart by a 64-bit digest, so they could match by chance.
- `commit`, `reword` and `migrate` write nothing until they've read the header, and found that it counts no more commits or migrations than their own. If it differs from their own in any way, they're refused and write nothing.
- A commit is confirmed with a digest that's worked out from its whole record and the store's digest so far.
- `fact`, `report`, `trail`, `differences` and `explanation` only report damage once they've read the header, and haven't found another one there. If they find another, they're refused.

**`create` looks before it writes (rule 9).** It writes nothing until it has looked for a store and found none. The looking is only tested.

**A leap has to be meant (rule 10).** Without `is_leap_meant`, no rewording, and no commit but the first, moves an open store on by more than 365 days. That `correct` and `seal` pass that flag on is only tested.

**Nothing is unexplained (rule 12).** `differences` and `explanation` both compare a license's rows from before with its rows from after. Choosing those rows and their reasons, and going through the licenses and commits, are only tested. So it's only tested that each step follows on from the last.
- The comparison lists a day of the period just if its two counts differ or it has a reason. It lists it once, with those counts and that reason or its rewording, in order of date and in stretches that are as long as possible. This assumes that each list it's given is in order, with no overlaps.
- Both calls are refused just if a moment is unsealed, the two are out of order, or they find that the store is behind.

**Earlier builds are shut out before a reason is saved (rule 13).** A rewording isn't logged until both copies of the header have been saved in the format for rewordings, unless the store already had that format or a later one. The same goes for a commit that's found to have reasons, and a format for those. Finding that it has reasons, that later headers keep the format, and that a migration leaves the newest, are only tested. That earlier builds refuse these formats was tried by hand, on four of them for reasons and on the last of its time for rewordings and for migrations.

**A rewording changes just what it names (rule 14).** Storing its license, commit, days and text, finding a commit's rewordings, and putting them in order of age are only tested.
- It logs no correction.
- Given a commit's rewordings, oldest first, a day gets the text of the last one that names it.
- In rule 12's comparison, rewordings add no day, drop none and change no count. A day that none of them names keeps its reason.

**A rewording is durable (rule 4).** That it survives recovery and migration is only tested.
- It writes to the disk, and flushes all that it wrote, before it takes effect or is acknowledged. The store is then sealed through its moment.
- Unless the header can't be read, it's refused just if its moment isn't later, its text is empty or too long, it's a leap that isn't meant, the store has to be opened again, or its search finds no step. A rewording that's refused writes nothing. The search is only tested.

## What's only tested
Rule 7, what rules 2 and 4 say of reasons, converting dates, and everything that involves the pages' contents: packing commits and leaves, finding the stored rows, recovery and writing trees. That includes every answer about a moment before the last migration.
- Facts, reports and trails are compared with those of a plain version, on usual and odd records and on a disk that the first release wrote. The plain version's rule for closing and splitting rows (tests/helpers/timeline.stet) is proved.
- Differences and steps, with their reasons, are compared with a model's, and again after each later commit, rewording, migration and reopening. Each day's steps are followed from its earlier fact to its later one.
- Random rewordings are refused just when the model has no such step. Every license's steps are compared day by day before and after each one, and so are its trails.
- The answers to the ten-year load are compared with the first release's, by a digest.
- Random corrections, rewordings, migrations and crashes are compared with a model that just remembers what it was told, and each earlier moment's answers are compared with those that it gave at the time.
- A migration is crashed at each of its disk calls, with writes kept, lost and torn, and the rows and steps are compared one by one. So are a commit with reasons and a rewording, even if they're a disk's first.
- A commit is retried through power cuts, with small changes, and only the latest try may turn out to be saved.
- Each page is damaged in turn, and each write is dropped in turn. Sets of the log's pages are changed, zeroed or put back as they were, after random commits and crashes. That's always reported or harmless.
- Three stores take random turns on a disk, while a copy of the header is damaged now and then. Just those that are behind are refused.
- A backup takes away one store's random calls, and another store makes much the same ones. The first is refused if the disk's commits aren't its own, and what the disk held stays.
- Stores are left open through another's commits, migrations and restores. Each kind of question gives the answer that it did, or is told to open again.
- Stores of each format have their headers zeroed, and sometimes their logs too, and none is taken for an empty disk.
- The pages that each kind of question reads are counted, on a few licenses with long histories and on the two shapes above. A fact or a report about the present reads no leaf of history or reasons. Facts, reports and trails meet the same limits with reasons as without, and differences read no more than their two reports.
- Reports on today and later are compared, by their pages, with those on the same counts with no end dates. So are past reports with and without random corrections of old periods. test/reports.stet counts both kinds at full size.

## What's checked as it runs
The store checks the checksum of each page that it reads from the disk. It panics if `commit` is given reasons but not one for each correction, if a license's stored current rows overlap, end before they start or are already closed, if the log's commits are out of order, or if a migration would put the same row or reason in a leaf twice or can't find one that it's moving. The proofs rely on those checks, and don't show that a call never panics.
