# whenknown
This package keeps software license counts for auditors. Contracts are often corrected after the fact, so it records both when a count applied and when that became known. It can tell you what was true on a date, what the records said about that date at any earlier moment, and what has changed since then, and why.

## Explaining what changed since a filing
Add the package to a Stet program with `stet add PATH_TO_THIS_FOLDER audit/whenknown`. This example records a count, corrects it, seals the records, and then shows what has changed since June's filing.

```stet
import time { Date }
import audit/whenknown { Period, Store }
import audit/whenknown/drive { Drive, SimulatedDisk }

fn date(month: Int, day: Int) -> Date { Date { year: 2026, month, day } }
fn on(month: Int, day: Int) -> Moment { date(month, day).start_of_day() }
fn seats(count: u64?) -> Text { count.map(number => "{number}") else "none" }

fn main() {
  with Drive = SimulatedDisk.new() {
    var store = Store.create()
    license = u64(4711)
    year = Period { first: date(1, 1), last: date(12, 31) }
    spring = Period { first: date(3, 1), last: date(5, 31) }
    filing = on(6, 30)

    // In January we record 500 seats. In September we learn that the spring had only 450.
    store.correct(on(1, 5), license, year, 500, reason: "Contract C-17")
    store.correct(on(9, 14), license, spring, 450, reason: "Amendment 3")

    // The audit is on 1 October, and nothing more has become known by then.
    audit = on(10, 1)
    store.seal(audit)

    filed = store.fact(license, date(4, 15), known_at: filing)
    now = store.fact(license, date(4, 15), known_at: audit)
    Console.print("15 April was filed as {seats(filed?.count)}, and is now {seats(now?.count)}.")

    for change in store.differences(year, earlier: filing, later: audit) {
      Console.print("License {change.license}, {change.period.first} to {change.period.last}:")
      for step in store.explanation(change.license, change.period, earlier: filing, later: audit) {
        counts = "{seats(step.before)} became {seats(step.after)}"
        Console.print("  On {time.date(step.at)}, {counts}: {step.reason else "no reason"}")
      }
    }
  }
}
```

It prints this:

```text
15 April was filed as 500, and is now 450.
License 4711, 2026-03-01 to 2026-05-31:
  On 2026-09-14, 500 became 450: Amendment 3
```

A license's id and its count are whole numbers. A period includes both of its dates, which have no time zone and run from the year 0 through 9999. A count of `none` means that nothing is recorded, and differs from 0.

The store lives on the port `Drive`, which reads, writes and flushes pages of 4 KiB. `SimulatedDisk` keeps them in memory, and can fill up, fail, tear writes and be damaged. demo/main.stet uses it to cut the power, and `stet run demo/main.stet` runs that.

| Call | What it does |
|-|-|
| `Store.create()`, `Store.open()` | The first makes an empty store. The second opens one, and recovers from any crash. There's nothing to close. |
| `correct(at, license, period, count)` | It records a count for a period, as known from the moment `at`. A count of `none` withdraws what was said. Add `reason: text` to say why. |
| `commit(at, corrections)` | It records several corrections, all or none. Where they overlap, the later one wins. To say why, add `reasons: texts`, with one for each correction. |
| `seal(moment)` | It records that nothing more became known up to a moment. |
| `reword(at, license, commit, period, reason)` | It gives a new reason to that license's steps in the period, in the commit at the moment `commit`. It changes no count, and makes no step. |
| `fact(license, date, known_at)` | It returns the one answer, or `none`. |
| `report(period, known_at)` | It returns the answers for every license. |
| `trail(license, period)` | It returns all that was ever believed, and when that was superseded. |
| `differences(period, earlier, later)` | It returns each stretch of days on which a license's count has changed, with both counts, by license and date. Neighboring days with the same two counts are one entry. |
| `explanation(license, period, earlier, later)` | It returns the *steps* that the commits after `earlier` and up to `later` took, by moment and date. Each has its days, the counts before and after, and any reason. |
| `migrate()` | It moves what's in the log of recent commits to its lasting pages, and changes no answer. |

Leave out `known_at` or `later` to ask about the present, and `earlier` to start before the first commit. Differences and steps are cut off at the period's ends.

## Keeping records safe
- **Moments only move forward.** You give each commit its moment, so old records can be imported, but it has to be later than the one before. A question about a later moment than the last commit's is refused, since its answer could still change. So seal up to today before an audit.
- **Check the first moment yourself.** After that, a commit, seal or rewording can be at most 365 days after the last one, so that a mistyped year can't shut the store for longer. A later one is refused with `:too_far_ahead`, unless you pass `is_leap_meant: true`.
- **If the disk fails during a commit, it may still have been saved.** Open the store again, and see whether `sealed_through()` has reached its moment. If another store may have committed since, look for it in the trail instead.
- **Migrate after each audit period.** Otherwise that only happens when the log is full, which by default takes about ten years of 50,000 licenses' corrections. Damage to the log keeps the whole store from opening, while damage to a page of migrated rows, or *leaf*, doesn't.
- **Keep backups, because a damaged page is reported and never repaired.** A damaged leaf stops the questions and migrations that need it, and then all commits fail once the log is full. A damaged index page keeps the store from opening. To restore a backup, write all of its pages between two calls.
- **If a call is refused with `:must_reopen`, open the store again.** Several stores can be open on a disk, if their calls take turns. Once one commits, rewords or migrates, the others are *behind*. So is a store that's left open through a restore, unless the disk ends up with just the commits and migrations that it knows. Such a store is refused every write, even if there's nothing to save. Its answers stay as of the last commit that it knows, unless a page that it needs has changed, and then the question is refused too. Real damage is reported once it's opened again, if not before.
- **Use a store only with the disk that it was opened on.**

## Rarer limits
**Reasons and rewordings**
- A reason has up to 300 bytes of text, and an empty one is no reason. A longer one refuses the whole commit, with `:reason_too_long`.
- A day's reason is that of the commit's last correction to name it, even if that has none. A correction that changes no count makes a step only if it has a reason.
- A rewording is saved as a commit is, so the rules above apply to it too. It works on a step that had no reason, and the latest text wins. It's refused with `:no_such_step` if the commit has no step there or doesn't exist, with `:reason_empty`, or with `:reason_too_long`.
- An explanation has the reasons as they were worded at its later moment, so an answer that an auditor was given can always be shown again. To see an old step with today's text, leave out `later`.
- A rewording isn't in the trail. If the disk fails during one while another store is about, open the store again. It wasn't saved if `sealed_through()` is before its moment, `at`. Otherwise it was saved if its commit's steps all have its text in `explanation(license, period, later: at)`. If they already had that text you can't tell, and it makes no difference.
- An earlier moment that's after the later one is refused with `:out_of_order`, both for an explanation and for differences.

**Sizes and disks**
- A commit has to fit in the log. By default that's 663,552 corrections, and `log_pages` changes it. A reason counts as one more correction for each 20 bytes, or part of that. So a commit can have 221,184 corrections with 40-byte reasons, or 41,472 with 300-byte ones.
- Smaller commits pack tightly, so the default log holds about 4 million usual corrections in all, or about 370,000 with 40-byte reasons.
- `create` needs a blank disk, so zero all of a disk that you reuse. With no header, `create` and `open` look at the log's pages and the 16 after them, and report damage if any isn't blank. `create` goes by its `log_pages`, and `open` by the default.

**Earlier builds**
- A disk from any earlier build still opens. From then on, damage to its last commit is reported too, and a restore is noticed.
- A migration converts such a disk, and makes its reports as cheap as a new disk's. But `migrate()` does nothing while the log is empty, so in that case commit or seal first. The conversion reads all of the history once, so a damaged leaf anywhere there stops it.
- An earlier build can't open a disk that this one has migrated. Nor can a build from before reasons open one that has had a reason, and the same goes for rewordings. It reports page 0 as damaged, and writes nothing. The first release can't open a new disk either.
- A store of an earlier build may not notice that it's behind, so don't use one beside another store.

## Speed
bench/decade.stet keeps ten years of records for 50,000 licenses (4 million corrections), and then asks for 200,000 facts, 10,000 trails and 60 reports. On four cores, with 10 µs for each page that's read or written, that takes about 2 s and 125 MB, including the simulated disk. That load just fits in the log, so its questions read no pages. If it's migrated first, or has random ids and larger counts, it takes about 7 s and up to 270 MB. With a 40-byte reason for each correction it takes about 13 s and 510 MB.

Once it's migrated, a fact reads about one page, an explanation 10 to 20, and a quarter's differences about 2,900. Reports use all cores, and so does the first question after many commits or after opening. These things cost more than you might expect:
- Each commit reads two pages, writes at least three and flushes twice, so batch corrections where you can. A rewording costs an explanation and then a commit.
- The store divides time into *eras* of two years, and records of more than 30 years share their eras' pages. Each migration writes the current era's reasons again.
- A report as it's known now, on the day of the last commit (in UTC) or a later one, reads no period that had ended by the last migration. That's 50 pages for 50,000 licenses with a count for each month. But a report on an earlier day may read all the periods that ended in that day's era, which for those counts is about 1,050 pages.
- A report may also read all the periods that are entered ahead in the present era, and in its own day's. Five years of monthly counts take today's report on 5,000 licenses from about 6 pages to 55.
- A report on a past moment reads most of that moment's era, and the rows from then that were closed later. So it only skips most history once there are several eras. To allow that, a superseded row is copied once for each era that it outlasted, up to 14 times. The copies add a tenth to the usual records' pages, and more if many corrections reach back years.
- Until a migration, a trail, an explanation, a rewording or a report on a long period goes through all of a license's corrections in the log each time. For 600,000 of them that takes about a tenth of a second.
- A license can have any number of separate periods, but questions and migrations slow down if very many came out of order. 36,500 single days, latest first, take 0.16 s, and 292,000 take 10 s.

## What's proved
The rules are numbered as in NOTES.md, and none of them is proved for the store as a whole. The proofs cover rows and corrections in memory, and the order of the disk's calls. What the pages hold, and reading it back, are only tested.

A commit is appended to the log, and counted in a header that has two copies. A migration merges the log's rows into trees of pages, and then switches the header to those. A *stored row* is one that was current at the last migration. A *replay* applies a license's corrections since then to its stored rows, which is how trails, migrations and reports on a period get their rows.

- **There's one answer (rule 1).** No two of a replay's current rows overlap. For the stored rows, that's checked on every replay.
- **The past is fixed (rule 2).** For a moment since the last migration, a license's row for a date depends only on its stored row and the corrections made by then. Each commit is later than the one before, and a fact or report is refused just if its moment is unsealed or the store is found to be behind. A report that uses the log takes just the corrections made by its moment. Deciding whether it needs the log, choosing its stored rows, and keeping earlier rows and reasons through later writes are only tested.
- **A correction changes just its own dates (rule 3).** In a replay, its days get the new count, the other days that were asked about keep theirs, and no other license gets a row. The shortcut for one date gives the same row as a replay. If the log has corrections of a date by the moment that's asked about, `fact` gives the last one's count. That the log gives back what was committed, and putting a report together, are only tested.
- **Commits and rewordings are durable (rule 4).** Each is written and flushed before it takes effect or is acknowledged, and the store is then sealed through its moment. `create` and `open` flush before they read, and saving a new header flushes each of its two copies in turn. Recovery after a crash is only tested.
- **No row is dropped or doubled (rule 5).** A replay lists each row once, and a correction closes just the rows that it overlaps. From a replay, a migration lists once each closed row that was ever believed, each new row and each stored row to remove, for the tree that was chosen for it. Merging them into an ordered leaf keeps each row once, and the same goes for reasons. The new trees are flushed before the header points to them. Choosing the trees, carrying rows between these steps and onto pages, moving those that have ended, and copying those that outlast an era are only tested.
- **Damage to the log is reported (rule 6).** A commit isn't acknowledged until the log is flushed and the header then counts one more. Recovery fails if the last commit that it finds has a lower number than the count that it's given, and it writes nothing if it reports damage. Keeping that count right, reading back each commit, and recovering the first release's log are only tested.
- **A store that's behind writes nothing, and raises no false alarm (rule 8).** An open store writes nothing until it has read the header, and a commit, rewording or migration is refused if that isn't its own. Each commit puts a digest of itself and all before it in the header. A question only reports damage once it has read the header and hasn't found another one there, and it's refused if it has. That another store's work or a restore shows in the header, and checking the log when the header's second copy is damaged or old, are only tested. The digest has 64 bits, so two histories could match by chance.
- **`create` looks before it writes (rule 9).** It writes nothing until it has looked for a store and found none. The looking is only tested.
- **A leap has to be meant (rule 10).** Without `is_leap_meant`, no rewording, and no commit but the first, moves an open store on by more than 365 days. That `correct` and `seal` pass that flag on is only tested.
- **A refused call writes nothing (rule 11).** Unless the header can't be read, a commit or rewording is refused just for the reasons that this page gives. After a failed write to the log or the header, every later commit, rewording and migration is refused. Finding a rewording's step is only tested.
- **Nothing is unexplained (rule 12).** Given a license's ordered rows from before and after, the comparison lists a day just if its counts differ or it has a reason. It lists it once, with those counts and that reason, in order and in stretches that are as long as possible. Both questions are refused just if a moment is unsealed, the two are out of order, or the store is found to be behind. Choosing the rows and reasons is only tested, and so it's only tested that each step follows on from the last.
- **Earlier builds are shut out in time (rule 13).** A rewording, or a commit that's found to have reasons, isn't logged until both copies of the header have been saved in a format for it, unless the store already had one. Finding those reasons, and that later headers keep the format, are only tested. That earlier builds refuse these formats was tried by hand.
- **A rewording changes just what it names (rule 14).** It logs no correction. Given a commit's rewordings, oldest first, a day gets the text of the last one that names it, and the comparison adds no day, drops none and changes no count. Storing, finding and ordering them are only tested.

The proofs don't show that a call never panics, and they rely on some checks that run. The store checks each page's checksum as it reads it. It panics if `commit` is given reasons but not one for each correction. It also panics if a license's stored rows overlap, end before they start or are already closed, if the log's commits are out of order, or if a migration would double a row or reason or can't find one that it's moving.

## What's only tested
Besides the jobs named above, these are only tested: how many pages are read (rule 7), converting dates, converting earlier disks, and every answer about a moment before the last migration.
- Every kind of answer is compared with a plain model's, on usual, odd and random records. Earlier answers are asked for again after later commits, rewordings, migrations and crashes.
- Commits, rewordings and migrations are crashed at each of their disk calls, with writes kept, lost and torn. A commit is also retried through power cuts.
- Each page is damaged in turn, each write is dropped in turn, and sets of the log's pages and the headers are changed or zeroed. That's always reported or harmless.
- Several stores take random turns on a disk, and are left open through restores.
- Six disks that earlier builds wrote are opened, and the ten-year load's answers are compared with the first release's.
- The scripts in test/ count the pages that questions read at full size, and make the largest commits.

To work on the package, start with whenknown.stet, which has the public calls and their claims. Each file in store/ and engine/ begins by saying how its part works, and engine/format.stet describes the disk's formats.
