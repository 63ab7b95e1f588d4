# Reviews
The three bugs below and gap 8 have since been fixed. The owner has decided that gaps 1 to 7 stay as built.

## 2027-01-07, after "Fix a mistyped reason"
One bug was found. It takes a backup that's restored while a store is open.

### What was tried
- About 2,700 random histories, against a model written for this review. They mixed commits, rewordings, migrations and power cuts, also during `open`. They had logs of 1 to 300 pages, caches down to one page, up to 7,000 licenses, the extreme ids, counts, dates and moments, and odd texts. Every fact, report, trail, difference, step and `:no_such_step` agreed.
- A disk of a million rows from the first release, which was then given 9,557 rewordings and migrated. Its trails and steps agreed with a new store's throughout.
- Giving every old step a reason. 400,000 steps of 10,000 licenses take 3 s. One license's 20,000 steps take 27 s, or 2 s after `migrate()`, which is the cost that README.md describes.
- README.md's example, added to a new project, and the gaps that README.md and NOTES.md name.

### Bug: after a restore, a store that was left open silently replaces another's commit
**Input.** Dates are in 2026, and the spring is 03-01 through 05-31.
1. Store A is made by `Store.create()`. License 4711 gets 500 from 01-01 on, on 01-05, and 450 for the spring, on 09-14. Every page of the disk is backed up.
2. On 09-15, A gives license 1 the count 111 for the spring.
3. The backup's pages are written back to the same disk, and flushed. A stays open.
4. Store B is opened. On 09-16 it gives license 2 the count 222 for the spring. That's acknowledged, and B's `fact` gives 222.
5. On 09-17, A gives license 3 the count 333 for the spring. Then the store is opened again.

**The right answer.** Step 5 is refused with `:must_reopen`, and license 2 keeps its 222. Rule 8 says that once another store has committed, one that hasn't seen this writes nothing. README.md says so too, and the calls took turns on the disk that both stores were opened on.

**What it did.** Step 5 was acknowledged, and the disk opened with no error. License 2 has no fact and no trail, though 09-16 was sealed. License 1 has its 111 again, which the restore had taken away. So rules 2, 4 and 13 are broken too.

If step 2 is a commit of 3,000 corrections, step 5 is also acknowledged, and `open` then fails with "page 5 is damaged". If B makes no commit in step 4, or two, A is rightly refused.

### Gaps for the owner to decide
README.md or NOTES.md names each of these, and each was seen.
1. **`create` can overwrite a store or other data.** A store with `log_pages: 8192` was migrated, and its first 1 MiB was zeroed. `open` said `:no_store`, and `create()` succeeded, though all the rows were still there. It also succeeds if someone else's data is only on page 0, or only from page 4,114 on. Rule 9 states no such limit.
2. **One damaged leaf ends all writing, even a leaf of reasons.** With a log of 4 pages and the reasons' leaf damaged, 262 more commits with reasons were saved. Then commits and seals failed for good, though every count was intact. There's no call to repair or salvage a store.
3. **A failed commit and one damaged header page keep the store from opening.** The disk failed at a commit's first write, and page 1 was then damaged. `open` reported page 4, which is in the log, though every acknowledged commit was whole.
4. **An explanation between two filings keeps a mistyped reason.** After the ticket's case 1, one that ends on 09-30 still says "Amendment 3", with no sign that it has been reworded. This is the open question in NOTES.md.
5. **No call lists the rewordings.** An auditor can't see that a text was changed, or when, except by comparing explanations that end at different moments. README.md's advice to look in the trail, after a disk failure with another store about, doesn't work for a rewording.
6. **A mistyped year can still shut the store.** A first commit in 2062 is accepted, and so is a rewording on 2027-09-14 after a commit on 2026-09-14. Every commit with the right date is then refused until that day.
7. **A store that's behind gives old answers about the present, with no warning.** It gave 450 and "Amendment 3" after another store had saved 400 and "Amendment 8".

### What the claims permit
These slips were made together in a scratch copy, and all 211 claims were still proved. The committed code has none of them. README.md now says that these jobs are only tested.
- A report skips the log when it's asked about the very moment of the log's first commit.
- A commit whose only reason is very short is taken to have none, so the header's format doesn't change.
- A store forgets the format that it has just saved, and writes the old one with its next header.
- A store's count of its commits never goes up.
- Recovery counts the log's last commit without reading it back.
- Reading the header ignores the first copy whenever the second is trusted.

## 2027-01-07, a second look at the same code
Two bugs were found, both against rule 7. The reports read far more pages than the rule allows, on records whose shape test/pages.stet doesn't have. No wrong answer or lost commit was found. The bug above isn't fixed yet, and is worse than either.

### What was tried
- Counting reports' pages on other shapes of records: periods that end, and corrections that reach back more than 13 months.
- 5,000 random histories of three stores on one disk, compared with a store on a sound disk. Single reads, writes and flushes failed, and a failed write was kept, lost or torn in pieces of 16 bytes. The disk filled up and was given more room, and the stores stayed open through power cuts. No acknowledged commit was lost, none came back, and no store that was behind saved one.
- 400 histories in which this build and five earlier ones took turns on a disk, with power cuts. The trails always agreed, and an earlier build either worked or reported page 0.
- A changed byte, a page copied over another, and a disk cut short, at each of the first 30 pages of 300 stores. Unless the whole disk was gone, that was harmless or reported. One damaged page was always named rightly, though a disk that was cut short sometimes had a sound page named.
- The speed of 600,000 ids that share their low bits, a million seals, a question after each of 300,000 commits, and one license with 400,000 corrections in no order of date. None took more than a few seconds.

### Bug 1: a report on today reads two years of rows, if the counts have end dates
**Input.** With the default log and cache, commit once a day from 2024-01-01 through 2025-11-30. Each commit gives each of 50,000 licenses a count for `Period.on(that day)`: the license's id plus the day's number, modulo 1,000. Nothing is ever corrected. Migrate, open the store again, and ask for `report(Period.on(2025-11-30))`, with no moment.

**The right answer.** 50,000 facts, from few pages. SPEC.md and rule 7 say that questions about the present read few pages, and README.md only warns about a report on a past moment. If the same counts are given with `Period.starting(that day)`, the report reads 51 pages.

**What it did.** It read 33,759 pages, of the 33,808 that the trees have. That's a third of a second at 10 µs a page. With 5,000 licenses and a count for each calendar month, it read 120 of 123.

### Bug 2: a few corrections of an old period make a past report read every later era's history
**Input.** The spring is 2018-03-01 through 2018-05-31.
1. On the first of each month from 2018 through 2026, one commit gives licenses 0 to 4,999 a new count from that day on: 100 in the first month, 101 in the next, and so on.
2. Each January from 2020 on, that commit also gives 200 of them the count 50 for the spring. They're those whose id equals the year, modulo 25. That's 1,400 corrections beside the other 540,000.
3. Migrate, open the store again, and ask for the spring's report as it was known on 2018-06-30.

**The right answer.** 15,000 facts, from about the 234 pages that it reads without step 2, and a few more for the 4,200 rows that step 2 closed. Rule 7 says that a past report skips the other eras' history. README.md says that it reads its own era, and the next only if it's near the end of one, and this moment is 17 months from the end. Contracts that are corrected backward are what SPEC.md is about.

**What it did.** It read 880 pages. They include 617 of the 635 pages of the four later eras' history, none of which it reads without step 2. The ten-year load of test/pages.stet shows it too, if 3 corrections in 100 start on any earlier day: a quarter's report as of day 911 then reads 898 pages, up from 455.

### A gap for the owner to decide
README.md names this, and it was seen. The seven above still stand.

8. **A store that's behind calls a sound disk damaged.** Store A commits and migrates, and B is opened. A then commits and migrates twice more. B's `fact` fails with "page 4098 is damaged", and works once B is opened again. Nothing tells that error from real damage, so someone could restore a backup for no reason, and lose the commits since.
