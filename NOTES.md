# Notes

## Open questions about the spec
None.

## Rules that must always hold
1. For one license, date and moment of knowledge, there is at most one answer.
2. An answer about sealed moments never changes, reasons included, whatever is committed, reworded or migrated afterwards.
3. A correction changes the dates that it names, and no other date or license.
4. A commit with its reasons, or a rewording, happens completely or not at all. Once it's acknowledged, it survives crashes and migrations, and a reason is returned exactly as given until it's reworded. One that's found not to be saved never comes back.
5. A migration neither drops nor doubles a row, a reason or a rewording, even if it crashes.
6. A damaged page is reported, and never turned into an answer. Once a commit, seal or rewording has been acknowledged, or a reopened store has shown it as saved, damage to any one page, or to any number of the log's pages, is harmless or reported. That goes for reasons as it does for counts. A crash alone never keeps a store from opening.
7. Questions read few pages.
   - Those about the present do. A report as it's known now, on the day of the last commit or a later one, reads no more pages as periods end.
   - A past report skips the other eras' history, where an era is two years. Corrections of an old period only add pages in proportion to the rows that they close.
   - Reasons add no pages to what facts, reports and trails read of the trees. Differences read no more pages than the two reports would. An explanation reads few pages, and doesn't go through every license's reasons.
8. If the disk's commits, rewordings and migrations aren't the ones that a store knows, because another store has written or a backup was restored, that store is behind. It writes nothing until it's opened again, so it never undoes a commit that was acknowledged. Its questions get their answers as of its own last commit, or tell the caller to open it again. It never calls a sound disk damaged.
9. A disk whose headers are blank, and that otherwise still holds a store's commits or rows or someone else's data in the log's pages or the 16 after them, is reported as damaged by `open` and `create`, and isn't written to. `create` goes by its `log_pages`, and `open` by the default. Data that's only on page 0, or further on, isn't noticed. A blank disk, or one whose creation was cut short, is empty.
10. A commit, seal or rewording more than 365 days after the last one is refused, unless that call says that the leap is meant. The limit doesn't apply to a store's first, or to what's already on a disk that's opened.
11. A refused call changes nothing.
12. Nothing is unexplained. For any license and day in the period, its steps lead without a gap from its count at the earlier moment to its count at the later one. It's in the differences, once, just if those two counts differ.
13. An earlier build may refuse a disk that this one has written, but never misreads or harms it, and never loses a reason or a rewording.
14. A rewording changes no count, and no reason but those of the license, commit and days that it names. It makes no step, and takes none away.

## Other rules
Rows and history
- A correction is known from its own moment on, so a question about that very moment sees it.
- A correction that repeats what's already believed is still recorded, and neighboring rows with the same count aren't joined.
- When a row is split, the parts that are left over count as known since the correction. The original stays in the trail.
- A correction that's overruled within its own commit was never believed, and isn't in the trail.
- History is never deleted.
- A rewording to the text that a step already has is still saved.

Refusals
- A write with several things wrong is refused for the first of these: the store is behind or a write of its own has failed, the moment isn't later, a reason is too long or a rewording's is empty, the commit is too large, the moment is too far ahead, and a rewording has no such step.
- A reason that's too long refuses its commit even if its correction is overruled.
- A seal and a rewording have no steps, so a rewording that names the moment of one has no such step.
- If a question's moment is unsealed and its two moments are out of order too, it's refused as unsealed. So is an earlier moment that's after the present, with no later one.

The log and the disk
- The log also counts as full at 2,048 corrections or 162 licenses for each of its pages, which limits the memory that it takes. Reasons and rewordings take room in it, so they may bring migrations sooner.
- When the disk is too full for a migration, questions are still answered, and commits fail once the log is full too.
- A first reason changes the disk's format for good, even if its commit then fails, and so do a first rewording and any migration. On a disk from the first release, that call migrates first.

Failures and damage
- After a failed write to the log or the header, questions are answered as of the last acknowledged commit. Until the store is opened again, even a seal or a migration with nothing to write is refused.
- A commit that fails partway also stops the other stores, since it may have been saved.
- A commit reads only the header unless it has to migrate, so it doesn't report a damaged leaf. If the header's second copy is damaged or old, it reads the log too.
- A rewording reads the pages that an explanation of its commit would, so it can report a damaged leaf. It then writes nothing.
- A question reads the header only once a page has failed its checksum. If the store's own failed write changed the header, even real damage is only reported after it's opened again.
- A commit or migration first mends a copy of the header that's damaged. If both are, it reports that and writes nothing.
- Opening a store writes to the disk if it finds a torn page in the log, or a copy of the header that's damaged or doesn't count just the log's commits or lacks their digest. So the first opening of a disk from an earlier build may write.
- If a crash cuts a commit short, and the header's second copy is damaged before the store is next opened, that may be reported as damage to the log.
