# Notes

## Open questions about the spec
- **Who says what time it is?** The caller gives each commit its moment, so that old records can be imported. The store only checks that moments rise. A moment that's far in the future by mistake therefore shuts out every earlier one for good.
- **What is known at a moment after the last commit?** A later commit could still land before that moment and change the answer. So the store refuses the question, until a commit or a seal has reached that moment.
- **What does a row hold?** The spec only speaks of counts, so a row has a numeric license id and a count.

## Rules that must always hold
1. For one license, date and moment of knowledge, there is at most one answer.
2. A correction never changes what an earlier moment is reported to have known.
3. A correction changes the dates that it names, and no other date or license.
4. A commit happens completely or not at all, and once it's acknowledged it survives a crash.
5. A migration neither drops nor doubles a row, even if it crashes.
6. A damaged page is reported, and never turned into an answer.
7. Questions about the present read few pages, and older questions skip most history.
