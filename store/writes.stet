// How a write gets to the disk.
//
// A commit or a rewording is first admitted, which only reads, and then written. A seal is a commit
// of nothing.

part of whenknown

// Moments only move forward, so a mistyped year would shut out every commit until then.
const longest_step = 365 * 24h

// Refuses a commit or a rewording for the first thing that's wrong with it, or else returns the
// header's copies. `own_refusal` is what's wrong with its contents, if anything is.
fn Store.admit(self, at: Moment, is_leap_meant: Bool, own_refusal: Refusal?) -> Copies
    fails Refusal | DriveError | Damaged {
  copies = @check_header()
  if at.micros() <= @sealed { fail Refusal.not_later }
  if own_refusal is some(refusal) { fail refusal }
  if not is_leap_meant and @is_leap(at) { fail Refusal.too_far_ahead }
  copies
}

fn commit_refusal(log_pages: Size, corrections: Size, reasons: [Text]) -> Refusal? {
  if reasons.any(reason => reason.size > most_reason_bytes) { return :reason_too_long }
  if log.could_hold(log_pages, corrections, reasons) { none } else { :too_large }
}

fn rewording_refusal(reason: Str) -> Refusal? {
  if reason.is_empty() { return :reason_empty }
  if reason.size > most_reason_bytes { :reason_too_long } else { none }
}

fn Store.is_leap(self, at: Moment) -> Bool {
  @sealed != before_any_commit and at.micros() - longest_step.micros() > @sealed
}

// A store that's behind would take the pages that another one has filled for free ones. This comes
// before any other test, since such a store may be wrong about the last commit's moment too.
fn Store.check_header(self) -> Copies fails Refusal | DriveError | Damaged {
  if @is_in_doubt { fail Refusal.must_reopen }
  copies = header.read() else fail Damaged { page: 0 }
  if copies.latest() != @saved { fail Refusal.must_reopen }

  // A restore may have undone this store's last commit, and left a failed try at the same one.
  if not copies.is_confirmed() and not @log.is_on_disk() { fail Refusal.must_reopen }
  copies
}

// Saves a commit or a rewording that has been admitted, and migrates first if the log is full.
fn Store.write(edit self, copies: Copies, entry_for: fn(Store) -> Entry)
    fails DriveError | Damaged {
  claim if has_failed_to_save() { @is_in_doubt }

  @mend_header(copies)

  // A migration empties the roster that an entry refers to, so it has to be made again.
  var entry = entry_for(self)
  if not @has_room(entry) {
    @run_migration()
    entry = entry_for(self)
  }

  // An earlier build would open the disk by either copy of the header, and its next migration would
  // lose the reasons. So both copies change before the first reason or rewording is written.
  format = @saved.format.holding(entry.record)
  if format != @saved.format { @save_header(Header { ..@saved, format }) }
  @risk((edit store) => store.append(entry))
  @apply(entry.into_record())
}

fn Store.has_room(self, entry: Entry) -> Bool {
  @log.has_room(entry, @fanout.log_bytes) and @pending.has_room(entry.record, @saved.log_pages)
}

// Makes a write to the header or the log. If that fails, only reading the disk can tell what it
// saved, so the store stays in doubt and refuses every later write.
inline fn Store.risk(edit self, write: fn(edit Store) fails DriveError) fails DriveError {
  @is_in_doubt = true
  write(edit self)
  @is_in_doubt = false
}

// If one copy has been damaged, a crash mustn't get the chance to tear the other.
fn Store.mend_header(edit self, copies: Copies) fails DriveError {
  @risk((edit store) => copies.mend(store.saved))
}

fn Store.save_header(edit self, next: Header) fails DriveError {
  @risk((edit _) => header.save(next))
  @saved = next
}

fn Store.append(edit self, entry: Entry) fails DriveError {
  claim if succeeds {
    Drive.write returned _ and after Drive.write(_, _) returned _ { Drive.flush returned _ }
  }

  // The trusted header counts each commit that's acknowledged, and none that could be torn.
  claim if succeeds {
    any header.confirm(written) returned _ { written.commits == old @saved.commits + 1 }
  }

  // Its digest takes in the whole record, and the digest of all before it.
  claim before header.confirm(written) { written == (old @saved).after(entry.record.bytes()) }

  claim before header.confirm(_) {
    (CommitLog.append returned _ or FirstLog.append returned _)
      and after Drive.write(_, _) returned _ { Drive.flush returned _ }
  }

  next = @saved.after(entry.record.bytes())
  header.announce(next)
  @log.append(entry, @fanout.log_bytes)
  header.confirm(next)
}

fn Store.apply(edit self, take record: Record) {
  @sealed = record.at
  @saved = @saved.after(record.bytes())

  // The store may have been opened by an old copy of the header, which is about to be mended.
  @saved.format = @saved.format.holding(record)
  @pending.add(record)
}

// Moves all that the log has into the trees, and starts a new log.
fn Store.run_migration(edit self) fails DriveError | Damaged {
  claim before header.save(_) { Drive.flush returned _ }
  claim after Drive.flush returned _ { Rewriter.update never called }

  (next, space) =
    migration.write_trees(@saved, @sealed, edit @pending, edit @cache, @space, @fanout)
  Drive.flush()

  // One write both switches to the new trees and retires the log that they've taken in.
  @save_header(next)
  @log = Log(next)
  @pending = Pending()
  @space = space
}
