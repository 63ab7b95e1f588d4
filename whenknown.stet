// A store of license counts that tells what was true on a date, and what the records claimed about
// that date at any earlier moment.

pub module

import time { Date }
import ./drive { Drive, DriveError }
import ./engine/commit_log { CommitLog }
import ./engine/facts
import ./engine/header { Header }
import ./engine/layout
import ./engine/rows { Change, Micros }
import ./engine/timeline { Timeline }

pub type Period = facts.Period
pub type Correction = facts.Correction
pub type Fact = facts.Fact
pub type Damaged = layout.Damaged

// A call that's refused changes nothing.
pub type Refusal = no_store | store_exists | not_later | not_sealed | too_large | must_reopen

Refusal is Shown {
  fn text(self) -> Text {
    match self {
      :no_store => "the disk has no store on it"
      :store_exists => "the disk already has a store on it"
      :not_later => "a commit's moment has to be later than the one before"
      :not_sealed => "no commit or seal has reached that moment yet, so its answer could change"
      :too_large => "the commit is larger than the log, whose size is set by log_pages"
      :must_reopen => "an earlier write may or may not have been saved, so open the store again"
    }
  }
}

// A page's number has 32 bits, and the log can have up to half of them.
pub type LogPages = Int where 1 <= it <= 1 << 31

// Earlier than any Moment.
const before_any_commit: Micros = Int.min_value()

// An open store. Make all of its calls with the same Drive, and open only one store on that.
pub unique type Store {
  log: CommitLog,
  timelines: Map<u64, Timeline> = Map(),
  sealed: Micros,             // The moment of the last commit.
  is_in_doubt: Bool = false,  // A write failed, and only reading the disk can tell what it saved.
}

// Makes an empty store. Each commit takes a page of the log for every 162 corrections.
pub fn Store.create(log_pages: LogPages = 4096) -> Store fails Refusal | DriveError | Damaged
    uses drive.Drive {
  if header.recover() is not none { fail Refusal.store_exists }

  // This reserves the log's room, and clears whatever an earlier use of the disk left there.
  for index in 0..log_pages {
    Drive.write(u32(layout.first_log_page + index), layout.blank_page())
  }

  Drive.flush()

  saved = Header { generation: 1, log_pages: u32(log_pages), sealed_through: before_any_commit }
  header.save(saved)
  Store.from_header(saved)
}

// Opens the store on the disk, and recovers from a crash if there was one.
pub fn Store.open() -> Store fails Refusal | DriveError | Damaged uses drive.Drive {
  // A program that died may have left writes that can be read but aren't durable. An answer that
  // came from those could be taken back by a power cut.
  Drive.flush()

  var store = Store.from_header(header.recover() else fail Refusal.no_store)
  while store.log.read_next() is some(commit) { store.apply(commit.at, commit.changes) }
  store
}

fn Store.from_header(saved: Header) -> Store {
  Store { log: CommitLog.new(saved.generation, saved.log_pages), sealed: saved.sealed_through }
}

// The moment of the last commit or seal. What was known up to then can never change.
pub fn Store.sealed_through(self) -> Moment? { Moment.checked_from_micros(@sealed) }

// Records that the corrections became known at a moment, which has to be later than that of the
// last commit. They're saved together or not at all, and are durable once this returns. Where two
// of them overlap, the later one in the list wins.
//
// If the disk fails, the commit may still have been saved. To find out, open the store again, and
// see whether `sealed_through` has reached its moment.
pub fn Store.commit(edit self, at: Moment, corrections: [Correction]) fails Refusal | DriveError
    uses drive.Drive {
  if @is_in_doubt { fail Refusal.must_reopen }
  if at.micros() <= @sealed { fail Refusal.not_later }
  if not @log.has_room(corrections.size) { fail Refusal.too_large }

  changes = corrections.map(facts.change_of)
  @is_in_doubt = true
  @log.append(at.micros(), changes)
  @is_in_doubt = false
  @apply(at.micros(), changes)
}

// Commits one correction.
pub fn Store.correct(edit self, at: Moment, license: u64, period: Period, count: u64?)
    fails Refusal | DriveError uses drive.Drive {
  @commit(at, [Correction { license, period, count }])
}

// Records that nothing more became known up to a moment, so that questions can be asked about it.
pub fn Store.seal(edit self, through: Moment) fails Refusal | DriveError uses drive.Drive {
  if through.micros() > @sealed { @commit(through, []) }
}

fn Store.apply(edit self, at: Micros, changes: [Change]) {
  for change in changes {
    @timelines.get_or_insert(change.license, Timeline()).correct(change, at)
  }

  @sealed = at
}

// Returns what the records said at a moment about a license on a date, or none if they said
// nothing. With no moment, it returns what they say now.
pub fn Store.fact(edit self, license: u64, date: Date, known_at: Moment? = none) -> Fact?
    fails Refusal {
  moment = @sealed_moment(known_at)
  facts.fact_of(try (try @timelines.get(license)).find(facts.day_of(date), moment))
}

fn Store.sealed_moment(self, known_at: Moment?) -> Micros fails Refusal {
  moment = known_at else return @sealed
  if moment.micros() > @sealed { fail :not_sealed }
  moment.micros()
}
