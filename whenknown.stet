// A store of license counts that tells what was true on a date, and what the records claimed about
// that date at any earlier moment.
//
// This file has the public calls and their claims, and its parts in store/ carry them out.

pub module

part store/searches, store/terms, store/writes

import time { Date }
import ./drive { Drive, DriveError, PageNumber }
import ./engine/cache { PageCache }
import ./engine/commit_log { CommitLog }
import ./engine/compare
import ./engine/facts
import ./engine/first_log { FirstLog }
import ./engine/format { Format }
import ./engine/header { Copies, Header }
import ./engine/layout
import ./engine/log { Entry, Log }
import ./engine/migration
import ./engine/pending { Pending }
import ./engine/reasons as reason_trees { Reason, most_reason_bytes }
import ./engine/record { Record }
import ./engine/replay { Replay }
import ./engine/rewrite { Fanout, Rewriter }
import ./engine/rows { Day, Micros, Row }
import ./engine/search { Scope, Window }
import ./engine/shelves
import ./engine/space { Space }
import ./engine/steps
import ./engine/told { last_naming }

pub type Period = facts.Period
pub type Correction = facts.Correction
pub type Fact = facts.Fact
pub type Version = facts.Version
pub type Difference = facts.Difference
pub type Step = facts.Step
pub type Damaged = layout.Damaged

// A call that's refused changes nothing.
pub type Refusal =
  | no_store
  | store_exists
  | not_later
  | not_sealed
  | too_large
  | must_reopen
  | too_far_ahead
  | out_of_order
  | reason_too_long
  | reason_empty
  | no_such_step

Refusal is Shown {
  fn text(self) -> Text {
    match self {
      :no_store => "the disk has no store on it"
      :store_exists => "the disk already has a store on it"
      :not_later => "a commit's moment has to be later than the one before"
      :not_sealed => "no commit or seal has reached that moment yet, so its answer could change"
      :too_large => "the commit is larger than the log, whose size is set by log_pages"
      :must_reopen => "a write failed, or the disk has changed, so open the store again"
      :too_far_ahead => "the moment is over 365 days after the last, and is_leap_meant isn't set"
      :out_of_order => "the earlier moment is after the later one"
      :reason_too_long => "a reason is longer than {most_reason_bytes} bytes"
      :reason_empty => "a reason can't be reworded to an empty text"
      :no_such_step => "no commit at that moment has a step for that license in that period"
    }
  }
}

// A page's number has 32 bits, and the log can have up to half of them.
pub type LogPages = Int where 1 <= it <= 1 << 31
pub type CachePages = cache.CachePages

const default_log_pages = 4096
const default_cache_pages = 4096

// Earlier than any Moment.
const before_any_commit: Micros = Int.min_value()

// An open store. Make all of its calls with the same Drive. If other stores are open on that, their
// calls have to take turns, and once one has written the rest can't until they're opened again.
// Their questions are answered as of their own last commit, or refused with `:must_reopen`.
pub unique type Store {
  saved: Header,  // This points to the last migration's trees, and counts the commits since.
  log: Log,
  pending: Pending,
  cache: PageCache,
  space: Space,
  fanout: Fanout = Fanout {},
  sealed: Micros,             // The moment of the last commit.
  is_in_doubt: Bool = false,  // A write failed, and only reading the disk can tell what it saved.
}
  claim every pub method { @sealed >= old @sealed }
  // It never goes back to a format that an earlier build would open.
  claim every pub method { Int(@saved.format) >= Int(old @saved.format) }
  // A call that's refused writes nothing.
  claim every pub method {
    if fails Refusal(_) { Drive.write never called }
  }
  // A write that succeeds has flushed all that it wrote.
  claim every pub method except [fact, report, trail, differences, explanation] {
    if succeeds {
      after Drive.write(_, _) returned _ { Drive.flush returned _ }
    }
  }
  // Nothing takes effect until it's in the log.
  claim every pub method {
    before Store.apply(_, _) { Store.append returned _ }
  }
  // It never writes over what another store has done.
  claim every pub method {
    before Drive.write(_, _) { has_read_nothing_after(old @saved) }
  }
  // After a write that may or may not have been saved, every other is refused.
  claim every pub method {
    if has_failed_to_save() { @is_in_doubt }
  }
  claim every pub method {
    if old @is_in_doubt { @is_in_doubt }
  }

// Makes an empty store. A commit can have up to 162 corrections for each page of the log, though a
// page usually holds over a thousand. The store migrates whenever the log is full.
pub fn Store.create(
  log_pages: LogPages = default_log_pages,
  cache_pages: CachePages = default_cache_pages,
) -> Store fails Refusal | DriveError | Damaged uses Drive {
  // Nothing is decided from a page that a power cut could still change.
  claim before Drive.read(_, _) { Drive.flush returned _ }
  claim if fails Refusal(_) { Drive.write never called }
  claim before Drive.write(_, _) { header.recover returned none }

  if header.recover(log_pages) is not none { fail Refusal.store_exists }

  // This reserves the log's room.
  for index in 0..log_pages {
    Drive.write(u32(layout.first_log_page + index), layout.blank_page())
  }

  Drive.flush()

  saved = Header { generation: 1, log_pages: u32(log_pages), sealed_through: before_any_commit }
  header.save(saved)
  Store.from_header(saved, cache_pages)
}

// Opens the store on the disk, and recovers from a crash if there was one.
pub fn Store.open(cache_pages: CachePages = default_cache_pages) -> Store
    fails Refusal | DriveError | Damaged uses Drive {
  claim before Drive.read(_, _) { Drive.flush returned _ }

  copies = header.recover(default_log_pages) else fail Refusal.no_store
  var store = Store.from_header(copies.trusted.without_log(), cache_pages)
  recovered = Log.recover(copies.trusted, found => store.apply(found.record(store.pending.roster)))
  store.log = recovered

  // A commit that was never acknowledged may be whole, and is about to be shown as saved.
  copies.mend(store.saved)
  store
}

fn Store.from_header(saved: Header, cache_pages: CachePages) -> Store fails DriveError | Damaged {
  var cache = PageCache.new(cache_pages)

  // The rows' index pages come last, so they're the ones that stay in a small cache.
  in_use = shelves.list_pages(edit cache, saved.reasons)
    + shelves.list_pages(edit cache, saved.current)
    + shelves.list_pages(edit cache, saved.history)
    + shelves.list_pages(edit cache, saved.outlasting)
  Store {
    saved,
    log: Log(saved),
    pending: Pending(),
    cache,
    space: Space.new(layout.first_log_page + Int(saved.log_pages), in_use),
    sealed: saved.sealed_through,
  }
}

// The moment of the last commit, seal or rewording. What was known up to then can never change.
pub fn Store.sealed_through(self) -> Moment? { Moment.checked_from_micros(@sealed) }

// Records that the corrections became known at a moment, which has to be later than that of the
// last commit. They're saved together or not at all, and are durable once this returns. Where two
// of them overlap, the later one in the list wins.
//
// To say why, give one reason for each correction, in the same order. Each has up to 300 bytes, and
// an empty one is no reason. Toward the commit's size, a reason counts as one more correction for
// each 20 bytes or part of that.
//
// A moment more than 365 days after the last commit's is refused, unless `is_leap_meant` is set.
//
// If the disk fails, the commit may still have been saved. To find out, open the store again, and
// see whether `sealed_through` has reached its moment.
pub fn Store.commit(
  edit self,
  at: Moment,
  corrections: [Correction],
  is_leap_meant: Bool = false,
  reasons: [Text] = [],
) fails Refusal | DriveError | Damaged uses Drive {
  require reasons.is_empty() or reasons.size == corrections.size

  claim if succeeds { Store.append returned _ }
  claim if succeeds { has_moved_on(at, is_leap_meant, old @sealed, @sealed) }
  claim if fails { @sealed == old @sealed }

  // It's refused for just these reasons.
  spec is_wrong = is_mistimed(at, is_leap_meant, old @sealed)
    or reasons.any(reason => reason.size > 300)
    or corrections.size + reasons.sum(reason => reason.size.ceil_div(20))
      > 162 * Int(old @saved.log_pages)
  claim (fails Refusal(_))
    == (must_reopen(old self) or (is_wrong and Store.check_header returned _))

  // No reason reaches the log while the header is one that an earlier build would open.
  claim before Store.append(_, entry) {
    if entry.record.kind() != :plain_commit { has_shut_out_builds(old @saved, is_rewording: false) }
  }

  copies = @admit(at, is_leap_meant, commit_refusal(@saved.log_pages, corrections.size, reasons))
  @write(
    copies,
    store => store.log.entry_for(store.pending.roster, at.micros(), corrections, reasons),
  )
}

// Commits one correction.
pub fn Store.correct(
  edit self,
  at: Moment,
  license: u64,
  period: Period,
  count: u64?,
  is_leap_meant: Bool = false,
  reason: Str = "",
) fails Refusal | DriveError | Damaged uses Drive {
  @commit(at, [Correction { license, period, count }], is_leap_meant, [reason])
}

// Records that nothing more became known up to a moment, so that questions can be asked about it.
pub fn Store.seal(edit self, through: Moment, is_leap_meant: Bool = false)
    fails Refusal | DriveError | Damaged uses Drive {
  if through.micros() > @sealed { @commit(through, [], is_leap_meant) } else { _ = @check_header() }
}

// Gives a new reason to the days of a period on which an earlier commit has a step for a license.
// It has 1 to 300 bytes. It's refused with `:no_such_step` if there's no such day.
//
// It's saved as a commit is, and is known from its own moment, `at`. So an explanation that ends
// before that moment keeps the old text.
pub fn Store.reword(
  edit self,
  at: Moment,
  license: u64,
  commit: Moment,
  period: Period,
  reason: Str,
  is_leap_meant: Bool = false,
) fails Refusal | DriveError | Damaged uses Drive {
  claim if succeeds { Store.append returned _ }
  claim if succeeds { has_moved_on(at, is_leap_meant, old @sealed, @sealed) }
  claim if fails { @sealed == old @sealed }

  // It's refused for just these reasons.
  spec is_wrong = is_mistimed(at, is_leap_meant, old @sealed) or not (1 <= reason.size <= 300)
  claim (fails Refusal(_))
    == (must_reopen(old self)
      or (is_wrong and Store.check_header returned _)
      or any Store.steps_between returned found { found.is_empty() })
  claim before Drive.write(_, _) { Store.steps_between returned _ }

  // It logs no correction, and so can't change a count.
  claim before Store.append(_, entry) { entry.has_no_correction() }

  // It doesn't reach the log while the header is one that an earlier build would open.
  claim before Store.append(_, _) { has_shut_out_builds(old @saved, is_rewording: true) }

  copies = @admit(at, is_leap_meant, rewording_refusal(reason))
  (days, rewords) = (facts.days_of(period), commit.micros())
  if @steps_between(license, days, rewords - 1, rewords).is_empty() { fail Refusal.no_such_step }
  rewording = Reason {
    license,
    at: at.micros(),
    first_day: days.0,
    last_day: days.1,
    text: reason,
    rewords,
  }

  @write(copies, _ => Entry.of_rewording(rewording))
}

// Moves the superseded rows to history pages, the new rows to current pages and the reasons to
// their own, and empties the log. It changes no answer, whether it succeeds, fails or is cut short
// by a crash.
pub fn Store.migrate(edit self) fails Refusal | DriveError | Damaged uses Drive {
  claim (fails Refusal(_)) == must_reopen(old self)

  copies = @check_header()
  if not @pending.had_begun(@sealed) { return }
  @mend_header(copies)
  @run_migration()
}

// Returns what the records said at a moment about a license on a date, or none if they said
// nothing. With no moment, it returns what they say now.
pub fn Store.fact(edit self, license: u64, date: Date, known_at: Moment? = none) -> Fact?
    fails Refusal | DriveError | Damaged uses Drive {
  claim (fails Refusal(_)) == (is_unsealed(known_at, old @sealed) or has_read_another(old @saved))
  claim if fails Damaged(_) { has_read_own(old @saved) }

  // If the log has corrections of that date by that moment, the last of them gives the count.
  spec moment = known_at?.micros() else old @sealed
  claim if @saved.sealed_through <= moment <= @sealed
      and last_naming(@pending.known_by(license, moment), facts.day_of(date)) is some(last) {
    succeeds and result?.count == last.count
  }

  (day, asked) = (facts.day_of(date), @sealed_moment(known_at))
  @search((edit store) => store.find(license, day, asked)).map(facts.fact_of)
}

// Returns what the records said at a moment about every license during a period, in order of
// license and date. With no moment, it returns what they say now. A fact keeps its whole period,
// which may reach outside the one that was asked about.
pub fn Store.report(edit self, period: Period, known_at: Moment? = none) -> List<Fact>
    fails Refusal | DriveError | Damaged uses Drive {
  claim (fails Refusal(_)) == (is_unsealed(known_at, old @sealed) or has_read_another(old @saved))
  claim if fails Damaged(_) { has_read_own(old @saved) }

  // The log is only asked about this moment, so no later correction gets into the report.
  claim before Pending.report(known_at: asked) { asked == (known_at?.micros() else old @sealed) }

  moment = @sealed_moment(known_at)
  days = facts.days_of(period)
  stored = @search((edit store) => store.stored_rows(days, moment))
  if not @pending.had_begun(moment) { return stored.map(facts.fact_of) }
  @pending.report(days, moment, stored)
}

// Returns all that was ever believed about a license during a period, oldest first.
pub fn Store.trail(edit self, license: u64, period: Period = Period.always()) -> List<Version>
    fails Refusal | DriveError | Damaged uses Drive {
  claim (fails Refusal(_)) == has_read_another(old @saved)
  claim if fails Damaged(_) { has_read_own(old @saved) }

  scope = Scope.ever(license, facts.days_of(period))
  @search((edit store) => store.believed_rows(scope)).map(facts.version_of)
}

// Returns the days of a period whose counts at the later moment aren't what they were at the
// earlier one, in order of license and date. Neighboring days with the same two counts are one
// entry. With no earlier moment it starts before the first commit, and with no later one it ends at
// the present.
pub fn Store.differences(
  edit self,
  period: Period,
  earlier: Moment? = none,
  later: Moment? = none,
) -> List<Difference> fails Refusal | DriveError | Damaged uses Drive {
  claim (fails Refusal(_))
    == (are_refused(earlier, later, old @sealed) or has_read_another(old @saved))
  claim if fails Damaged(_) { has_read_own(old @saved) }

  (start, end) = @sealed_moments(earlier, later)
  if start == end { return [] }
  before: List<Row> = if earlier is none { [] } else { @report(period, earlier).map(facts.row_of) }
  after = @report(period, later).map(facts.row_of)

  var found = List<Difference>()
  compare.each_difference(before, after, facts.days_of(period), (license, stretch) => {
    found.push(facts.difference_of(license, stretch))
  })

  found
}

// Returns the steps that a license's counts took during a period, in the commits after the earlier
// moment and up to the later one. They're in order of moment and date. A correction that changed no
// count only makes a step if it has a reason. The reasons are as they had been worded by the later
// moment. The moments can be left out, as for `differences`.
pub fn Store.explanation(
  edit self,
  license: u64,
  period: Period,
  earlier: Moment? = none,
  later: Moment? = none,
) -> List<Step> fails Refusal | DriveError | Damaged uses Drive {
  claim (fails Refusal(_))
    == (are_refused(earlier, later, old @sealed) or has_read_another(old @saved))
  claim if fails Damaged(_) { has_read_own(old @saved) }

  (start, end) = @sealed_moments(earlier, later)
  if start == end { return [] }
  @search((edit store) => store.steps_between(license, facts.days_of(period), start, end))
}
