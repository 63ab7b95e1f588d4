// What has changed since the last migration. It's kept in memory, and rebuilt from the log.
//
// It holds corrections, which take an eighth of the room of the rows that they make. The rows that
// they overlap are closed and split when a question or a migration needs them. Commits stay packed
// until then too, since it's quicker to sort out many of them at once.
import parallel
import ./bits
import ./changes { Changes, Progress, ask }
import ./facts { Fact }
import ./log
import ./logged_reasons { LoggedReasons }
import ./node
import ./record { Record }
import ./replay { Replay }
import ./roster { Roster, Slot }
import ./rows { Day, Micros, Row }
import ./told { Told, is_row_for, last_naming, row_after, were_made_by }

// With fewer corrections than this, it isn't worth starting on other cores.
const large_backlog = 16_384

// A report gives each core this many licenses at a time.
const report_part = 2048

pub type Pending {
  corrections: Size = 0,
  pub readonly roster: Roster = Roster(),
  pub readonly reasons: LoggedReasons = LoggedReasons(),
  moments: List<Micros> = [],    // Those of the commits.
  made_before: List<Size> = [],  // For each commit, the number of corrections before it.
  backlog: List<Record> = [],    // The last few commits, which aren't in `by_slot` yet.
  by_slot: List<Changes> = [],
  sorted_slots: List<Slot> = [],  // In order of license, once a report has needed that.
}
  claim every j in 0..@moments.size {
    every i in 0..j { @moments[i] < @moments[j] }
  }

// A license's unpacked corrections that had been made by a moment.
pub spec fn Pending.known_by(self, license: u64, known_at: Micros) -> [Told] {
  slot = @roster.slot_of(license) else return []
  own = @by_slot.get(slot) else return []
  told.known_by(own.told, @moments, known_at)
}

pub fn Pending.new() -> Pending { Pending {} }

// Corrections that are all alike pack into a few bits each, so the log's size alone wouldn't limit
// the memory that they take once they're unpacked. The log is full once it has this many for each
// of its pages.
const most_corrections_per_page = 2048

// A license takes more memory than a correction. This is as low as it can be, since each correction
// of the largest commit may name a different one.
const most_licenses_per_page = log.corrections_per_page

pub fn Pending.has_room(self, record: Record, log_pages: Size) -> Bool {
  @corrections + record.size() <= most_corrections_per_page * log_pages
    and @roster.licenses.size + record.new_licenses.size <= most_licenses_per_page * log_pages
    and @moments.size < u32.max_value()  // A correction keeps its commit's number in 32 bits.
}

pub fn Pending.add(edit self, take record: Record) {
  if @moments.last() is some(last) and last >= record.at { panic("a commit is out of order") }
  for license in record.new_licenses { @roster.add(license) }
  @reasons.add(record, @roster)
  @made_before.push(@corrections)
  @corrections += record.size()
  @moments.push(record.at)
  @backlog.push(record)
}

inline fn Pending.catch_up(edit self) {
  if not @backlog.is_empty() { @unpack_backlog() }
}

fn Pending.unpack_backlog(edit self) {
  backlog = @backlog.take()
  first_commit = @moments.size - backlog.size
  slots = @roster.licenses.size
  @by_slot.grow_to(slots, Changes())
  if backlog.sum(record => record.size()) < max(large_backlog, slots) {
    return unpack(backlog, first_commit, 0, edit @by_slot)
  }

  @by_slot.parallel_chunks(max(slots.ceil_div(16), 256), (start, edit part) => {
    var sizes = List.filled(part.size, u32(0))
    for record in backlog {
      record.each_slot(start, start + part.size, (_, slot) => { sizes[slot - start] += 1 })
    }

    for index, edit own in part { own.reserve(sizes[index]) }
    unpack(backlog, first_commit, start, edit part)
  })
}

// Each license keeps the corrections that it had, and gains none from before a commit.
spec fn only_gains(before: [Changes], after: [Changes], commit: Int) -> Bool {
  before.size == after.size and every slot, own in after {
    own.told.starts_with(before[slot].told)
      and every i in before[slot].told.size..own.told.size { own.told[i].commit >= commit }
  }
}

simd fn unpack(records: [Record], first_commit: Size, first_slot: Size, edit part: [Changes]) {
  claim only_gains(old part, part, first_commit)

  for index, record in records {
    invariant only_gains(old part, part, first_commit)

    commit = u32(first_commit + index)
    record.each_change(first_slot, first_slot + part.size, (slot, first_day, last_day, count) => {
      part[slot - first_slot].add(commit, first_day, last_day, count)
    })
  }
}

fn Pending.sort_slots(edit self) {
  if @sorted_slots.size == @roster.licenses.size { return }
  for slot in @sorted_slots.size..@roster.licenses.size { @sorted_slots.push(u32(slot)) }
  @sorted_slots.sort_by_int(slot => bits.unbiased(@roster.licenses[slot]))
}

pub fn Pending.sorted_licenses(edit self) -> List<u64> {
  @sort_slots()
  @sorted_slots.map(slot => @roster.licenses[slot])
}

// Whether any of the commits had been made by a moment.
pub fn Pending.had_begun(self, known_at: Micros) -> Bool {
  @moments.first() is some(first) and first <= known_at
}

inline fn Pending.progress_at(self, known_at: Micros) -> Progress {
  claim were_made_by(@moments, result.commits, known_at) and result.known_at == known_at

  if @moments.last() is some(last) and last <= known_at {
    return Progress { commits: @moments.size, share: 1 << 16, known_at: proof_only(known_at) }
  }

  commits = node.first_where(0, @moments.size, index => @moments[index] > known_at)
  share = ((@made_before.get(commits) else 0) << 16) / max(@corrections, 1)
  Progress { commits, share, known_at: proof_only(known_at) }
}

// Returns the row that was believed about a day at a moment. `stored` gives the one that was
// current at the last migration, and is only called if it's needed.
pub fn Pending.find<E>(
  edit self,
  license: u64,
  day: Day,
  known_at: Micros,
  stored: fn() -> Row? fails E,
) -> Row? fails E {
  // It leaves no commit packed, and otherwise changes nothing that was known.
  claim @backlog.is_empty() and @moments == old @moments and identical(@roster, old @roster)
  claim if (old @backlog).is_empty() {
    @by_slot.size == (old @by_slot).size
      and every slot, own in old @by_slot { @by_slot[slot].told == own.told }
  }

  claim if is_row_for(none, day) and last_naming(@known_by(license, known_at), day) is some(last) {
    succeeds and result?.count == last.count
  }

  claim every before: Row? {
    if succeeds and is_row_for(before, day) and every ask(_) returned row { row == before } {
      result == row_after(@known_by(license, known_at), license, day, @moments, before)
    }
  }

  @catch_up()
  slot = @roster.slot_of(license) else return ask(stored)
  @by_slot[slot].summarize_if_due()
  own = @by_slot[slot]
  progress = @progress_at(known_at)
  own.prefetch(progress, 128)
  own.believed(license, day, progress, @moments, stored)
}

// Returns what was believed about some days at a moment, given the rows that were current at the
// last migration. Both are in order of license and date.
pub fn Pending.report(edit self, days: (Day, Day), known_at: Micros, stored: [Row]) -> List<Fact> {
  claim before Pending.progress_at(known_at: asked) { asked == known_at }

  @catch_up()
  @sort_slots()
  progress = @progress_at(known_at)
  part_count = @sorted_slots.size.ceil_div(report_part)
  if part_count <= 1 { return @report_on(@sorted_slots, days, progress, stored) }

  // Each part also takes the stored rows of the licenses between its own.
  starts = List.filled_by(part_count + 1, part => {
    if part == 0 { return 0 }
    license = @roster.licenses[@sorted_slots.get(part * report_part) else return stored.size]
    stored.partition_point(row => row.license < license)
  })

  parts = parallel.filled_by(part_count, part => {
    slots = @sorted_slots.chunk_up_to(part, report_part)
    @report_on(slots, days, progress, stored[starts[part]..starts[part + 1]])
  })

  joined(parts)
}

// The parts are in several cores' caches, and it's quicker to copy them on all cores too.
fn joined(parts: [List<Fact>]) -> List<Fact> {
  var bounds: List<Int> = [0]
  for part in parts { bounds.push(bounds[bounds.size - 1] + part.size) }
  any_fact = parts.first_where(part => not part.is_empty())?.first() else return []
  var all = List.filled(bounds[parts.size], any_fact)
  parallel.parts(edit all, bounds, (index, edit part) => part.copy_from(parts[index]))
  all
}

fn Pending.report_on(
  self,
  slots: [Slot],
  days: (Day, Day),
  progress: Progress,
  stored: [Row],
) -> List<Fact> {
  proved require were_made_by(@moments, progress.commits, progress.known_at)

  // Each license's answer comes from just the corrections that had been made by then.
  claim before add_fact(progress: used) { used.known_at == progress.known_at }
  claim before Changes.replay_current(own, end: end) {
    told.is_end_of(own.told, progress.commits, end)
  }

  var found = List<Fact>(), replay = Replay(), at = 0
  found.reserve(stored.size + slots.size * if days.0 == days.1 { 1 } else { 4 })
  for index, slot in slots {
    if slots.get(index + 16) is some(ahead) { @by_slot.prefetch(ahead) }
    if slots.get(index + 6) is some(ahead) { @by_slot[ahead].prefetch(progress, 12) }

    (license, own) = (@roster.licenses[slot], @by_slot[slot])
    while at < stored.size and stored[at].license < license {
      found.push(facts.fact_of(stored[at]))
      at += 1
    }

    start = at
    while at < stored.size and stored[at].license == license { at += 1 }
    own_stored = stored[start..at]
    if days.0 == days.1 {
      add_fact(edit found, own, license, days.0, progress, @moments, own_stored)
    } else {
      own.replay_current(edit replay, license, days, own.made_by(progress), @moments, own_stored)
      for position in replay.current { found.push(facts.fact_of(replay.rows[position])) }
    }
  }

  for row in stored[at..] { found.push(facts.fact_of(row)) }
  found
}

// Adds a license's one fact about a day to a report, if it has one.
inline fn add_fact(
  edit found: List<Fact>,
  own: Changes,
  license: u64,
  day: Day,
  progress: Progress,
  moments: [Micros],
  stored: [Row],
) {
  proved require were_made_by(moments, progress.commits, progress.known_at)
  spec known = told.known_by(own.told, moments, progress.known_at)
  claim if is_row_for(stored.first(), day) {
    if row_after(known, license, day, moments, stored.first()) is some(row) {
      found == old found + [facts.fact_of(row)]
    } else {
      found == old found
    }
  }

  if own.believed(license, day, progress, moments, () => stored.first()) is some(row) {
    found.push(facts.fact_of(row))
  }
}

// Returns the first and last days that a license's corrections name. It has to have some.
pub fn Pending.reach(edit self, license: u64) -> (Day, Day) {
  @catch_up()
  @by_slot[@roster.slot_of(license) else panic("the license has corrections")].reach()
}

// Works out all of a license's rows on some days, given those that were current at the last
// migration, in order of date.
pub fn Pending.replay(
  edit self,
  edit replay: Replay,
  license: u64,
  days: (Day, Day),
  stored: [Row],
) {
  @catch_up()
  if @roster.slot_of(license) is some(slot) {
    @by_slot[slot].replay_all(edit replay, license, days, @moments, stored)
  } else {
    Changes().replay_all(edit replay, license, days, @moments, stored)
  }
}
