// One license's corrections since the last migration, in the order that they were made.
import ./node
import ./replay { Replay }
import ./rows { Change, Day, Micros, Row, dawn_of_time, end_of_time, row_among }
import ./sources
import ./told {
  Told, are_in_order, can_start_at, is_end_of, is_row_for, known_by, last_naming, leads_to,
  row_after, source_row,
}

// A correction in 12 bytes. Each day takes 22 bits, and has half of the count's code below it.
type Entry { commit: u32, first: u32, last: u32 }

const withdrawn = (1 << 20) - 1
const too_large = withdrawn - 1

inline fn Entry.first_day(self) -> Day { i32(@first >> 10) + dawn_of_time }
inline fn Entry.last_day(self) -> Day { i32(@last >> 10) + dawn_of_time }
inline fn Entry.code(self) -> u32 { ((@first & 1023) << 10) | (@last & 1023) }

inline fn Entry.new(commit: u32, first_day: Day, last_day: Day, code: u32) -> Entry {
  proved require code <= withdrawn
  claim result.commit == commit and result.code() == code
  claim result.first_day() == first_day and result.last_day() == last_day

  Entry {
    commit,
    first: (u32(first_day - dawn_of_time) << 10) | (code >> 10),
    last: (u32(last_day - dawn_of_time) << 10) | (code & 1023),
  }
}

spec fn Entry.stands_for(self, told: Told) -> Bool {
  @commit == told.commit
    and @first_day() == told.first_day
    and @last_day() == told.last_day
    and @code() == if told.count is some(count) { min(count, too_large) } else { withdrawn }
}

// A long list keeps the first and last days of each whole block, so that a search can skip it.
const block_size = 64
const long_list = 4 * block_size

data Span { first_day: Day, last_day: Day }

spec fn Span.holds(self, entry: Entry) -> Bool {
  @first_day <= entry.first_day() and entry.last_day() <= @last_day
}

spec fn are_blocks_of(blocks: [Span], entries: [Entry]) -> Bool {
  blocks.size * block_size <= entries.size
    and every i in 0..blocks.size * block_size { blocks[i / block_size].holds(entries[i]) }
}

// Blocks don't help if the days come in no order. So a very long list also keeps a summary, which
// is the current rows that its first corrections leave, and those that they withdrew.
const most_unsummarized = 4096

// Days whose source is the correction at the position `source`.
data Piece { first_day: Day, last_day: Day, source: Size, commit: u32 }

// The row that it is in a replay of sources.
inline fn Piece.row(self) -> Row {
  Piece { first_day, last_day, source, commit } = self
  Row { license: 0, count: u64(source), first_day, last_day, known_from: commit }
}

spec fn is_summary_of(summary: [Piece], told: [Told]) -> Bool {
  opaque

  (every piece in summary { piece.first_day <= piece.last_day })
    and (every j in 0..summary.size {
      every i in 0..j { summary[i].last_day < summary[j].first_day }
    })
    and (every day in dawn_of_time..=end_of_time {
      every piece in summary {
        if piece.row().covers(day) { source_row(told, day) == piece.row() }
      }
    })
    and every day in dawn_of_time..=end_of_time {
      source_row(told, day) is none or any piece in summary { piece.row().covers(day) }
    }
}

// What most licenses have no need of.
type Extras {
  large_counts: List<u64> = [],
  blocks: List<Span> = [],
  summary: List<Piece> = [],  // In order of date.
  summarized: Size = 0,
}

pub type Changes {
  entries: List<Entry> = [],
  extras: Box<Extras>? = none,
  pub readonly told: ProofOnly<List<Told>> = proof_only([]),  // All that `add` was given.
}
  claim are_in_order(@told)
  // Packing loses nothing.
  claim @entries.size == @told.size
  claim every i, entry in @entries { entry.stands_for(@told[i]) }
  claim every i, one in @told {
    if one.count is some(count) and count >= too_large {
      @extras is some(extras) and extras.large_counts.get(i) == count
    }
  }
  claim if @extras is some(extras) { extras.large_counts.size <= @told.size }
  claim if @extras is some(extras) { are_blocks_of(extras.blocks, @entries) }
  claim if @extras is some(extras) {
    extras.summarized <= @told.size and is_summary_of(extras.summary, @told[..extras.summarized])
  }

pub fn Changes.new() -> Changes {
  claim result.told.is_empty()

  Changes {}
}

pub fn Changes.reserve(edit self, more: Size) {
  claim @told == old @told

  if @entries.is_empty() { @entries.reserve_exact(more) } else { @entries.reserve(more) }
}

// `commit` is the number of commits before this correction's own.
pub inline fn Changes.add(edit self, commit: u32, first_day: Day, last_day: Day, count: u64?) {
  require first_day <= last_day
  claim @told == old @told + [Told { commit, first_day, last_day, count }]

  if @entries.last() is some(last) and last.commit > commit { panic("a commit is out of order") }
  code = if count is some(number) { u32(min(number, too_large)) } else { u32(withdrawn) }
  @entries.push(Entry(commit, first_day, last_day, code))
  @told = proof_only(@told + [Told { commit, first_day, last_day, count }])
  if code == too_large or @entries.size >= long_list { add_extras(edit @extras, @entries, count) }
}

// Brings the extras up to date with the last entry, which has this count.
fn add_extras(edit kept: Box<Extras>?, entries: [Entry], count: u64?) {
  proved require if kept is some(extras) { are_blocks_of(extras.blocks, entries) }
  claim kept is some(extras) and are_blocks_of(extras.blocks, entries)
  claim kept is some(extras)
    and if old kept is some(was) {
      extras.summary == was.summary and extras.summarized == was.summarized
    } else {
      extras.summary.is_empty() and extras.summarized == 0
    }

  if kept is none { kept = Box.of(Extras {}) }
  edit extras = kept else panic("it was just made")
  if count is some(number) and number >= too_large {
    extras.large_counts.grow_to(entries.size, number)
  }

  if entries.size < long_list { return }
  for block in extras.blocks.size..entries.size / block_size {
    invariant are_blocks_of(extras.blocks, entries) and extras.blocks.size == block

    extras.blocks.push(span_of(entries.chunk(block, block_size)))
  }
}

fn span_of(entries: [Entry]) -> Span {
  claim every entry in entries { result.holds(entry) }

  var span = Span { first_day: Day.max_value(), last_day: Day.min_value() }
  for entry in entries {
    span.first_day = min(span.first_day, entry.first_day())
    span.last_day = max(span.last_day, entry.last_day())
  }

  span
}

pub inline fn Changes.summarize_if_due(edit self) {
  claim @told == old @told

  if @extras is some(extras) and @entries.size - extras.summarized > most_unsummarized {
    @summarize()
  }
}

fn Changes.summarize(edit self) {
  claim @told == old @told

  if @extras is none { @extras = Box.of(Extras {}) }
  summary = @next_summary()
  edit extras = @extras else panic("it was just made")
  extras.summarized = @entries.size
  extras.summary = summary
}

// Finds each day's source, as sources.stet describes. A commit's number stands for its moment.
fn Changes.next_summary(self) -> List<Piece> {
  claim is_summary_of(result, @told)

  extras = @extras else panic("a summary is kept in the extras")
  var replay = replay_of(extras.summary, proof_only(@told[..extras.summarized]))
  for index in extras.summarized..@entries.size {
    // The replay is a summary of the corrections so far.
    invariant replays_sources(replay, @told[..index])

    entry = @entries[index]
    replay.correct(sources.change_for(index, entry.first_day(), entry.last_day()), entry.commit)
  }

  pieces_of(replay, proof_only(@told))
}

spec fn replays_sources(replay: Replay, told: [Told]) -> Bool {
  replay.first_day == dawn_of_time
    and replay.last_day == end_of_time
    and replay.is_all_of(0)
    and every day in dawn_of_time..=end_of_time { replay.row_on(day) == source_row(told, day) }
}

fn replay_of(summary: [Piece], told: ProofOnly<List<Told>>) -> Replay {
  proved require is_summary_of(summary, told)
  claim replays_sources(result, told)

  var replay = Replay()
  replay.begin(dawn_of_time, end_of_time)
  for index, piece in summary {
    invariant replay.rows.size == index and replay.current.size == index
    invariant every i in 0..index {
      replay.current[i] == i and replay.rows[i] == summary[i].row()
    }

    replay.add(piece.row())
  }

  replay
}

fn pieces_of(replay: Replay, told: ProofOnly<List<Told>>) -> List<Piece> {
  proved require replays_sources(replay, told)
  claim is_summary_of(result, told)

  pieces = replay.current.map(at => {
    row = replay.rows[at]
    Row { first_day, last_day, known_from, .. } = row
    Piece { first_day, last_day, source: sources.position_of(row), commit: u32(known_from) }
  })

  pieces
}

// Returns the first and last days that any of them names.
pub fn Changes.reach(self) -> (Day, Day) {
  Span { first_day, last_day } = span_of(@entries)
  (first_day, last_day)
}

inline fn Changes.change(self, license: u64, index: Size) -> Change {
  claim index < @told.size and result == @told[index].change(license)

  entry = @entries[index]
  code = entry.code()
  count: u64? = if code < too_large { u64(code) } else { @unusual_count(code, index) }
  Change { license, first_day: entry.first_day(), last_day: entry.last_day(), count }
}

fn Changes.unusual_count(self, code: u32, index: Size) -> u64? {
  if code == withdrawn { return none }
  (@extras else panic("a large count is kept in the extras")).large_counts[index]
}

// A point in the log. `share` is the part of its corrections that come before it, out of 2^16.
// `known_at` is the moment that it stands for.
pub data Progress { commits: Size, share: Size, known_at: ProofOnly<Micros> = proof_only(0) }

// A license's corrections are usually spread through the log as everyone's are.
inline fn Changes.likely_made_by(self, progress: Progress) -> Size {
  (@entries.size * progress.share) >> 16
}

// Returns how many of them had been made by a point in the log.
pub inline fn Changes.made_by(self, progress: Progress) -> Size {
  claim is_end_of(@told, progress.commits, result)

  likely = @likely_made_by(progress)
  (start, end) = (max(likely - 8, 0), min(likely + 8, @entries.size))
  is_later = start > 0 and @entries[start - 1].commit >= progress.commits
  is_earlier = end < @entries.size and @entries[end].commit < progress.commits
  if is_later or is_earlier {
    return node.first_where(0, @entries.size, index => @entries[index].commit >= progress.commits)
  }

  node.first_where(start, end, index => @entries[index].commit >= progress.commits)
}

// Starts to fetch the corrections from around a point in the log, and some from before it.
pub inline fn Changes.prefetch(self, progress: Progress, earlier: Size) {
  likely = @likely_made_by(progress)
  for index in max(likely - earlier, 0)..min(likely + 13, @entries.size + 4) by 5 {
    @entries.prefetch(index)
  }
}

// Whether a block may have a correction that starts by one day and lasts through another.
inline fn Changes.block_may_have(self, block: Int, starts_by: Day, lasts_through: Day) -> Bool {
  claim every i, one in @told {
    if i / block_size == block and one.spans(starts_by, lasts_through) { result }
  }

  claim if @extras is none { result }

  span = (@extras else return true).blocks.get(block) else return true
  span.first_day <= starts_by and lasts_through <= span.last_day
}

// Returns the last correction in a range that names all of these days.
inline fn Changes.last_covering(
  self,
  floor: Size,
  end: Size,
  first_day: Day,
  last_day: Day,
) -> Size? {
  proved require end <= @told.size
  claim if result is some(index) {
    floor <= index < end and @told[index].spans(first_day, last_day)
  }

  claim every i in floor..end {
    if @told[i].spans(first_day, last_day) { result is some(index) and i <= index }
  }

  var at = end
  while at > floor {
    start = if @extras is none { floor } else { max(floor, (at - 1) / block_size * block_size) }
    if @block_may_have(start / block_size, first_day, last_day) {
      for index in reverse start..at {
        entry = @entries[index]
        if (entry.first_day() <= first_day) & (last_day <= entry.last_day()) { return index }
      }
    }

    at = start
  }

  none
}

// Returns the first correction in a range that names any of these days, or else the range's end.
inline fn Changes.next_overlapping(
  self,
  start: Size,
  end: Size,
  first_day: Day,
  last_day: Day,
) -> Size {
  proved require start <= end <= @told.size
  claim start <= result <= end
  claim result == end or @told[result].spans(last_day, first_day)
  claim every i in start..result { not @told[i].spans(last_day, first_day) }

  var at = start
  while at < end {
    stop = if @extras is none { end } else { min(end, (at / block_size + 1) * block_size) }
    if @block_may_have(at / block_size, last_day, first_day) {
      for index in at..stop {
        entry = @entries[index]
        if (entry.first_day() <= last_day) & (first_day <= entry.last_day()) { return index }
      }
    }

    at = stop
  }

  end
}

// None of the corrections in a range names the day.
spec fn Changes.leaves_alone(self, day: Day, start: Int, end: Int) -> Bool {
  every i, one in @told {
    if start <= i < end { not one.spans(day, day) }
  }
}

// Of the corrections before `end`, finds the last that names a day. Returns what was left of it at
// some point, and the position of the first correction after that.
inline fn Changes.piece_on(self, day: Day, end: Size) -> (Piece, Size)? {
  proved require end <= @told.size
  claim if result is some((_, next)) { next <= end }
  claim if dawn_of_time <= day <= end_of_time {
    if result is some((piece, next)) {
      source_row(@told[..next], day) == piece.row() and @leaves_alone(day, next, end)
    } else {
      @leaves_alone(day, 0, end)
    }
  }

  floor = if @extras is some(extras) and extras.summarized <= end { extras.summarized } else { 0 }
  if @last_covering(floor, end, day, day) is some(source) {
    entry = @entries[source]
    (first_day, last_day) = (entry.first_day(), entry.last_day())
    return (Piece { first_day, last_day, source, commit: entry.commit }, source + 1)
  }

  if floor == 0 { return none }
  summary = (try @extras).summary
  piece = try summary.get(summary.partition_point(it => it.last_day < day))
  if piece.first_day <= day { (piece, floor) } else { none }
}

// Returns the row that was believed about a day at a point in the log.
pub inline fn Changes.believed<E>(
  self,
  license: u64,
  day: Day,
  progress: Progress,
  moments: [Micros],
  stored: fn() -> Row? fails E,
) -> Row? fails E {
  proved require told.were_made_by(moments, progress.commits, progress.known_at)
  spec known = known_by(@told, moments, progress.known_at)
  claim if is_row_for(none, day) and last_naming(known, day) is some(last) {
    succeeds and result?.count == last.count
  }

  claim every before: Row? {
    if succeeds and is_row_for(before, day) and every ask(_) returned row { row == before } {
      result == row_after(known, license, day, moments, before)
    }
  }

  end = @made_by(progress)
  proof told.known_by_is_prefix(@told, moments, progress.known_at, progress.commits, end)
  proof told.last_correction_wins(known, license, day, moments, none)
  @row_on(license, day, end, moments, stored)
}

// Returns the row for a day once the corrections before `end` were made. It only asks for the row
// that was current before them all if none of them names the day.
pub inline fn Changes.row_on<E>(
  self,
  license: u64,
  day: Day,
  end: Size,
  moments: [Micros],
  stored: fn() -> Row? fails E,
) -> Row? fails E {
  proved require end <= @told.size
  claim every before: Row? {
    if succeeds and is_row_for(before, day) and every ask(_) returned row { row == before } {
      result == row_after(@told[..end], license, day, moments, before)
    }
  }

  claim if is_row_for(none, day) and last_naming(@told[..end], day) is not none {
    succeeds and ask never called
  }

  (row, next) = if @piece_on(day, end) is some((piece, next)) {
    named = @row_of(piece, license, moments)
    prove every before: Row? {
      if is_row_for(before, day) {
        named == row_after(@told[..next], license, day, moments, before)
      }
    } by {
      told.source_gives_row(@told[..next], license, day, moments, before)
    }

    (named, next)
  } else {
    (ask(stored), 0)
  }

  @left_of(row, license, day, next, end, moments)
}

// A claim can't name a callback's calls, but it can name these.
pub inline fn ask<E>(stored: fn() -> Row? fails E) -> Row? fails E { stored() }

inline fn Changes.row_of(self, piece: Piece, license: u64, moments: [Micros]) -> Row? {
  Piece { first_day, last_day, source, commit } = piece
  count = try @change(license, source).count
  Row { license, count, first_day, last_day, known_from: moments[commit] }
}

// Returns what's left of a day's row after a range of corrections that don't name the day. Each of
// them that overlaps the row splits it.
inline fn Changes.left_of(
  self,
  whole: Row?,
  license: u64,
  day: Day,
  start: Size,
  end: Size,
  moments: [Micros],
) -> Row? {
  proved require start <= end <= @told.size
  claim every before: Row? {
    if @leaves_alone(day, start, end)
        and leads_to(@told[..start], license, day, moments, before, whole) {
      leads_to(@told[..end], license, day, moments, before, result)
    }
  }

  proof told.unaffected(@told, start, end, license, day, moments, whole)
  var row = try whole, at = start
  while at < end and row.first_day < row.last_day {
    // The row is the one that the corrections so far leave.
    invariant start <= at <= end
    invariant every before: Row? {
      if @leaves_alone(day, start, end)
          and leads_to(@told[..start], license, day, moments, before, whole) {
        leads_to(@told[..at], license, day, moments, before, row)
      }
    }

    next = @next_overlapping(at, end, row.first_day, row.last_day)
    proof told.unaffected(@told, at, next, license, day, moments, row)
    if next == end { return row }
    entry = @entries[next]
    if entry.last_day() < day {
      row.first_day = entry.last_day() + 1
    } else {
      row.last_day = entry.first_day() - 1
    }

    row.known_from = moments[entry.commit]
    at = next + 1
  }

  proof told.unaffected(@told, at, end, license, day, moments, row)
  row
}

// Each of the days has the same row in the replay as `Changes.row_on` gives it.
spec fn is_replay_of(
  replay: Replay,
  told: [Told],
  license: u64,
  days: (Day, Day),
  moments: [Micros],
  stored: [Row],
) -> Bool {
  every day: Day {
    if days.0 <= day <= days.1 and dawn_of_time <= day <= end_of_time {
      replay.row_on(day) == row_after(told, license, day, moments, row_among(stored, day))
    }
  }
}

// Works out the rows that were current on some days once the corrections before `end` were made.
// `stored` has those that were current before them all, in order of date.
pub inline fn Changes.replay_current(
  self,
  edit replay: Replay,
  license: u64,
  days: (Day, Day),
  end: Size,
  moments: [Micros],
  stored: [Row],
) {
  proved require end <= @told.size
  claim is_replay_of(replay, @told[..end], license, days, moments, stored)

  // A correction that names all of the days leaves nothing of what came before it.
  start = @last_covering(0, end, days.0, days.1)
  replay.begin_with(days, if start is none { stored } else { stored[..0] })
  @apply(edit replay, license, start else 0, end, moments)
}

// Works out every row that has applied on some days, from those that were current at first.
pub fn Changes.replay_all(
  self,
  edit replay: Replay,
  license: u64,
  days: (Day, Day),
  moments: [Micros],
  stored: [Row],
) {
  claim is_replay_of(replay, @told, license, days, moments, stored)
  claim replay.began_with(stored)
  claim if every row in stored { row.license == license } { replay.is_all_of(license) }

  replay.begin_with(days, stored)
  @apply(edit replay, license, 0, @entries.size, moments)
}

inline fn Changes.apply(
  self,
  edit replay: Replay,
  license: u64,
  start: Size,
  end: Size,
  moments: [Micros],
) {
  proved require start <= end <= @told.size
  spec was = old replay
  claim replay.began_with(was.rows)
  claim if was.is_all_of(license) { replay.is_all_of(license) }
  claim every day: Day, before: Row? {
    if was.first_day <= day <= was.last_day
        and can_start_at(@told[..end], start, license, day, moments, before, was.row_on(day)) {
      replay.row_on(day) == row_after(@told[..end], license, day, moments, before)
    }
  }

  var at = start
  while at < end {
    invariant every day: Day, before: Row? {
      if was.first_day <= day <= was.last_day
          and can_start_at(@told[..end], start, license, day, moments, before, was.row_on(day)) {
        can_start_at(@told[..end], at, license, day, moments, before, replay.row_on(day))
      }
    }

    (first_day, last_day) = replay.reach()
    next = @next_overlapping(at, end, first_day, last_day)
    prove every day: Day, before: Row? {
      if was.first_day <= day <= was.last_day
          and can_start_at(@told[..end], at, license, day, moments, before, replay.row_on(day)) {
        can_start_at(@told[..end], next, license, day, moments, before, replay.row_on(day))
      }
    } by {
      told.unaffected(@told[..end], at, next, license, day, moments, replay.row_on(day))
    }

    if next == end { break }
    replay.correct(@change(license, next), moments[@entries[next].commit])
    at = next + 1
  }
}
