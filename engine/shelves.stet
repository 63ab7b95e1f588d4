// Current rows and history are each divided by time among several trees, which are called shelves.
// So a report reads only the shelves of its own years, and a migration only writes recent ones.
//
// A current row is shelved by its last day, and a superseded one by when it was closed. The shelves
// take turns, an era each, so records of more than 30 years share them.
//
// A row that still applies mustn't share a leaf with those that have ended, or a report on today
// would read them all. So it waits on the open shelf until a migration finds that it has ended.
// After a migration, the current rows on any other shelf have either all ended, or all yet to
// begin.
//
// A past report would have to search all later history for the rows that were closed there. So a
// row that outlasted an era is also copied to a shelf for that era, and the report reads just that.
import ../drive { DriveError, PageNumber }
import ./cache { PageCache }
import ./layout { Damaged }
import ./node { Key, Subtree, key_of }
import ./replay { Replay }
import ./rewrite { Rewriter }
import ./rows { Day, Micros, Row, end_of_time, still_believed }
import ./search { Window }

pub const shelf_count = 16

// With shorter eras a report reads fewer pages, and a trail reads more.
const days_per_era = 730

// The shelf of the rows that have no end date, and those that wait for theirs.
pub const open_shelf = 0

pub type Shelves = [Subtree?; shelf_count]

pub const empty: Shelves = [none; shelf_count]

inline fn era_of(day: Int) -> Int { day.floor_div(days_per_era) }
inline fn shelf_of_era(era: Int) -> Int { 1 + era.floor_mod(shelf_count - 1) }
inline fn shelf_of_day(day: Int) -> Int { shelf_of_era(era_of(day)) }

// A row's own shelf, where it is unless it's waiting on the open one.
pub inline fn shelf_of(key: Key) -> Int {
  if key.known_until != still_believed { return shelf_of_day(rows.day_at(key.known_until)) }
  if key.last_day == end_of_time { open_shelf } else { shelf_of_day(key.last_day) }
}

// Returns two trees that between them have each superseded row that was believed at a moment, once.
pub fn history_at(history: Shelves, outlasting: Shelves, moment: Micros) -> Shelves {
  var shelves = empty
  shelf = shelf_of_day(rows.day_at(moment))
  shelves[shelf] = history[shelf]
  shelves[open_shelf] = outlasting[shelf]
  shelves
}

// Returns any row that matches. It's likeliest to be on that day's shelf, and else on the next.
pub fn first_match(edit cache: PageCache, shelves: Shelves, window: Window, likely_day: Int) -> Row?
    fails DriveError | Damaged {
  var shelf = shelf_of_day(likely_day)
  for _ in 1..shelf_count {
    if search.first_match(edit cache, shelves[shelf], window) is some(row) { return row }
    shelf = if shelf + 1 < shelf_count { shelf + 1 } else { 1 }
  }

  search.first_match(edit cache, shelves[open_shelf], window)
}

pub fn current_row(edit cache: PageCache, current: Shelves, license: u64, day: Day) -> Row?
    fails DriveError | Damaged {
  first_match(edit cache, current, Window.ever(license, day, day).only_current(), day)
}

// Returns a license's current rows on some days, in order of date.
pub fn current_rows(
  edit cache: PageCache,
  current: Shelves,
  license: u64,
  days: (Day, Day),
) -> List<Row> fails DriveError | Damaged {
  var found = List<Row>()
  collect(edit cache, current, Window.ever(license, days.0, days.1).only_current(), edit found)
  found.sort_by(row => row.first_day)
  found
}

// Adds the rows that match to a list, a shelf at a time.
pub fn collect(edit cache: PageCache, shelves: Shelves, window: Window, edit found: List<Row>)
    fails DriveError | Damaged {
  for root in shelves {
    search.scan(edit cache, root, window, row => {
      found.push(row)
      true
    })
  }
}

pub fn list_pages(edit cache: PageCache, shelves: Shelves) -> List<PageNumber>
    fails DriveError | Damaged {
  var pages = List<PageNumber>()
  for root in shelves {
    if root is some(subtree) { search.list_pages(edit cache, subtree, edit pages) }
  }

  pages
}

// The rows to take off each shelf and to put on it. Each shelf's have to come in order of key.
pub type Moves {
  removed: List<List<Key>> = List.filled(shelf_count, []),
  added: List<List<Row>> = List.filled(shelf_count, []),
  pub readonly size: Size = 0,
}

pub fn Moves.new() -> Moves { Moves {} }

spec fn Moves.times_removed(self, key: Key) -> Int {
  listed = @removed.get(shelf_of(key)) else return 0
  listed.count_of(key)
}

spec fn Moves.times_added(self, row: Row) -> Int {
  listed = @added.get(shelf_of(key_of(row))) else return 0
  listed.count_of(row)
}

inline fn Moves.remove(edit self, key: Key) {
  claim every one: Key {
    @times_removed(one) == (old self).times_removed(one) + Int(one == key)
  }

  @removed[shelf_of(key)].push(key)
  @size += 1
}

pub inline fn Moves.add(edit self, row: Row) {
  claim every one: Row {
    @times_added(one) == (old self).times_added(one) + Int(one == row)
  }

  @added[shelf_of(key_of(row))].push(row)
  @size += 1
}

// Removes each of the stored rows that a replay began with and has closed, once.
pub fn Moves.remove_closed(edit self, replay: Replay, stored: [Row]) {
  claim @added == old @added
  claim every key: Key {
    @times_removed(key)
      == (old self).times_removed(key) + times_changed(key, replay, stored, stored.size)
  }

  for at, row in stored {
    invariant every key: Key {
      @times_removed(key) == (old self).times_removed(key) + times_changed(key, replay, stored, at)
    }

    if replay.rows[at] != row { @remove(key_of(row)) }
  }
}

spec fn times_changed(key: Key, replay: Replay, stored: [Row], end: Int) -> Int {
  range_list(0, end).count(at => {
    stored.get(at) is some(row) and key_of(row) == key and replay.rows.get(at) != row
  })
}

// Adds each of a replay's current rows once, apart from those that it began with.
pub fn Moves.add_current(edit self, replay: Replay, stored: Size) {
  claim @removed == old @removed
  claim every row: Row {
    @times_added(row)
      == (old self).times_added(row)
        + replay.current.count(at => at >= stored and replay.rows.get(at) == row)
  }

  for position in replay.current {
    if position >= stored { @add(replay.rows[position]) }
  }
}

// Adds each of a replay's closed rows once, if it was ever believed. It sorts them in `buffer`.
pub fn Moves.add_closed(edit self, replay: Replay, edit buffer: List<Row>) {
  claim @removed == old @removed
  claim every row: Row {
    @times_added(row)
      == (old self).times_added(row)
        + replay.closed.count(at => row.was_believed() and replay.rows.get(at) == row)
  }

  buffer.clear()
  for index, position in replay.closed {
    invariant every row: Row {
      buffer.count_of(row)
        == replay.closed[..index].count(at => row.was_believed() and replay.rows.get(at) == row)
    }

    if replay.rows[position].was_believed() { buffer.push(replay.rows[position]) }
  }

  rows.sort_ties(edit buffer, row => row.known_until)
  for index, closed in buffer {
    invariant every row: Row {
      @times_added(row) == (old self).times_added(row) + buffer[..index].count_of(row)
    }

    @add(closed)
  }
}

// Adds each of some closed rows to the shelves of the eras that it outlasted, apart from its own.
pub fn Moves.add_outlasting(edit self, closed: [Row]) {
  for row in closed {
    (made_in, closed_in) =
      (era_of(rows.day_at(row.known_from)), era_of(rows.day_at(row.known_until)))
    for era in max(made_in, closed_in - (shelf_count - 2))..closed_in {
      @added[shelf_of_era(era)].push(row)
      @size += 1
    }
  }
}

// A license may have many short periods in later eras, which would only swell the open shelf.
fn should_wait(row: Row, today: Day) -> Bool {
  is_long = row.last_day - row.first_day >= days_per_era
  row.last_day >= today and (era_of(row.first_day) <= era_of(today) or is_long)
}

// Turns the moves of the rows that are waiting on the open shelf, or should be, to that one. No row
// there ends before `first_ending`.
pub fn Moves.divert_waiting(
  edit self,
  edit cache: PageCache,
  current: Shelves,
  today: Day,
  edit first_ending: Day,
) fails DriveError | Damaged {
  for shelf in 1..shelf_count {
    for key in @removed[shelf].take() {
      window = Window.ever(key.license, key.last_day, key.last_day).only_current()
      is_waiting = key.last_day >= first_ending
        and search.first_match(edit cache, current[open_shelf], window) is not none
      @removed[if is_waiting { open_shelf } else { shelf }].push(key)
    }

    for row in @added[shelf].take() {
      is_waiting = should_wait(row, today)
      if is_waiting { first_ending = min(first_ending, row.last_day) }
      @added[if is_waiting { open_shelf } else { shelf }].push(row)
    }
  }

  @removed[open_shelf].sort_with(Key.is_before)
  @added[open_shelf].sort_with((one, other) => key_of(one).is_before(key_of(other)))
}

// Writes new versions of the shelves that the moves change, and forgets the moves.
pub fn Moves.carry_out(
  edit self,
  edit rewriter: Rewriter<Row>,
  edit cache: PageCache,
  edit shelves: Shelves,
) fails DriveError | Damaged {
  for shelf, edit root in shelves {
    root = rewriter.update(edit cache, root, @removed[shelf], @added[shelf])
    @removed[shelf].clear()
    @added[shelf].clear()
  }

  @size = 0
}

// Reads a tree's rows that apply on a day or later, a few whole licenses at a time.
pub data Batches {
  root: Subtree?,
  size: Size,
  first_day: Day = Day.min_value(),
  next_license: u64? = 0,
}

pub fn Batches.next(edit self, edit cache: PageCache) -> List<Row>? fails DriveError | Damaged {
  window = Window {
    ..Window.ever(try @next_license.take(), @first_day, Day.max_value()),
    last_license: u64.max_value(),
  }

  var batch = List<Row>()
  search.scan(edit cache, @root, window, row => {
    if batch.size >= @size and batch.last()?.license != row.license {
      @next_license = row.license
      return false
    }

    batch.push(row)
    true
  })

  batch
}

// Moves the rows that have ended off the open shelf, and those that haven't onto it from any shelf
// where some row has begun.
pub fn set_ended_apart(
  edit rewriter: Rewriter<Row>,
  edit cache: PageCache,
  edit current: Shelves,
  today: Day,
  edit first_ending: Day,
) fails DriveError | Damaged {
  // The open shelf is first, so the others are judged with the rows that it gives them.
  for shelf in 0..shelf_count {
    root = current[shelf] else continue
    var moves = Moves(), batches = Batches { root, size: rewriter.fanout.batch }
    if shelf == open_shelf {
      if today <= first_ending { continue }
      first_ending = end_of_time
    } else {
      if not (root.bounds.first_day <= today <= root.bounds.last_day) { continue }
      batches.first_day = today
    }

    while batches.next(edit cache) is some(batch) {
      for row in batch {
        has_ended = row.last_day < today
        if not has_ended { first_ending = min(first_ending, row.last_day) }
        destination = if has_ended { shelf_of(key_of(row)) } else { open_shelf }
        if destination == shelf { continue }
        moves.removed[shelf].push(key_of(row))
        moves.added[destination].push(row)
      }

      moves.carry_out(edit rewriter, edit cache, edit current)
    }
  }
}
