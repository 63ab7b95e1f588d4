// Current rows and history are each divided by time among several trees, which are called shelves.
// So a report reads only the shelves of its own years, and a migration only writes recent ones.
//
// A current row is shelved by its last day, and a superseded one by when it was closed. The shelves
// take turns, an era each, so records of more than 30 years share them.
import ../drive { DriveError, PageNumber }
import ./cache { PageCache }
import ./layout { Damaged }
import ./node { Key, Subtree, key_of }
import ./replay { Replay }
import ./rewrite { Rewriter }
import ./rows { Day, Row, end_of_time, still_believed }
import ./search { Window }

pub const shelf_count = 16

// With shorter eras a report reads fewer pages, and a trail reads more.
const days_per_era = 730

// The shelf of the rows that have no end date. In the first release's format, it has every row.
const open_shelf = 0

pub type Shelves = [Subtree?; shelf_count]

pub const empty: Shelves = [none; shelf_count]

inline fn shelf_of_day(day: Int) -> Int {
  1 + day.floor_div(days_per_era).floor_mod(shelf_count - 1)
}

pub inline fn shelf_of(key: Key) -> Int {
  if key.known_until != still_believed { return shelf_of_day(rows.day_at(key.known_until)) }
  if key.last_day == end_of_time { open_shelf } else { shelf_of_day(key.last_day) }
}

// Returns any row that matches. It's likeliest to be on that day's shelf, and else on the next.
pub fn first_match(edit cache: PageCache, shelves: Shelves, window: Window, likely_day: Int) -> Row?
    fails DriveError | Damaged {
  var shelf = shelf_of_day(likely_day)
  for _ in 1..shelf_count {
    if search.first_match(edit cache, shelves[shelf], window) is some(row) { return row }
    shelf = if shelf + 1 < shelf_count { shelf + 1 } else { 1 }
  }

  search.first_match(edit cache, shelves[open_shelf], window)
}

pub fn current_row(edit cache: PageCache, current: Shelves, license: u64, day: Day) -> Row?
    fails DriveError | Damaged {
  first_match(edit cache, current, Window.ever(license, day, day).only_current(), day)
}

// Adds the rows that match to a list, a shelf at a time.
pub fn collect(edit cache: PageCache, shelves: Shelves, window: Window, edit found: List<Row>)
    fails DriveError | Damaged {
  for root in shelves {
    search.scan(edit cache, root, window, row => {
      found.push(row)
      true
    })
  }
}

pub fn list_pages(edit cache: PageCache, shelves: Shelves) -> List<PageNumber>
    fails DriveError | Damaged {
  var pages = List<PageNumber>()
  for root in shelves {
    if root is some(subtree) { search.list_pages(edit cache, subtree, edit pages) }
  }

  pages
}

// The rows to take off each shelf and to put on it. Each shelf's have to come in order of key.
pub type Moves {
  removed: List<List<Key>> = List.filled(shelf_count, []),
  added: List<List<Row>> = List.filled(shelf_count, []),
  pub readonly size: Size = 0,
}

pub fn Moves.new() -> Moves { Moves {} }

spec fn Moves.times_removed(self, key: Key) -> Int {
  listed = @removed.get(shelf_of(key)) else return 0
  listed.count_of(key)
}

spec fn Moves.times_added(self, row: Row) -> Int {
  listed = @added.get(shelf_of(key_of(row))) else return 0
  listed.count_of(row)
}

inline fn Moves.remove(edit self, key: Key) {
  claim every one: Key {
    @times_removed(one) == (old self).times_removed(one) + Int(one == key)
  }

  @removed[shelf_of(key)].push(key)
  @size += 1
}

inline fn Moves.add(edit self, row: Row) {
  claim every one: Row {
    @times_added(one) == (old self).times_added(one) + Int(one == row)
  }

  @added[shelf_of(key_of(row))].push(row)
  @size += 1
}

// Removes each of the stored rows that a replay began with and has closed, once.
pub fn Moves.remove_closed(edit self, replay: Replay, stored: [Row]) {
  claim @added == old @added
  claim every key: Key {
    @times_removed(key)
      == (old self).times_removed(key) + times_changed(key, replay, stored, stored.size)
  }

  for at, row in stored {
    invariant every key: Key {
      @times_removed(key) == (old self).times_removed(key) + times_changed(key, replay, stored, at)
    }

    if replay.rows[at] != row { @remove(key_of(row)) }
  }
}

spec fn times_changed(key: Key, replay: Replay, stored: [Row], end: Int) -> Int {
  range_list(0, end).count(at => {
    stored.get(at) is some(row) and key_of(row) == key and replay.rows.get(at) != row
  })
}

// Adds each of a replay's current rows once, apart from those that it began with.
pub fn Moves.add_current(edit self, replay: Replay, stored: Size) {
  claim @removed == old @removed
  claim every row: Row {
    @times_added(row)
      == (old self).times_added(row)
        + replay.current.count(at => at >= stored and replay.rows.get(at) == row)
  }

  for position in replay.current {
    if position >= stored { @add(replay.rows[position]) }
  }
}

// Adds each of a replay's closed rows once, if it was ever believed. It sorts them in `buffer`.
pub fn Moves.add_closed(edit self, replay: Replay, edit buffer: List<Row>) {
  claim @removed == old @removed
  claim every row: Row {
    @times_added(row)
      == (old self).times_added(row)
        + replay.closed.count(at => row.was_believed() and replay.rows.get(at) == row)
  }

  buffer.clear()
  for index, position in replay.closed {
    invariant every row: Row {
      buffer.count_of(row)
        == replay.closed[..index].count(at => row.was_believed() and replay.rows.get(at) == row)
    }

    if replay.rows[position].was_believed() { buffer.push(replay.rows[position]) }
  }

  rows.sort_ties(edit buffer, row => row.known_until)
  for index, closed in buffer {
    invariant every row: Row {
      @times_added(row) == (old self).times_added(row) + buffer[..index].count_of(row)
    }

    @add(closed)
  }
}

// Writes new versions of the shelves that the moves change, and forgets the moves.
pub fn Moves.carry_out(
  edit self,
  edit rewriter: Rewriter<Row>,
  edit cache: PageCache,
  edit shelves: Shelves,
) fails DriveError | Damaged {
  for shelf, edit root in shelves {
    root = rewriter.update(edit cache, root, @removed[shelf], @added[shelf])
    @removed[shelf].clear()
    @added[shelf].clear()
  }

  @size = 0
}

// Returns shelves that have the rows of a tree in the first release's format, each on its own one.
pub fn reshelve(edit rewriter: Rewriter<Row>, edit cache: PageCache, unsorted: Shelves) -> Shelves
    fails DriveError | Damaged {
  var shelves = empty, moves = Moves(), next_license: u64? = 0
  while next_license.take() is some(first_license) {
    window = Window {
      ..Window.ever(first_license, Day.min_value(), Day.max_value()),
      last_license: u64.max_value(),
    }

    var latest = first_license
    search.scan(edit cache, unsorted[open_shelf], window, row => {
      if row.license != latest and moves.size >= rewriter.fanout.batch {
        next_license = row.license
        return false
      }

      latest = row.license
      moves.add(row)
      true
    })

    moves.carry_out(edit rewriter, edit cache, edit shelves)
  }

  rewriter.retire(list_pages(edit cache, unsorted))
  shelves
}
