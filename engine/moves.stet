// The rows that a migration takes off each shelf and puts on it. Each is listed once, under the
// shelf that shelves.stet chooses for it.
import ../drive { DriveError }
import ./cache { PageCache }
import ./layout { Damaged }
import ./node { Key, Subtree, key_of }
import ./replay { Replay }
import ./rewrite { Rewriter }
import ./rows { Day, Row, end_of_time }
import ./search { Window }
import ./shelves { Shelves, Stored, open_shelf, own_shelf, shelf_count, shelf_for_new }

// Each shelf's rows have to come in order of key.
pub type Moves {
  removed: List<List<Key>> = List.filled(shelf_count, []),
  added: List<List<Row>> = List.filled(shelf_count, []),
  pub readonly size: Size = 0,
}

pub fn Moves.new() -> Moves { Moves {} }

spec fn Moves.times_removed(self, shelf: Int, key: Key) -> Int {
  listed = @removed.get(shelf) else return 0
  listed.count_of(key)
}

spec fn Moves.times_added(self, shelf: Int, row: Row) -> Int {
  listed = @added.get(shelf) else return 0
  listed.count_of(row)
}

pub inline fn Moves.remove(edit self, from: Int, key: Key) {
  claim every shelf: Int, one: Key {
    @times_removed(shelf, one)
      == (old self).times_removed(shelf, one) + Int(shelf == from and one == key)
  }

  @removed[from].push(key)
  @size += 1
}

pub inline fn Moves.add(edit self, to: Int, row: Row) {
  claim every shelf: Int, one: Row {
    @times_added(shelf, one) == (old self).times_added(shelf, one) + Int(shelf == to and one == row)
  }

  @added[to].push(row)
  @size += 1
}

// Removes each of the stored rows that a replay began with and has closed, once.
pub fn Moves.remove_closed(edit self, replay: Replay, stored: Stored) {
  claim @added == old @added
  claim every shelf: Int, key: Key {
    @times_removed(shelf, key)
      == (old self).times_removed(shelf, key)
        + if shelf == stored.shelf_of(key) {
          times_changed(key, replay, stored.rows, stored.rows.size)
        } else {
          0
        }
  }

  for at, row in stored.rows {
    invariant every shelf: Int, key: Key {
      @times_removed(shelf, key)
        == (old self).times_removed(shelf, key)
          + if shelf == stored.shelf_of(key) {
            times_changed(key, replay, stored.rows, at)
          } else {
            0
          }
    }

    if replay.rows[at] != row { @remove(stored.shelf_of(key_of(row)), key_of(row)) }
  }
}

spec fn times_changed(key: Key, replay: Replay, stored: [Row], end: Int) -> Int {
  range_list(0, end).count(at => {
    stored.get(at) is some(row) and key_of(row) == key and replay.rows.get(at) != row
  })
}

// Adds each of a replay's current rows once, apart from those that it began with.
pub fn Moves.add_current(edit self, replay: Replay, stored: Size, today: Day) {
  claim @removed == old @removed
  claim every shelf: Int, row: Row {
    @times_added(shelf, row)
      == (old self).times_added(shelf, row)
        + if shelf == shelf_for_new(row, today) {
          replay.current.count(at => at >= stored and replay.rows.get(at) == row)
        } else {
          0
        }
  }

  for position in replay.current {
    if position < stored { continue }
    made = replay.rows[position]
    @add(shelf_for_new(made, today), made)
  }
}

// Adds each of a replay's closed rows once, if it was ever believed. It sorts them in `buffer`.
pub fn Moves.add_closed(edit self, replay: Replay, edit buffer: List<Row>) {
  claim @removed == old @removed
  claim every shelf: Int, row: Row {
    @times_added(shelf, row)
      == (old self).times_added(shelf, row)
        + if shelf == own_shelf(key_of(row)) {
          replay.closed.count(at => row.was_believed() and replay.rows.get(at) == row)
        } else {
          0
        }
  }

  buffer.clear()
  for index, position in replay.closed {
    invariant every row: Row {
      buffer.count_of(row)
        == replay.closed[..index].count(at => row.was_believed() and replay.rows.get(at) == row)
    }

    if replay.rows[position].was_believed() { buffer.push(replay.rows[position]) }
  }

  rows.sort_ties(edit buffer, row => row.known_until)
  for index, closed in buffer {
    invariant every shelf: Int, row: Row {
      @times_added(shelf, row)
        == (old self).times_added(shelf, row)
          + if shelf == own_shelf(key_of(row)) { buffer[..index].count_of(row) } else { 0 }
    }

    @add(own_shelf(key_of(closed)), closed)
  }
}

// Adds the copies of some closed rows, for the eras that they outlasted.
pub fn Moves.add_outlasting(edit self, closed: [Row]) {
  for row in closed { shelves.each_outlasted_shelf(row, shelf => @add(shelf, row)) }
}

// The first day on which any of the rows that are to go on the open shelf ends.
pub fn Moves.first_ending(self) -> Day {
  var first = end_of_time
  for row in @added[open_shelf] { first = min(first, row.last_day) }
  first
}

// Writes new versions of the shelves that the moves change, and forgets the moves.
pub fn Moves.carry_out(
  edit self,
  edit rewriter: Rewriter<Row>,
  edit cache: PageCache,
  edit roots: Shelves,
) fails DriveError | Damaged {
  for shelf, edit root in roots {
    root = rewriter.update(edit cache, root, @removed[shelf], @added[shelf])
    @removed[shelf].clear()
    @added[shelf].clear()
  }

  @size = 0
}

// Reads a tree's rows that apply on a day or later, a few whole licenses at a time.
pub data Batches {
  root: Subtree?,
  size: Size,
  first_day: Day = Day.min_value(),
  next_license: u64? = 0,
}

pub fn Batches.next(edit self, edit cache: PageCache) -> List<Row>? fails DriveError | Damaged {
  window = Window {
    ..Window.ever(try @next_license.take(), @first_day, Day.max_value()),
    last_license: u64.max_value(),
  }

  var batch = List<Row>()
  search.scan(edit cache, @root, window, row => {
    if batch.size >= @size and batch.last()?.license != row.license {
      @next_license = row.license
      return false
    }

    batch.push(row)
    true
  })

  batch
}
