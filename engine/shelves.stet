// Current rows and history are each divided by time among several trees, which are called shelves.
// So a report reads only the shelves of its own years, and a migration only writes recent ones.
//
// This module decides where each row goes, and searches the shelves. A row has its own shelf, which
// is that of its last day's era if it's current, or else of the era in which it was closed. The
// shelves take turns, an era each, so records of more than 30 years share them. There are two
// additions to that:
//
// - A row that still applies mustn't share a leaf with those that have ended, or a report on today
//   would read them all. So it waits on the open shelf until a migration finds that it has ended.
//   After a migration, the current rows on any other shelf have either all ended, or all yet to
//   begin.
// - A past report would have to search all later history for the rows that were closed there. So a
//   row that outlasted an era is also copied to a shelf for that era, and the report reads just
//   that.
import ../drive { DriveError, PageNumber }
import ./cache { PageCache }
import ./layout { Damaged }
import ./node { Key, Subtree, key_of }
import ./rows { Day, Micros, Row, end_of_time, still_believed }
import ./search { Window }

pub const shelf_count = 16

// With shorter eras a report reads fewer pages, and a trail reads more.
const days_per_era = 730

// The shelf of the rows that have no end date, and those that wait for theirs.
pub const open_shelf = 0

pub type Shelves = [Subtree?; shelf_count]

pub const empty: Shelves = [none; shelf_count]

// Every shelf but the open one is an era's.
const era_shelf_count = shelf_count - 1

inline fn era_of(day: Int) -> Int { day.floor_div(days_per_era) }
inline fn shelf_of_era(era: Int) -> Int { 1 + era.floor_mod(era_shelf_count) }
inline fn shelf_of_day(day: Int) -> Int { shelf_of_era(era_of(day)) }

// A row's own shelf, where it is unless it's waiting on the open one.
pub inline fn own_shelf(key: Key) -> Int {
  if key.known_until != still_believed { return shelf_of_day(rows.day_at(key.known_until)) }
  if key.last_day == end_of_time { open_shelf } else { shelf_of_day(key.last_day) }
}

// Where a migration puts a current row that it has made. A license may have many short periods in
// later eras, which would only swell the open shelf, so those start out on their own.
pub inline fn shelf_for_new(row: Row, today: Day) -> Int {
  is_short = Int(row.last_day) - row.first_day < days_per_era
  if is_short and era_of(row.first_day) > era_of(today) { return own_shelf(key_of(row)) }
  shelf_on(row, today)
}

// Where a current row belongs on a day, unless it's one that starts out ahead on its own shelf.
pub inline fn shelf_on(row: Row, today: Day) -> Int {
  if row.last_day < today { own_shelf(key_of(row)) } else { open_shelf }
}

// Visits the shelves that get a copy of a superseded row. The shelves come round again, so the last
// few eras that it outlasted and the one in which it was closed have them all. A copy for an
// earlier era would be on one of the same shelves, and a report would find the row twice.
pub inline fn each_outlasted_shelf(row: Row, visit: fn(Int)) {
  (made_in, closed_in) = (era_of(rows.day_at(row.known_from)), era_of(rows.day_at(row.known_until)))
  other_shelves = era_shelf_count - 1
  for era in max(made_in, closed_in - other_shelves)..closed_in { visit(shelf_of_era(era)) }
}

// Returns any row that matches. It's likeliest to be on that day's shelf, and else on the next.
pub fn first_match(edit cache: PageCache, shelves: Shelves, window: Window, likely_day: Int) -> Row?
    fails DriveError | Damaged {
  var shelf = shelf_of_day(likely_day)
  for _ in 1..shelf_count {
    if search.first_match(edit cache, shelves[shelf], window) is some(row) { return row }
    shelf = if shelf + 1 < shelf_count { shelf + 1 } else { 1 }
  }

  search.first_match(edit cache, shelves[open_shelf], window)
}

pub fn current_row(edit cache: PageCache, current: Shelves, license: u64, day: Day) -> Row?
    fails DriveError | Damaged {
  first_match(edit cache, current, Window.ever(license, day, day).only_current(), day)
}

// Returns a license's current rows on some days, in order of date.
pub fn current_rows(
  edit cache: PageCache,
  current: Shelves,
  license: u64,
  days: (Day, Day),
) -> List<Row> fails DriveError | Damaged {
  var found = List<Row>()
  collect(edit cache, current, Window.ever(license, days.0, days.1).only_current(), edit found)
  found.sort_by(row => row.first_day)
  found
}

// The same rows and where they are, for a migration that may take them off their shelves.
pub type Stored {
  pub readonly rows: List<Row>,  // In order of date.
  waiting: Set<Day>,             // The last days of those that aren't on their own shelves.
}

pub inline fn Stored.shelf_of(self, key: Key) -> Int {
  if @waiting.has(key.last_day) { open_shelf } else { own_shelf(key) }
}

// No row that ends before `first_ending` is waiting. That rules out all of the first release's
// rows, which are read from the open shelf's place, and go to their own shelves before any is
// closed.
pub fn Stored.read(
  edit cache: PageCache,
  current: Shelves,
  first_ending: Day,
  license: u64,
  days: (Day, Day),
) -> Stored fails DriveError | Damaged {
  window = Window.ever(license, days.0, days.1).only_current()
  var found = List<Row>(), waiting = Set<Day>()
  for shelf, root in current {
    search.scan(edit cache, root, window, row => {
      if shelf == open_shelf and first_ending <= row.last_day < end_of_time {
        waiting.add(row.last_day)
      }

      found.push(row)
      true
    })
  }

  found.sort_by(row => row.first_day)
  Stored { rows: found, waiting }
}

// Adds the rows that match to a list, a tree at a time.
pub fn collect(edit cache: PageCache, roots: [Subtree?], window: Window, edit found: List<Row>)
    fails DriveError | Damaged {
  for root in roots {
    search.scan(edit cache, root, window, row => {
      found.push(row)
      true
    })
  }
}

// The trees that between them have each superseded row that was believed at some moment, once.
pub type PastTrees =
  | one_era(Era)
  | every_era(Shelves)  // Without copies, such a row may be anywhere in history.

// The rows that were closed in an era, and the copies of those that outlasted it.
pub data Era { closed: Subtree?, outlasting: Subtree? }

pub fn era_at(history: Shelves, outlasting: Shelves, moment: Micros) -> Era {
  shelf = shelf_of_day(rows.day_at(moment))
  Era { closed: history[shelf], outlasting: outlasting[shelf] }
}

// Returns any row that matches a window on that moment.
pub fn PastTrees.first_match(self, edit cache: PageCache, window: Window) -> Row?
    fails DriveError | Damaged {
  match self {
    :one_era(era) => {
      if search.first_match(edit cache, era.closed, window) is some(row) { return row }
      search.first_match(edit cache, era.outlasting, window)
    }
    :every_era(history) => first_match(edit cache, history, window, rows.day_at(window.believed_at))
  }
}

// Adds the rows that match a window on that moment to a list.
pub fn PastTrees.collect(self, edit cache: PageCache, window: Window, edit found: List<Row>)
    fails DriveError | Damaged {
  match self {
    :one_era(era) => collect(edit cache, [era.outlasting, era.closed], window, edit found)
    :every_era(history) => collect(edit cache, history, window, edit found)
  }
}

pub fn list_pages(edit cache: PageCache, shelves: Shelves) -> List<PageNumber>
    fails DriveError | Damaged {
  var pages = List<PageNumber>()
  for root in shelves {
    if root is some(subtree) { search.list_pages(edit cache, subtree, edit pages) }
  }

  pages
}
