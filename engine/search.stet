// Finds rows in a tree, and reads only the pages whose keys and time bounds allow a match.
import ../drive { DriveError, PageNumber }
import ./cache { PageCache }
import ./layout { Damaged, Page }
import ./leaf { Leaf }
import ./node { Bounds, Item, Key, Subtree }
import ./rows { Day, Micros, Row, still_believed }

// Matches the rows of some licenses that apply on any of some days, that had been recorded by one
// moment, and that were still believed at another.
pub data Window {
  first_license: u64,
  last_license: u64,
  first_day: Day,
  last_day: Day,
  recorded_by: Micros,
  believed_at: Micros,
} where believed_at < still_believed

pub fn Window.point(license: u64, day: Day, known_at: Micros) -> Window {
  Window {
    first_license: license,
    last_license: license,
    first_day: day,
    last_day: day,
    recorded_by: known_at,
    believed_at: known_at,
  }
}

// Matches the rows of a license on some days, whenever they were believed.
pub fn Window.ever(license: u64, first_day: Day, last_day: Day) -> Window {
  Window {
    first_license: license,
    last_license: license,
    first_day,
    last_day,
    recorded_by: Int.max_value(),
    believed_at: Int.min_value(),
  }
}

// Narrows it to the current rows, among which a search can go straight to the first day.
pub fn Window.only_current(self) -> Window { Window { ..self, believed_at: still_believed - 1 } }

fn Window.matches(self, row: Row) -> Bool {
  @first_license <= row.license <= @last_license and @meets(node.bounds_of(row))
}

fn Window.meets(self, bounds: Bounds) -> Bool {
  bounds.first_day <= @last_day
    and @first_day <= bounds.last_day
    and bounds.known_from <= @recorded_by
    and @believed_at < bounds.known_until
}

// No row before this key matches.
fn Window.start_key(self) -> Key {
  Key { license: @first_license, known_until: @believed_at + 1, last_day: @first_day }
}

// Once a row has reached this key, none after it matches, since current rows don't overlap.
fn Window.end_key(self) -> Key {
  Key { license: @last_license, known_until: still_believed, last_day: @last_day }
}

// What happened to one license's days between two moments. Its rows are those that were believed at
// either moment or in between. Its reasons are those given after `earlier`, and up to `later`.
pub data Scope { license: u64, first_day: Day, last_day: Day, earlier: Micros, later: Micros }

pub fn Scope.ever(license: u64, days: (Day, Day)) -> Scope {
  Scope {
    license,
    first_day: days.0,
    last_day: days.1,
    earlier: Int.min_value(),
    later: Int.max_value(),
  }
}

pub fn Scope.days(self) -> (Day, Day) { (@first_day, @last_day) }

pub fn Scope.has_commit(self, at: Micros) -> Bool { @earlier < at <= @later }

// Matches its rows.
pub fn Scope.window(self) -> Window {
  Window {
    ..Window.ever(@license, @first_day, @last_day),
    recorded_by: @later,
    believed_at: @earlier,
  }
}

// Visits the matching rows in order of their keys, until `visit` returns false.
pub fn scan(edit cache: PageCache, root: Subtree?, window: Window, visit: fn(Row) -> Bool)
    fails DriveError | Damaged {
  scan_leaves(edit cache, root, window, page => scan_leaf(page, window, visit))
}

// Visits the leaves that may have a match, in order, until `visit` returns false.
pub fn scan_leaves(edit cache: PageCache, root: Subtree?, window: Window, visit: fn(Page) -> Bool)
    fails DriveError | Damaged {
  if root is some(subtree) and window.meets(subtree.bounds) {
    _ = scan_subtree(edit cache, subtree, window, visit)
  }
}

pub fn first_match(edit cache: PageCache, root: Subtree?, window: Window) -> Row?
    fails DriveError | Damaged {
  var found: Row? = none
  scan(edit cache, root, window, row => {
    found = row
    false
  })

  found
}

// Returns whether the scan should go on.
fn scan_subtree(
  edit cache: PageCache,
  subtree: Subtree,
  window: Window,
  visit: fn(Page) -> Bool,
) -> Bool fails DriveError | Damaged {
  edit page = cache.read(subtree.ref)
  if subtree.level == 0 { return visit(page) }

  (start, end) = (node.seek(page, window.start_key()), node.item_count(page))
  for index in start..end {
    // Reading a child may have evicted this page, so it's looked up each time.
    child = node.child_at(cache.read(subtree.ref), index)

    // allow(may-not-terminate): each call is a level lower in the tree.
    if window.meets(child.bounds) and not scan_subtree(edit cache, child, window, visit) {
      return false
    }

    if not child.last_key.is_before(window.end_key()) { return false }
  }

  true
}

fn scan_leaf(page: Page, window: Window, visit: fn(Row) -> Bool) -> Bool {
  if leaf.is_wide(page) {
    return leaf.rows_of(page).all(row => not window.matches(row) or visit(row))
  }

  packed = Leaf(page)
  first_run =
    node.first_where(0, packed.run_count, run => packed.license(run) >= window.first_license)
  for run in first_run..packed.run_count {
    license = packed.license(run)
    if license > window.last_license { return false }
    (start, end) = (packed.run_start(run), packed.run_end(run))

    // Current rows are in order of date, and superseded ones in order of age.
    is_current = packed.known_until(start) == still_believed
    first = if is_current {
      node.first_where(start, end, index => packed.last_day(index) >= window.first_day)
    } else {
      node.first_where(start, end, index => packed.known_until(index) > window.believed_at)
    }

    for index in first..end {
      if packed.first_day(index) > window.last_day {
        if is_current { break }
      } else if packed.known_from(index) <= window.recorded_by
          and packed.last_day(index) >= window.first_day
          and not visit(packed.row(license, index)) {
        return false
      }
    }
  }

  true
}

// Adds the numbers of a subtree's pages to a list, without reading its leaves.
pub fn list_pages(edit cache: PageCache, subtree: Subtree, edit pages: List<PageNumber>)
    fails DriveError | Damaged {
  pages.push(subtree.ref.page)
  if subtree.level == 0 { return }
  for child in node.children_of(cache.read(subtree.ref)) {
    // allow(may-not-terminate): each call is a level lower in the tree.
    list_pages(edit cache, child, edit pages)
  }
}
