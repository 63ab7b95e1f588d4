// The index pages of a tree. Each holds a Subtree for each child, in order of their keys, and is
// searched where it lies, without being decoded.
import ../drive { page_size }
import ./cache { PageRef }
import ./layout { Page, load_day, load_micros, store_day, store_micros }
import ./leaf { Plan }
import ./rows { Day, Micros, Row }

const items_at = 16
pub const subtree_size = 56
pub const subtrees_per_page = (page_size - items_at) / subtree_size

// No two rows have the same key, since a license's rows that were believed together don't overlap.
// This order puts a license's current rows in order of date, and its history in order of age.
pub data Key { license: u64, known_until: Micros, last_day: Day }

pub fn key_of(row: Row) -> Key {
  Key { license: row.license, known_until: row.known_until, last_day: row.last_day }
}

pub inline fn Key.is_before(self, other: Key) -> Bool {
  if @license != other.license { return @license < other.license }
  if @known_until != other.known_until { return @known_until < other.known_until }
  @last_day < other.last_day
}

// The smallest span on each timeline that covers some rows.
pub data Bounds { first_day: Day, last_day: Day, known_from: Micros, known_until: Micros }

pub fn bounds_of(row: Row) -> Bounds {
  Row { first_day, last_day, known_from, known_until, .. } = row
  Bounds { first_day, last_day, known_from, known_until }
}

pub fn Bounds.union(self, other: Bounds) -> Bounds {
  Bounds {
    first_day: min(@first_day, other.first_day),
    last_day: max(@last_day, other.last_day),
    known_from: min(@known_from, other.known_from),
    known_until: max(@known_until, other.known_until),
  }
}

// What a tree's leaves hold.
pub trait Item: Owned + Copy + Equal {
  // This many fit in a leaf whatever they hold.
  const sure_to_fit: Int

  key(self) -> Key uses nothing
  bounds(self) -> Bounds uses nothing

  // Returns a leaf with as many of the items as fit, and their number.
  pack(items: [Self]) -> (Page, Size) uses nothing
  unpack(page: Page) -> List<Self> uses nothing
}

pub Row is Item {
  sure_to_fit = leaf.sure_rows

  fn key(self) -> Key { key_of(self) }
  fn bounds(self) -> Bounds { bounds_of(self) }

  fn pack(rows: [Row]) -> (Page, Size) {
    plan = Plan(rows)
    (plan.page(rows[..plan.size]), plan.size)
  }

  fn unpack(page: Page) -> List<Row> { leaf.rows_of(page) }
}

// A page and all that's below it. A leaf's level is 0. No subtree is empty.
pub data Subtree { ref: PageRef, level: u8, last_key: Key, bounds: Bounds }

pub inline fn item_count(page: Page) -> Size { page.load_le16(0) }

pub fn index_page(children: [Subtree]) -> Page {
  var page = layout.blank_page()
  page.store_le16(0, u16(children.size))
  for index, child in children {
    store_subtree(edit page[items_at + index * subtree_size..], child)
  }

  page
}

pub inline fn child_at(page: Page, index: Size) -> Subtree {
  load_subtree(page[items_at + index * subtree_size..][..subtree_size])
}

pub fn children_of(page: Page) -> List<Subtree> {
  List.filled_by(item_count(page), index => child_at(page, index))
}

// Returns the position of the first child whose last key isn't before this one.
pub fn seek(page: Page, key: Key) -> Size {
  first_where(0, item_count(page), index => {
    not load_key(page[items_at + index * subtree_size..]).is_before(key)
  })
}

// Returns the first position that passes a test, or else `end`. All later ones have to pass too.
pub inline fn first_where(start: Int, end: Int, passes: fn(Int) -> Bool) -> Int {
  var low = start, size = end - start
  while size > 1 {
    invariant start <= low and low + size <= end and (size >= 1 or size == end - start)
    invariant low == start or not passes(low - 1)
    invariant low + size == end or any at in start..low + size { passes(at) }

    half = size >> 1
    low += half * Int(not passes(low + half - 1))
    size -= half
  }

  if size == 1 { low + Int(not passes(low)) } else { low }
}

pub fn store_subtree(edit bytes: [u8], subtree: Subtree) {
  store_key(edit bytes, subtree.last_key)
  store_day(edit bytes, 20, subtree.bounds.first_day)
  store_micros(edit bytes, 24, subtree.bounds.known_from)
  store_micros(edit bytes, 32, subtree.bounds.known_until)
  store_day(edit bytes, 40, subtree.bounds.last_day)
  bytes.store_le32(44, subtree.ref.page)
  bytes.store_le32(48, subtree.ref.checksum)
  bytes[52] = subtree.level
}

pub inline fn load_subtree(bytes: [u8]) -> Subtree {
  Subtree {
    last_key: load_key(bytes),
    bounds: Bounds {
      first_day: load_day(bytes, 20),
      known_from: load_micros(bytes, 24),
      known_until: load_micros(bytes, 32),
      last_day: load_day(bytes, 40),
    },
    ref: PageRef { page: bytes.load_le32(44), checksum: bytes.load_le32(48) },
    level: bytes[52],
  }
}

inline fn store_key(edit bytes: [u8], key: Key) {
  bytes.store_le64(0, key.license)
  store_micros(edit bytes, 8, key.known_until)
  store_day(edit bytes, 16, key.last_day)
}

inline fn load_key(bytes: [u8]) -> Key {
  Key {
    license: bytes.load_le64(0),
    known_until: load_micros(bytes, 8),
    last_day: load_day(bytes, 16),
  }
}
