// What has changed since the last migration. It's kept in memory, and rebuilt from the log.
import ./node { Key, key_of }
import ./rows { Change, Day, Micros, Row, still_believed }
import ./search { Window }
import ./timeline { Timeline }

// Before a correction, the rows that it overlaps are adopted from the current tree. From then on
// the timeline speaks for them, and their copies in the tree are ignored.
type Entry {
  timeline: Timeline,
  adopted: List<Day> = [],  // The last day of each adopted row, in order.
}

pub type Pending { licenses: Map<u64, Entry> }

// What a migration has to do to the trees. Each list is in order of its keys.
pub data Migration { adopted: List<Key> = [], current: List<Row> = [], superseded: List<Row> = [] }

pub fn Pending.new() -> Pending { Pending { licenses: Map() } }

fn Pending.entry(edit self, license: u64) -> edit Entry {
  @licenses.get_or_insert_by(license, () => Entry { timeline: Timeline() })
}

// Takes over a row of the current tree, unless it has already. This changes no answer.
pub fn Pending.adopt(edit self, row: Row) {
  edit entry = @entry(row.license)
  at = entry.adopted.partition_point(day => day < row.last_day)
  if entry.adopted.get(at) == row.last_day { return }
  entry.adopted.insert(at, row.last_day)
  entry.timeline.insert(row)
}

pub fn Pending.has_adopted(self, row: Row) -> Bool {
  entry = @licenses.get(row.license) else return false
  entry.adopted.get(entry.adopted.partition_point(day => day < row.last_day)) == row.last_day
}

// The stored rows that the change overlaps have to be adopted first.
pub fn Pending.correct(edit self, change: Change, now: Micros) {
  @entry(change.license).timeline.correct(change, now)
}

pub fn Pending.find(self, license: u64, day: Day, known_at: Micros) -> Row? {
  (try @licenses.get(license)).timeline.find(day, known_at)
}

// Returns the rows in a window, in no particular order.
pub fn Pending.matching(self, window: Window) -> List<Row> {
  var found = List<Row>()
  if window.first_license != window.last_license {
    for _, entry in @licenses { entry.add_matching(window, edit found) }
  } else if @licenses.get(window.first_license) is some(entry) {
    entry.add_matching(window, edit found)
  }

  found
}

fn Entry.add_matching(self, window: Window, edit found: List<Row>) {
  found.append(@timeline.current.filter(row => window.matches(row)))
  found.append(@timeline.superseded.filter(row => window.matches(row)))
}

pub fn Pending.migration(self) -> Migration {
  var migration = Migration {}
  for license in @licenses.keys().sorted() {
    entry = @licenses.get(license) else panic("it's one of the keys")
    for last_day in entry.adopted {
      migration.adopted.push(Key { license, known_until: still_believed, last_day })
    }

    migration.current.extend(entry.timeline.current)
    start = migration.superseded.size
    migration.superseded.extend(entry.timeline.superseded)
    migration.superseded[start..].sort_with((a, b) => key_of(a).is_before(key_of(b)))
  }

  migration
}
