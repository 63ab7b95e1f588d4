// The first release's log. A store that it wrote goes on using this one until its next migration.
//
// Each commit starts on a page of its own, so a torn write can't harm an earlier one. A page holds
// its checksum, the commit's label, and as many of the commit's changes as fit.
import crc
import ../drive { Drive, DriveError, PageNumber, page_size }
import ./layout { Damaged, Page, first_log_page, load_day, load_micros, store_day, store_micros }
import ./rows { Change, Micros }

const changes_at = 32
const change_size = 25
pub const changes_per_page = (page_size - changes_at) / change_size

// The log's pages are used again after each migration, under a new generation.
pub type FirstLog { generation: u64, capacity: Size, used: Size }

pub data Commit { at: Micros, changes: List<Change> }

// Every page of a commit has the same label. Its digest covers all of the changes, so pages that
// are left from a torn commit can't complete another one that was tried in its place.
data Label { generation: u64, at: Micros, start: PageNumber, change_count: u32, digest: u32 }

pub fn FirstLog.new(generation: u64, capacity: Size) -> FirstLog {
  FirstLog { generation, capacity, used: 0 }
}

pub fn pages_for(change_count: Size) -> Size { max(1, change_count.ceil_div(changes_per_page)) }

pub fn FirstLog.has_room(self, change_count: Size) -> Bool {
  pages_for(change_count) <= @capacity - @used
}

fn FirstLog.next_page(self) -> PageNumber { u32(first_log_page + @used) }

// Writes a commit, which is durable once this returns.
pub fn FirstLog.append(edit self, at: Micros, changes: [Change]) fails DriveError {
  require @has_room(changes.size)

  claim if succeeds {
    Drive.write returned _ and after Drive.write(_, _) returned _ { Drive.flush returned _ }
  }

  var body = List.filled(changes.size * change_size, u8(0))
  for index, change in changes { store_change(edit body[index * change_size..], change) }
  label = Label {
    generation: @generation,
    at,
    start: @next_page(),
    change_count: u32(changes.size),
    digest: crc.crc32c(0, body),
  }

  for index in 0..pages_for(changes.size) {
    part =
      body[index * changes_per_page * change_size..].first_items(changes_per_page * change_size)
    page = label.start + u32(index)
    var bytes = layout.blank_page()
    store_label(edit bytes, label)
    bytes[changes_at..changes_at + part.size].copy_from(part)
    layout.stamp(page, edit bytes)
    Drive.write(page, bytes)
  }

  Drive.flush()
  @used += pages_for(changes.size)
}

// Returns the next commit, or none at the end of the log, where the next one will be appended.
// `is_saved` says that there's known to be one more commit.
pub fn FirstLog.read_next(edit self, is_saved: Bool = false) -> Commit? fails DriveError | Damaged {
  commit = @read_whole_commit() else {
    if is_saved { fail Damaged { page: @next_page() } }
    layout.erase_stamps(@torn_pages_at_end())
    return none
  }

  @used += pages_for(commit.changes.size)
  commit
}

// Whether the disk has whole commits on just the pages that this log has used.
pub fn FirstLog.is_on_disk(self) -> Bool fails DriveError {
  var found = FirstLog.new(@generation, @capacity)
  while found.used < @used {
    commit = found.read_whole_commit() else return false
    found.used += pages_for(commit.changes.size)
  }

  found.used == @used
}

fn FirstLog.read_whole_commit(self) -> Commit? fails DriveError {
  if @used == @capacity { return none }
  var bytes = layout.blank_page()
  label = try @read_page(@next_page(), edit bytes)
  if label.start != @next_page() { return none }

  var changes = List<Change>()
  for index in 0..pages_for(label.change_count) {
    if index > 0 and @read_page(label.start + u32(index), edit bytes) != label { return none }
    for slot in 0..min(changes_per_page, label.change_count - changes.size) {
      changes.push(load_change(bytes[changes_at + slot * change_size..]))
    }
  }

  Commit { at: label.at, changes }
}

// A commit is only written once all those before it are durable. So if there's one beyond the end,
// the log didn't end with a torn write, and stopping there would lose acknowledged commits.
fn FirstLog.torn_pages_at_end(self) -> List<PageNumber> fails DriveError | Damaged {
  var torn = List<PageNumber>(), bytes = layout.blank_page()
  for index in @used..@capacity {
    page = u32(first_log_page + index)
    if @read_page(page, edit bytes) is some(label) and label.start > @next_page() {
      fail Damaged { page: @next_page() }
    }

    if layout.is_torn(page, bytes) { torn.push(page) }
  }

  torn
}

// Returns the page's label, if the page is whole and belongs to this generation.
fn FirstLog.read_page(self, page: PageNumber, edit bytes: Page) -> Label? fails DriveError {
  Drive.read(page, edit bytes)
  label = load_label(bytes)
  if label.generation == @generation and layout.is_stamped(page, bytes) { label } else { none }
}

fn store_label(edit bytes: Page, label: Label) {
  bytes.store_le32(4, label.change_count)
  bytes.store_le64(8, label.generation)
  store_micros(edit bytes, 16, label.at)
  bytes.store_le32(24, label.start)
  bytes.store_le32(28, label.digest)
}

fn load_label(bytes: Page) -> Label {
  Label {
    change_count: bytes.load_le32(4),
    generation: bytes.load_le64(8),
    at: load_micros(bytes, 16),
    start: bytes.load_le32(24),
    digest: bytes.load_le32(28),
  }
}

fn store_change(edit bytes: [u8], change: Change) {
  bytes.store_le64(0, change.license)
  store_day(edit bytes, 8, change.first_day)
  store_day(edit bytes, 12, change.last_day)
  bytes.store_le64(16, change.count else 0)
  bytes[24] = u8(change.count is not none)
}

fn load_change(bytes: [u8]) -> Change {
  Change {
    license: bytes.load_le64(0),
    first_day: load_day(bytes, 8),
    last_day: load_day(bytes, 12),
    count: if bytes[24] == 0 { none } else { bytes.load_le64(16) },
  }
}
