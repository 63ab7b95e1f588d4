// The header, from which everything else on the disk is found.
//
// Its two copies are written one after the other, so a crash can tear only one. They're the same at
// all other times, so damage to one never takes the store back to an older state.
//
// It counts the log's commits, so that a damaged end of the log isn't taken for a torn one. The
// first copy is written along with each commit, and the second once that's durable.
//
// It also has a digest of all the commits, since after a backup is restored there may be as many as
// before, and not the same ones.
import xxh
import ../drive { Drive, DriveError, PageNumber }
import ./format { Format, for_new_store }
import ./layout { Damaged, Page, load_day, load_micros, store_day, store_micros }
import ./node { Subtree }
import ./rows { Day, Micros, end_of_time }
import ./shelves { PastTrees, Shelves }

// Where one kind of tree has its shelves' roots. Each takes `size` bytes, and ends with its
// Subtree.
data Roots { start: Size, stride: Size, size: Size }

const root_size = 64

// Where each field is. The first four bytes are the page's checksum.
const magic_at = 4
const log_pages_at = 12
const generation_at = 16
const sealed_through_at = 24

// These two kinds of root alternate.
const current_roots = Roots { start: 32, stride: 2 * root_size, size: root_size }
const history_roots = Roots { ..current_roots, start: current_roots.start + root_size }
const commits_at = current_roots.end()
const reason_roots = Roots { start: commits_at + 8, stride: root_size, size: root_size }
const migrated_digest_at = reason_roots.end()
const digest_at = migrated_digest_at + 8
const first_ending_at = digest_at + 8

// These have less padding than the others, so that they fit on the page.
const outlasting_roots = Roots { start: first_ending_at + 4, stride: 60, size: 60 }

// A Drive doesn't say where it ends, so the search for a store with no header needs a limit.
const tree_pages_searched = 16

pub data Header {
  generation: u64,  // Only log pages of this generation count.
  log_pages: u32,
  sealed_through: Micros,               // The moment of the last commit before those in the log.
  current: Shelves = shelves.empty,     // The rows that were believed at that moment.
  history: Shelves = shelves.empty,     // Those that had been superseded.
  outlasting: Shelves = shelves.empty,  // Copies of those, by the eras that they outlasted.
  reasons: Shelves = shelves.empty,     // Those of the commits up to that moment.
  first_ending: Day = end_of_time,      // No row on the open shelf ends before this day.
  format: Format = for_new_store,
  commits: u64 = 0,          // How many the log has. Earlier builds left this at 0.
  migrated_digest: u64 = 0,  // That of the commits before those in the log.
  digest: u64 = 0,           // That of the log's too. Earlier builds left both at 0.
}

// The trees to search for the superseded rows that were believed at a moment.
pub fn Header.history_at(self, moment: Micros) -> PastTrees {
  if @format.has_copies {
    :one_era(shelves.era_at(@history, @outlasting, moment))
  } else {
    :every_era(@history)
  }
}

// The header as it was before the log's first commit.
pub fn Header.without_log(self) -> Header {
  Header { ..self, commits: 0, digest: @migrated_digest }
}

// The header once the log has one more record.
pub fn Header.after(self, record: [u8]) -> Header {
  Header { ..self, commits: @commits + 1, digest: xxh.xxh64(record, seed: @digest) }
}

// The header's two copies, as they were read. One that's torn or damaged is none.
pub type Copies {
  pub readonly trusted: Header,  // The log has to have every commit that this one counts.
  pub readonly other: Header?,
  other_page: PageNumber,
}

pub fn save(header: Header) fails DriveError {
  // Both copies are written, and they're never at risk together.
  claim if succeeds {
    Drive.write(0, _) returned _ and Drive.write(1, _) returned _
  }

  claim before Drive.write(_, _) {
    after Drive.write(_, _) returned _ { Drive.flush returned _ }
  }

  claim if succeeds {
    after Drive.write(_, _) returned _ { Drive.flush returned _ }
  }

  save_copy(0, header)
  save_copy(1, header)
}

// Writes the header that a commit will leave, which stops any other store from writing over that
// commit. The commit's own flush makes it durable.
pub fn announce(header: Header) fails DriveError { write_copy(0, header) }

// Records that the commit which was announced is durable.
pub fn confirm(header: Header) fails DriveError {
  claim if succeeds {
    Drive.write(1, _) returned _ and after Drive.write(_, _) returned _ { Drive.flush returned _ }
  }

  save_copy(1, header)
}

fn save_copy(page: PageNumber, header: Header) fails DriveError {
  write_copy(page, header)
  Drive.flush()
}

fn write_copy(page: PageNumber, header: Header) fails DriveError {
  var bytes = layout.blank_page()
  bytes[magic_at..log_pages_at].copy_from(header.format.magic)
  bytes.store_le32(log_pages_at, header.log_pages)
  bytes.store_le64(generation_at, header.generation)
  store_micros(edit bytes, sealed_through_at, header.sealed_through)
  current_roots.store(edit bytes, header.current)
  history_roots.store(edit bytes, header.history)
  reason_roots.store(edit bytes, header.reasons)
  outlasting_roots.store(edit bytes, header.outlasting)
  bytes.store_le64(commits_at, header.commits)
  bytes.store_le64(migrated_digest_at, header.migrated_digest)
  bytes.store_le64(digest_at, header.digest)

  // It's counted back from the end, so that the zeros which earlier builds left are right.
  store_day(edit bytes, first_ending_at, end_of_time -% header.first_ending)
  layout.stamp(page, edit bytes)
  Drive.write(page, bytes)
}

// Returns none if no store was ever completely created on the disk. To tell that from a store that
// has lost its header, it looks where a log of this size would be, and at the first tree pages.
pub fn recover(log_pages: Size) -> Copies? fails DriveError | Damaged {
  // A program that died may have left writes that can be read but aren't durable. A power cut could
  // take back an answer that came from those, or tear one copy while the other is being mended.
  Drive.flush()
  if read() is some(copies) { return copies }

  // A creation that's cut short can only leave something on page 0. A store's first commit is on
  // the log's first page, and that's never blank again, though it may be torn.
  var bytes = layout.blank_page()
  for page in 1..layout.first_log_page + log_pages + tree_pages_searched {
    Drive.read(u32(page), edit bytes)
    if bytes != layout.blank_page() { fail Damaged { page: 0 } }
  }

  none
}

// Returns none if neither copy is whole.
pub fn read() -> Copies? fails DriveError {
  var first = layout.blank_page(), second = layout.blank_page()
  Drive.read(0, edit first)
  Drive.read(1, edit second)

  // The first copy may count a commit that wasn't saved. It's the newer one if a migration was cut
  // short, and the older one if the disk dropped a write.
  (one, other) = (decode(0, first), decode(1, second))
  if other is some(trusted) and trusted.generation >= (one?.generation else 0) {
    Copies { trusted, other: one, other_page: 0 }
  } else if one is some(trusted) {
    Copies { trusted, other, other_page: 1 }
  } else {
    none
  }
}

// The header that a store last wrote, or began to write.
pub fn Copies.latest(self) -> Header {
  if @other is some(other) and other.progress() > @trusted.progress() { other } else { @trusted }
}

// Whether the second copy is the latest too. If it isn't, the last commit may only have been begun.
pub fn Copies.is_confirmed(self) -> Bool { @other_page == 0 and @trusted == @latest() }

fn Header.progress(self) -> (u64, u64) { (@generation, @commits) }

// Saves a header over each copy that differs. The trusted one is last, since the other may be torn.
pub fn Copies.mend(self, header: Header) fails DriveError {
  if @other != header { save_copy(@other_page, header) }
  if @trusted != header { save_copy(1 - @other_page, header) }
}

fn decode(page: PageNumber, bytes: Page) -> Header? {
  format = try Format.all.first_where(it => bytes[magic_at..].starts_with(it.magic))
  if not layout.is_stamped(page, bytes) { return none }
  var header = Header {
    log_pages: bytes.load_le32(log_pages_at),
    generation: bytes.load_le64(generation_at),
    sealed_through: load_micros(bytes, sealed_through_at),
    first_ending: end_of_time -% load_day(bytes, first_ending_at),
    format,
    commits: bytes.load_le64(commits_at),
    migrated_digest: bytes.load_le64(migrated_digest_at),
    digest: bytes.load_le64(digest_at),
  }

  current_roots.load(bytes, edit header.current)
  history_roots.load(bytes, edit header.history)
  reason_roots.load(bytes, edit header.reasons)
  outlasting_roots.load(bytes, edit header.outlasting)
  header
}

fn Roots.end(self) -> Size { @start + @stride * shelves.shelf_count }

// A root's first byte says whether its shelf has a tree.
inline fn Roots.store(self, edit bytes: Page, roots: Shelves) {
  for shelf, root in roots {
    subtree = root else continue
    at = @start + @stride * shelf
    bytes[at] = 1
    node.store_subtree(edit bytes[at + @size - node.subtree_size..], subtree)
  }
}

// It leaves a root alone if its shelf has no tree.
inline fn Roots.load(self, bytes: Page, edit roots: Shelves) {
  for shelf, edit root in roots {
    at = @start + @stride * shelf
    if bytes[at] != 0 {
      root = node.load_subtree(bytes[at + @size - node.subtree_size..])
    }
  }
}
