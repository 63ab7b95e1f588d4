// The log of the commits since the last migration.
//
// It's one stream of records, on a chain of pages that each point to the one before. A commit never
// overwrites a page of the chain, so a torn write can't harm an earlier commit. To share the last
// page, it writes a longer copy of that page somewhere else.
import crc
import leb128
import ../drive { Drive, DriveError, PageNumber, page_size }
import ./cache { PageRef }
import ./layout { Damaged, Page, first_log_page }
import ./space { Space }

const stream_at = 40
pub const bytes_per_page = page_size - stream_at

// Page 0 is a header's, so it's never in the log.
const no_page = PageRef { page: 0, checksum: 0 }

// Every page that a commit writes has the same label. Its digest covers the whole record, so pages
// that are left from a torn commit can't complete another one that was tried in its place.
data Label {
  generation: u64,
  number: u64,  // The first commit of a generation has the number 1.
  digest: u32,
  replaced: PageNumber,  // The page that this commit wrote a longer copy of, or 0.
}

// The log's pages are used again after each migration, under a new generation.
pub type CommitLog {
  generation: u64,
  space: Space,
  free_pages: Size,
  commits: u64 = 0,
  last: PageRef = no_page,
  before_last: PageRef = no_page,
  tail: List<u8> = [],  // The last page's part of the stream.

  // The last commit's shorter copy is kept for one more commit. If the last page is damaged before
  // the header counts that commit, the earlier commits on it are then still there.
  replaced: PageNumber = 0,
}

pub fn CommitLog.new(generation: u64, capacity: Size) -> CommitLog {
  CommitLog { generation, space: Space.new(first_log_page, []), free_pages: capacity }
}

// A record comes after its size.
fn framed_size(record: [u8]) -> Size { max(1, record.size.bit_width().ceil_div(7)) + record.size }

// `room` is how much of the stream a page holds. Tests lower it, to fill the log with a few
// commits.
pub fn CommitLog.has_room(self, record: [u8], room: Size = bytes_per_page) -> Bool {
  framed_size(record).ceil_div(room) <= @free_pages
}

// It's worth one more write to save a quarter of a page.
fn CommitLog.should_share(self, size: Size, room: Size) -> Bool {
  pages = (@tail.size + size).ceil_div(room)
  @commits > 0
    and pages <= @free_pages
    and (pages == size.ceil_div(room) or 4 * @tail.size < 3 * room)
}

// Writes a commit, which is durable once this returns. If it fails, the log has to be recovered.
pub fn CommitLog.append(edit self, record: [u8], room: Size = bytes_per_page) fails DriveError {
  require @has_room(record, room)

  claim if succeeds {
    Drive.write returned _ and after Drive.write(_, _) returned _ { Drive.flush returned _ }
  }

  is_sharing = @should_share(framed_size(record), room)
  label = Label {
    generation: @generation,
    number: @commits + 1,
    digest: crc.crc32c(0, record),
    replaced: if is_sharing { @last.page } else { 0 },
  }

  if is_sharing { @last = @before_last } else { @tail.clear() }
  leb128.put(edit @tail, u64(record.size))
  @tail.extend(record)

  pages = @tail.size.ceil_div(room)
  for index in 0..pages {
    written = write_page(
      @space.allocate(),
      label,
      @last,
      @tail.chunk_up_to(index, room),
      index + 1 == pages,
    )
    (@before_last, @last) = (@last, written)
  }

  Drive.flush()
  if pages > 1 { @tail = copy @tail[(pages - 1) * room..] }
  @commits += 1
  @free_pages -= pages
  if @replaced != 0 {
    @space.release([@replaced])
    @free_pages += 1
  }

  @replaced = label.replaced
}

fn write_page(
  page: PageNumber,
  label: Label,
  previous: PageRef,
  part: [u8],
  is_last: Bool,
) -> PageRef fails DriveError {
  var bytes = layout.blank_page()
  bytes.store_le16(4, u16(part.size))
  bytes[6] = u8(is_last)
  bytes.store_le64(8, label.generation)
  bytes.store_le64(16, label.number)
  bytes.store_le32(24, label.digest)
  bytes.store_le32(28, label.replaced)
  bytes.store_le32(32, previous.page)
  bytes.store_le32(36, previous.checksum)
  bytes[stream_at..stream_at + part.size].copy_from(part)
  layout.stamp(page, edit bytes)
  Drive.write(page, bytes)
  PageRef { page, checksum: bytes.load_le32(0) }
}

// Whether the disk has each page of this log's chain.
pub fn CommitLog.is_on_disk(self) -> Bool fails DriveError {
  var ref = @last, bytes = layout.blank_page()
  while ref != no_page {
    Drive.read(ref.page, edit bytes)
    if bytes.load_le32(0) != ref.checksum or not layout.is_stamped(ref.page, bytes) { return false }
    ref = previous_of(bytes)
  }

  true
}

fn previous_of(bytes: Page) -> PageRef {
  PageRef { page: bytes.load_le32(32), checksum: bytes.load_le32(36) }
}

// A whole page of this generation.
type Link {
  ref: PageRef,
  previous: PageRef,
  number: u64,
  replaced: PageNumber,
  is_last: Bool,
  part: List<u8>,
}

// Returns the log's links, and its torn pages.
fn read_pages(generation: u64, capacity: Size) -> (Map<PageNumber, Link>, List<PageNumber>)
    fails DriveError {
  var links = Map<PageNumber, Link>(), torn = List<PageNumber>(), bytes = layout.blank_page()
  for index in 0..capacity {
    page = u32(first_log_page + index)
    Drive.read(page, edit bytes)
    if layout.is_torn(page, bytes) { torn.push(page) }
    if bytes.load_le64(8) != generation or not layout.is_stamped(page, bytes) { continue }
    links[page] = Link {
      ref: PageRef { page, checksum: bytes.load_le32(0) },
      previous: previous_of(bytes),
      number: bytes.load_le64(16),
      replaced: bytes.load_le32(28),
      is_last: bytes[6] == 1,
      part: copy bytes[stream_at..stream_at + bytes.load_le16(4)],
    }
  }

  (links, torn)
}

// Returns the pages of the chain that ends at a link, in order.
fn chain_to(links: Map<PageNumber, Link>, last: Link) -> List<PageNumber> fails Damaged {
  var pages: List<PageNumber> = [last.ref.page], previous = last.previous
  for _ in 0..links.size {
    if previous == no_page { return pages.reversed() }
    link = links.get(previous.page) else break
    if link.ref != previous { break }
    pages.push(previous.page)
    previous = link.previous
  }

  fail Damaged { page: previous.page }
}

// A commit is only written once all those before it are durable. So only the newest can be torn,
// and stopping any earlier would lose acknowledged commits.
fn newest_chain(links: Map<PageNumber, Link>) -> List<PageNumber> fails Damaged {
  newest = links.map((_, link) => link.number).max() else return []
  var damaged = Damaged { page: first_log_page }
  for number in [newest, newest - 1] {
    if number == 0 { return [] }
    for _, link in links {
      if link.number != number or not link.is_last { continue }
      return chain_to(links, link) catch broken {
        damaged = broken
        continue
      }
    }
  }

  fail damaged
}

// Visits the record of each whole commit, and returns the log, ready for the next one. `saved` is
// how many commits are known to have been durable.
pub fn CommitLog.recover(generation: u64, capacity: Size, saved: u64, visit: fn([u8])) -> CommitLog
    fails DriveError | Damaged {
  claim if succeeds { result.commits >= saved }
  claim if fails Damaged(_) { Drive.write never called }

  var (links, torn) = read_pages(generation, capacity)
  var log = CommitLog.from_links(generation, capacity, edit links, visit)

  // The next commit went on the first pages that are free, and isn't on one of them.
  while log.commits < saved {
    page = log.space.allocate()
    if links.get(page)?.number != log.commits + 1 { fail Damaged { page } }
  }

  layout.erase_stamps(torn)
  log
}

fn CommitLog.from_links(
  generation: u64,
  capacity: Size,
  edit links: Map<PageNumber, Link>,
  visit: fn([u8]),
) -> CommitLog fails Damaged {
  chain = newest_chain(links)
  last = copy links[chain.last() else return CommitLog(generation, capacity)]

  var stream = List<u8>()
  for page in chain {
    stream.append(links[page].part.take())
    var at = 0, used = 0
    while leb128.read(stream, edit at) is some(size) and size <= stream.size - at {
      used = at + Int(size)
      visit(stream[at..used])
      at = used
    }

    stream.remove_range(0, used)
  }

  in_use = if last.replaced == 0 { chain } else { chain + [last.replaced] }
  CommitLog {
    generation,
    free_pages: capacity - in_use.size,
    space: Space.new(first_log_page, in_use),
    commits: last.number,
    last: last.ref,
    before_last: last.previous,
    tail: last.part,
    replaced: last.replaced,
  }
}
