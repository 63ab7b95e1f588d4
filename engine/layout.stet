// Where things are on the disk, and how a page is told from a torn or damaged one.
//
// Pages 0 and 1 hold two copies of the header. The log comes next, and the trees' pages after it.
// All numbers are little-endian.
import crc
import ../drive { Drive, DriveError, PageNumber, page_size }

pub const first_log_page = 2

pub type Page = [u8; page_size]

// The page doesn't hold what the store wrote there.
pub data Damaged { page: PageNumber }

Damaged is Shown {
  fn text(self) -> Text { "page {@page} is damaged" }
}

pub fn blank_page() -> Page { [0; page_size] }

// The checksum covers the page's number too, so a page that's written to the wrong place fails it.
pub fn checksum(page: PageNumber, bytes: [u8]) -> u32 { crc.crc32c(page, bytes) }

// A page of the header or the log begins with the checksum of the rest of it.
pub fn stamp(page: PageNumber, edit bytes: Page) { bytes.store_le32(0, checksum(page, bytes[4..])) }

pub fn is_stamped(page: PageNumber, bytes: Page) -> Bool {
  bytes.load_le32(0) == checksum(page, bytes[4..])
}

// Whether the page has a stamp that the rest of it doesn't match.
pub fn is_torn(page: PageNumber, bytes: Page) -> Bool {
  bytes.load_le32(0) != 0 and not is_stamped(page, bytes)
}

// A second torn write could supply just what a torn page lacks, and so bring back a commit that was
// found not to be saved. It can't once the stamp is gone. The rest of the page is left as it is,
// since it may be all that's left of a damaged commit.
pub fn erase_stamps(pages: [PageNumber]) fails DriveError {
  claim if succeeds {
    after Drive.write(_, _) returned _ { Drive.flush returned _ }
  }

  if pages.is_empty() { return }
  var bytes = blank_page()
  for page in pages {
    Drive.read(page, edit bytes)
    bytes.store_le32(0, 0)
    Drive.write(page, bytes)
  }

  Drive.flush()
}

pub inline fn load_day(bytes: [u8], at: Int) -> i32 { i32.wrap(bytes.load_le32(at)) }
pub inline fn load_micros(bytes: [u8], at: Int) -> Int { Int.wrap(bytes.load_le64(at)) }
pub inline fn store_day(edit bytes: [u8], at: Int, day: i32) { bytes.store_le32(at, u32.wrap(day)) }

pub inline fn store_micros(edit bytes: [u8], at: Int, micros: Int) {
  bytes.store_le64(at, u64.wrap(micros))
}
