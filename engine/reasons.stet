// The reasons that have been migrated. They have trees of their own, so a search for rows reads
// none of them. Like history, they're shelved by era, and are in order of license and age.
//
// A leaf has its number of reasons, and then each one as it differs from the one before.
import leb128
import ../drive { DriveError, page_size }
import ./cache { PageCache }
import ./layout { Damaged, Page }
import ./node { Bounds, Item, Key }
import ./rewrite { Rewriter }
import ./rows { Day, Micros, end_of_time }
import ./search { Scope }
import ./shelves { Shelves }

pub const most_reason_bytes = 300

// Why the commit at a moment gave a license its count on some days. The text isn't empty, and no
// later correction in that commit names any of the days.
//
// A rewording is kept as a reason of its own moment, beside the one that it replaces, so that the
// answers about earlier moments stay as they were. It has all the days that it was given, and only
// applies to those on which its commit has a step.
pub data Reason {
  license: u64,
  at: Micros,
  first_day: Day,
  last_day: Day,
  text: Text,
  rewords: Micros? = none,  // In a rewording, the moment of the commit that it's about.
}

// The moment of the commit that it explains.
pub fn Reason.commit(self) -> Micros { @rewords else @at }

const reasons_at = 2

// This is added to the size of a rewording's text. No text is so long.
const rewording_mark = 512
const blank = Reason { license: 0, at: 0, first_day: 0, last_day: 0, text: "" }

pub Reason is Item {
  sure_to_fit = (page_size - reasons_at) / (6 * leb128.max_size + most_reason_bytes)

  fn key(self) -> Key {
    Key { license: @license, known_until: @at, last_day: @last_day }
  }

  fn bounds(self) -> Bounds {
    Bounds { first_day: @first_day, last_day: @last_day, known_from: @at, known_until: @at }
  }

  fn pack(reasons: [Reason]) -> (Page, Size) {
    var page = layout.blank_page(), end = reasons_at, size = 0, bytes = List<u8>()
    for reason in reasons {
      bytes.clear()
      if size == 0 {
        put(edit bytes, reason, blank)
      } else {
        put(edit bytes, reason, reasons[size - 1])
      }

      if bytes.size > page_size - end { break }
      page[end..end + bytes.size].copy_from(bytes)
      end += bytes.size
      size += 1
    }

    page.store_le16(0, u16(size))
    (page, size)
  }

  fn unpack(page: Page) -> List<Reason> {
    var reasons = List<Reason>(), at = reasons_at
    for index in 0..node.item_count(page) {
      reason = if index == 0 {
        load(page, edit at, blank)
      } else {
        load(page, edit at, reasons[index - 1])
      }

      reasons.push(reason)
    }

    reasons
  }
}

// A period with no end has the length 0. A text that's the same as the one before has the size 0,
// so the parts of a correction that was split don't repeat it. A rewording ends with its commit's
// moment.
fn put(edit bytes: List<u8>, reason: Reason, previous: Reason) {
  Reason { license, at, first_day, last_day, text, rewords } = reason
  leb128.put(edit bytes, license -% previous.license)
  leb128.put_zigzag(edit bytes, at -% previous.at)
  leb128.put_zigzag(edit bytes, first_day - previous.first_day)
  leb128.put(edit bytes, if last_day == end_of_time { 0 } else { u64(last_day - first_day + 1) })
  size = if text == previous.text { 0 } else { text.size }
  leb128.put(edit bytes, u64(if rewords is none { size } else { size + rewording_mark }))
  bytes.extend(text.bytes[..size])
  if rewords is some(commit) { leb128.put_zigzag(edit bytes, at -% commit) }
}

// A page is trusted here, since the cache has checked its checksum.
fn load(page: Page, edit at: Int, previous: Reason) -> Reason {
  license = previous.license +% next(page, edit at)
  moment = previous.at +% leb128.from_zigzag(next(page, edit at))
  first_day = i32(previous.first_day + leb128.from_zigzag(next(page, edit at)))
  length = i32(next(page, edit at))
  last_day = if length == 0 { end_of_time } else { first_day + length - 1 }
  marked_size = Int(next(page, edit at))
  size = marked_size % rewording_mark
  text: Str = if size == 0 {
    previous.text
  } else {
    page[at..at + size].utf8() else panic("a reason is text")
  }

  at += size
  rewords: Micros? = if marked_size < rewording_mark {
    none
  } else {
    moment -% leb128.from_zigzag(next(page, edit at))
  }

  Reason { license, at: moment, first_day, last_day, text, rewords }
}

fn next(page: Page, edit at: Int) -> u64 {
  leb128.read(page, edit at) else panic("a leaf is whole")
}

// Returns a scope's reasons, a shelf at a time. In a tree, a reason has the bounds of a row that
// was both made and closed at its moment. So the window on the scope's rows leads to its reasons
// too.
pub fn collect(edit cache: PageCache, roots: Shelves, scope: Scope) -> List<Reason>
    fails DriveError | Damaged {
  var found = List<Reason>()
  for root in roots {
    search.scan_leaves(edit cache, root, scope.window(), page => {
      found.append(Reason.unpack(page).filter(reason => reason.is_in(scope)))
      true
    })
  }

  found
}

fn Reason.is_in(self, scope: Scope) -> Bool {
  @license == scope.license
    and scope.has_commit(@at)
    and @first_day <= scope.last_day
    and scope.first_day <= @last_day
}

// Writes new versions of the shelves that some reasons go on. Those are in order of their keys.
pub fn shelve(
  edit rewriter: Rewriter<Reason>,
  edit cache: PageCache,
  edit roots: Shelves,
  take added: List<Reason>,
) fails DriveError | Damaged {
  var by_shelf = List.filled(shelves.shelf_count, List<Reason>())
  for reason in take added { by_shelf[shelves.own_shelf(reason.key())].push(reason) }
  for shelf, edit root in roots {
    root = rewriter.update(edit cache, root, [], by_shelf[shelf])
  }
}
