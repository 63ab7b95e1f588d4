// Which pages are free. This isn't saved, since it follows from the pages that the trees use.
import ../drive { DriveError, PageNumber }

pub type Space {
  free: List<PageNumber>,  // The lowest is last, so pages are handed out in the disk's order.
  end: Size,               // Every page from here on is free too.
}

// All pages from `start` on are free, apart from those that are in use.
pub fn Space.new(start: Size, take in_use: List<PageNumber>) -> Space {
  in_use.sort_by_int(page => Int(page))
  var space = Space { free: [], end: start }
  for page in in_use {
    if page < space.end { panic("a page is used twice") }
    for gap in space.end..page { space.free.push(u32(gap)) }
    space.end = Int(page) + 1
  }

  space.free.reverse()
  space
}

pub Space is Equal

pub fn Space.allocate(edit self) -> PageNumber fails DriveError {
  if @free.pop() is some(page) { return page }
  page = u32.of(@end) else fail :full
  @end += 1
  page
}

pub fn Space.release(edit self, pages: [PageNumber]) {
  @free.extend(pages)
  @free.sort_by_int(page => -Int(page))
}
