// Reads and writes the trees' pages, and keeps the ones that were read lately in memory.
import ../drive { Drive, DriveError, PageNumber }
import ./layout { Damaged, Page }

// A page's checksum is kept by whatever points to it. So a write that the disk dropped is noticed
// too, though the page that's there instead is whole.
pub data PageRef { page: PageNumber, checksum: u32 }

pub type CachePages = Int where 1 <= it < 1 << 32

type Slot { page: PageNumber? = none, was_used: Bool = false }

// When it's full, a hand goes round the slots, and evicts one that wasn't used since its last turn.
pub type PageCache {
  capacity: CachePages,
  frames: List<Page> = [],
  slots: List<Slot> = [],
  hand: Size = 0,
  slot_of_page: List<u32?> = [],
}

pub fn PageCache.new(capacity: CachePages) -> PageCache { PageCache { capacity } }

// Returns the cached page itself, to save a copy. It mustn't be changed.
pub fn PageCache.read(edit self, ref: PageRef) -> edit Page fails DriveError | Damaged {
  slot = @cached_slot(ref.page) else { @load(ref) }
  @slots[slot].was_used = true
  @frames[slot]
}

// The page isn't durable until the next flush.
pub fn PageCache.write(edit self, page: PageNumber, bytes: Page) -> PageRef fails DriveError {
  if @cached_slot(page) is some(slot) { @evict(slot) }
  Drive.write(page, bytes)
  PageRef { page, checksum: layout.checksum(page, bytes) }
}

fn PageCache.cached_slot(self, page: PageNumber) -> u32? { try @slot_of_page.get(page) }

fn PageCache.load(edit self, ref: PageRef) -> u32 fails DriveError | Damaged {
  slot = @vacant_slot()
  Drive.read(ref.page, edit @frames[slot])
  if layout.checksum(ref.page, @frames[slot]) != ref.checksum { fail Damaged { page: ref.page } }

  @slots[slot].page = ref.page
  @slot_of_page.grow_to(Int(ref.page) + 1, none)
  @slot_of_page[ref.page] = slot
  slot
}

fn PageCache.vacant_slot(edit self) -> u32 {
  if @slots.size < @capacity {
    @slots.push(Slot {})
    @frames.push(layout.blank_page())
    return u32(@slots.size - 1)
  }

  // After one whole turn, no slot is marked as used.
  for _ in 0..=@slots.size {
    @hand = if @hand + 1 < @slots.size { @hand + 1 } else { 0 }
    if not replace(edit @slots[@hand].was_used, false) { break }
  }

  @evict(u32(@hand))
  u32(@hand)
}

fn PageCache.evict(edit self, slot: u32) {
  if @slots[slot].page is some(page) { @slot_of_page[page] = none }
  @slots[slot] = Slot {}
}
