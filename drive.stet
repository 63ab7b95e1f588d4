// The disk that a store lives on, and a simulated one that can fill up, fail and lose power.

pub module

import random

pub const page_size = 4096

pub type PageNumber = u32
pub type DriveError = full | failed

DriveError is Shown {
  fn text(self) -> Text {
    match self {
      :full => "the disk is full"
      :failed => "the disk failed"
    }
  }
}

// A disk of numbered pages. A page that was never written reads as zeros. Until a flush succeeds, a
// power cut may lose any part of the writes before it, but it leaves the other pages alone.
pub port Drive {
  read(page: PageNumber, edit bytes: [u8]) fails DriveError
    require bytes.size == page_size

  write(page: PageNumber, bytes: [u8]) keeps fails DriveError
    require bytes.size == page_size

  flush() keeps fails DriveError
}

const sector_size = 512

// A page's bytes from before a write that hasn't been flushed.
type Overwritten { page: PageNumber, bytes: List<u8> }

// A disk in memory. A copy of one is a snapshot.
pub type SimulatedDisk {
  pub capacity: Size,  // A write to this page or a later one fails with :full.
  pub readonly reads: Size = 0,
  pub readonly writes: Size = 0,
  pub readonly flushes: Size = 0,
  pages: List<List<u8>> = [],  // A page that was never written is empty.
  unflushed: List<Overwritten> = [],
  calls_left: Size? = none,
  is_down: Bool = false,
}

pub fn SimulatedDisk.new(capacity: Size = 1 << 32) -> SimulatedDisk { SimulatedDisk { capacity } }

pub SimulatedDisk is Drive {
  fn read(edit self, page: PageNumber, edit bytes: [u8]) fails DriveError {
    @count_call()
    @reads += 1
    if @pages.get(page) is some(stored) and not stored.is_empty() {
      bytes.copy_from(stored)
    } else {
      bytes.fill(0)
    }
  }

  fn write(edit self, page: PageNumber, bytes: [u8]) fails DriveError {
    if @is_down { fail DriveError.failed }
    if page >= @capacity { fail DriveError.full }
    @pages.grow_to(Int(page) + 1, [])
    @unflushed.push(Overwritten { page, bytes: replace(edit @pages[page], copy bytes) })
    @writes += 1

    // This comes last, because the write during which a disk goes down may still reach it.
    @count_call()
  }

  fn flush(edit self) fails DriveError {
    @count_call()
    @flushes += 1
    @unflushed.clear()
  }
}

fn SimulatedDisk.count_call(edit self) fails DriveError {
  if @calls_left is some(left) {
    if left == 0 { @is_down = true } else { @calls_left = left - 1 }
  }

  if @is_down { fail DriveError.failed }
}

// The number of pages up to the last one that was written.
pub fn SimulatedDisk.size(self) -> Size { @pages.size }

// Lets this many more calls succeed, and fails the rest until `resume` or `cut_power`.
pub fn SimulatedDisk.fail_after(edit self, calls: Size) { @calls_left = calls }

// Makes the disk work again with nothing lost. What wasn't flushed is still at risk.
pub fn SimulatedDisk.resume(edit self) {
  @calls_left = none
  @is_down = false
}

// Cuts the power and restores it. The seed decides, for each write since the last flush, whether
// it's kept, lost, or torn so that only some of its sectors are kept.
pub fn SimulatedDisk.cut_power(edit self, seed: u64) {
  var rng = random.new(seed)
  while @unflushed.pop() is some(before) {
    loss_rate = [0.0, 1.0, 0.5][rng.below(3)]
    for at in 0..page_size by sector_size {
      if not rng.chance(loss_rate) { continue }
      edit sector = @pages[before.page][at..at + sector_size]
      if before.bytes.is_empty() {
        sector.fill(0)
      } else {
        sector.copy_from(before.bytes[at..at + sector_size])
      }
    }
  }

  @resume()
}

// Damages a page by inverting one of its bytes.
pub fn SimulatedDisk.damage(edit self, page: PageNumber, offset: Size) {
  require offset < page_size

  @pages.grow_to(Int(page) + 1, [])
  @pages[page].grow_to(page_size, 0)
  @pages[page][offset] ^= 0xff
}
