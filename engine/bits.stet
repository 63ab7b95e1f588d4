// Columns of numbers that each take only a few bits.
//
// A column starts on a byte. It's read and written eight bytes at a time, so whatever holds one has
// to have `padding` more bytes after it.

pub const padding = 8

// A number that starts inside a byte has to end within eight, so no width is between 56 and 64.
pub type Width = Int where 0 <= it <= 64

pub inline fn width_of(largest: u64) -> Width {
  width = largest.bit_width()
  if width > 56 { 64 } else { width }
}

pub inline fn mask_of(width: Width) -> u64 {
  if width == 64 { u64.max_value() } else { (u64(1) << width) - 1 }
}

pub inline fn bytes_for(bit_count: Int) -> Int { (bit_count + 7) >> 3 }

pub inline fn load(bytes: [u8], bit: Int, mask: u64) -> u64 {
  (bytes.load_le64(bit >> 3) >> (bit & 7)) & mask
}

// Stores numbers one after another, each of which comes with its own width of at most 56. It clears
// up to `padding` bytes after them, and returns how many bytes they took.
pub inline fn store_fields(edit bytes: [u8], size: Size, field: fn(Int) -> (u64, Width)) -> Int {
  var at = 0, waiting: u64 = 0, waiting_bits = 0
  for index in 0..size {
    (number, width) = field(index)
    waiting |= number <<% waiting_bits
    bytes.store_le64(at, waiting)
    total = waiting_bits + width
    at += total >> 3
    waiting >>= total & 56
    waiting_bits = total & 7
  }

  at + Int(waiting_bits > 0)
}

// The same, for numbers of one width.
pub inline fn store_column(
  edit bytes: [u8],
  size: Size,
  width: Width,
  number: fn(Int) -> u64,
) -> Int {
  if width == 0 { return 0 }
  if width < 64 {
    return store_fields(edit bytes, size, index => (number(index), width))
  }

  for index in 0..size { bytes.store_le64(8 * index, number(index)) }
  8 * size
}

// The same, for one bit each.
pub inline fn store_flags(edit bytes: [u8], size: Size, is_set: fn(Int) -> Bool) {
  for start in 0..size by 64 {
    var word: u64 = 0
    for index in reverse start..min(start + 64, size) { word = (word <<% 1) | u64(is_set(index)) }
    bytes.store_le64(start >> 3, word)
  }
}

// These turn a signed number into an unsigned one and back, and keep their order.
pub inline fn biased(number: Int) -> u64 { u64.wrap(number) ^ (1 << 63) }
pub inline fn unbiased(number: u64) -> Int { Int.wrap(number ^ (1 << 63)) }

// Returns how many of the first few bits are ones.
pub inline fn ones_before(bytes: [u8], end: Size) -> Size {
  var ones = load(bytes, end & ~63, mask_of(end & 63)).count_ones()
  for word in 0..end >> 6 { ones += bytes.load_le64(8 * word).count_ones() }
  ones
}
