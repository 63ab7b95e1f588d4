// A commit, packed into a few bytes for each correction.
//
// A record has the commit's moment, the licenses that are new to the log, and then its corrections
// in order of slot. Each part of a correction is a column of bits, as wide as its spread in this
// commit. A slot's low bits are such a column, and its high bits are the number of zeros before
// the correction's own one in a bitmap (Elias-Fano coding). So a reader can start at any slot.
//
// Any reasons come last, each after its size and the number of corrections that it skips. So a
// record with none is as earlier builds wrote it. A rewording has no corrections, and comes where
// their reasons would.
import leb128
import ./bits { Width }
import ./reasons { Reason }
import ./roster { Roster, Slot }
import ./rows { Change, Day, Micros, end_of_time }

// Numbers that are stored as their distance from the lowest.
data Scale { base: Int, width: Width }

// The sizes of a record's columns.
data Shape {
  size: Size,
  bounded: Size,  // How many periods have an end. The others only store their first day.
  high_zeros: Size,
  low_width: Width,
  withdrawn_width: Width,  // It's 0 if none is withdrawn.
  counts: Scale,
  open_firsts: Scale,
  bounded_firsts: Scale,
  lengths: Scale,
}

// Where each column starts.
data Starts {
  highs: Size,
  lows: Size,
  kinds: Size,
  withdrawn: Size,
  counts: Size,
  periods: Size,
  end: Size,
}

fn Shape.starts(self, highs: Size) -> Starts {
  lows = highs + bits.bytes_for(@size + @high_zeros)
  kinds = lows + bits.bytes_for(@size * @low_width)
  withdrawn = kinds + bits.bytes_for(@size)
  counts = withdrawn + bits.bytes_for(@size * @withdrawn_width)
  periods = counts + bits.bytes_for(@size * @counts.width)
  end = periods + bits.bytes_for(@period_bits(@size, @bounded))
  Starts { highs, lows, kinds, withdrawn, counts, periods, end }
}

inline fn Shape.period_bits(self, size: Size, bounded: Size) -> Int {
  (size - bounded) * @open_firsts.width + bounded * (@bounded_firsts.width + @lengths.width)
}

pub type Record {
  pub readonly at: Micros,
  pub readonly new_licenses: List<u64>,
  shape: Shape,
  starts: Starts,
  padded: List<u8>,
}

pub fn Record.size(self) -> Size { @shape.size }
pub fn Record.bytes(self) -> [u8] { @padded[..@padded.size - bits.padding] }

// A seal is a plain commit with no corrections.
pub type Kind = plain_commit | commit_with_reasons | rewording

pub fn Record.kind(self) -> Kind {
  has_text = @bytes().size > @starts.end
  if not has_text { return :plain_commit }
  if @size() > 0 { :commit_with_reasons } else { :rewording }
}

data Item { count: u64, first_day: Day, last_day: Day, is_withdrawn: Bool }

// Packs a commit that's to follow those whose licenses are in the roster. It has a reason for
// each change, which may be empty, or else no reasons at all.
pub inline fn Record.new(
  roster: Roster,
  at: Micros,
  size: Size,
  change_at: fn(Int) -> Change,
  reasons: [Text] = [],
) -> Record {
  var newcomers = Roster(), order = List.filled(size, u64(0))
  items = List.filled_by(size, index => {
    Change { license, first_day, last_day, count } = change_at(index)
    slot = roster.slot_of(license) else {
      u32(roster.licenses.size) + (newcomers.slot_of(license) else newcomers.add(license))
    }

    order[index] = (u64(slot) << 32) | u32(index)
    Item { count: count else 0, first_day, last_day, is_withdrawn: count is none }
  })

  sort_by_slot(edit order, roster.licenses.size + newcomers.licenses.size)
  var record = pack(at, newcomers.licenses, order.map(key => items[index_in(key)]), order)
  if not reasons.is_empty() { record.put_reasons(reasons, order) }
  record
}

fn Record.put_reasons(edit self, reasons: [Text], order: [u64]) {
  @padded.truncate(@starts.end)
  var skipped: u64 = 0
  for key in order {
    reason = reasons[index_in(key)]
    if reason.is_empty() {
      skipped += 1
      continue
    }

    leb128.put(edit @padded, replace(edit skipped, 0))
    leb128.put(edit @padded, u64(reason.size))
    @padded.extend(reason)
  }

  @padded.grow_by(bits.padding, 0)
}

// Returns each correction's reason, by its position. It's empty for one that has none.
pub fn Record.reasons(self) -> List<Str> {
  require @kind() != :rewording

  bytes = @bytes()
  var reasons = List<Str>(), at: Int = @starts.end
  while at < bytes.size {
    reasons.grow_by(Int(next(bytes, edit at)), "")
    size = Int(next(bytes, edit at))
    reasons.push(bytes[at..at + size].utf8() else panic("a reason is text"))
    at += size
  }

  reasons.grow_to(@size(), "")
  reasons
}

// It names its license in full, since the roster only has those with corrections in the log.
pub fn Record.of_rewording(rewording: Reason) -> Record {
  claim result.at == rewording.at and result.kind() == :rewording

  Reason { license, at, first_day, last_day, text, rewords } = rewording
  commit = rewords else panic("a rewording is about a commit")
  var record = pack(at, [], [], [])
  record.padded.truncate(record.starts.end)
  leb128.put(edit record.padded, license)
  for number in [commit, first_day, last_day] { leb128.put_zigzag(edit record.padded, number) }
  record.padded.extend(text)
  record.padded.grow_by(bits.padding, 0)
  record
}

pub fn Record.rewording(self) -> Reason? {
  if @kind() != :rewording { return none }
  bytes = @bytes()
  var at: Int = @starts.end
  Reason {
    at: @at,
    license: next(bytes, edit at),
    rewords: leb128.from_zigzag(next(bytes, edit at)),
    first_day: i32(leb128.from_zigzag(next(bytes, edit at))),
    last_day: i32(leb128.from_zigzag(next(bytes, edit at))),
    text: bytes[at..].utf8() else panic("a reason is text"),
  }
}

// A radix sort, a byte at a time. It keeps the order of one license's corrections.
fn sort_by_slot(edit order: List<u64>, slots: Size) {
  if order.size < 32 { return order.sort() }
  if order.is_sorted() { return }

  var sorted = List.filled(order.size, u64(0))
  for shift in 32..32 + u32(slots - 1).bit_width() by 8 {
    var places = [u32(0); 256], total: u32 = 0
    for key in order { places[u8.wrap(key >> shift)] += 1 }
    for edit place in places { (place, total) = (total, total + place) }
    for key in order {
      edit place = places[u8.wrap(key >> shift)]
      sorted[place] = key
      place += 1
    }

    swap(edit order, edit sorted)
  }
}

inline fn slot_in(key: u64) -> Slot { u32(key >> 32) }
inline fn index_in(key: u64) -> u32 { u32.wrap(key) }

simd fn shape_of(items: [Item], last_slot: Slot) -> Shape {
  var low_count = u64.max_value(), high_count: u64 = 0, any_withdrawn = false, bounded = 0
  var open = Extremes {}, firsts = Extremes {}, lengths = Extremes {}
  for item in items {
    low_count = min(low_count, item.count)
    high_count = max(high_count, item.count)
    any_withdrawn |= item.is_withdrawn

    is_bounded = item.last_day != end_of_time
    bounded += Int(is_bounded)
    open.add_if(not is_bounded, item.first_day)
    firsts.add_if(is_bounded, item.first_day)
    lengths.add_if(is_bounded, item.last_day - item.first_day)
  }

  low_width = max(0, (last_slot / max(items.size, 1)).bit_width() - 1)
  Shape {
    size: items.size,
    bounded,
    high_zeros: last_slot >> low_width,
    low_width,
    withdrawn_width: Int(any_withdrawn),
    counts: if items.is_empty() {
      no_scale
    } else {
      Scale { base: Int.wrap(low_count), width: bits.width_of(high_count - low_count) }
    },
    open_firsts: open.scale(),
    bounded_firsts: firsts.scale(),
    lengths: lengths.scale(),
  }
}

const no_scale = Scale { base: 0, width: 0 }

data Extremes { low: i32 = i32.max_value(), high: i32 = i32.min_value() }

// Whether a period has an end is hard to predict, so this and the other loops don't branch on it.
inline fn Extremes.add_if(edit self, is_wanted: Bool, number: i32) {
  unwanted = i32(is_wanted) - 1
  @low = min(@low, (number & ~unwanted) | (i32.max_value() & unwanted))
  @high = max(@high, (number & ~unwanted) | (i32.min_value() & unwanted))
}

fn Extremes.scale(self) -> Scale {
  if @low > @high { return no_scale }
  Scale { base: @low, width: bits.width_of(u64(Int(@high) - @low)) }
}

// The items and their keys are both in order of slot.
fn pack(at: Micros, take new_licenses: List<u64>, items: [Item], order: [u64]) -> Record {
  require items.size == order.size

  shape = shape_of(items, slot_in(order.last() else 0))
  var bytes = List<u8>()
  bytes.reserve(64)
  put_heading(edit bytes, at, new_licenses, shape)
  starts = shape.starts(bytes.size)
  bytes.reserve_exact(starts.end + bits.padding - bytes.size)
  bytes.grow_to(starts.end + bits.padding, 0)

  size = items.size
  Shape { low_width, open_firsts, bounded_firsts, lengths, .. } = shape
  for index, key in order {
    bit = (slot_in(key) >> low_width) + index
    bytes[starts.highs + (bit >> 3)] |= u8(1) << (bit & 7)
  }

  // Each column clears a few bytes after itself, so they're stored in order.
  low_mask = bits.mask_of(low_width)
  _ = bits.store_column(
    edit bytes[starts.lows..],
    size,
    low_width,
    index => slot_in(order[index]) & low_mask,
  )
  bits.store_flags(edit bytes[starts.kinds..], size, index => items[index].last_day != end_of_time)
  if shape.withdrawn_width > 0 {
    bits.store_flags(edit bytes[starts.withdrawn..], size, index => items[index].is_withdrawn)
  }

  count_base = u64.wrap(shape.counts.base)
  _ = bits.store_column(edit bytes[starts.counts..], size, shape.counts.width, index => {
    items[index].count - count_base
  })

  firsts = [open_firsts.base, bounded_firsts.base]
  widths: [Width; 2] = [open_firsts.width, bounded_firsts.width + lengths.width]
  _ = bits.store_fields(edit bytes[starts.periods..], size, index => {
    Item { first_day, last_day, .. } = items[index]
    kind = Int(last_day != end_of_time)
    length = (last_day - first_day - lengths.base) * kind
    (u64(first_day - firsts[kind]) | (u64(length) << bounded_firsts.width), widths[kind])
  })

  Record { at, new_licenses, shape, starts, padded: bytes }
}

fn put_heading(edit bytes: List<u8>, at: Micros, new_licenses: [u64], shape: Shape) {
  bytes.put_le_i64(at)
  leb128.put(edit bytes, u64(new_licenses.size))
  var previous: u64 = 0
  for license in new_licenses {
    leb128.put_zigzag(edit bytes, Int.wrap(license -% previous))
    previous = license
  }

  for number in [
    shape.size,
    shape.bounded,
    shape.high_zeros,
    shape.low_width,
    shape.withdrawn_width,
  ] {
    leb128.put(edit bytes, u64(number))
  }

  for scale in [shape.counts, shape.open_firsts, shape.bounded_firsts, shape.lengths] {
    leb128.put_zigzag(edit bytes, scale.base)
    leb128.put(edit bytes, u64(scale.width))
  }
}

// The bytes have to be a record's own, as their checksum shows.
pub fn Record.from_bytes(bytes: [u8]) -> Record {
  var at = 8, previous: u64 = 0
  new_licenses = List.filled_by(Int(next(bytes, edit at)), _ => {
    previous = previous +% u64.wrap(leb128.from_zigzag(next(bytes, edit at)))
    previous
  })

  shape = Shape {
    size: Int(next(bytes, edit at)),
    bounded: Int(next(bytes, edit at)),
    high_zeros: Int(next(bytes, edit at)),
    low_width: Int(next(bytes, edit at)),
    withdrawn_width: Int(next(bytes, edit at)),
    counts: next_scale(bytes, edit at),
    open_firsts: next_scale(bytes, edit at),
    bounded_firsts: next_scale(bytes, edit at),
    lengths: next_scale(bytes, edit at),
  }

  var padded = List.filled(bytes.size + bits.padding, u8(0))
  padded[..bytes.size].copy_from(bytes)
  Record { at: Int.wrap(bytes.load_le64(0)), new_licenses, shape, starts: shape.starts(at), padded }
}

fn next(bytes: [u8], edit at: Int) -> u64 {
  leb128.read(bytes, edit at) else panic("a record is whole")
}

fn next_scale(bytes: [u8], edit at: Int) -> Scale {
  Scale { base: leb128.from_zigzag(next(bytes, edit at)), width: Int(next(bytes, edit at)) }
}

// Visits the corrections whose slots are in a range, and gives each one's position and slot.
pub inline fn Record.each_slot(self, start: Size, end: Size, visit: fn(Size, Size)) {
  Shape { size, low_width, .. } = @shape
  if start >> low_width > @shape.high_zeros { return }
  (highs, lows, low_mask) =
    (@padded[@starts.highs..], @padded[@starts.lows..], bits.mask_of(low_width))
  var index = 0, bit = 0
  while index < size {
    var word = highs.load_le64(bit >> 3)
    ones = word.count_ones()
    if bit + 64 - index - ones < start >> low_width {
      index += ones
    } else {
      while word != 0 and index < size {
        high = bit + word.trailing_zeros() - index
        slot = (high << low_width) | Int(bits.load(lows, index * low_width, low_mask))
        if slot >= end { return }
        if slot >= start { visit(index, slot) }
        word &= word - 1
        index += 1
      }
    }

    bit += 64
  }
}

// Visits the corrections whose slots are in a range, and gives each one's slot, days and count.
pub inline fn Record.each_change(self, start: Size, end: Size, visit: fn(Size, Day, Day, u64?)) {
  Shape { withdrawn_width, counts, open_firsts, bounded_firsts, lengths, .. } = @shape
  (kinds, periods) = (@padded[@starts.kinds..], @padded[@starts.periods..])
  (withdrawn, count_bits) = (@padded[@starts.withdrawn..], @padded[@starts.counts..])
  (count_mask, length_mask) = (bits.mask_of(counts.width), bits.mask_of(lengths.width))
  firsts = [open_firsts.base, bounded_firsts.base]
  masks = [bits.mask_of(open_firsts.width), bits.mask_of(bounded_firsts.width)]
  widths = [open_firsts.width, bounded_firsts.width + lengths.width]
  var period_at = -1
  @each_slot(start, end, (index, slot) => {
    if period_at < 0 {
      period_at = @shape.period_bits(index, bits.ones_before(kinds, index))
    }

    kind = Int(bits.load(kinds, index, 1))
    period = bits.load(periods, period_at, u64.max_value())
    period_at += widths[kind]
    first_day = firsts[kind] + Int(period & masks[kind])
    length = lengths.base + Int((period >> bounded_firsts.width) & length_mask)
    last_day = end_of_time + kind * (first_day + length - end_of_time)
    count = u64.wrap(counts.base) + bits.load(count_bits, index * counts.width, count_mask)
    is_withdrawn = withdrawn_width > 0 and bits.load(withdrawn, index, 1) == 1
    visit(slot, i32(first_day), i32(last_day), if is_withdrawn { none } else { count })
  })
}
