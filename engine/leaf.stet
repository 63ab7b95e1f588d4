// A tree's leaves, which hold rows in order of their keys, and are searched without being unpacked.
//
// A leaf has a column of bits for each part of a row, as wide as the spread of its values there.
// The rows of one license are a run, and two more columns give each run's license and its end.
// A page is trusted here, since the cache has checked its checksum.
import ../drive { page_size }
import ./bits { Width, biased, unbiased }
import ./layout { Page, load_day, load_micros }
import ./rows { Day, Micros, Row, end_of_time }

// A leaf starts with its number of rows, its number of runs, and a description of each column.
const descriptions_at = 4
const description_size = 19
const column_count = 7
const columns_at = descriptions_at + column_count * description_size

// Each column may leave part of a byte unused.
const room_in_bits = 8 * (page_size - columns_at - column_count - bits.padding)

pub const most_rows = 2047

// This many rows fit in a leaf whatever they hold.
pub const sure_rows = room_in_bits / (64 + 11 + 32 + 33 + 3 * 64)

// Its numbers are `base + step * n`, for each n in its bits.
type Column { bytes: [u8], base: u64, step: u64, width: Width, mask: u64 }

inline fn Column.at(self, index: Int) -> u64 {
  @base + @step * bits.load(@bytes, index * @width, @mask)
}

pub type Leaf {
  pub readonly run_count: Size,
  licenses: Column,
  run_ends: Column,
  first_days: Column,
  lengths: Column,
  counts: Column,
  known_froms: Column,
  known_untils: Column,
}

// The page mustn't be a wide one.
pub inline fn Leaf.new(page: Page) -> Leaf {
  Leaf {
    run_count: page.load_le16(2),
    licenses: column_of(page, 0),
    run_ends: column_of(page, 1),
    first_days: column_of(page, 2),
    lengths: column_of(page, 3),
    counts: column_of(page, 4),
    known_froms: column_of(page, 5),
    known_untils: column_of(page, 6),
  }
}

inline fn column_of(page: Page, number: Int) -> Column {
  at = descriptions_at + number * description_size
  width: Width = page[at + 18]
  Column {
    bytes: page[page.load_le16(at + 16)..],
    base: page.load_le64(at),
    step: page.load_le64(at + 8),
    width,
    mask: bits.mask_of(width),
  }
}

pub inline fn Leaf.license(self, run: Int) -> u64 { @licenses.at(run) }

pub inline fn Leaf.run_start(self, run: Int) -> Int {
  if run == 0 { 0 } else { @run_end(run - 1) }
}

pub inline fn Leaf.run_end(self, run: Int) -> Int { Int(@run_ends.at(run)) }
pub inline fn Leaf.first_day(self, index: Int) -> Day { i32(unbiased(@first_days.at(index))) }
pub inline fn Leaf.known_from(self, index: Int) -> Micros { unbiased(@known_froms.at(index)) }
pub inline fn Leaf.known_until(self, index: Int) -> Micros { unbiased(@known_untils.at(index)) }

pub inline fn Leaf.last_day(self, index: Int) -> Day {
  length = @lengths.at(index)
  if length == 0 { end_of_time } else { @first_day(index) +% i32.wrap(length - 1) }
}

// A period with no end has the length 0, so that it doesn't widen the column.
inline fn length_of(row: Row) -> u64 {
  if row.last_day == end_of_time { 0 } else { u64(u32.wrap(row.last_day -% row.first_day)) + 1 }
}

pub inline fn Leaf.row(self, license: u64, index: Int) -> Row {
  Row {
    license,
    count: @counts.at(index),
    first_day: @first_day(index),
    last_day: @last_day(index),
    known_from: @known_from(index),
    known_until: @known_until(index),
  }
}

// The first release gave each row 40 bytes. Its leaves are read, but no longer written.
pub inline fn is_wide(page: Page) -> Bool { page.load_le16(2) == 0 }

fn wide_row(bytes: [u8]) -> Row {
  Row {
    license: bytes.load_le64(0),
    known_until: load_micros(bytes, 8),
    last_day: load_day(bytes, 16),
    first_day: load_day(bytes, 20),
    known_from: load_micros(bytes, 24),
    count: bytes.load_le64(32),
  }
}

pub fn rows_of(page: Page) -> List<Row> {
  size = page.load_le16(0)
  if is_wide(page) {
    return List.filled_by(size, index => wide_row(page[16 + 40 * index..][..40]))
  }

  leaf = Leaf(page)
  var rows = List<Row>()
  rows.reserve(size)
  for run in 0..leaf.run_count {
    license = leaf.license(run)
    for index in rows.size..leaf.run_end(run) { rows.push(leaf.row(license, index)) }
  }

  rows
}

// Some numbers are all from `low` through `high`, and differ by multiples of `step`.
data Spread { low: u64, high: u64, step: u64 }

inline fn Spread.add(edit self, number: u64) {
  @low = min(@low, number)
  @high = max(@high, number)
}

// Moments are often whole seconds or days apart, which saves 20 or 36 bits of each.
inline fn Spread.add_in_steps(edit self, number: u64) {
  gap = max(number, @low) - min(number, @low)
  if gap != 0 and @step != 1 and (@step == 0 or gap % @step != 0) { @step = @step.gcd(gap) }
  @add(number)
}

inline fn Spread.width(self) -> Width {
  bits.width_of(if @step == 0 { 0 } else { (@high - @low) / @step })
}

// The columns that a leaf needs for the first few of some rows.
pub type Plan {
  pub readonly size: Size,
  run_count: Size,
  licenses: Spread,
  first_days: Spread,
  lengths: Spread,
  counts: Spread,
  known_froms: Spread,
  known_untils: Spread,
}

// Takes as many of the rows as fit.
pub fn Plan.new(rows: [Row]) -> Plan {
  require 1 <= rows.size <= most_rows

  row = rows[0]
  var plan = Plan {
    size: 1,
    run_count: 1,
    licenses: spread_of(row.license, 1),
    first_days: spread_of(biased(row.first_day), 1),
    lengths: spread_of(length_of(row), 1),
    counts: spread_of(row.count, 1),
    known_froms: spread_of(biased(row.known_from), 0),
    known_untils: spread_of(biased(row.known_until), 0),
  }

  for stride in [32, 4, 1] {
    while plan.size < rows.size {
      larger = plan.grown(rows.first_items(plan.size + stride))
      if not larger.fits() { break }
      plan = larger
    }
  }

  plan
}

fn spread_of(number: u64, step: u64) -> Spread { Spread { low: number, high: number, step } }

fn Plan.grown(self, rows: [Row]) -> Plan {
  var plan = Plan { ..self, size: rows.size }
  for index in @size..rows.size {
    row = rows[index]
    plan.run_count += Int(row.license != rows[index - 1].license)
    plan.licenses.add(row.license)
    plan.first_days.add(biased(row.first_day))
    plan.lengths.add(length_of(row))
    plan.counts.add(row.count)
    plan.known_froms.add_in_steps(biased(row.known_from))
    plan.known_untils.add_in_steps(biased(row.known_until))
  }

  plan
}

fn Plan.run_ends(self) -> Spread { Spread { low: 0, high: u64(@size), step: 1 } }

fn Plan.fits(self) -> Bool {
  run_bits = @licenses.width() + @run_ends().width()
  period_bits = @first_days.width() + @lengths.width()
  row_bits = period_bits + @counts.width() + @known_froms.width() + @known_untils.width()
  @run_count * run_bits + @size * row_bits <= room_in_bits
}

// Packs the rows that were planned for.
pub fn Plan.page(self, rows: [Row]) -> Page {
  require rows.size == @size

  var ends = List<u64>(), licenses = List<u64>()
  for index, row in rows {
    if index + 1 < rows.size and rows[index + 1].license == row.license { continue }
    ends.push(u64(index + 1))
    licenses.push(row.license)
  }

  var packer = Packer { page: layout.blank_page() }
  packer.page.store_le16(0, u16(@size))
  packer.page.store_le16(2, u16(@run_count))
  packer.add(@licenses, @run_count, run => licenses[run])
  packer.add(@run_ends(), @run_count, run => ends[run])
  packer.add(@first_days, @size, index => biased(rows[index].first_day))
  packer.add(@lengths, @size, index => length_of(rows[index]))
  packer.add(@counts, @size, index => rows[index].count)
  packer.add(@known_froms, @size, index => biased(rows[index].known_from))
  packer.add(@known_untils, @size, index => biased(rows[index].known_until))
  packer.page
}

type Packer { page: Page, description_at: Int = descriptions_at, column_at: Int = columns_at }

inline fn Packer.add(edit self, spread: Spread, size: Size, number: fn(Int) -> u64) {
  (low, step, width) = (spread.low, spread.step, spread.width())
  @page.store_le64(@description_at, low)
  @page.store_le64(@description_at + 8, step)
  @page.store_le16(@description_at + 16, u16(@column_at))
  @page[@description_at + 18] = u8(width)
  @description_at += description_size

  taken = bits.store_column(edit @page[@column_at..], size, width, index => {
    if step <= 1 { number(index) - low } else { (number(index) - low) / step }
  })

  @column_at += taken
}
