// The bytes that this build writes, and when they shut earlier builds out.
import crc
import whenknown { Correction, Store }
import ../drive { Drive, SimulatedDisk, page_size }
import ../engine/layout
import ./helpers/dates { days, on, tick }
import ./helpers/earlier_builds { is_open_to_builds_of, store_from_before_reasons, third_spring }
import ./helpers/story {
  amended, correct_june, correct_spring, explained_store, filing, january_store, june,
  reword_spring, settle, step, year, years_steps,
}

with Drive = SimulatedDisk.new()

// Records are kept for years. If this fails, check that disks which were written earlier still
// open.
test "the format on the disk hasn't changed" {
  var store = Store.create(log_pages: 4)
  for now in 0..3 {
    store.migrate()
    store.commit(
      tick(now),
      List.filled_by(200, index => {
        Correction { license: u64(index), period: days(now, 9), count: u64(index + now) }
      }),
    )
  }

  var bytes = List.filled(page_size, u8(0)), digest: u32 = 0
  for page in 0..u32(Drive.size()) {
    Drive.read(page, edit bytes)
    digest = crc.crc32(digest, bytes)
  }

  expect Drive.size() == 9 and digest == 878972306
}

test "reasons have the bytes that they had before rewordings, in the log and in their leaves" {
  var store = january_store(log_pages: 1, reason: "계약 C-17"), bytes = layout.blank_page()
  store.migrate()
  correct_spring(edit store, reason: "Amendment 3")
  expect store.reword(on("10-01"), 4711, amended, june, "A") fails :no_such_step
  expect Drive.size() * page_size == third_spring.size
  for page in 0..Drive.size() {
    Drive.read(u32(page), edit bytes)
    if page < 2 {
      // The header now has digests, and the format that a migration leaves.
      bytes[4..12].copy_from("WHENKNW3")
      bytes[3112..3128].fill(0)
      layout.stamp(u32(page), edit bytes)
    }

    expect bytes[..] == third_spring.chunk(page, page_size)
  }
}

test "a disk is open to earlier builds until it has a reason or migrates, and never after" {
  var store = store_from_before_reasons(), old_copy = layout.blank_page()
  store.correct(on("09-15"), 4712, june, 1, reason: "")
  expect store.correct(on("09-15"), 4712, june, 1, reason: "A") fails :not_later
  expect is_open_to_builds_of(:packed)

  Drive.read(1, edit old_copy)
  if each(false, true) {
    store.migrate()
    expect not is_open_to_builds_of(:with_rewordings)
  }

  correct_june(edit store)
  settle(edit store)
  expect not is_open_to_builds_of(:packed)

  // Opening the store mends an old copy of the header, even if that's the one it goes by.
  Drive.write(1, old_copy)
  store = Store.open()
  expect not is_open_to_builds_of(:packed)
  expect store.explanation(4711, june, filing) == [step("10-01", june, 500, 450, "Amendment 4")]
}

test "a disk keeps its format until its first rewording" {
  var store = january_store(reason: "계약 C-17")
  correct_spring(edit store, reason: "Amendment 3")
  expect store.reword(on("10-01"), 4711, amended, june, "A") fails :no_such_step
  expect is_open_to_builds_of(:with_reasons)
}

test "after a rewording, nothing opens the disk to earlier builds again" {
  var store = explained_store(), old_copy = layout.blank_page()
  Drive.read(1, edit old_copy)
  reword_spring(edit store)
  store.correct(on("10-02"), 4712, june, 1, reason: "A")
  expect not is_open_to_builds_of(:with_reasons)

  // Opening the store mends an old copy of the header, even if that's the one it goes by.
  if each(false, true) { store.migrate() }
  Drive.write(1, old_copy)
  store = Store.open()
  expect not is_open_to_builds_of(:with_reasons)
  expect store.explanation(4711, year) == years_steps("계약 C-17", "Amendment 8")
}
