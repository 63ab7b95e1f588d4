// Whenever the disk or the power fails, a write is whole or absent, and stays if it was
// acknowledged. whenknown.tests has random crashes too.
import whenknown { Damaged, Refusal, Step, Store }
import ../drive { Drive, DriveError, SimulatedDisk }
import ./helpers/backups { back_up, disk_of }
import ./helpers/dates { on }
import ./helpers/earlier_builds {
  is_open_to_builds_of, store_from_before_reasons, store_of, third_spring,
}
import ./helpers/faults { crash_at_each_call, migrate_on, open_on }
import ./helpers/story {
  amended, april, expect_april_overruled, explained_store, overrule_april, reword_spring, year,
  years_steps,
}

with Drive = SimulatedDisk.new()

// Crashes a write on copies of the disk, and then the migration after it. `check` is given each
// restarted disk, and whether the write was acknowledged.
fn crash_write_and_migration(
  write: fn(edit SimulatedDisk, edit Store) fails DriveError | Damaged | Refusal,
  check: fn(SimulatedDisk, Bool),
) {
  original = disk_of(back_up())
  in_write = crash_at_each_call(original, open_on, write)
  in_migration = crash_at_each_call(original, (edit disk) => {
    var store = open_on(edit disk)
    write(edit disk, edit store)
    store
  }, migrate_on)

  for try_number in 0..8 {
    for crash in in_write { check(crash.restarted(try_number), crash.has_finished) }
    for crash in in_migration { check(crash.restarted(try_number), true) }
  }
}

test "a power cut in a commit or its migration leaves all of its reasons, or no commit" {
  // On an earlier build's disk, these are the first reasons.
  _ = if each(false, true) { store_from_before_reasons() } else { explained_store() }
  crash_write_and_migration(
    (edit disk, edit store) => with Drive = edit disk { overrule_april(edit store) },
    (disk, is_acknowledged) => with Drive = copy disk {
      expect_whole_commit_or_none(is_acknowledged)
    },
  )
}

fn expect_whole_commit_or_none(is_acknowledged: Bool) {
  was_open_to_earlier_builds = is_open_to_builds_of(:packed)
  var store = Store.open()
  if store.sealed_through() == on("10-01") {
    expect not was_open_to_earlier_builds and not is_open_to_builds_of(:packed)
    return expect_april_overruled(edit store)
  }

  expect not is_acknowledged and store.sealed_through() == amended
  expect store.differences(april, amended).is_empty()
  for license in [u64(4711), 4712] { expect store.explanation(license, april, amended).is_empty() }
}

test "a power cut in a rewording or its migration leaves all of it or none" {
  var store = match each(0..3) {
    0 => explained_store()
    1 => store_of(third_spring)
    else => store_from_before_reasons()
  }

  before = store.explanation(4711, year)
  crash_write_and_migration(
    (edit disk, edit writer) => with Drive = edit disk { reword_spring(edit writer) },
    (disk, is_acknowledged) => with Drive = copy disk {
      expect_whole_rewording_or_none(before, is_acknowledged)
    },
  )
}

fn expect_whole_rewording_or_none(before: [Step], is_acknowledged: Bool) {
  was_open_to_earlier_builds = is_open_to_builds_of(:with_reasons)
  var store = Store.open()
  expect store.explanation(4711, year, later: amended) == before
  if store.sealed_through() == on("10-01") {
    expect not was_open_to_earlier_builds and not is_open_to_builds_of(:with_reasons)
    expect store.explanation(4711, year) == years_steps(before[0].reason, "Amendment 8")
  } else {
    expect not is_acknowledged and store.sealed_through() == amended
  }
}
