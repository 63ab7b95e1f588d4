// Damage is harmless or reported, and never takes a saved commit back.
import whenknown { Damaged, Store }
import ../drive { Drive, DriveError, SimulatedDisk }
import ./spring { april_count, correct_spring, january_store, log_pages, moment }
import ./helpers { date }

with Drive = SimulatedDisk.new()

type Outcome = damaged | opened(Moment?, u64?)

fn outcome(edit disk: SimulatedDisk) -> Outcome {
  with Drive = edit disk {
    var store = Store.open() catch Damaged(_) { return :damaged }
    :opened(store.sealed_through(), april_count(edit store) catch Damaged(_) { return :damaged })
  }
}

fn expect_kept_or_damaged(edit disk: SimulatedDisk, sealed: Moment, count: u64) {
  first = outcome(edit disk)
  expect first == :damaged or first == :opened(sealed, count)
  expect outcome(edit disk) == first
}

fn expect_spring_survives_damage(disk: SimulatedDisk) {
  for page in 0..u32(disk.size()) {
    var damaged = copy disk
    damaged.damage(page, 100)
    expect_kept_or_damaged(edit damaged, moment("2026-09-14"), 450)
  }
}

test "damage to one page doesn't take back the spring correction" {
  var disk = SimulatedDisk.new()
  with Drive = edit disk {
    var store = january_store()
    correct_spring(edit store)
  }

  expect_spring_survives_damage(disk)
}

test "damage to any set of the log's pages doesn't take back a hundred commits" {
  var disk = SimulatedDisk.new(), last = date("2026-09-14")
  with Drive = edit disk {
    var store = january_store()
    correct_spring(edit store)
    for count in 1..=100 {
      last = last.plus_days(1) else panic("not a date")
      correct_spring(edit store, "{last}", u64(count))
    }
  }

  for set in 0..1 << log_pages {
    var damaged = copy disk
    for index in 0..log_pages {
      if ((set >> index) & 1) == 1 { damaged.damage(u32(2 + index), 100) }
    }

    expect_kept_or_damaged(edit damaged, last.start_of_day(), 100)
  }
}

test "a correction that a reopened store shows as saved isn't taken back by damage" {
  for calls in 0..100 {
    for seed in 0..20 {
      var disk = SimulatedDisk.new(), has_finished = true
      var store = with Drive = edit disk { january_store() }
      disk.fail_after(calls)
      with Drive = edit disk {
        correct_spring(edit store) catch DriveError(_) { has_finished = false }
      }

      disk.cut_power(u64(seed))
      found = outcome(edit disk)
      if found == :opened(moment("2026-09-14"), 450) {
        expect_spring_survives_damage(disk)
      } else {
        expect found == :opened(moment("2026-01-05"), 500) and not has_finished
      }

      if has_finished { return }
    }
  }

  panic("the correction never finished")
}
