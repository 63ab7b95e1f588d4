// Crashes and damage, tried at each place where they can happen.
//
// A closure's calls go to the Drive around it in the source, so each closure here is given the disk
// that it's to use.
import random
import whenknown { Damaged, Refusal, Store }
import ../../drive { Drive, DriveError, PageNumber, SimulatedDisk }

pub fn open_on(edit disk: SimulatedDisk) -> Store {
  with Drive = edit disk { Store.open() }
}

// A disk that was made to fail after some calls, with all that hadn't been flushed still at risk.
pub data Crash { disk: SimulatedDisk, calls: Size, has_finished: Bool }

// Runs `start` and then `act` on copies of a disk, which fails at each of `act`'s calls in turn.
// The last run is the first that finishes.
pub fn crash_at_each_call<State>(
  original: SimulatedDisk,
  start: fn(edit SimulatedDisk) -> State fails DriveError | Damaged | Refusal,
  act: fn(edit SimulatedDisk, edit State) fails DriveError | Damaged | Refusal,
  most_calls: Size = 100,
) -> List<Crash> {
  var crashes = List<Crash>()
  for calls in 0..most_calls {
    var disk = copy original, has_finished = true
    var state = start(edit disk)
    disk.fail_after(calls)
    act(edit disk, edit state) catch DriveError(_) { has_finished = false }
    crashes.push(Crash { disk, calls, has_finished })
    if has_finished { return crashes }
  }

  panic("it never finished")
}

// The disk once it works again. The power is cut, each time in another way, except in try 0.
pub fn Crash.restarted(self, try_number: Int) -> SimulatedDisk {
  var disk = copy @disk
  if try_number == 0 { disk.resume() } else { disk.cut_power(u64(1000 * try_number + @calls)) }
  disk
}

pub fn migrate_on(edit disk: SimulatedDisk, edit store: Store) {
  with Drive = edit disk { store.migrate() }
}

// Crashes, and may crash again in each recovery. A crash doesn't always cut the power.
pub fn crash_and_recover(
  edit disk: SimulatedDisk,
  edit rng: random.Rng,
  open: fn(edit SimulatedDisk) -> Store fails DriveError | Damaged | Refusal,
  power_cut_rate: F64 = 1.0,
) -> Store {
  loop {
    if rng.chance(power_cut_rate) { disk.cut_power(rng.next()) } else { disk.resume() }
    if rng.chance(0.7) { disk.fail_after(rng.below(16)) }
    store = open(edit disk) catch DriveError(_) { continue }
    disk.resume()
    return store
  }
}

// Runs `check` on copies of a disk, with a byte of each page damaged in turn. Returns the pages for
// which it reported damage, and expects it never to name another.
pub fn damage_each_page(
  original: SimulatedDisk,
  offset: fn() -> Size,
  check: fn(edit SimulatedDisk) fails DriveError | Damaged | Refusal,
) -> List<PageNumber> {
  var reported = List<PageNumber>()
  for page in 0..u32(original.size()) {
    var disk = copy original
    disk.damage(page, offset())
    check(edit disk) catch Damaged(e) {
      expect e.page == page
      reported.push(page)
    }
  }

  reported
}
