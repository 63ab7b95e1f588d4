// A store that's left open while a backup is restored can't replace what's saved afterwards. Dates
// are in 2026.
import random
import whenknown { Correction, Period, Store }
import ../drive { Drive, DriveError, SimulatedDisk }
import ./helpers/backups { back_up, disk_of, restore }
import ./helpers/dates { day, days, on }
import ./helpers/random_records { any_start }
import ./helpers/story {
  amended, april_count, correct_spring, january_store, spring, year, years_steps,
}

with Drive = SimulatedDisk.new()

fn september_store() -> Store {
  var store = january_store(log_pages: 4096)
  correct_spring(edit store)
  store
}

fn large_commit() -> List<Correction> {
  var rng = random.new(1)
  List.filled_by(3000, index => {
    Correction { license: u64(10_000 + index), period: spring, count: rng.next() }
  })
}

fn expect_refused(edit store: Store) {
  writes = Drive.writes
  expect store.correct(on("09-17"), 3, spring, 333) fails :must_reopen
  expect store.seal(on("09-17")) fails :must_reopen
  expect store.reword(on("09-17"), 4711, amended, spring, "A") fails :must_reopen
  expect store.migrate() fails :must_reopen
  expect Drive.writes == writes
}

// The disk opens with the backup's count, and just these others.
fn expect_saved(sealed: Str, others: List<(u64, u64)>) {
  var store = Store.open()
  expect store.sealed_through() == on(sealed) and april_count(edit store) == 450
  expect store.report(spring).map(fact => (fact.license, fact.count)) == others + [(4711, 450)]
}

test "a store is refused if another has committed in place of its own commit" {
  var a = september_store()
  backup = back_up()
  if each(false, true) {
    a.commit(on("09-15"), large_commit())
  } else {
    a.correct(on("09-15"), 1, spring, 111)
  }

  restore(backup)
  var b = Store.open()
  day = each("09-16", "09-15")
  b.correct(on(day), 2, spring, 222)
  expect_refused(edit a)
  expect_saved(day, [(2, 222)])
}

test "a store is refused if another has only sealed in place of its commit" {
  var a = september_store()
  backup = back_up()
  a.correct(on("09-15"), 1, spring, 111)
  restore(backup)
  var b = Store.open()
  b.seal(on("09-16"))
  expect_refused(edit a)
  expect_saved("09-16", [])
}

test "a store is refused even if the other's moments and last commit are the same as its own" {
  var a = september_store()
  backup = back_up()
  a.correct(on("09-15"), 1, spring, 111)
  a.correct(on("09-16"), 4, spring, 7)
  restore(backup)
  var b = Store.open()
  b.correct(on("09-15"), 2, spring, 222)
  b.correct(on("09-16"), 4, spring, 7)
  expect_refused(edit a)
  expect_saved("09-16", [(2, 222), (4, 7)])
}

test "a store is refused if another only began to make its commit again" {
  var a = september_store()
  backup = back_up()
  a.commit(on("09-15"), large_commit())
  restore(backup)
  var b = Store.open()
  Drive.fail_after(3)  // The header's first copy is written, and the commit's first page.
  expect b.commit(on("09-15"), large_commit()) fails :failed
  Drive.resume()
  expect_refused(edit a)
  expect_saved("09-14", [])
}

test "two histories differ if just a reason does, and not if nothing does" {
  var a = january_store()
  backup = back_up()
  correct_spring(edit a, reason: "Amendment 3")
  restore(backup)
  var b = Store.open()
  (reason, is_same) = each(("Amendment 8", false), ("Amendment 3", true))
  correct_spring(edit b, reason: reason)
  if is_same {
    expect a.seal(on("09-15")) succeeds
  } else {
    expect a.seal(on("09-15")) fails :must_reopen
  }

  a = Store.open()
  expect a.sealed_through() == if is_same { on("09-15") } else { amended }
  expect a.explanation(4711, year) == years_steps(none, reason)
}

test "a store doesn't go by a commit or a migration that a restore has undone" {
  var a = september_store()
  backup = back_up()
  a.correct(on("09-15"), 1, spring, 111)
  a.migrate()
  restore(backup)
  expect a.seal(on("09-15")) fails :must_reopen
  expect a.correct(on("09-15"), 1, spring, 111) fails :must_reopen
  expect a.reword(on("09-15"), 4711, amended, spring, "A") fails :must_reopen
  expect_refused(edit a)
}

// There are so few that two stores often make the same ones.
type Call = seal | small | other_small | large | reword | migrate

fn any_call(edit rng: random.Rng) -> Call { Call.all[rng.below(Call.all.size)] }

// Each commit comes an hour after the one before. A rewording is about the commit at `first`.
fn make(edit store: Store, call: Call, first: Moment) {
  at = (store.sealed_through() else panic("it has a commit")) + 1h
  match call {
    :seal => store.seal(at)
    :small => store.correct(at, 1, days(0, 9), 111)
    :other_small => store.correct(at, 1, days(0, 9), 222)
    :large => store.commit(at, large_commit()[..500])
    :reword => store.reword(at, 0, first, days(0, 9), "Reworded")
    :migrate => store.migrate()
  }
}

test "whatever is restored, a store only writes after the commits that it knows" (seed: u64) {
  var rng = random.new(seed), a = any_start(edit rng)
  first = (a.sealed_through() else day(0).start_of_day()) + 1h
  a.correct(first, 0, days(0, 9), 12_345)
  for _ in 0..8 {
    backup = back_up()
    undone = List.filled_by(rng.below(4), _ => any_call(edit rng))
    for call in undone { make(edit a, call, first) }
    restore(backup)

    // The other store makes much the same calls, and the disk may fail in the last.
    var b = Store.open()
    var made = undone.map(it => if rng.chance(0.7) { it } else { any_call(edit rng) })
    if rng.chance(0.2) { made.push(any_call(edit rng)) }
    var has_failed = false
    for index, call in made {
      if index == made.size - 1 and rng.chance(0.4) { Drive.fail_after(rng.below(9)) }
      make(edit b, call, first) catch DriveError(_) { has_failed = true }
    }

    Drive.resume()
    var disk = disk_of(back_up())
    (sealed, saved) = with Drive = edit disk {
      var store = Store.open()
      (store.sealed_through(), store.report(Period.always()))
    }

    if not has_failed and rng.chance(0.3) { Drive.damage(u32(rng.below(2)), 100) }
    (known, on_disk) = (undone.filter(it => it != :migrate), made.filter(it => it != :migrate))
    is_same = sealed == a.sealed_through() and on_disk.starts_with(known)
    writes = Drive.writes
    {
      make(edit a, any_call(edit rng), first)
      expect is_same
    } catch :must_reopen {
      expect (has_failed or made != undone) and Drive.writes == writes
    }

    a = Store.open()
    expect a.report(Period.always(), sealed) == saved
  }
}
