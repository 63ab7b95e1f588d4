// A store that hasn't seen what another one did on its disk can't overwrite that.
import whenknown { Store }
import ../drive { Drive, SimulatedDisk }
import ./helpers { period }
import ./spring { april_count, correct_spring, january_store, moment }

with Drive = SimulatedDisk.new()

fn record_4712(edit store: Store) {
  store.correct(moment("2026-09-15"), 4712, period("2026-03-01", "2026-05-31"), 30)
}

fn expect_refused(edit store: Store) {
  writes = Drive.writes
  expect record_4712(edit store) fails :must_reopen
  expect store.seal(moment("2026-09-15")) fails :must_reopen
  expect store.migrate() fails :must_reopen
  expect Drive.writes == writes
  expect store.sealed_through() == moment("2026-01-05") and april_count(edit store) == 500
}

test "a store is refused once another has committed or migrated, until it's opened again" {
  _ = january_store()
  var a = Store.open(), b = Store.open()
  expect april_count(edit b) == 500
  only_migrates = each(false, true)
  if only_migrates { a.migrate() } else { correct_spring(edit a) }
  expect_refused(edit b)

  b = Store.open()
  record_4712(edit b)
  b = Store.open()
  expect april_count(edit b) == if only_migrates { 500 } else { 450 }
  expect april_count(edit b, 4712) == 30
}

test "it's refused even if a copy of the header has been damaged since" {
  var a = january_store(), b = Store.open()
  if each(false, true) { a.migrate() } else { correct_spring(edit a) }
  Drive.damage(each(0, 1), 100)
  expect_refused(edit b)
}
