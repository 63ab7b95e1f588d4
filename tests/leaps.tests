// A mistyped year can't shut the store for decades.
import whenknown { Refusal, Store }
import ../drive { Drive, SimulatedDisk }
import ./spring { april_count, correct_spring, january_store, moment }

with Drive = SimulatedDisk.new()

test "a correction that's dated decades ahead is refused, and the right date is then taken" {
  var store = january_store()
  writes = Drive.writes
  expect correct_spring(edit store, "2062-09-14") fails Refusal(_)
  expect store.sealed_through() == moment("2026-01-05") and Drive.writes == writes
  correct_spring(edit store, "2026-09-14")
  store = Store.open()
  expect store.sealed_through() == moment("2026-09-14") and april_count(edit store) == 450
}
