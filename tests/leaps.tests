// A mistyped year can't shut the store for decades.
import whenknown { Period, Store }
import ../drive { Drive, SimulatedDisk }
import ./helpers/dates { moment, tick }
import ./helpers/story { april_count, correct_spring, january_store, signed }

with Drive = SimulatedDisk.new()

test "a correction that's dated decades ahead is refused, and the right date is then taken" {
  var store = january_store()
  writes = Drive.writes
  expect correct_spring(edit store, moment("2062-09-14")) fails :too_far_ahead
  expect store.sealed_through() == signed and Drive.writes == writes
  correct_spring(edit store)

  store.seal(moment("2062-09-14"), is_leap_meant: true)
  store = Store.open()
  expect store.sealed_through() == moment("2062-09-14") and april_count(edit store) == 450
}

fn advance(edit store: Store, call: Int, at: Moment, is_leap_meant: Bool) {
  match call {
    0 => store.seal(at, is_leap_meant)
    1 => store.commit(at, [], is_leap_meant)
    else => store.correct(at, 7, Period.always(), 1, is_leap_meant)
  }
}

test "365 days on is taken, and a microsecond more only if that call means it" {
  var store = january_store()
  if each(false, true) { store.migrate() }
  if each(false, true) { store = Store.open() }
  (call, limit) = (each(0..3), moment("2027-01-05"))
  expect advance(edit store, call, limit + 1us, false) fails :too_far_ahead
  expect advance(edit store, call, limit, false) succeeds
  expect advance(edit store, call, moment("2062-09-14"), true) succeeds
  expect advance(edit store, call, moment("2064-09-14"), false) fails :too_far_ahead
}

test "a store's first commit can have any moment, and sets the limit for the next" {
  var store = Store.create(log_pages: 4)
  if each(false, true) { store = Store.open() }
  first = each(moment("2062-09-14"), tick(-(1 << 59)))
  expect advance(edit store, each(0..3), first, false) succeeds
  expect store.seal(tick(1 << 59)) fails :too_far_ahead
}

test "a refused leap doesn't even mend the header" {
  var store = january_store()
  Drive.damage(each(0, 1), 100)
  writes = Drive.writes
  expect correct_spring(edit store, moment("2062-09-14")) fails :too_far_ahead
  expect Drive.writes == writes
}

test "a store that's behind is told to open again, and not that its moment is too far ahead" {
  var a = january_store(), b = Store.open()
  correct_spring(edit a)
  expect b.seal(moment("2027-06-01")) fails :must_reopen
  b = Store.open()
  expect b.seal(moment("2027-06-01")) succeeds
}
