// A call that's refused says why, and writes nothing.
import whenknown { Correction, Store }
import ../drive { Drive, SimulatedDisk }
import ./helpers/dates { moment, on, span }
import ./helpers/story {
  amended, april, explained_store, january_store, june, settle, signed, spring, step, year,
  years_steps,
}

with Drive = SimulatedDisk.new()

test "a store isn't created twice, or opened before it's created" {
  expect Store.open() fails :no_store
  _ = Store.create(log_pages: 1)
  expect Store.create(log_pages: 1) fails :store_exists
}

test "a reason of 301 bytes refuses the whole commit, and one of 300 is kept" {
  var store = explained_store()
  (may, longest, writes) = (span("05-01", "05-31"), "가".repeat(100), Drive.writes)
  corrections = [
    Correction { license: 4711, period: april, count: 400 },
    Correction { license: 4711, period: may, count: 300 },
  ]

  expect store.commit(on("10-01"), corrections, reasons: [
    "A",
    longest + "a",
  ]) fails :reason_too_long
  expect Drive.writes == writes and store.sealed_through() == amended

  store.commit(on("10-01"), corrections, reasons: ["A", longest])
  settle(edit store)
  expect store.explanation(4711, may, amended) == [step("10-01", may, 450, 300, longest)]
}

test "a rewording that's refused writes nothing, even to mend the header" {
  var store = explained_store()
  if each(false, true) { Drive.damage(0, 100) }
  (at, text, writes) = (on("10-01"), "Amendment 8", Drive.writes)
  expect store.reword(at, 4711, on("09-13"), spring, text) fails :no_such_step
  expect store.reword(at, 4712, amended, spring, text) fails :no_such_step
  expect store.reword(at, 4711, amended, june, text) fails :no_such_step
  expect store.reword(at, 4711, amended, spring, "") fails :reason_empty
  expect store.reword(at, 4711, amended, spring, "가".repeat(100) + "a") fails :reason_too_long
  expect store.reword(amended, 4711, amended, spring, text) fails :not_later
  expect store.reword(moment("2027-09-15"), 4711, amended, spring, text) fails :too_far_ahead
  expect Drive.writes == writes and store.sealed_through() == amended
  expect store.explanation(4711, year) == years_steps("계약 C-17", "Amendment 3")
}

const far_ahead = moment("2062-01-05")

// A log of 4 pages takes a commit of 648 corrections.
fn repeated(size: Size) -> List<Correction> {
  List.filled(size, Correction { license: 4711, period: spring, count: 450 })
}

// The first reason is too long, though its correction is overruled by the second.
fn commit_too_much(edit store: Store, at: Moment) {
  reasons = List.filled_by(649, index => "a".repeat(if index == 0 { 301 } else { 0 }))
  store.commit(at, repeated(649), reasons: reasons)
}

fn reword_missing_step(edit store: Store, at: Moment, text: Str) {
  store.reword(at, 4712, signed, spring, text)
}

test "a commit is refused for its order, then its reasons, then its size, and then a leap" {
  var store = january_store()
  writes = Drive.writes
  expect commit_too_much(edit store, signed) fails :not_later
  expect commit_too_much(edit store, far_ahead) fails :reason_too_long
  expect store.commit(far_ahead, repeated(649)) fails :too_large
  expect store.commit(far_ahead, repeated(648)) fails :too_far_ahead
  expect Drive.writes == writes
}

test "a rewording is refused for its order, then its text, then a leap, and then its step" {
  var store = january_store()
  writes = Drive.writes
  expect reword_missing_step(edit store, signed, "") fails :not_later
  expect reword_missing_step(edit store, far_ahead, "") fails :reason_empty
  expect reword_missing_step(edit store, far_ahead, "a".repeat(301)) fails :reason_too_long
  expect reword_missing_step(edit store, far_ahead, "A") fails :too_far_ahead
  expect reword_missing_step(edit store, on("01-06"), "A") fails :no_such_step
  expect Drive.writes == writes
}

test "a store that's behind is told to open again before any other refusal" {
  var store = january_store(), other = Store.open()
  other.seal(on("01-06"))
  writes = Drive.writes
  expect commit_too_much(edit store, signed) fails :must_reopen
  expect reword_missing_step(edit store, signed, "") fails :must_reopen
  expect Drive.writes == writes
}
