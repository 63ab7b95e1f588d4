// Differences and explanations, in worked examples. what_changed.tests has random ones.
import whenknown { Period, Store }
import ../drive { Drive, SimulatedDisk }
import ./helpers/dates { days, on, span, tick }
import ./helpers/story {
  amended, april, correct_june, difference, expect_april_overruled, expect_spring_explained,
  explained_store, filing, june, overrule_april, settle, spring, step, year,
}

with Drive = SimulatedDisk.new()

test "a split row's leftovers are neither differences nor steps" {
  var store = explained_store()
  expect_spring_explained(edit store, "계약 C-17", "Amendment 3")
}

test "the moments have to be sealed and in order, and equal ones give nothing" {
  var store = explained_store()
  expect store.differences(year, amended - 1us, amended) == [difference(4711, spring, 500, 450)]
  expect store.differences(year, amended, amended).is_empty()
  expect store.explanation(4711, year, amended, amended).is_empty()
  expect store.differences(year, filing, amended + 1us) fails :not_sealed
  expect store.explanation(4711, year, filing, amended + 1us) fails :not_sealed
  expect store.differences(year, amended, filing) fails :out_of_order
  expect store.explanation(4711, year, amended, filing) fails :out_of_order
}

test "two commits' neighboring days are one difference, and two steps" {
  var store = explained_store()
  correct_june(edit store)
  settle(edit store)
  first = step("09-14", spring, 500, 450, "Amendment 3")
  expect store.differences(year, filing) == [difference(4711, span("03-01", "06-30"), 500, 450)]
  expect store.explanation(4711, year, filing)
    == [first, step("10-01", june, 500, 450, "Amendment 4")]
  expect store.differences(year, filing, on("09-30")) == [difference(4711, spring, 500, 450)]
  expect store.explanation(4711, year, filing, on("09-30")) == [first]
}

test "a count that's put back is no difference, and a repeat is a step if it has a reason" {
  var store = explained_store()
  for (at, reason) in [("10-01", "Amendment 3 void"), ("10-02", ""), ("10-03", "Checked")] {
    store.correct(on(at), 4711, spring, 500, reason: reason)
    if each(false, true) { store.migrate() }
  }

  if each(false, true) { store = Store.open() }
  expect store.differences(year, filing).is_empty()
  expect store.explanation(4711, year, filing) == [
    step("09-14", spring, 500, 450, "Amendment 3"),
    step("10-01", spring, 450, 500, "Amendment 3 void"),
    step("10-03", spring, 500, 500, "Checked"),
  ]
}

test "a day's reason is that of the commit's last correction to name it" {
  var store = explained_store()
  overrule_april(edit store)
  settle(edit store)
  expect_april_overruled(edit store)
}

test "a withdrawal of nothing is a step only if it has a reason" {
  var store = explained_store()
  store.correct(on("10-01"), 4712, april, none)
  store.correct(on("10-02"), 4712, june, none, reason: "Never bought")
  settle(edit store)
  expect store.differences(year, amended).is_empty()
  expect store.explanation(4712, year) == [step("10-02", june, none, none, "Never bought")]
}

test "a reason is returned exactly as it was given" (reason: Text) {
  var store = Store.create(log_pages: 1)
  for now, text in [reason.first_bytes(300), " \u{0}\r\n\u{feff}\u{1100}\u{1161} "] {
    store.correct(tick(now), 7, days(0, 9), u64(now), reason: text)
    if each(false, true) { store.migrate() }
    store = Store.open()
    [step] = store.explanation(7, Period.always(), tick(now - 1)) else panic("it has one step")
    expect (step.reason else "") == text and (step.reason is none) == text.is_empty()
  }
}
