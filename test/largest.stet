// Makes the largest commit that the default log holds, in three shapes, and checks its answers
// before and after recovery and migration. It does the same with short and long reasons, and
// rewords all of a license's steps, both at once and a day at a time.
import time { Date }
import whenknown { Correction, Period, Store }
import ../drive { Drive, SimulatedDisk }

const largest_commit = 4096 * 162

data Shape { name: Str, licenses: Int, days: Int }

// The days run backward, so that each new row goes in front of all the others.
fn correction(shape: Shape, index: Int, round: Int) -> Correction {
  date = Date.from_day_number(shape.days - index / shape.licenses % shape.days)
  Correction {
    license: u64(index % shape.licenses),
    period: Period.on(date),
    count: u64(index + round),
  }
}

fn check(edit store: Store, shape: Shape, round: Int) {
  // Each of these is the last correction of its license and day.
  for index in largest_commit - shape.licenses * shape.days..largest_commit by 7 {
    Correction { license, period, count } = correction(shape, index, round)
    if store.fact(license, period.first, Moment.from_seconds(round))?.count != count {
      panic("{shape.name}: correction {index} of round {round} is lost")
    }
  }

  if store.report(Period.always(), Moment.from_seconds(round)).size != shape.licenses * shape.days {
    panic("{shape.name}: round {round} has the wrong number of rows")
  }

  (earlier, later) = (Moment.from_seconds(round - 1), Moment.from_seconds(round))
  if store.differences(Period.always(), earlier, later).size != shape.licenses * shape.days {
    panic("{shape.name}: round {round} has the wrong number of differences")
  }

  if store.explanation(0, Period.always(), earlier, later).size != shape.days {
    panic("{shape.name}: round {round} has the wrong number of steps")
  }
}

fn run(shape: Shape) {
  var store = Store.create()
  for round in 0..2 {
    corrections = List.filled_by(largest_commit, index => correction(shape, index, round))
    store.commit(Moment.from_seconds(round), corrections)
    check(edit store, shape, round)
  }

  store = Store.open()
  check(edit store, shape, 1)
  store.migrate()
  for round in 0..2 { check(edit store, shape, round) }
}

fn check_texts(edit store: Store, shape: Shape, later: Int, text_of: fn(Int) -> Text) {
  steps = store.explanation(0, Period.always(), later: Moment.from_seconds(later))
  if steps.size != shape.days
      or steps.any(step => step.reason != text_of(step.period.first.day_number())) {
    panic("{shape.name}: the texts as of second {later} are wrong")
  }
}

// Two rounds of a century's days are more than the log holds.
fn run_with_rewordings(shape: Shape) {
  var store = Store.create(), now = 1
  (commit, longest) = (Moment.epoch(), "가".repeat(100))
  store.commit(commit, List.filled_by(largest_commit, index => correction(shape, index, 0)))
  store.reword(Moment.from_seconds(now), 0, commit, Period.always(), longest)
  check_texts(edit store, shape, now, _ => longest)
  store.migrate()

  for round in 0..2 {
    for day in reverse 1..=shape.days {
      now += 1
      period = Period.on(Date.from_day_number(day))
      store.reword(Moment.from_seconds(now), 0, commit, period, (day + round).zero_pad(300))
    }
  }

  for stage in 0..3 {
    if stage == 1 { store = Store.open() }
    if stage == 2 { store.migrate() }
    check_texts(edit store, shape, 1, _ => longest)
    check_texts(edit store, shape, now, day => (day + 1).zero_pad(300))
  }

  check(edit store, shape, 0)
}

// Each correction counts once, and once more for each 20 bytes of its reason.
fn run_with_reasons(shape: Shape, bytes: Int) {
  var store = Store.create()
  size = largest_commit / (1 + bytes / 20)
  corrections = List.filled_by(size, index => correction(shape, index, 0))
  reasons = List.filled_by(size, index => index.zero_pad(bytes))
  store.commit(Moment.epoch(), corrections, reasons: reasons)
  for stage in 0..3 {
    if stage == 1 { store = Store.open() }
    if stage == 2 { store.migrate() }

    // A correction's count is its position, and so is its reason.
    for license in 0..min(shape.licenses, size) by 97 {
      steps = store.explanation(u64(license), Period.always())
      if steps.size != shape.days or steps.any(step => step.reason?.to_u64() != step.after) {
        panic("{shape.name}: license {license} has lost a reason of {bytes} bytes")
      }
    }
  }
}

fn main() {
  for shape in [
    Shape { name: "a license each", licenses: largest_commit, days: 1 },
    Shape { name: "one license, daily for a century", licenses: 1, days: 36_525 },
    Shape { name: "one license and one day", licenses: 1, days: 1 },
  ] {
    start = Clock.monotonic()
    with Drive = SimulatedDisk.new() { run(shape) }
    for bytes in [20, 300] {
      with Drive = SimulatedDisk.new() { run_with_reasons(shape, bytes) }
    }

    with Drive = SimulatedDisk.new() { run_with_rewordings(shape) }
    Console.print("{shape.name}: {Clock.monotonic() - start}")
  }
}
