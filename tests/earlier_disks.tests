// A disk that an earlier build wrote keeps its answers, before and after it's converted.
import random
import time { Date }
import whenknown { Correction, Damaged, Period, Store, Version }
import ../drive { Drive, SimulatedDisk }
import ./helpers/backups { back_up, disk_of, restore }
import ./helpers/dates { date, day, moment, on, period }
import ./helpers/earlier_builds {
  first_format, fourth_monthly, is_open_to_builds_of, second_format, second_spring,
  store_from_before_reasons, store_of,
}
import ./helpers/faults { crash_at_each_call, migrate_on, open_on }
import ./helpers/page_counts { counted_report }
import ./helpers/plain { Plain }
import ./helpers/random_records { usual_correction }
import ./helpers/story {
  april_count, correct_june, correct_spring, expect_spring_explained, filing, june, reword_spring,
  settle, spring, step, year, years_steps,
}

with Drive = SimulatedDisk.new()

test "a disk that the first release wrote still opens, and takes more commits" {
  var rng = random.new(1), asker = random.new(2), plain = Plain(), store = store_of(first_format)
  migrates_first = each(false, true)
  for round in 0..12 {
    size = if round == 4 { 170 } else { 60 }
    corrections = List.filled_by(size, _ => usual_correction(edit rng, rng.below(30), 200 * round))
    if round >= 6 { store.commit(day(200 * round).start_of_day(), corrections) }
    plain.commit(day(200 * round).start_of_day(), corrections)
    if round < 5 { continue }
    if migrates_first and round == 5 { store.migrate() }
    if round % 2 == 0 { store = Store.open() }
    plain.expect_same(edit store, edit asker, 4)
  }
}

fn every_trail(edit store: Store) -> List<List<Version>> {
  List.filled_by(30, license => store.trail(u64(license)))
}

fn open_with_tiny_cache(edit disk: SimulatedDisk) -> Store {
  with Drive = edit disk { Store.open(cache_pages: 2) }
}

test "a crash while the first release's disk is converted neither drops nor doubles a row" {
  var store = store_of(first_format)
  before = every_trail(edit store)
  for crash in crash_at_each_call(disk_of(back_up()), open_with_tiny_cache, migrate_on) {
    with Drive = crash.restarted(1) {
      store = Store.open()
      expect every_trail(edit store) == before
      store.migrate()
      expect every_trail(edit store) == before
    }
  }
}

test "a disk with a packed log from an earlier build still opens, and takes more commits" {
  var store = store_of(second_format)
  expect store.sealed_through() == moment("2062-09-14") and april_count(edit store) == 450
  if each(false, true) { store.migrate() }
  correct_spring(edit store, moment("2062-09-15"), 400)
  store = Store.open()
  expect store.trail(4711, Period.on(date("2026-04-15"))).map(version => version.fact.count)
    == [500, 450, 400]
}

test "an earlier build's disk explains its history, and takes new reasons" {
  var store = store_from_before_reasons()
  expect_spring_explained(edit store, none, none)
  settle(edit store)
  expect_spring_explained(edit store, none, none)
  correct_june(edit store)
  settle(edit store)
  expect store.explanation(4711, year, filing)
    == [step("09-14", spring, 500, 450, none), step("10-01", june, 500, 450, "Amendment 4")]
}

test "the steps on an earlier build's disk can be reworded" {
  var store = store_from_before_reasons()
  reword_spring(edit store)
  settle(edit store)
  expect store.explanation(4711, year) == years_steps(none, "Amendment 8")
}

test "an earlier build's disk isn't converted while its log is empty" {
  var store = store_of(second_spring)
  writes = Drive.writes
  expect store.migrate() succeeds
  expect Drive.writes == writes and is_open_to_builds_of(:packed)

  store.seal(on("09-15"))
  expect is_open_to_builds_of(:packed)
  store.migrate()
  expect not is_open_to_builds_of(:ended_apart) and is_open_to_builds_of(:with_outlasting)
  expect_spring_explained(edit store, none, none)
}

test "a damaged leaf of history stops a conversion, and the present is still answered" {
  restore(second_spring)
  Drive.damage(6, 100)
  var store = Store.open()
  store.correct(on("09-15"), 4712, spring, 30)
  expect store.migrate() fails Damaged { page: 6 }

  // That commit has filled the log's one page.
  expect store.seal(on("09-16")) fails Damaged { page: 6 }
  expect april_count(edit store) == 450 and april_count(edit store, 4712) == 30
  store = Store.open()
  expect april_count(edit store) == 450 and april_count(edit store, 4712) == 30
}

const spring_2018 = period("2018-03-01", "2018-05-31")
const license_count = 30

// Each month from 2018 through 2026, the even licenses get a count from then on, and the odd ones
// get one for just that month. From 2020 on, each January corrects spring 2018 for a tenth of them.
// In the last year, each month gives one a period that's one, three or thirty years ahead.
fn monthly_commit(month: Int) -> (Moment, List<Correction>) {
  first = Date { year: 2018 + month / 12, month: month % 12 + 1, day: 1 }
  var corrections = List.filled_by(license_count, license => {
    last = if license % 2 == 0 { Period.always().last } else { first.year_month().last_day() }
    count = u64(month) * 0x9e37_79b9_7f4a + u64(license)
    Correction { license: u64(license), period: Period { first, last }, count }
  })

  if first.month == 1 and first.year >= 2020 {
    for license in first.year % 10..license_count by 10 {
      corrections.push(Correction { license: u64(license), period: spring_2018, count: 50 })
    }
  }

  if first.year == 2026 {
    ahead = Date { ..first, year: first.year + [1, 3, 30][month % 3] }
    corrections.push(Correction {
      license: u64(2 * first.month + 1),
      period: Period.on(ahead),
      count: 7,
    })
  }

  (first.start_of_day(), corrections)
}

fn plain_of(months: Int) -> Plain {
  var plain = Plain()
  for (at, corrections) in List.filled_by(months, monthly_commit) { plain.commit(at, corrections) }
  plain
}

fn store_after_next_commit() -> Store {
  var store = store_of(fourth_monthly)
  (at, corrections) = monthly_commit(107)
  store.commit(at, corrections)
  store
}

test "nine years of monthly counts have the same answers once converted, and as periods end" {
  var rng = random.new(1), plain = plain_of(107), store = store_of(fourth_monthly)
  plain.expect_same(edit store, edit rng, 10)
  for month in [107, 108, 119, 131, 143] {
    (at, corrections) = monthly_commit(month)
    store.commit(at, corrections, is_leap_meant: true)
    plain.commit(at, corrections)
    store.migrate()
    store = Store.open()
    plain.expect_same(edit store, edit rng, 10)
  }
}

test "an earlier build's disk has cheaper reports after a commit and a migration" {
  var store = store_after_next_commit()
  for (present_pages, past_pages) in [(2, 10), (1, 4)] {
    var disk = disk_of(back_up())
    expect counted_report(edit disk, Period.on(date("2026-12-01"))).pages == present_pages
    expect counted_report(edit disk, spring_2018, moment("2018-06-30")).pages == past_pages
    store.migrate()
  }
}

test "a crash in a conversion changes no answer, and once it's done the earlier build is shut out" {
  _ = store_after_next_commit()
  var rng = random.new(1), plain = plain_of(108)
  for crash in crash_at_each_call(disk_of(back_up()), open_on, migrate_on, most_calls: 1000) {
    with Drive = crash.restarted(1) {
      var store = Store.open()
      plain.expect_same(edit store, edit rng, 1)
      store.migrate()
      plain.expect_same(edit store, edit rng, 1)
      expect not is_open_to_builds_of(:with_rewordings)
    }
  }
}
