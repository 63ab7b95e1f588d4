// Compares every part of every kind of answer with the plain version's.
import random
import time { Date }
import whenknown { Correction, Period, Store }
import ../drive { Drive, SimulatedDisk }
import ./helpers/dates { day, days, tick }
import ./helpers/plain { Plain }
import ./helpers/random_records { usual_correction }

with Drive = SimulatedDisk.new()

fn any_number(edit rng: random.Rng) -> u64 {
  match rng.below(4) {
    0 => u64.max_value() - u64(rng.below(2))
    1 => (u64(1) << rng.below(64)) - u64(rng.below(2))
    else => rng.next() >> rng.below(64)
  }
}

fn any_date(edit rng: random.Rng) -> Date {
  match rng.below(8) {
    0 => Period.always().first
    1 => Period.always().last
    2 => Date.from_day_number(rng.between(-719_528, 2_932_896))
    3 | 4 => day(rng.between(-5000, 5000))
    else => day(rng.below(20))
  }
}

fn odd_correction(edit rng: random.Rng, licenses: [u64]) -> Correction {
  (one, other) = (any_date(edit rng), any_date(edit rng))
  Correction {
    license: licenses[rng.below(licenses.size)],
    period: Period { first: min(one, other), last: max(one, other) },
    count: if rng.chance(0.15) { none } else { any_number(edit rng) },
  }
}

test "years of usual records" {
  var rng = random.new(1), plain = Plain(), store = Store.create(log_pages: each(3, 64))
  for week in 0..200 {
    corrections = List.filled_by(12, _ => usual_correction(edit rng, rng.below(60), 7 * week))
    store.commit(day(7 * week).start_of_day(), corrections)
    plain.commit(day(7 * week).start_of_day(), corrections)
    if week % 70 == 69 { plain.expect_same(edit store, edit rng, 5) }
    if week == 120 { store.migrate() }
  }

  store = Store.open()
  plain.expect_same(edit store, edit rng, 20)
}

test "odd ids, dates, counts and moments" (seed: u64) {
  var rng = random.new(seed), plain = Plain(), store = Store.create(log_pages: 6)
  licenses = List.filled_by(rng.between(1, 6), _ => any_number(edit rng))
  var now = tick(-rng.below(1 << 58))
  for _ in 0..12 {
    now += (1 + rng.below(1 << rng.below(55))) * 1us
    corrections = List.filled_by(rng.below(12), _ => odd_correction(edit rng, licenses))
    store.commit(now, corrections, is_leap_meant: true)
    plain.commit(now, corrections)
    if rng.chance(0.2) { store.migrate() }
    if rng.chance(0.2) { store = Store.open() }
    if rng.chance(0.5) { plain.expect_same(edit store, edit rng, 2) }
  }

  plain.expect_same(edit store, edit rng, 6)
}

test "a license with many corrections of a few days each" {
  var rng = random.new(1), plain = Plain(), store = Store.create(log_pages: 64)
  order = each(-1, 0, 1)
  for round in 0..30 {
    corrections = List.filled_by(40, index => {
      first = if order == 0 { rng.below(1500) } else { order * (40 * round + index) }
      period = days(first, first + rng.below(4))
      Correction { license: 7, period, count: if rng.chance(0.1) { none } else { u64(index) } }
    })

    store.commit(tick(round), corrections)
    plain.commit(tick(round), corrections)
    if round == 8 { store.migrate() }
    if round % 7 == 0 { plain.expect_same(edit store, edit rng, 3) }
  }

  plain.expect_same(edit store, edit rng, 15)
}

test "enough licenses to share among the cores" {
  var rng = random.new(1), plain = Plain(), store = Store.create(log_pages: 64)
  for round in 0..5 {
    corrections = List.filled_by(if round == 0 { 3000 } else { 6000 }, _ => {
      usual_correction(edit rng, rng.below(1500 + 1000 * round), 100 * round)
    })

    store.commit(tick(round), corrections)
    plain.commit(tick(round), corrections)
    if round == 0 { store.migrate() }
  }

  plain.expect_same(edit store, edit rng, 2)
}

test "a report on thousands of licenses can be empty" {
  var store = Store.create(log_pages: 64)
  store.commit(
    tick(1),
    List.filled_by(3000, license => {
      Correction { license: u64(license), period: days(0, 9), count: 1 }
    }),
  )

  expect store.report(days(10, each(10, 20))).is_empty()
}

test "a license that's summarized again, after each of several large commits" {
  var rng = random.new(1), plain = Plain(), store = Store.create(log_pages: 128)
  for round, size in [17_000, 17_000, 20] {
    corrections = List.filled_by(size, index => {
      first = 100 * round + rng.below(200)
      period = days(first, first + rng.below(9))
      Correction { license: 7, period, count: if rng.chance(0.1) { none } else { u64(index) } }
    })

    store.commit(tick(round), corrections)
    plain.commit(tick(round), corrections)
    plain.expect_same(edit store, edit rng, 4)
  }
}
