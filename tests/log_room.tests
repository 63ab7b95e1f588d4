// How large a commit can be, and when the log is full.
import random
import whenknown { Correction, Period, Store }
import ../drive { Drive, SimulatedDisk }
import ./helpers/dates { days, tick }

with Drive = SimulatedDisk.new()

test "a commit has to fit in the log" {
  var store = Store.create(log_pages: 1)
  correction = Correction { license: 7, period: Period.always(), count: 1 }
  expect store.commit(tick(1), List.filled(163, correction)) fails :too_large
  expect store.commit(tick(1), List.filled(162, correction)) succeeds
}

test "the largest commit fits however badly it packs" (seed: u64) {
  var rng = random.new(seed), store = Store.create(log_pages: 2)
  for now in 0..2 {
    corrections = List.filled_by(2 * 162, _ => {
      first = rng.between(-700_000, 2_900_000)
      period = days(first, rng.between(first, 2_900_000))
      Correction {
        license: rng.next(),
        period,
        count: if rng.chance(0.1) { none } else { rng.next() },
      }
    })

    expect store.commit(tick(now), corrections) succeeds
  }
}

test "a reason counts as a correction for each 20 bytes, or part of that" {
  var store = Store.create(log_pages: 1)
  (bytes, weight) = each((0, 0), (1, 1), (20, 1), (21, 2), (300, 15))
  correction = Correction { license: 7, period: Period.always(), count: 1 }
  for size in [163 - weight, 162 - weight] {
    reasons = List.filled_by(size, index => "a".repeat(if index == 0 { bytes } else { 0 }))
    if size + weight > 162 {
      expect store.commit(tick(1), List.filled(size, correction), reasons: reasons) fails :too_large
    } else {
      expect store.commit(tick(1), List.filled(size, correction), reasons: reasons) succeeds
    }
  }
}

test "the largest commit with reasons fits however badly it packs" (seed: u64) {
  var rng = random.new(seed), store = Store.create(log_pages: 1)
  weight = each(1, 2, 8, 15)
  for now in 0..2 {
    var corrections = List<Correction>(), reasons = List<Text>(), room = 162
    while room > 0 {
      first = rng.between(-700_000, 2_900_000)
      period = days(first, rng.between(first, 2_900_000))
      count: u64? = if rng.chance(0.1) { none } else { rng.next() }
      corrections.push(Correction { license: rng.next(), period, count })
      own = if room > weight and (now == 0 or rng.chance(0.1)) { weight } else { 0 }
      reasons.push("a".repeat(20 * own))
      room -= 1 + own
    }

    expect store.commit(tick(now), corrections, reasons: reasons) succeeds
  }
}

test "corrections that pack into almost nothing are still migrated in time" {
  var store = Store.create(log_pages: 3)
  has_new_licenses = each(false, true)
  for now in 0..if has_new_licenses { 2 } else { 13 } {
    expect Drive.size() == 5
    store.commit(
      tick(now),
      List.filled_by(3 * 162, index => {
        Correction {
          license: if has_new_licenses { u64(1000 * now + index) } else { 7 },
          period: days(0, 9),
          count: 1,
        }
      }),
    )
  }

  expect Drive.size() > 5
}
