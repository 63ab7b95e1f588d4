import random
import ./rows { dawn_of_time }

fn roster_of(licenses: [u64]) -> Roster {
  var roster = Roster()
  for license in licenses { roster.add(license) }
  roster
}

// Each part of it is drawn from as many bits as the widths allow.
fn any_change(edit rng: random.Rng, widths: [Int; 3]) -> Change {
  first_day = i32(dawn_of_time + min(rng.below(1 << widths[1]), end_of_time - dawn_of_time))
  length = rng.below(1 << rng.between(widths[1], 22))
  Change {
    license: rng.next() & bits.mask_of(widths[0]),
    first_day,
    last_day: i32(min(first_day + length, end_of_time)),
    count: if rng.chance(0.02) { none } else { ~(rng.next() & bits.mask_of(widths[2])) },
  }
}

test "a record gives back each license's corrections in order, from any slot" (seed: u64) {
  var rng = random.new(seed)
  var roster = roster_of(List.filled_by(rng.below(2000), index => u64(index + 5)))
  widths = [if rng.chance(0.8) { rng.below(12) } else { 64 }, rng.below(23), rng.below(65)]
  changes = List.filled_by(rng.below(1 << rng.below(9)), _ => any_change(edit rng, widths))
  packed = Record(roster, Int.wrap(rng.next()), changes.size, index => changes[index])
  record = Record.from_bytes(packed.bytes())
  expect record == packed and record.size() == changes.size

  for license in record.new_licenses {
    expect roster.slot_of(license) is none
    roster.add(license)
  }

  middle = rng.below(roster.licenses.size + 1)
  var back = List<Change>()
  for (start, end) in [(0, middle), (middle, roster.licenses.size)] {
    record.each_change(start, end, (slot, first_day, last_day, count) => {
      back.push(Change { license: roster.licenses[slot], first_day, last_day, count })
    })
  }

  expect back
    == changes.sorted_by(change => roster.slot_of(change.license) else panic("it was added"))
}

test "a record gives back each correction's reason" (told: List<(u8, Text)>) {
  record = Record(
    Roster(),
    0,
    told.size,
    index => Change { license: told[index].0 % 3, first_day: 0, last_day: 0, count: u64(index) },
    told.map(((_, reason)) => reason),
  )

  back = Record.from_bytes(record.bytes())
  has_reasons = told.any(((_, reason)) => not reason.is_empty())
  expect back == record
  expect back.kind() == if has_reasons { :commit_with_reasons } else { :plain_commit }
  expect back.rewording() is none
  var expected = List<Text>()
  back.each_change(0, 3, (_, _, _, index) => expected.push(told[index else panic("it has one")].1))
  expect back.reasons().map(reason => "{reason}") == expected
}

test "a record gives back its rewording, which is no correction" (told: Reason, commit: Micros) {
  rewording = Reason { ..told, rewords: commit }
  back = Record.from_bytes(Record.of_rewording(rewording).bytes())
  expect back.kind() == :rewording and back.rewording() == rewording
  expect back.at == rewording.at and back.size() == 0 and back.new_licenses.is_empty()
}

test "a usual correction takes under 28 bits" {
  var rng = random.new(1), roster = roster_of(List.filled_by(50_000, index => u64(index)))
  record = Record(roster, 0, 1100, _ => {
    first_day = if rng.chance(0.7) { 20_000 } else { i32(20_000 - rng.between(1, 396)) }
    last_day = if first_day == 20_000 { end_of_time } else { first_day + i32(rng.below(90)) }
    Change { license: u64(rng.below(50_000)), first_day, last_day, count: u64(rng.below(5000)) }
  })

  expect record.bytes().size * 8 < 28 * 1100
}
