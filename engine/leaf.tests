import random

fn packed(rows: [Row]) -> List<Row> {
  plan = Plan(rows)
  rows_of(plan.page(rows[..plan.size]))
}

test "a full leaf reads back the same" (row: Row, last: Row) {
  rows = List.filled(each(sure_rows, most_rows) - 1, row) + [last]
  back = packed(rows)
  expect back.size >= sure_rows and rows.starts_with(back)
}

test "rows that have nothing in common fit too" (seed: u64) {
  var rng = random.new(seed)
  rows = List.filled_by(sure_rows + 10, _ => Row {
    license: rng.next(),
    count: rng.next(),
    first_day: i32.wrap(rng.next()),
    last_day: if rng.chance(0.1) { end_of_time } else { i32.wrap(rng.next()) },
    known_from: Int.wrap(rng.next()),
    known_until: Int.wrap(rng.next()),
  })

  back = packed(rows)
  expect back.size >= sure_rows and rows.starts_with(back)
}

test "a usual row takes under 7 bytes" {
  rows = List.filled_by(most_rows, index => {
    day = i32(index % 20 * 45)
    Row {
      license: u64(index / 20),
      count: u64(index * 7 % 5000),
      first_day: day,
      last_day: if index % 20 == 19 { end_of_time } else { day + 44 },
      known_from: Int(day) * 24h.micros(),
    }
  })

  back = packed(rows)
  expect back.size > page_size / 7 and rows.starts_with(back)
}
