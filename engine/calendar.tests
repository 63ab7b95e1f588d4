import ./rows { dawn_of_time }

fn expect_same(day: Int) {
  date = Date.from_day_number(day)
  expect date_of(i32(day)) == date and day_of(date) == day
}

test "it agrees with time on every listed day, and those around them" {
  for day in -800..listed_days + 800 { expect_same(day) }
}

test "it agrees with time in every year" {
  for day in dawn_of_time..end_of_time by 97 { expect_same(day) }
  for day in end_of_time - 400..=end_of_time { expect_same(day) }
}
