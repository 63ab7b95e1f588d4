// Turns dates into days and back by looking them up, which is several times quicker than `time`.
import time { Date }
import ./rows { Day, end_of_time }

// A year's first day, doubled, and 1 more for a leap year.
const years: List<i32> = List.filled_by(10_000, year => {
  first = Date { year, month: 1, day: 1 }.day_number()
  i32(2 * first + Int(Date.of(year, 2, 29) is not none))
})

// The days before each month, in a common year and then in a leap year.
const months: [i32; 32] = [
  0, 0, 31, 59, 90, 120, 151, 181, 212, 243, 273, 304, 334, 0, 0, 0,
  0, 0, 31, 60, 91, 121, 152, 182, 213, 244, 274, 305, 335, 0, 0, 0,
]

pub inline fn day_of(date: Date) -> Day {
  year = years[date.year]
  (year >> 1) + months[16 * (year & 1) + date.month] + i32(date.day - 1)
}

// The dates from 1970 until 2100, and then the last one there is. Others are worked out.
const listed_days = 47_482

const dates: List<Date> = List.filled_by(listed_days + 1, day => {
  Date.from_day_number(if day < listed_days { day } else { end_of_time })
})

pub inline fn date_of(day: Day) -> Date {
  if (0 <= day) & ((day < listed_days) | (day == end_of_time)) {
    return dates[min(day, listed_days)]
  }

  Date.from_day_number(day)
}
