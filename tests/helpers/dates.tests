// Short ways to write dates, periods and moments.
import time { Date }
import whenknown { Period }

pub fn date(text: Str) -> Date { Date.parse(text) else panic("not a date: {text}") }
pub fn period(first: Str, last: Str) -> Period { Period { first: date(first), last: date(last) } }
pub fn moment(text: Str) -> Moment { date(text).start_of_day() }

// The same in 2026, as in `on("09-14")`.
pub fn on(month_and_day: Str) -> Moment { moment("2026-{month_and_day}") }
pub fn span(first: Str, last: Str) -> Period { period("2026-{first}", "2026-{last}") }

// A day of 2026 and a moment, for tests in which only their order matters.
pub fn day(number: Int) -> Date { Date.from_day_number(20_454 + number) }
pub fn days(first: Int, last: Int) -> Period { Period { first: day(first), last: day(last) } }
pub fn tick(number: Int) -> Moment { Moment.epoch() + number * 1us }
