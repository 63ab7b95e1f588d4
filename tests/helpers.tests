import time { Date }
import whenknown { Period }

pub fn date(text: Str) -> Date { Date.parse(text) else panic("not a date: {text}") }
pub fn period(first: Str, last: Str) -> Period { Period { first: date(first), last: date(last) } }

// A day of 2026 and a moment, for tests in which only their order matters.
pub fn day(number: Int) -> Date { Date.from_day_number(20_454 + number) }
pub fn days(first: Int, last: Int) -> Period { Period { first: day(first), last: day(last) } }
pub fn tick(number: Int) -> Moment { Moment.epoch() + number * 1us }
