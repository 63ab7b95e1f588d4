// License 4711 had 500 seats from 2026 on, until the spring was corrected to 450.
import whenknown { Store }
import ./helpers { date, period }

pub const log_pages = 8

pub fn moment(text: Str) -> Moment { date(text).start_of_day() }

pub fn january_store() -> Store {
  var store = Store.create(log_pages)
  store.correct(moment("2026-01-05"), 4711, period("2026-01-01", "9999-12-31"), 500)
  store
}

pub fn correct_spring(edit store: Store, on: Str = "2026-09-14", count: u64 = 450) {
  store.correct(moment(on), 4711, period("2026-03-01", "2026-05-31"), count)
}

pub fn april_count(edit store: Store, license: u64 = 4711) -> u64? {
  store.fact(license, date("2026-04-15"))?.count
}
