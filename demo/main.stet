// An auditor asks why last spring's filing said 500 seats, when the records now say 450.
import time { Date }
import whenknown { Difference, Fact, Period, Store }
import ../drive { Drive, DriveError, SimulatedDisk }

const billing_database = 4711

fn date(text: Str) -> Date { Date.parse(text) else panic("not a date: {text}") }
fn period(first: Str, last: Str) -> Period { Period { first: date(first), last: date(last) } }

const year = period("2026-01-01", "2026-12-31")

// Nine in the morning in Seoul, which is midnight in UTC.
fn morning_of(text: Str) -> Moment { date(text).start_of_day() }

fn describe(fact: Fact) -> Text {
  Fact { count, period: Period { first, last }, known_since, .. } = fact
  "{count} seats for {first} to {last}, recorded on {time.date(known_since)}"
}

fn keep_records(edit store: Store) {
  store.correct(morning_of("2026-01-05"), billing_database, year, 500, reason: "계약 C-17")

  // In September it turns out that the contract had been cut for the spring.
  spring = period("2026-03-01", "2026-05-31")
  store.correct(morning_of("2026-09-14"), billing_database, spring, 450, reason: "Amendment 3")
}

fn audit(edit store: Store) {
  // Sealing the records up to today lets us ask about any moment until then.
  store.seal(morning_of("2027-01-06"))

  april = date("2026-04-15")
  Console.print("What did the records say about {april}?")
  for asked in ["2026-01-02", "2026-06-30", "2027-01-06"] {
    answer = store.fact(billing_database, april, known_at: morning_of(asked))
    Console.print("  On {asked}: {answer.map(describe) else "nothing"}")
  }

  Console.print("Everything that they ever said:")
  for version in store.trail(billing_database) {
    fate = version.superseded_at.map(at => "superseded on {time.date(at)}") else "current"
    Console.print("  {describe(version.fact)}, {fate}")
  }
}

fn describe_change(days: Period, before: u64?, after: u64?) -> Text {
  seats = [before, after].map(count => count.map(number => "{number}") else "none")
  "{days.first} to {days.last} went from {seats[0]} to {seats[1]}"
}

fn explain(edit store: Store) {
  filing = morning_of("2026-06-30")
  Console.print("What has changed since the filing of {time.date(filing)}, and why?")
  for Difference { license, period: days, before, after } in store.differences(year, filing) {
    Console.print("  License {license}: {describe_change(days, before, after)}")
    for step in store.explanation(license, days, filing) {
      change = describe_change(step.period, step.before, step.after)
      Console.print("    On {time.date(step.at)}, {change}: {step.reason else "no reason given"}")
    }
  }
}

fn main() {
  var disk = SimulatedDisk.new()
  var store = with Drive = edit disk { Store.create() }
  with Drive = edit disk { keep_records(edit store) }

  disk.fail_after(3)
  with Drive = edit disk {
    store.migrate() catch DriveError(_) { Console.print("The power fails during a migration.") }
  }

  disk.cut_power(seed: 1)
  with Drive = edit disk {
    store = Store.open()
    audit(edit store)
    explain(edit store)
  }
}
