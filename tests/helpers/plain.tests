// The plain version of the store. It closes and splits rows as each correction comes, keeps them
// all in memory, and looks at every one of them to answer a question.
import random
import time { Date }
import whenknown { Correction, Fact, Period, Store, Version }
import ../../engine/facts
import ../../engine/rows { Row }
import ./timeline { Timeline }

pub type Plain { timelines: Map<u64, Timeline> = Map(), pub readonly moments: List<Moment> = [] }

pub fn Plain.new() -> Plain { Plain {} }

pub fn Plain.commit(edit self, at: Moment, corrections: [Correction]) {
  @moments.push(at)
  for correction in corrections {
    edit timeline = @timelines.get_or_insert(correction.license, Timeline())
    timeline.correct(facts.change_of(correction), at.micros())
  }
}

fn Plain.rows(self, license: u64, period: Period) -> List<Row> {
  timeline = @timelines.get(license) else return []
  (first_day, last_day) = (facts.day_of(period.first), facts.day_of(period.last))
  (timeline.current + timeline.superseded).filter(row => {
    row.first_day <= last_day and first_day <= row.last_day
  })
}

fn Plain.believed(self, license: u64, period: Period, known_at: Moment) -> List<Fact> {
  found =
    @rows(license, period).filter(row => row.known_from <= known_at.micros() < row.known_until)
  found.sorted_by(row => row.first_day).map(facts.fact_of)
}

pub fn Plain.fact(self, license: u64, date: Date, known_at: Moment) -> Fact? {
  @believed(license, Period.on(date), known_at).first()
}

pub fn Plain.report(self, period: Period, known_at: Moment) -> List<Fact> {
  @timelines.keys().sorted().flat_map(license => @believed(license, period, known_at))
}

pub fn Plain.trail(self, license: u64, period: Period) -> List<Version> {
  @rows(license, period).sorted_by(row => (row.known_from, row.first_day)).map(facts.version_of)
}

// Asks both versions about the edges of some rows, on both timelines.
pub fn Plain.expect_same(self, edit store: Store, edit rng: random.Rng, rounds: Int) {
  now = @moments.last() else return
  expect store.sealed_through() == now
  expect store.report(Period.always()) == @report(Period.always(), now)
  for _ in 0..rounds {
    license = rng.choice(@timelines.keys()) else return
    trail = @trail(license, Period.always())
    expect store.trail(license) == trail

    var dates = List.filled_by(4, _ => any_edge(edit rng, trail))
    dates[..2].sort()
    period = Period { first: dates[0], last: dates[1] }
    known_at = @moments[rng.below(@moments.size)] - rng.below(2) * 1us
    expect store.trail(license, period) == @trail(license, period)
    for asked in [period, Period.on(dates[2])] {
      expect store.report(asked, known_at) == @report(asked, known_at)
    }

    for date in dates {
      expect store.fact(license, date) == @fact(license, date, now)
      expect store.fact(license, date, known_at) == @fact(license, date, known_at)
    }
  }
}

fn any_edge(edit rng: random.Rng, trail: [Version]) -> Date {
  period = rng.choice(trail)?.fact.period else Period.always()
  edge = if rng.chance(0.5) { period.first } else { period.last }
  edge.plus_days(rng.between(-1, 1)) else edge
}
