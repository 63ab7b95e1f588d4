// The store as SPEC.md describes it, with no rows or pages. It only remembers what it was told.
import time { Date }
import whenknown { Correction }

pub data Model { told: List<(Moment, Correction)> = [] }

pub fn Model.commit(edit self, at: Moment, corrections: [Correction]) {
  for correction in corrections { @told.push((at, correction)) }
}

// What was known about a date is the last thing that had been said about it.
pub fn Model.count(self, license: u64, date: Date, known_at: Moment) -> u64? {
  for (at, said) in reverse @told {
    if at <= known_at
        and said.license == license
        and said.period.first <= date <= said.period.last {
      return said.count
    }
  }

  none
}
