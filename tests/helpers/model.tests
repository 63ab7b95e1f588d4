// The store as SPEC.md describes it, with no rows or pages. It only remembers what it was told.
import time { Date }
import whenknown { Correction, Difference, Period, Step }

pub data Rewording { at: Moment, license: u64, commit: Moment, period: Period, text: Text }

pub data Model {
  told: List<(Moment, Correction)> = [],
  reasons: List<Text> = [],
  rewordings: List<Rewording> = [],
}

pub fn Model.commit(edit self, at: Moment, corrections: [Correction], reasons: [Text] = []) {
  for correction in corrections { @told.push((at, correction)) }
  @reasons.extend(reasons)
  @reasons.grow_to(@told.size, "")
}

// A rewording is refused unless its commit has a step in the period.
pub fn Model.allows(self, rewording: Rewording) -> Bool {
  Rewording { license, commit, period, .. } = rewording
  @explanation(license, period, none, commit).any(step => step.at == commit)
}

// What was known about a date is the last thing that had been said about it.
pub fn Model.count(self, license: u64, date: Date, known_at: Moment) -> u64? {
  for (at, said) in reverse @told {
    if at <= known_at
        and said.license == license
        and said.period.first <= date <= said.period.last {
      return said.count
    }
  }

  none
}

// A day's reason is that of the commit's last correction to name that day.
fn Model.reason(self, license: u64, date: Date, commit: Moment) -> Text? {
  last = try @told.find_last_where(((at, said)) => {
    at == commit and said.license == license and said.period.first <= date <= said.period.last
  })

  if @reasons[last].is_empty() { none } else { @reasons[last] }
}

// Of the rewordings that had been made by a moment, the latest to name a day wins.
fn Model.new_text(self, license: u64, date: Date, commit: Moment, known_at: Moment) -> Text? {
  for one in reverse @rewordings {
    if one.at <= known_at
        and one.license == license
        and one.commit == commit
        and one.period.first <= date <= one.period.last {
      return one.text
    }
  }

  none
}

// Cuts a period wherever a correction or a rewording of the license starts or ends. So all the days
// of a piece have been told the same things.
fn Model.pieces(self, license: u64, period: Period) -> List<Period> {
  var starts: List<Date> = [period.first]
  named = @told.map(((_, said)) => (said.license, said.period))
    + @rewordings.map(one => (one.license, one.period))
  for (owner, days) in named {
    if owner != license { continue }
    starts.push(days.first)
    if days.last.plus_days(1) is some(next) { starts.push(next) }
  }

  starts = starts.filter(start => period.first <= start <= period.last).sorted()
  starts.dedup()
  List.filled_by(starts.size, index => {
    Period { first: starts[index], last: starts.get(index + 1)?.plus_days(-1) else period.last }
  })
}

fn are_neighbors(one: Period, next: Period) -> Bool { one.last.plus_days(1) == next.first }

pub fn Model.differences(
  self,
  period: Period,
  earlier: Moment?,
  later: Moment,
) -> List<Difference> {
  var found = List<Difference>()
  for license in Set.of(@told.map(((_, said)) => said.license)).keys().sorted() {
    for piece in @pieces(license, period) {
      before = if earlier is some(moment) { @count(license, piece.first, moment) } else { none }
      after = @count(license, piece.first, later)
      if before == after { continue }
      var entry = Difference { license, period: piece, before, after }
      if found.last() is some(last)
          and are_neighbors(last.period, piece)
          and Difference { ..last, period: piece } == entry {
        entry.period = Period { first: last.period.first, last: piece.last }
        _ = found.pop()
      }

      found.push(entry)
    }
  }

  found
}

pub fn Model.explanation(
  self,
  license: u64,
  period: Period,
  earlier: Moment?,
  later: Moment,
) -> List<Step> {
  var found = List<Step>()
  pieces = @pieces(license, period)
  for at in Set.of(@told.map(((at, _)) => at)) {
    if (earlier is some(moment) and at <= moment) or at > later { continue }
    for piece in pieces {
      (before, after) = (@count(license, piece.first, at - 1us), @count(license, piece.first, at))
      given = @reason(license, piece.first, at)
      if before == after and given is none { continue }
      reason = @new_text(license, piece.first, at, later) else given
      var step = Step { at, period: piece, before, after, reason }
      if found.last() is some(last)
          and are_neighbors(last.period, piece)
          and Step { ..last, period: piece } == step {
        step.period = Period { first: last.period.first, last: piece.last }
        _ = found.pop()
      }

      found.push(step)
    }
  }

  found
}
