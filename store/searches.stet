// How a question finds its rows and reasons, in the trees and in the log.

part of whenknown

fn Store.sealed_moment(self, known_at: Moment?) -> Micros fails Refusal {
  moment = known_at else return @sealed
  if moment.micros() > @sealed { fail :not_sealed }
  moment.micros()
}

fn Store.sealed_moments(self, earlier: Moment?, later: Moment?) -> (Micros, Micros) fails Refusal {
  start = if earlier is none { before_any_commit } else { @sealed_moment(earlier) }
  end = @sealed_moment(later)
  if start > end { fail :out_of_order }
  (start, end)
}

// Runs a question's search. A page that doesn't match is only damaged if this store isn't behind.
// If it is, a migration may have used the page again, or a restore may have put back what it held.
inline fn Store.search<T>(edit self, find: fn(edit Store) -> T fails DriveError | Damaged) -> T
    fails Refusal | DriveError | Damaged {
  find(edit self) catch Damaged(mismatch) {
    if header.read() is some(copies) and copies.latest() != @saved { fail Refusal.must_reopen }
    fail mismatch
  }
}

fn Store.find(edit self, license: u64, day: Day, known_at: Micros) -> Row?
    fails DriveError | Damaged {
  if known_at >= @saved.sealed_through {
    return @pending.find(license, day, known_at, () => {
      shelves.current_row(edit @cache, @saved.current, license, day)
    })
  }

  // What was said about a day that hadn't come yet has usually been superseded since.
  window = Window.point(license, day, known_at)
  (today, history) = (rows.day_at(known_at), @saved.history_at(known_at))
  if day >= today and history.first_match(edit @cache, window) is some(row) { return row }

  stored = shelves.current_row(edit @cache, @saved.current, license, day)
  if stored is some(row) and row.known_from <= known_at { return row }
  if day >= today { none } else { history.first_match(edit @cache, window) }
}

// Returns the rows in the trees that were believed about some days at a moment, in order of license
// and date.
fn Store.stored_rows(edit self, days: (Day, Day), known_at: Micros) -> List<Row>
    fails DriveError | Damaged {
  window = Window {
    first_license: 0,
    last_license: u64.max_value(),
    first_day: days.0,
    last_day: days.1,
    recorded_by: known_at,
    believed_at: known_at,
  }

  // For a moment since the last migration, the roots' bounds rule out all of history without a
  // read.
  var found = List<Row>()
  shelves.collect(edit @cache, @saved.current, window, edit found)
  @saved.history_at(known_at).collect(edit @cache, window, edit found)
  found.sort_by(row => (row.license, row.first_day))
  found
}

// Returns all of a scope's rows, oldest first. It may return some from other moments too.
fn Store.believed_rows(edit self, scope: Scope) -> List<Row> fails DriveError | Damaged {
  (license, days) = (scope.license, scope.days())
  stored = shelves.current_rows(edit @cache, @saved.current, license, days)
  var replay = Replay(), found = List<Row>()
  @pending.replay(edit replay, license, days, stored)
  shelves.collect(edit @cache, @saved.history, scope.window(), edit found)
  found.extend(replay.rows[..stored.size])
  found.sort_by_int(row => row.known_from)
  for row in replay.rows[stored.size..] {
    if row.was_believed() { found.push(row) }
  }

  rows.sort_ties(edit found, row => row.known_from)
  found
}

fn Store.steps_between(
  edit self,
  license: u64,
  days: (Day, Day),
  start: Micros,
  end: Micros,
) -> List<Step> fails DriveError | Damaged {
  // A rewording comes after its commit, so this has each one that had been made by the end.
  scope = Scope { ..Scope.ever(license, days), earlier: start, later: end }

  var reasons = reason_trees.collect(edit @cache, @saved.reasons, scope)
  @pending.reasons.collect(scope, edit reasons)

  var found = List<Step>()
  steps.each_step(@believed_rows(scope), reasons, days, (start, end), (at, stretch) => {
    found.push(facts.step_of(at, stretch))
  })

  found
}
