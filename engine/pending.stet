// What has changed since the last migration. It's kept in memory, and rebuilt from the log.
//
// It holds corrections, which take an eighth of the room of the rows that they make. The rows that
// they overlap are closed and split when a question or a migration needs them.
import ./changes { Changes }
import ./replay { Replay }
import ./rows { Change, Day, Micros, Row }

pub type Pending {
  licenses: Map<u64, Changes> = Map(),
  moments: List<Micros> = [],  // Those of the commits.
}

pub fn Pending.new() -> Pending { Pending {} }

pub fn Pending.add(edit self, at: Micros, all: [Change]) {
  for Change { license, first_day, last_day, count } in all {
    @licenses.get_or_insert(license, Changes()).add(u32(@moments.size), first_day, last_day, count)
  }

  @moments.push(at)
}

// Whether any of the commits had been made by a moment.
pub fn Pending.had_begun(self, known_at: Micros) -> Bool {
  @moments.first() is some(first) and first <= known_at
}

fn Pending.commits_by(self, known_at: Micros) -> Size {
  @moments.partition_point(at => at <= known_at)
}

pub fn Pending.sorted_licenses(self) -> List<u64> { @licenses.keys().sorted() }

// Returns the row that was believed about a day at a moment. `stored` gives the one that was
// current at the last migration, and is only called if it's needed.
pub fn Pending.find<E>(
  self,
  license: u64,
  day: Day,
  known_at: Micros,
  stored: fn() -> Row? fails E,
) -> Row? fails E {
  found = @licenses.get(license) else return stored()
  found.row_on(license, day, found.made_by(@commits_by(known_at)), @moments, stored)
}

// Returns the rows that were believed about some days at a moment, given those that were current at
// the last migration. Both are in order of license and date.
pub fn Pending.report(self, days: (Day, Day), known_at: Micros, stored: [Row]) -> List<Row> {
  commits = @commits_by(known_at)
  var found = List<Row>(), replay = Replay(), at = 0
  for license in @sorted_licenses() {
    while at < stored.size and stored[at].license < license {
      found.push(stored[at])
      at += 1
    }

    start = at
    while at < stored.size and stored[at].license == license { at += 1 }
    own = @licenses[license]
    own.replay_current(
      edit replay,
      license,
      days,
      own.made_by(commits),
      @moments,
      stored[start..at],
    )
    for position in replay.current { found.push(replay.rows[position]) }
  }

  found.extend(stored[at..])
  found
}

// Returns the first and last days that a license's corrections name. It has to have some.
pub fn Pending.reach(self, license: u64) -> (Day, Day) { @licenses[license].reach() }

// Works out all of a license's rows on some days, given those that were current at the last
// migration, in order of date.
pub fn Pending.replay(self, edit replay: Replay, license: u64, days: (Day, Day), stored: [Row]) {
  if @licenses.get(license) is some(found) {
    found.replay_all(edit replay, license, days, @moments, stored)
  } else {
    Changes().replay_all(edit replay, license, days, @moments, stored)
  }
}
