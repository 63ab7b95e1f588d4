// The reasons that have been given since the last migration. They're kept in memory by license, and
// rebuilt from the log. Which of them were overruled is worked out when they're needed.
import ./reasons { Reason }
import ./record { Record }
import ./replay { Replay }
import ./roster { Roster }
import ./rows { Change, Day, Micros, Row }
import ./search { Scope }
import ./sources

// A correction or a rewording, and where its reason is among the texts.
data Entry {
  at: Micros,
  first_day: Day,
  last_day: Day,
  start: Size,
  end: Size,
  rewords: Micros? = none,
}

pub type LoggedReasons {
  by_license: Map<u64, List<Entry>> = Map(),  // In the order that they were made.
  texts: Text = "",
}

pub fn LoggedReasons.new() -> LoggedReasons { LoggedReasons {} }

// The roster has to have the record's licenses.
pub fn LoggedReasons.add(edit self, record: Record, roster: Roster) {
  if record.kind() == :plain_commit { return }
  if record.rewording() is some(rewording) { return @add_rewording(rewording) }
  texts = record.reasons()
  var position = 0, reasoned_slot: Size? = none
  record.each_change(0, roster.licenses.size, (slot, first_day, last_day, _) => {
    start = @texts.size
    @texts.add(texts[position])
    position += 1

    // A correction with no reason only matters if it may overrule one that has.
    if @texts.size > start { reasoned_slot = slot }
    if reasoned_slot == slot {
      entry = Entry { at: record.at, first_day, last_day, start, end: @texts.size }
      @by_license.get_or_insert(roster.licenses[slot], []).push(entry)
    }
  })
}

fn LoggedReasons.add_rewording(edit self, rewording: Reason) {
  Reason { license, at, first_day, last_day, text, rewords } = rewording
  start = @texts.size
  @texts.add(text)
  entry = Entry { at, first_day, last_day, start, end: @texts.size, rewords }
  @by_license.get_or_insert(license, []).push(entry)
}

pub fn LoggedReasons.sorted_licenses(self) -> List<u64> { @by_license.keys().sorted() }

// Adds a scope's reasons to a list, in order of moment and date. They're only right about its days.
pub fn LoggedReasons.collect(self, scope: Scope, edit found: List<Reason>) {
  license = scope.license
  entries = @by_license.get(license) else return
  var replay = Replay()
  for commit in entries.chunks_by(entry => entry.at) {
    at = commit[0].at
    if not scope.has_commit(at) { continue }

    // A day's reason is that of its source, which is the commit's last entry to name it.
    replay.begin(scope.first_day, scope.last_day)
    for index, Entry { first_day, last_day, .. } in commit {
      replay.correct(sources.change_for(index, first_day, last_day), at)
    }

    for position in replay.current {
      part = replay.rows[position]
      Row { first_day, last_day, .. } = part
      Entry { start, end, rewords, .. } = commit[sources.position_of(part)]
      if start == end { continue }
      text = @texts[start..end]
      found.push(Reason { license, at, first_day, last_day, text, rewords })
    }
  }
}
