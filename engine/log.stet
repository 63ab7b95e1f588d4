// The log of the commits since the last migration, in whichever form the disk has it. Only this
// module knows that there are two.
import ../drive { DriveError }
import ./commit_log { CommitLog }
import ./facts { Correction }
import ./first_log { Commit, FirstLog }
import ./header { Header }
import ./layout { Damaged }
import ./reasons { Reason }
import ./record { Record }
import ./roster { Roster }
import ./rows { Change, Micros }

// However badly they pack, this many corrections fit on each page of an empty log.
pub const corrections_per_page = 162

// So many bytes of a reason take no more of the log than a correction may.
const reason_bytes_per_correction = 20

// Whether a commit is sure to fit in an empty log.
pub fn could_hold(log_pages: Size, corrections: Size, reasons: [Text]) -> Bool {
  size = corrections + reasons.sum(reason => reason.size.ceil_div(reason_bytes_per_correction))
  size <= corrections_per_page * log_pages
}

pub type Log = packed(CommitLog) | first_format(FirstLog)

// Returns the empty log that a new store or a migration starts.
pub fn Log.new(header: Header) -> Log {
  :packed(CommitLog.new(header.generation, header.log_pages))
}

// A commit or a rewording, ready for the log that it's to be appended to.
pub type Entry {
  pub readonly record: Record,

  // The first release's log has a commit's corrections in the caller's order, which a record
  // doesn't keep. For a packed log, this is empty.
  unpacked: List<Change> = [],
}

pub spec fn Entry.has_no_correction(self) -> Bool { @record.size() == 0 and @unpacked.is_empty() }

pub fn Entry.of_rewording(rewording: Reason) -> Entry {
  Entry { record: Record.of_rewording(rewording) }
}

pub fn Entry.into_record(take self) -> Record { take @record }

// The roster has the licenses of the log's commits so far.
pub fn Log.entry_for(
  self,
  roster: Roster,
  at: Micros,
  corrections: [Correction],
  reasons: [Text],
) -> Entry {
  record =
    Record(roster, at, corrections.size, index => facts.change_of(corrections[index]), reasons)
  match self {
    :packed(_) => Entry { record }
    :first_format(_) => Entry { record, unpacked: corrections.map(facts.change_of) }
  }
}

// `room` is how much of a packed log a page holds.
pub fn Log.has_room(self, entry: Entry, room: Size) -> Bool {
  match self {
    :packed(log) => log.has_room(entry.record.bytes(), room)

    // It has nowhere to put a text, so a reason or a rewording has to wait for a migration.
    :first_format(log) => log.has_room(entry.unpacked.size) and entry.record.kind() == :plain_commit
  }
}

// The entry is durable once this returns.
pub fn Log.append(edit self, entry: Entry, room: Size) fails DriveError {
  match edit self {
    :packed(log) => log.append(entry.record.bytes(), room)
    :first_format(log) => log.append(entry.record.at, entry.unpacked)
  }
}

pub fn Log.is_on_disk(self) -> Bool fails DriveError {
  match self {
    :packed(log) => log.is_on_disk()
    :first_format(log) => log.is_on_disk()
  }
}

// A commit or a rewording, as it's read back.
pub type Recovered = packed([u8]) | unpacked(Commit)

// The roster has the licenses of the commits before this one.
pub fn Recovered.record(self, roster: Roster) -> Record {
  match self {
    :packed(bytes) => Record.from_bytes(bytes)
    :unpacked(Commit { at, changes }) => Record(roster, at, changes.size, index => changes[index])
  }
}

// Visits each whole commit of a header's log, and returns that log, ready for the next one.
pub fn Log.recover(header: Header, visit: fn(Recovered)) -> Log fails DriveError | Damaged {
  Header { generation, log_pages, commits, .. } = header
  if header.format.has_packed_log {
    return :packed(
      CommitLog.recover(generation, log_pages, commits, bytes => visit(:packed(bytes)))
    )
  }

  var log = FirstLog.new(generation, log_pages), found: u64 = 0
  while log.read_next(is_saved: found < commits) is some(commit) {
    visit(:unpacked(commit))
    found += 1
  }

  :first_format(log)
}
