// The formats that a disk can be in, and how it moves from one to the next.
//
// This build reads them all. A build refuses a disk whose header has a magic that it doesn't know,
// so a disk takes a later format just before it gets something that earlier builds would misread or
// lose. It never goes back. There are three ways to get a format:
//
// - A new store has `for_new_store`.
// - A first reason or rewording gives the disk the format that `Format.holding` returns. Only the
//   header changes, and both of its copies do before the record is logged. The first release's log
//   can't hold such a record, so that disk is migrated first.
// - A migration leaves `newest`, and starts a packed log. It converts the trees in conversion.stet.
//   There's no migration while the log is empty, so an old disk needs a commit or a seal first.
//
// The header's later fields needed no new format, since earlier builds left zeros in their place,
// and those mean the right thing.
import ./record { Record }

// Each format has all that the ones above it have. The columns are what the code has to ask about.
pub table Format  | magic: Str | has_packed_log: Bool | has_shelves: Bool | has_copies: Bool {
  // The first release's log is in first_log.stet. It had one tree of current rows and one of
  // history, whose roots are where the open shelves' are now.
  first           | "WHENKNW1" | false                | false             | false

  // The log is commit_log.stet's, leaves are packed, and rows are shelved by era.
  packed          | "WHENKNW2" | true                 | true              | false

  // Commits may have reasons, which migrate to trees of their own.
  with_reasons    | "WHENKNW3" | true                 | true              | false

  // The log and those trees may have rewordings.
  with_rewordings | "WHENKNW4" | true                 | true              | false

  // Rows with an end date may wait on the open shelf. Only the migrations of a few builds wrote
  // this, before the next format came. Nothing does now, but such a disk still has to open.
  ended_apart     | "WHENKNW5" | true                 | true              | false

  // Each superseded row has copies for the eras that it outlasted.
  with_outlasting | "WHENKNW6" | true                 | true              | true
}

pub const for_new_store: Format = :packed
pub const newest: Format = :with_outlasting

// The format that a disk in this one needs once its log has a record.
pub fn Format.holding(self, record: Record) -> Format {
  needed: Format = match record.kind() {
    :plain_commit => :first
    :commit_with_reasons => :with_reasons
    :rewording => :with_rewordings
  }

  if Int(needed) > Int(self) { needed } else { self }
}
