// Writes new versions of the trees that have taken in the log's corrections and reasons. They go on
// free pages, so nothing has changed until the store saves the header that points to them.
import ../drive { DriveError }
import ./cache { PageCache }
import ./conversion
import ./format
import ./header { Header }
import ./layout { Damaged }
import ./logged_reasons { LoggedReasons }
import ./moves { Batches, Moves }
import ./node { key_of }
import ./pending { Pending }
import ./reasons { Reason }
import ./replay { Replay }
import ./rewrite { Fanout, Rewriter }
import ./rows { Day, Micros, Row, dawn_of_time, end_of_time }
import ./search { Scope }
import ./shelves { Shelves, Stored, open_shelf, shelf_count }
import ./space { Space }

// Returns the next header, and the pages that are free once that's saved. `sealed` is the moment of
// the log's last commit.
pub fn write_trees(
  saved: Header,
  sealed: Micros,
  edit pending: Pending,
  edit cache: PageCache,
  take space: Space,
  fanout: Fanout,
) -> (Header, Space) fails DriveError | Damaged {
  var rewriter = Rewriter<Row>.new(space, fanout)
  var next = Header {
    ..saved,
    generation: saved.generation + 1,
    sealed_through: sealed,
    commits: 0,
    migrated_digest: saved.digest,
    format: format.newest,
  }

  conversion.convert_trees(edit rewriter, edit cache, saved.format, edit next)

  // A period with no end hasn't ended, even after the last date there is.
  today = i32(min(rows.day_at(sealed), end_of_time))
  move_rows(edit rewriter, edit cache, edit pending, saved, edit next, today)
  shelve_ended(edit rewriter, edit cache, edit next, today)
  gather_begun(edit rewriter, edit cache, edit next, today)
  var reason_rewriter: Rewriter<Reason> = rewrite.switch_items(rewriter)
  move_reasons(edit reason_rewriter, edit cache, pending.reasons, edit next.reasons)
  (next, reason_rewriter.into_space())
}

// Closes and splits the rows that the log's corrections overlap, a batch of licenses at a time.
fn move_rows(
  edit rewriter: Rewriter<Row>,
  edit cache: PageCache,
  edit pending: Pending,
  saved: Header,
  edit next: Header,
  today: Day,
) fails DriveError | Damaged {
  var replay = Replay(), current = Moves(), history = Moves(), outlasting = Moves()
  var superseded = List<Row>()
  licenses = pending.sorted_licenses()
  for index, license in licenses {
    // The replay covers all days, since what's left of a split row may be outside the reach.
    stored =
      Stored.read(edit cache, saved.current, saved.first_ending, license, pending.reach(license))
    pending.replay(edit replay, license, (dawn_of_time, end_of_time), stored.rows)
    current.remove_closed(replay, stored)
    current.add_current(replay, stored.rows.size, today)
    history.add_closed(replay, edit superseded)
    outlasting.add_outlasting(superseded)

    if current.size + history.size + outlasting.size >= rewriter.fanout.batch
        or index + 1 == licenses.size {
      next.first_ending = min(next.first_ending, current.first_ending())
      current.carry_out(edit rewriter, edit cache, edit next.current)
      history.carry_out(edit rewriter, edit cache, edit next.history)
      outlasting.carry_out(edit rewriter, edit cache, edit next.outlasting)
    }
  }
}

// Moves the rows that have ended off the open shelf, and finds when the first of the others will.
fn shelve_ended(edit rewriter: Rewriter<Row>, edit cache: PageCache, edit next: Header, today: Day)
    fails DriveError | Damaged {
  if next.current[open_shelf] is none or today <= next.first_ending { return }
  next.first_ending = end_of_time
  sort_out(edit rewriter, edit cache, edit next, open_shelf, Day.min_value(), today)
}

// Once one row on an era's shelf has begun, a report on today would read the others there. So all
// of them that haven't ended move to the open shelf, however far ahead they are. This comes after
// `shelve_ended`, so that each shelf is judged with the rows that it has just been given.
fn gather_begun(edit rewriter: Rewriter<Row>, edit cache: PageCache, edit next: Header, today: Day)
    fails DriveError | Damaged {
  for shelf in open_shelf + 1..shelf_count {
    if next.current[shelf] is some(root)
        and root.bounds.first_day <= today <= root.bounds.last_day {
      sort_out(edit rewriter, edit cache, edit next, shelf, today, today)
    }
  }
}

// Takes a shelf's current rows that apply on `first_day` or later, and moves any that belong on
// another shelf today.
fn sort_out(
  edit rewriter: Rewriter<Row>,
  edit cache: PageCache,
  edit next: Header,
  shelf: Int,
  first_day: Day,
  today: Day,
) fails DriveError | Damaged {
  var moved = Moves()
  var batches = Batches { root: next.current[shelf], size: rewriter.fanout.batch, first_day }
  while batches.next(edit cache) is some(batch) {
    for row in batch {
      destination = shelves.shelf_on(row, today)
      if destination == open_shelf { next.first_ending = min(next.first_ending, row.last_day) }
      if destination == shelf { continue }
      moved.remove(shelf, key_of(row))
      moved.add(destination, row)
    }

    moved.carry_out(edit rewriter, edit cache, edit next.current)
  }
}

fn move_reasons(
  edit rewriter: Rewriter<Reason>,
  edit cache: PageCache,
  logged: LoggedReasons,
  edit roots: Shelves,
) fails DriveError | Damaged {
  var batch = List<Reason>()
  licenses = logged.sorted_licenses()
  for index, license in licenses {
    logged.collect(Scope.ever(license, (dawn_of_time, end_of_time)), edit batch)
    if batch.size >= rewriter.fanout.batch or index + 1 == licenses.size {
      reasons.shelve(edit rewriter, edit cache, edit roots, batch.take())
    }
  }
}
