// Which entry of a list was the last to name each day. That entry is the day's source.
//
// A replay already works out which correction's count each day is left with, and splits the periods
// to match. So each entry is replayed as a change whose count is its own position in the list, and
// then each current row's count is the position of its days' source. Even a withdrawal gets a
// count, since it's a source too.
import ./rows { Change, Day, Row }

// What to replay for the entry at a position.
pub inline fn change_for(position: Size, first_day: Day, last_day: Day) -> Change {
  Change { license: 0, first_day, last_day, count: u64(position) }
}

// The position of the entry that a row of such a replay came from.
pub inline fn position_of(row: Row) -> Size { Int(row.count) }
