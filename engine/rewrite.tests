import ../drive { Drive, SimulatedDisk }
import ./inspection { inspect }
import ./node { key_of }
import ./rows { Row }
import ./space { accounts_for }

with Drive = SimulatedDisk.new()

fn row(license: Int, version: Int) -> Row {
  day = i32(license * 7 % 50)
  Row { license: u64(license), count: 1, first_day: day, last_day: day + 3, known_from: version }
}

// Removes the rows of a run of licenses, and puts in new ones for every `stride`th of them.
data Edit { start: u8, size: u8, stride: u8 }

test "each version has the right rows, and leaves the one before whole" (edits: List<Edit>) {
  fanout = Fanout { rows: each(4, 7), children: 4 }
  var cache = PageCache.new(2), space = Space.new(0, []), root: Subtree? = none
  for version, change in edits {
    before = inspect(root, fanout)
    start = Int(change.start)
    end = start + change.size
    removed = before.rows.filter(old_row => start <= old_row.license < end)
    var added = List<Row>()
    if change.stride % 4 > 0 {
      for license in start..end {
        if license % (change.stride % 4) == 0 { added.push(row(license, version)) }
      }
    }

    var rewriter = Rewriter<Row>.new(space, fanout)
    new_root = rewriter.update(edit cache, root, removed.map(key_of), added)
    space = rewriter.into_space()

    after = inspect(new_root, fanout)
    kept = before.rows.filter(old_row => not (start <= old_row.license < end))
    expect after.rows == (kept + added).sorted_by(new_row => new_row.license)
    expect inspect(root, fanout) == before
    expect accounts_for(space, 0, after.pages)
    root = new_root
  }
}

test "changing one row writes one page on each level" {
  var cache = PageCache.new(8)
  var rewriter = Rewriter<Row>.new(Space.new(0, []), Fanout { rows: leaf.sure_rows })
  root = rewriter.update(edit cache, none, [], List.filled_by(20_000, license => row(license, 0)))
  expect root?.level == 2

  writes = Drive.writes
  changed = rewriter.update(edit cache, root, [key_of(row(9000, 0))], [row(9000, 1)])
  expect Drive.writes - writes == 3
  expect rewriter.update(edit cache, changed, [], []) == changed and Drive.writes - writes == 3
}
