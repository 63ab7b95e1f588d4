import ../drive { Drive, SimulatedDisk }
import ./inspection { inspect_shelves }
import ./rewrite { Fanout }
import ./rows { end_of_time }
import ./search { Window }
import ./shelves { first_match }
import ./space { Space, accounts_for }

with Drive = SimulatedDisk.new()

const fanout = Fanout { rows: 4, children: 4, batch: 10 }

// Each of 5 licenses has a row for each of 40 years, and then one with no end.
fn yearly_rows() -> List<Row> {
  List.filled_by(5 * 41, index => {
    first_day = i32(365 * (index % 41 - 20))
    last_day = if index % 41 == 40 { end_of_time } else { first_day + 364 }
    Row { license: u64(index / 41), count: 1, first_day, last_day, known_from: 0 }
  })
}

test "one tree's rows are shelved by era, and each is found again" {
  var cache = PageCache.new(3)
  var rewriter = Rewriter<Row>.new(Space.new(0, []), fanout)
  var unsorted = empty
  unsorted[open_shelf] = rewriter.update(edit cache, none, [], yearly_rows())
  sorted = reshelve(edit rewriter, edit cache, unsorted)

  contents = inspect_shelves(sorted, fanout)
  expect sorted.all(root => root is not none)
  expect contents.rows.sorted_by(row => (row.license, row.first_day)) == yearly_rows()
  expect accounts_for(rewriter.into_space(), 0, contents.pages)
  likely_day = each(0, 3000)
  for row in yearly_rows() {
    window = Window.point(row.license, row.first_day, 0)
    expect first_match(edit cache, sorted, window, likely_day) == row
  }
}
