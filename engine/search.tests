import random
import ../drive { Drive, SimulatedDisk }
import ./inspection { inspect }
import ./rewrite { Fanout, Rewriter }
import ./space { Space }

with Drive = SimulatedDisk.new()

const fanout = Fanout { rows: 4, children: 4 }

// Rows in order of their keys. Those of a license that were closed together don't overlap.
fn random_rows(edit rng: random.Rng) -> List<Row> {
  var rows = List<Row>()
  for license in 0..4 {
    for known_until in [2, 3, 5, 8, still_believed] {
      var first_day = i32(rng.below(6))
      while first_day < 12 {
        last_day = first_day + i32(rng.below(3))
        known_from = rng.below(min(known_until, 9))
        rows.push(Row {
          license: u64(license),
          count: 1,
          first_day,
          last_day,
          known_from,
          known_until,
        })

        first_day = last_day + 1 + i32(rng.below(3))
      }
    }
  }

  rows
}

fn tree_of(edit cache: PageCache, rows: [Row]) -> Subtree? {
  var rewriter = Rewriter<Row>.new(Space.new(0, []), fanout)
  rewriter.update(edit cache, none, [], rows)
}

test "a scan finds what a look at every row does" (seed: u64) {
  var rng = random.new(seed), cache = PageCache.new(each(1, 100))
  rows = random_rows(edit rng)
  root = tree_of(edit cache, rows)
  for _ in 0..30 {
    (license, day) = (u64(rng.below(5)), i32(rng.below(15)))
    window = Window {
      first_license: license,
      last_license: license + u64(rng.below(3)),
      first_day: day,
      last_day: day + i32(rng.below(3)),
      recorded_by: rng.below(10),
      believed_at: if rng.chance(0.2) { still_believed - 1 } else { rng.below(10) },
    }

    limit = rng.between(1, 30)
    var found = List<Row>()
    scan(edit cache, root, window, row => {
      found.push(row)
      found.size < limit
    })

    expected = rows.filter(row => {
      license <= row.license <= window.last_license
        and max(row.first_day, day) <= min(row.last_day, window.last_day)
        and row.known_from <= window.recorded_by
        and window.believed_at < row.known_until
    })

    expect found == expected.first_items(limit)
  }
}

test "a tree's pages are listed without reading its leaves" {
  var rng = random.new(1), cache = PageCache.new(1), pages = List<PageNumber>()
  rows = random_rows(edit rng)
  root = tree_of(edit cache, rows) else panic("there are rows")
  list_pages(edit cache, root, edit pages)
  expect Drive.reads == pages.size - rows.size.ceil_div(fanout.rows)
  expect pages == inspect(root, fanout).pages
}
