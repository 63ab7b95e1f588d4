// Reads a whole tree, and expects all that the other modules rely on about its shape.
import ../drive { PageNumber }
import ./cache { PageCache }
import ./leaf
import ./node { Subtree }
import ./rewrite { Fanout }
import ./rows { Row, still_believed }
import ./shelves { Shelves }

pub data Contents { rows: List<Row> = [], pages: List<PageNumber> = [] }

pub fn inspect(root: Subtree?, fanout: Fanout) -> Contents {
  var cache = PageCache.new(1), contents = Contents {}
  if root is some(subtree) { visit(edit cache, subtree, fanout, true, edit contents) }
  expect contents.rows.is_sorted_by(row => (row.license, row.known_until, row.last_day))
  contents
}

pub fn inspect_shelves(roots: Shelves, fanout: Fanout) -> Contents {
  var all = Contents {}
  for shelf, root in roots {
    contents = inspect(root, fanout)
    expect contents.rows.all(row => {
      shelves.own_shelf(node.key_of(row)) == shelf
        or (shelf == shelves.open_shelf and row.known_until == still_believed)
    })

    all.rows.extend(contents.rows)
    all.pages.extend(contents.pages)
  }

  all
}

fn visit(
  edit cache: PageCache,
  subtree: Subtree,
  fanout: Fanout,
  is_last: Bool,
  edit contents: Contents,
) {
  size = node.item_count(cache.read(subtree.ref))
  limit = if subtree.level == 0 { fanout.rows } else { fanout.children }
  fewest = if subtree.level == 0 { fanout.fewest_rows(leaf.sure_rows) } else { fanout.children / 2 }
  expect (if is_last { 1 } else { fewest }) <= size <= limit

  start = contents.rows.size
  contents.pages.push(subtree.ref.page)
  if subtree.level == 0 {
    contents.rows.append(leaf.rows_of(cache.read(subtree.ref)))
  } else {
    for index, child in node.children_of(cache.read(subtree.ref)) {
      expect child.level + 1 == subtree.level
      visit(edit cache, child, fanout, is_last and index == size - 1, edit contents)
    }
  }

  rows = contents.rows[start..]
  expect subtree.last_key == node.key_of(rows[rows.size - 1])
  expect rows.map(row => row.first_day).min() == subtree.bounds.first_day
  expect rows.map(row => row.last_day).max() == subtree.bounds.last_day
  expect rows.map(row => row.known_from).min() == subtree.bounds.known_from
  expect rows.map(row => row.known_until).max() == subtree.bounds.known_until
}
