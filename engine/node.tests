test "a full leaf reads back the same" (row: Row, last: Row) {
  rows = List.filled(rows_per_page - 1, row) + [last]
  expect rows_of(leaf_page(rows)) == rows
}

test "a full index page reads back the same" (child: Subtree, last: Subtree) {
  children = List.filled(subtrees_per_page - 1, child) + [last]
  expect children_of(index_page(children)) == children
}

fn as_tuple(key: Key) -> (u64, Int, i32) { (key.license, key.known_until, key.last_day) }

test "seek passes just the keys that are earlier" (any_rows: List<Row>, other: Key) {
  rows = any_rows.first_items(rows_per_page).sorted_by(row => as_tuple(key_of(row)))
  page = leaf_page(rows)
  for key in rows.map(key_of) + [other] {
    expect seek(page, 0, key) == rows.count(row => as_tuple(key_of(row)) < as_tuple(key))
  }
}
