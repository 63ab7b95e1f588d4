test "a full leaf reads back the same" (row: Row, last: Row) {
  rows = List.filled(rows_per_page - 1, row) + [last]
  page = leaf_page(rows)
  expect List.filled_by(item_count(page), index => row_at(page, index)) == rows
}

test "a full index page reads back the same" (child: Subtree, last: Subtree) {
  children = List.filled(subtrees_per_page - 1, child) + [last]
  page = index_page(children)
  expect List.filled_by(item_count(page), index => child_at(page, index)) == children
}

fn as_tuple(key: Key) -> (u64, Int, i32) { (key.license, key.known_until, key.last_day) }

test "seek passes just the keys that are earlier" (any_rows: List<Row>, other: Key) {
  rows = any_rows.first_items(rows_per_page).sorted_by(row => as_tuple(key_of(row)))
  page = leaf_page(rows)
  for key in rows.map(key_of) + [other] {
    expect seek(page, 0, key) == rows.count(row => as_tuple(key_of(row)) < as_tuple(key))
  }
}
