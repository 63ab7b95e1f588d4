test "a full index page reads back the same" (child: Subtree, last: Subtree) {
  children = List.filled(subtrees_per_page - 1, child) + [last]
  expect children_of(index_page(children)) == children
}

fn as_tuple(key: Key) -> (u64, Int, i32) { (key.license, key.known_until, key.last_day) }

test "seek passes just the keys that are earlier" (any_children: List<Subtree>, other: Key) {
  children = any_children.first_items(subtrees_per_page).sorted_by(it => as_tuple(it.last_key))
  page = index_page(children)
  for key in children.map(child => child.last_key) + [other] {
    expect seek(page, key) == children.count(child => as_tuple(child.last_key) < as_tuple(key))
  }
}
