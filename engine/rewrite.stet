// Makes a new version of a B+ tree in one pass, from left to right. It writes only to free pages,
// and shares the subtrees that don't change, so the old version stays whole.
//
// Whatever the leaves hold is called a row here.
import ../drive { DriveError, PageNumber }
import ./cache { PageCache }
import ./commit_log
import ./layout { Damaged, Page }
import ./leaf
import ./node { Item, Key, Subtree }
import ./space { Space }

// The most that a page holds, and about the most rows that a migration moves at a time. Tests lower
// them, to get deep trees and several batches from a few rows.
pub data Fanout {
  rows: Int = leaf.most_rows,
  children: Int = node.subtrees_per_page,
  batch: Size = 1 << 18,
  log_bytes: Size = commit_log.bytes_per_page,
} where 4 <= rows <= leaf.most_rows and 4 <= children <= node.subtrees_per_page

// Half of what's sure to fit.
pub fn Fanout.fewest_rows(self, sure_to_fit: Int) -> Int { min(@rows, sure_to_fit) / 2 }

// Every page is left at least half as full as it's sure to get, apart from the last on each level.
pub type Rewriter<T: Item> {
  pub readonly fanout: Fanout,
  space: Space,
  replaced: List<PageNumber> = [],
  rows: List<T> = [],                 // These aren't in a leaf yet.
  orphans: List<List<Subtree>> = [],  // For each level, the subtrees that have no parent yet.
}
  // No row is waiting twice.
  claim are_in_order(@rows)

spec fn are_in_order<T: Item>(rows: [T]) -> Bool {
  every j in 0..rows.size {
    every i in 0..j { rows[i].key().is_before(rows[j].key()) }
  }
}

pub fn Rewriter.new(take space: Space, fanout: Fanout) -> Rewriter<T> { Rewriter { fanout, space } }

// Returns the root of a tree that lacks some of this one's rows and has some others, or none if
// that's empty. Both lists are in order of their keys.
pub fn Rewriter.update(
  edit self,
  edit cache: PageCache,
  root: Subtree?,
  removed: [Key],
  added: [T],
) -> Subtree? fails DriveError | Damaged {
  if root is some(subtree) {
    @merge(edit cache, subtree, removed, added)
  } else {
    @merge_leaf([], removed, added)
  }

  @write_all_rows(edit cache)
  var level = 0
  while level < @orphans.size {
    if level == @orphans.size - 1 and @orphans[level].size == 1 { return @orphans.take()[level][0] }
    @write_all_orphans(edit cache, level)
    level += 1
  }

  none
}

pub fn Rewriter.retire(edit self, pages: [PageNumber]) { @replaced.extend(pages) }

// Returns a rewriter for another kind of tree, which keeps off the pages that this one has
// replaced.
pub fn switch_items<T: Item, U: Item>(take done: Rewriter<T>) -> Rewriter<U> {
  Rewriter { fanout: done.fanout, space: take done.space, replaced: take done.replaced }
}

// Returns what's free once the old versions are no longer needed.
pub fn Rewriter.into_space(take self) -> Space {
  var space = take @space
  space.release(@replaced)
  space
}

fn Rewriter.merge(edit self, edit cache: PageCache, subtree: Subtree, removed: [Key], added: [T])
    fails DriveError | Damaged {
  // A subtree that doesn't change is still opened if what's before it is too small for a page.
  if removed.is_empty() and added.is_empty() and @try_closing_below(edit cache, subtree.level) {
    return @add_orphan(edit cache, subtree)
  }

  @replaced.push(subtree.ref.page)
  if subtree.level == 0 {
    @merge_leaf(T.unpack(cache.read(subtree.ref)), removed, added)
    return @write_spare_rows(edit cache)
  }

  children = node.children_of(cache.read(subtree.ref))
  var removed_at = 0, added_at = 0
  for index, child in children {
    // The last child also gets the rows that come after every key in the tree.
    is_last = index == children.size - 1
    removed_end = removed.partition_point(key => is_last or not child.last_key.is_before(key))
    added_end = added.partition_point(row => is_last or not child.last_key.is_before(row.key()))

    // allow(may-not-terminate): each call is a level lower in the tree.
    @merge(edit cache, child, removed[removed_at..removed_end], added[added_at..added_end])
    (removed_at, added_at) = (removed_end, added_end)
  }
}

fn Rewriter.merge_leaf(edit self, stored: [T], removed: [Key], added: [T]) {
  // It keeps each stored row that isn't removed and each added one, once, and takes in no other.
  spec is_sorted = are_in_order(stored)
  claim if is_sorted {
    every row: T {
      @rows.count_of(row)
        == (old @rows).count_of(row) + times_kept(row, stored, removed) + added.count_of(row)
    }
  }

  var removed_at = 0, added_at = 0
  for index, row in stored {
    invariant 0 <= removed_at <= removed.size and 0 <= added_at <= added.size
    invariant if is_sorted {
      every r in 0..removed_at {
        every i in index..stored.size { removed[r].is_before(stored[i].key()) }
      }
    }

    invariant if is_sorted {
      every one: T {
        @rows.count_of(one)
          == (old @rows).count_of(one)
            + times_kept(one, stored[..index], removed[..removed_at])
            + added[..added_at].count_of(one)
      }
    }

    if removed_at < removed.size and removed[removed_at] == row.key() {
      removed_at += 1
      continue
    }

    while added_at < added.size and added[added_at].key().is_before(row.key()) {
      @add_row(added[added_at])
      added_at += 1
    }

    @add_row(row)
  }

  spec merged = @rows
  for index, row in added[added_at..] {
    invariant @rows == merged + added[added_at..added_at + index]

    @add_row(row)
  }

  if removed_at < removed.size { panic("a row that's to be removed isn't in the tree") }
}

spec fn times_kept<T: Item>(row: T, stored: [T], removed: [Key]) -> Int {
  if removed.has(row.key()) { 0 } else { stored.count_of(row) }
}

inline fn Rewriter.add_row(edit self, row: T) {
  claim @rows == old @rows + [row]

  if @rows.last() is some(last) and not last.key().is_before(row.key()) {
    panic("a row is doubled or out of order")
  }

  @rows.push(row)
}

// Writes full leaves for as long as that leaves half a page of rows, so the last leaf isn't small.
fn Rewriter.write_spare_rows(edit self, edit cache: PageCache) fails DriveError {
  @write_rows(edit cache, @fanout.rows + @fanout.rows / 2)
}

fn Rewriter.write_all_rows(edit self, edit cache: PageCache) fails DriveError {
  @write_rows(edit cache, 1)
}

// Writes leaves until fewer than `limit` rows are left.
fn Rewriter.write_rows(edit self, edit cache: PageCache, limit: Int) fails DriveError {
  var at = 0
  while @rows.size - at >= limit {
    left = @rows.size - at
    var (page, size) = T.pack(@rows[at..].first_items(@fanout.rows))
    if size < left < size + size / 2 { (page, size) = T.pack(@rows[at..at + left / 2]) }
    @write_leaf(edit cache, page, at, size)
    at += size
  }

  @rows.remove_range(0, at)
}

fn Rewriter.write_leaf(edit self, edit cache: PageCache, page: Page, start: Size, size: Size)
    fails DriveError {
  rows = @rows[start..start + size]
  var bounds = rows[0].bounds()
  for row in rows { bounds = bounds.union(row.bounds()) }
  last_key = rows[rows.size - 1].key()
  ref = cache.write(@space.allocate(), page)
  @add_orphan(edit cache, Subtree { ref, level: 0, last_key, bounds })
}

fn Rewriter.add_orphan(edit self, edit cache: PageCache, subtree: Subtree) fails DriveError {
  level = Int(subtree.level)
  @orphans.grow_to(level + 1, [])
  @orphans[level].push(subtree)
  if @orphans[level].size >= @fanout.children + @fanout.children / 2 {
    // allow(may-not-terminate): each call is a level higher in the tree.
    @write_parent(edit cache, level, @fanout.children)
  }
}

fn Rewriter.write_all_orphans(edit self, edit cache: PageCache, level: Size) fails DriveError {
  count = @orphans[level].size
  if count > @fanout.children { @write_parent(edit cache, level, count / 2) }
  if count > 0 { @write_parent(edit cache, level, @orphans[level].size) }
}

// Writes an index page for the first few orphans on a level.
fn Rewriter.write_parent(edit self, edit cache: PageCache, level: Size, count: Size)
    fails DriveError {
  children = @orphans[level][..count]
  var bounds = children[0].bounds
  for child in children { bounds = bounds.union(child.bounds) }
  last_key = children[count - 1].last_key
  ref = cache.write(@space.allocate(), node.index_page(children))
  @orphans[level].remove_range(0, count)
  @add_orphan(edit cache, Subtree { ref, level: u8(level + 1), last_key, bounds })
}

// Writes all that's waiting below a level, so that a whole subtree of that level can come next.
// Returns false if it has to stop at a page that would be less than half full.
fn Rewriter.try_closing_below(edit self, edit cache: PageCache, level: u8) -> Bool
    fails DriveError {
  if 0 < @rows.size < @fanout.fewest_rows(T.sure_to_fit) { return false }
  @write_all_rows(edit cache)
  for below in 0..Int(level) {
    if below == @orphans.size { break }
    if 0 < @orphans[below].size < @fanout.children / 2 { return false }
    @write_all_orphans(edit cache, below)
  }

  true
}
