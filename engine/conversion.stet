// What the first migration of an earlier build's disk does besides the usual. See format.stet.
//
// Nothing here sets ended rows apart from the others, since every migration does that.
import ../drive { DriveError }
import ./cache { PageCache }
import ./format { Format }
import ./header { Header }
import ./layout { Damaged }
import ./moves { Batches, Moves }
import ./node { key_of }
import ./rewrite { Rewriter }
import ./rows { Row }
import ./shelves { Shelves, empty, list_pages, open_shelf, own_shelf }

// Gives a header's trees, which are in an earlier format, all that they have in the newest.
pub fn convert_trees(
  edit rewriter: Rewriter<Row>,
  edit cache: PageCache,
  from: Format,
  edit next: Header,
) fails DriveError | Damaged {
  if not from.has_shelves {
    next.current = reshelve(edit rewriter, edit cache, next.current)
    next.history = reshelve(edit rewriter, edit cache, next.history)
  }

  if not from.has_copies {
    next.outlasting = copy_outlasting(edit rewriter, edit cache, next.history)
  }
}

// Returns shelves that have the rows of a tree in the first release's format, each on its own one.
fn reshelve(edit rewriter: Rewriter<Row>, edit cache: PageCache, unsorted: Shelves) -> Shelves
    fails DriveError | Damaged {
  var sorted = empty, moves = Moves()
  var batches = Batches { root: unsorted[open_shelf], size: rewriter.fanout.batch }
  while batches.next(edit cache) is some(batch) {
    for row in batch { moves.add(own_shelf(key_of(row)), row) }
    moves.carry_out(edit rewriter, edit cache, edit sorted)
  }

  rewriter.retire(list_pages(edit cache, unsorted))
  sorted
}

// Returns the copies for a history that an earlier build wrote, which has none.
fn copy_outlasting(edit rewriter: Rewriter<Row>, edit cache: PageCache, history: Shelves) -> Shelves
    fails DriveError | Damaged {
  var outlasting = empty, moves = Moves()
  for root in history {
    var batches = Batches { root, size: rewriter.fanout.batch }
    while batches.next(edit cache) is some(batch) {
      moves.add_outlasting(batch)
      moves.carry_out(edit rewriter, edit cache, edit outlasting)
    }
  }

  outlasting
}
