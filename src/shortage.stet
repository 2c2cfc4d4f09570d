// Finds the weeks in which shops couldn't have had more copies, so that their sales and reorders
// may be less than was wanted.
import ./calendar { Week }
import ./fractions { one_copy }
import ./history { History }
import ./reorders { Reorders }
import ./shelf { Shelf }

// With this many copies, the warehouse isn't short, however many are wanted.
const ample_copies = 20

// Whether the warehouse both began and ended that week empty, or with a few copies that were less
// than a week's demand. The shelves mustn't have that week's sales yet.
pub fn was_short(history: History, week: Week, shelves: [Shelf], reorders: Reorders) -> Bool {
  var at_start = 0
  for earlier, change in history.warehouse_changes {
    if earlier < week { at_start += change }
  }

  most = max(at_start, at_start + (history.warehouse_changes.get(week) else 0))
  if most <= 0 { return true }
  if most >= ample_copies { return false }
  if most * one_copy < shelves.sum(shelf => shelf.weekly_sales()) { return true }
  most * one_copy < reorders.paces(history.shops, week).sum()
}
