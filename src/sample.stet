// The share of their stock that shops sold in a week, going by those that reported it.
import ./fractions { Share, Thousandths, made_up_ratio, one_copy }
import ./shelf { Shelf }

// What the shops that reported a week had to sell, and sold.
pub data Sample { stock: Thousandths = 0, sold: Thousandths = 0 }

pub fn sample_of(shelves: [Shelf]) -> Sample {
  var sample = Sample {}
  for shelf in shelves {
    // If it sold copies that it hadn't been shipped yet, a day is wrong, and its stock is unknown.
    if not shelf.has_reported or shelf.activity.sold > shelf.unaccounted { continue }
    sample.sold += shelf.activity.sold * one_copy
    sample.stock += max(shelf.stock(), shelf.activity.sold * one_copy)
  }

  sample
}

// One small shop selling out doesn't show that every shop has. So a sample is made up to a fifth of
// all shops' stock, within these limits, with copies that sell at the earlier rate.
const least_copies_sampled = 20
const ample_copies_sampled = 200

pub fn Sample.sales_rate(self, all_stock: Thousandths, earlier_rate: Share) -> Share {
  enough = (all_stock / 5).clamp(least_copies_sampled * one_copy, ample_copies_sampled * one_copy)
  made_up_ratio(@sold, @stock, enough, earlier_rate)
}
