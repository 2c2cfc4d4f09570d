// Estimates shops' stock by going through a title's history a week at a time. In each week, a shop
// that didn't report is taken to have sold the same share of its stock as those that did.
import sql { Row }
import ./calendar { Week }
import ./fractions { Share, Thousandths, one_copy, portion, ratio }
import ./holding { Holding }
import ./stock { Balance, Copies }

// One shop's dealings in one title in one week.
pub data Activity is Row { shipped: Copies = 0, returned: Copies = 0, sold: Copies = 0 }

pub data ShopHistory {
  id: Int,
  balance: Balance,
  activity: Map<Week, Activity>,  // Quiet weeks are left out.
  reported: Set<Week>,
}

pub data History { shops: List<ShopHistory>, this_week: Week }

pub data ShopEstimate { id: Int, holding: Holding }
pub data Findings { shops: List<ShopEstimate> }

// One shop's stock, partway through the history.
type Shelf {
  unaccounted: Int = 0,  // This is negative while a sale or a return is dated before its shipment.
  unreported_sales: Thousandths = 0,
  activity: Activity = Activity {},
  has_reported: Bool = false,
}

fn Shelf.stock(self) -> Thousandths { max(@unaccounted, 0) * one_copy - @unreported_sales }

fn Shelf.begin_week(edit self, shop: ShopHistory, week: Week) {
  @activity = shop.activity.get(week) else Activity {}
  @has_reported = shop.reported.has(week)
  @unaccounted += @activity.shipped
}

// If more copies leave than the shop was thought to have, its earlier sales were overestimated.
fn Shelf.remove(edit self, copies: Copies) {
  @unaccounted -= copies
  @unreported_sales = min(@unreported_sales, max(@unaccounted, 0) * one_copy)
}

fn Shelf.sell(edit self, rate: Share) {
  if @has_reported { @remove(@activity.sold) } else { @unreported_sales += portion(@stock(), rate) }
}

// One shop selling its only copy doesn't show that every shop has sold out. So a smaller sample
// than this is filled out with copies that sell at the earlier rate.
const least_sample = 20 * one_copy

// The share of their stock that the reporting shops sold this week.
fn sales_rate(shelves: [Shelf], earlier_rate: Share) -> Share {
  var sold = 0, sample = 0
  for shelf in shelves {
    if not shelf.has_reported { continue }
    sold += shelf.activity.sold * one_copy
    sample += max(shelf.stock(), shelf.activity.sold * one_copy)
  }

  filler = max(least_sample - sample, 0)
  ratio(sold + portion(filler, earlier_rate), sample + filler)
}

fn History.first_week(self) -> Week {
  @shops.filter_map(shop => shop.activity.keys().min()).min() else @this_week
}

// `opening_rate` is the share of their stock that shops sell each week, until one reports.
pub fn replay(history: History, opening_rate: Share) -> Findings {
  var shelves = List.filled(history.shops.size, Shelf {}), rate = opening_rate
  for week in history.first_week()..=history.this_week {
    for at, shop in history.shops { shelves[at].begin_week(shop, week) }

    // This week's sales are still to come.
    if week < history.this_week {
      rate = sales_rate(shelves, rate)
      for edit shelf in shelves { shelf.sell(rate) }
    }

    for edit shelf in shelves { shelf.remove(shelf.activity.returned) }
  }

  Findings { shops: List.filled_by(shelves.size, at => shelves[at].estimate(history.shops[at])) }
}

fn Shelf.estimate(self, shop: ShopHistory) -> ShopEstimate {
  ShopEstimate { id: shop.id, holding: Holding(shop.balance, @unreported_sales) }
}
