// One shop's estimated stock, as the replay takes it through a title's history. In each week it's
// shipped copies, then sells some, and then returns some.
import ./calendar { Week }
import ./fade { Pairs, ShopWeek }
import ./fractions { Share, Thousandths, one_copy, portion }
import ./history { Activity, ShopHistory }
import ./pace { Figure, stale_weeks }
import ./stock { Copies }

// When a shop was last shipped copies, when its stock was last new, and what it's had since then.
data Shipments { latest: Week, new_in: Week, added: Int = 0 }

// A few extra copies don't put off the return of the rest. So the stock is new again only once they
// come to a tenth of what the shop `held` before this shipment.
fn Shipments.add(edit self, week: Week, copies: Copies, held: Thousandths) {
  @latest = week
  @added += copies
  if @added * one_copy * 10 >= held {
    @new_in = week
    @added = 0
  }
}

pub type Shelf {
  // This is negative while a sale or a return is dated before its shipment.
  pub readonly unaccounted: Int = 0,
  pub readonly unreported_sales: Thousandths = 0,
  shipments: Shipments? = none,
  sales: Deque<Figure> = Deque(),  // For each week since its first shipment that isn't stale.

  // These are of the week that it has begun.
  pub readonly activity: Activity = Activity {},
  pub readonly has_reported: Bool = false,
  pub readonly reordered: Copies = 0,
}

pub const empty_shelf = Shelf {}

pub fn Shelf.was_shipped(self) -> Bool { @shipments is not none }

// The weeks since its stock was last new.
pub fn Shelf.age(self, week: Week) -> Size { week - (@shipments?.new_in else week) }

pub fn Shelf.weeks_since_shipment(self, week: Week) -> Size {
  week - (@shipments?.latest else week)
}

pub fn Shelf.stock(self) -> Thousandths { max(@unaccounted, 0) * one_copy - @unreported_sales }

pub spec fn Shelf.has_begun(self, shop: ShopHistory, week: Week) -> Bool {
  @activity == (shop.activity.get(week) else Activity {})
    and @was_shipped() == shop.was_shipped_before(week + 1)
}

pub fn Shelf.begin_week(edit self, shop: ShopHistory, week: Week) {
  claim if (old self).was_shipped() == shop.was_shipped_before(week) { @has_begun(shop, week) }

  @activity = shop.activity.get(week) else Activity {}
  @has_reported = shop.reported.has(week)

  // A shop's first week of shipments fills its shelves, and won't be repeated.
  @reordered = if @shipments is none { 0 } else { @activity.shipped }
  if @activity.shipped == 0 { return }

  held = @stock()
  @unaccounted += @activity.shipped
  if edit @shipments is some(shipments) {
    shipments.add(week, @activity.shipped, held)
  } else {
    @shipments = Shipments { latest: week, new_in: week }
  }
}

// A shop that didn't report the week sells this share of its stock.
pub fn Shelf.sell(edit self, rate: Share, is_short: Bool) {
  sold = @remove_sales(rate)
  if not @was_shipped() { return }

  // A shelf that the week's sales emptied shows all of the demand only if the shop could have
  // ordered more.
  if @sales.size == stale_weeks { @sales.pop_front() }
  @sales.push_back(Figure { amount: sold, is_capped: is_short and @stock() < one_copy })
}

// Returns the copies that were sold.
fn Shelf.remove_sales(edit self, rate: Share) -> Thousandths {
  if @has_reported {
    @remove(@activity.sold)
    return @activity.sold * one_copy
  }

  sold = portion(@stock(), rate)
  @unreported_sales += sold
  sold
}

pub fn Shelf.take_returns(edit self) { @remove(@activity.returned) }

// If more copies leave than the shop was thought to have, its earlier sales were overestimated.
fn Shelf.remove(edit self, copies: Copies) {
  @unaccounted -= copies
  @unreported_sales = min(@unreported_sales, max(@unaccounted, 0) * one_copy)
}

// This starts afresh each time, since a week that didn't count may once those before it are stale.
pub fn Shelf.weekly_sales(self) -> Thousandths {
  var sales = pace.no_weeks
  for figure in @sales { _ = sales.add(figure) }
  sales.weekly()
}

// The shop's pairs of weeks, for the fade. The shelf must have every finished week's sales.
pub fn Shelf.pairs(self, shop: ShopHistory, this_week: Week) -> Pairs {
  first = this_week - @sales.size
  fade.pairs_in(List.filled_by(@sales.size, later => {
    ShopWeek { sales: @sales[later], is_reported: shop.reported.has(first + later) }
  }))
}
