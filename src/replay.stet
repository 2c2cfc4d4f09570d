// Estimates shops' stock by going through a title's history a week at a time. In each week, a shop
// that didn't report is taken to have sold the same share of its stock as those that did.
import ./calendar { Week }
import ./fade { Pairs, ShopWeek }
import ./fractions { Share, Thousandths, made_up_ratio, one_copy, portion }
import ./history { Activity, History, ShopHistory }
import ./holding { Holding }
import ./pace { Figure, stale_weeks }
import ./reorders { Reorders }
import ./stock { Copies }
import ./timing { Lesson }

pub data ShopEstimate {
  id: Int,
  holding: Holding,
  weekly_sales: Thousandths,
  age: Size,  // Weeks since its stock was last new.
  weeks_since_shipment: Size,
  reports: Bool,
  weekly_reorders: Thousandths,  // Its part of the pace of reorders.
} where not @reports or @weekly_reorders == 0

// Each shop has one estimate, which is bounded by its own totals.
pub spec fn estimates_each(shops: [ShopHistory], estimates: [ShopEstimate]) -> Bool {
  estimates.size == shops.size and every at, shop in shops {
    estimates[at].id == shop.id and estimates[at].holding.balance == shop.balance
  }
}

pub data Findings { shops: List<ShopEstimate>, pairs: Pairs, lesson: Lesson }

// When a shop was last shipped copies, when its stock was last new, and what it's had since then.
data Shipments { latest: Week, new_in: Week, added: Int = 0 }

// A few extra copies don't put off the return of the rest. So the stock is new again only once they
// come to a tenth of what the shop `held` before this shipment.
fn Shipments.add(edit self, week: Week, copies: Copies, held: Thousandths) {
  @latest = week
  @added += copies
  if @added * one_copy * 10 >= held {
    @new_in = week
    @added = 0
  }
}

// One shop's stock, partway through the history.
type Shelf {
  unaccounted: Int = 0,  // This is negative while a sale or a return is dated before its shipment.
  unreported_sales: Thousandths = 0,
  shipments: Shipments? = none,
  activity: Activity = Activity {},
  has_reported: Bool = false,
  reordered: Copies = 0,
  sales: Deque<Figure> = Deque(),  // For each week since its first shipment that isn't stale.
}

fn Shelf.stock(self) -> Thousandths { max(@unaccounted, 0) * one_copy - @unreported_sales }

spec fn Shelf.has_begun(self, shop: ShopHistory, week: Week) -> Bool {
  @activity == (shop.activity.get(week) else Activity {})
    and (@shipments is not none) == shop.was_shipped_before(week + 1)
}

fn Shelf.begin_week(edit self, shop: ShopHistory, week: Week) {
  claim if (old @shipments is not none) == shop.was_shipped_before(week) { @has_begun(shop, week) }

  @activity = shop.activity.get(week) else Activity {}
  @has_reported = shop.reported.has(week)

  // A shop's first week of shipments fills its shelves, and won't be repeated.
  @reordered = if @shipments is none { 0 } else { @activity.shipped }
  if @activity.shipped == 0 { return }

  held = @stock()
  @unaccounted += @activity.shipped
  if edit @shipments is some(shipments) {
    shipments.add(week, @activity.shipped, held)
  } else {
    @shipments = Shipments { latest: week, new_in: week }
  }
}

// If more copies leave than the shop was thought to have, its earlier sales were overestimated.
fn Shelf.remove(edit self, copies: Copies) {
  @unaccounted -= copies
  @unreported_sales = min(@unreported_sales, max(@unaccounted, 0) * one_copy)
}

// Returns the copies that were sold.
fn Shelf.sell(edit self, rate: Share) -> Thousandths {
  if @has_reported {
    @remove(@activity.sold)
    return @activity.sold * one_copy
  }

  sold = portion(@stock(), rate)
  @unreported_sales += sold
  sold
}

// A shelf that the week's sales emptied shows all of the demand only if the shop could have ordered
// more.
fn Shelf.note_sales(edit self, sold: Thousandths, is_short: Bool) {
  if @shipments is none { return }
  if @sales.size == stale_weeks { @sales.pop_front() }
  @sales.push_back(Figure { amount: sold, is_capped: is_short and @stock() < one_copy })
}

// This starts afresh each time, since a week that didn't count may once those before it are stale.
fn Shelf.weekly_sales(self) -> Thousandths {
  var sales = pace.no_weeks
  for figure in @sales { _ = sales.add(figure) }
  sales.weekly()
}

fn Shelf.take_returns(edit self, week: Week, edit lesson: Lesson) {
  if @shipments is some(shipments) {
    lesson.observe(week - shipments.new_in, @stock(), @activity.returned, @activity.damaged)
  }

  @remove(@activity.returned)
}

// What the shops that reported a week had to sell, and sold.
data Sample { stock: Thousandths = 0, sold: Thousandths = 0 }

fn sample_of(shelves: [Shelf]) -> Sample {
  var sample = Sample {}
  for shelf in shelves {
    // If it sold copies that it hadn't been shipped yet, a day is wrong, and its stock is unknown.
    if not shelf.has_reported or shelf.activity.sold > shelf.unaccounted { continue }
    sample.sold += shelf.activity.sold * one_copy
    sample.stock += max(shelf.stock(), shelf.activity.sold * one_copy)
  }

  sample
}

// One small shop selling out doesn't show that every shop has. So a sample is made up to a fifth of
// all shops' stock, within these limits, with copies that sell at the earlier rate.
const least_sample = 20 * one_copy
const ample_sample = 200 * one_copy

fn Sample.sales_rate(self, all_stock: Thousandths, earlier_rate: Share) -> Share {
  made_up_ratio(@sold, @stock, (all_stock / 5).clamp(least_sample, ample_sample), earlier_rate)
}

// With this many copies, the warehouse isn't short, however many are wanted.
const ample_copies = 20

// Whether the warehouse both began and ended that week empty, or with a few copies that were less
// than a week's demand. The shelves mustn't have that week's sales yet.
fn was_short(history: History, week: Week, shelves: [Shelf], reorders: Reorders) -> Bool {
  var at_start = 0
  for earlier, change in history.warehouse_changes {
    if earlier < week { at_start += change }
  }

  most = max(at_start, at_start + (history.warehouse_changes.get(week) else 0))
  if most <= 0 { return true }
  if most >= ample_copies { return false }
  if most * one_copy < shelves.sum(shelf => shelf.weekly_sales()) { return true }
  most * one_copy < reorders.paces(history.shops, week).sum()
}

// What a shop's week teaches, which is nothing before its first shipment.
spec fn taught_in(shop: ShopHistory, week: Int) -> Activity {
  if shop.was_shipped_before(week + 1) {
    shop.activity.get(week) else Activity {}
  } else {
    Activity {}
  }
}

// `opening_rate` is the share of their stock that shops sell each week, until one reports.
pub fn replay(history: History, opening_rate: Share) -> Findings {
  claim estimates_each(history.shops, result.shops)
  claim every at, shop in history.shops {
    result.shops[at].reports
      == any week in history.this_week - 4..history.this_week { shop.reported.has(week) }
  }

  // The lesson has every return from a shop's first shipment to the last finished week.
  spec finished = range_list(history.first_week(), history.this_week)
  claim result.lesson.returned.sum()
    == 1000 * finished.sum(week => history.shops.sum(shop => taught_in(shop, week).returned))
  claim result.lesson.damaged
    == 1000 * finished.sum(week => history.shops.sum(shop => taught_in(shop, week).damaged))

  // A title is only as old as its first shipment, whatever is dated before that.
  claim result.lesson.weeks
    == finished.count(week => history.shops.any(shop => shop.was_shipped_before(week + 1)))

  var reorders = Reorders(history)
  var shelves = List.filled(history.shops.size, Shelf {}), rate = opening_rate, lesson = Lesson {}
  for week in history.first_week()..history.this_week {
    spec done = range_list(history.first_week(), week)

    invariant shelves.size == history.shops.size
    invariant every i, shop in history.shops {
      (shelves[i].shipments is not none) == shop.was_shipped_before(week)
    }

    invariant lesson.returned.sum()
      == 1000 * done.sum(past => history.shops.sum(shop => taught_in(shop, past).returned))
    invariant lesson.damaged
      == 1000 * done.sum(past => history.shops.sum(shop => taught_in(shop, past).damaged))
    invariant lesson.weeks
      == done.count(past => history.shops.any(shop => shop.was_shipped_before(past + 1)))

    for at, shop in history.shops {
      invariant shelves.size == history.shops.size
      invariant every i in at..shelves.size {
        (shelves[i].shipments is not none) == history.shops[i].was_shipped_before(week)
      }

      invariant every i in 0..at { shelves[i].has_begun(history.shops[i], week) }

      shelves[at].begin_week(shop, week)
    }

    sample = sample_of(shelves)
    rate = sample.sales_rate(shelves.sum(shelf => shelf.stock()), rate)
    if shelves.any(shelf => shelf.shipments is not none) { lesson.weeks += 1 }
    lesson.reported_stock += sample.stock
    lesson.reported_sales += sample.sold

    is_short = was_short(history, week, shelves, reorders)
    reorders.add_week(shelves.map(shelf => shelf.reordered), is_short)
    spec returned_before = lesson.returned.sum()
    spec damaged_before = lesson.damaged
    for at, edit shelf in shelves {
      invariant every i, shop in history.shops { shelves[i].has_begun(shop, week) }
      invariant lesson.returned.sum()
        == returned_before + 1000 * history.shops[..at].sum(shop => taught_in(shop, week).returned)
      invariant lesson.damaged
        == damaged_before + 1000 * history.shops[..at].sum(shop => taught_in(shop, week).damaged)

      sold = shelf.sell(rate)
      shelf.note_sales(sold, is_short)
      shelf.take_returns(week, edit lesson)
    }
  }

  // This week's sales are still to come, and half a week would teach too low a chance of a return.
  for at, shop in history.shops {
    edit shelf = shelves[at]
    shelf.begin_week(shop, history.this_week)
    shelf.remove(shelf.activity.returned)
  }

  paces = reorders.paces(history.shops, history.this_week)
  Findings {
    shops: List.filled_by(shelves.size, at => {
      shelves[at].estimate(history.shops[at], history.this_week, paces[at])
    }),
    pairs: pairs_of(history, shelves),
    lesson,
  }
}

// The shelves must have every finished week's sales.
fn pairs_of(history: History, shelves: [Shelf]) -> Pairs {
  var pairs = Pairs {}
  for at, shop in history.shops {
    sales = shelves[at].sales
    first = history.this_week - sales.size
    weeks = List.filled_by(sales.size, later => {
      ShopWeek { sales: sales[later], is_reported: shop.reported.has(first + later) }
    })

    pairs.add(fade.pairs_in(weeks))
  }

  pairs
}

fn Shelf.estimate(
  self,
  shop: ShopHistory,
  this_week: Week,
  weekly_reorders: Thousandths,
) -> ShopEstimate {
  ShopEstimate {
    id: shop.id,
    holding: Holding(shop.balance, @unreported_sales),
    weekly_sales: @weekly_sales(),
    age: this_week - (@shipments?.new_in else this_week),
    weeks_since_shipment: this_week - (@shipments?.latest else this_week),
    reports: shop.reports_at(this_week),
    weekly_reorders,
  }
}
