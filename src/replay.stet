// Estimates shops' stock by going through a title's history a week at a time. In each week, a shop
// that didn't report is taken to have sold the same share of its stock as those that did.
import ./calendar { Week }
import ./fade { Pairs }
import ./fractions { Share, Thousandths }
import ./history { Activity, History, ShopHistory }
import ./holding { Holding }
import ./rates { Lesson }
import ./reorders { Reorders }
import ./sample { Sample, sample_of }
import ./shelf { Shelf, empty_shelf }
import ./shortage

pub data ShopEstimate {
  id: Int,
  holding: Holding,
  weekly_sales: Thousandths,
  age: Size,  // Weeks since its stock was last new.
  weeks_since_shipment: Size,
  reports: Bool,
  weekly_reorders: Thousandths,  // Its part of the pace of reorders.
} where not @reports or @weekly_reorders == 0

pub data Findings { shops: List<ShopEstimate>, pairs: Pairs, lesson: Lesson }

// `opening_rate` is the share of their stock that shops sell each week, until one reports.
pub fn replay(history: History, opening_rate: Share) -> Findings {
  claim estimates_each(history.shops, result.shops)
  claim every at, shop in history.shops {
    result.shops[at].reports
      == any week in history.this_week - 4..history.this_week { shop.reported.has(week) }
  }

  claim is_taught_by(result.lesson, history.shops, history.first_week(), history.this_week)

  var shelves = List.filled(history.shops.size, empty_shelf), reorders = Reorders(history)
  var rate = opening_rate, lesson = Lesson {}
  for week in history.first_week()..history.this_week {
    invariant are_ready_for(shelves, history.shops, week)
    invariant is_taught_by(lesson, history.shops, history.first_week(), week)

    begin_week(edit shelves, history.shops, week)
    sample = sample_of(shelves)
    rate = sample.sales_rate(shelves.sum(shelf => shelf.stock()), rate)
    is_short = shortage.was_short(history, week, shelves, reorders)
    reorders.add_week(shelves.map(shelf => shelf.reordered), is_short)

    for edit shelf in shelves { shelf.sell(rate, is_short) }
    teach(edit lesson, sample, shelves, week)
    for edit shelf in shelves { shelf.take_returns() }
  }

  // This week's sales are still to come, and half a week would teach too low a chance of a return.
  begin_week(edit shelves, history.shops, history.this_week)
  for edit shelf in shelves { shelf.take_returns() }

  var pairs = Pairs {}
  for at, shop in history.shops { pairs.add(shelves[at].pairs(shop, history.this_week)) }
  Findings { shops: estimates(history, shelves, reorders), pairs, lesson }
}

// Each shelf takes in its shop's shipments.
fn begin_week(edit shelves: List<Shelf>, shops: [ShopHistory], week: Week) {
  claim shelves.size == (old shelves).size
  claim if are_ready_for(old shelves, shops, week) { have_begun(shelves, shops, week) }

  for at, shop in shops { shelves[at].begin_week(shop, week) }
}

// The shelves must have the week's sales, but not yet its returns.
fn teach(edit lesson: Lesson, sample: Sample, shelves: [Shelf], week: Week) {
  claim every shops: [ShopHistory] {
    if have_begun(shelves, shops, week) {
      lesson.returned.sum()
          == (old lesson).returned.sum() + 1000 * shops.sum(shop => taught_in(shop, week).returned)
        and lesson.damaged
          == old lesson.damaged + 1000 * shops.sum(shop => taught_in(shop, week).damaged)
        and lesson.weeks
          == old lesson.weeks
            + if shops.any(shop => shop.was_shipped_before(week + 1)) { 1 } else { 0 }
    }
  }

  if shelves.any(shelf => shelf.was_shipped()) { lesson.weeks += 1 }
  lesson.reported_stock += sample.stock
  lesson.reported_sales += sample.sold
  for shelf in shelves {
    if not shelf.was_shipped() { continue }
    lesson.observe(shelf.age(week), shelf.stock(), shelf.activity.returned, shelf.activity.damaged)
  }
}

fn estimates(history: History, shelves: [Shelf], reorders: Reorders) -> List<ShopEstimate> {
  paces = reorders.paces(history.shops, history.this_week)
  List.filled_by(history.shops.size, at => {
    shop = history.shops[at]
    shelf = shelves[at]
    ShopEstimate {
      id: shop.id,
      holding: Holding(shop.balance, shelf.unreported_sales),
      weekly_sales: shelf.weekly_sales(),
      age: shelf.age(history.this_week),
      weeks_since_shipment: shelf.weeks_since_shipment(history.this_week),
      reports: shop.reports_at(history.this_week),
      weekly_reorders: paces[at],
    }
  })
}

// ## Terms for the claims

// Each shop has one estimate, which is bounded by its own totals.
pub spec fn estimates_each(shops: [ShopHistory], estimates: [ShopEstimate]) -> Bool {
  estimates.size == shops.size and every at, shop in shops {
    estimates[at].id == shop.id and estimates[at].holding.balance == shop.balance
  }
}

// Each shop has a shelf, which knows whether it was shipped anything before that week.
spec fn are_ready_for(shelves: [Shelf], shops: [ShopHistory], week: Int) -> Bool {
  shelves.size == shops.size
    and every at, shop in shops { shelves[at].was_shipped() == shop.was_shipped_before(week) }
}

spec fn have_begun(shelves: [Shelf], shops: [ShopHistory], week: Week) -> Bool {
  shelves.size == shops.size and every at, shop in shops { shelves[at].has_begun(shop, week) }
}

// The lesson has every return in these weeks, from each shop's first shipment on. And the title is
// only as old as its first shipment, whatever is dated before that.
spec fn is_taught_by(lesson: Lesson, shops: [ShopHistory], first: Int, end: Int) -> Bool {
  weeks = range_list(first, end)
  lesson.returned.sum()
      == 1000 * weeks.sum(week => shops.sum(shop => taught_in(shop, week).returned))
    and lesson.damaged == 1000 * weeks.sum(week => shops.sum(shop => taught_in(shop, week).damaged))
    and lesson.weeks == weeks.count(week => shops.any(shop => shop.was_shipped_before(week + 1)))
}

// What a shop's week teaches, which is nothing before its first shipment.
spec fn taught_in(shop: ShopHistory, week: Int) -> Activity {
  if shop.was_shipped_before(week + 1) {
    shop.activity.get(week) else Activity {}
  } else {
    Activity {}
  }
}
