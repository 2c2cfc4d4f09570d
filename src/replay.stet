// Estimates shops' stock by going through a title's history a week at a time. In each week, a shop
// that didn't report is taken to have sold the same share of its stock as those that did.
import ./calendar { Week }
import ./fade { Pairs }
import ./fractions { Share, Thousandths }
import ./history { Activity, History, ShopHistory }
import ./holding { Holding }
import ./reorders { Reorders }
import ./sample { sample_of }
import ./shelf { Shelf, empty_shelf }
import ./shortage
import ./timing { Lesson }

pub data ShopEstimate {
  id: Int,
  holding: Holding,
  weekly_sales: Thousandths,
  age: Size,  // Weeks since its stock was last new.
  weeks_since_shipment: Size,
  reports: Bool,
  weekly_reorders: Thousandths,  // Its part of the pace of reorders.
} where not @reports or @weekly_reorders == 0

// Each shop has one estimate, which is bounded by its own totals.
pub spec fn estimates_each(shops: [ShopHistory], estimates: [ShopEstimate]) -> Bool {
  estimates.size == shops.size and every at, shop in shops {
    estimates[at].id == shop.id and estimates[at].holding.balance == shop.balance
  }
}

pub data Findings { shops: List<ShopEstimate>, pairs: Pairs, lesson: Lesson }

// What a shop's week teaches, which is nothing before its first shipment.
spec fn taught_in(shop: ShopHistory, week: Int) -> Activity {
  if shop.was_shipped_before(week + 1) {
    shop.activity.get(week) else Activity {}
  } else {
    Activity {}
  }
}

// `opening_rate` is the share of their stock that shops sell each week, until one reports.
pub fn replay(history: History, opening_rate: Share) -> Findings {
  claim estimates_each(history.shops, result.shops)
  claim every at, shop in history.shops {
    result.shops[at].reports
      == any week in history.this_week - 4..history.this_week { shop.reported.has(week) }
  }

  // The lesson has every return from a shop's first shipment to the last finished week.
  spec finished = range_list(history.first_week(), history.this_week)
  claim result.lesson.returned.sum()
    == 1000 * finished.sum(week => history.shops.sum(shop => taught_in(shop, week).returned))
  claim result.lesson.damaged
    == 1000 * finished.sum(week => history.shops.sum(shop => taught_in(shop, week).damaged))

  // A title is only as old as its first shipment, whatever is dated before that.
  claim result.lesson.weeks
    == finished.count(week => history.shops.any(shop => shop.was_shipped_before(week + 1)))

  var reorders = Reorders(history)
  var shelves = List.filled(history.shops.size, empty_shelf)
  var rate = opening_rate
  var lesson = Lesson {}
  for week in history.first_week()..history.this_week {
    spec done = range_list(history.first_week(), week)

    invariant shelves.size == history.shops.size
    invariant every i, shop in history.shops {
      shelves[i].was_shipped() == shop.was_shipped_before(week)
    }

    invariant lesson.returned.sum()
      == 1000 * done.sum(past => history.shops.sum(shop => taught_in(shop, past).returned))
    invariant lesson.damaged
      == 1000 * done.sum(past => history.shops.sum(shop => taught_in(shop, past).damaged))
    invariant lesson.weeks
      == done.count(past => history.shops.any(shop => shop.was_shipped_before(past + 1)))

    for at, shop in history.shops {
      invariant shelves.size == history.shops.size
      invariant every i in at..shelves.size {
        shelves[i].was_shipped() == history.shops[i].was_shipped_before(week)
      }

      invariant every i in 0..at { shelves[i].has_begun(history.shops[i], week) }

      shelves[at].begin_week(shop, week)
    }

    sample = sample_of(shelves)
    rate = sample.sales_rate(shelves.sum(shelf => shelf.stock()), rate)
    if shelves.any(shelf => shelf.was_shipped()) { lesson.weeks += 1 }
    lesson.reported_stock += sample.stock
    lesson.reported_sales += sample.sold

    is_short = shortage.was_short(history, week, shelves, reorders)
    reorders.add_week(shelves.map(shelf => shelf.reordered), is_short)
    spec returned_before = lesson.returned.sum()
    spec damaged_before = lesson.damaged
    for at, edit shelf in shelves {
      invariant every i, shop in history.shops { shelves[i].has_begun(shop, week) }
      invariant lesson.returned.sum()
        == returned_before + 1000 * history.shops[..at].sum(shop => taught_in(shop, week).returned)
      invariant lesson.damaged
        == damaged_before + 1000 * history.shops[..at].sum(shop => taught_in(shop, week).damaged)

      shelf.sell(rate, is_short)
      if shelf.was_shipped() {
        lesson.observe(
          shelf.age(week),
          shelf.stock(),
          shelf.activity.returned,
          shelf.activity.damaged,
        )
      }

      shelf.take_returns()
    }
  }

  // This week's sales are still to come, and half a week would teach too low a chance of a return.
  var pairs = Pairs {}
  for at, shop in history.shops {
    edit shelf = shelves[at]
    shelf.begin_week(shop, history.this_week)
    shelf.take_returns()
    pairs.add(shelf.pairs(shop, history.this_week))
  }

  paces = reorders.paces(history.shops, history.this_week)
  Findings {
    shops: List.filled_by(shelves.size, at => {
      estimate(history.shops[at], shelves[at], paces[at], history.this_week)
    }),
    pairs,
    lesson,
  }
}

// The shelf must have begun this week.
fn estimate(
  shop: ShopHistory,
  shelf: Shelf,
  weekly_reorders: Thousandths,
  this_week: Week,
) -> ShopEstimate {
  ShopEstimate {
    id: shop.id,
    holding: Holding(shop.balance, shelf.unreported_sales),
    weekly_sales: shelf.weekly_sales(),
    age: shelf.age(this_week),
    weeks_since_shipment: shelf.weeks_since_shipment(this_week),
    reports: shop.reports_at(this_week),
    weekly_reorders,
  }
}
