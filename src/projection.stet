// Projects what shops will order from the warehouse, and send back to it, from this week on.
import ./fractions { Share, Thousandths, everything, one_copy, portion, to_copies }
import ./replay { Findings, ShopEstimate }
import ./timing { Timing }

// One shop's coming weeks. `left` is what it still has after the last.
data Course { orders: List<Int>, returns: List<Int>, left: Thousandths }

// A shop keeps selling at its recent pace. It orders what its shelf can't cover, and returns some
// of what's left.
fn course(shop: ShopEstimate, learned: Timing, weeks: Size) -> Course {
  claim result.orders.size == weeks and result.returns.size == weeks
  claim result.returns.sum() + result.left <= shop.holding.amount

  // Whatever is left isn't needed for its own sales, and isn't coming back anyway.
  claim if result.left > 0 {
    result.left + result.returns.sum() + shop.weekly_sales * weeks == shop.holding.amount
  }

  var orders = List<Int>(), returns = List<Int>(), left: Int = shop.holding.amount
  for week in 0..weeks {
    invariant orders.size == week and returns.size == week
    invariant left >= 0 and returns.sum() + left <= shop.holding.amount
    invariant if left > 0 {
      left + returns.sum() + shop.weekly_sales * week == shop.holding.amount
    }

    from_shelf = min(left, shop.weekly_sales)
    returned = portion(left - from_shelf, learned.return_chance(shop.age + week))
    orders.push(shop.weekly_sales - from_shelf)
    returns.push(returned)
    left -= from_shelf + returned
  }

  Course { orders, returns, left }
}

// The whole copies that a shop could send back, and still cover its own sales for `weeks`.
pub fn surplus(shop: ShopEstimate, learned: Timing, weeks: Size) -> Int {
  claim result >= 0
  claim if result > 0 {
    result * one_copy + course(shop, learned, weeks).returns.sum() + shop.weekly_sales * weeks
      <= shop.holding.amount
  }

  // A shop that has just ordered copies wants them, whatever it's estimated to sell.
  if shop.age <= replay.recent_weeks { return 0 }
  course(shop, learned, weeks).left / one_copy
}

// One week at the warehouse, in whole copies. `returns` includes the damaged ones.
pub data Forecast { demand: Int, returns: Int, damaged: Int }
  where @demand >= 0 and 0 <= @damaged <= @returns

pub fn project(
  findings: Findings,
  learned: Timing,
  damage_rate: Share,
  weeks: Size,
) -> List<Forecast> {
  claim result.size == weeks

  // By no week are more copies usable than the undamaged share of those returned.
  claim every end in 0..=result.size {
    result[..end].sum(week => week.returns - week.damaged) * everything
      <= result[..end].sum(week => week.returns) * (everything - damage_rate)
  }

  var orders = List.filled(weeks, 0), returns = List.filled(weeks, 0)
  for shop in findings.shops {
    ahead = course(shop, learned, weeks)
    for week in 0..weeks {
      orders[week] += ahead.orders[week]
      returns[week] += ahead.returns[week]
    }
  }

  // Shops that reorder before they run out go on doing so.
  demand = whole_copies(orders.map(amount => max(amount, findings.weekly_reorders)))
  with_damage(demand, whole_copies(returns), damage_rate)
}

// Rounds the running total, so that small weekly amounts still add up.
fn whole_copies(amounts: [Int]) -> List<Int> {
  claim result.size == amounts.size

  List.filled_by(amounts.size, week => {
    to_copies(amounts[..week + 1].sum()) - to_copies(amounts[..week].sum())
  })
}

fn with_damage(demand: [Int], returns: [Int], damage_rate: Share) -> List<Forecast> {
  claim result.size == returns.size

  var weeks = List<Forecast>(), returned = 0, usable = 0
  for week, copies in returns {
    returned += copies
    newly_usable = portion(returned, everything - damage_rate) - usable
    usable += newly_usable
    weeks.push(Forecast { demand: demand[week], returns: copies, damaged: copies - newly_usable })
  }

  weeks
}
