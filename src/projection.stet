// Projects what shops will order from the warehouse, and send back to it, from this week on.
import ./fade { Percent, slowed }
import ./fractions { Share, Thousandths, everything, nearest_copy, one_copy, portion, to_copies }
import ./rates { Rates }
import ./replay { ShopEstimate }

// One shop's coming weeks.
data Course { orders: List<Int>, returns: List<Int> }

// A shop partway through its course, and all that it has returned so far.
pub spec data Progress { left: Int, pace: Int, returned: Int }

// README.md's rule for one shop. It doesn't depend on how far ahead a caller looks, so a surplus
// and a projection expect the same returns.
pub spec fn progress(shop: ShopEstimate, learned: Rates, fade: Percent, weeks: Int) -> Progress {
  claim result.left >= 0 and result.pace >= 0 and result.returned >= 0
  claim result.left + result.returned <= shop.holding.amount

  if weeks <= 0 {
    return Progress { left: shop.holding.amount, pace: shop.weekly_sales, returned: 0 }
  }

  before = progress(shop, learned, fade, weeks - 1)
  weekly_sales = before.pace * (100 - fade) / 100
  unsold = max(before.left - weekly_sales, 0)
  chance = if unsold > 0 { learned.chance_at(shop.age + weeks - 1) } else { 0 }
  Progress {
    left: unsold - unsold * chance / everything,
    pace: weekly_sales - weekly_sales * chance / everything,
    returned: before.returned + unsold * chance / everything,
  }
}

spec fn ordered_in(week: Int, shop: ShopEstimate, learned: Rates, fade: Percent) -> Int {
  before = progress(shop, learned, fade, week)
  max(before.pace * (100 - fade) / 100 - before.left, 0)
}

// A shop goes on from its recent pace, which falls by the fade as each week begins. It orders what
// its shelf can't cover, and returns some of what's left.
fn course(shop: ShopEstimate, learned: Rates, fade: Percent, weeks: Size) -> Course {
  claim result.orders.size == weeks and result.returns.size == weeks
  claim 0 <= result.returns.sum() <= shop.holding.amount
  claim every week in 0..weeks { result.orders[week] == ordered_in(week, shop, learned, fade) }
  claim every end in 0..=weeks {
    result.returns[..end].sum() == progress(shop, learned, fade, end).returned
  }

  var orders = List<Int>(), returns = List<Int>()
  var left: Int = shop.holding.amount, weekly_sales: Int = shop.weekly_sales
  for week in 0..weeks {
    invariant left == progress(shop, learned, fade, week).left
      and weekly_sales == progress(shop, learned, fade, week).pace
    invariant every end in 0..=week {
      returns[..end].sum() == progress(shop, learned, fade, end).returned
    }

    weekly_sales = slowed(weekly_sales, fade)
    from_shelf = min(left, weekly_sales)
    orders.push(weekly_sales - from_shelf)
    left -= from_shelf

    // A shop that sends a title back stops selling it, so its sales shrink along with its stock.
    chance = if left > 0 { learned.return_chance(shop.age + week) } else { 0 }
    returned = portion(left, chance)
    returns.push(returned)
    left -= returned
    weekly_sales -= portion(weekly_sales, chance)
  }

  Course { orders, returns }
}

// The copies that the shop is expected to return in these weeks.
pub fn returns_within(
  shop: ShopEstimate,
  learned: Rates,
  fade: Percent,
  weeks: Size,
) -> Thousandths {
  claim result == progress(shop, learned, fade, weeks).returned

  course(shop, learned, fade, weeks).returns.sum()
}

// One week at the warehouse, in whole copies. `returns` includes the damaged ones.
pub data Forecast { demand: Int, returns: Int, damaged: Int }
  where @demand >= 0 and 0 <= @damaged <= @returns

// By no week are more copies usable than the undamaged share of those returned.
pub spec fn excludes_damage(weeks: [Forecast], damage_rate: Share) -> Bool {
  every end in 0..=weeks.size {
    weeks[..end].sum(week => week.returns - week.damaged) * everything
      <= weeks[..end].sum(week => week.returns) * (everything - damage_rate)
  }
}

pub spec fn expected_back(shops: [ShopEstimate], learned: Rates, fade: Percent, weeks: Int) -> Int {
  shops.sum(shop => progress(shop, learned, fade, weeks).returned)
}

// By each week, the returns are those that are expected of these shops, to the nearest copy.
pub spec fn expects_returns(
  weeks: [Forecast],
  shops: [ShopEstimate],
  learned: Rates,
  fade: Percent,
) -> Bool {
  every end in 0..=weeks.size {
    weeks[..end].sum(week => week.returns) == nearest_copy(expected_back(shops, learned, fade, end))
  }
}

// The pace of reorders, once it has faded for this many weeks.
spec fn reorders_after(weeks: Int, opening: Int, fade: Percent) -> Int {
  if weeks <= 0 {
    opening
  } else {
    reorders_after(weeks - 1, opening, fade) * (100 - fade) / 100
  }
}

// What the shelves can't cover in a week, at the shops that report, or at those that don't.
spec fn ordered_by(
  reports: Bool,
  week: Int,
  shops: [ShopEstimate],
  learned: Rates,
  fade: Percent,
) -> Int {
  shops.sum(shop => if shop.reports == reports { ordered_in(week, shop, learned, fade) } else { 0 })
}

// The pace of reorders stands in for the orders of shops that don't report, if it's more.
spec fn demand_in(week: Int, shops: [ShopEstimate], learned: Rates, fade: Percent) -> Int {
  reorders = reorders_after(week + 1, shops.sum(shop => shop.weekly_reorders), fade)
  ordered_by(true, week, shops, learned, fade)
    + max(ordered_by(false, week, shops, learned, fade), reorders)
}

// Whatever it was shipped, and whatever the other shops do.
pub proof fn reporting_shop_adds_only_what_its_shelf_lacks(
  shop: ShopEstimate,
  earlier: [ShopEstimate],
  later: [ShopEstimate],
  week: Int,
  learned: Rates,
  fade: Percent,
) {
  require shop.reports

  claim demand_in(week, earlier + [shop] + later, learned, fade)
    == demand_in(week, earlier + later, learned, fade) + ordered_in(week, shop, learned, fade)
}

pub spec fn expects_demand(
  weeks: [Forecast],
  shops: [ShopEstimate],
  learned: Rates,
  fade: Percent,
) -> Bool {
  every end in 0..=weeks.size {
    weeks[..end].sum(week => week.demand)
      == nearest_copy(range_list(0, end).sum(week => demand_in(week, shops, learned, fade)))
  }
}

pub fn project(
  shops: [ShopEstimate],
  learned: Rates,
  fade: Percent,
  damage_rate: Share,
  weeks: Size,
) -> List<Forecast> {
  claim result.size == weeks
  claim excludes_damage(result, damage_rate)
  claim expects_returns(result, shops, learned, fade)
  claim expects_demand(result, shops, learned, fade)

  var reporting_orders = List.filled(weeks, 0), other_orders = List.filled(weeks, 0)
  var returns = List.filled(weeks, 0)
  for at, shop in shops {
    invariant every end in 0..=weeks {
      returns[..end].sum() == expected_back(shops[..at], learned, fade, end)
    }

    invariant every week in 0..weeks {
      reporting_orders[week] == ordered_by(true, week, shops[..at], learned, fade)
        and other_orders[week] == ordered_by(false, week, shops[..at], learned, fade)
    }

    ahead = course(shop, learned, fade, weeks)
    edit orders = if shop.reports { reporting_orders } else { other_orders }
    for week in 0..weeks {
      orders[week] += ahead.orders[week]
      returns[week] += ahead.returns[week]
    }
  }

  // Silent shops that reorder before they run out go on doing so, as the book fades.
  reorders = faded_reorders(shops.sum(shop => shop.weekly_reorders), fade, weeks)
  wanted =
    List.filled_by(weeks, week => reporting_orders[week] + max(other_orders[week], reorders[week]))
  prove every week in 0..weeks { wanted[week] == demand_in(week, shops, learned, fade) }
  prove every end in 0..=weeks {
    wanted[..end].sum() == range_list(0, end).sum(week => demand_in(week, shops, learned, fade))
  }

  with_damage(whole_copies(wanted), whole_copies(returns), damage_rate)
}

fn faded_reorders(opening: Thousandths, fade: Percent, weeks: Size) -> List<Int> {
  claim result.size == weeks
  claim every week in 0..weeks { result[week] == reorders_after(week + 1, opening, fade) }

  var reorders = List<Int>(), weekly_reorders = opening
  for _ in 0..weeks {
    weekly_reorders = slowed(weekly_reorders, fade)
    reorders.push(weekly_reorders)
  }

  reorders
}

// Rounds the running total, so that small weekly amounts still add up.
fn whole_copies(amounts: [Int]) -> List<Int> {
  claim result.size == amounts.size
  claim every end in 0..=amounts.size { result[..end].sum() == nearest_copy(amounts[..end].sum()) }

  List.filled_by(amounts.size, week => {
    to_copies(amounts[..week + 1].sum()) - to_copies(amounts[..week].sum())
  })
}

fn with_damage(demand: [Int], returns: [Int], damage_rate: Share) -> List<Forecast> {
  claim result.size == returns.size
  claim every end in 0..=returns.size {
    result[..end].sum(week => week.returns) == returns[..end].sum()
      and result[..end].sum(week => week.demand) == demand[..end].sum()
  }

  claim excludes_damage(result, damage_rate)

  var weeks = List<Forecast>(), returned = 0, usable = 0
  for week, copies in returns {
    returned += copies
    newly_usable = portion(returned, everything - damage_rate) - usable
    usable += newly_usable
    weeks.push(Forecast { demand: demand[week], returns: copies, damaged: copies - newly_usable })
  }

  weeks
}
