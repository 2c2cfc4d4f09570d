// Decides whether a publisher should wait, ask shops for their surplus, or reprint.
import json { Json }
import ./fractions { Share, everything }
import ./projection { Forecast }
import ./stock { CartonCopies, Copies }

pub data ShopCopies { shop_id: Int, copies: Size }

// A reprint that's already been ordered. Week 0 is this week.
pub data OnOrder { copies: Copies = 0, week: Size = 0 }

pub data Situation {
  warehouse: Copies,
  on_order: OnOrder = OnOrder {},
  weeks: List<Forecast>,
  horizon: Size,  // Copies are in time if they come in this many weeks.
  surpluses: List<ShopCopies>,
  damage_rate: Share,
  carton_copies: CartonCopies,
} where @horizon <= @weeks.size

pub type Reason = enough_stock | returns_will_refill | reprint_on_order
pub Reason is Json

pub type Advice = wait(Reason) | ask_shops(List<ShopCopies>) | reprint(Int)

// The copies that would be in the warehouse after `count` weeks. It's negative if orders are
// waiting.
pub fn Situation.stock_after(self, count: Size) -> Int {
  claim result == @closing_stock(count)

  reprinted = if @on_order.week < count { @on_order.copies } else { 0 }
  @warehouse + reprinted + @weeks[..count].sum(week => week.returns - week.damaged - week.demand)
}

pub spec fn Situation.closing_stock(self, count: Int) -> Int {
  @warehouse
    + (if @on_order.week < count { @on_order.copies } else { 0 })
    + @weeks.first_items(count).sum(week => week.returns - week.damaged)
    - @weeks.first_items(count).sum(week => week.demand)
}

spec fn demand_in_time(situation: Situation) -> Int {
  situation.weeks[..situation.horizon].sum(week => week.demand)
}

spec fn supply_in_time(situation: Situation) -> Int {
  situation.warehouse
    + situation.weeks[..situation.horizon].sum(week => week.returns)
    - situation.weeks[..situation.horizon].sum(week => week.damaged)
}

// What each kind of advice says about the stock ahead.
pub spec fn fits(advice: Advice, situation: Situation) -> Bool {
  at_horizon = situation.closing_stock(situation.horizon)
  demand = demand_in_time(situation)
  match advice {
    :wait(:enough_stock) => at_horizon >= 0 and demand <= situation.warehouse
    :wait(:returns_will_refill) =>
      at_horizon >= 0 and situation.warehouse < demand <= supply_in_time(situation)
    :wait(:reprint_on_order) => at_horizon >= 0 and demand > supply_in_time(situation)
    :ask_shops(asks) => at_horizon < 0
      and (every ask in asks { ask.copies % situation.carton_copies == 0 })
      and situation.just_closes_gap(asks.sum(ask => ask.copies))
    :reprint(copies) => at_horizon < 0 and situation.is_worst_shortage_in_cartons(copies)
  }
}

// This many copies close the gap after damage, and a carton fewer wouldn't.
spec fn Situation.just_closes_gap(self, copies: Int) -> Bool {
  sound = everything - @damage_rate
  (copies - @carton_copies) * sound < -@closing_stock(@horizon) * everything <= copies * sound
}

spec fn Situation.is_worst_shortage_in_cartons(self, copies: Int) -> Bool {
  copies % @carton_copies == 0
    and (every count in @horizon..=@weeks.size { @closing_stock(count) + copies >= 0 })
    and any count in @horizon..=@weeks.size { @closing_stock(count) + copies < @carton_copies }
}

pub fn advise(situation: Situation) -> Advice {
  // SPEC.md's rule for a reprint.
  claim if result is :reprint(_) { demand_in_time(situation) > supply_in_time(situation) }

  // Nobody is left short by following the advice, or is told to act when there's enough.
  claim fits(result, situation)
  claim if result is :ask_shops(asks) { can_spare(situation.surpluses, asks) }

  shortfall = -situation.stock_after(situation.horizon)
  if shortfall <= 0 { return :wait(situation.reason_to_wait()) }

  // Some of the copies that are asked for will arrive damaged too.
  if shortfall.mul_div(everything, everything - situation.damage_rate, :ceiling) is some(wanted)
      and gather(situation.surpluses, wanted, situation.carton_copies) is some(asks) {
    return :ask_shops(asks)
  }

  // The fewest cartons for the worst week ahead, since later returns may refill the warehouse.
  var copies = shortfall
  for count in situation.horizon..=situation.weeks.size {
    invariant every done in situation.horizon..count { situation.closing_stock(done) + copies >= 0 }

    copies = max(copies, -situation.stock_after(count))
  }

  prove any count in situation.horizon..=situation.weeks.size {
    situation.closing_stock(count) + copies == 0
  }

  :reprint(copies.round_up(situation.carton_copies))
}

fn Situation.reason_to_wait(self) -> Reason {
  in_time = @weeks[..@horizon]
  gap = in_time.sum(week => week.demand) - @warehouse
  if gap <= 0 { return :enough_stock }
  if gap <= in_time.sum(week => week.returns - week.damaged) { return :returns_will_refill }
  :reprint_on_order
}

// Each ask is for at least one copy of that shop's surplus. No shop is asked twice, since two asks
// could add up to more than it has.
pub spec fn can_spare(surpluses: [ShopCopies], asks: [ShopCopies]) -> Bool {
  (every ask in asks {
    any surplus in surpluses {
      surplus.shop_id == ask.shop_id and 1 <= ask.copies <= surplus.copies
    }
  }) and if surpluses.all_distinct(one => one.shop_id) { asks.all_distinct(ask => ask.shop_id) }
}

// Chasing a few copies from each of hundreds of shops isn't a practical alternative to a reprint.
const max_asks = 25

// Takes whole cartons from the largest surpluses first. Returns none if they aren't enough.
fn gather(surpluses: [ShopCopies], wanted: Int, carton_copies: CartonCopies) -> List<ShopCopies>? {
  require wanted > 0
  claim if result is some(asks) {
    wanted <= asks.sum(ask => ask.copies) < wanted + carton_copies
      and (every ask in asks { ask.copies % carton_copies == 0 })
      and asks.size <= 25
      and can_spare(surpluses, asks)
  }

  ranked = surpluses.sorted_by(one => (-one.copies, one.shop_id))
  var asks = List<ShopCopies>(), cartons_left = wanted.ceil_div(carton_copies)
  for at, surplus in ranked.first_items(max_asks) {
    invariant asks.size == at and every i in 0..at { asks[i].shop_id == ranked[i].shop_id }
    invariant cartons_left > 0
      and asks.sum(ask => ask.copies) + cartons_left * carton_copies
        == wanted.ceil_div(carton_copies) * carton_copies
    invariant every ask in asks { ask.copies % carton_copies == 0 }

    // Loose copies stay, since filling their carton would take some that the shop can't spare.
    cartons = min(surplus.copies / carton_copies, cartons_left)
    if cartons == 0 { break }
    asks.push(ShopCopies { shop_id: surplus.shop_id, copies: cartons * carton_copies })
    cartons_left -= cartons
    if cartons_left == 0 { return asks }
  }

  none
}
