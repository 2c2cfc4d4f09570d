// What a publisher is shown about its books. It's all worked out from the records when it's asked
// for.
import error
import json { Json }
import time { Date }
import server/db { Page }
import server/http
import server/owned
import server/verbs { Verbs }
import ./access { Viewer }
import ./advice { OnOrder, Reason, Situation }
import ./calendar { Week }
import ./fade { Overrides }
import ./fade_settings
import ./fractions { everything, nearest_copy, to_copies }
import ./history { ShopHistory }
import ./outlook { Book }
import ./projection
import ./rates { Rates }
import ./records { Records }
import ./replay { ShopEstimate }
import ./reprints
import ./study { Basis, Comparables }
import ./surplus
import ./titles { Title }

pub fn add_routes(edit router: http.Router<Text>) {
  // A bestseller with ten years of history in 5,000 shops needs more than the usual limits.
  router.with(http.Options { cpu: 5s, memory: 1 << 30 }, group => {
    group.read("GET /titles/:id/holdings", show_holdings)
    group.read("GET /titles/:id/projection", show_projection)
    group.read("GET /projections", list_projections)
  })
}

data Evidence {
  title: Title,
  records: Records,
  comparables: Comparables,
  on_order: OnOrder,
  set_fade: fade.Percent?,
}

// This gives up its database connection before the long computation begins.
fn load(viewer: Viewer, id: Int) -> Evidence {
  this_week = calendar.this_week()
  db.snapshot(tx => {
    opened = access.open_title(viewer, edit tx, id)
    Evidence {
      title: error.found(tx.find<Title>(access.own_titles(viewer), id)),
      records: records.load(opened, edit tx, this_week),
      comparables: study.comparables(opened, edit tx),
      on_order: reprints.on_order(opened, edit tx, this_week),
      set_fade: fade_settings.find(opened, edit tx),
    }
  })
}

// ## Holdings

data ShopHolding is Json {
  shop_id: Int,
  name: Text,
  shipped: Int,
  returned: Int,
  known_sales: Int,
  estimated_holding: Int,
}

spec fn ShopHolding.shows(self, shop: ShopHistory) -> Bool {
  weeks = shop.activity.values()
  @shop_id == shop.id
    and @shipped == weeks.sum(week => week.shipped)
    and @returned == weeks.sum(week => week.returned)
    and @known_sales == weeks.sum(week => week.sold)
}

data Holdings is Json { estimated_total: Int, shops: List<ShopHolding> }

fn show_holdings(viewer: Viewer, request: http.Request, id: Int) -> Holdings {
  evidence = load(viewer, id)
  request.compute(() => holdings_from(evidence))
}

fn holdings_from(evidence: Evidence) -> Holdings {
  claim every shop in result.shops {
    0 <= shop.estimated_holding <= shop.shipped - shop.returned - shop.known_sales
  }

  // The totals beside each estimate are that shop's own, and are the sums of its entries.
  spec history = evidence.records.history()
  claim result.shops.size == history.shops.size
  claim every at, shop in history.shops { result.shops[at].shows(shop) }

  spec estimated = replay.replay(history, evidence.comparables.rates.sales_rate).shops
  claim result.estimated_total == nearest_copy(estimated.sum(shop => shop.holding.amount))
  claim every at, shop in estimated {
    result.shops[at].estimated_holding == nearest_copy(shop.holding.amount)
  }

  names = evidence.records.shop_names()
  estimates = replay.replay(evidence.records.history(), evidence.comparables.rates.sales_rate).shops
  Holdings {
    estimated_total: to_copies(estimates.sum(shop => shop.holding.amount)),
    shops: estimates.map(shop => ShopHolding {
      shop_id: shop.id,
      name: name_of(names, shop.id),
      shipped: shop.holding.balance.shipped,
      returned: shop.holding.balance.returned,
      known_sales: shop.holding.balance.sold,
      estimated_holding: shop.holding.copies(),
    }),
  }
}

// ## Projections

type Action = wait | ask_shops | reprint
data Ask { shop_id: Int, name: Text, copies: Int }

data ProjectedWeek {
  week: Date,
  demand: Int,
  usable_returns: Int,
  damaged_returns: Int,
  reprint_due: Int,
  closing_stock: Int,
}

data Projection is Json {
  title: Title,
  advice: Action,
  reason: Reason?,
  reprint_copies: Int?,
  ask: List<Ask>?,
  horizon_weeks: Int,
  demand_in_horizon: Int,
  usable_returns_in_horizon: Int,
  first_short_week: Date?,
  estimated_in_shops: Int,
  learned_from: Basis,
  comparable_titles: Int,
  fade_percent: fade.Percent,
  fade_from: fade.Source,
  measured_fade_percent: fade.Percent,
  weeks: List<ProjectedWeek>,
}

// A fade to use for just this reply. An empty one is refused, like any other that isn't a figure.
data Trial { fade_percent: fade.Percent? = none }
Trial is http.Query { null_is_none = false }

fn show_projection(viewer: Viewer, request: http.Request, id: Int, trial: Trial) -> Projection {
  evidence = load(viewer, id)
  request.compute(() => projection_from(evidence, trial))
}

fn list_projections(
  viewer: Viewer,
  request: http.Request,
  paging: owned.Wanted<10>,
) -> Page<Projection> {
  page = db.page<Title>(access.own_titles(viewer), "id", paging.page())
  Page {
    items: page.items.map(title => show_projection(viewer, request, title.id.value, Trial {})),
    next: page.next,
  }
}

fn Evidence.book(self, trial: Trial) -> Book {
  // The claims on a projection call this too, so it needs its own.
  claim result.warehouse == @title.warehouse and result.on_order == @on_order
  claim result.lead_weeks == @title.lead_weeks and result.carton_copies == @title.carton_copies
  claim result.own_fade.query == trial.fade_percent and result.own_fade.setting == @set_fade

  Book {
    warehouse: @title.warehouse,
    on_order: @on_order,
    lead_weeks: @title.lead_weeks,
    carton_copies: @title.carton_copies,
    own_fade: Overrides { query: trial.fade_percent, setting: @set_fade },
  }
}

// Its claims' terms are at the end of this file.
fn projection_from(evidence: Evidence, trial: Trial) -> Projection {
  spec history = evidence.records.history()
  spec learned = evidence.comparables.rates
  spec replayed = replay.replay(history, learned.sales_rate)
  spec basis = outlook.assess(evidence.book(trial), history, learned)

  // Two of SPEC.md's rules, about reprints and damage. `holdings_from` claims the third.
  claim if result.advice is :reprint {
    result.demand_in_horizon > result.title.warehouse + result.usable_returns_in_horizon
  }

  claim result.usable_returns_in_horizon * everything
    <= result.in_horizon().sum(week => week.usable_returns + week.damaged_returns)
      * (everything - basis.situation.damage_rate)

  // The figures are the ones that were assessed, so the claims on `assess` hold of them.
  claim result.title == evidence.title and shows_forecasts(result.weeks, basis.situation)
  claim result.fade_percent == basis.fade.percent and result.fade_from == basis.fade.source
  claim result.estimated_in_shops == nearest_copy(replayed.shops.sum(shop => shop.holding.amount))
  claim result.adds_up()
  claim result.uses_first_fade(trial.fade_percent, evidence.set_fade, replayed.pairs)

  // The advice follows from those figures.
  claim result.advises_one_thing()
  claim if result.reason is some(reason) { result.bears_out(reason) }
  claim if result.reprint_copies is some(copies) { result.needs_reprint_of(copies) }

  // Each shop is asked once, and together they close the gap.
  claim if result.ask is some(asks) { asks.all_distinct(ask => ask.shop_id) }
  claim if result.ask is some(asks) { result.leaves_shops_enough(asks, replayed.shops, learned) }
  claim if result.ask is some(asks) { result.needs_asks(asks, basis.situation.damage_rate) }

  Evidence { title, records: found, comparables, .. } = evidence
  assessed = outlook.assess(evidence.book(trial), found.history(), comparables.rates)
  (situation, names) = (assessed.situation, found.shop_names())
  weeks = projected_weeks(situation, found.this_week)

  Projection {
    title,
    advice: match assessed.advice {
      :wait(_) => :wait
      :ask_shops(_) => :ask_shops
      :reprint(_) => :reprint
    },
    reason: if assessed.advice is :wait(reason) { reason } else { none },
    reprint_copies: if assessed.advice is :reprint(copies) { copies } else { none },
    ask: if assessed.advice is :ask_shops(asks) {
      asks.map(ask => Ask {
        shop_id: ask.shop_id,
        name: name_of(names, ask.shop_id),
        copies: ask.copies,
      })
    } else {
      none
    },
    horizon_weeks: situation.horizon,
    demand_in_horizon: weeks[..situation.horizon].sum(week => week.demand),
    usable_returns_in_horizon: weeks[..situation.horizon].sum(week => week.usable_returns),
    first_short_week: weeks.first_where(week => week.closing_stock < 0)?.week,
    estimated_in_shops: to_copies(assessed.shops.sum(shop => shop.holding.amount)),
    learned_from: comparables.basis,
    comparable_titles: comparables.count,
    fade_percent: assessed.fade.percent,
    fade_from: assessed.fade.source,
    measured_fade_percent: assessed.fade.measured,
    weeks,
  }
}

fn projected_weeks(situation: Situation, this_week: Week) -> List<ProjectedWeek> {
  claim shows_forecasts(result, situation)
  claim every at, week in result { week.closing_stock == situation.closing_stock(at + 1) }
  claim carries_stock(result, situation.warehouse)
  claim every end in 0..=result.size {
    result[..end].sum(week => week.demand) == situation.weeks[..end].sum(week => week.demand)
      and result[..end].sum(week => week.usable_returns)
        == situation.weeks[..end].sum(week => week.returns - week.damaged)
      and result[..end].sum(week => week.usable_returns + week.damaged_returns)
        == situation.weeks[..end].sum(week => week.returns)
  }

  List.filled_by(situation.weeks.size, at => {
    forecast = situation.weeks[at]
    ProjectedWeek {
      week: calendar.monday_of(this_week + at),
      demand: forecast.demand,
      usable_returns: forecast.returns - forecast.damaged,
      damaged_returns: forecast.damaged,
      reprint_due: if at == situation.on_order.week { situation.on_order.copies } else { 0 },
      closing_stock: situation.stock_after(at + 1),
    }
  })
}

fn name_of(names: Map<Int, Text>, shop_id: Int) -> Text {
  names.get(shop_id) else panic("only the records' shops are estimated")
}

// ## Terms for the claims on a projection

spec fn shows_forecasts(weeks: [ProjectedWeek], situation: Situation) -> Bool {
  weeks.size == situation.weeks.size and every at, forecast in situation.weeks {
    weeks[at].demand == forecast.demand
      and weeks[at].damaged_returns == forecast.damaged
      and weeks[at].usable_returns + weeks[at].damaged_returns == forecast.returns
      and weeks[at].reprint_due
        == if at == situation.on_order.week { situation.on_order.copies } else { 0 }
  }
}

// Each week's stock follows from the last one's, and its damaged returns add nothing.
spec fn carries_stock(weeks: [ProjectedWeek], warehouse: Int) -> Bool {
  every at, week in weeks {
    opening = if at == 0 { warehouse } else { weeks[at - 1].closing_stock }
    week.closing_stock == opening + week.usable_returns + week.reprint_due - week.demand
  }
}

spec fn Projection.in_horizon(self) -> [ProjectedWeek] { @weeks[..@horizon_weeks] }
spec fn Projection.stock_at_horizon(self) -> Int { @weeks[@horizon_weeks - 1].closing_stock }

spec fn Projection.adds_up(self) -> Bool {
  @horizon_weeks == @title.lead_weeks + 4
    and @weeks.size == @horizon_weeks + 13
    and carries_stock(@weeks, @title.warehouse)
    and @demand_in_horizon == @in_horizon().sum(week => week.demand)
    and @usable_returns_in_horizon == @in_horizon().sum(week => week.usable_returns)
    and @first_short_week == @weeks.first_where(week => week.closing_stock < 0)?.week
}

// The query's figure comes first, then the setting, and neither changes the measured fade.
spec fn Projection.uses_first_fade(
  self,
  query: fade.Percent?,
  setting: fade.Percent?,
  pairs: fade.Pairs,
) -> Bool {
  @measured_fade_percent == pairs.measured() and match @fade_from {
    :query => query == @fade_percent
    :setting => query is none and setting == @fade_percent
    :sales | :nothing => query is none
      and setting is none
      and @fade_percent == @measured_fade_percent
      and (@fade_from is :nothing) == (pairs.count == 0)
  }
}

// It's to wait exactly when the horizon doesn't end short, and each advice has just its own field.
spec fn Projection.advises_one_thing(self) -> Bool {
  (@advice is :wait) == (@stock_at_horizon() >= 0)
    and (@advice is :wait) == (@reason is not none)
    and (@advice is :ask_shops) == (@ask is not none)
    and (@advice is :reprint) == (@reprint_copies is not none)
}

spec fn Projection.bears_out(self, reason: Reason) -> Bool {
  gap = @demand_in_horizon - @title.warehouse
  match reason {
    :enough_stock => gap <= 0
    :returns_will_refill => 0 < gap <= @usable_returns_in_horizon
    :reprint_on_order => gap > @usable_returns_in_horizon
  }
}

// That's the fewest whole cartons that leave no week short, from the horizon's last on.
spec fn Projection.needs_reprint_of(self, copies: Int) -> Bool {
  later = @weeks[@horizon_weeks - 1..]
  copies % @title.carton_copies == 0
    and (every week in later { week.closing_stock + copies >= 0 })
    and any week in later { week.closing_stock + copies < @title.carton_copies }
}

// They're whole cartons that close the gap after damage, and a carton fewer wouldn't.
spec fn Projection.needs_asks(self, asks: [Ask], damage_rate: Int) -> Bool {
  asked = asks.sum(ask => ask.copies)
  sound = everything - damage_rate
  (every ask in asks { ask.copies % @title.carton_copies == 0 })
    and @stock_at_horizon() * everything + asked * sound >= 0
    and @stock_at_horizon() * everything + (asked - @title.carton_copies) * sound < 0
}

// A shop is asked for part of its own surplus, going by the estimate that holdings show.
spec fn Projection.leaves_shops_enough(
  self,
  asks: [Ask],
  shops: [ShopEstimate],
  learned: Rates,
) -> Bool {
  every ask in asks {
    any shop in shops {
      shop.id == ask.shop_id
        and surplus.can_send(shop, ask.copies, learned, @fade_percent, @horizon_weeks)
    }
  }
}
