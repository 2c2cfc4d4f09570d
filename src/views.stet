// What a publisher is shown about its books. It's all worked out from the records when it's asked
// for.
import error
import json { Json }
import time { Date }
import server/db { Page }
import server/http
import server/owned
import server/verbs { Verbs }
import ./access { Viewer }
import ./advice { OnOrder, Reason }
import ./calendar
import ./fractions { to_copies }
import ./outlook
import ./records { Records }
import ./replay
import ./reprints
import ./study { Basis, Comparables }
import ./titles { Title }

pub fn add_routes(edit router: http.Router<Text>) {
  // A bestseller with ten years of history in 5,000 shops needs more than the usual limits.
  router.with(http.Options { cpu: 5s, memory: 1 << 30 }, group => {
    group.read("GET /titles/:id/holdings", show_holdings)
    group.read("GET /titles/:id/projection", show_projection)
    group.read("GET /projections", list_projections)
  })
}

data Evidence { title: Title, records: Records, comparables: Comparables, on_order: OnOrder }

// This gives up its database connection before the long computation begins.
fn load(viewer: Viewer, id: Int) -> Evidence {
  this_week = calendar.this_week()
  db.snapshot(tx => {
    opened = access.open_title(viewer, edit tx, id)
    Evidence {
      title: error.found(tx.find<Title>(access.own_titles(viewer), id)),
      records: records.load(opened, edit tx, this_week),
      comparables: study.comparables(opened, edit tx),
      on_order: reprints.on_order(opened, edit tx, this_week),
    }
  })
}

// ## Holdings

data ShopHolding is Json {
  shop_id: Int,
  name: Text,
  shipped: Int,
  returned: Int,
  known_sales: Int,
  estimated_holding: Int,
}

data Holdings is Json { estimated_total: Int, shops: List<ShopHolding> }

fn show_holdings(viewer: Viewer, request: http.Request, id: Int) -> Holdings {
  evidence = load(viewer, id)
  request.compute(() => holdings_from(evidence))
}

fn holdings_from(evidence: Evidence) -> Holdings {
  names = evidence.records.shop_names()
  estimates =
    replay.replay(evidence.records.history(), evidence.comparables.timing.sales_rate).shops
  Holdings {
    estimated_total: to_copies(estimates.sum(shop => shop.holding.amount)),
    shops: estimates.map(shop => ShopHolding {
      shop_id: shop.id,
      name: name_of(names, shop.id),
      shipped: shop.holding.balance.shipped,
      returned: shop.holding.balance.returned,
      known_sales: shop.holding.balance.sold,
      estimated_holding: shop.holding.copies(),
    }),
  }
}

// ## Projections

type Action = wait | ask_shops | reprint
data Ask { shop_id: Int, name: Text, copies: Int }

data ProjectedWeek {
  week: Date,
  demand: Int,
  usable_returns: Int,
  damaged_returns: Int,
  reprint_due: Int,
  closing_stock: Int,
}

data Projection is Json {
  title: Title,
  advice: Action,
  reason: Reason?,
  reprint_copies: Int?,
  ask: List<Ask>?,
  horizon_weeks: Int,
  demand_in_horizon: Int,
  usable_returns_in_horizon: Int,
  first_short_week: Date?,
  estimated_in_shops: Int,
  learned_from: Basis,
  comparable_titles: Int,
  weeks: List<ProjectedWeek>,
}

fn show_projection(viewer: Viewer, request: http.Request, id: Int) -> Projection {
  evidence = load(viewer, id)
  request.compute(() => projection_from(evidence))
}

fn list_projections(
  viewer: Viewer,
  request: http.Request,
  paging: owned.Wanted<10>,
) -> Page<Projection> {
  page = db.page<Title>(access.own_titles(viewer), "id", paging.page())
  Page {
    items: page.items.map(title => show_projection(viewer, request, title.id.value)),
    next: page.next,
  }
}

fn projection_from(evidence: Evidence) -> Projection {
  Evidence { title, records: found, comparables, on_order } = evidence
  assessed =
    outlook.assess(found.history(), comparables.timing, title.warehouse, on_order, title.lead_weeks)
  (situation, names) = (assessed.situation, found.shop_names())
  weeks = List.filled_by(situation.weeks.size, at => {
    forecast = situation.weeks[at]
    ProjectedWeek {
      week: calendar.monday_of(found.this_week + at),
      demand: forecast.demand,
      usable_returns: forecast.returns - forecast.damaged,
      damaged_returns: forecast.damaged,
      reprint_due: if at == on_order.week { on_order.copies } else { 0 },
      closing_stock: situation.stock_after(at + 1),
    }
  })

  Projection {
    title,
    advice: match assessed.advice {
      :wait(_) => :wait
      :ask_shops(_) => :ask_shops
      :reprint(_) => :reprint
    },
    reason: if assessed.advice is :wait(reason) { reason } else { none },
    reprint_copies: if assessed.advice is :reprint(copies) { copies } else { none },
    ask: if assessed.advice is :ask_shops(asks) {
      asks.map(ask => Ask {
        shop_id: ask.shop_id,
        name: name_of(names, ask.shop_id),
        copies: ask.copies,
      })
    } else {
      none
    },
    horizon_weeks: situation.horizon,
    demand_in_horizon: weeks[..situation.horizon].sum(week => week.demand),
    usable_returns_in_horizon: weeks[..situation.horizon].sum(week => week.usable_returns),
    first_short_week: weeks.first_where(week => week.closing_stock < 0)?.week,
    estimated_in_shops: to_copies(assessed.shops.sum(shop => shop.holding.amount)),
    learned_from: comparables.basis,
    comparable_titles: comparables.count,
    weeks,
  }
}

fn name_of(names: Map<Int, Text>, shop_id: Int) -> Text {
  names.get(shop_id) else panic("only the records' shops are estimated")
}
