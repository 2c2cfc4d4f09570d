// A made-up market whose true stock is known, to see how close the estimates come.
import random
import ./fractions { to_copies }
import ./history { Activity, ShopHistory, shop_with }

data Market { history: History, true_stock: Int, later_usable_returns: Int }

// Each of 400 shops takes 20 to 59 copies, and sells each with its own chance of 1% to 5% a week.
// Four in five send back what's left after 16 to 23 weeks, and a tenth of that is damaged. One shop
// in four reports. The history stops at `this_week`, and the market goes on for `later` more.
fn market(seed: u64, this_week: Int, later: Int = 0) -> Market {
  var rng = random.new(seed)
  var made = Market {
    history: History { shops: [], this_week },
    true_stock: 0,
    later_usable_returns: 0,
  }

  for id in 0..400 {
    (shipped, percent, reports) = (20 + rng.below(40), 1 + rng.below(5), id % 4 == 0)
    return_week = if rng.below(5) < 4 { 16 + rng.below(8) } else { -1 }
    var left = shipped, activity = List<(Int, Activity)>()
    for week in 0..this_week + later {
      sold = hits(edit rng, left, percent)
      returned = if week == return_week { left - sold } else { 0 }
      damaged = hits(edit rng, returned, 10)
      left -= sold + returned
      if week == this_week - 1 { made.true_stock += left }
      if week >= this_week {
        made.later_usable_returns += returned - damaged
        continue
      }

      known = Activity {
        shipped: if week == 0 { shipped } else { 0 },
        returned,
        damaged,
        sold: if reports { sold } else { 0 },
      }

      activity.push((week, known))
    }

    reported = if reports { activity.map(((week, _)) => week) } else { List<Int>() }
    made.history.shops.push(shop_with(activity, reported, id))
  }

  made
}

fn hits(edit rng: random.Rng, tries: Int, percent: Int) -> Int {
  var count = 0
  for _ in 0..tries {
    if rng.below(100) < percent { count += 1 }
  }

  count
}

fn is_within(percent: Int, estimate: Int, truth: Int) -> Bool {
  (estimate - truth).abs() * 100 <= truth * percent
}

test "the estimates come close to a market in which most shops are silent" {
  seed: u64 = each(100, 200, 300, 400, 500)
  learned = rates.learn([seed + 1, seed + 2, seed + 3].map(other => {
    replay.replay(market(other, 40).history, 0).lesson
  }))

  truth = market(seed, this_week: 14, later: 10)
  assessed = assess(Book { lead_weeks: 6 }, truth.history, learned)
  in_shops = to_copies(assessed.shops.sum(shop => shop.holding.amount))
  usable = assessed.situation.weeks[..10].sum(week => week.returns - week.damaged)
  expect is_within(10, in_shops, truth.true_stock)
  expect is_within(15, usable, truth.later_usable_returns)
  expect assessed.advice is :wait(_)
}

// ## The damage rate

type Few = Int where 0 <= it <= 40
type ReturnWeek = Int where 0 <= it <= 6
type ShopId = Int where 0 <= it <= 2
data Parcel { shop: ShopId, sound: Few, damaged: Few, week: ReturnWeek }
type Parcels = List<Parcel> where it.size <= 5

// Three shops are shipped copies in week 2, and it's now week 5. A parcel can be dated week 6 if
// the week turns while a request is being served.
fn damage_rate_after(parcels: [Parcel], learned: Rates) -> Int {
  shops = List.filled_by(3, id => {
    returns = parcels.filter(parcel => parcel.shop == id).map(parcel => {
      (
        Int(parcel.week),
        Activity { returned: parcel.sound + parcel.damaged, damaged: parcel.damaged },
      )
    })

    shop_with([(2, Activity { shipped: 1000 })] + returns, id: id)
  })

  assess(Book { lead_weeks: 2 }, History { shops, this_week: 5 }, learned).situation.damage_rate
}

test "the days of a title's returns make no difference to its damage rate" (
  parcels: Parcels,
  other_weeks: [ReturnWeek; 5],
  comparables_damaged: Few,
) {
  var lesson = rates.Lesson {}
  lesson.observe(10, 0, 70, comparables_damaged)
  learned = rates.learn([lesson])
  redated = List.filled_by(parcels.size, at => Parcel { ..parcels[at], week: other_weeks[at] })
  expect damage_rate_after(redated, learned) == damage_rate_after(parcels, learned)
}

// ## Demand

type Stocking = Int where 1 <= it <= 400
type Lately = Int where 0 <= it <= 8
data Stockist { shipments: [(Lately, Stocking); 3], reports: List<(Lately, Few)> }
type Stockists = List<Stockist> where it.size <= 4

// It's now week 8. The shop's first shipment is in week 0, and covers all that it reports.
fn Stockist.history(self, id: Int) -> ShopHistory {
  sales = Map.of_pairs(@reports.filter(((week, _)) => week < 8))
  entries = [(0, Activity { shipped: 1 + sales.values().sum() })]
    + @shipments.map(((week, shipped)) => (Int(week), Activity { shipped }))
    + sales.map((week, sold) => (Int(week), Activity { sold }))
  shop_with(entries, sales.keys().map(week => Int(week)), id)
}

// What the shop's shelf can't cover in a week, counting from this one, with no fade and no returns.
fn uncovered(shop: ShopEstimate, week: Int) -> Int {
  max(shop.weekly_sales - max(shop.holding.amount - shop.weekly_sales * week, 0), 0)
}

test "whatever it's shipped, a shop that reports adds only what its shelf can't cover" (
  stockists: Stockists,
) {
  shops = List.filled_by(stockists.size, id => stockists[id].history(id))
  history = History { shops, warehouse_changes: Map.of_pairs([(-1, 20)]), this_week: 8 }
  book = Book { warehouse: 20, lead_weeks: 2, own_fade: Overrides { query: 0 } }
  assessed = assess(book, history, rates.learn([]))

  last_four = [4, 5, 6, 7]
  reporting =
    assessed.shops.filter(shop => last_four.any(week => shops[shop.id].reported.has(week)))
  others = assessed.shops.filter(shop => not reporting.has(shop))
  reordered = others.sum(shop => {
    last_four.sum(week => shops[shop.id].activity.get(week)?.shipped else 0)
  })

  var wanted = 0
  for week in 0..assessed.situation.weeks.size {
    wanted += reporting.sum(shop => uncovered(shop, week))
    wanted += max(others.sum(shop => uncovered(shop, week)), reordered * 1000 / 4)
    expect assessed.situation.weeks[..week + 1].sum(one => one.demand) == to_copies(wanted)
  }
}

// ## The age of a shop's stock

// The returns that are expected by each week, from a shop that was shipped these and sold none.
fn returns_after(shipments: [(Int, Int)], learned: Rates) -> List<Int> {
  shop = shop_with(shipments.map(((week, shipped)) => (week, Activity { shipped })))
  history = History { shops: [shop], this_week: 8 }
  weeks = assess(Book { lead_weeks: 2 }, history, learned).situation.weeks
  List.filled_by(weeks.size, end => weeks[..end + 1].sum(week => week.returns))
}

test "extra copies that come to under a tenth of a shop's stock put off none of its returns" (
  extras: [(Lately, Few); 3],
  more: Stocking,
  returns_in: Few,
) {
  var lesson = rates.Lesson {}
  lesson.observe(8 + returns_in % 19, 100_000, 80, 0)
  learned = rates.learn([lesson])

  first = (0, 10 * extras.sum(((_, copies)) => copies) + more)
  without = returns_after([first], learned)
  with_extras =
    returns_after([first] + extras.map(((week, copies)) => (Int(week), Int(copies))), learned)
  for week, copies in without { expect with_extras[week] >= copies }
}
