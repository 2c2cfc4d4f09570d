import ./fractions { one_copy, ratio }
import ./history { shop_with }
import ./stock { Balance, Copies }

fn holdings(shops: [ShopHistory], this_week: Week, opening_rate: Share = 0) -> List<Int> {
  replay(History { shops: copy shops, this_week }, opening_rate).shops
    .map(shop => shop.holding.copies())
}

fn sent(copies: Copies) -> ShopHistory { shop_with([(0, Activity { shipped: copies })]) }

// It sells half of its stock in week 0, and reports nothing after that.
fn sells_half() -> ShopHistory { shop_with([(0, Activity { shipped: 100, sold: 50 })], [0]) }

test "a silent shop sells the same share as those that report" {
  slower = shop_with([(0, Activity { shipped: 300, sold: 50 })], [0])
  expect holdings([sells_half(), slower, sent(40)], 1) == [50, 250, 30]
}

test "a week with no reports keeps the last rate, and a report of no sales ends it" {
  expect holdings([sells_half(), sent(40)], 3) == [13, 5]
  expect holdings([ShopHistory { ..sells_half(), reported: Set.of([0, 1]) }, sent(40)], 3)
    == [50, 20]
}

test "with no reports, shops sell at the opening rate" {
  expect holdings([sent(40)], 2) == [40]
  expect holdings([sent(40)], 2, opening_rate: 500_000) == [10]
  expect holdings([], 2) == []
}

test "copies don't sell before they're shipped, or before the week is over" {
  late = shop_with([(1, Activity { shipped: 40 })])
  expect holdings([sells_half(), late], 1) == [50, 40]
}

test "one shop's only copy doesn't empty the others" {
  tiny = shop_with([(0, Activity { shipped: 1, sold: 1 })], [0])
  expect holdings([tiny, sent(100)], 1) == [0, 95]
}

test "a return larger than the estimate empties the shelf, and doesn't eat into the next shipment" {
  returns = [(0, Activity { shipped: 40 }), (1, Activity { returned: 35 })]
  expect holdings([sells_half(), shop_with(returns)], 1) == [50, 0]
  expect holdings([sells_half(), shop_with(returns + [(2, Activity { shipped: 8 })])], 2) == [25, 8]
}

test "a return that's dated before its shipment still counts" {
  muddled = shop_with([(0, Activity { returned: 30 }), (2, Activity { shipped: 40 })])
  expect holdings([muddled], 3, opening_rate: 500_000) == [5]
}

test "a return is dated from when the stock was last new, and set against what was left to sell" {
  shop = shop_with(
    [
      (0, Activity { shipped: 100, sold: 50 }),
      (2, Activity { shipped: 150 }),
      (5, Activity { returned: 80, damaged: 20 }),
      (6, Activity { returned: 100 }),  // This week isn't over.
    ],
    reported: [0, 1, 2, 3, 4, 5],
  )

  learned = rates.learn([replay(History { shops: [shop], this_week: 6 }, 0).lesson])
  expect List.filled_by(6, age => learned.return_chance(age)) == [0, 0, 0, 400_000, 0, 0]
  expect learned.damage_rate == 250_000
  expect learned.sales_rate == ratio(50, 100 + 50 + 4 * 200)
}

// It's shipped 30 copies, and sells them all in weeks 0 and 1.
fn sold_out() -> ShopHistory {
  weeks = [(0, Activity { shipped: 30, sold: 20 }), (1, Activity { sold: 10 })]
  shop_with(weeks, List.filled_by(40, week => week))
}

fn weekly_sales(shop: ShopHistory, warehouse: [(Week, Int)], this_week: Week) -> Thousandths {
  history = History { shops: [shop], warehouse_changes: Map.of_pairs(copy warehouse), this_week }
  replay(history, 0).shops[0].weekly_sales
}

test "a sold-out shop's demand outlasts an empty warehouse, for half a year" {
  expect weekly_sales(sold_out(), [], 10) == 20_000
  expect weekly_sales(sold_out(), [], 27) == 10_000
  expect weekly_sales(sold_out(), [], 28) == 0
}

test "a sold-out shop that could have reordered has no demand" {
  expect weekly_sales(sold_out(), [(-3, 500)], 4) == 7_500
  expect weekly_sales(sold_out(), [(-3, 500)], 6) == 0
  expect weekly_sales(sold_out(), [(-3, 500), (2, -500)], 6) == 10_000
  expect weekly_sales(sold_out(), [(5, 500)], 6) == 10_000
}

test "a warehouse is short only with under 20 copies, and less than a week's demand" {
  expect weekly_sales(sold_out(), [(-3, 19)], 6) == 20_000
  expect weekly_sales(sold_out(), [(-3, 20)], 6) == 0

  slower = ShopHistory {
    ..shop_with([(0, Activity { shipped: 10, sold: 10 })]),
    reported: sold_out().reported,
  }

  expect weekly_sales(slower, [(-3, 9)], 6) == 10_000
  expect weekly_sales(slower, [(-3, 10)], 6) == 0
}

test "a shop's reorders make a week short only if it hadn't reported the four before that one" {
  every_week = List.filled_by(10, week => week)
  emptied = shop_with([(0, Activity { shipped: 10, sold: 10 })], every_week)
  stuck = ShopHistory { ..sent(1000), reported: Set.of(every_week) }

  // The warehouse's 15 copies are more than the shops' paces, and less than these reorders.
  (reported, expected) = each((9, 5_000), (1, 0))
  regular = shop_with(every_week.map(week => (week, Activity { shipped: 100 })), [reported])
  warehouse_changes = Map.of_pairs([(-1, 15)])
  history = History { shops: [emptied, stuck, regular], warehouse_changes, this_week: 10 }
  expect replay(history, 0).shops[0].weekly_sales == expected
}

test "a shop that sold all it got through a long shortage is remembered from its last sale" {
  weeks = List.filled_by(25, week => (week, Activity { shipped: 10, sold: 10 }))
  shop = shop_with(weeks, List.filled_by(60, week => week))
  stray = each(0, 1)
  expect weekly_sales(shop, [(-3, stray)], each(25..=50)) == 10_000
  expect weekly_sales(shop, [(-3, stray)], 51) == 0
}

fn Findings.reorder_pace(self) -> Thousandths { @shops.sum(shop => shop.weekly_reorders) }

test "the pace of reorders leaves out first orders, old ones and the unfinished week" {
  regular = shop_with([0, 5, 6, 9, 10].map(week => (week, Activity { shipped: 10 })))
  newcomer = shop_with([(8, Activity { shipped: 500 })])
  warehouse_changes = Map.of_pairs([(-3, 500)])
  findings = replay(History { shops: [regular, newcomer], warehouse_changes, this_week: 10 }, 0)
  expect findings.reorder_pace() == 5_000
  expect findings.shops.map(shop => shop.age) == [0, 2]
}

type Early = Int where 0 <= it <= 7
type Few = Int where 0 <= it <= 60
data Dealings { shipped: (Early, Few), returned: (Early, Few), sold: (Early, Few), reports: Bool }

// Each shop is also shipped enough to cover what leaves it, in week 4.
fn shop_from(dealings: Dealings) -> ShopHistory {
  var weeks = List.filled_by(8, week => (week, Activity {}))
  weeks[dealings.shipped.0].1.shipped += dealings.shipped.1
  weeks[dealings.returned.0].1.returned += dealings.returned.1
  weeks[dealings.sold.0].1.sold += dealings.sold.1
  weeks[4].1.shipped += dealings.returned.1 + dealings.sold.1
  shop_with(
    weeks,
    if dealings.reports { List.filled_by(8, week => week) } else { [dealings.sold.0] },
  )
}

test "in any history, a shop that always reports is known exactly" (
  all: List<Dealings>,
  rate: Share,
) {
  estimates = holdings(all.map(dealings => shop_from(dealings)), 8, rate)
  for at, dealings in all {
    expect 0 <= estimates[at] <= dealings.shipped.1
    if dealings.reports { expect estimates[at] == dealings.shipped.1 }
  }
}

type Finished = Int where -60 <= it <= 7
type UpTo100 = Int where 0 <= it <= 100

// Either empties that shop's shelf, and a sample's size depends on all shops' stock.
test "a sale of copies that a shop hadn't been shipped yet says no more than their return" (
  others: List<Dealings>,
  had: Few,
  missing: Few,
  week: Finished,
  opening: UpTo100,
) {
  sold = had + missing + 1
  silent = shop_with([(0, Activity { shipped: had }), (8, Activity { shipped: sold })])
  var early = ShopHistory { ..copy silent, balance: Balance { ..silent.balance, sold } }
  early.activity.get_or_insert(week, Activity {}).sold = sold
  early.reported.add(week)

  var returner = ShopHistory {
    ..copy silent,
    balance: Balance { ..silent.balance, returned: sold },
  }

  returner.activity.get_or_insert(week, Activity {}).returned = sold

  [without, with_sale] = [returner, early].map(shop => {
    shops = others.map(dealings => shop_from(dealings)) + [shop]
    replay(History { shops, this_week: 8 }, ratio(opening, 100))
  }) else panic("there are two")

  expect with_sale.shops[..others.size] == without.shops[..others.size]
  expect with_sale.lesson.reported_stock == without.lesson.reported_stock
  expect with_sale.lesson.reported_sales == without.lesson.reported_sales
}

// ## Small samples

type Hundreds = Int where 0 <= it <= 300
type Thousands = Int where 0 <= it <= 3000

test "a week's sample is made up to a fifth of all the stock, from 20 copies to 200" (
  sold: Hundreds,
  left: Hundreds,
  silent: Thousands,
  earlier: Share,
) {
  had = sold + left
  reporter = shop_with([(0, Activity { shipped: had, sold })], [0])
  found = replay(History { shops: [reporter, sent(silent)], this_week: 1 }, earlier)
  inferred = silent * 1000 - found.shops[1].holding.amount

  // A sale stands for at most five more, or in a large trade, for a two-hundredth of its stock.
  extra = inferred - silent * earlier / 1000
  expect extra <= sold * max(5000, silent * 5) + 1

  made_up = max(((had + silent) * 200).clamp(20_000, 200_000) - had * 1000, 0)
  rate = (sold * 1000 * 1_000_000 + made_up * earlier) / (had * 1000 + made_up)
  expect inferred == silent * rate / 1000
}

test "weeks with no reports leave the rate as it was, whatever the shops hold" (
  silent: Thousands,
  rate: Share,
) {
  var left = silent * 1000
  for _ in 0..30 { left -= left * rate / 1_000_000 }
  expect replay(History { shops: [sent(silent)], this_week: 30 }, rate).shops[0].holding.amount
    == left
}

// ## The age of a shop's stock

// One week at a shop. It sells and returns no more than it has, and reports only if it has `sold`.
data Turn { shipped: Few, is_bulk: Bool, sold: Few?, returned: Few }
type Turns = List<Turn> where it.size <= 12

fn shop_after(turns: [Turn]) -> ShopHistory {
  var weeks = List<(Week, Activity)>(), reported = List<Week>(), left = 0
  for week, turn in turns {
    shipped = turn.shipped * if turn.is_bulk { 20 } else { 1 }
    sold = min(turn.sold else 0, left + shipped)
    returned = min(turn.returned, left + shipped - sold)
    left += shipped - sold - returned
    weeks.push((week, Activity { shipped, sold, returned }))
    if turn.sold is not none { reported.push(week) }
  }

  shop_with(weeks, reported)
}

// README.md's rule, done slowly. `held` is the shop's holding as each week began.
fn plain_age(shipped: [Int], held: [Thousandths], week: Week) -> Int? {
  var new_in = try shipped[..week + 1].find_where(copies => copies > 0)
  for later in new_in + 1..=week {
    since = shipped[new_in + 1..later + 1].sum()
    if shipped[later] > 0 and since * 1000 * 10 >= held[later] { new_in = later }
  }

  week - new_in
}

test "after any shipments, a stock's age and the ages that it teaches follow the rule" (
  turns: Turns,
  opening: Few,
) {
  rate = ratio(opening, 200)
  found = List.filled_by(turns.size + 1, week => {
    replay(History { shops: [shop_after(turns[..week])], this_week: week }, rate)
  })

  held = found.map(one => one.shops[0].holding.amount)
  shipped = shop_after(turns).activity.values().map(week => Int(week.shipped))
  var taught = Lesson {}
  for week in 0..turns.size {
    age = plain_age(shipped, held, week) else continue
    so_far = shop_after(turns[..week + 1])
    expect replay(History { shops: [so_far], this_week: week }, rate).shops[0].age == age

    returned = (so_far.activity.get(week) else panic("it has every week")).returned
    taught.observe(age, held[week + 1] + returned * one_copy, returned, 0)
    lesson = found[week + 1].lesson
    expect lesson.held == taught.held and lesson.returned == taught.returned
  }
}

// ## Shortages

type UpTo22 = Int where 0 <= it <= 22
type Run = Int where 1 <= it <= 12

// A run of like weeks. Two shops are each shipped some copies, and sell as many as they can of
// those that customers want. The warehouse ends each week with the same stock.
data Spell { weeks: Run, warehouse: UpTo22, shipped: [UpTo22; 2], wanted: [UpTo22; 2] }
type Spells = List<Spell> where it.size <= 10

// One week of a spell. `left` is what each shop has after its sales.
data PlainWeek { opening: Int, closing: Int, shipped: [Int; 2], sold: [Int; 2], left: [Int; 2] }

fn weeks_of(spells: [Spell]) -> List<PlainWeek> {
  var weeks = List<PlainWeek>()
  var week = PlainWeek { opening: 0, closing: 0, shipped: [0, 0], sold: [0, 0], left: [0, 0] }
  for spell in spells {
    for _ in 0..spell.weeks {
      week.opening = week.closing
      week.closing = spell.warehouse
      for shop in 0..2 {
        week.shipped[shop] = spell.shipped[shop]
        week.sold[shop] = min(spell.wanted[shop], week.left[shop] + week.shipped[shop])
        week.left[shop] += week.shipped[shop] - week.sold[shop]
      }

      weeks.push(week)
    }
  }

  weeks
}

// Each shop has its own reported weeks, and its sales in any other are unknown.
fn history_of(weeks: [PlainWeek], reported: [List<Week>]) -> History {
  numbers = List.filled_by(weeks.size, at => at)
  shops = List.filled_by(2, shop => {
    activity = numbers.map(at => {
      sold = if reported[shop].has(at) { weeks[at].sold[shop] } else { 0 }
      (at, Activity { shipped: weeks[at].shipped[shop], sold })
    })

    shop_with(activity, reported[shop])
  })

  var changes = Map.of(numbers, at => (at, weeks[at].closing - weeks[at].opening))
  if weeks.first() is some(first) { changes[-1] = first.opening }
  History { shops, warehouse_changes: changes, this_week: weeks.size }
}

// README.md's rules for demand, done slowly. Its paces are as they stand after the weeks so far.
data PlainDemand {
  reported: List<List<Week>>,
  weeks: List<PlainWeek> = [],
  was_short: List<Bool> = [],
}

fn average_of_latest(copies: [Int]) -> Int {
  latest = copies.last_items(4)
  if latest.is_empty() { 0 } else { latest.sum() * 1000 / latest.size }
}

fn PlainDemand.shop_pace(self, shop: Int) -> Int {
  first = @weeks.find_where(week => week.shipped[shop] > 0) else return 0
  var counted = List<Int>()
  for at in max(first, @weeks.size - 26)..@weeks.size {
    with_it = counted + [@weeks[at].sold[shop]]
    raises = average_of_latest(with_it) > average_of_latest(counted)
    if raises or not @was_short[at] or @weeks[at].left[shop] >= 1 { counted = with_it }
  }

  average_of_latest(counted)
}

fn PlainDemand.has_reported(self, shop: Int, of_last: Int) -> Bool {
  @reported[shop].any(week => @weeks.size - of_last <= week < @weeks.size)
}

fn PlainDemand.reordered_in(self, at: Int, shops: [Int]) -> Int {
  shops
    .filter(shop => not @has_reported(shop, of_last: 4))
    .filter(shop => @weeks[..at].any(week => week.shipped[shop] > 0))
    .sum(shop => @weeks[at].shipped[shop])
}

fn PlainDemand.reordered_in_latest(self, weeks: [Int], shops: [Int]) -> Int {
  weeks.last_items(4).sum(at => @reordered_in(at, shops))
}

// These shops' part of the pace of reorders. Which weeks count goes by both shops.
fn PlainDemand.reorder_pace(self, shops: [Int]) -> Int {
  has_reports = [0, 1].any(shop => @has_reported(shop, of_last: 26))
  var counted = List<Int>()
  for at in max(@weeks.size - 26, 0)..@weeks.size {
    with_it = counted + [at]
    raises = @reordered_in_latest(with_it, [0, 1]) > @reordered_in_latest(counted, [0, 1])
    if raises or not @was_short[at] or has_reports { counted = with_it }
  }

  @reordered_in_latest(counted, shops) * 1000 / 4
}

fn PlainDemand.add(edit self, week: PlainWeek) {
  demand = max(@shop_pace(0) + @shop_pace(1), @reorder_pace([0, 1]))
  @was_short.push(
    [week.opening, week.closing].all(held => held == 0 or (held < 20 and held * 1000 < demand))
  )
  @weeks.push(week)
}

fn expect_plain_paces(weeks: [PlainWeek], reported: [List<Week>]) {
  var plain = PlainDemand { reported: copy reported }
  for week in weeks {
    plain.add(week)
    found = replay(history_of(plain.weeks, reported), 0)
    expect found.shops.map(shop => shop.weekly_sales) == [plain.shop_pace(0), plain.shop_pace(1)]
    expect found.shops.map(shop => shop.weekly_reorders)
      == [plain.reorder_pace([0]), plain.reorder_pace([1])]
  }
}

test "after every week, the paces agree with a plain reading of the rules" (spells: Spells) {
  weeks = weeks_of(spells)
  expect_plain_paces(weeks, List.filled(2, List.filled_by(weeks.size, week => week)))
}

type AnyWeek = Int where -30 <= it <= 60
type RareReports = List<AnyWeek> where it.size <= 2

// No sale is reported in these, so none is estimated.
fn weeks_without_sales(spells: [Spell]) -> List<PlainWeek> {
  weeks_of(spells.map(spell => Spell { ..spell, wanted: [0, 0] }))
}

test "with few reports or none, the paces agree with a plain reading of the rules" (
  spells: Spells,
  reported: [RareReports; 2],
) {
  expect_plain_paces(
    weeks_without_sales(spells),
    reported.map(weeks => weeks.map(week => Int(week))),
  )
}

// These histories have silent shops, returns and wrong days, and no week in them is too old.
test "a short week never lowers a sold-out shop's pace" (
  all: List<Dealings>,
  rate: Share,
  stray: UpTo22,
  trickle: Few,
) {
  var shops = all.map(dealings => shop_from(dealings))
  warehouse_changes = Map.of_pairs([(7, Int(stray))])
  before = replay(History { shops, warehouse_changes, this_week: 8 }, rate)
  demand = max(before.shops.sum(shop => shop.weekly_sales), before.reorder_pace())
  if stray > 0 and (stray >= 20 or stray * one_copy >= demand) { return }

  // In the next week, each shop that reports is shipped a few more copies, and sells all it has.
  for edit shop in shops {
    if not shop.reported.has(7) { continue }
    sold = shop.balance.unaccounted() + trickle
    shop = shop_with(
      shop.activity.map((week, activity) => (week, activity))
        + [(8, Activity { shipped: trickle, sold })],
      shop.reported.keys() + [8],
    )
  }

  after = replay(History { shops, warehouse_changes, this_week: 9 }, rate)
  for at, shop in after.shops {
    if shop.holding.amount < one_copy { expect shop.weekly_sales >= before.shops[at].weekly_sales }
  }
}

type BriefSpells = List<Spell> where it.size <= 2

fn unreported_reorders(spells: [Spell]) -> Thousandths {
  replay(history_of(weeks_without_sales(spells), [[], []]), 0).reorder_pace()
}

test "with no reports, an empty warehouse doesn't lower the pace of reorders for 26 weeks" (
  spells: BriefSpells,
  trickle: [UpTo22; 2],
) {
  empty_week = Spell { weeks: 1, warehouse: 0, shipped: trickle, wanted: [0, 0] }
  var story = spells + [empty_week]
  while story.sum(spell => spell.weeks) < 26 {
    before = unreported_reorders(story)
    story.push(empty_week)
    expect unreported_reorders(story) >= before
  }
}

// ## The measured fade

// README.md's rule for which pairs count, done slowly.
fn PlainDemand.pairs(self) -> Pairs {
  var counted = List<(Int, Int)>()
  for shop in 0..2 {
    first = @weeks.find_where(week => week.shipped[shop] > 0) else continue
    for at in 1..@weeks.size {
      counts = [at - 1, at].all(week => {
        @weeks.size - week <= 13
          and @reported[shop].has(week)
          and week > first
          and not (@was_short[week] and @weeks[week].left[shop] < 1)
      })

      if counts {
        counted.push((@weeks[at - 1].sold[shop], @weeks[at].sold[shop]))
      }
    }
  }

  Pairs {
    count: counted.size,
    earlier: counted.sum(pair => pair.0),
    later: counted.sum(pair => pair.1),
  }
}

test "after every week, the pairs agree with a plain reading of the rules" (spells: Spells) {
  weeks = weeks_of(spells)
  reported = List.filled(2, List.filled_by(weeks.size, week => week))
  var plain = PlainDemand { reported }
  for week in weeks {
    plain.add(week)
    expect replay(history_of(plain.weeks, reported), 0).pairs == plain.pairs()
  }
}

type Recent = Int where 1 <= it <= 15

// The warehouse is never short in these, so it doesn't matter what's estimated of a missed week.
test "a pair counts only if its own shop reported both weeks" (
  spells: Spells,
  missed_weeks_ago: [List<Recent>; 2],
) {
  weeks = weeks_of(spells)
  all = List.filled_by(weeks.size, week => week)
  reported = missed_weeks_ago.map(
    missed => all.filter(week => not missed.any(ago => week == all.size - ago))
  )
  var plain = PlainDemand { reported }
  for week in weeks { plain.add(PlainWeek { ..week, opening: 20, closing: 20 }) }
  expect replay(history_of(plain.weeks, reported), 0).pairs == plain.pairs()
}

type Steady = Int where 1 <= it <= 300

test "a book that sells steadily until a shortage shows no fade" (
  wanted: Steady,
  supplied_weeks: Run,
  trickles: List<Hundreds>,
) {
  // It sells all that it gets, which is all that's wanted until the warehouse is empty.
  supplies = List.filled(supplied_weeks, Int(wanted)) + trickles.map(copies => min(copies, wanted))
  activity = List.filled_by(supplies.size, week => {
    (week, Activity { shipped: supplies[week], sold: supplies[week] })
  })

  shop = shop_with(activity, activity.map(((week, _)) => week))
  warehouse_changes = Map.of_pairs([(-1, 20), (supplied_weeks - 1, -20)])
  pairs = replay(History { shops: [shop], warehouse_changes, this_week: supplies.size }, 0).pairs
  expect pairs.measured() == 0 and pairs.earlier == pairs.later
}
