// How many copies shops are expected to order.
import keys
import server/scenarios
import ../main { server_keys, with_server }
import ./helpers/checks { expect_asks, expect_fade, expect_no_demand, expect_reprint }
import ./helpers/requests {
  add_publisher, add_shop, add_title, deliver, monday, move, projection_of, report, report_path,
}
import ./helpers/setups {
  Outlet, Trade, reordered_title, report_weeks, selling_title, steady, stocked_title, supply,
  trade_of, unsold,
}

with scenarios
with Keys, keys.KeyChecks = server_keys()

// ## Reorders

test "a first order that follows an advance copy isn't weekly demand" {
  with_server(() => {
    title = add_title(add_publisher("Alder"))
    for number in 0..10 {
      shop = add_shop("Shop {number}")
      supply(title, shop, 1, weeks_ago: 6)
      supply(title, shop, 499, weeks_ago: 3)
      report_weeks(shop, title, [0, 0, 0, 5, 5, 5])
    }

    expect_no_demand(projection_of(title))
  })
}

test "replacing damaged copies isn't weekly demand" {
  with_server(() => {
    title = selling_title(2500, 1000, steady(5, weeks: 8))
    expect move(title, "return", 900, 1, weeks_ago: 2, damaged: 900).status() == 201
    expect move(title, "shipment", 900, 1, weeks_ago: 2).status() == 201
    expect_no_demand(projection_of(title))
  })
}

test "restocking after a reprint isn't weekly demand" {
  with_server(() => {
    shop = add_shop("Corner")
    title = stocked_title([shop], 800, weeks_ago: 12)
    expect move(title, "delivery", 1900, weeks_ago: 1).status() == 201
    expect move(title, "shipment", 1500, shop.id, weeks_ago: 1).status() == 201
    report_weeks(shop, title, steady(100, weeks: 8) + [0, 0, 0, 100])
    expect_no_demand(projection_of(title))
  })
}

test "a silent shop's reorders are on top of what a reporting shop's shelf can't cover" {
  with_server(() => {
    title = reordered_title(add_shop("Silent"), 500, weeks_ago: 5)
    busy = add_shop("Busy")
    supply(title, busy, 80, weeks_ago: 8)
    report_weeks(busy, title, steady(10, weeks: 8))
    expect_reprint(projection_of(title), demand: 660, copies: 2090)
  })
}

test "a shop reports if it has reported any of the last four finished weeks" {
  with_server(() => {
    shop = add_shop("Corner")
    title = stocked_title([shop], 1000, weeks_ago: 8)
    supply(title, shop, 400, weeks_ago: 2)
    expect report(shop, 4, []).status() == 204
    expect_no_demand(projection_of(title))

    expect shop.client.delete(report_path(shop, 4)).status() == 204
    expect report(shop, 5, []).status() == 204
    expect_reprint(projection_of(title), demand: 600, copies: 1900)
  })
}

// ## Shortages

// A shop that sold 10 a week, and has had none for four weeks.
fn long_sold_out() -> Outlet {
  Outlet { shipped: 80, weeks_ago: 12, sales: steady(10, weeks: 8) + steady(0, weeks: 4) }
}

// The warehouse's only copy came back from the slow shop five weeks ago.
fn one_stray_copy() -> Trade {
  trade = trade_of(long_sold_out(), unsold(1, weeks_ago: 12))
  _ = trade.send_back(1, damaged: 0, weeks_ago: 5)
  trade
}

test "a stray copy in the warehouse doesn't hide a shortage" {
  with_server(() => expect_reprint(one_stray_copy().projection(), demand: 60, copies: 189))
}

test "a stray copy that a sold-out shop gets and sells doesn't slow its pace" {
  with_server(() => {
    trade = one_stray_copy()
    expect move(trade.title, "shipment", 1, trade.busy.id, weeks_ago: 2).status() == 201
    expect report(trade.busy, 2, [(trade.title, 1)]).status() == 204
    expect_reprint(trade.projection(), demand: 60, copies: 190)
  })
}

// All shops' paces come to just over 10 a week, and the third shop's reorders of 10 aren't added.
test "a short week's demand is the greater of all shops' paces and the pace of reorders" {
  (in_warehouse, fade, demand, asked) = each((10, 0, 120, 110), (11, 10, 42, 31))
  with_server(() => {
    trade = trade_of(long_sold_out(), unsold(10_000, weeks_ago: 12))
    third = add_shop("Third")
    for weeks_ago in 1..=12 { supply(trade.title, third, 10, weeks_ago) }
    expect deliver(trade.title, in_warehouse, monday(12)).status() == 201

    reply = trade.projection()
    expect_fade(reply, fade, "sales", measured: fade)
    expect reply.int_at("demand_in_horizon") == demand
    expect_asks(reply, [(trade.slow, asked)])
  })
}

test "with no sales reports, reorders are remembered through a shortage" {
  (delivered, copies) = each((500, 1900), (519, 1881))
  with_server(() => {
    title = reordered_title(add_shop("Silent"), delivered, weeks_ago: 9)
    expect_reprint(projection_of(title), demand: 600, copies: copies)
  })
}

test "reorders aren't remembered if the warehouse has 20 copies, or after 26 weeks" {
  (delivered, weeks_ago) = each((520, 9), (500, 31))
  with_server(() => {
    expect_no_demand(projection_of(reordered_title(add_shop("Silent"), delivered, weeks_ago)))
  })
}

test "reorders aren't remembered if a shop reported in the last 26 weeks, even before the title" {
  with_server(() => {
    shop = add_shop("Corner")
    title = reordered_title(shop, 500, weeks_ago: 9)
    expect report(add_shop("Elsewhere"), 1, []).status() == 204
    expect report(shop, 27, []).status() == 204
    expect_reprint(projection_of(title), demand: 600, copies: 1900)

    expect report(shop, 26, []).status() == 204
    expect_no_demand(projection_of(title))
  })
}
