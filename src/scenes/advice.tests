// The projection and its advice.
import keys
import server/scenarios
import ../main { server_keys, with_server }
import ./helpers/checks { expect_asks, expect_learned_from, expect_reprint, expect_wait }
import ./helpers/requests {
  add_publisher, add_shop, add_title, admin, move, projection_of, wait_for_studies,
}
import ./helpers/setups { add_sales_rate, add_usual_comparables, empty_warehouse, supply }

with scenarios
with Keys, keys.KeyChecks = server_keys()

test "a reprint is advised when shops have too little to send back" {
  with_server(() => {
    reply = empty_warehouse(overstock: 59).projection()
    expect_reprint(reply, demand: 60, copies: 190)
    expect_learned_from(reply, "nothing", titles: 0)
    expect reply.int_at("horizon_weeks") == 6 and reply.int_at("estimated_in_shops") == 59
    expect reply.int_at("weeks.size") == 19 and reply.int_at("weeks.18.closing_stock") == -190
  })
}

test "a shop with a surplus is asked for it, until returns are expected anyway" {
  with_server(() => {
    trade = empty_warehouse(overstock: 200)
    expect_asks(trade.projection(), [(trade.slow, 60)])

    add_usual_comparables()
    wait_for_studies()
    reply = trade.projection()
    expect_wait(reply, "returns_will_refill")
    expect reply.text_at("first_short_week") == "2027-03-01"
    expect reply.json_at("weeks.2")
      == `{"week":"2027-03-15","demand":10,"usable_returns":90,"damaged_returns":10,"reprint_due":0,"closing_stock":60}`
  })
}

test "a lead time is from 1 to 52 weeks, and sets the horizon" {
  with_server(() => {
    title = add_title(add_publisher("Alder"))
    for (weeks, status) in [(0, 400), (53, 400), (52, 200)] {
      expect admin().patch("/titles/{title}", "\{\"lead_weeks\":{weeks}}").status() == status
    }

    reply = projection_of(title)
    expect reply.int_at("horizon_weeks") == 56 and reply.int_at("weeks.size") == 69
  })
}

test "a publisher pages through its own projections" {
  with_server(() => {
    (alder, birch) = (add_publisher("Alder"), add_publisher("Birch"))
    (first, other, second) = (add_title(alder), add_title(birch), add_title(alder))
    page = alder.client.get("/projections?limit=1")
    expect page.int_at("items.0.title.id") == first
    expect page.text_at("items.0.reason") == "enough_stock"

    rest = alder.client.get("/projections?after={page.text_at("next")}")
    expect rest.int_at("items.size") == 1 and rest.int_at("items.0.title.id") == second
    expect alder.client.get("/titles/{other}/projection").status() == 404
    expect add_shop("Corner").client.get("/projections").status() == 403
  })
}

// ## Which shops may be asked

test "no shop is asked for a surplus if nothing is known of any sales" {
  with_server(() => {
    (corner, station) = (add_shop("Corner"), add_shop("Station"))
    title = add_title(add_publisher("Alder"))
    _ = move(title, "delivery", 1040, weeks_ago: 9)
    for shop in [corner, station] { _ = move(title, "shipment", 500, shop.id, weeks_ago: 9) }
    _ = move(title, "shipment", 40, corner.id, weeks_ago: 1)
    reply = projection_of(title)
    expect reply.text_at("advice") == "reprint" and reply.int_at("demand_in_horizon") == 60
  })
}

test "a shop isn't asked until five weeks after a shipment of any size" {
  (weeks_ago, advice) = each((0, "reprint"), (4, "reprint"), (5, "ask_shops"))
  with_server(() => {
    trade = empty_warehouse(overstock: 200)
    supply(trade.title, trade.slow, 1, weeks_ago)
    expect trade.projection().text_at("advice") == advice
  })
}

test "a shop isn't asked for copies to fill its own orders, but another shop is" {
  with_server(() => {
    add_sales_rate(sold: 20)
    wait_for_studies()
    (title, regular) = (add_title(add_publisher("Alder")), add_shop("Regular"))
    for weeks_ago in 5..25 { supply(title, regular, 100, weeks_ago) }
    expect_reprint(projection_of(title), demand: 600, copies: 1900)

    overstocked = add_shop("Overstocked")
    supply(title, overstocked, 2000, weeks_ago: 24)
    expect_asks(projection_of(title), [(overstocked, 600)])
  })
}
