// What scenes expect of the replies.
import json
import server/scenarios { Reply }
import ./requests { Party, admin, projection_of }

pub fn expect_wait(reply: Reply, reason: Str) {
  expect reply.text_at("advice") == "wait" and reply.text_at("reason") == reason
}

pub fn expect_no_demand(reply: Reply) {
  expect reply.int_at("demand_in_horizon") == 0
  expect_wait(reply, "enough_stock")
}

pub fn expect_refill(reply: Reply, usable: Int) {
  expect usable_returns(reply) == usable
  expect_wait(reply, "returns_will_refill")
}

// Each ask is a shop and its copies.
pub fn expect_asks(reply: Reply, asks: [(Party, Int)]) {
  expect reply.text_at("advice") == "ask_shops" and reply.int_at("ask.size") == asks.size
  for at, (shop, copies) in asks {
    expect reply.json_at("ask.{at}")
      == json.object().put("shop_id", shop.id).put("name", shop.name).put("copies", copies).finish()
  }
}

pub fn expect_reprint(reply: Reply, demand: Int, copies: Int) {
  expect reply.int_at("demand_in_horizon") == demand
  expect reply.text_at("advice") == "reprint" and reply.int_at("reprint_copies") == copies
}

pub fn expect_fade(reply: Reply, percent: Int, source: Str, measured: Int) {
  expect reply.int_at("fade_percent") == percent and reply.text_at("fade_from") == source
  expect reply.int_at("measured_fade_percent") == measured
}

pub fn expect_learned_from(reply: Reply, source: Str, titles: Int) {
  expect reply.text_at("learned_from") == source and reply.int_at("comparable_titles") == titles
}

// The returns of one projected week, where 0 is this week.
pub fn expect_returns(reply: Reply, week: Int, usable: Int, damaged: Int) {
  expect reply.int_at("weeks.{week}.usable_returns") == usable
  expect reply.int_at("weeks.{week}.damaged_returns") == damaged
}

// Within the horizon.
pub fn usable_returns(reply: Reply) -> Int { reply.int_at("usable_returns_in_horizon") }

// Checks each place where the first title is shown.
pub fn expect_carton(copies: Int) {
  expect admin().get("/titles").int_at("items.0.carton_copies") == copies
  expect admin().get("/titles/1").int_at("carton_copies") == copies
  expect projection_of(1).int_at("title.carton_copies") == copies
  expect admin().get("/projections").int_at("items.0.title.carton_copies") == copies
}
