// The damage rate of the returns that are expected.
import keys
import server/scenarios
import ../main { server_keys, with_server }
import ./helpers/checks {
  expect_asks, expect_learned_from, expect_refill, expect_reprint, expect_returns, expect_wait,
  usable_returns,
}
import ./helpers/requests { add_shop, move, void, wait_for_studies }
import ./helpers/setups {
  Trade, add_comparables, add_half_returned, add_mostly_returned, add_unsold, add_usual_comparables,
  empty_warehouse, sold_out, supply, trade_of, unsold,
}

with scenarios
with Keys, keys.KeyChecks = server_keys()

// ## Comparable titles' rate

test "returns that arrive damaged don't prevent a reprint" {
  with_server(() => {
    trade = empty_warehouse(overstock: 200)
    add_half_returned("crime", 3, age: 10, damaged: 40)
    wait_for_studies()
    reply = trade.projection()
    expect reply.text_at("advice") == "reprint" and usable_returns(reply) == 20
  })
}

test "comparable titles' one damaged return only makes an ask a little larger" {
  with_server(() => {
    trade = empty_warehouse(overstock: 200)
    others = add_comparables("crime", 3, 100, weeks_ago: 30)
    expect move(others.titles[0], "return", 1, others.shop.id, weeks_ago: 29, damaged: 1).status()
      == 201
    wait_for_studies()
    reply = trade.projection()
    expect_learned_from(reply, "category", titles: 3)

    // All titles' rate is 2%, and the category's sample is made up at that, to 3.96%.
    expect_asks(reply, [(trade.slow, 63)])
  })
}

// At the age of this book's slow stock, only poetry has been seen, and it all came back damaged.
fn trade_that_learns_from_damage() -> Trade {
  _ = add_mostly_returned("poetry", 3, damaged: 800)
  young = add_unsold("crime", 3, weeks_ago: 14)
  expect move(young.titles[0], "return", 50, young.shop.id, weeks_ago: 12).status() == 201
  trade_of(sold_out(10), unsold(200, weeks_ago: 15))
}

test "returns that were learned from another category come with its damage" {
  with_server(() => {
    trade = trade_that_learns_from_damage()
    wait_for_studies()
    reply = trade.projection()
    expect usable_returns(reply) == 3
    expect reply.int_at("weeks.2.damaged_returns") == 157
    expect_reprint(reply, demand: 60, copies: 187)
  })
}

test "a category that has seen those returns for itself keeps its own damage rate" {
  with_server(() => {
    trade = trade_that_learns_from_damage()
    _ = add_mostly_returned("crime", 1)
    wait_for_studies()
    expect_refill(trade.projection(), usable: 160)
  })
}

// ## The title's own returns

test "a title's own damage counts when it's worse than other titles'" {
  with_server(() => {
    trade = empty_warehouse(overstock: 250)
    _ = trade.send_back(50, damaged: 50)
    add_half_returned("crime", 3, age: 10)
    wait_for_studies()
    reply = trade.projection()
    expect reply.text_at("advice") == "reprint" and reply.int_at("weeks.2.damaged_returns") == 100
  })
}

test "a first return that's damaged doesn't write off those that are expected" {
  with_server(() => {
    trade = empty_warehouse(overstock: 201)
    add_usual_comparables()
    wait_for_studies()
    _ = trade.send_back(1, damaged: 1)
    reply = trade.projection()
    expect_wait(reply, "returns_will_refill")
    expect_returns(reply, week: 2, usable: 88, damaged: 12)
  })
}

test "a first return that's damaged only makes an ask a little larger" {
  with_server(() => {
    trade = empty_warehouse(overstock: 201)
    _ = trade.send_back(1, damaged: 1)
    expect_asks(trade.projection(), [(trade.slow, 62)])
  })
}

test "25 damaged copies count for half, and comparable titles for the rest" {
  with_server(() => {
    trade = empty_warehouse(overstock: 225)
    add_usual_comparables()
    wait_for_studies()
    _ = trade.send_back(25, damaged: 25)
    reply = trade.projection()
    expect usable_returns(reply) == 45
    expect_asks(reply, [(trade.slow, 34)])
  })
}

test "a sound return doesn't take the rate below comparable titles'" {
  with_server(() => {
    trade = empty_warehouse(overstock: 201)
    add_usual_comparables()
    wait_for_studies()
    _ = trade.send_back(1, damaged: 0)
    reply = trade.projection()
    expect reply.int_at("title.warehouse") == 1
    expect_refill(reply, usable: 90)
  })
}

test "damage counts at once, whatever its day, until it's voided" {
  weeks_ago = each(0, 1, 9)  // Today, last week, and before the shop's first shipment.
  with_server(() => {
    trade = empty_warehouse(overstock: 250)
    add_usual_comparables()
    wait_for_studies()
    returned = trade.send_back(50, damaged: 50, weeks_ago: weeks_ago)
    reply = trade.projection()
    expect usable_returns(reply) == 0
    expect_reprint(reply, demand: 60, copies: 190)

    expect void(trade.title, returned).status() == 204
    expect_refill(trade.projection(), usable: 112)
  })
}

type Few = Int where 0 <= it <= 40
type WeeksAgo = Int where 0 <= it <= 10

data Parcel { sound: Few, damaged: Few, weeks_ago: WeeksAgo, is_from_slow: Bool, is_voided: Bool }
  where @sound + @damaged > 0

type Parcels = List<Parcel> where it.size <= 5

// README.md's rule, in millionths, for a title with the usual comparables.
fn plain_damage_rate(parcels: [Parcel]) -> Int {
  kept = parcels.filter(parcel => not parcel.is_voided)
  (sound, damaged) = (kept.sum(parcel => parcel.sound), kept.sum(parcel => parcel.damaged))
  back = sound + damaged
  own = if back >= 50 {
    (damaged * 1_000_000).ceil_div(back)
  } else {
    (damaged * 1_000_000 + (50 - back) * 100_000).ceil_div(50)
  }

  max(own, 100_000)
}

test "each projection has the damage rate of the returns so far" (parcels: Parcels) {
  with_server(() => {
    // Millions are expected back, so that the projection shows the rate to a millionth.
    trade = empty_warehouse(overstock: 9_000_000)
    other = add_shop("Other")
    supply(trade.title, other, 300, weeks_ago: 3)
    add_usual_comparables()
    wait_for_studies()

    for at, parcel in parcels {
      shop = if parcel.is_from_slow { trade.slow.id } else { other.id }
      copies = parcel.sound + parcel.damaged
      id = move(trade.title, "return", copies, shop, parcel.weeks_ago, parcel.damaged, at)
        .int_at("id")
      if parcel.is_voided { _ = void(trade.title, id) }

      reply = trade.projection()
      usable = reply.int_at("weeks.2.usable_returns")
      expected_back = usable + reply.int_at("weeks.2.damaged_returns")
      rate = plain_damage_rate(parcels[..at + 1])
      expect expected_back > 1_000_000 and usable == expected_back * (1_000_000 - rate) / 1_000_000
    }
  })
}
