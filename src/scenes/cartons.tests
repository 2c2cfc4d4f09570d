// Titles that are packed in cartons.
import keys
import tasks
import server/scenarios { Reply, anonymous }
import ../main { server_keys, with_server }
import ./helpers/checks { expect_asks, expect_carton, expect_reprint, expect_wait }
import ./helpers/requests {
  Party, add_publisher, add_shop, add_title, admin, holdings, isbn_of, let_pass, monday, move,
  named, order_reprint, post_title, projection_of, set_carton, try_fade, wait_for_studies,
  warehouse,
}
import ./helpers/setups {
  Trade, add_usual_comparables, both_selling, empty_warehouse, report_weeks, selling_title, steady,
  supply,
}

with scenarios
with Keys, keys.KeyChecks = server_keys()

// ## A title's carton

// `copies` is JSON, so that it can be malformed.
fn post_packed_title(publisher: Party, copies: Str) -> Reply {
  admin().post(
    "/titles",
    """
      \{"publisher_id":{publisher.id},"isbn":"{isbn_of(1)}","name":"A Book","category":"crime",
      "lead_weeks":2,"carton_copies":{copies}}
      """,
  )
}

test "a title's carton is 1 if it was never given" {
  with_server(() => {
    added = post_title(add_publisher("Alder"), isbn_of(1), "A Book", "crime")
    expect added.int_at("carton_copies") == 1
    expect_carton(1)
  })
}

test "a carton is shown wherever its title is, and outlasts a new name and a restart" {
  with_server(() => {
    expect post_packed_title(add_publisher("Alder"), "24").int_at("carton_copies") == 24
    expect_carton(24)
    expect admin().patch("/titles/1", named("Low Tide")).int_at("carton_copies") == 24
    expect_carton(24)
    let_pass(1m)
    expect_carton(24)
  })
}

test "a carton is a whole number from 1 to 1,000, and anything else changes nothing" {
  with_server(() => {
    (alder, refused) = (add_publisher("Alder"), ["0", "1001", "-1", "2.5", "null", `"24"`])
    for copies in refused { expect post_packed_title(alder, copies).status() == 400 }
    expect admin().get("/titles").int_at("items.size") == 0

    added = post_packed_title(alder, "1000")
    expect added.status() == 201
    for copies in refused {
      changes = "\{\"name\":\"Low Tide\",\"carton_copies\":{copies}}"
      expect admin().patch("/titles/1", changes).status() == 400
    }

    expect admin().get("/titles/1").body == added.body
  })
}

test "only staff and a title's publisher change its carton" {
  with_server(() => {
    (alder, birch, shop) = (add_publisher("Alder"), add_publisher("Birch"), add_shop("Corner"))
    title = add_title(alder)
    for (client, copies) in [(admin(), 12), (alder.client, 24)] {
      reply = set_carton(client, title, copies)
      expect reply.status() == 200 and reply.int_at("carton_copies") == copies
    }

    for (client, status) in [(birch.client, 404), (shop.client, 403), (anonymous(), 401)] {
      expect set_carton(client, title, 6).status() == status
    }

    expect_carton(24)
  })
}

test "a new carton, a new name and a delivery at the same time all count" {
  with_server(() => {
    title = add_title(add_publisher("Alder"))
    statuses = tasks.map_index(3, at => match at {
      0 => set_carton(admin(), title, 24).status()
      1 => admin().patch("/titles/{title}", named("Low Tide")).status()
      else => move(title, "delivery", 7).status()
    })

    expect statuses == [200, 200, 201] and warehouse(title) == 7
    expect admin().get("/titles/{title}").text_at("name") == "Low Tide"
    expect_carton(24)
  })
}

// ## Advice in cartons

// Changes the title's carton, and then projects it.
fn in_cartons_of(copies: Int, title: Int) -> Reply {
  expect set_carton(admin(), title, copies).status() == 200
  projection_of(title)
}

test "a reprint is of whole cartons, after any copies that are on order" {
  with_server(() => {
    title = selling_title(800, 800, steady(100, weeks: 8))
    for (carton, copies) in [(1, 1900), (20, 1900), (24, 1920), (1000, 2000)] {
      expect_reprint(in_cartons_of(carton, title), demand: 600, copies)
    }

    expect order_reprint(admin(), title, 110, monday(-1)).status() == 204
    expect_reprint(in_cartons_of(1, title), demand: 600, copies: 1790)
    expect_reprint(in_cartons_of(24, title), demand: 600, copies: 1800)
  })
}

test "loose copies count as stock, and can be delivered" {
  with_server(() => {
    title = selling_title(140, 80, steady(10, weeks: 8))
    expect_wait(in_cartons_of(24, title), "enough_stock")
    expect move(title, "delivery", 7).status() == 201 and warehouse(title) == 67
  })
}

test "a warehouse that's one copy short needs a reprint, in whole cartons" {
  with_server(() => {
    title = selling_title(139, 80, steady(10, weeks: 8))
    expect_reprint(in_cartons_of(1, title), demand: 60, copies: 131)
    expect_reprint(in_cartons_of(24, title), demand: 60, copies: 144)
  })
}

test "a shop is asked for whole cartons, in the list of projections and with a fade too" {
  with_server(() => {
    Trade { title, slow, .. } = empty_warehouse(overstock: 200)
    for (carton, copies) in [(1, 60), (20, 60), (24, 72)] {
      expect_asks(in_cartons_of(carton, title), [(slow, copies)])
    }

    expect admin().get("/projections").json_at("items.0") == projection_of(title).body
    expect try_fade(title, "10").int_at("demand_in_horizon") == 42
    expect_asks(try_fade(title, "10"), [(slow, 48)])
  })
}

test "a second shop is asked for the cartons that the first can't spare" {
  with_server(() => {
    (publisher, busy) = (add_publisher("Alder"), add_shop("Busy"))
    (title, south, north) = (add_title(publisher), add_shop("South"), add_shop("North"))
    for (shop, shipped, sales) in [(busy, 80, 10), (north, 48, 0), (south, 40, 0)] {
      supply(title, shop, shipped, weeks_ago: 8)
      report_weeks(shop, title, steady(sales, weeks: 8))
    }

    for (carton, copies) in [(1, 12), (12, 12), (24, 24)] {
      expect_asks(in_cartons_of(carton, title), [(north, 48), (south, copies)])
    }
  })
}

test "an ask in cartons closes the gap after damage" {
  with_server(() => {
    trade = empty_warehouse(overstock: 250)
    _ = trade.send_back(50, damaged: 10, weeks_ago: 0)
    for (carton, copies) in [(1, 25), (5, 25), (24, 48)] {
      expect_asks(in_cartons_of(carton, trade.title), [(trade.slow, copies)])
    }
  })
}

test "a reprint is advised if a shop would have to fill a carton with copies that it will sell" {
  with_server(() => {
    Trade { title, slow, .. } = both_selling(overstock: 210)
    expect holdings(title) == [0, 130]  // It will sell 60 of those within the horizon.
    expect_asks(in_cartons_of(1, title), [(slow, 60)])
    expect_reprint(in_cartons_of(24, title), demand: 60, copies: 264)
  })
}

test "a carton changes no holding, no weekly figure and no reason to wait" {
  with_server(() => {
    trade = empty_warehouse(overstock: 200)
    add_usual_comparables()
    wait_for_studies()
    (plain, held) = (trade.projection(), holdings(trade.title))
    packed = in_cartons_of(1000, trade.title)
    expect packed.text_at("reason") == "returns_will_refill" and holdings(trade.title) == held
    expect packed.body == plain.body.replace(`"carton_copies":1,`, `"carton_copies":1000,`)
  })
}
