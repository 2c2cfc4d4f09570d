// What one party can learn of another. Each scene is played with a secret and without it, and then
// outsiders try every route in both.
import keys
import server/scenarios { Reply }
import server/two_worlds
import ../main { server_keys, with_server }
import ./helpers/requests {
  Party, add_publisher, add_shop, add_title, monday, move, order_reprint, report, report_path,
  set_fade, wait_for_studies,
}
import ./helpers/setups { Outlet, Trade, stocked_title, supply, trade_of }

with scenarios
with Keys, keys.KeyChecks = server_keys()

// Like `empty_warehouse`, in few requests, since outsiders try every id and word that a scene has.
fn brief_trade() -> Trade {
  trade_of(Outlet { shipped: 40, sales: [40] }, Outlet { shipped: 200, sales: [0] })
}

test "a publisher can't tell that another has a new book, even in the same shop" {
  set_time_limit(5m)
  two_worlds.run(with_server, worlds => {
    trade = brief_trade()
    _ = order_reprint(trade.publisher.client, trade.title, 20, monday(-2))
    birch = add_publisher("Birch")
    _ = worlds.secretly(owner: birch.client, outsiders: [trade.publisher.client], () => {
      title = add_title(birch, "Unannounced")
      _ = move(title, "delivery", 500, weeks_ago: 12)
      _ = move(title, "shipment", 400, trade.slow.id, weeks_ago: 12)
      expect move(title, "return", 90, trade.slow.id, weeks_ago: 2, damaged: 60).status() == 201
      expect report(trade.slow, 1, [(title, 70)]).status() == 204
      expect order_reprint(birch.client, title, 300, monday(-1)).status() == 204
      expect set_fade(birch.client, title, 30).status() == 204
      birch.client.get("/titles/{title}")
    })

    wait_for_studies()
    expect trade.projection().text_at("advice") == "ask_shops"
  })
}

// Each title is its copies that were shipped 30 weeks ago, returned ten weeks later, and damaged.
fn add_history(publisher: Party, shop: Party, titles: [(Int, Int, Int)]) -> Reply {
  for (shipped, returned, damaged) in titles {
    title = add_title(publisher, "A run of {shipped}")
    supply(title, shop, shipped, weeks_ago: 30)
    expect move(title, "return", returned, shop.id, 20, damaged).status() == 201
  }

  publisher.client.get("/titles")
}

test "a publisher can't tell apart other titles' records that pool to the same rates" {
  set_time_limit(5m)
  two_worlds.run(with_server, worlds => {
    trade = brief_trade()
    birch = add_publisher("Birch")

    // Either way, half come back, and a tenth of those are damaged.
    _ = worlds.secretly_either(
      owner: birch.client,
      outsiders: [trade.publisher.client],
      () => add_history(birch, trade.slow, [(100, 50, 5), (100, 50, 5), (100, 50, 5)]),
      () => add_history(birch, trade.busy, [(900, 20, 20), (600, 580, 0), (500, 400, 80)]),
    )

    wait_for_studies()
    expect trade.projection().int_at("weeks.2.usable_returns") == 90
  })
}

test "a shop can't tell what another stocks or sells" {
  set_time_limit(5m)
  two_worlds.run(with_server, worlds => {
    (corner, station) = (add_shop("Corner"), add_shop("Station"))
    title = stocked_title([corner, station], 10)
    _ = report(station, 1, [(title, 2)])
    _ = worlds.secretly(owner: corner.client, outsiders: [station.client], () => {
      other = stocked_title([corner], 30)
      for weeks_ago in [1, 2] { _ = report(corner, weeks_ago, [(title, 5), (other, 7)]) }
      corner.client.get(report_path(corner, 1))
    })

    expect report(station, 3, [(title, 8)]).status() == 204
    expect report(station, 4, [(2, 1)]).status() == 409
    worlds.also_get(
      [corner, station].flat_map(shop => [1, 2].map(weeks_ago => report_path(shop, weeks_ago)))
    )
  })
}
