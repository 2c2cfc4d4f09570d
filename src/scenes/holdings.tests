// How many copies each shop is estimated to hold.
import keys
import server/scenarios
import ../main { server_keys, with_server }
import ./helpers/checks { expect_reprint }
import ./helpers/requests {
  add_publisher, add_shop, add_title, admin, holdings, move, projection_of, report, void,
  wait_for_studies,
}
import ./helpers/setups { stocked_title, supply }

with scenarios
with Keys, keys.KeyChecks = server_keys()

test "a silent shop's holding follows the reports, and their corrections" {
  with_server(() => {
    (corner, station) = (add_shop("Corner"), add_shop("Station"))
    title = stocked_title([corner, station], 100)
    expect holdings(title) == [100, 100]

    _ = report(corner, 4, [(title, 20)])
    _ = report(corner, 3, [(title, 40)])
    _ = report(corner, 2, [])
    _ = report(corner, 1, [])
    returned = move(title, "return", 10, station.id, damaged: 4).int_at("id")
    expect holdings(title) == [40, 30]

    reply = admin().get("/titles/{title}/holdings")
    expect reply.int_at("estimated_total") == 70
    expect reply.json_at("shops.1")
      == `{"shop_id":2,"name":"Station","shipped":100,"returned":10,"known_sales":0,"estimated_holding":30}`

    _ = void(title, returned)
    _ = report(corner, 3, [])
    expect holdings(title) == [80, 80]
  })
}

test "a shop whose only shipment was voided holds nothing" {
  with_server(() => {
    shop = add_shop("Corner")
    title = stocked_title([shop], 10)
    _ = report(shop, 1, [])
    expect void(title, 2).status() == 204
    expect holdings(title) == []
  })
}

test "a sale that's dated before its shipment doesn't sell out the silent shops" {
  weeks_ago = each(5, 56)  // The week before the shipment, and the wrong year.
  with_server(() => {
    (corner, station) = (add_shop("Corner"), add_shop("Station"))
    title = stocked_title([corner, station], 100)
    expect report(corner, weeks_ago, [(title, 20)]).status() == 204
    expect holdings(title) == [80, 100]
    expect projection_of(title).text_at("advice") == "wait"
  })
}

test "one small shop that sells out doesn't sell out a large silent one" {
  with_server(() => {
    (small, silent) = (add_shop("Small"), add_shop("Silent"))
    title = stocked_title([small], 20, weeks_ago: 1)
    supply(title, silent, 1000, weeks_ago: 1)
    expect report(small, 1, [(title, 20)]).status() == 204
    expect holdings(title) == [0, 900]
    expect_reprint(projection_of(title), demand: 120, copies: 1380)
  })
}

test "a title with no reports sells as other titles have, once they've been studied" {
  with_server(() => {
    (alder, corner, station) = (add_publisher("Alder"), add_shop("Corner"), add_shop("Station"))
    (older, newer) = (add_title(alder), add_title(alder))
    for title in [older, newer] { _ = move(title, "delivery", 100, weeks_ago: 20) }
    _ = move(older, "shipment", 100, corner.id, weeks_ago: 13)
    _ = report(corner, 13, [(older, 50)])
    _ = move(newer, "shipment", 100, station.id, weeks_ago: 2)
    expect holdings(newer) == [100]

    wait_for_studies()
    expect holdings(newer) == [25]

    _ = report(corner, 13, [(older, 10)])
    wait_for_studies()
    expect holdings(newer) == [81]
  })
}
