// Shops' weekly sales reports.
import keys
import sql
import tasks
import server/scenarios
import server/test_db
import ../main { server_keys, with_server }
import ./helpers/requests {
  add_publisher, add_shop, admin, isbn_of, move, post_title, report, report_path, sold_totals,
}
import ./helpers/setups { stocked_title, supply }

with scenarios
with Keys, keys.KeyChecks = server_keys()

test "a week's report replaces the last version, and can be withdrawn" {
  with_server(() => {
    shop = add_shop("Corner")
    (one, two) = (stocked_title([shop], 10), stocked_title([shop], 20))
    expect report(shop, 2, [(one, 1)]).status() == 204
    expect report(shop, 1, [(one, 4), (two, 7)]).status() == 204
    expect report(shop, 1, [(one, 4), (two, 7)]).status() == 204
    expect sold_totals() == ["5", "7"]

    expect report(shop, 1, [(one, 9)]).status() == 204
    expect sold_totals() == ["10", "0"]
    expect admin().get(report_path(shop, 1)).int_at("sales.0.copies") == 9
    expect move(one, "return", 1, shop.id).text_at("code") == "more_than_shipped"

    expect shop.client.delete(report_path(shop, 1)).status() == 204
    expect shop.client.get(report_path(shop, 1)).status() == 404
    expect sold_totals() == ["1", "0"]
  })
}

test "a report reads back in order of ISBN, without the lines that sold none" {
  with_server(() => {
    (alder, shop) = (add_publisher("Alder"), add_shop("Corner"))
    (lowest, middle, highest, unknown) = (1, 2, 3, 99)
    for number in [highest, middle, lowest] {
      supply(
        post_title(alder, isbn_of(number), "A Book", "crime").int_at("id"),
        shop,
        10,
        weeks_ago: 2,
      )
    }

    expect report(shop, 1, [(highest, 3), (middle, 0), (unknown, 0), (lowest, 2)]).status() == 204
    expect shop.client.get(report_path(shop, 1)).json_at("sales")
      == `[{"isbn":"9780000000019","copies":2},{"isbn":"9780000000033","copies":3}]`
  })
}

test "a report with a bad line or a bad week saves nothing" {
  with_server(() => {
    shop = add_shop("Corner")
    (one, two) = (stocked_title([shop], 10), stocked_title([shop], 20))
    expect report(shop, 1, [(one, 1), (two, 21)]).text_at("field") == isbn_of(two)
    expect report(shop, 1, [(one, 1), (99, 1)]).text_at("code") == "more_than_shipped"
    expect report(shop, 1, [(one, 1), (one, 1)]).status() == 400
    expect report(shop, 1, [(one, -1)]).status() == 400
    expect report(shop, 0, [(one, 1)]).status() == 400
    expect shop.client.put("/shops/{shop.id}/reports/2027-02-16", `{"sales":[]}`).status() == 400
    expect shop.client.get(report_path(shop, 1)).status() == 404
    expect sold_totals() == ["0", "0"]
  })
}

test "only a shop and staff reach its reports" {
  with_server(() => {
    (corner, station) = (add_shop("Corner"), add_shop("Station"))
    path = report_path(corner, 1)
    expect admin().put(path, `{"sales":[]}`).status() == 204
    expect corner.client.get(path).status() == 200
    expect station.client.get(path).status() == 404
    expect station.client.put(path, `{"sales":[]}`).status() == 404
    expect add_publisher("Alder").client.get(path).status() == 403
  })
}

test "reports and returns at the same time can't take the same copies" {
  with_server(() => {
    shop = add_shop("Corner")
    title = stocked_title([shop], 10)
    statuses = tasks.map_index(4, i => {
      reply = if i % 2 == 0 {
        report(shop, i + 1, [(title, 6)])
      } else {
        move(title, "return", 6, shop.id, weeks_ago: i)
      }

      reply.status()
    })

    expect statuses.count(status => status == 409) == 3
    expect test_db.rows("select returned + sold from balance") == [[some("6")]]
  })
}

test "versions of one report at the same time count once" {
  with_server(() => {
    shop = add_shop("Corner")
    title = stocked_title([shop], 10)
    expect tasks.map_index(3, i => report(shop, 1, [(title, i + 6)]).status()) == [204, 204, 204]
    expect sold_totals() == [shop.client.get(report_path(shop, 1)).text_at("sales.0.copies")]
  })
}
