// What a title teaches others, and when it's studied.
import keys
import sql
import server/scenarios { day }
import server/test_db
import ../main { server_keys, with_server }
import ./helpers/checks { expect_refill }
import ./helpers/requests {
  add_publisher, add_shop, add_title, admin, holdings, let_pass, move, projection_of, report,
  wait_for_studies,
}
import ./helpers/setups { add_sales_rate, stocked_title, supply }

with scenarios
with Keys, keys.KeyChecks = server_keys()

test "a title is studied again each week, even if nothing changed" {
  with_server(() => {
    _ = stocked_title([add_shop("Corner")], 100)
    wait_for_studies()
    expect test_db.rows("select weeks from lesson") == [[some("4")]]
    let_pass(day * 7)
    expect test_db.rows("select weeks from lesson") == [[some("5")]]
  })
}

test "titles that had all of their estimated stock back teach that it all comes back" {
  with_server(() => {
    add_sales_rate(sold: 100)
    wait_for_studies()
    (cedar, shop) = (add_publisher("Cedar"), add_shop("Corner"))
    for _ in 0..3 {
      other = stocked_title([shop], 10_000, weeks_ago: 18, publisher: cedar)
      expect holdings(other) == [1501]
      expect move(other, "return", 1501, shop.id, weeks_ago: 1).status() == 201
    }

    (title, regular) =
      (stocked_title([shop], 10_000, weeks_ago: 17, publisher: cedar), add_shop("Regular"))
    for weeks_ago in 1..=5 { supply(title, regular, 200, weeks_ago) }
    wait_for_studies()
    expect projection_of(title).int_at("demand_in_horizon") == 1200
    expect_refill(projection_of(title), usable: 1449)
  })
}

type Few = Int where 0 <= it <= 40
type Sold = Int where 0 <= it <= 200
type Lately = Int where 1 <= it <= 6

// A shop that took its copies six weeks ago. It has returned a few, and may have reported one week.
data Stockist { sold: (Lately, Few)?, returned: (Lately, Few) }

fn Stockist.add(self, title: Int, name: Str) {
  shop = add_shop(name)
  supply(title, shop, 500, weeks_ago: 6)
  expect move(title, "return", @returned.1 + 1, shop.id, @returned.0).status() == 201
  if @sold is some((weeks_ago, copies)) {
    expect report(shop, weeks_ago, [(title, copies)]).status() == 204
  }
}

test "a title teaches by the stock that its holdings show, and only its own sales rate" (
  shops: [Stockist; 2],
  others_sold: Sold,
) {
  with_server(() => {
    title = add_title(add_publisher("Alder"))
    for at, shop in shops { shop.add(title, "Shop {at}") }
    wait_for_studies()
    taught_sales: Sql = "select reported_stock, reported_sales from lesson where title_id = 1"
    before = test_db.rows(taught_sales)

    // The rate has a week to reach the lesson, by when its last finished week is its seventh.
    add_sales_rate(others_sold)
    wait_for_studies()
    let_pass(day * 7)
    shown = admin().get("/titles/{title}/holdings").int_at("estimated_total")
    expect test_db.rows("select (held[7] + 500) / 1000 from lesson where title_id = 1")
      == [[some("{shown}")]]
    expect test_db.rows(taught_sales) == before
  })
}
