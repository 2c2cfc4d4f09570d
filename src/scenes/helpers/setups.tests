// The records that scenes start from.
import server/scenarios { Reply }
import ./requests {
  Party, add_publisher, add_shop, add_title, admin, deliver, monday, move, report,
}

// ## A title in shops

// The copies are delivered on the day that they're shipped, so they leave the warehouse as it was.
pub fn supply(title: Int, shop: Party, copies: Int, weeks_ago: Int) {
  expect move(title, "delivery", copies, weeks_ago: weeks_ago, serial: shop.id).status() == 201
  expect move(title, "shipment", copies, shop.id, weeks_ago).status() == 201
}

// The shop reports these weeks, of which the last is last week. It sends no report for a none.
pub fn report_weeks(shop: Party, title: Int, sales: [Int?]) {
  for at, sold in sales {
    if sold is some(copies) {
      expect report(shop, sales.size - at, [(title, copies)]).status() == 204
    }
  }
}

// The same sales in each of these weeks.
pub fn steady(copies: Int, weeks: Size) -> List<Int?> { List.filled(weeks, some(copies)) }

// A title of which each shop was supplied these copies. By default it has a publisher of its own.
pub fn stocked_title(
  shops: [Party],
  copies: Int,
  weeks_ago: Int = 4,
  category: Str = "crime",
  publisher: Party? = none,
) -> Int {
  title = add_title(publisher else another_publisher(), category: category)
  for shop in shops { supply(title, shop, copies, weeks_ago) }
  title
}

fn another_publisher() -> Party {
  add_publisher("Publisher {admin().get("/publishers").int_at("items.size") + 1}")
}

// A title that one shop has reported on since the week of its shipment. The warehouse has the rest
// of the copies that were `delivered`.
pub fn selling_title(delivered: Int, shipped: Int, sales: [Int?]) -> Int {
  shop = add_shop("Corner")
  title = stocked_title([shop], shipped, weeks_ago: sales.size)
  if delivered > shipped {
    expect deliver(title, delivered - shipped, monday(sales.size)).status() == 201
  }

  report_weeks(shop, title, sales)
  title
}

// The shop is shipped 100 copies in the week of the delivery, and in each of the next four.
pub fn reordered_title(shop: Party, delivered: Int, weeks_ago: Int) -> Int {
  title = add_title(add_publisher("Alder"))
  _ = move(title, "delivery", delivered, weeks_ago: weeks_ago)
  for later in 0..5 {
    expect move(title, "shipment", 100, shop.id, weeks_ago - later).status() == 201
  }

  title
}

// ## A title in a busy shop and a slow one

pub data Trade { publisher: Party, busy: Party, slow: Party, title: Int }

// A shop's only shipment, and the sales that it has reported, up to last week's.
pub data Outlet { shipped: Int, weeks_ago: Int = 8, sales: List<Int?> }

// The two shops took the whole printing, so the warehouse is empty.
pub fn trade_of(busy: Outlet, slow: Outlet) -> Trade {
  publisher = add_publisher("Alder")
  title = add_title(publisher)
  Trade { publisher, busy: busy.add("Busy", title), slow: slow.add("Slow", title), title }
}

fn Outlet.add(self, name: Str, title: Int) -> Party {
  shop = add_shop(name)
  supply(title, shop, @shipped, @weeks_ago)
  report_weeks(shop, title, @sales)
  shop
}

// A shop that has just sold its last copy, after eight weeks at this pace.
pub fn sold_out(weekly_sales: Int) -> Outlet {
  Outlet { shipped: 8 * weekly_sales, sales: steady(weekly_sales, weeks: 8) }
}

// A shop that has reported every week since its shipment, and has sold none.
pub fn unsold(shipped: Int, weeks_ago: Size = 8) -> Outlet {
  Outlet { shipped, weeks_ago, sales: steady(0, weeks: weeks_ago) }
}

// The usual trade, in which the busy shop wants 60 copies within the horizon.
pub fn empty_warehouse(overstock: Int) -> Trade { trade_of(sold_out(10), unsold(overstock)) }

// Like `empty_warehouse`, but the slow shop has sold 10 a week too.
pub fn both_selling(overstock: Int) -> Trade {
  trade_of(sold_out(10), Outlet { shipped: overstock, sales: steady(10, weeks: 8) })
}

// The projection, as the publisher sees it.
pub fn Trade.projection(self) -> Reply { @publisher.client.get("/titles/{@title}/projection") }

// The slow shop sends copies back. Returns the movement's id.
pub fn Trade.send_back(self, copies: Int, damaged: Int, weeks_ago: Int = 1) -> Int {
  move(@title, "return", copies, @slow.id, weeks_ago, damaged).int_at("id")
}

// ## Comparable titles
// These are other publishers'. They count once a test has called `wait_for_studies`.

// Titles of one category, and the one shop that took them.
pub data OtherTitles { shop: Party, titles: List<Int> }

pub fn add_comparables(category: Str, count: Int, copies: Int, weeks_ago: Int) -> OtherTitles {
  publisher = another_publisher()
  shop = add_shop("Shop for publisher {publisher.id}")
  titles = List.filled_by(count, _ => stocked_title([shop], copies, weeks_ago, category, publisher))
  OtherTitles { shop, titles }
}

// The shop sends back this many of each title.
pub fn OtherTitles.send_back(self, copies: Int, weeks_ago: Int, damaged: Int = 0) {
  for title in @titles {
    expect move(title, "return", copies, @shop.id, weeks_ago, damaged).status() == 201
  }
}

// Of 100 copies of each, 50 came back at this age. The shop has never reported.
pub fn add_half_returned(category: Str, count: Int, age: Int, damaged: Int = 0) {
  add_comparables(category, count, 100, weeks_ago: 30).send_back(50, 30 - age, damaged)
}

// Half of a shop's stock comes back after ten weeks, and a tenth of that is damaged.
pub fn add_usual_comparables() { add_half_returned("crime", 3, age: 10, damaged: 5) }

// The shop took 1,000 of each, and has reported every week that it sold none.
pub fn add_unsold(category: Str, count: Int, weeks_ago: Size) -> OtherTitles {
  added = add_comparables(category, count, 1000, weeks_ago)
  report_weeks(added.shop, added.titles[0], steady(0, weeks: weeks_ago))
  added
}

// Of 1,000 unsold copies of each, 800 came back after 17 weeks.
pub fn add_mostly_returned(category: Str, count: Int, damaged: Int = 0) -> OtherTitles {
  added = add_unsold(category, count, weeks_ago: 30)
  added.send_back(800, weeks_ago: 13, damaged: damaged)
  added
}

// A title whose only report is of its first week's sales, out of 1,000.
pub fn add_sales_rate(sold: Int) {
  added = add_comparables("crime", 1, 1000, weeks_ago: 13)
  expect report(added.shop, 13, [(added.titles[0], sold)]).status() == 204
}
