import ./holding { Holding }
import ./rates { Lesson }
import ./stock { Balance }

// A silent shop with no reorders. Its last shipment was long enough ago for it to be asked.
pub fn shop_of(copies: Int, weekly_sales: Thousandths = 0, age: Size = 10) -> ShopEstimate {
  holding = Holding(Balance { shipped: copies, returned: 0, sold: 0 }, 0)
  ShopEstimate {
    id: 1,
    holding,
    weekly_sales,
    age,
    weeks_since_shipment: 5,
    reports: false,
    weekly_reorders: 0,
  }
}

// Shops return half of their stock twelve weeks after it was last new.
pub fn half_at_twelve() -> Rates {
  var lesson = Lesson {}
  lesson.observe(12, 100 * one_copy, 50, 0)
  rates.learn([lesson])
}

pub fn five_weeks(
  shops: [ShopEstimate],
  reorders: Thousandths = 0,
  damage: Share = 0,
  fade: Percent = 0,
) -> List<Forecast> {
  reorderer = ShopEstimate { ..shop_of(0), weekly_reorders: reorders }
  project(shops + [reorderer], half_at_twelve(), fade, damage, 5)
}

test "a shop orders once its shelf is empty, and another's stock doesn't help it" {
  weeks = five_weeks([shop_of(25, 10_000), shop_of(500)])
  expect weeks.map(week => week.demand) == [0, 0, 5, 10, 10]
}

test "demand is at least the recent reorders" {
  expect five_weeks([shop_of(25, 10_000)], 7_000).map(week => week.demand) == [7, 7, 7, 10, 10]
}

test "reorders don't stand in for the orders of a shop that reports" {
  shop = ShopEstimate { ..shop_of(25, 10_000), reports: true }
  expect five_weeks([shop], 7_000).map(week => week.demand) == [7, 7, 12, 17, 17]
}

test "each shop returns what it hasn't sold, at its own age" {
  weeks = five_weeks([shop_of(130, 10_000), shop_of(40, age: 8), shop_of(900, age: 13)], 0, 100_000)
  expect weeks.map(week => week.returns) == [0, 0, 50, 0, 20]
  expect weeks.map(week => week.damaged) == [0, 0, 5, 0, 2]
}

test "a shop's sales shrink with its returns, so returning doesn't make it reorder" {
  weeks = five_weeks([shop_of(50, 10_000, age: 12)])
  expect weeks.map(week => week.returns) == [20, 0, 0, 0, 0]
  expect weeks.map(week => week.demand) == [0, 0, 0, 0, 0]
}

test "fractions of a copy add up, and doubtful copies count as damaged" {
  expect five_weeks([shop_of(0, 400)]).map(week => week.demand) == [0, 1, 0, 1, 0]
  expect with_damage([0, 0, 0], [1, 1, 1], 300_000).map(week => week.damaged) == [1, 0, 0]
}

test "no more comes back than shops hold" (
  shops: List<(u16, u16, u8)>,
  damage: Share,
  fade: Percent,
) {
  weeks =
    five_weeks(shops.map(((copies, sales, age)) => shop_of(copies, sales, age)), 0, damage, fade)
  expect weeks.sum(week => week.returns) <= shops.sum(shop => Int(shop.0))
}

// ## With a fade

test "a shop's pace and the pace of reorders fall from this week on" {
  expect five_weeks([shop_of(0, 64_000)], fade: 50).map(week => week.demand) == [32, 16, 8, 4, 2]
  expect five_weeks([], 64_000, fade: 50).map(week => week.demand) == [32, 16, 8, 4, 2]
}

test "a faded pace is rounded down each week, to a thousandth of a copy" {
  expect course(shop_of(0, 15), half_at_twelve(), 10, 5).orders == [13, 11, 9, 8, 7]
  expect faded_reorders(15, 10, 5) == [13, 11, 9, 8, 7]
}
