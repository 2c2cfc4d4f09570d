import ./fade { Pairs }
import ./projection { five_weeks, half_at_twelve, shop_of }

// What the shop may be asked for, if there have been sales reports for its title.
fn surplus_of(shop: ShopEstimate, fade: Percent = 0) -> Int {
  found = Findings { shops: [shop], pairs: Pairs {}, lesson: Lesson { reported_stock: one_copy } }
  of_shops(found, half_at_twelve(), fade, weeks: 5).sum(offer => offer.copies)
}

test "a surplus leaves out the shop's own sales, and what's coming back anyway" {
  expect surplus_of(shop_of(130, 10_000)) == 30
  expect surplus_of(shop_of(30, 10_000)) == 0
}

test "a shop isn't asked until five weeks after a shipment, whatever its stock's age" {
  (weeks_since_shipment, copies) = each((4, 0), (5, 130))
  shop = ShopEstimate { ..shop_of(130, age: each(weeks_since_shipment, 20)), weeks_since_shipment }
  expect surplus_of(shop) == copies
}

test "a surplus leaves out the unfaded sales, and the returns that the fade adds" {
  shop = shop_of(256, 16_000)
  expect five_weeks([shop], fade: 50).map(week => week.returns) == [0, 0, 121, 0, 0]
  expect surplus_of(shop, fade: 50) == 256 - 5 * 16 - 121
}

test "a shop that meets an ask still has its expected returns and its unfaded sales" (
  copies: u16,
  sales: u16,
  age: u8,
  fade: Percent,
) {
  shop = shop_of(copies, Int(sales) * 100, age % 16)
  asked = surplus_of(shop, fade)
  returns = five_weeks([shop], fade: fade).sum(week => week.returns)

  // The projection rounds its returns to the nearest copy.
  if asked > 0 {
    expect (copies - asked - returns) * one_copy + 500 >= 5 * shop.weekly_sales
  }
}
