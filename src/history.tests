// A shop whose totals are the sums of these weeks.
pub fn shop_with(weeks: [(Week, Activity)], reported: [Week] = []) -> ShopHistory {
  ShopHistory {
    id: 0,
    balance: Balance {
      shipped: weeks.sum(((_, week)) => week.shipped),
      returned: weeks.sum(((_, week)) => week.returned),
      sold: weeks.sum(((_, week)) => week.sold),
    },
    activity: Map.of_pairs(copy weeks),
    reported: Set.of(reported),
  }
}

test "totals that differ from a shop's entries are noticed" {
  shop = shop_with([(0, Activity { shipped: 10, sold: 3 }), (4, Activity { returned: 2 })])
  expect shop.adds_up()

  (shipped, returned, sold) = each((11, 2, 3), (10, 0, 3), (10, 2, 4))
  wrong = ShopHistory { ..shop, balance: Balance { shipped, returned, sold } }
  expect not wrong.adds_up()
}
