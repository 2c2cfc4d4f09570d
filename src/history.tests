// A shop whose totals are the sums of these entries. Several may be for one week.
pub fn shop_with(entries: [(Week, Activity)], reported: [Week] = [], id: Int = 0) -> ShopHistory {
  var activity = Map<Week, Activity>()
  for (week, entry) in entries {
    edit total = activity.get_or_insert(week, Activity {})
    total.shipped += entry.shipped
    total.returned += entry.returned
    total.damaged += entry.damaged
    total.sold += entry.sold
  }

  balance = Balance {
    shipped: entries.sum(((_, entry)) => entry.shipped),
    returned: entries.sum(((_, entry)) => entry.returned),
    sold: entries.sum(((_, entry)) => entry.sold),
  }

  ShopHistory { id, balance, activity, reported: Set.of(reported) }
}

test "totals that differ from a shop's entries are noticed" {
  shop = shop_with([(0, Activity { shipped: 10, sold: 3 }), (4, Activity { returned: 2 })])
  expect shop.adds_up()

  (shipped, returned, sold) = each((11, 2, 3), (10, 0, 3), (10, 2, 4))
  wrong = ShopHistory { ..shop, balance: Balance { shipped, returned, sold } }
  expect not wrong.adds_up()
}
