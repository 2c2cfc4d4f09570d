fn moved(kind: Kind, copies: Copies, damaged: Copies = 0) -> Movement {
  Movement { kind, copies, damaged }
}

test "only the undamaged part of a return goes back into the warehouse" {
  expect warehouse_after(5, moved(:shop_return, 10, 3), :record) == 12
  expect warehouse_after(12, moved(:shop_return, 10, 3), :void) == 5
}

test "the warehouse can be emptied, and no more" {
  kind = each(Kind.shipment, Kind.damage)
  expect warehouse_after(5, moved(kind, 5), :record) == 0
  expect warehouse_after(5, moved(kind, 6), :record) fails :warehouse_is_short
  expect warehouse_after(5, moved(:delivery, 6), :void) fails :warehouse_is_short
  expect warehouse_after(max_copies, moved(:delivery, 1), :record) fails :too_many_copies
}

test "a shop can't return or sell more than it was shipped" {
  balance = Balance { shipped: 10, returned: 2, sold: 5 }
  expect balance.after(moved(:shop_return, 3), :record).unaccounted() == 0
  expect balance.after(moved(:shop_return, 4), :record) fails :more_than_shipped
  expect balance.after(moved(:shipment, 4), :void) fails :more_than_shipped
  expect balance.with_sales(5, 8).sold == 8
  expect balance.with_sales(0, 4) fails :more_than_shipped
}

test "voiding a movement undoes it" (warehouse: Copies, balance: Balance, movement: Movement) {
  filled = warehouse_after(warehouse, movement, :record) catch _ { return }
  expect warehouse_after(filled, movement, :void) == warehouse

  changed = balance.after(movement, :record) catch _ { return }
  expect changed.after(movement, :void) == balance
}
