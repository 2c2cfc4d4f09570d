// What's known for certain about a title's copies, and how each movement or sale changes that.
import json { Json }
import sql { Row }

// No book comes near this, and it keeps the estimates' arithmetic in range.
pub const max_copies = 1_000_000_000
pub type Copies = Int where 0 <= it <= max_copies
pub type Quantity = Copies where it >= 1

// How many copies of a title are packed in one carton.
pub type CartonCopies = Int where 1 <= it <= 1000

// One shop's totals for one title. `returned` includes the damaged copies.
pub data Balance is Row { shipped: Copies, returned: Copies, sold: Copies }
  where @returned + @sold <= @shipped

pub const no_dealings = Balance { shipped: 0, returned: 0, sold: 0 }

// The most that the shop can still have.
pub fn Balance.unaccounted(self) -> Copies { @shipped - @returned - @sold }

pub type Refusal = warehouse_is_short | more_than_shipped | too_many_copies

fn checked_balance(shipped: Int, returned: Int, sold: Int) -> Balance {
  if returned + sold > shipped { fail Refusal.more_than_shipped }
  Balance {
    shipped: Copies.of(shipped) else fail Refusal.too_many_copies,
    returned: Copies.of(returned) else panic("only recorded returns are taken back"),
    sold: Copies.of(sold) else panic("only recorded sales are taken back"),
  }
}

// Replaces one week's sales, which are 0 if that week hadn't been reported.
pub fn Balance.with_sales(self, before: Copies, after: Copies) -> Balance {
  claim fails == (after - before > @shipped - @returned - @sold)
  claim if succeeds {
    result.sold == @sold - before + after
      and result.shipped == @shipped
      and result.returned == @returned
  }

  checked_balance(@shipped, @returned, @sold - before + after)
}

// A delivery comes from the printer, and damage is to copies that were in the warehouse.
pub type Kind = delivery | shipment | shop_return | damage
pub Kind is Json { shop_return as "return" }
pub Kind is Row { shop_return as "return" }

pub fn Kind.has_shop(self) -> Bool { self is :shipment | :shop_return }

// `damaged` says how many of a return's copies can't be sold again.
pub data Movement { kind: Kind, copies: Copies, damaged: Copies } where @damaged <= @copies

// A movement that was entered by mistake is voided, which undoes it.
pub table Direction | sign: Int {
  record            | 1
  void              | -1
}

// Returns the number of copies that can be shipped.
pub fn warehouse_after(warehouse: Copies, movement: Movement, direction: Direction) -> Copies {
  spec moved = match movement.kind {
    :delivery => movement.copies
    :shop_return => movement.copies - movement.damaged
    :shipment | :damage => -movement.copies
  }

  spec wanted = if direction is :record { warehouse + moved } else { warehouse - moved }
  claim if 0 <= wanted <= max_copies { succeeds and result == wanted } else { fails }

  // A damaged return never counts as supply.
  claim if succeeds and movement.kind is :shop_return and movement.damaged == movement.copies {
    result == warehouse
  }

  gain: Int = match movement.kind {
    :delivery => movement.copies
    :shipment => -movement.copies
    :shop_return => movement.copies - movement.damaged
    :damage => -movement.copies
  }

  after = warehouse + direction.sign * gain
  if after < 0 { fail Refusal.warehouse_is_short }
  Copies.of(after) else fail Refusal.too_many_copies
}

pub fn Balance.after(self, movement: Movement, direction: Direction) -> Balance {
  spec copies_moved = if direction is :record { movement.copies } else { -movement.copies }
  spec shipped = @shipped + if movement.kind is :shipment { copies_moved } else { 0 }
  spec returned = @returned + if movement.kind is :shop_return { copies_moved } else { 0 }
  claim succeeds == (returned + @sold <= shipped <= max_copies)
  claim if succeeds {
    result.shipped == shipped and result.returned == returned and result.sold == @sold
  }

  // Damaged copies have left the shop too.
  claim if succeeds and movement.kind is :shop_return and direction is :record {
    result.unaccounted() == @unaccounted() - movement.copies
  }

  copies = direction.sign * movement.copies
  match movement.kind {
    :shipment => checked_balance(@shipped + copies, @returned, @sold)
    :shop_return => checked_balance(@shipped, @returned + copies, @sold)
    :delivery | :damage => self
  }
}

// ## Totals are the sums of their entries
// In these, `kept` is the movements that haven't been voided.

spec fn copies_of(kept: [Movement], kind: Kind) -> Int {
  kept.sum(movement => if movement.kind == kind { movement.copies } else { 0 })
}

spec fn in_warehouse(kept: [Movement]) -> Int {
  copies_of(kept, :delivery)
    + copies_of(kept, :shop_return)
    - kept.sum(movement => if movement.kind is :shop_return { movement.damaged } else { 0 })
    - copies_of(kept, :shipment)
    - copies_of(kept, :damage)
}

spec fn Balance.adds_up(self, kept: [Movement], weekly_sales: [Copies]) -> Bool {
  @shipped == copies_of(kept, :shipment)
    and @returned == copies_of(kept, :shop_return)
    and @sold == weekly_sales.sum()
}

pub proof fn warehouse_follows_its_movements(warehouse: Copies, kept: [Movement], new: Movement) {
  require warehouse == in_warehouse(kept)

  claim if warehouse_after(warehouse, new, :record) returns after {
    after == in_warehouse(kept + [new])
  }

  claim every at, voided in kept {
    if warehouse_after(warehouse, voided, :void) returns after {
      after == in_warehouse(kept.without(at))
    }
  }
}

pub proof fn balance_follows_its_entries(
  balance: Balance,
  kept: [Movement],
  weekly_sales: [Copies],
  new: Movement,
  reported: Copies,
) {
  require balance.adds_up(kept, weekly_sales)

  claim if balance.after(new, :record) returns after { after.adds_up(kept + [new], weekly_sales) }
  claim every at, voided in kept {
    if balance.after(voided, :void) returns after { after.adds_up(kept.without(at), weekly_sales) }
  }

  claim every week, replaced in weekly_sales {
    if balance.with_sales(replaced, reported) returns after {
      after.adds_up(kept, weekly_sales.with_item_at(week, reported))
    }
  }
}
