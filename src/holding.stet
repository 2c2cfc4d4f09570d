// How many copies of a title one shop probably has. Every estimate is made here, so however wrong a
// guess at the shop's sales is, the estimate agrees with its records.
import ./fractions { Thousandths, one_copy }
import ./stock { Balance }

pub type Holding { pub readonly balance: Balance, pub readonly amount: Thousandths }
  claim 0 <= @amount <= (@balance.shipped - @balance.returned - @balance.sold) * one_copy

pub fn Holding.new(balance: Balance, unreported_sales: Thousandths) -> Holding {
  claim result.balance == balance
  claim result.amount
    == max((balance.shipped - balance.returned - balance.sold) * one_copy - unreported_sales, 0)

  most = balance.unaccounted() * one_copy
  Holding { balance, amount: most - min(unreported_sales, most) }
}

// The estimate as it's shown.
pub fn Holding.copies(self) -> Int {
  claim 0 <= result <= @balance.shipped - @balance.returned - @balance.sold
  claim result == fractions.nearest_copy(@amount)

  fractions.to_copies(@amount)
}
