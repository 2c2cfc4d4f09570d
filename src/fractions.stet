// Estimates are kept in thousandths of a copy. A thousand shops that each sell a tenth of a copy a
// week add up to real demand, which whole copies would round away.

pub const one_copy = 1000
pub type Thousandths = Int where it >= 0

pub spec fn nearest_copy(amount: Int) -> Int { (amount + 500) / 1000 }

pub fn to_copies(amount: Thousandths) -> Int {
  claim result == nearest_copy(amount)

  amount / one_copy + if amount % one_copy >= one_copy / 2 { 1 } else { 0 }
}

pub const everything = 1_000_000
pub type Share = Int where 0 <= it <= everything

pub fn ratio(part: Int, whole: Int) -> Share {
  require 0 <= part <= whole, whole > 0

  everything.mul_div(part, whole, :floor) else panic("a part is at most its whole")
}

// A ratio whose whole, if it's under `least`, is made up to that at the `assumed` share.
pub fn made_up_ratio(part: Int, whole: Int, least: Int, assumed: Share) -> Share {
  require 0 <= part <= whole, least > 0
  claim result == (part * everything + max(least - whole, 0) * assumed) / max(whole, least)

  if whole >= least { return ratio(part, whole) }
  (part * everything + (least - whole) * assumed) / least
}

pub fn portion(amount: Int, share: Share) -> Int {
  require amount >= 0
  claim 0 <= result <= amount
  claim result * everything <= amount * share < (result + 1) * everything

  amount.mul_div(share, everything, :floor) else panic("a share is at most everything")
}

expect [0, 499, 500, 1499].map(amount => to_copies(amount)) == [0, 0, 1, 1]
expect portion(200, ratio(1, 4)) == 50
