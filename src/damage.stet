// The share of a title's returns that will arrive damaged. Every such rate is decided here, first
// for its comparable titles and then for the title itself.
import ./fractions { Share, everything, ratio }

// The copies that have come back, and how many of those were damaged.
pub data Returns { copies: Int, damaged: Int } where 0 <= @damaged <= @copies

// The rate of a set of titles, given that of a wider set. If some of their chances of a return are
// borrowed from that set, the returns that are expected come with at least its damage.
pub fn of_comparables(back: Returns, wider_rate: Share, borrows_returns: Bool) -> Share {
  pooled = made_up_rate(back, wider_rate)
  if borrows_returns { max(pooled, wider_rate) } else { pooled }
}

// A fragile book shouldn't be judged by sturdier ones, so it has the worse of its own rate and
// theirs.
pub fn of_title(back: Returns, comparables_rate: Share) -> Share {
  max(made_up_rate(back, comparables_rate), comparables_rate)
}

// One spoiled copy doesn't show that they all will be. So a smaller sample than this is made up
// with copies that are damaged at `assumed_rate`.
const least_copies_back = 50

// It's rounded up, since too little damage would overstate the supply.
fn made_up_rate(back: Returns, assumed_rate: Share) -> Share {
  spec made_up = max(50 - back.copies, 0)
  claim result
    == (back.damaged * everything + made_up * assumed_rate).ceil_div(back.copies + made_up)

  filler = least_copies_back - back.copies
  if filler <= 0 {
    return everything - ratio(back.copies - back.damaged, back.copies)
  }

  (back.damaged * everything + filler * assumed_rate).ceil_div(least_copies_back)
}

test "a rate is over at least 50 copies, and is rounded up" {
  expect made_up_rate(Returns { copies: 0, damaged: 0 }, 100_000) == 100_000
  expect made_up_rate(Returns { copies: 1, damaged: 1 }, 100_000) == 118_000
  expect made_up_rate(Returns { copies: 49, damaged: 49 }, 1) == 980_001
  expect made_up_rate(Returns { copies: 50, damaged: 49 }, everything) == 980_000
  expect made_up_rate(Returns { copies: 3.pow(35), damaged: 3.pow(34) }, 0) == 333_334
}
