// The share of a title's returns that will arrive damaged. It's always rounded up, since too little
// damage would overstate the supply.
import ./fractions { Share, everything, ratio }

// The copies that have come back, and how many of those were damaged.
pub data Returns { copies: Int, damaged: Int } where 0 <= @damaged <= @copies

pub fn rate(back: Returns) -> Share {
  if back.copies == 0 { return 0 }
  everything - ratio(back.copies - back.damaged, back.copies)
}
