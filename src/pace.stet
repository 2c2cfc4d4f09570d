// How many copies a week are wanted, going by the latest weeks' sales or reorders.
import ./fractions { Thousandths }

// A pace is an average over this many weeks.
pub const recent_weeks = 4

// A week from before a shortage says nothing about demand once it's older than this.
pub const stale_weeks = 26

// One week's sales or reorders. If a shortage capped them, at least that many were wanted.
pub data Figure { amount: Thousandths, is_capped: Bool }

// The latest weeks that count, oldest first. Zeros come before them while there are too few.
pub type Pace { latest: [Thousandths; recent_weeks], weeks: Size }

// Sales are averaged over the weeks that a shop has had, and reorders always over all four.
pub const no_weeks = Pace { latest: [0; recent_weeks], weeks: 0 }
pub const quiet_weeks = Pace { ..no_weeks, weeks: recent_weeks }

pub fn Pace.weekly(self) -> Thousandths { @latest.sum() / max(@weeks, 1) }

// Returns whether the week counts.
pub fn Pace.add(edit self, figure: Figure) -> Bool {
  // A shortage never makes demand look lower.
  claim if figure.is_capped { @weekly() >= (old self).weekly() }

  with_it = Pace {
    latest: [@latest[1], @latest[2], @latest[3], figure.amount],
    weeks: min(@weeks + 1, recent_weeks),
  }

  counts = not figure.is_capped or with_it.weekly() > @weekly()
  if counts { self = with_it }
  counts
}
