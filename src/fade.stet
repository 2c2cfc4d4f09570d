// How fast a book's sales are falling, as a whole percent a week.
import json { Json }
import ./fractions { Thousandths, one_copy }
import ./pace { Figure }

pub type Percent = Int where 0 <= it <= 50

// A pace after one more week of the fade.
pub fn slowed(pace: Thousandths, fade: Percent) -> Thousandths { pace * (100 - fade) / 100 }

// ## Measuring it

// The fade is measured over this many of the latest finished weeks.
const measured_weeks = 13

// A handful of sales shouldn't show a steep fade, so they're set against at least this many.
const least_sample = 100

// Only the publisher's own figure can be steeper than this.
const most_measured = 20

// A pair is two consecutive weeks at one shop. These are the pairs that count, and the copies that
// were sold in their earlier weeks and in their later ones.
pub data Pairs { count: Int = 0, earlier: Int = 0, later: Int = 0 }
  where @count >= 0 and @earlier >= 0 and @later >= 0

// A shop's sales in a week are an estimate unless it reported them.
pub data ShopWeek { sales: Figure, is_reported: Bool }

// What a shop could sell in a shortage says nothing about what its customers wanted.
fn ShopWeek.counts(self) -> Bool { @is_reported and not @sales.is_capped }

// Adds one shop's pairs. `weeks` ends with the last finished week, and has every week since the
// shop's first shipment, or else more than are measured. So its first never counts.
pub fn Pairs.add_shop(edit self, weeks: [ShopWeek]) {
  for at in max(weeks.size - measured_weeks, 1) + 1..weeks.size {
    if not (weeks[at - 1].counts() and weeks[at].counts()) { continue }
    self = Pairs {
      count: @count + 1,
      earlier: @earlier + weeks[at - 1].sales.amount / one_copy,
      later: @later + weeks[at].sales.amount / one_copy,
    }
  }
}

pub fn Pairs.measured(self) -> Percent {
  (100 * (@earlier - @later) / max(@earlier, least_sample)).clamp(0, most_measured)
}

test "the measured fade is over at least 100 copies, rounded down, and from 0 to 20" {
  (earlier, later, percent) =
    each((0, 0, 0), (30, 24, 6), (100, 101, 0), (1000, 991, 0), (1000, 801, 19), (350, 250, 20))
  expect Pairs { count: 1, earlier, later }.measured() == percent
}

// ## Which is used

pub type Source = query | setting | sales | nothing
pub Source is Json

// The publisher's own figures, which overrule the measured fade.
pub data Overrides { query: Percent? = none, setting: Percent? = none }

pub data Fade { percent: Percent, source: Source, measured: Percent }

pub fn choose(own: Overrides, pairs: Pairs) -> Fade {
  measured = pairs.measured()
  if own.query is some(percent) { return Fade { percent, source: :query, measured } }
  if own.setting is some(percent) { return Fade { percent, source: :setting, measured } }
  Fade { percent: measured, source: if pairs.count > 0 { :sales } else { :nothing }, measured }
}
