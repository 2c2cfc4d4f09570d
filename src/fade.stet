// How fast a book's sales are falling, as a whole percent a week.
import json { Json }
import ./fractions { Thousandths, one_copy }
import ./pace { Figure }

pub type Percent = Int where 0 <= it <= 50

// A pace after one more week of the fade.
pub fn slowed(pace: Thousandths, fade: Percent) -> Thousandths { pace * (100 - fade) / 100 }

// ## Measuring it

// The fade is measured over this many of the latest finished weeks.
const measured_weeks = 13

// A handful of sales shouldn't show a steep fade, so they're set against at least this many.
const least_copies_sold = 100

// Only the publisher's own figure can be steeper than this.
const most_measured = 20

// A pair is two consecutive weeks at one shop. These are the pairs that count, and the copies that
// were sold in their earlier weeks and in their later ones.
pub data Pairs { count: Int = 0, earlier: Int = 0, later: Int = 0 }
  where @count >= 0 and @earlier >= 0 and @later >= 0

pub fn Pairs.add(edit self, more: Pairs) {
  self = Pairs {
    count: @count + more.count,
    earlier: @earlier + more.earlier,
    later: @later + more.later,
  }
}

// A shop's sales in a week are an estimate unless it reported them.
pub data ShopWeek { sales: Figure, is_reported: Bool }

fn ShopWeek.sold(self) -> Int { @sales.amount / one_copy }

// What a shop could sell in a shortage says nothing about what its customers wanted.
fn ShopWeek.counts(self) -> Bool { @is_reported and not @sales.is_capped }

// Whether the week at `at` and the one before it are a pair that counts, in README.md's words.
spec fn ends_pair(weeks: [ShopWeek], at: Int) -> Bool {
  1 <= at < weeks.size
    and weeks.size - (at - 1) <= 13
    and weeks[at - 1].is_reported
    and weeks[at].is_reported
    and at - 1 > 0
    and not weeks[at - 1].sales.is_capped
    and not weeks[at].sales.is_capped
}

type Back = Int where 0 <= it <= 1

// The copies that were sold `back` weeks before the ends of the pairs in the first `end` weeks.
spec fn sold_in_pairs(weeks: [ShopWeek], end: Int, back: Back) -> Int {
  range_list(0, end)
    .sum(at => if ends_pair(weeks, at) { weeks[at - back].sales.amount / 1000 } else { 0 })
}

// One shop's pairs. `weeks` ends with the last finished week, and has every week since the shop's
// first shipment, or else more than are measured. So its first never counts.
pub fn pairs_in(weeks: [ShopWeek]) -> Pairs {
  claim result.count == range_list(0, weeks.size).count(at => ends_pair(weeks, at))
  claim result.earlier == sold_in_pairs(weeks, weeks.size, 1)
  claim result.later == sold_in_pairs(weeks, weeks.size, 0)

  var pairs = Pairs {}
  first = max(weeks.size - measured_weeks, 1)
  for at, week in weeks {
    if at > first and weeks[at - 1].counts() and week.counts() {
      pairs.add(Pairs { count: 1, earlier: weeks[at - 1].sold(), later: week.sold() })
    }
  }

  pairs
}

// However little a shop sold in the short weeks that sold it out, its pairs are the same.
pub proof fn sold_out_weeks_make_no_difference(one: [ShopWeek], other: [ShopWeek]) {
  require one.size == other.size
  require every at, week in one {
    week == other[at] or (week.sales.is_capped and other[at].sales.is_capped)
  }

  claim if pairs_in(one) returns first and pairs_in(other) returns second { first == second }
}

pub fn Pairs.measured(self) -> Percent {
  claim result == min(max((100 * (@earlier - @later)).floor_div(max(@earlier, 100)), 0), 20)

  (100 * (@earlier - @later) / max(@earlier, least_copies_sold)).clamp(0, most_measured)
}

test "the measured fade is over at least 100 copies, rounded down, and from 0 to 20" {
  (earlier, later, percent) =
    each((0, 0, 0), (30, 24, 6), (100, 101, 0), (1000, 991, 0), (1000, 801, 19), (350, 250, 20))
  expect Pairs { count: 1, earlier, later }.measured() == percent
}

// ## Which is used

pub type Source = query | setting | sales | nothing
pub Source is Json

// The publisher's own figures, which overrule the measured fade.
pub data Overrides { query: Percent? = none, setting: Percent? = none }

pub data Fade { percent: Percent, source: Source, measured: Percent }

pub fn choose(own: Overrides, pairs: Pairs) -> Fade {
  measured = pairs.measured()
  if own.query is some(percent) { return Fade { percent, source: :query, measured } }
  if own.setting is some(percent) { return Fade { percent, source: :setting, measured } }
  Fade { percent: measured, source: if pairs.count > 0 { :sales } else { :nothing }, measured }
}
