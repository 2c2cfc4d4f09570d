// The pace of reorders, which is how many copies a week shops that don't report have been ordering.
import ./calendar { Week }
import ./fractions { Thousandths, one_copy }
import ./history { History, ShopHistory }
import ./pace { Figure, recent_weeks, stale_weeks }
import ./stock { Copies }

// A finished week. `copies` has each shop's reorders, in the order of the history's shops.
data PastWeek { copies: List<Copies>, was_short: Bool }

// A title's reorders, partway through its history.
pub type Reorders {
  weeks: Deque<PastWeek> = Deque(),  // Those that aren't stale, oldest first.
  reported_weeks: Set<Week>,         // By any of the shops.
}

pub fn Reorders.new(history: History) -> Reorders {
  var reported_weeks = Set<Week>()
  for shop in history.shops { reported_weeks.add_all(shop.reported) }
  Reorders { reported_weeks }
}

pub fn Reorders.add_week(edit self, take copies: List<Copies>, was_short: Bool) {
  if @weeks.size == stale_weeks { @weeks.pop_front() }
  @weeks.push_back(PastWeek { copies, was_short })
}

// Each shop's part of the pace as `week` begins, once the weeks before it have been added.
pub fn Reorders.paces(self, shops: [ShopHistory], week: Week) -> List<Thousandths> {
  counted = @counted_weeks(week)
  latest = counted.last_items(recent_weeks)
  List.filled_by(shops.size, at => {
    // A shop's reports show what it needs, so its shipments aren't taken as a sign of that.
    if shops[at].reports_at(week) { return 0 }
    latest.sum(past => @weeks[past].copies[at]) * one_copy / recent_weeks
  })
}

// The positions of the weeks that count toward the pace, as `week` begins.
fn Reorders.counted_weeks(self, week: Week) -> List<Int> {
  if @reported_weeks.any(reported => week - stale_weeks <= reported < week) {
    return List.filled_by(@weeks.size, at => at)
  }

  // With no reports, reorders are the only sign of demand, so they have to outlast a shortage. No
  // shop counts as one that reports here, so all of a week's reorders are part of the pace.
  var reordered = pace.quiet_weeks, counted = List<Int>()
  for at, past in @weeks {
    figure = Figure { amount: past.copies.sum() * one_copy, is_capped: past.was_short }
    if reordered.add(figure) { counted.push(at) }
  }

  counted
}
