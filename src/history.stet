// One title's records, totaled by shop and week. Every estimate starts from these.
import sql { Row }
import ./calendar { Week }
import ./damage { Returns }
import ./pace { recent_weeks }
import ./stock { Balance, Copies }

// One shop's dealings in one title in one week.
pub data Activity is Row {
  shipped: Copies = 0,
  returned: Copies = 0,
  damaged: Copies = 0,
  sold: Copies = 0,
}

pub data ShopHistory {
  id: Int,
  balance: Balance,
  activity: Map<Week, Activity>,  // Quiet weeks are left out.
  reported: Set<Week>,
}

pub data History {
  shops: List<ShopHistory>,
  warehouse_changes: Map<Week, Int> = Map(),
  this_week: Week,
} where @shops.all(shop => shop.adds_up())

// The balance is a saved running total, and the activity is read from the entries. No estimate is
// made if they disagree.
fn ShopHistory.adds_up(self) -> Bool {
  weeks = @activity.values()
  @balance.shipped == weeks.sum(week => week.shipped)
    and @balance.returned == weeks.sum(week => week.returned)
    and @balance.sold == weeks.sum(week => week.sold)
}

pub fn History.first_week(self) -> Week {
  claim every shop in @shops {
    every week, _ in shop.activity { result <= week }
  }

  @shops.filter_map(shop => shop.activity.keys().min()).min() else @this_week
}

// Whether the shop counts as one that reports, as that week begins.
pub fn ShopHistory.reports_at(self, week: Week) -> Bool {
  claim result == any earlier in week - 4..week { @reported.has(earlier) }

  for earlier in week - recent_weeks..week {
    if @reported.has(earlier) { return true }
  }

  false
}

pub spec fn ShopHistory.was_shipped_before(self, end: Int) -> Bool {
  any week, activity in @activity { week < end and activity.shipped > 0 }
}

// These are for claims, and mustn't call `returns`, or they'd share its mistakes.
pub spec fn History.copies_back(self) -> Int { @shops.sum(shop => shop.balance.returned) }
pub spec fn History.damaged_back(self) -> Int { @shops.sum(shop => shop.damaged_back()) }
pub spec fn ShopHistory.damaged_back(self) -> Int { @activity.values().sum(week => week.damaged) }

// Every return, whatever its day. A Lesson leaves out those that say nothing about timing.
pub fn History.returns(self) -> Returns {
  claim result.copies == @copies_back() and result.damaged == @damaged_back()

  Returns {
    copies: @shops.sum(shop => shop.activity.values().sum(week => week.returned)),
    damaged: @shops.sum(shop => shop.activity.values().sum(week => week.damaged)),
  }
}
