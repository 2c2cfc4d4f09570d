// Learns from comparable titles when copies come back, how many of those are damaged, and how fast
// shops sell. Each title's history gives a Lesson, and those are pooled into Rates.
import sql { Row }
import ./damage { Returns }
import ./fractions { Share, Thousandths, everything, made_up_ratio, one_copy }

// A shop's stock has an age, in weeks since it was last new. Anything older counts as this age.
const oldest = 52
type ByAge = List<Thousandths> where it.size == oldest + 1

// What one title's history shows.
pub data Lesson is Row {
  weeks: Int = 0,  // Since its first shipment.
  held: ByAge = List.filled(oldest + 1, 0),
  returned: ByAge = List.filled(oldest + 1, 0),
  damaged: Thousandths = 0,
  reported_stock: Thousandths = 0,  // Summed over the weeks.
  reported_sales: Thousandths = 0,
}

// Notes one shop's week. It had at least what it returned, whatever was estimated.
pub fn Lesson.observe(edit self, age: Size, held: Thousandths, returned: Int, damaged: Int) {
  claim @returned.sum() == (old @returned).sum() + returned * 1000
  claim @damaged == old @damaged + damaged * 1000

  @held[min(age, oldest)] += max(held, returned * one_copy)
  @returned[min(age, oldest)] += returned * one_copy
  @damaged += damaged * one_copy
}

// The chance of a return at each age is the copies that came back then over those that were held. A
// young title therefore says nothing about ages that it hasn't reached.
pub type Rates {
  chances: List<Share>,
  pub readonly damage_rate: Share,  // Of the copies that come back.
  pub readonly sales_rate: Share,   // Of a shop's stock, each week.
}

// The share of a shop's stock that comes back in a week.
pub fn Rates.return_chance(self, age: Size) -> Share {
  claim result == @chance_at(age)

  @chances[min(age, oldest)]
}

pub spec fn Rates.chance_at(self, age: Int) -> Int {
  claim 0 <= result <= everything

  @chances.get(min(age, 52)) else 0
}

// One returned copy doesn't mean that they all come back, so a smaller sample than this is made up.
const least_copies_held = 50

const nothing_known = Rates { chances: List.filled(oldest + 1, 0), damage_rate: 0, sales_rate: 0 }

// Where the lessons show too little of returns or of damage, `assumed` makes up the rest.
pub fn learn(lessons: [Lesson], assumed: Rates = nothing_known) -> Rates {
  claim every age in 0..=52 {
    held = lessons.sum(one => one.held[age])
    made_up = max(50_000 - held, 0)
    result.chance_at(age)
      == (lessons.sum(one => one.returned[age]) * everything + made_up * assumed.chance_at(age))
        / (held + made_up)
  }

  spec back = copies_back(lessons)
  spec damaged = damaged_back(lessons)
  spec pooled =
    (damaged * everything + max(50 - back, 0) * assumed.damage_rate).ceil_div(max(back, 50))
  claim result.damage_rate
    == if makes_up_returns(lessons, assumed) { max(pooled, assumed.damage_rate) } else { pooled }

  // Returns that are known only from other titles come with those titles' damage.
  claim if back == 0 { result.damage_rate >= assumed.damage_rate }
  claim every age in 0..=52 {
    if result.chance_at(age) > chance_shown(lessons, age) {
      result.damage_rate >= assumed.damage_rate
    }
  }

  // However few have come back, one damaged copy adds at most two percentage points.
  claim (result.damage_rate - assumed.damage_rate) * 100 <= 2 * damaged * everything

  Rates {
    chances: List.filled_by(
      oldest + 1,
      age => made_up_ratio(
        lessons.sum(one => one.returned[age]),
        lessons.sum(one => one.held[age]),
        least_copies_held * one_copy,
        assumed.return_chance(age),
      ),
    ),
    damage_rate: damage.of_comparables(
      pooled_returns(lessons),
      assumed.damage_rate,
      borrows_returns(lessons, assumed),
    ),
    sales_rate: made_up_ratio(
      lessons.sum(one => one.reported_sales),
      lessons.sum(one => one.reported_stock),
      least_copies_held * one_copy,
      assumed: 0,
    ),
  }
}

// Whether the lessons' sample is made up at any age at which `assumed` expects returns.
spec fn makes_up_returns(lessons: [Lesson], assumed: Rates) -> Bool {
  any age in 0..=52 {
    lessons.sum(one => one.held[age]) < 50_000 and assumed.chance_at(age) > 0
  }
}

fn borrows_returns(lessons: [Lesson], assumed: Rates) -> Bool {
  claim result == makes_up_returns(lessons, assumed)

  for age in 0..=oldest {
    if lessons.sum(one => one.held[age]) < least_copies_held * one_copy
        and assumed.return_chance(age) > 0 {
      return true
    }
  }

  false
}

// The chance of a return that the lessons would give if nothing were assumed.
spec fn chance_shown(lessons: [Lesson], age: Int) -> Int {
  require 0 <= age <= 52

  lessons.sum(one => one.returned[age]) * everything
    / max(lessons.sum(one => one.held[age]), 50_000)
}

spec fn copies_back(lessons: [Lesson]) -> Int { lessons.sum(one => one.returned.sum()) / 1000 }
spec fn damaged_back(lessons: [Lesson]) -> Int { lessons.sum(one => one.damaged) / 1000 }

fn pooled_returns(lessons: [Lesson]) -> Returns {
  claim result.copies == copies_back(lessons) and result.damaged == damaged_back(lessons)

  Returns {
    copies: lessons.sum(one => one.returned.sum()) / one_copy,
    damaged: lessons.sum(one => one.damaged) / one_copy,
  }
}

// Nothing is learned from other titles but their totals. That hides nothing if there's just one.
pub proof fn only_totals_are_learned(these: [Lesson], those: [Lesson], assumed: Rates) {
  require every age in 0..=oldest {
    these.sum(one => one.held[age]) == those.sum(one => one.held[age])
      and these.sum(one => one.returned[age]) == those.sum(one => one.returned[age])
  }

  require copies_back(these) == copies_back(those), damaged_back(these) == damaged_back(those)
  require these.sum(one => one.reported_stock) == those.sum(one => one.reported_stock)
  require these.sum(one => one.reported_sales) == those.sum(one => one.reported_sales)

  claim if learn(these, assumed) returns first and learn(those, assumed) returns second {
    first == second
  }
}
