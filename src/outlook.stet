// Puts the estimate, the projection and the advice together for one title.
import ./advice { Advice, OnOrder, Situation }
import ./damage
import ./fade { Fade, Overrides }
import ./fractions { everything }
import ./history { History }
import ./projection
import ./rates { Rates }
import ./replay { ShopEstimate }
import ./stock { CartonCopies, Copies }
import ./surplus

// The horizon is this much longer than a reprint takes, so that one is advised before it's too
// late.
const margin_weeks = 4

// The projection goes on this far past the horizon, and a reprint should last that long.
const later_weeks = 13

// What bears on a title's advice, besides its shops' history.
pub data Book {
  warehouse: Copies = 0,
  on_order: OnOrder = OnOrder {},
  lead_weeks: Size,
  carton_copies: CartonCopies = 1,
  own_fade: Overrides = Overrides {},
}

pub data Outlook { shops: List<ShopEstimate>, fade: Fade, situation: Situation, advice: Advice }

pub fn assess(book: Book, history: History, learned: Rates) -> Outlook {
  spec in_time = book.lead_weeks + 4
  claim result.situation.warehouse == book.warehouse and result.situation.horizon == in_time
  claim result.situation.on_order == book.on_order and result.situation.weeks.size == in_time + 13
  claim result.situation.carton_copies == book.carton_copies
  claim advice.fits(result.advice, result.situation)

  // The demand, the returns and the asks all go by the one fade that's chosen.
  spec found = replay.replay(history, learned.sales_rate)
  spec percent = result.fade.percent
  claim result.fade == fade.choose(book.own_fade, found.pairs)
  claim projection.expects_demand(result.situation.weeks, found.shops, learned, percent)
  claim if result.advice is :reprint(_) {
    result.situation.weeks[..in_time].sum(week => week.demand)
      > book.warehouse + result.situation.weeks[..in_time].sum(week => week.returns - week.damaged)
  }

  // The damage rate is the worse of theirs and the title's own, over at least 50 copies.
  spec back = history.copies_back()
  spec damaged = history.damaged_back()
  spec theirs = learned.damage_rate
  spec rate = result.situation.damage_rate
  spec own_damage = damaged * everything + max(50 - back, 0) * theirs
  claim rate == max(theirs, own_damage.ceil_div(max(back, 50)))

  // A few spoiled copies don't write off the rest, and none that's expected counts as supply.
  claim if back < 50 { (rate - theirs) * 100 <= 2 * damaged * everything }
  claim projection.excludes_damage(result.situation.weeks, rate)

  // A shop is asked once, and only for copies that it won't sell and isn't expected to return. None
  // of the demand is its own reorders.
  claim replay.estimates_each(history.shops, result.shops)
  claim projection.expects_returns(result.situation.weeks, result.shops, learned, percent)
  claim if result.advice is :ask_shops(asks) {
    every ask in asks {
      any shop in result.shops {
        shop.id == ask.shop_id and surplus.can_send(shop, ask.copies, learned, percent, in_time)
      }
    }
  }

  claim if result.advice is :ask_shops(asks) and history.shops.all_distinct(shop => shop.id) {
    asks.all_distinct(ask => ask.shop_id)
  }

  findings = replay.replay(history, learned.sales_rate)
  horizon = book.lead_weeks + margin_weeks
  chosen = fade.choose(book.own_fade, findings.pairs)
  damage_rate = damage.of_title(history.returns(), learned.damage_rate)

  weeks =
    projection.project(findings.shops, learned, chosen.percent, damage_rate, horizon + later_weeks)
  situation = Situation {
    warehouse: book.warehouse,
    on_order: book.on_order,
    weeks,
    horizon,
    surpluses: surplus.of_shops(findings, learned, chosen.percent, horizon),
    damage_rate,
    carton_copies: book.carton_copies,
  }

  Outlook { shops: findings.shops, fade: chosen, advice: advice.advise(situation), situation }
}

// For given rates of comparable titles, two histories whose shops have returned the same copies
// give the same damage rate, in whichever weeks those returns are dated, and whatever else differs.
pub proof fn days_of_returns_make_no_difference(
  book: Book,
  one: History,
  other: History,
  learned: Rates,
) {
  require one.shops.size == other.shops.size
  require every at, shop in one.shops {
    shop.balance.returned == other.shops[at].balance.returned
      and shop.damaged_back() == other.shops[at].damaged_back()
  }

  claim if assess(book, one, learned) returns first
      and assess(book, other, learned) returns second {
    first.situation.damage_rate == second.situation.damage_rate
  }
}
