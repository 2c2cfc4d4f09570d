// Decides which shops may be asked for copies, and how many each of them can spare.
import ./advice { ShopCopies }
import ./fade { Percent }
import ./fractions { one_copy }
import ./pace
import ./projection
import ./rates { Lesson, Rates }
import ./replay { Findings, ShopEstimate }

// The shops that may be asked, and what each can spare and still have enough for `weeks`.
pub fn of_shops(found: Findings, learned: Rates, fade: Percent, weeks: Size) -> List<ShopCopies> {
  claim every offer in result {
    any shop in found.shops {
      shop.id == offer.shop_id
        and if offer.copies > 0 { can_send(shop, offer.copies, learned, fade, weeks) }
    }
  }

  claim if found.shops.all_distinct(shop => shop.id) { result.all_distinct(offer => offer.shop_id) }

  found.shops.filter(shop => may_ask(shop, found.lesson, learned)).map(shop => {
    ShopCopies { shop_id: shop.id, copies: spare_copies(shop, learned, fade, weeks) }
  })
}

// `own` is the lesson of the title itself.
fn may_ask(shop: ShopEstimate, own: Lesson, learned: Rates) -> Bool {
  claim result
    == ((own.reported_stock > 0 or learned.sales_rate > 0)
      and shop.weeks_since_shipment >= 5
      and shop.weekly_reorders == 0)

  // With no sign of how fast the title sells, any shop may have sold out.
  if own.reported_stock == 0 and learned.sales_rate == 0 { return false }

  // A shop that has just ordered copies wants them, whatever it's estimated to sell.
  if shop.weeks_since_shipment <= pace.recent_weeks { return false }

  // Its copies can't fill its own orders, which a shortage keeps in the demand for longer.
  shop.weekly_reorders == 0
}

// The whole copies that a shop could send back, and still cover its own sales for `weeks`, even if
// they don't fade.
fn spare_copies(shop: ShopEstimate, learned: Rates, fade: Percent, weeks: Size) -> Int {
  claim 0 <= result <= shop.holding.balance.unaccounted()
  claim if result > 0 { result * one_copy <= unneeded(shop, learned, fade, weeks) }
  claim (result + 1) * one_copy > unneeded(shop, learned, fade, weeks)

  spoken_for = shop.weekly_sales * weeks + projection.returns_within(shop, learned, fade, weeks)
  max(shop.holding.amount - spoken_for, 0) / one_copy
}

// ## Terms for the claims

// The shop's stock, less its sales at its unfaded pace, and the returns that are expected of it in
// that time with the fade.
spec fn unneeded(shop: ShopEstimate, learned: Rates, fade: Percent, weeks: Int) -> Int {
  shop.holding.amount
    - shop.weekly_sales * weeks
    - projection.progress(shop, learned, fade, weeks).returned
}

pub spec fn can_send(
  shop: ShopEstimate,
  copies: Int,
  learned: Rates,
  fade: Percent,
  weeks: Int,
) -> Bool {
  copies >= 1
    and shop.weeks_since_shipment >= 5
    and shop.weekly_reorders == 0
    and copies * one_copy <= unneeded(shop, learned, fade, weeks)
}
