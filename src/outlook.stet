// What a publisher is shown about its books. It's all worked out from the records when it's asked
// for.
import json { Json }
import server/db
import server/http
import server/verbs { Verbs }
import ./access { Viewer }
import ./calendar
import ./fractions { Share, to_copies }
import ./records { Records }
import ./replay
import ./study

pub fn add_routes(edit router: http.Router<Text>) {
  router.with(http.Options { cpu: 5s }, group => {
    group.read("GET /titles/:id/holdings", show_holdings)
  })
}

data ShopHolding is Json {
  shop_id: Int,
  name: Text,
  shipped: Int,
  returned: Int,
  known_sales: Int,
  estimated_holding: Int,
}

data Holdings is Json { estimated_total: Int, shops: List<ShopHolding> }

fn show_holdings(viewer: Viewer, request: http.Request, id: Int) -> Holdings {
  (found, comparables) = db.snapshot(tx => {
    title = access.open_title(viewer, edit tx, id)
    (records.load(title, edit tx, calendar.this_week()), study.comparables(title, edit tx))
  })

  request.compute(() => holdings_from(found, comparables.timing.sales_rate))
}

fn holdings_from(found: Records, opening_rate: Share) -> Holdings {
  (estimates, names) = (replay.replay(found.history(), opening_rate).shops, found.shop_names())
  Holdings {
    estimated_total: to_copies(estimates.sum(shop => shop.holding.amount)),
    shops: estimates.map(shop => ShopHolding {
      shop_id: shop.id,
      name: names.get(shop.id) else panic("only the records' shops are estimated"),
      shipped: shop.holding.balance.shipped,
      returned: shop.holding.balance.returned,
      known_sales: shop.holding.balance.sold,
      estimated_holding: shop.holding.copies(),
    }),
  }
}
