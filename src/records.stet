// Reads one title's records, totaled by shop and week.
import sql { Row }
import server/db { Tx }
import ./access { OpenTitle }
import ./calendar { Week }
import ./history { Activity, History, ShopHistory }
import ./pace
import ./stock { Balance }

data ShopRow is Row { id: Int, name: Text, balance: Balance }
data ActivityRow is Row { shop_id: Int, week: Week, activity: Activity }
data ReportedRow is Row { shop_id: Int, weeks: Set<Week> }
data WarehouseRow is Row { week: Week, change: Int }

pub type Records {
  shops: List<ShopRow>,
  activity: List<ActivityRow>,
  reported: List<ReportedRow>,
  warehouse: List<WarehouseRow>,
  pub readonly this_week: Week,
}

pub fn load(title: OpenTitle, edit tx: Tx, this_week: Week) -> Records {
  shops = tx.all<ShopRow>("""
    select shop.id, shop.name, shipped, returned, sold from {title.balances()} balance
    join {title.shops()} shop on shop.id = balance.shop_id
    where shipped > 0 order by shop.id
    """)

  activity = tx.all<ActivityRow>("""
    select shop_id, (day - {calendar.earliest}::date) / 7 as week,
      sum(case when kind = 'shipment' then copies else 0 end)::bigint as shipped,
      sum(case when kind = 'return' then copies else 0 end)::bigint as returned,
      sum(damaged)::bigint as damaged,
      sum(case when kind = 'sale' then copies else 0 end)::bigint as sold
    from (
      select shop_id, day, kind, copies, damaged from {title.movements()} movement
      where voided_at is null
      union all
      select shop_id, week, 'sale', copies, 0 from {title.sales()} sale) entry
    where shop_id is not null group by 1, 2
    """)

  // A report from before the title's first week still bears on its pace of reorders.
  since = (activity.map(row => row.week).min() else this_week) - pace.stale_weeks
  reported = tx.all<ReportedRow>("""
    select shop_id, array_agg((week - {calendar.earliest}::date) / 7) as weeks
    from {title.reports()} report where week >= {calendar.monday_of(since)} group by shop_id
    """)

  warehouse = tx.all<WarehouseRow>("""
    select (day - {calendar.earliest}::date) / 7 as week,
      sum(case when kind in ('delivery', 'return') then copies - damaged else -copies end)::bigint
        as change
    from {title.movements()} movement where voided_at is null group by 1
    """)

  Records { shops, activity, reported, warehouse, this_week }
}

pub fn Records.shop_names(self) -> Map<Int, Text> { Map.of(@shops, shop => (shop.id, shop.name)) }

pub fn Records.history(self) -> History {
  claim result.shops.all_distinct(shop => shop.id)
  claim every row in @shops {
    any shop in result.shops { shop.id == row.id }
  }

  var shops = Map.of(@shops, shop => {
    (shop.id, ShopHistory { id: shop.id, balance: shop.balance, activity: Map(), reported: Set() })
  })

  for row in @activity {
    edit shop = shops.get(row.shop_id) else panic("a shop with any dealings was shipped copies")
    shop.activity[row.week] = row.activity
  }

  for row in @reported {
    if edit shops.get(row.shop_id) is some(shop) { shop.reported = row.weeks }
  }

  History {
    shops: shops.values(),
    warehouse_changes: Map.of(@warehouse, row => (row.week, row.change)),
    this_week: @this_week,
  }
}
