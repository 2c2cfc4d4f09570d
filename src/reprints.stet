// A publisher records a reprint that's on order, so that it isn't advised to order the same again.
import error
import json { Json }
import sql { Row }
import time { Date }
import server/db { Tx }
import server/http
import server/verbs { Verbs }
import ./access { OpenTitle, Viewer }
import ./advice { OnOrder }
import ./calendar { Week }
import ./stock { Copies, Quantity }

pub fn add_routes(edit router: http.Router<Text>) {
  router.query("GET /titles/:id/reprint", show)
  router.change("PUT /titles/:id/reprint", replace_order)
  router.change("DELETE /titles/:id/reprint", cancel)
}

data NewOrder is Json { copies: Quantity, due_on: Date }
data Order is Json, Row { copies: Copies, due_on: Date, delivered: Int }

// A delivery that's dated longer than this before an order was put is of an earlier printing.
const max_days_early = 14

// Deliveries are added up afresh, so that voiding one puts its copies back on order.
fn find(title: OpenTitle, edit tx: Tx) -> Order? {
  tx.one<Order>("""
    select copies, due_on, coalesce((
      select sum(movement.copies) from {title.movements()} movement
      where movement.kind = 'delivery' and movement.voided_at is null
        and movement.id > reprint.after_movement
        and (reprint.put_on is null or reprint.put_on - movement.day <= {max_days_early})
      ), 0)::bigint as delivered
    from {title.reprint()} reprint
    """)
}

fn show(viewer: Viewer, edit tx: Tx, id: Int) -> Order {
  error.found(find(access.open_title(viewer, edit tx, id), edit tx))
}

fn replace_order(viewer: Viewer, edit tx: Tx, id: Int, new: NewOrder) {
  title = access.open_title(viewer, edit tx, id)
  today = calendar.today()
  error.check(
    0 <= time.days_between(today, new.due_on) <= 730,
    "due_on must be from today to two years ahead",
  )

  // The lock puts each delivery clearly before or after this order.
  _ = tx.one<Int>("select id from {access.own_titles(viewer)} where id = {id} for update")
  latest = tx.one<Int>("select id from {title.movements()} order by id desc limit 1") else 0
  tx.execute("""
    insert into {title.reprint()} (title_id, copies, due_on, after_movement, put_on)
    values ({id}, {new.copies}, {new.due_on}, {latest}, {today})
    on conflict (title_id) do update
    set copies = excluded.copies, due_on = excluded.due_on,
      after_movement = excluded.after_movement, put_on = excluded.put_on
    """)
}

fn cancel(viewer: Viewer, edit tx: Tx, id: Int) {
  title = access.open_title(viewer, edit tx, id)
  tx.must_change("delete from {title.reprint()} where title_id = {id}")
}

// A late order is expected any day, but a forgotten one mustn't hide a shortage for good.
const max_weeks_late = 4

// The copies that can still be counted on.
pub fn on_order(title: OpenTitle, edit tx: Tx, this_week: Week) -> OnOrder {
  order = find(title, edit tx) else return OnOrder {}
  weeks_ahead = calendar.week_of(order.due_on) - this_week
  if order.delivered >= order.copies or weeks_ahead < -max_weeks_late { return OnOrder {} }
  OnOrder { copies: order.copies - order.delivered, week: max(weeks_ahead, 0) }
}
