// Staff record the copies that enter and leave the warehouse. Every change to a title's stock locks
// the title's row first, so those changes take turns.
import error
import json { Json }
import sql { Row }
import time { Date }
import server/db { Page, Tx }
import server/http { Created, Staff }
import server/owned
import server/row_ids { Id }
import server/verbs { Verbs }
import ./access { Movements, Viewer }
import ./calendar
import ./stock { Balance, Copies, Direction, Kind, Movement, Quantity, Refusal }
import ./study

pub fn add_routes(edit router: http.Router<Text>) {
  router.change("POST /titles/:id/movements", record)
  router.query("GET /titles/:id/movements", list)
  router.change("DELETE /titles/:id/movements/:movement_id", void)
}

// The number of the paperwork. A title's movements can't share one, so none is recorded twice.
type Reference = Text where 1 <= it.char_count() <= 100

data NewMovement is Json, Row {
  reference: Reference,
  kind: Kind,
  day: Date,
  shop_id: Int? = none,
  copies: Quantity,
  damaged: Copies = 0,
}

data Entry is Json, Row {
  id: Id<Movements>,
  reference: Text,
  kind: Kind,
  day: Date,
  shop_id: Int?,
  copies: Copies,
  damaged: Copies,
  voided_at: Moment?,
}

fn NewMovement.validate(self) {
  calendar.require_past(@day)
  error.check(
    @kind.has_shop() == (@shop_id is not none),
    "a shipment or a return needs a shop_id, and nothing else may have one",
  )
  error.check(@damaged == 0 or @kind is :shop_return, "only a return has a damaged count")
  error.check(@damaged <= @copies, "more are damaged than were returned")
}

fn record(staff: Staff<Text>, edit tx: Tx, id: Int, new: NewMovement) -> Created<Entry> {
  new.validate()
  title = lock_title(staff, edit tx, id)
  if new.shop_id is some(shop_id) {
    _ = error.found(tx.one<Int>("select id from {access.shops(staff)} where id = {shop_id}"))
  }

  entry = tx.execute_one<Entry>("""
    insert into {access.movements(staff)} (title_id, reference, kind, day, shop_id, copies, damaged)
    values ({id}, {new.reference}, {new.kind}, {new.day}, {new.shop_id}, {new.copies}, {new.damaged})
    on conflict (title_id, reference) where voided_at is null do nothing returning *
    """)
    else fail refuse_used_reference(staff, edit tx, title, new)

  update_totals(staff, edit tx, title, entry, :record)
  Created(entry)
}

// A client may take already_recorded for success, so it's only for that very entry.
fn refuse_used_reference(
  staff: Staff<Text>,
  edit tx: Tx,
  title: LockedTitle,
  new: NewMovement,
) -> error.Error {
  recorded = tx.one<NewMovement>("""
    select * from {access.movements(staff)}
    where title_id = {title.id} and reference = {new.reference} and voided_at is null
    """)

  if recorded == new {
    error.conflict("that entry is already recorded", code: "already_recorded")
  } else {
    error.conflict("a different entry has that reference", code: "reference_in_use")
  }
}

fn list(viewer: Viewer, edit tx: Tx, id: Int, paging: owned.Wanted<100>) -> Page<Entry> {
  tx.page<Entry>(access.open_title(viewer, edit tx, id).movements(), "id", paging.page())
}

// The movement stays on the list, but no longer counts, and its reference can be used again.
fn void(staff: Staff<Text>, edit tx: Tx, id: Int, movement_id: Int) {
  title = lock_title(staff, edit tx, id)
  entry = error.found(tx.execute_one<Entry>("""
    update {access.movements(staff)} set voided_at = now()
    where id = {movement_id} and title_id = {id} and voided_at is null returning *
    """))
  update_totals(staff, edit tx, title, entry, :void)
}

data LockedTitle is Row { id: Int, warehouse: Copies }

fn lock_title(staff: Staff<Text>, edit tx: Tx, id: Int) -> LockedTitle {
  error.found(tx.find_for_update<LockedTitle>(access.titles(staff), id))
}

fn update_totals(
  staff: Staff<Text>,
  edit tx: Tx,
  title: LockedTitle,
  entry: Entry,
  direction: Direction,
) {
  movement = Movement { kind: entry.kind, copies: entry.copies, damaged: entry.damaged }
  warehouse = stock.warehouse_after(title.warehouse, movement, direction) catch e { fail refuse(e) }
  tx.must_change("update {access.titles(staff)} set warehouse = {warehouse} where id = {title.id}")
  study.schedule(edit tx, access.titles(staff), [title.id])

  shop_id = entry.shop_id else return
  balances = access.balances(staff)
  before = tx.one<Balance>("""
    select shipped, returned, sold from {balances}
    where title_id = {title.id} and shop_id = {shop_id}
    """)
    else stock.no_dealings
  after = before.after(movement, direction) catch e { fail refuse(e) }
  tx.execute("""
    insert into {balances} (title_id, shop_id, shipped, returned, sold)
    values ({title.id}, {shop_id}, {after.shipped}, {after.returned}, {after.sold})
    on conflict (title_id, shop_id)
    do update set shipped = excluded.shipped, returned = excluded.returned
    """)
}

fn refuse(refusal: Refusal) -> error.Error {
  match refusal {
    :warehouse_is_short =>
      error.conflict("the warehouse has too few copies", code: "warehouse_is_short")
    :more_than_shipped => error.conflict(
      "the shop would have returned and sold more than it was shipped",
      code: "more_than_shipped",
    )
    :too_many_copies =>
      error.conflict("a total would be over {stock.max_copies}", code: "too_many_copies")
  }
}
