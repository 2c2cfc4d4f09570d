// A shop reports a whole week's sales at once. A title that it leaves out sold no copies that week.
import error
import json { Json }
import sql { Row }
import time { Date }
import server/db { Tx }
import server/http
import server/verbs { Verbs }
import ./access { Reporter }
import ./calendar
import ./isbn { Isbn }
import ./stock { Balance, Copies }
import ./study

pub fn add_routes(edit router: http.Router<Text>) {
  router.query("GET /shops/:shop_id/reports/:week", show)
  router.with(http.Options { max_body: 1 << 20, cpu: 2s }, group => {
    group.change("PUT /shops/:shop_id/reports/:week", replace_report)
    group.change("DELETE /shops/:shop_id/reports/:week", withdraw)
  })
}

data Line is Json, Row { isbn: Isbn, copies: Copies }
type Lines = List<Line> where it.size <= 10_000
data Report is Json { sales: Lines }

fn show(shop: Reporter, edit tx: Tx, week: Date) -> Report {
  _ = error.found(tx.one<Date>("select week from {shop.reports()} where week = {week}"))
  Report { sales: saved_lines(shop, edit tx, week) }
}

fn saved_lines(shop: Reporter, edit tx: Tx, week: Date) -> List<Line> {
  tx.all<Line>("""
    select title.isbn, sale.copies from {shop.sales()} sale
    join {shop.titles()} title on title.id = sale.title_id
    where sale.week = {week} order by title.isbn
    """)
}

fn replace_report(shop: Reporter, edit tx: Tx, week: Date, report: Report) {
  calendar.require_finished_week(week)
  error.check(
    Set.of(report.sales.map(line => line.isbn)).size == report.sales.size,
    "an ISBN is listed twice",
  )

  // The update changes nothing, but locks the row, so two versions of one report take turns.
  tx.execute("""
    insert into {shop.reports()} (shop_id, week) values ({shop.id}, {week})
    on conflict (shop_id, week) do update set week = excluded.week
    """)
  replace_sales(shop, edit tx, week, report.sales)
}

// That week's sales are then estimated, as if they had never been reported.
fn withdraw(shop: Reporter, edit tx: Tx, week: Date) {
  _ = error.found(tx.one<Date>("select week from {shop.reports()} where week = {week} for update"))
  replace_sales(shop, edit tx, week, [])
  tx.must_change("delete from {shop.reports()} where week = {week}")
}

data Stocked is Row { id: Int, isbn: Text }
data BalanceRow is Row { title_id: Int, shop_id: Int, balance: Balance }
data Sale is Row { title_id: Int, shop_id: Int, week: Date, copies: Copies }

fn copies_by_isbn(lines: [Line]) -> Map<Text, Copies> {
  Map.of(lines.filter(line => line.copies > 0), line => (Text(line.isbn), line.copies))
}

fn replace_sales(shop: Reporter, edit tx: Tx, week: Date, lines: [Line]) {
  (before, after) = (copies_by_isbn(saved_lines(shop, edit tx, week)), copies_by_isbn(lines))

  // These are locked in order, so that two shops' reports can't deadlock.
  titles = tx.all<Stocked>("""
    select id, isbn from {shop.titles()} where isbn = any({before.keys() + after.keys()})
    order by id for no key update
    """)

  // An unknown ISBN is refused in the same way, so a shop can't discover unannounced titles.
  stocked = Set.of(titles.map(title => title.isbn))
  if after.keys().first_where(number => not stocked.has(number)) is some(number) {
    fail oversold(number)
  }

  isbn_by_id = Map.of(titles, title => (title.id, title.isbn))
  var balances =
    tx.all<BalanceRow>("select * from {shop.balances()} where title_id = any({isbn_by_id.keys()})")
  var sales = List<Sale>()
  for edit row in balances {
    number = isbn_by_id.get(row.title_id) else panic("only these titles were selected")
    copies = after.get(number) else 0
    row.balance = row.balance.with_sales(before.get(number) else 0, copies) catch _ {
      fail oversold(number)
    }

    if copies > 0 {
      sales.push(Sale { title_id: row.title_id, shop_id: shop.id, week, copies })
    }
  }

  _ = tx.insert_all(
    shop.balances(),
    balances,
    "(title_id, shop_id) do update set sold = excluded.sold",
  )
  tx.execute("delete from {shop.sales()} where week = {week}")
  _ = tx.insert_all(shop.sales(), sales)
  study.schedule(edit tx, shop.titles(), isbn_by_id.keys())
}

fn oversold(number: Str) -> error.Error {
  error.with_field(
    error.conflict("more would be sold and returned than were shipped", code: "more_than_shipped"),
    number,
  )
}
