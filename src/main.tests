// These tests run the real server beside an empty database, on a simulated network and clock.
// Each begins on Monday 2027-03-01.
import keys { FakeKeys }
import sql
import tasks
import server/access_test { Customer }
import server/db { Schema }
import server/request_search
import server/scenarios { Reply, TestClient, anonymous, as_user, day, kill, start, wait }
import server/test_db
import server/two_worlds
import ./scenes/helpers/checks {
  expect_asks, expect_carton, expect_fade, expect_learned_from, expect_no_demand, expect_refill,
  expect_reprint, expect_returns, expect_wait, usable_returns,
}
import ./scenes/helpers/requests {
  Party, Slip, add_account, add_publisher, add_shop, add_title, admin, admin_token, days_ago,
  deliver, delivered, holdings, isbn_of, let_pass, monday, move, named, order_reprint, post_title,
  projection_of, report, report_path, set_carton, set_fade, try_fade, void, wait_for_studies,
  warehouse, with_token,
}
import ./scenes/helpers/setups {
  add_comparables, add_half_returned, add_mostly_returned, add_sales_rate, add_unsold,
  add_usual_comparables, Outlet, Trade, both_selling, empty_warehouse, sold_out, trade_of, unsold,
  reordered_title, report_weeks, selling_title, steady, stocked_title, supply,
}

with scenarios
with Keys, KeyChecks = server_keys()

// The test database accepts any client, so its password is empty.
pub fn server_keys() -> FakeKeys {
  FakeKeys.with_keys([("DATABASE_URL", "".bytes), ("ADMIN_TOKEN", admin_token.bytes)])
}

// The server starts on an empty database.
pub fn with_server(scene: fn()) { test_db.run(main, database.Migrations.steps, scene) }

// ## Accounts and the catalog

test "a token that an older build gave the admin's account no longer works" {
  saved: Sql = "update account set token_hash = sha256('a token that someone kept')"
  test_db.run(main, database.Migrations.steps[..18], inserts: [saved], () => {
    expect with_token("leaver", "a token that someone kept").get("/accounts").status() == 401
  })
}

// ## Cartons

test "a title from before cartons has a carton of 1, until it's changed" {
  test_db.run(main, database.Migrations.steps[..25], inserts: [imported_title], () => {
    expect_carton(1)
    expect set_carton(admin(), 1, 24).status() == 200
    expect_carton(24)
  })
}

// ## What one party can learn of another
// Each scene is played with a secret and without it, and then outsiders try every route in both.

// Like `empty_warehouse`, in few requests, since outsiders try every id and word that a scene has.
fn brief_trade() -> Trade {
  trade_of(Outlet { shipped: 40, sales: [40] }, Outlet { shipped: 200, sales: [0] })
}

test "a publisher can't tell that another has a new book, even in the same shop" {
  set_time_limit(5m)
  two_worlds.run(with_server, worlds => {
    trade = brief_trade()
    _ = order_reprint(trade.publisher.client, trade.title, 20, monday(-2))
    birch = add_publisher("Birch")
    _ = worlds.secretly(owner: birch.client, outsiders: [trade.publisher.client], () => {
      title = add_title(birch, "Unannounced")
      _ = move(title, "delivery", 500, weeks_ago: 12)
      _ = move(title, "shipment", 400, trade.slow.id, weeks_ago: 12)
      expect move(title, "return", 90, trade.slow.id, weeks_ago: 2, damaged: 60).status() == 201
      expect report(trade.slow, 1, [(title, 70)]).status() == 204
      expect order_reprint(birch.client, title, 300, monday(-1)).status() == 204
      expect set_fade(birch.client, title, 30).status() == 204
      birch.client.get("/titles/{title}")
    })

    wait_for_studies()
    expect trade.projection().text_at("advice") == "ask_shops"
  })
}

// Each title is its copies that were shipped 30 weeks ago, returned ten weeks later, and damaged.
fn add_history(publisher: Party, shop: Party, titles: [(Int, Int, Int)]) -> Reply {
  for (shipped, returned, damaged) in titles {
    title = add_title(publisher, "A run of {shipped}")
    supply(title, shop, shipped, weeks_ago: 30)
    expect move(title, "return", returned, shop.id, 20, damaged).status() == 201
  }

  publisher.client.get("/titles")
}

test "a publisher can't tell apart other titles' records that pool to the same rates" {
  set_time_limit(5m)
  two_worlds.run(with_server, worlds => {
    trade = brief_trade()
    birch = add_publisher("Birch")

    // Either way, half come back, and a tenth of those are damaged.
    _ = worlds.secretly_either(
      owner: birch.client,
      outsiders: [trade.publisher.client],
      () => add_history(birch, trade.slow, [(100, 50, 5), (100, 50, 5), (100, 50, 5)]),
      () => add_history(birch, trade.busy, [(900, 20, 20), (600, 580, 0), (500, 400, 80)]),
    )

    wait_for_studies()
    expect trade.projection().int_at("weeks.2.usable_returns") == 90
  })
}

test "a shop can't tell what another stocks or sells" {
  set_time_limit(5m)
  two_worlds.run(with_server, worlds => {
    (corner, station) = (add_shop("Corner"), add_shop("Station"))
    title = stocked_title([corner, station], 10)
    _ = report(station, 1, [(title, 2)])
    _ = worlds.secretly(owner: corner.client, outsiders: [station.client], () => {
      other = stocked_title([corner], 30)
      for weeks_ago in [1, 2] { _ = report(corner, weeks_ago, [(title, 5), (other, 7)]) }
      corner.client.get(report_path(corner, 1))
    })

    expect report(station, 3, [(title, 8)]).status() == 204
    expect report(station, 4, [(2, 1)]).status() == 409
    worlds.also_get(
      [corner, station].flat_map(shop => [1, 2].map(weeks_ago => report_path(shop, weeks_ago)))
    )
  })
}

// ## Every route

const shops_paths: Str = "/shops /shops/:shop_id/reports/:week"

const publishers_paths: Text =
  "/projections /titles /titles/:id /titles/:id/movements /titles/:id/reprint"
    + " /titles/:id/fade /titles/:id/holdings /titles/:id/projection"

// A publisher, and the one shop that stocks its book.
fn set_up_customer(name: Str) -> Customer {
  // The access test repeats staff's first requests. These keep it from signing out the customer.
  _ = add_shop("{name}'s idle shop")
  _ = admin().delete("/accounts/{add_shop("{name}'s closed shop").account_id}")
  _ = admin().post("/accounts", `{"name":"Picker","role":"staff"}`)

  (publisher, shop) = (add_publisher(name), add_shop("{name}'s shop"))
  title = add_title(publisher, "{name}'s book")
  supply(title, shop, 30, weeks_ago: 8)
  _ = move(title, "return", 4, shop.id, weeks_ago: 2, damaged: 1)
  for weeks_ago in [1, 2] { _ = report(shop, weeks_ago, [(title, 5)]) }
  _ = shop.client.get(report_path(shop, 1))
  _ = shop.client.delete(report_path(shop, 2))
  _ = order_reprint(publisher.client, title, 100, monday(-2))
  _ = set_fade(publisher.client, title, 10)

  mistake = move(title, "delivery", 7).int_at("id")
  _ = void(title, mistake)
  _ = move(title, "damage", 1)
  _ = publisher.client.patch("/titles/{title}", `{"lead_weeks":3,"carton_copies":12}`)
  (spare, closed) = (
    add_account("publisher", "{name}'s editor", publisher.id),
    add_account("shop", "{name}'s clerk", shop.id),
  )

  // These name what's allowed, so a new route has to refuse everyone until it's added here.
  people = [publisher.client, shop.client]
  Customer {
    people,
    staff: [admin()],
    staff_only: [
      "GET /* except /healthz {publishers_paths} {shops_paths}",
      "POST /*",
      "PUT PATCH DELETE /* except /titles/:id /titles/:id/reprint /titles/:id/fade"
        + " /shops/:shop_id/reports/:week",
    ],
    refused: [
      (shop.client, "/* except /healthz {shops_paths}"),
      (publisher.client, "/* except /healthz {publishers_paths}"),
    ],
    never_changes: [
      (people, "select account::text from account"),
      (people, "select * from movement"),
      (people, "select id, publisher_id, isbn, category, warehouse from title"),
      ([publisher.client], "select * from sale"),
      ([shop.client], "select id, carton_copies from title"),
      ([shop.client], "select * from reprint"),
      ([shop.client], "select * from fade_setting"),
    ],
    leavers: [spare, closed].map(
      one => (one.client, admin().new_request("DELETE", "/accounts/{one.account_id}", ""))
    ),
  }
}

// The access test finds these by itself, but would also take a 404 for a refusal.
const staff_routes: List<Text> = [
  "GET /accounts",
  "POST /accounts",
  "DELETE /accounts/:id",
  "POST /accounts/:id/token",
  "GET /publishers",
  "POST /publishers",
  "POST /shops",
  "POST /titles",
  "POST /titles/:id/movements",
  "DELETE /titles/:id/movements/:movement_id",
]

test "publishers and shops can't use staff's routes, even on their own records" {
  with_server(() => {
    for client in set_up_customer("Alder").people {
      for route in staff_routes {
        (method, path) = route.replace(":id", "1").replace(":movement_id", "1").cut(' ')
        target = path else panic("a route has a path")
        reply = match method {
          "GET" => client.get(target)
          "POST" => client.post(target, "\{}")
          else => client.delete(target)
        }

        expect reply.status() == 403
      }
    }
  })
}

// This finds each route by itself, including any that's added later.
test "each route keeps publishers and shops apart" {
  set_time_limit(5m)
  access_test.run(with_server, set_up_customer, read_rows: test_db.rows)
}

fn set_up_with_staff(name: Str) -> Customer {
  customer = set_up_customer(name)
  Customer { people: customer.people + [admin()] }
}

test "no sequence of requests causes a server error" (seed: request_search.Seed) {
  set_time_limit(5m)
  request_search.run(with_server, seed, set_up_with_staff, requests: 200)
}

// Writes in one transaction, as another program might. Returns the rule that refused it.
fn refusal_of(write: fn(edit db.Tx)) -> Text {
  db.transaction(tx => write(edit tx)) catch e { return "{e.log_tag()}" }
  "none"
}

test "the database refuses impossible totals, whoever writes them" {
  with_server(() => {
    _ = stocked_title([add_shop("Corner")], 10)
    with db.Pool = db.new_pool(), db.Db = test_db.of_scene() {
      expect db.transaction(tx => tx.execute("update balance set sold = 11")) fails _
      expect db.transaction(tx => tx.execute("update title set warehouse = -1")) fails _

      // This adds up, but overdraws the warehouse.
      expect refusal_of(tx => {
        tx.execute("update movement set copies = 9 where kind = 'delivery'")
        tx.execute("update title set warehouse = -1")
      }) == "constraint"

      db.transaction(tx => tx.execute("update balance set sold = 10"))
    }
  })
}

test "the database refuses totals that differ from the movements behind them" {
  with_server(() => {
    (shop, _) = (add_shop("Corner"), add_shop("Station"))
    title = stocked_title([shop], 10)
    _ = move(title, "return", 4, shop.id, damaged: 1)
    _ = move(title, "damage", 1)

    with db.Pool = db.new_pool(), db.Db = test_db.of_scene() {
      expect refusal_of(tx => tx.execute("update title set warehouse = 3")) == "warehouse_adds_up"
      expect refusal_of(tx => tx.execute("update movement set damaged = 0")) == "warehouse_adds_up"
      for kind in ["delivery", "damage"] {
        refusal = refusal_of(tx => tx.execute("delete from movement where kind = {kind}"))
        expect refusal == "warehouse_adds_up"
      }

      for kind in ["shipment", "return"] {
        refusal = refusal_of(tx => tx.execute("update movement set copies = 5 where kind = {kind}"))
        expect refusal == "balance_adds_up"
      }

      both_raised = refusal_of(tx => tx.execute("update balance set shipped = 11, returned = 5"))
      expect both_raised == "balance_adds_up"

      with_no_balance = refusal_of(tx => tx.execute("""
        insert into movement (title_id, reference, kind, day, shop_id, copies, damaged)
        values (1, 'stray', 'shipment', '2027-03-01', 2, 1, 0)
        """))
      expect with_no_balance == "foreign_key"

      db.transaction(tx => {
        tx.execute("update movement set voided_at = now() where kind = 'damage'")
        tx.execute("update title set warehouse = 3")
      })
    }
  })
}

const rows_before_the_rules: Sql = """
  insert into publisher (name) values ('Alder');
  insert into shop (name) values ('Corner'), ('Station');
  insert into title (publisher_id, isbn, name, category, lead_weeks, warehouse)
  values (1, '9780306406157', 'Low Tide', 'crime', 2, 13);
  insert into balance values (1, 1, 10, 4, 0), (1, 2, 0, 0, 0);
  insert into movement (title_id, reference, kind, day, shop_id, copies, damaged, voided_at)
  values (1, 'a', 'delivery', '2027-02-01', null, 20, 0, null),
    (1, 'b', 'shipment', '2027-02-01', 1, 10, 0, null),
    (1, 'c', 'shipment', '2027-02-01', 2, 10, 0, now()),
    (1, 'd', 'return', '2027-02-08', 1, 4, 1, null)
  """

test "records from before those rules are accepted, and can be added to" {
  test_db.run(main, database.Migrations.steps[..12], inserts: [rows_before_the_rules], () => {
    expect move(1, "shipment", 13, 2).status() == 201
    expect warehouse(1) == 0 and holdings(1) == [6, 13]
  })
}

const imported_title: Sql = """
  with
    owner as (insert into publisher (name) values ('Alder')),
    shop as (insert into shop (name) values ('Corner')),
    totals as (insert into balance values (1, 1, 10, 0, 0)),
    entries as (
      insert into movement (title_id, reference, kind, day, shop_id, copies, damaged)
      values (1, 'a', 'delivery', '2026-11-02', null, 10, 0),
        (1, 'b', 'shipment', '2026-11-02', 1, 10, 0))
  insert into title (publisher_id, isbn, name, category, lead_weeks)
  values (1, '9780306406157', 'Low Tide', 'crime', 2)
  """

test "a title that's imported in SQL teaches others, even if an older build left it out" {
  steps = each(18, database.Migrations.steps.size)
  test_db.run(main, database.Migrations.steps[..steps], inserts: [imported_title], () => {
    title = add_title(add_publisher("Birch"))
    wait_for_studies()
    expect projection_of(title).int_at("comparable_titles") == 1
  })
}

test "what an older build learned from a title is worked out again at once" {
  studied: Sql = "update title set study_at = '2027-03-07'"
  lesson: Sql = """
    insert into lesson values (1, 17, array_fill(0, array[53]), array_fill(0, array[53]), 0, 0, 0)
    """

  test_db.run(
    main,
    database.Migrations.steps[..26],
    inserts: [imported_title, studied, lesson],
    () => {
      wait(10s)
      expect test_db.rows("select held[1] from lesson") == [[some("10000")]]
    },
  )
}

const saved_order: Sql = """
  with
    owner as (insert into publisher (name) values ('Alder')),
    ordered as (insert into reprint values (1, 100, '2027-03-08', 0))
  insert into title (publisher_id, isbn, name, category, lead_weeks)
  values (1, '9780306406157', 'Low Tide', 'crime', 2)
  """

test "an order that an older build saved counts a delivery of any day, until it's put again" {
  test_db.run(main, database.Migrations.steps[..23], inserts: [saved_order], () => {
    expect deliver(1, 5, days_ago(400)).status() == 201
    expect delivered(1) == 5

    expect order_reprint(admin(), 1, 95, monday(-1)).status() == 204
    expect deliver(1, 6, days_ago(15)).status() == 201
    expect delivered(1) == 0
  })
}
