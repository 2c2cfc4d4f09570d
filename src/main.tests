// These tests run the real server beside an empty database, on a simulated network and clock.
// Each begins on Monday 2027-03-01.
import keys { FakeKeys }
import sql
import tasks
import server/db { Schema }
import server/scenarios { Reply, TestClient, anonymous, as_user, day, kill, start, wait }
import server/test_db
import ./scenes/helpers/checks {
  expect_asks, expect_carton, expect_fade, expect_learned_from, expect_no_demand, expect_refill,
  expect_reprint, expect_returns, expect_wait, usable_returns,
}
import ./scenes/helpers/requests {
  Party, Slip, add_account, add_publisher, add_shop, add_title, admin, admin_token, days_ago,
  deliver, delivered, holdings, isbn_of, let_pass, monday, move, named, order_reprint, post_title,
  projection_of, report, report_path, set_carton, set_fade, try_fade, void, wait_for_studies,
  warehouse, with_token,
}
import ./scenes/helpers/setups {
  add_comparables, add_half_returned, add_mostly_returned, add_sales_rate, add_unsold,
  add_usual_comparables, Outlet, Trade, both_selling, empty_warehouse, sold_out, trade_of, unsold,
  reordered_title, report_weeks, selling_title, steady, stocked_title, supply,
}

with scenarios
with Keys, KeyChecks = server_keys()

// The test database accepts any client, so its password is empty.
pub fn server_keys() -> FakeKeys {
  FakeKeys.with_keys([("DATABASE_URL", "".bytes), ("ADMIN_TOKEN", admin_token.bytes)])
}

// The server starts on an empty database.
pub fn with_server(scene: fn()) { test_db.run(main, database.Migrations.steps, scene) }

// ## Accounts and the catalog

test "a token that an older build gave the admin's account no longer works" {
  saved: Sql = "update account set token_hash = sha256('a token that someone kept')"
  test_db.run(main, database.Migrations.steps[..18], inserts: [saved], () => {
    expect with_token("leaver", "a token that someone kept").get("/accounts").status() == 401
  })
}

// ## Cartons

test "a title from before cartons has a carton of 1, until it's changed" {
  test_db.run(main, database.Migrations.steps[..25], inserts: [imported_title], () => {
    expect_carton(1)
    expect set_carton(admin(), 1, 24).status() == 200
    expect_carton(24)
  })
}

// ## Every route

// Writes in one transaction, as another program might. Returns the rule that refused it.
fn refusal_of(write: fn(edit db.Tx)) -> Text {
  db.transaction(tx => write(edit tx)) catch e { return "{e.log_tag()}" }
  "none"
}

test "the database refuses impossible totals, whoever writes them" {
  with_server(() => {
    _ = stocked_title([add_shop("Corner")], 10)
    with db.Pool = db.new_pool(), db.Db = test_db.of_scene() {
      expect db.transaction(tx => tx.execute("update balance set sold = 11")) fails _
      expect db.transaction(tx => tx.execute("update title set warehouse = -1")) fails _

      // This adds up, but overdraws the warehouse.
      expect refusal_of(tx => {
        tx.execute("update movement set copies = 9 where kind = 'delivery'")
        tx.execute("update title set warehouse = -1")
      }) == "constraint"

      db.transaction(tx => tx.execute("update balance set sold = 10"))
    }
  })
}

test "the database refuses totals that differ from the movements behind them" {
  with_server(() => {
    (shop, _) = (add_shop("Corner"), add_shop("Station"))
    title = stocked_title([shop], 10)
    _ = move(title, "return", 4, shop.id, damaged: 1)
    _ = move(title, "damage", 1)

    with db.Pool = db.new_pool(), db.Db = test_db.of_scene() {
      expect refusal_of(tx => tx.execute("update title set warehouse = 3")) == "warehouse_adds_up"
      expect refusal_of(tx => tx.execute("update movement set damaged = 0")) == "warehouse_adds_up"
      for kind in ["delivery", "damage"] {
        refusal = refusal_of(tx => tx.execute("delete from movement where kind = {kind}"))
        expect refusal == "warehouse_adds_up"
      }

      for kind in ["shipment", "return"] {
        refusal = refusal_of(tx => tx.execute("update movement set copies = 5 where kind = {kind}"))
        expect refusal == "balance_adds_up"
      }

      both_raised = refusal_of(tx => tx.execute("update balance set shipped = 11, returned = 5"))
      expect both_raised == "balance_adds_up"

      with_no_balance = refusal_of(tx => tx.execute("""
        insert into movement (title_id, reference, kind, day, shop_id, copies, damaged)
        values (1, 'stray', 'shipment', '2027-03-01', 2, 1, 0)
        """))
      expect with_no_balance == "foreign_key"

      db.transaction(tx => {
        tx.execute("update movement set voided_at = now() where kind = 'damage'")
        tx.execute("update title set warehouse = 3")
      })
    }
  })
}

const rows_before_the_rules: Sql = """
  insert into publisher (name) values ('Alder');
  insert into shop (name) values ('Corner'), ('Station');
  insert into title (publisher_id, isbn, name, category, lead_weeks, warehouse)
  values (1, '9780306406157', 'Low Tide', 'crime', 2, 13);
  insert into balance values (1, 1, 10, 4, 0), (1, 2, 0, 0, 0);
  insert into movement (title_id, reference, kind, day, shop_id, copies, damaged, voided_at)
  values (1, 'a', 'delivery', '2027-02-01', null, 20, 0, null),
    (1, 'b', 'shipment', '2027-02-01', 1, 10, 0, null),
    (1, 'c', 'shipment', '2027-02-01', 2, 10, 0, now()),
    (1, 'd', 'return', '2027-02-08', 1, 4, 1, null)
  """

test "records from before those rules are accepted, and can be added to" {
  test_db.run(main, database.Migrations.steps[..12], inserts: [rows_before_the_rules], () => {
    expect move(1, "shipment", 13, 2).status() == 201
    expect warehouse(1) == 0 and holdings(1) == [6, 13]
  })
}

const imported_title: Sql = """
  with
    owner as (insert into publisher (name) values ('Alder')),
    shop as (insert into shop (name) values ('Corner')),
    totals as (insert into balance values (1, 1, 10, 0, 0)),
    entries as (
      insert into movement (title_id, reference, kind, day, shop_id, copies, damaged)
      values (1, 'a', 'delivery', '2026-11-02', null, 10, 0),
        (1, 'b', 'shipment', '2026-11-02', 1, 10, 0))
  insert into title (publisher_id, isbn, name, category, lead_weeks)
  values (1, '9780306406157', 'Low Tide', 'crime', 2)
  """

test "a title that's imported in SQL teaches others, even if an older build left it out" {
  steps = each(18, database.Migrations.steps.size)
  test_db.run(main, database.Migrations.steps[..steps], inserts: [imported_title], () => {
    title = add_title(add_publisher("Birch"))
    wait_for_studies()
    expect projection_of(title).int_at("comparable_titles") == 1
  })
}

test "what an older build learned from a title is worked out again at once" {
  studied: Sql = "update title set study_at = '2027-03-07'"
  lesson: Sql = """
    insert into lesson values (1, 17, array_fill(0, array[53]), array_fill(0, array[53]), 0, 0, 0)
    """

  test_db.run(
    main,
    database.Migrations.steps[..26],
    inserts: [imported_title, studied, lesson],
    () => {
      wait(10s)
      expect test_db.rows("select held[1] from lesson") == [[some("10000")]]
    },
  )
}

const saved_order: Sql = """
  with
    owner as (insert into publisher (name) values ('Alder')),
    ordered as (insert into reprint values (1, 100, '2027-03-08', 0))
  insert into title (publisher_id, isbn, name, category, lead_weeks)
  values (1, '9780306406157', 'Low Tide', 'crime', 2)
  """

test "an order that an older build saved counts a delivery of any day, until it's put again" {
  test_db.run(main, database.Migrations.steps[..23], inserts: [saved_order], () => {
    expect deliver(1, 5, days_ago(400)).status() == 201
    expect delivered(1) == 5

    expect order_reprint(admin(), 1, 95, monday(-1)).status() == 204
    expect deliver(1, 6, days_ago(15)).status() == 201
    expect delivered(1) == 0
  })
}
