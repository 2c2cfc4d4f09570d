// The server starts on a database that an older build left.
import keys
import sql
import server/db { Schema }
import server/scenarios { wait }
import server/test_db
import ../database
import ../main { server_keys, with_server_on }
import ./helpers/checks { expect_carton }
import ./helpers/requests {
  add_publisher, add_title, admin, days_ago, deliver, delivered, holdings, monday, move,
  order_reprint, projection_of, set_carton, wait_for_studies, warehouse, with_token,
}

with scenarios
with Keys, keys.KeyChecks = server_keys()

// Each older build ran just this many of the migrations in src/database.stet.
const before_totals_were_checked = 12
const before_admin_had_one_token = 18
const before_every_title_was_studied = 18
const before_orders_were_dated = 23
const before_cartons = 25
const before_lessons_borrowed_sales = 26

const imported_title: Sql = """
  with
    owner as (insert into publisher (name) values ('Alder')),
    shop as (insert into shop (name) values ('Corner')),
    totals as (insert into balance values (1, 1, 10, 0, 0)),
    entries as (
      insert into movement (title_id, reference, kind, day, shop_id, copies, damaged)
      values (1, 'a', 'delivery', '2026-11-02', null, 10, 0),
        (1, 'b', 'shipment', '2026-11-02', 1, 10, 0))
  insert into title (publisher_id, isbn, name, category, lead_weeks)
  values (1, '9780306406157', 'Low Tide', 'crime', 2)
  """

test "a token that an older build gave the admin's account no longer works" {
  saved: Sql = "update account set token_hash = sha256('a token that someone kept')"
  with_server_on(before_admin_had_one_token, [saved], () => {
    expect with_token("leaver", "a token that someone kept").get("/accounts").status() == 401
  })
}

const unchecked_rows: Sql = """
  insert into publisher (name) values ('Alder');
  insert into shop (name) values ('Corner'), ('Station');
  insert into title (publisher_id, isbn, name, category, lead_weeks, warehouse)
  values (1, '9780306406157', 'Low Tide', 'crime', 2, 13);
  insert into balance values (1, 1, 10, 4, 0), (1, 2, 0, 0, 0);
  insert into movement (title_id, reference, kind, day, shop_id, copies, damaged, voided_at)
  values (1, 'a', 'delivery', '2027-02-01', null, 20, 0, null),
    (1, 'b', 'shipment', '2027-02-01', 1, 10, 0, null),
    (1, 'c', 'shipment', '2027-02-01', 2, 10, 0, now()),
    (1, 'd', 'return', '2027-02-08', 1, 4, 1, null)
  """

test "records from before the database checked totals are accepted, and can be added to" {
  with_server_on(before_totals_were_checked, [unchecked_rows], () => {
    expect move(1, "shipment", 13, 2).status() == 201
    expect warehouse(1) == 0 and holdings(1) == [6, 13]
  })
}

test "a title that's imported in SQL teaches others, even if an older build left it out" {
  migrations = each(before_every_title_was_studied, database.Migrations.steps.size)
  with_server_on(migrations, [imported_title], () => {
    title = add_title(add_publisher("Birch"))
    wait_for_studies()
    expect projection_of(title).int_at("comparable_titles") == 1
  })
}

test "a title from before cartons has a carton of 1, until it's changed" {
  with_server_on(before_cartons, [imported_title], () => {
    expect_carton(1)
    expect set_carton(admin(), 1, 24).status() == 200
    expect_carton(24)
  })
}

test "what an older build learned from a title is worked out again at once" {
  studied: Sql = "update title set study_at = '2027-03-07'"
  lesson: Sql = """
    insert into lesson values (1, 17, array_fill(0, array[53]), array_fill(0, array[53]), 0, 0, 0)
    """

  with_server_on(before_lessons_borrowed_sales, [imported_title, studied, lesson], () => {
    wait(10s)
    expect test_db.rows("select held[1] from lesson") == [[some("10000")]]
  })
}

const saved_order: Sql = """
  with
    owner as (insert into publisher (name) values ('Alder')),
    ordered as (insert into reprint values (1, 100, '2027-03-08', 0))
  insert into title (publisher_id, isbn, name, category, lead_weeks)
  values (1, '9780306406157', 'Low Tide', 'crime', 2)
  """

test "an order that an older build saved counts a delivery of any day, until it's put again" {
  with_server_on(before_orders_were_dated, [saved_order], () => {
    expect deliver(1, 5, days_ago(400)).status() == 201
    expect delivered(1) == 5

    expect order_reprint(admin(), 1, 95, monday(-1)).status() == 204
    expect deliver(1, 6, days_ago(15)).status() == 201
    expect delivered(1) == 0
  })
}
