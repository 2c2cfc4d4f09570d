// The tables.
import server/db
import server/db_rules
import server/idempotency_sql
import server/jobs_sql

pub type Migrations {}

// At startup the server runs any of these that it hasn't run before. To change a table, add a step
// at the end, and never edit one that has run.
pub Migrations is db.Schema {
  steps = [
    // Another app has another id, so neither starts on the other's database.
    db.app_id("f8a182aa45a1fc56"),
    idempotency_sql.create_table,
    db.step(
      "create_account",
      """
        create table account (
          id bigserial primary key,
          name text not null,
          role text not null,
          token_hash bytea unique);
        insert into account (name, role) values ('admin', 'staff')
        """,
    ),
    db.step(
      "create_publisher",
      "create table publisher (id bigserial primary key, name text not null unique)",
    ),
    db.step(
      "create_shop",
      """
        create table shop (id bigserial primary key, name text not null unique)
        """,
    ),
    db.step(
      "tie_accounts_to_parties",
      """
        alter table account
          add publisher_id bigint references publisher,
          add shop_id bigint references shop,
          add constraint acts_for_one_party check (
            (role = 'publisher') = (publisher_id is not null)
            and (role = 'shop') = (shop_id is not null))
        """,
    ),
    db.step(
      "create_title",
      """
        create table title (
          id bigserial primary key,
          publisher_id bigint not null references publisher,
          isbn text not null unique,
          name text not null,
          category text not null,
          lead_weeks bigint not null check (lead_weeks between 1 and 52));
        create index title_by_publisher on title (publisher_id, id)
        """,
    ),
    db.step(
      "create_movement",
      """
        alter table title add warehouse bigint not null default 0 check (warehouse >= 0);
        create table movement (
          id bigserial primary key,
          title_id bigint not null references title,
          reference text not null,
          kind text not null check (kind in ('delivery', 'shipment', 'return', 'damage')),
          day date not null,
          shop_id bigint references shop,
          copies bigint not null check (copies > 0),
          damaged bigint not null check (damaged between 0 and copies),
          voided_at timestamptz,
          check ((shop_id is not null) = (kind in ('shipment', 'return'))),
          check (damaged = 0 or kind = 'return'));
        create index movement_by_title on movement (title_id, id);
        create unique index recorded_once on movement (title_id, reference) where voided_at is null;
        create table balance (
          title_id bigint not null references title,
          shop_id bigint not null references shop,
          shipped bigint not null,
          returned bigint not null check (returned >= 0),
          sold bigint not null check (sold >= 0),
          primary key (title_id, shop_id),
          constraint within_shipments check (returned + sold <= shipped))
        """,
    ),
    db.step(
      "create_report",
      """
        create table report (
          shop_id bigint not null references shop,
          week date not null check (extract(isodow from week) = 1),
          primary key (shop_id, week));
        create table sale (
          title_id bigint not null,
          shop_id bigint not null,
          week date not null,
          copies bigint not null check (copies > 0),
          primary key (shop_id, week, title_id),
          foreign key (shop_id, week) references report,
          foreign key (title_id, shop_id) references balance);
        create index sale_by_title on sale (title_id)
        """,
    ),
    jobs_sql.create_calls_table,
    db.step(
      "create_lesson",
      """
        alter table title
          add study_at timestamptz,
          add changed_since_study boolean not null default false;
        create index title_by_study_time on title (study_at, id);
        create index title_by_category on title (category);
        create table lesson (
          title_id bigint primary key references title,
          weeks bigint not null,
          held bigint[] not null,
          returned bigint[] not null,
          damaged bigint not null,
          reported_stock bigint not null,
          reported_sales bigint not null);
        create index lesson_by_usefulness on lesson (least(weeks, 52) desc, weeks, title_id)
        """,
    ),
    db.step(
      "create_reprint",
      """
        create table reprint (
          title_id bigint primary key references title,
          copies bigint not null check (copies > 0),
          due_on date not null,
          after_movement bigint not null)
        """,
    ),
    db.step(
      "index_movement_by_shop",
      """
        create index concurrently if not exists movement_by_shop on movement (title_id, shop_id)
        where voided_at is null
        """,
    ),
    db.step(
      "index_damaged_returns",
      """
        create index concurrently if not exists damaged_returns on movement (title_id)
        include (damaged) where damaged > 0 and voided_at is null
        """,
    ),
    db.step(
      "tie_movements_to_balances",
      """
        alter table movement add constraint has_a_balance
        foreign key (title_id, shop_id) references balance deferrable initially deferred not valid
        """,
    ).ignorable(),
    db.step("validate_has_a_balance", "alter table movement validate constraint has_a_balance")
      .ignorable(),

    // `sold` is left out, or a report would add up years of sales for each of its lines while it
    // held their titles' locks. A History checks that total when it's read.
    db_rules.always(
      "balance_adds_up",
      "balance",
      """
        shipped = (
          select coalesce(sum(copies), 0) from movement
          where title_id = balance.title_id and shop_id = balance.shop_id
            and kind = 'shipment' and voided_at is null)
        and returned = (
          select coalesce(sum(copies), 0) from movement
          where title_id = balance.title_id and shop_id = balance.shop_id
            and kind = 'return' and voided_at is null)
        """,
    ).ignorable(),

    // Shipments and returns come from the balances, since a bestseller has too many to add up on
    // every write.
    db_rules.always(
      "warehouse_adds_up",
      "title",
      """
        warehouse = (
          select coalesce(sum(case when kind = 'delivery' then copies else -copies end), 0)
          from movement where title_id = title.id and shop_id is null and voided_at is null)
        - (select coalesce(sum(shipped - returned), 0) from balance where title_id = title.id)
        - (select coalesce(sum(damaged), 0) from movement
          where title_id = title.id and damaged > 0 and voided_at is null)
        """,
    ).ignorable(),

    // The admin's token is a setting. A stored one would be a second, which outlived that.
    db.step("end_admins_stored_token", "update account set token_hash = null where id = 1")
      .ignorable(),
    db.step(
      "admin_has_one_token",
      "alter table account add constraint admin_has_one_token check (id <> 1 or token_hash is null)",
    ).ignorable(),

    // A title with no time would never be studied, however it was added.
    db.step(
      "default_study_time",
      "alter table title alter study_at set default now() + interval '5 minutes'",
    ).ignorable(),
    db.step("fill_study_time", "update title set study_at = now() where study_at is null")
      .ignorable(),
    db.step("require_study_time", "alter table title alter study_at set not null").ignorable(),

    // It's null for an order from before this step, which counts a delivery of any day.
    db.step("add_reprint_put_on", "alter table reprint add put_on date").ignorable(),
    db.step(
      "create_fade_setting",
      """
        create table fade_setting (
          title_id bigint primary key references title,
          percent bigint not null check (percent between 0 and 50))
        """,
    ).ignorable(),
    db.step(
      "add_title_carton_copies",
      """
        alter table title
          add carton_copies bigint not null default 1 check (carton_copies between 1 and 1000)
        """,
    ).ignorable(),

    // Saved lessons dated stock from any shipment, and borrowed no sales rate.
    db.step("study_titles_again", "update title set study_at = now() where study_at > now()")
      .ignorable(),
  ]
}
