// The tables.
import server/db
import server/idempotency_sql

pub type Migrations {}

// At startup the server runs any of these that it hasn't run before. To change a table, add a step
// at the end, and never edit one that has run.
pub Migrations is db.Schema {
  steps = [
    // Another app has another id, so neither starts on the other's database.
    db.app_id("f8a182aa45a1fc56"),
    idempotency_sql.create_table,
    db.step(
      "create_account",
      """
        create table account (
          id bigserial primary key,
          name text not null,
          role text not null,
          token_hash bytea unique);
        insert into account (name, role) values ('admin', 'staff')
        """,
    ),
    db.step(
      "create_publisher",
      "create table publisher (id bigserial primary key, name text not null unique)",
    ),
    db.step(
      "create_shop",
      """
        create table shop (id bigserial primary key, name text not null unique)
        """,
    ),
    db.step(
      "tie_accounts_to_parties",
      """
        alter table account
          add publisher_id bigint references publisher,
          add shop_id bigint references shop,
          add constraint acts_for_one_party check (
            (role = 'publisher') = (publisher_id is not null)
            and (role = 'shop') = (shop_id is not null))
        """,
    ),
    db.step(
      "create_title",
      """
        create table title (
          id bigserial primary key,
          publisher_id bigint not null references publisher,
          isbn text not null unique,
          name text not null,
          category text not null,
          lead_weeks bigint not null check (lead_weeks between 1 and 52));
        create index title_by_publisher on title (publisher_id, id)
        """,
    ),
  ]
}
