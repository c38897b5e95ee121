// The tables. Every statement in the program is checked against them.
import server/db
import server/idempotency_sql
import ./access

pub type Migrations {}

// At startup the server runs any of these that it hasn't run before. To change a table, add a step
// at the end, and never edit one that has run. For a rule that spans rows, such as a total, add a
// step from server/db_rules.
pub Migrations is db.Schema {
  plain = access.catalog_tables
  steps = [
    // Another app has another id, so neither starts on the other's database. Only change it if you
    // copy this project to begin a new app.
    db.app_id("4a8523619516c6f4"),
    idempotency_sql.create_table,
    db.step(
      "create_account",
      """
        create table account (
          id bigserial primary key,
          name text not null,
          role text not null,
          token_hash bytea unique);
        insert into account (name, role) values ('admin', 'admin')
        """,
    ),
    db.step(
      "create_part",
      """
        create table part (
          number text primary key,
          name text not null,
          price numeric(10, 2) not null check (price >= 0),
          stock bigint not null default 0 check (stock >= 0))
        """,
    ),
    db.step(
      "create_machine",
      """
        create table machine (
          serial bigint primary key,
          customer_id bigint not null references account);
        create index machine_by_customer on machine (customer_id, serial)
        """,
    ),
  ]
}
