// The tables, and the rules that the database itself keeps.
import server/db
import server/idempotency_sql

pub type Migrations {}

// At startup the server runs any of these that it hasn't run before. To change a table, add a step
// at the end, and never edit one that has run.
pub Migrations is db.Schema {
  steps = [
    db.app_id("f46c08139543c585"),
    idempotency_sql.create_table,
    db.step(
      "create_account",
      """
        create table account (
          id bigserial primary key,
          name text not null unique,
          role text not null check (role in ('probe', 'operator', 'admin')),
          token_hash bytea unique);
        insert into account (name, role) values ('admin', 'admin')
        """,
    ),
    db.step(
      "create_device_and_customer",
      """
        create table device (
          id bigserial primary key,
          name text not null unique,
          is_core boolean not null);
        create table customer (id bigserial primary key, name text not null unique)
        """,
    ),
  ]
}
