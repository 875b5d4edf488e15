// The tables, and the rules that the database itself keeps.
import server/db
import server/db_rules
import server/idempotency_sql
import server/row

pub type Migrations {}

// At startup the server runs any of these that it hasn't run before. To change a table, add a step
// at the end, and never edit one that has run.
pub Migrations is db.Schema {
  steps = [
    db.app_id("f46c08139543c585"),
    idempotency_sql.create_table,
    db.step(
      "create_account",
      """
        create table account (
          id bigserial primary key,
          name text not null unique,
          role text not null check (role in ('probe', 'operator', 'admin')),
          token_hash bytea unique);
        insert into account (name, role) values ('admin', 'admin')
        """,
    ),
    db.step(
      "create_device_and_customer",
      """
        create table device (
          id bigserial primary key,
          name text not null unique,
          is_core boolean not null);
        create table customer (id bigserial primary key, name text not null unique)
        """,
    ),
    db.step(
      "create_link",
      """
        create table link (
          id bigserial primary key,
          upstream_id bigint not null references device,
          device_id bigint references device check (device_id <> upstream_id),
          customer_id bigint references customer,
          since timestamptz not null,
          until timestamptz check (until >= since),
          constraint feeds_one_thing check ((device_id is null) <> (customer_id is null)));
        create index link_by_device on link (device_id);
        create index link_by_customer on link (customer_id);
        create unique index open_link on link (upstream_id, device_id) where until is null;
        create unique index open_line on link (upstream_id, customer_id) where until is null
        """,
    ),
    // The key is in the order that `health.Watch` reads, and makes a repeated report harmless.
    db.step(
      "create_report",
      """
        create table report (
          device_id bigint not null references device,
          at timestamptz not null,
          is_down boolean not null,
          probe_id bigint not null references account,
          received_at timestamptz not null default now(),
          primary key (device_id, at, is_down, probe_id))
        """,
    ),
    db.step(
      "create_maintenance_window",
      """
        create table maintenance_window (
          id bigserial primary key,
          device_id bigint not null references device);
        create index window_by_device on maintenance_window (device_id, id);
        create table revision (
          id bigserial primary key,
          window_id bigint not null references maintenance_window,
          operator_id bigint not null references account,
          declared_at timestamptz not null default now(),
          starts_at timestamptz,
          ends_at timestamptz check (ends_at > starts_at),
          constraint has_both_ends check ((starts_at is null) = (ends_at is null)));
        create index revision_by_window on revision (window_id, id)
        """,
    ),
    // What a window excuses rests on its revisions, so no route may backdate, alter or move one.
    db_rules.on_insert("revision_is_not_backdated", "revision", "new.declared_at >= now()"),
    db_rules.on_update("revision_is_final", "revision", "false"),
    db_rules.on_delete("revision_is_kept", "revision", "false"),
    db_rules.on_update("window_keeps_its_device", "maintenance_window", "false"),
    // Months are written as in 2027-03, so they sort as text. The first row is the default.
    db.step(
      "create_cap",
      """
        create table cap (
          month text collate "C" primary key,
          minutes integer not null check (minutes >= 0));
        insert into cap (month, minutes) values ('1970-01', 240)
        """,
    ),
    // A version has a statement for just the customers that it changed. `stretches` is in Stet's
    // binary format.
    db.step(
      "create_month_version",
      """
        create table month_version (
          month text collate "C" not null,
          version bigint not null check (version >= 1),
          issued_at timestamptz not null default now(),
          account_id bigint not null references account,
          changed_customers bigint not null,
          reason text check ((reason is null) = (version = 1)),
          cap_minutes integer not null,
          primary key (month, version));
        create table issued_statement (
          month text collate "C" not null,
          version bigint not null,
          customer_id bigint not null references customer,
          totals jsonb not null,
          stretches bytea not null,
          primary key (month, customer_id, version),
          foreign key (month, version) references month_version);
        create index statement_by_version on issued_statement (month, version, customer_id)
        """,
    ),
    // Customers are credited from a version, so no route may alter it, add to it or take from it.
    db_rules.on_update("version_is_final", "month_version", "false"),
    db_rules.on_delete("version_is_kept", "month_version", "false"),
    db_rules.on_update("statement_is_final", "issued_statement", "false"),
    db_rules.on_delete("statement_is_kept", "issued_statement", "false"),
    db_rules.always(
      "version_is_whole",
      "month_version",
      """
        changed_customers = (
          select count(*) from issued_statement
          where month = month_version.month and version = month_version.version)
        """,
    ),
    // A version has names for just the customers in whose statements it changed them.
    db.step(
      "count_renamed_statements",
      "alter table month_version add column renamed_statements bigint not null default 0",
    ),
    db.step(
      "create_issued_names",
      """
        create table issued_names (
          month text collate "C" not null,
          version bigint not null,
          customer_id bigint not null references customer,
          names jsonb not null,
          primary key (month, customer_id, version),
          foreign key (month, version) references month_version);
        create index names_by_version on issued_names (month, version)
        """,
    ),
    db_rules.on_update("names_are_final", "issued_names", "false"),
    db_rules.on_delete("names_are_kept", "issued_names", "false"),
    db_rules.always(
      "version_has_its_names",
      "month_version",
      """
        renamed_statements = (
          select count(*) from issued_names
          where month = month_version.month and version = month_version.version)
        """,
    ),
    // A customer with no issued names goes by the one that they were added with. This is null while
    // that's still their name.
    db.step("add_first_name", "alter table customer add column first_name text"),
    db_rules.on_update(
      "first_name_is_kept",
      "customer",
      "coalesce(new.first_name, new.name) = coalesce(old.first_name, old.name)",
    ),
    // Checking a foreign key locks its customer or account against a new name or token. A version
    // takes long to save, so these are checked as it commits, and nothing waits for the rest.
    db.step(
      "defer_statement_customer",
      """
        alter table issued_statement
        alter constraint issued_statement_customer_id_fkey deferrable initially deferred
        """,
    ).ignorable(),
    db.step(
      "defer_names_customer",
      """
        alter table issued_names
        alter constraint issued_names_customer_id_fkey deferrable initially deferred
        """,
    ).ignorable(),
    db.step(
      "defer_version_account",
      """
        alter table month_version
        alter constraint month_version_account_id_fkey deferrable initially deferred
        """,
    ).ignorable(),
    // The line of requests to close or correct each month, in order of id.
    db.step(
      "create_issuing_place",
      """
        create table issuing_place (
          id bigserial primary key,
          month text collate "C" not null,
          held_until timestamptz not null)
        """,
    ).ignorable(),
  ]
}

// When the transaction began. Every copy of the server goes by the database's clock.
pub fn now(edit tx: db.Tx) -> Moment { row.required(tx.one<Moment>("select now()")) }
