// The tables, and the rules that the database keeps whichever route or program writes to it.
import server/db
import server/db_rules
import server/idempotency_sql

pub type Migrations {}

// At startup the server runs any of these that it hasn't run before. To change a table, add a step
// at the end, and never edit one that has run.
pub Migrations is db.Schema {
  steps = [
    // Another app has another id, so neither starts on the other's database.
    db.app_id("21c77ff4abe18a2a"),
    idempotency_sql.create_table,
    db.step(
      "create_account",
      """
        create table account (
          id bigserial primary key,
          name text not null,
          role text not null,
          token_hash bytea unique);
        insert into account (name, role) values ('admin', 'admin')
        """,
    ),
    db.step(
      "create_facility",
      """
        create table facility (
          code text primary key,
          kind text not null check (kind in ('duct', 'entrance', 'exchange')),
          description text not null)
        """,
    ),
    db.step(
      "create_address",
      """
        create table address (
          id bigserial primary key,
          label text not null,
          label_key text not null unique)
        """,
    ),
    db.step(
      "create_circuit",
      """
        create table circuit (
          id bigserial primary key,
          address_id bigint not null references address,
          reference text not null unique,
          capacity bigint not null check (capacity > 0),
          monthly_cents bigint not null check (monthly_cents >= 0),
          facilities text[] not null,
          is_fully_recorded boolean not null);
        create index circuit_by_address on circuit (address_id, id)
        """,
    ),

    // A path is an array, which can't have a foreign key. So what it names has to stay as it is.
    db_rules.on_delete("facility_is_kept", "facility", "false"),
    db_rules.on_update(
      "facility_keeps_its_code_and_kind",
      "facility",
      "new.code = old.code and new.kind = old.kind",
    ),
    db.step(
      "create_customer",
      "create table customer (id bigserial primary key, name text not null)",
    ),
  ]
}
