// The tables, and the order in which the database was built up. database_rules.stet has the rules
// that are in force, and dropped_rules.stet those that a later step ends.
import server/db
import server/db_rules
import server/idempotency_sql
import ./database_rules as rules
import ./dropped_rules as dropped

pub type Migrations {}

// At startup the server runs any of these that it hasn't run before. To change a table, add a step
// at the end, and never edit one that has run.
pub Migrations is db.Schema {
  steps = [
    // Another app has another id, so neither starts on the other's database.
    db.app_id("21c77ff4abe18a2a"),
    idempotency_sql.create_table,
    db.step(
      "create_account",
      """
        create table account (
          id bigserial primary key,
          name text not null,
          role text not null,
          token_hash bytea unique);
        insert into account (name, role) values ('admin', 'admin')
        """,
    ),
    db.step(
      "create_facility",
      """
        create table facility (
          code text primary key,
          kind text not null check (kind in ('duct', 'entrance', 'exchange')),
          description text not null)
        """,
    ),
    db.step(
      "create_address",
      """
        create table address (
          id bigserial primary key,
          label text not null,
          label_key text not null unique)
        """,
    ),
    db.step(
      "create_circuit",
      """
        create table circuit (
          id bigserial primary key,
          address_id bigint not null references address,
          reference text not null unique,
          capacity bigint not null check (capacity > 0),
          monthly_cents bigint not null check (monthly_cents >= 0),
          facilities text[] not null,
          is_fully_recorded boolean not null);
        create index circuit_by_address on circuit (address_id, id)
        """,
    ),
    rules.facility_is_kept,
    dropped.facility_keeps_its_code_and_kind,
    db.step(
      "create_customer",
      "create table customer (id bigserial primary key, name text not null)",
    ),
    db.step(
      "create_service_order",
      """
        alter table circuit add unique (id, address_id);
        create table service_order (
          id bigserial primary key,
          customer_id bigint not null references customer,
          address_id bigint not null,
          main_id bigint not null,
          backup_id bigint not null,
          calls bigint not null check (calls > 0),
          backup_calls bigint not null check (backup_calls > 0),
          standing text not null check (standing in ('separate', 'lost', 'never_separate')),
          constraint two_circuits check (main_id <> backup_id),
          foreign key (main_id, address_id) references circuit (id, address_id),
          foreign key (backup_id, address_id) references circuit (id, address_id));
        create index order_by_customer on service_order (customer_id, id);
        create index order_by_main on service_order (main_id);
        create index order_by_backup on service_order (backup_id)
        """,
    ),
    rules.calls_fit_capacity,
    dropped.standing_matches_paths,
    db.step(
      "index_order_standing",
      "create index order_by_standing on service_order (standing, id)",
    ),

    // Earlier builds keep these rules too.
    rules.new_order_has_lost_nothing.ignorable(),
    dropped.standing_follows_history.ignorable(),
    rules.path_is_valid_when_added.ignorable(),
    rules.path_is_valid_when_changed.ignorable(),

    // The first account's token is a setting. One that's stored for it moves to an account of its
    // own, where it still works and can be revoked.
    db.step(
      "first_account_stores_no_token",
      """
        with cleared as (
          update account set token_hash = null from account stored
          where account.id = 1 and stored.id = 1 and stored.token_hash is not null
          returning stored.token_hash)
        insert into account (name, role, token_hash)
        select 'admin (issued token)', 'admin', token_hash from cleared;
        alter table account add constraint token_is_a_setting check (id <> 1 or token_hash is null)
        """,
    ).ignorable(),
    rules.standing_agrees_with_paths.ignorable(),
    db_rules.drop("standing_matches_paths").ignorable(),

    // Earlier orders have no record of what was accepted, so one that was never separate is taken
    // to have accepted the risks that it has now. Earlier builds can't keep these columns right.
    db.step(
      "add_accepted_risks",
      """
        alter table service_order
          add column accepted_shared text[] not null default '\{}',
          add column accepted_unrecorded bigint[] not null default '\{}',
          add column is_worsened boolean not null default false;
        create index order_by_worsened on service_order (is_worsened, id);
        update service_order set
          accepted_shared = array(
            select unnest(facilities) from circuit where id = main_id
            intersect select unnest(facilities) from circuit where id = backup_id),
          accepted_unrecorded = array(
            select id from circuit where id in (main_id, backup_id) and not is_fully_recorded)
        where standing = 'never_separate'
        """,
    ).block_rollback(),
    rules.worsened_agrees_with_paths,
    dropped.accepted_risks_are_kept,

    // Addresses that were recorded before keys ignored spacing may turn out to have one key, and
    // they all stay. `addresses.renew_keys` numbers them from 0. A new address always has 0, so
    // it can't be another twin.
    db.step(
      "number_twin_addresses",
      """
        alter table address
          add column twin_number bigint,
          drop constraint address_label_key_key,
          add constraint address_label_key_key unique (label_key, twin_number)
        """,
    ).block_rollback(),

    // Earlier builds never raise `sale_number`, so they keep these rules too.
    db.step(
      "add_sale_number",
      "alter table service_order add column sale_number bigint not null default 1",
    ).ignorable(),
    rules.standing_follows_history_since_sale.ignorable(),
    dropped.accepted_risks_are_kept_until_sale.ignorable(),
    rules.pair_is_kept_until_sale.ignorable(),
    rules.sale_leaves_nothing_unaccepted.ignorable(),
    db_rules.drop("standing_follows_history").ignorable(),
    db_rules.drop("accepted_risks_are_kept").ignorable(),

    // The order is kept as the JSON that was shown, so no later change to a path or to this program
    // alters it, and it holds on to no circuit.
    db.step(
      "create_order_move",
      """
        create table order_move (
          id bigserial primary key,
          order_id bigint not null references service_order on delete cascade,
          account_id bigint not null references account,
          moved_at timestamptz not null,
          order_before text not null,
          order_after text not null);
        create index move_by_order on order_move (order_id, id)
        """,
    ).ignorable(),
    rules.move_is_final.ignorable(),
    rules.move_goes_with_its_order.ignorable(),

    // Earlier builds never change a facility, and read its kind afresh for each path.
    rules.facility_keeps_its_code.ignorable(),
    rules.new_kind_leaves_no_gap.ignorable(),
    db_rules.drop("facility_keeps_its_code_and_kind").ignorable(),

    // Earlier builds reroute without raising the version.
    db.step(
      "add_path_version",
      "alter table circuit add column path_version bigint not null default 1",
    ).block_rollback(),
    rules.new_path_has_next_version,

    // From here on, an unrecorded path is only accepted until it's fully recorded.
    rules.accepted_risks_are_kept_or_recorded.ignorable(),
    db_rules.drop("accepted_risks_are_kept_until_sale").ignorable(),
    db.step(
      "end_acceptance_of_recorded_paths",
      """
        update service_order set accepted_unrecorded = array(
          select id from circuit
          where id = any(service_order.accepted_unrecorded) and not is_fully_recorded)
        where exists (
          select 1 from circuit
          where id = any(service_order.accepted_unrecorded) and is_fully_recorded)
        """,
    ).block_rollback(),
    rules.accepted_paths_are_unrecorded,

    // Keys now ignore the dot of an i, Greek accents and some look-alikes, so this has
    // `addresses.renew_keys` make them again. Earlier builds would store and look for the old ones.
    db.step("renew_keys_for_look_alikes", "update address set twin_number = null").block_rollback(),
  ]
}
