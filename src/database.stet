// The tables, and the rules that the database keeps whichever route or program writes to it.
import server/db
import server/db_rules
import server/idempotency_sql

pub type Migrations {}

// At startup the server runs any of these that it hasn't run before. To change a table, add a step
// at the end, and never edit one that has run.
pub Migrations is db.Schema {
  steps = [
    // Another app has another id, so neither starts on the other's database.
    db.app_id("21c77ff4abe18a2a"),
    idempotency_sql.create_table,
    db.step(
      "create_account",
      """
        create table account (
          id bigserial primary key,
          name text not null,
          role text not null,
          token_hash bytea unique);
        insert into account (name, role) values ('admin', 'admin')
        """,
    ),
    db.step(
      "create_facility",
      """
        create table facility (
          code text primary key,
          kind text not null check (kind in ('duct', 'entrance', 'exchange')),
          description text not null)
        """,
    ),
    db.step(
      "create_address",
      """
        create table address (
          id bigserial primary key,
          label text not null,
          label_key text not null unique)
        """,
    ),
    db.step(
      "create_circuit",
      """
        create table circuit (
          id bigserial primary key,
          address_id bigint not null references address,
          reference text not null unique,
          capacity bigint not null check (capacity > 0),
          monthly_cents bigint not null check (monthly_cents >= 0),
          facilities text[] not null,
          is_fully_recorded boolean not null);
        create index circuit_by_address on circuit (address_id, id)
        """,
    ),

    // A path is an array, which can't have a foreign key. So what it names has to stay registered.
    db_rules.on_delete("facility_is_kept", "facility", "false"),
    db_rules.on_update(
      "facility_keeps_its_code_and_kind",
      "facility",
      "new.code = old.code and new.kind = old.kind",
    ),
    db.step(
      "create_customer",
      "create table customer (id bigserial primary key, name text not null)",
    ),
    db.step(
      "create_service_order",
      """
        alter table circuit add unique (id, address_id);
        create table service_order (
          id bigserial primary key,
          customer_id bigint not null references customer,
          address_id bigint not null,
          main_id bigint not null,
          backup_id bigint not null,
          calls bigint not null check (calls > 0),
          backup_calls bigint not null check (backup_calls > 0),
          standing text not null check (standing in ('separate', 'lost', 'never_separate')),
          constraint two_circuits check (main_id <> backup_id),
          foreign key (main_id, address_id) references circuit (id, address_id),
          foreign key (backup_id, address_id) references circuit (id, address_id));
        create index order_by_customer on service_order (customer_id, id);
        create index order_by_main on service_order (main_id);
        create index order_by_backup on service_order (backup_id)
        """,
    ),

    // The handlers check these first, so one is only broken by a bug or by another program.
    db_rules.always(
      "calls_fit_capacity",
      "circuit",
      """
        capacity >= (select coalesce(sum(calls), 0) from service_order where main_id = circuit.id)
          + (select coalesce(sum(backup_calls), 0) from service_order where backup_id = circuit.id)
        """,
    ),
    db_rules.always(
      "standing_matches_paths",
      "service_order",
      """
        (standing = 'separate') = exists (
          select 1 from circuit main, circuit backup
          where main.id = service_order.main_id and backup.id = service_order.backup_id
            and main.is_fully_recorded and backup.is_fully_recorded
            and not (main.facilities && backup.facilities))
        """,
    ),
    db.step(
      "index_order_standing",
      "create index order_by_standing on service_order (standing, id)",
    ),

    // `standing_matches_paths` can't tell `lost` from `never_separate`, which depends on the past.
    // Earlier builds keep these rules too.
    db_rules.on_insert("new_order_has_lost_nothing", "service_order", "new.standing <> 'lost'")
      .ignorable(),
    db_rules.on_update(
      "standing_follows_history",
      "service_order",
      """
        new.standing in (old.standing, 'separate')
          or (old.standing = 'separate' and new.standing = 'lost')
        """,
    ).ignorable(),

    // These check a path when it's written. `new_kind_leaves_no_gap` keeps it valid from then on.
    db_rules.on_insert("path_is_valid_when_added", "circuit", new_path_is_valid).ignorable(),
    db_rules.on_update("path_is_valid_when_changed", "circuit", new_path_is_valid).ignorable(),

    // The first account's token is a setting. One that's stored for it moves to an account of its
    // own, where it still works and can be revoked.
    db.step(
      "first_account_stores_no_token",
      """
        with cleared as (
          update account set token_hash = null from account stored
          where account.id = 1 and stored.id = 1 and stored.token_hash is not null
          returning stored.token_hash)
        insert into account (name, role, token_hash)
        select 'admin (issued token)', 'admin', token_hash from cleared;
        alter table account add constraint token_is_a_setting check (id <> 1 or token_hash is null)
        """,
    ).ignorable(),

    // This says what `standing_matches_paths` did. But `&&` compares every two codes, for each of a
    // rerouted circuit's orders, and other writers wait meanwhile. `intersect` hashes or sorts
    // them.
    db_rules.always(
      "standing_agrees_with_paths",
      "service_order",
      """
        (standing = 'separate') = exists (
          select 1 from circuit main, circuit backup
          where main.id = service_order.main_id and backup.id = service_order.backup_id
            and main.is_fully_recorded and backup.is_fully_recorded
            and not exists (
              select unnest(main.facilities) intersect select unnest(backup.facilities)))
        """,
    ).ignorable(),
    db_rules.drop("standing_matches_paths").ignorable(),

    // Earlier orders have no record of what was accepted, so one that was never separate is taken
    // to have accepted the risks that it has now. Earlier builds can't keep these columns right.
    db.step(
      "add_accepted_risks",
      """
        alter table service_order
          add column accepted_shared text[] not null default '\{}',
          add column accepted_unrecorded bigint[] not null default '\{}',
          add column is_worsened boolean not null default false;
        create index order_by_worsened on service_order (is_worsened, id);
        update service_order set
          accepted_shared = array(
            select unnest(facilities) from circuit where id = main_id
            intersect select unnest(facilities) from circuit where id = backup_id),
          accepted_unrecorded = array(
            select id from circuit where id in (main_id, backup_id) and not is_fully_recorded)
        where standing = 'never_separate'
        """,
    ).block_rollback(),

    // The mark is stored so that a list can find worsened orders without comparing every path.
    db_rules.always(
      "worsened_agrees_with_paths",
      "service_order",
      """
        is_worsened = (standing = 'never_separate' and exists (
          select 1 from circuit main, circuit backup
          where main.id = service_order.main_id and backup.id = service_order.backup_id
            and (not (main.is_fully_recorded or main.id = any(service_order.accepted_unrecorded))
              or not (backup.is_fully_recorded or backup.id = any(service_order.accepted_unrecorded))
              or exists (
                select unnest(main.facilities) intersect select unnest(backup.facilities)
                except select unnest(service_order.accepted_shared)))))
        """,
    ),
    db_rules.on_update(
      "accepted_risks_are_kept",
      "service_order",
      "new.accepted_shared = old.accepted_shared and new.accepted_unrecorded = old.accepted_unrecorded",
    ),

    // Addresses that were recorded before keys ignored spacing may turn out to have one key, and
    // they all stay. `addresses.renew_keys` numbers them from 0. A new address always has 0, so
    // it can't be another twin.
    db.step(
      "number_twin_addresses",
      """
        alter table address
          add column twin_number bigint,
          drop constraint address_label_key_key,
          add constraint address_label_key_key unique (label_key, twin_number)
        """,
    ).block_rollback(),

    // A move can sell an order anew, and then its past no longer counts. It says so by raising
    // `sale_number`. Earlier builds never do, and keep these rules too.
    db.step(
      "add_sale_number",
      "alter table service_order add column sale_number bigint not null default 1",
    ).ignorable(),
    db_rules.on_update(
      "standing_follows_history_since_sale",
      "service_order",
      """
        new.sale_number <> old.sale_number
          or new.standing in (old.standing, 'separate')
          or (old.standing = 'separate' and new.standing = 'lost')
        """,
    ).ignorable(),
    db_rules.on_update(
      "accepted_risks_are_kept_until_sale",
      "service_order",
      """
        new.sale_number <> old.sale_number
          or (new.accepted_shared = old.accepted_shared
            and new.accepted_unrecorded = old.accepted_unrecorded)
        """,
    ).ignorable(),
    db_rules.on_update(
      "pair_is_kept_until_sale",
      "service_order",
      """
        new.sale_number <> old.sale_number
          or (new.main_id in (old.main_id, old.backup_id)
            and new.backup_id in (old.main_id, old.backup_id))
        """,
    ).ignorable(),
    db_rules.on_update(
      "sale_leaves_nothing_unaccepted",
      "service_order",
      "new.sale_number = old.sale_number or (new.standing <> 'lost' and not new.is_worsened)",
    ).ignorable(),
    db_rules.drop("standing_follows_history").ignorable(),
    db_rules.drop("accepted_risks_are_kept").ignorable(),

    // The order is kept as the JSON that was shown, so no later change to a path or to this program
    // alters it, and it holds on to no circuit.
    db.step(
      "create_order_move",
      """
        create table order_move (
          id bigserial primary key,
          order_id bigint not null references service_order on delete cascade,
          account_id bigint not null references account,
          moved_at timestamptz not null,
          order_before text not null,
          order_after text not null);
        create index move_by_order on order_move (order_id, id)
        """,
    ).ignorable(),
    db_rules.on_update("move_is_final", "order_move", "false").ignorable(),
    db_rules.on_delete(
      "move_goes_with_its_order",
      "order_move",
      "not exists (select 1 from service_order where id = old.order_id)",
    ).ignorable(),

    // A facility's kind can be corrected, unless a fully recorded path has no other of the old one.
    // With `= any` in place of the join, Postgres may compare every facility with every listed
    // code. Earlier builds never change a facility, and read its kind afresh for each path.
    db_rules.on_update("facility_keeps_its_code", "facility", "new.code = old.code").ignorable(),
    db_rules.on_update(
      "new_kind_leaves_no_gap",
      "facility",
      """
        new.kind = old.kind or not exists (
          select 1 from circuit
          where is_fully_recorded and new.code = any(facilities) and not exists (
            select 1 from unnest(circuit.facilities) listed (code)
            join facility on facility.code = listed.code where facility.kind = old.kind))
        """,
    ).ignorable(),
    db_rules.drop("facility_keeps_its_code_and_kind").ignorable(),

    // One version never stands for two paths. Earlier builds reroute without raising it.
    db.step(
      "add_path_version",
      "alter table circuit add column path_version bigint not null default 1",
    ).block_rollback(),
    db_rules.on_update(
      "new_path_has_next_version",
      "circuit",
      """
        new.path_version = old.path_version + 1
          or (new.path_version = old.path_version and new.facilities = old.facilities
            and new.is_fully_recorded = old.is_fully_recorded)
        """,
    ),

    // An unrecorded path is only accepted until it's fully recorded. So when a path loses its
    // record, no order has accepted that, and the rules above have each of them lost or worsened.
    db_rules.on_update(
      "accepted_risks_are_kept_or_recorded",
      "service_order",
      """
        new.sale_number <> old.sale_number
          or (new.accepted_shared = old.accepted_shared
            and new.accepted_unrecorded <@ old.accepted_unrecorded
            and not exists (
              select 1 from circuit
              where id = any(old.accepted_unrecorded) and id <> all(new.accepted_unrecorded)
                and not is_fully_recorded))
        """,
    ).ignorable(),
    db_rules.drop("accepted_risks_are_kept_until_sale").ignorable(),
    db.step(
      "end_acceptance_of_recorded_paths",
      """
        update service_order set accepted_unrecorded = array(
          select id from circuit
          where id = any(service_order.accepted_unrecorded) and not is_fully_recorded)
        where exists (
          select 1 from circuit
          where id = any(service_order.accepted_unrecorded) and is_fully_recorded)
        """,
    ).block_rollback(),
    db_rules.always(
      "accepted_paths_are_unrecorded",
      "service_order",
      """
        not exists (
          select 1 from circuit main, circuit backup
          where main.id = service_order.main_id and backup.id = service_order.backup_id
            and ((main.is_fully_recorded and main.id = any(service_order.accepted_unrecorded))
              or (backup.is_fully_recorded and backup.id = any(service_order.accepted_unrecorded))))
        """,
    ),

    // Keys now ignore the dot of an i, Greek accents and some look-alikes, so this has
    // `addresses.renew_keys` make them again. Earlier builds would store and look for the old ones.
    db.step("renew_keys_for_look_alikes", "update address set twin_number = null").block_rollback(),
  ]
}

// Each facility is registered and named once, and a path that's fully recorded has all three
// kinds. This is part of two steps, so it can't be edited either.
const new_path_is_valid: Literal = """
  (select count(*) = cardinality(new.facilities)
      and (count(distinct kind) = 3 or not new.is_fully_recorded)
    from facility where code = any(new.facilities))
  """
