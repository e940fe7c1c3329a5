// The rules that the database keeps today, at every commit, whichever route or program writes. The
// handlers check them first, so one is only broken by a bug or by another program. The tables'
// own constraints are in database.stet.
//
// Each rule is a migration that has run, so never edit one. To replace it, add another, drop it in
// database.stet, and move it to dropped_rules.stet.
import server/db
import server/db_rules

// ## Facilities

// A path is an array, which can't have a foreign key. So what it names has to stay registered.
pub const facility_is_kept: db.Step = db_rules.on_delete("facility_is_kept", "facility", "false")

pub const facility_keeps_its_code: db.Step =
  db_rules.on_update("facility_keeps_its_code", "facility", "new.code = old.code")

// A facility's kind can be corrected, unless a fully recorded path has no other of the old one.
// With `= any` in place of the join, Postgres may compare every facility with every listed code.
pub const new_kind_leaves_no_gap: db.Step = db_rules.on_update(
  "new_kind_leaves_no_gap",
  "facility",
  """
    new.kind = old.kind or not exists (
      select 1 from circuit
      where is_fully_recorded and new.code = any(facilities) and not exists (
        select 1 from unnest(circuit.facilities) listed (code)
        join facility on facility.code = listed.code where facility.kind = old.kind))
    """,
)

// ## Circuits

pub const calls_fit_capacity: db.Step = db_rules.always(
  "calls_fit_capacity",
  "circuit",
  """
    capacity >= (select coalesce(sum(calls), 0) from service_order where main_id = circuit.id)
      + (select coalesce(sum(backup_calls), 0) from service_order where backup_id = circuit.id)
    """,
)

// Each facility is registered and named once, and a path that's fully recorded has all three
// kinds.
const new_path_is_valid: Literal = """
  (select count(*) = cardinality(new.facilities)
      and (count(distinct kind) = 3 or not new.is_fully_recorded)
    from facility where code = any(new.facilities))
  """

// These two check a path when it's written. `new_kind_leaves_no_gap` keeps it valid from then on.
pub const path_is_valid_when_added: db.Step =
  db_rules.on_insert("path_is_valid_when_added", "circuit", new_path_is_valid)

pub const path_is_valid_when_changed: db.Step =
  db_rules.on_update("path_is_valid_when_changed", "circuit", new_path_is_valid)

// One version never stands for two paths.
pub const new_path_has_next_version: db.Step = db_rules.on_update(
  "new_path_has_next_version",
  "circuit",
  """
    new.path_version = old.path_version + 1
      or (new.path_version = old.path_version and new.facilities = old.facilities
        and new.is_fully_recorded = old.is_fully_recorded)
    """,
)

// ## An order's standing

// `intersect` hashes or sorts the codes. `&&` would compare every two, for each of a rerouted
// circuit's orders, while other writers wait.
pub const standing_agrees_with_paths: db.Step = db_rules.always(
  "standing_agrees_with_paths",
  "service_order",
  """
    (standing = 'separate') = exists (
      select 1 from circuit main, circuit backup
      where main.id = service_order.main_id and backup.id = service_order.backup_id
        and main.is_fully_recorded and backup.is_fully_recorded
        and not exists (
          select unnest(main.facilities) intersect select unnest(backup.facilities)))
    """,
)

// `standing_agrees_with_paths` can't tell `lost` from `never_separate`, which depends on the past.
// This rule and the next one do.
pub const new_order_has_lost_nothing: db.Step =
  db_rules.on_insert("new_order_has_lost_nothing", "service_order", "new.standing <> 'lost'")

// A move can sell an order anew, and then its past no longer counts. It says so by raising
// `sale_number`.
pub const standing_follows_history_since_sale: db.Step = db_rules.on_update(
  "standing_follows_history_since_sale",
  "service_order",
  """
    new.sale_number <> old.sale_number
      or new.standing in (old.standing, 'separate')
      or (old.standing = 'separate' and new.standing = 'lost')
    """,
)

pub const pair_is_kept_until_sale: db.Step = db_rules.on_update(
  "pair_is_kept_until_sale",
  "service_order",
  """
    new.sale_number <> old.sale_number
      or (new.main_id in (old.main_id, old.backup_id)
        and new.backup_id in (old.main_id, old.backup_id))
    """,
)

pub const sale_leaves_nothing_unaccepted: db.Step = db_rules.on_update(
  "sale_leaves_nothing_unaccepted",
  "service_order",
  "new.sale_number = old.sale_number or (new.standing <> 'lost' and not new.is_worsened)",
)

// ## An order's accepted risks

// The mark is stored so that a list can find worsened orders without comparing every path.
pub const worsened_agrees_with_paths: db.Step = db_rules.always(
  "worsened_agrees_with_paths",
  "service_order",
  """
    is_worsened = (standing = 'never_separate' and exists (
      select 1 from circuit main, circuit backup
      where main.id = service_order.main_id and backup.id = service_order.backup_id
        and (not (main.is_fully_recorded or main.id = any(service_order.accepted_unrecorded))
          or not (backup.is_fully_recorded or backup.id = any(service_order.accepted_unrecorded))
          or exists (
            select unnest(main.facilities) intersect select unnest(backup.facilities)
            except select unnest(service_order.accepted_shared)))))
    """,
)

pub const accepted_risks_are_kept_or_recorded: db.Step = db_rules.on_update(
  "accepted_risks_are_kept_or_recorded",
  "service_order",
  """
    new.sale_number <> old.sale_number
      or (new.accepted_shared = old.accepted_shared
        and new.accepted_unrecorded <@ old.accepted_unrecorded
        and not exists (
          select 1 from circuit
          where id = any(old.accepted_unrecorded) and id <> all(new.accepted_unrecorded)
            and not is_fully_recorded))
    """,
)

// An unrecorded path is only accepted until it's fully recorded. So when a path loses its record,
// no order has accepted that, and the rules above have each of them lost or worsened.
pub const accepted_paths_are_unrecorded: db.Step = db_rules.always(
  "accepted_paths_are_unrecorded",
  "service_order",
  """
    not exists (
      select 1 from circuit main, circuit backup
      where main.id = service_order.main_id and backup.id = service_order.backup_id
        and ((main.is_fully_recorded and main.id = any(service_order.accepted_unrecorded))
          or (backup.is_fully_recorded and backup.id = any(service_order.accepted_unrecorded))))
    """,
)

// ## Moves

pub const move_is_final: db.Step = db_rules.on_update("move_is_final", "order_move", "false")

pub const move_goes_with_its_order: db.Step = db_rules.on_delete(
  "move_goes_with_its_order",
  "order_move",
  "not exists (select 1 from service_order where id = old.order_id)",
)
