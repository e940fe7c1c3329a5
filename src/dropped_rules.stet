// Rules that are no longer in force. A migration that has run can't be edited or removed, so a new
// database still makes each of these, and then drops it. database_rules.stet has today's rules.
import server/db
import server/db_rules

// Replaced by `facility_keeps_its_code` and `new_kind_leaves_no_gap`, so that a kind can be
// corrected.
pub const facility_keeps_its_code_and_kind: db.Step = db_rules.on_update(
  "facility_keeps_its_code_and_kind",
  "facility",
  "new.code = old.code and new.kind = old.kind",
)

// Replaced by `standing_agrees_with_paths`, which says the same and is quicker to check.
pub const standing_matches_paths: db.Step = db_rules.always(
  "standing_matches_paths",
  "service_order",
  """
    (standing = 'separate') = exists (
      select 1 from circuit main, circuit backup
      where main.id = service_order.main_id and backup.id = service_order.backup_id
        and main.is_fully_recorded and backup.is_fully_recorded
        and not (main.facilities && backup.facilities))
    """,
)

// Replaced by `standing_follows_history_since_sale`, so that a move can sell an order anew.
pub const standing_follows_history: db.Step = db_rules.on_update(
  "standing_follows_history",
  "service_order",
  """
    new.standing in (old.standing, 'separate')
      or (old.standing = 'separate' and new.standing = 'lost')
    """,
)

// Replaced by `accepted_risks_are_kept_until_sale`, so that a new sale can accept other risks.
pub const accepted_risks_are_kept: db.Step = db_rules.on_update(
  "accepted_risks_are_kept",
  "service_order",
  "new.accepted_shared = old.accepted_shared and new.accepted_unrecorded = old.accepted_unrecorded",
)

// Replaced by `accepted_risks_are_kept_or_recorded`, so that recording a path ends its acceptance.
pub const accepted_risks_are_kept_until_sale: db.Step = db_rules.on_update(
  "accepted_risks_are_kept_until_sale",
  "service_order",
  """
    new.sale_number <> old.sale_number
      or (new.accepted_shared = old.accepted_shared
        and new.accepted_unrecorded = old.accepted_unrecorded)
    """,
)
