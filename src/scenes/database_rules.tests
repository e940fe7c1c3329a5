// The database refuses a write that breaks one of its rules, whichever program sends it.
import server/scenarios
import ../main
import ./helpers {
  LostOrder, Site, add_circuit, admin, affected, execute, ids_in, is_refused_by, lost_orders,
  post_move, post_order, reroute, set_up_lost_order, set_up_pair, set_up_shared_exchange,
  set_up_site, sharing, with_gaps, with_server, worsened_orders,
}

with main

test "the database refuses a write that breaks a rule, whoever sends it" {
  with_server(() => {
    Site { a, b, .. } = set_up_pair()
    expect post_order(admin(), (a, b), (10, 5)).status() == 201
    expect is_refused_by("calls_fit_capacity", "update circuit set capacity = 4 where id = {b}")
    expect is_refused_by("calls_fit_capacity", "update service_order set calls = 31")
    expect is_refused_by("calls_fit_capacity", "update service_order set backup_calls = 31")
    expect is_refused_by("two_circuits", "update service_order set backup_id = main_id")
    expect is_refused_by("standing_agrees_with_paths", "update service_order set standing = 'lost'")
    expect is_refused_by(
      "standing_agrees_with_paths",
      "update circuit set facilities = array['E1', 'D1', 'X1']",
    )
    expect is_refused_by(
      "standing_agrees_with_paths",
      "update circuit set is_fully_recorded = false where id = {each(a, b)}",
    )
    expect is_refused_by("facility_is_kept", "delete from facility")
    expect is_refused_by("facility_keeps_its_code", "update facility set code = code || '-OLD'")
    expect is_refused_by("new_kind_leaves_no_gap", "update facility set kind = 'duct'")
  })
}

test "the database lets a facility change its kind, unless a fully recorded path needs it" {
  with_server(() => {
    address = set_up_site()
    _ = add_circuit(address, "A", "E1 D1 D2 X1")
    _ = add_circuit(address, "B", "E3 D3 X3 ?")
    rule = "new_kind_leaves_no_gap"
    for code in ["E1", "X1"] {
      expect is_refused_by(rule, "update facility set kind = 'duct' where code = {code}")
    }

    expect is_refused_by(rule, "update facility set kind = 'exchange' where kind = 'duct'")
    execute("update facility set description = 'Mill Lane'")
    execute("update facility set kind = 'exchange' where code in ('D1', 'D3', 'E2')")
    expect is_refused_by(rule, "update facility set kind = 'exchange' where code = 'D2'")
  })
}

test "the database takes a path as fully recorded only if it lists each kind of facility" {
  with_server(() => {
    Site { address, a, .. } = set_up_pair()
    for (path, is_full) in [
      ("", true),
      ("D1 X1", true),
      ("E1 X1", true),
      ("E1 D1", true),
      ("D1 D2 D3", true),
      ("E1 D1 X1 d2", true),
      ("D9", false),
      ("D1 D1", false),
    ] {
      expect is_refused_by(
        "path_is_valid_when_added",
        """
          insert into circuit
            (address_id, reference, capacity, monthly_cents, facilities, is_fully_recorded)
          values ({address}, 'C', 1, 0, string_to_array({path}, ' '), {is_full})
          """,
      )
      expect is_refused_by(
        "path_is_valid_when_changed",
        """
          update circuit set facilities = string_to_array({path}, ' '), is_fully_recorded = {is_full}
          where id = {a}
          """,
      )
    }

    partial = add_circuit(address, "C", "E3 ?")
    expect is_refused_by(
      "path_is_valid_when_changed",
      "update circuit set is_fully_recorded = true where id = {partial}",
    )
    expect is_refused_by(
      "path_is_valid_when_changed",
      "update circuit set facilities[4] = null where id = {a}",
    )
  })
}

test "the database takes another path only with the next version" {
  with_server(() => {
    Site { a, .. } = set_up_pair()
    rule = "new_path_has_next_version"
    expect reroute(a, "E1 D1 X1").status() == 200
    expect is_refused_by(rule, "update circuit set facilities = array['E3', 'D3', 'X3']")
    expect is_refused_by(rule, "update circuit set is_fully_recorded = false")
    for version in [1, 4] {
      expect is_refused_by(rule, "update circuit set path_version = {version} where id = {a}")
    }
  })
}

test "the database keeps a lost order listed, and lists none that had nothing to lose" {
  with_server(() => {
    Site { address, a, b } = set_up_pair()
    c = add_circuit(address, "C", "E3 D1 X3")
    order = post_order(admin(), (a, b)).int_at("id")
    risky = post_order(admin(), (a, c), accepted: `{"shared":["D1"]}`).int_at("id")

    // This is a reroute that would hide its victim.
    expect is_refused_by(
      "standing_follows_history_since_sale",
      """
        with moved as (update circuit set facilities = array['E2', 'D1', 'X2'] where id = {b})
        update service_order set standing = 'never_separate', is_worsened = true where id = {order}
        """,
    )

    expect ids_in(reroute(b, "E2 D1 X2"), "lost_separation") == [order]
    for (id, standing, is_worsened) in [(order, "never_separate", true), (risky, "lost", false)] {
      expect is_refused_by(
        "standing_follows_history_since_sale",
        "update service_order set standing = {standing}, is_worsened = {is_worsened} where id = {id}",
      )
    }

    expect is_refused_by(
      "new_order_has_lost_nothing",
      """
        insert into service_order
          (customer_id, address_id, main_id, backup_id, calls, backup_calls, standing)
        values (1, {address}, {a}, {c}, 1, 1, 'lost')
        """,
    )
    expect lost_orders() == [order]
  })
}

test "the database marks an order as worsened exactly when it has an unaccepted risk" {
  with_server(() => {
    Site { a, b, .. } = set_up_shared_exchange()
    order = post_order(admin(), (a, b), accepted: sharing("X1")).int_at("id")
    rule = "worsened_agrees_with_paths"
    expect is_refused_by(rule, "update service_order set is_worsened = true")
    for id in [a, b] {
      expect is_refused_by(rule, "update circuit set is_fully_recorded = false where id = {id}")
      expect is_refused_by(
        rule,
        "update circuit set facilities = array['E3', 'D1', 'D2', 'X1'] where id = {id}",
      )
    }

    expect affected(reroute(b, "E2 D1 X1")) == "worsened [{order}]"
    expect is_refused_by(rule, "update service_order set is_worsened = false")
    expect is_refused_by(
      "accepted_risks_are_kept_or_recorded",
      "update service_order set accepted_shared = array['D1', 'X1'], is_worsened = false",
    )
    expect is_refused_by(
      "accepted_risks_are_kept_or_recorded",
      "update service_order set accepted_unrecorded = array[main_id]",
    )
  })
}

test "the database has a path accepted until it's fully recorded, and no longer" {
  with_server(() => {
    Site { a, b, .. } = set_up_shared_exchange()
    id = each(a, b)
    expect reroute(id, "E3 D3 X1 ?").status() == 200
    expect post_order(admin(), (a, b), accepted: with_gaps("X1", [id])).status() == 201
    expect is_refused_by(
      "accepted_paths_are_unrecorded",
      "update circuit set is_fully_recorded = true, path_version = path_version + 1 where id = {id}",
    )
    expect is_refused_by(
      "accepted_risks_are_kept_or_recorded",
      "update service_order set accepted_unrecorded = array[]::bigint[], is_worsened = true",
    )
  })
}

test "the database lets an order change its pair or forget its past only by a whole sale" {
  with_server(() => {
    Site { address, a, b } = set_up_pair()
    c = add_circuit(address, "C", "E3 D3 X3")
    order = post_order(admin(), (a, b)).int_at("id")
    for change in ["main", "backup"] {
      (main, backup) = if change == "main" { (c, b) } else { (a, c) }
      expect is_refused_by(
        "pair_is_kept_until_sale",
        "update service_order set main_id = {main}, backup_id = {backup}",
      )
    }

    expect affected(reroute(b, "E2 D1 X1")) == "lost_separation [{order}]"
    for (rule, standing, accepted, is_worsened) in [
      ("sale_leaves_nothing_unaccepted", "lost", "D1 X1", false),
      ("sale_leaves_nothing_unaccepted", "never_separate", "D1", true),
      ("worsened_agrees_with_paths", "never_separate", "D1", false),
      ("standing_agrees_with_paths", "separate", "D1 X1", false),
    ] {
      expect is_refused_by(rule, """
        update service_order set sale_number = 2, standing = {standing},
          accepted_shared = string_to_array({accepted}, ' '), is_worsened = {is_worsened}
        """)
    }

    execute("""
      update service_order
      set sale_number = 2, standing = 'never_separate', accepted_shared = array['D1', 'X1']
      """)
    expect lost_orders().is_empty() and worsened_orders().is_empty()
  })
}

test "the database keeps a move as it was recorded, for as long as its order stands" {
  with_server(() => {
    LostOrder { order, .. } = set_up_lost_order()
    expect post_move(order, `{}`).status() == 200
    expect is_refused_by("move_is_final", "update order_move set order_after = order_before")
    expect is_refused_by("move_goes_with_its_order", "delete from order_move")
  })
}
