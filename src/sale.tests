import ./samples { circuit }

const needs = Needs { calls: 20, backup_calls: 5 }

test "each circuit needs room for its own share, and can be filled exactly" {
  main = Circuit { ..circuit(1, "E1 D1 X1"), committed: each(10, 11) }
  backup = Circuit { ..circuit(2, "E2 D2 X2"), committed: each(25, 26) }
  expected: Refusal? = match (main.committed, backup.committed) {
    (10, 25) => none
    (10, _) => :backup_is_full
    else => :main_is_full
  }

  expect refusal(main, backup, needs, Risks {}) == expected
  expect can_carry(main, backup, needs) == (expected is none)
}

test "a backup is another circuit at the same address" {
  main = circuit(1, "E1 D1 X1")
  elsewhere = Circuit { ..circuit(2, "E2 D2 X2"), address_id: 2 }
  expect refusal(main, main, needs, separation.risks_of(main, main)) == :same_circuit
  expect refusal(main, elsewhere, needs, Risks {}) == :different_addresses
}

test "a pair that isn't separate is sold only if every risk is accepted" {
  (main, backup) = (circuit(1, "E1 D1 X1"), circuit(2, "E1 D1 ?"))
  risks = separation.risks_of(main, backup)
  expect refusal(main, backup, needs, risks) is none
  expect refusal(main, backup, needs, Risks {}) == :not_separate
  expect refusal(main, backup, needs, Risks { ..risks, unrecorded: Set.of([1]) }) == :not_separate
  expect refusal(main, circuit(2, "E1 D1 X1 ?"), needs, risks) == :not_separate
}

// ## Moving an order

const held = Holding { address_id: 1, main_id: 1, backup_id: 2, needs }

// The order's circuits share D1, and are at their limit of orders. Other orders have 5 calls on
// each.
fn own_circuits() -> (Circuit, Circuit) {
  (
    Circuit { ..circuit(1, "E1 D1 X1"), committed: 25, order_count: 1_000 },
    Circuit { ..circuit(2, "E2 D1 X2"), committed: 10, order_count: 1_000 },
  )
}

test "an order's own calls and place don't count against its move, in either role" {
  (one, other) = own_circuits()
  (main, backup) = each((one, other), (other, one))
  (calls, backup_calls) = (each(25, 26), each(25, 26))
  expected: Refusal? = match (calls, backup_calls) {
    (25, 25) => none
    (25, _) => :backup_is_full
    else => :main_is_full
  }

  move = Move { main, backup, needs: Needs { calls, backup_calls }, named: none }
  expect move_refusal(held, move) == expected and not is_new_sale(held, move)
}

test "a move to another pair, or with accepted risks, has to name every risk" {
  (main, own) = own_circuits()
  (backup, named) = each<(Circuit, Risks?)>((own, Risks {}), (circuit(3, "E3 D1 X3"), none))
  move = Move { main, backup, needs, named }
  expect is_new_sale(held, move) and move_refusal(held, move) == :not_separate
  expect move_refusal(held, Move { ..move, named: separation.risks_of(main, backup) }) is none
}

test "a move stays at the order's address, whether or not there's room elsewhere" {
  far = Circuit { ..circuit(3, "E3 D3 X3", capacity: each(1, 30)), address_id: 2 }
  other = Circuit { ..circuit(4, "E4 D4 X4"), address_id: each(1, 2) }
  for (main, backup) in [(far, other), (other, far)] {
    expect move_refusal(held, Move { main, backup, needs, named: none }) == :away_from_order
  }

  expect move_refusal(held, Move { main: far, backup: far, needs, named: none }) == :same_circuit
}
