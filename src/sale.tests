import ./samples { circuit }

const needs = Needs { calls: 20, backup_calls: 5 }

test "each circuit needs room for its own share, and can be filled exactly" {
  main = Circuit { ..circuit(1, "E1 D1 X1"), committed: each(10, 11) }
  backup = Circuit { ..circuit(2, "E2 D2 X2"), committed: each(25, 26) }
  expected: Refusal? = match (main.committed, backup.committed) {
    (10, 25) => none
    (10, _) => :backup_is_full
    else => :main_is_full
  }

  expect refusal(main, backup, needs, Risks {}) == expected
  expect can_carry(main, backup, needs) == (expected is none)
}

test "a backup is another circuit at the same address" {
  main = circuit(1, "E1 D1 X1")
  elsewhere = Circuit { ..circuit(2, "E2 D2 X2"), address_id: 2 }
  expect refusal(main, main, needs, separation.risks_of(main, main)) == :same_circuit
  expect refusal(main, elsewhere, needs, Risks {}) == :different_addresses
}

test "a pair that isn't separate is sold only if every risk is accepted" {
  (main, backup) = (circuit(1, "E1 D1 X1"), circuit(2, "E1 D1 ?"))
  risks = separation.risks_of(main, backup)
  expect refusal(main, backup, needs, risks) is none
  expect refusal(main, backup, needs, Risks {}) == :not_separate
  expect refusal(main, backup, needs, Risks { ..risks, unrecorded: Set.of([1]) }) == :not_separate
  expect refusal(main, circuit(2, "E1 D1 X1 ?"), needs, risks) == :not_separate
}
