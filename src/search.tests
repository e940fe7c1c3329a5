import ./samples { circuit }

const needs = Needs { calls: 20, backup_calls: 5 }

// The ids of each offered pair's main and backup.
fn offered(
  circuits: [Circuit],
  wanted: Needs = needs,
  limit: Limit = 10,
  held: Holding? = none,
) -> List<(Int, Int)> {
  best_pairs(circuits, wanted, limit, held)
    .map(pair => (circuits[pair.main].id.value, circuits[pair.backup].id.value))
}

expect offered([]).is_empty()
expect offered([circuit(1, "E1 D1 X1")]).is_empty()

test "separate pairs come cheapest first, and a cheaper one with a risk isn't offered" {
  circuits = [
    circuit(1, "E1 D1 X1", cents: 100),
    circuit(2, "E2 D1 X2", cents: 110),
    circuit(3, "E3 D3 X3", cents: 900),
    circuit(4, "?", cents: 1),
  ]
  expect offered(circuits) == [(1, 3), (2, 3)]
  expect offered(circuits, limit: 1) == [(1, 3)]
}

test "the closest pairs go by gaps in the records, then shared points, then price" {
  circuits = [
    circuit(1, "E1 D1 X1", cents: 100),
    circuit(2, "E1 D1 X2", cents: 200),
    circuit(3, "E1 D3 X3", cents: 900),
    circuit(4, "?", cents: 1),
  ]
  expect offered(circuits) == [(1, 3), (2, 3), (1, 2), (1, 4), (2, 4), (3, 4)]
}

test "the backup carries its minimum alone, in calls that nobody else has" {
  big = circuit(2, "E2 D2 X2", capacity: 1000)
  expect offered([circuit(1, "E1 D1 X1", capacity: 5), big]) == [(2, 1)]
  expect offered([circuit(1, "E1 D1 X1", capacity: 4), big]).is_empty()
  expect offered([Circuit { ..circuit(1, "E1 D1 X1"), committed: 26 }, big]).is_empty()
}

test "the roomier circuit is the main one, unless it's needed as the backup" {
  circuits = [circuit(1, "E1 D1 X1", capacity: 20), circuit(2, "E2 D2 X2", capacity: 30)]
  expect offered(circuits) == [(2, 1)]
  expect offered(circuits, Needs { calls: 5, backup_calls: 25 }) == [(1, 2)]
}

test "pairs that tie go by their newer circuit, and the limit keeps the oldest" {
  circuits = List.filled_by(4, at => circuit(at + 1, "E{at} D{at} X{at}"))
  expect offered(circuits) == [(1, 2), (1, 3), (2, 3), (1, 4), (2, 4), (3, 4)]
  expect offered(circuits, limit: 3) == [(1, 2), (1, 3), (2, 3)]
}

test "a circuit that the order is on keeps its role, unless it only fits in the other" {
  circuits = List.filled_by(4, at => circuit(at + 1, "E{at} D{at} X{at}", capacity: 20 + at))
  held = Holding { address_id: 1, main_id: 1, backup_id: 4, needs }
  expect offered(circuits, held: held) == [(1, 2), (1, 3), (3, 2), (1, 4), (2, 4), (3, 4)]
  expect offered(circuits, Needs { calls: 23, backup_calls: 5 }, held: held)
    == [(4, 1), (4, 2), (4, 3)]
}
