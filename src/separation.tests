import ./samples { circuit, path }

expect is_separate(path("E1 D1 X1"), path("E2 D2 X2"))

test "one duct, entrance or exchange in common is enough to spoil a pair" {
  expect not is_separate(path("E1 D1 X1"), path(each("E1 D2 X2", "E2 D2 D1 X2", "E2 D2 X1")))
}

test "a path with gaps is separate from nothing" {
  (gappy, other) = (path(each("?", "E1 D1 X1 ?")), path(each("?", "E2 D2 X2")))
  expect not is_separate(gappy, other) and not is_separate(other, gappy)
}

test "risks name the shared facilities in the main path's order, and the paths with gaps" {
  risks = risks_of(circuit(1, "E1 D1 D2 X1"), circuit(2, "X1 D3 D1 ?"))
  expect json.encode(risks) == `{"shared":["D1","X1"],"unrecorded":[2]}`
}
