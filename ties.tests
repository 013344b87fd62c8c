test "distances within a micrometre share a rank, and so does a run of them" {
  expect ranks_of([]) == []
  expect ranks_of([20.000_000_9, 5.0, 20.0, 20.000_002, 5.0]) == [2, 0, 2, 3, 0]
  expect ranks_of([20.000_001_8, 20.0, 20.000_000_9]) == [0, 0, 0]
}
