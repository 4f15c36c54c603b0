fn groups(pairs: [(Size, Size)]) -> List<List<Size>> {
  Shorts.of(pairs.map(((from, to)) => Bridge { from, to })).groups
}

test "separate shorts stay apart, in order" {
  expect groups([(5, 4), (0, 2), (2, 0), (4, 5)]) == [[0, 2], [4, 5]]
}

test "a bridge between two shorts makes them one" {
  expect groups([(0, 2), (4, 5), (5, 0)]) == [[0, 2, 4, 5]]
}
