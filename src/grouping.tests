fn pairs(numbers: [(Size, Size)]) -> List<Pair> { numbers.map(((a, b)) => Pair { a, b }) }

expect group([], [], []).is_empty()
expect group([0, 1, 2, 3], pairs([(3, 1), (1, 0)]), []) == [0, 0, 2, 0]

test "an article that's linked to both of a separated pair goes with its first link" {
  expect group([0, 1, 2], pairs([(0, 2), (1, 2), (0, 1)]), pairs([(0, 1)])) == [0, 1, 0]
  expect group([0, 1, 2], pairs([(1, 2), (0, 2), (0, 1)]), pairs([(0, 1)])) == [0, 1, 1]
}

test "a separation holds across a long chain" {
  chain = pairs([(0, 1), (3, 4), (1, 2), (2, 3)])
  expect group([0, 1, 2, 3, 4], chain, pairs([(4, 0)])) == [0, 0, 0, 3, 3]
}

test "a correction stays with its original, and takes it along" {
  expect group([0, 1, 0], pairs([(1, 2)]), pairs([(0, 1)])) == [0, 1, 0]
  expect group([0, 1, 1], pairs([(0, 2)]), []) == [0, 0, 0]
}
