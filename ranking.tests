test "a node ranks after those that it points to, by any route" {
  ranks = rank_nodes<Int>([(1, 2), none, (1, 3), (3, 2), (1, 2), (4, 3)])
  expect ranks == Map.of_pairs([(2, 0), (3, 1), (1, 2), (4, 3)])
}

test "a loop leaves out the edges that only lead to it or away from it" {
  expect rank_nodes<Int>([(1, 2), (2, 9), none, (2, 3), (3, 2)]) fails Loop { positions: [3, 4] }
  expect rank_nodes<Int>([(1, 2), (2, 2)]) fails Loop { positions: [1] }
}
