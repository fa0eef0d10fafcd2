test "a piece is joined by its own nodes, whichever way its arrows point" {
  edges = [(0, 1), (2, 1), (3, 3)].map(((from, to)) => Edge { from, to, key: 0, is_directed: true })
  graph = Graph([0, 0, 0, 0], edges)
  expect is_one_piece(graph, []) and is_one_piece(graph, [0]) and is_one_piece(graph, [2, 0, 1])
  expect not is_one_piece(graph, [0, 2]) and not is_one_piece(graph, [0, 1, 3])
}
