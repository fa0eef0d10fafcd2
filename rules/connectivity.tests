test "a piece is joined by its own nodes, whichever way its arrows point" {
  edges = [(0, 1), (2, 1), (3, 3)].map(((from, to)) => Edge { from, to, key: 0, is_directed: true })
  expect is_one_piece(edges, []) and is_one_piece(edges, [0]) and is_one_piece(edges, [2, 0, 1])
  expect not is_one_piece(edges, [0, 2]) and not is_one_piece(edges, [0, 1, 3])
}
