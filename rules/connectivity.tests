import ./limits { one_piece }

test "a piece is joined by its own nodes, whichever way its arrows point" {
  edges = [(0, 1), (2, 1), (3, 3)].map(((from, to)) => Edge { from, to, key: 0, is_directed: true })
  graph = Graph([0, 0, 0, 0], edges)
  expect one_piece.allow(graph, [])
    and one_piece.allow(graph, [0])
    and one_piece.allow(graph, [2, 0, 1])
  expect not one_piece.allow(graph, [0, 2]) and not one_piece.allow(graph, [0, 1, 3])
}
