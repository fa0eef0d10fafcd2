test "a group lists its busiest nodes first" {
  graph = Graph.undirected([7, 7, 7, 8], [(0, 3, 1), (1, 3, 1), (1, 2, 1), (2, 3, 2)])
  side = prepare(graph, graph)[left]
  expect side.by_kind.map(group => copy side.nodes_in(group)) == [[1, 2, 0], [3]]
  expect side.by_link[3].map(group => copy side.nodes_in(group)) == [[1, 0], [2]]
}
