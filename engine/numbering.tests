test "nodes are of one kind if their keys and their loops are alike" {
  [left, right] =
    number(Graph.undirected([7, 8, 7], [(2, 2, 0)]), Graph.undirected([7, 7, 9], [(0, 0, 0)]))
  expect left.map(node => node.kind) == [0, 1, 2]
  expect right.map(node => node.kind) == [2, 0, 3]
  expect left[2].links == []
}

test "parallel edges are one link, whatever their order" {
  [left, right] = number(
    Graph.undirected([0, 0], [(0, 1, 5), (0, 1, 6)]),
    Graph.undirected([0, 0, 0], [(1, 0, 6), (0, 2, 5), (0, 1, 5)]),
  )
  expect left[0].links == [Link { to: 1, label: 0 }]
  expect right[0].links == [Link { to: 1, label: 0 }, Link { to: 2, label: 1 }]
}

test "an arrow looks different from its two ends" {
  [left, right] = number(Graph.directed([0, 0], [(0, 1, 5)]), Graph.directed([0, 0], [(1, 0, 5)]))
  expect left.map(node => node.links[0].label) == [0, 1]
  expect right.map(node => node.links[0].label) == [1, 0]
}

test "a known pair sets apart its own nodes, and their neighbors" {
  path = Graph.undirected([0, 0, 0], [(0, 1, 5), (1, 2, 5)])
  [left, right] = number(path, path, [Pair(0, 2)])
  expect left.map(node => node.kind) == [0, 1, 2]
  expect right.map(node => node.kind) == [2, 1, 0]
}
