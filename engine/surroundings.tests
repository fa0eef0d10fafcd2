import ../rules/graphs { Graph }

test "likeness grows with the distance from a difference" {
  bonds = [(0, 1, 0), (1, 2, 0), (2, 3, 0)]
  graphs =
    numbering.number(Graph.undirected([1, 0, 0, 0], bonds), Graph.undirected([2, 0, 0, 0], bonds))
  (left, right) = (survey(graphs[0]), survey(graphs[1]))
  expect [0, 1, 2, 3].map(node => likeness(left[node], right[node])) == [0, 0, 1, 2]
  expect likeness(left[0], left[0]) == max_likeness
}
