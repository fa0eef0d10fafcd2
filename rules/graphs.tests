import random
import ../tests/samples

test "a graph keeps its edges in the order that they were given" {
  road = Graph.undirected(["a", "b"], [(1, 0, "road"), (0, 0, "ring")])
  expect road.edges == [Edge { from: 1, to: 0, key: "road" }, Edge { from: 0, to: 0, key: "ring" }]

  arrow = Graph.directed([7, 8], [(1, 0, 5)])
  expect arrow.edges == [Edge { from: 1, to: 0, key: 5, is_directed: true }]
}

test "an edge to a missing node is refused" {
  missing = each(-1, 2, Int.max_value())
  expect Graph.undirected([7, 8], [(0, 1, 0), (missing, 1, 0)]) fails DanglingEdge { edge: 1 }
  expect Graph.directed([7, 8], [(0, missing, 0)]) fails DanglingEdge { edge: 0 }
}

test "other keys leave a graph's shape alone" {
  rooms = Graph.directed(["bed 1", "bed 2"], [(1, 0, 90)])
  loose = rooms.keyed_by(name => name.starts_with("bed"), width => width >= 80)
  expect loose.nodes == [true, true]
  expect loose.edges == [Edge { from: 1, to: 0, key: true, is_directed: true }]
}

test "each node and edge gets the key that's made from its own" (seed: u64) {
  var rng = random.new(seed)
  graph = samples.small(edit rng, 8)
  other = graph.keyed_by(key => "node {key}", key => key + 10)
  for at, key in graph.nodes { expect other.nodes[at] == "node {key}" }
  for at, edge in graph.edges {
    expect other.edges[at] == Edge { ..edge, key: edge.key + 10 }
  }
}
