import random
import subgraph { Graph, Leftover, Pair, Search }
import ../bench/shapes { clique }
import ./model
import ./samples { Sample }

test "a search finds a largest mapping" (seed: u64, connected: Bool) {
  var rng = random.new(seed)
  left = samples.small(edit rng, 6)
  right = samples.small(edit rng, 6)
  mappings = model.all_mappings(left, right, connected)

  var search = Search(left, right, connected: connected)
  answer = search.run()
  expect mappings.has(answer.pairs)
  expect mappings.all(pairs => pairs.size <= answer.pairs.size)
  expect answer.is_largest()
}

test "a path isn't part of a triangle, since its ends aren't linked" {
  path = Graph.undirected([0, 0, 0], [(0, 1, 0), (1, 2, 0)])
  triangle = Graph.undirected([0, 0, 0], [(0, 1, 0), (1, 2, 0), (2, 0, 0)])
  var search = Search(path, triangle)
  expect search.run().pairs.size == 2
}

test "arrows have to point the same way" {
  chain = Graph.directed(["read", "check", "save"], [(0, 1, "then"), (1, 2, "then")])
  fork = Graph.directed(["check", "save", "read"], [(0, 1, "then"), (0, 2, "then"), (2, 1, "then")])
  var search = Search(chain, fork)
  expect search.run().pairs == [Pair(1, 0), Pair(2, 1)]
}

test "graphs may have nothing in common" {
  one: Sample = Graph.new([1], [])
  other: Sample = Graph.new(each([], [2]), [])
  var search = Search(one, other)
  expect search.run().pairs == []
}

test "an edge is left over if either of its ends is" {
  flat = Graph.undirected(["hall", "bath", "kitchen"], [(0, 1, "door"), (0, 2, "arch")])
  house = Graph.undirected(
    ["porch", "garden", "kitchen", "hall"],
    [(0, 1, "steps"), (2, 3, "arch"), (3, 0, "door")],
  )
  var search = Search(flat, house)
  answer = search.run()
  expect answer.pairs == [Pair(0, 3), Pair(2, 2)]
  expect answer.left_only == Leftover { nodes: [1], edges: [0] }
  expect answer.right_only == Leftover { nodes: [0, 1], edges: [0, 2] }
}

test "a node with a loop has no partner without one, and its loop is left over" {
  looped = Graph.undirected(["a", "b"], [(0, 0, 0), (0, 1, 0)])
  var search = Search(looped, Graph.undirected(["a", "b"], [(0, 1, 0)]))
  answer = search.run()
  expect answer.pairs == [Pair(1, 1)] and answer.is_largest()
  expect answer.left_only == Leftover { nodes: [0], edges: [0, 1] }
  expect answer.right_only == Leftover { nodes: [0], edges: [0] }
}

test "interchangeable nodes aren't tried in every order" {
  whole = clique(30)
  var search = Search(whole, Graph(whole.nodes, whole.edges[1..]))
  answer = search.run_steps(1000)
  expect answer.pairs.size == 29 and answer.is_largest()
}
