fn ethanol() -> Graph<Text, Int> { Graph.undirected(["C", "C", "O"], [(0, 1, 1), (1, 2, 1)]) }
fn ethanal() -> Graph<Text, Int> { Graph.undirected(["O", "C", "C"], [(0, 1, 2), (1, 2, 1)]) }

fn conflict(pairs: [Pair]) -> Text {
  check_mapping(ethanol(), ethanal(), pairs) catch e { return "{e}" }
  "none"
}

expect conflict([]) == "none"
expect conflict([Pair(0, 2), Pair(1, 1), Pair(0, 2)]) == "none"
expect conflict([Pair(0, 3)]) == "the pair (0, 3) names a node that isn't in its graph"
expect conflict([Pair(-1, 0)]) == "the pair (-1, 0) names a node that isn't in its graph"
expect conflict([Pair(0, 0)]) == "the nodes of the pair (0, 0) have different keys"

expect conflict([Pair(0, 1), Pair(0, 2)])
  == "the pairs (0, 1) and (0, 2) give one node two partners"

expect conflict([Pair(0, 2), Pair(1, 2)])
  == "the pairs (0, 2) and (1, 2) give one node two partners"

expect conflict([Pair(1, 1), Pair(2, 0)])
  == "the pairs (1, 1) and (2, 0) aren't linked alike in the two graphs"

test "links differ by key, direction and number, but not by how they're listed" {
  line = Edge { from: 0, to: 1, key: 0 }
  back = Edge { from: 1, to: 0, key: 0 }
  other = Edge { ..line, key: 1 }
  ways: List<List<Edge<Int>>> = [
    [],
    [line],
    [other],
    [line, line],
    [line, other],
    [Edge { ..line, is_directed: true }],
    [Edge { ..back, is_directed: true }],
    [Edge { ..line, is_directed: true }, Edge { ..back, is_directed: true }],
    [Edge { ..line, to: 0 }],
  ]

  for i, left in ways {
    for j, right in ways { expect are_alike(left, right) == (i == j) }
  }

  expect are_alike([line, other], [other, back])
}

fn are_alike(left: [Edge<Int>], right: [Edge<Int>]) -> Bool {
  check_mapping(Graph.new([0, 0], left), Graph.new([0, 0], right), [
    Pair(0, 0),
    Pair(1, 1),
  ]) catch Conflict(_) {
    return false
  }

  true
}
