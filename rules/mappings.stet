// What makes a mapping between two graphs valid, and a check of that in linear time.

import bytes { Bytes }
import json { Json }
import ./graphs { Edge, Graph }

// A node of the left graph, and its partner in the right graph.
pub data Pair is Bytes, Json { left: Int, right: Int }

pub fn Pair.new(left: Int, right: Int) -> Pair { Pair { left, right } }

// Why some pairs can't all be in one mapping.
pub type Conflict =
  | no_such_node(Pair)
  | unlike_nodes(Pair)
  | two_partners(Pair, Pair)
  | unlike_links(Pair, Pair)  // If it's their loops that differ, this has the same pair twice.

Pair is Shown {
  fn text(self) -> Text { "({@left}, {@right})" }
}

Conflict is Shown {
  fn text(self) -> Text {
    match self {
      :no_such_node(pair) => "the pair {pair} names a node that isn't in its graph"
      :unlike_nodes(pair) => "the nodes of the pair {pair} have different keys"
      :two_partners(a, b) => "the pairs {a} and {b} give one node two partners"
      :unlike_links(a, b) if a == b => "the nodes of the pair {a} have different loops"
      :unlike_links(a, b) => "the pairs {a} and {b} aren't linked alike in the two graphs"
    }
  }
}

// The pairs are one-to-one, partners are alike, and any two nodes are linked as their partners are.
pub spec fn is_mapping<N: Key + Copy + Owned, E: Key + Copy + Owned>(
  left: Graph<N, E>,
  right: Graph<N, E>,
  pairs: [Pair],
) -> Bool {
  (every pair in pairs {
    0 <= pair.left < left.nodes.size
      and 0 <= pair.right < right.nodes.size
      and left.nodes[pair.left] == right.nodes[pair.right]
  })
    and is_one_to_one(pairs)
    and every a in pairs {
      every b in pairs { are_linked_alike(left.edges, right.edges, a, b) }
    }
}

spec fn is_one_to_one(pairs: [Pair]) -> Bool {
  every a in pairs {
    every b in pairs { (a.left == b.left) == (a.right == b.right) }
  }
}

pub spec fn are_linked_alike<E: Key + Copy + Owned>(
  left: [Edge<E>],
  right: [Edge<E>],
  a: Pair,
  b: Pair,
) -> Bool {
  every key: E {
    every is_directed: Bool {
      copies(left, Edge { from: a.left, to: b.left, key, is_directed })
        == copies(right, Edge { from: a.right, to: b.right, key, is_directed })
    }
  }
}

// How many times an edge occurs. An undirected one may be written from either end.
pub spec fn copies<E: Key + Copy + Owned>(edges: [Edge<E>], wanted: Edge<E>) -> Int {
  edges.count(
    edge => edge.key == wanted.key
      and edge.is_directed == wanted.is_directed
      and ((edge.from == wanted.from and edge.to == wanted.to)
        or (not edge.is_directed and edge.from == wanted.to and edge.to == wanted.from))
  )
}

// The conflict names only pairs that were given, and what it says of them is true.
pub spec fn is_conflict_among<N: Key + Copy + Owned, E: Key + Copy + Owned>(
  conflict: Conflict,
  left: Graph<N, E>,
  right: Graph<N, E>,
  pairs: [Pair],
) -> Bool {
  match conflict {
    :no_such_node(pair) =>
      pairs.has(pair) and (left.nodes.get(pair.left) is none or right.nodes.get(pair.right) is none)
    :unlike_nodes(pair) => pairs.has(pair)
      and left.nodes.get(pair.left) is some(key)
      and right.nodes.get(pair.right) is some(other)
      and key != other
    else => is_clash_among(conflict, left.edges, right.edges, pairs)
  }
}

// The same, for a conflict between two pairs.
spec fn is_clash_among<E: Key + Copy + Owned>(
  conflict: Conflict,
  left: [Edge<E>],
  right: [Edge<E>],
  pairs: [Pair],
) -> Bool {
  match conflict {
    :two_partners(a, b) => pairs.has(a) and pairs.has(b) and share_one_node(a, b)
    :unlike_links(a, b) => pairs.has(a) and pairs.has(b) and not are_linked_alike(left, right, a, b)
    else => false
  }
}

spec fn share_one_node(a: Pair, b: Pair) -> Bool { (a.left == b.left) != (a.right == b.right) }

// Fails with a conflict among the pairs, if they have one. A pair may be repeated.
pub fn check_mapping<N: Key + Copy + Owned, E: Key + Copy + Owned>(
  left: Graph<N, E>,
  right: Graph<N, E>,
  pairs: [Pair],
) fails Conflict {
  claim succeeds == is_mapping(left, right, pairs)
  claim if fails conflict { is_conflict_among(conflict, left, right, pairs) }

  for pair in pairs {
    if not (0 <= pair.left < left.nodes.size and 0 <= pair.right < right.nodes.size) {
      fail :no_such_node(pair)
    }

    if left.nodes[pair.left] != right.nodes[pair.right] { fail :unlike_nodes(pair) }
  }

  check_links(left.edges, right.edges, pairs)
}

fn check_links<E: Key + Copy + Owned>(left: [Edge<E>], right: [Edge<E>], pairs: [Pair])
    fails Conflict {
  claim succeeds
    == (is_one_to_one(pairs) and every a in pairs {
      every b in pairs { are_linked_alike(left, right, a, b) }
    })

  claim if fails conflict { is_clash_among(conflict, left, right, pairs) }

  (to_right, to_left) = partners(pairs)
  left_counts = count_edges(left)
  right_counts = count_edges(right)
  if unmatched_edge(left_counts, right_counts, to_right) is some((edge, image)) {
    fail :unlike_links(Pair(edge.from, image.from), Pair(edge.to, image.to))
  }

  if unmatched_edge(right_counts, left_counts, to_left) is some((edge, image)) {
    fail :unlike_links(Pair(image.from, edge.from), Pair(image.to, edge.to))
  }
}

// Returns the partner of each left node, and that of each right node.
fn partners(pairs: [Pair]) -> (Map<Int, Int>, Map<Int, Int>) fails Conflict {
  claim succeeds == is_one_to_one(pairs)
  claim if succeeds { are_partners(pairs, result.0, result.1) }
  claim if fails conflict {
    conflict is :two_partners(a, b) and pairs.has(a) and pairs.has(b) and share_one_node(a, b)
  }

  var to_right = Map<Int, Int>(), to_left = Map<Int, Int>()
  for at, pair in pairs {
    invariant are_partners(pairs[..at], to_right, to_left)

    if to_right.get(pair.left) is some(other) and other != pair.right {
      fail :two_partners(Pair(pair.left, other), pair)
    }

    if to_left.get(pair.right) is some(other) and other != pair.left {
      fail :two_partners(Pair(other, pair.right), pair)
    }

    to_right[pair.left] = pair.right
    to_left[pair.right] = pair.left
  }

  (to_right, to_left)
}

spec fn are_partners(pairs: [Pair], to_right: Map<Int, Int>, to_left: Map<Int, Int>) -> Bool {
  (every pair in pairs {
    to_right.get(pair.left) == pair.right and to_left.get(pair.right) == pair.left
  })
    and (every left, right in to_right { pairs.has(Pair { left, right }) })
    and (every right, left in to_left { pairs.has(Pair { left, right }) })
}

fn count_edges<E: Key + Copy + Owned>(edges: [Edge<E>]) -> Map<Edge<E>, Int> {
  claim every wanted: Edge<E> { (result.get(wanted) else 0) == copies(edges, wanted) }

  var counts = Map<Edge<E>, Int>()
  for at, edge in edges {
    invariant every wanted: Edge<E> { (counts.get(wanted) else 0) == copies(edges[..at], wanted) }

    counts.increment(edge)
    if not edge.is_directed and edge.from != edge.to {
      counts.increment(Edge { ..edge, from: edge.to, to: edge.from })
    }
  }

  counts
}

// Finds an edge between mapped nodes whose image, the same edge between their partners, doesn't
// occur equally often in the other graph. Returns the edge and its image.
fn unmatched_edge<E: Key + Copy + Owned>(
  counts: Map<Edge<E>, Int>,
  other_counts: Map<Edge<E>, Int>,
  partner: Map<Int, Int>,
) -> (Edge<E>, Edge<E>)? {
  claim if result is some((edge, image)) {
    partner.get(edge.from) == image.from
      and partner.get(edge.to) == image.to
      and edge.key == image.key
      and edge.is_directed == image.is_directed
      and (counts.get(edge) else 0) != (other_counts.get(image) else 0)
  } else {
    every edge, count in counts {
      if partner.get(edge.from) is some(from) and partner.get(edge.to) is some(to) {
        count == (other_counts.get(Edge { ..edge, from, to }) else 0)
      }
    }
  }

  for edge, count in counts {
    from = partner.get(edge.from) else continue
    to = partner.get(edge.to) else continue
    image = Edge { ..edge, from, to }
    if count != (other_counts.get(image) else 0) { return (edge, image) }
  }

  none
}
