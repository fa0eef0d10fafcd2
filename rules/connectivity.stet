// Whether some of a graph's nodes form one piece. Edges count in both directions.

import ./graphs { Edge }

// The nodes can't be split into two parts with no edge between them.
pub spec fn is_connected<E: Key + Copy + Owned>(edges: [Edge<E>], nodes: [Int]) -> Bool {
  every a in nodes {
    every b in nodes { are_joined(edges, nodes, a, b) }
  }
}

pub spec fn are_joined<E: Key + Copy + Owned>(
  edges: [Edge<E>],
  nodes: [Int],
  a: Int,
  b: Int,
) -> Bool {
  every part: List<Int> {
    if is_cut_off(edges, nodes, part) { part.has(a) == part.has(b) }
  }
}

pub spec fn is_cut_off<E: Key + Copy + Owned>(edges: [Edge<E>], nodes: [Int], part: [Int]) -> Bool {
  every edge in edges {
    if nodes.has(edge.from) and nodes.has(edge.to) { part.has(edge.from) == part.has(edge.to) }
  }
}

pub fn is_one_piece<E: Key + Copy + Owned>(edges: [Edge<E>], nodes: [Int]) -> Bool {
  claim result == is_connected(edges, nodes)
  claim if nodes.is_empty() { result }

  start = nodes.first() else return true
  neighbors = neighbors_among(edges, nodes)
  var reached = Set.of([start]), pending: List<Int> = [start]
  while pending.pop() is some(node) {
    invariant every seen in reached { are_joined(edges, nodes, start, seen) }
    invariant every seen in pending { reached.has(seen) }
    invariant reached.has(start)
    invariant every seen in reached { pending.has(seen) or is_explored(neighbors, reached, seen) }

    others = neighbors.get(node) else continue
    for at, next in others {
      invariant every seen in reached { are_joined(edges, nodes, start, seen) }
      invariant every seen in pending { reached.has(seen) }
      invariant reached.has(start) and reached.has(node)
      invariant every other in others[..at] { reached.has(other) }
      invariant every seen in reached {
        seen == node or pending.has(seen) or is_explored(neighbors, reached, seen)
      }

      if reached.add(next) { pending.push(next) }
    }
  }

  prove is_cut_off(edges, nodes, reached.keys())
  prove every node in nodes {
    if are_joined(edges, nodes, start, node) { reached.has(node) }
  }

  nodes.all(node => reached.has(node))
}

spec fn is_explored(neighbors: Map<Int, List<Int>>, reached: Set<Int>, node: Int) -> Bool {
  if neighbors.get(node) is some(others) {
    every other in others { reached.has(other) }
  } else {
    true
  }
}

fn neighbors_among<E: Key + Copy + Owned>(edges: [Edge<E>], nodes: [Int]) -> Map<Int, List<Int>> {
  claim only_joins(result, edges, nodes) and has_every_edge(result, edges, nodes)

  inside = Set.of(nodes)
  var neighbors = Map<Int, List<Int>>()
  for at, edge in edges {
    invariant only_joins(neighbors, edges, nodes)
    invariant has_every_edge(neighbors, edges[..at], nodes)

    if inside.has(edge.from) and inside.has(edge.to) {
      neighbors.get_or_insert(edge.from, []).push(edge.to)
      neighbors.get_or_insert(edge.to, []).push(edge.from)
    }
  }

  neighbors
}

spec fn only_joins<E: Key + Copy + Owned>(
  neighbors: Map<Int, List<Int>>,
  edges: [Edge<E>],
  nodes: [Int],
) -> Bool {
  every node, others in neighbors {
    every other in others { are_joined(edges, nodes, node, other) }
  }
}

spec fn has_every_edge<E: Key + Copy + Owned>(
  neighbors: Map<Int, List<Int>>,
  edges: [Edge<E>],
  nodes: [Int],
) -> Bool {
  every edge in edges {
    if nodes.has(edge.from) and nodes.has(edge.to) {
      is_neighbor(neighbors, edge.from, edge.to) and is_neighbor(neighbors, edge.to, edge.from)
    }
  }
}

spec fn is_neighbor(neighbors: Map<Int, List<Int>>, node: Int, other: Int) -> Bool {
  neighbors.get(node) is some(others) and others.has(other)
}

pub proof fn order_and_repeats_are_ignored<E: Key + Copy + Owned>(
  edges: [Edge<E>],
  nodes: [Int],
  same: [Int],
) {
  require every node in nodes { same.has(node) }, every node in same { nodes.has(node) }
  claim is_connected(edges, nodes) == is_connected(edges, same)
}
