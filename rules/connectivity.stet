// Whether some of a graph's nodes form one piece. Edges count in both directions.

import ./graphs { Edge }

// The nodes can't be split into two parts with no edge between them.
pub spec fn is_connected<E: Key + Copy + Owned>(edges: [Edge<E>], nodes: [Int]) -> Bool {
  every a in nodes {
    every b in nodes { are_joined(edges, nodes, a, b) }
  }
}

spec fn are_joined<E: Key + Copy + Owned>(edges: [Edge<E>], nodes: [Int], a: Int, b: Int) -> Bool {
  every part: Set<Int> {
    if is_cut_off(edges, nodes, part) { part.has(a) == part.has(b) }
  }
}

spec fn is_cut_off<E: Key + Copy + Owned>(edges: [Edge<E>], nodes: [Int], part: Set<Int>) -> Bool {
  every edge in edges {
    if nodes.has(edge.from) and nodes.has(edge.to) { part.has(edge.from) == part.has(edge.to) }
  }
}

pub fn is_one_piece<E: Key + Copy + Owned>(edges: [Edge<E>], nodes: [Int]) -> Bool {
  claim if result { is_connected(edges, nodes) }
  claim if nodes.is_empty() { result }

  start = nodes.first() else return true
  neighbors = neighbors_among(edges, nodes)
  var reached = Set.of([start]), pending: List<Int> = [start]
  while pending.pop() is some(node) {
    invariant every seen in reached { are_joined(edges, nodes, start, seen) }
    invariant every seen in pending { reached.has(seen) }

    for next in neighbors.get(node) else continue {
      invariant every seen in reached { are_joined(edges, nodes, start, seen) }
      invariant every seen in pending { reached.has(seen) }

      if reached.add(next) { pending.push(next) }
    }
  }

  nodes.all(node => reached.has(node))
}

fn neighbors_among<E: Key + Copy + Owned>(edges: [Edge<E>], nodes: [Int]) -> Map<Int, List<Int>> {
  claim only_joins(result, edges, nodes)

  inside = Set.of(nodes)
  var neighbors = Map<Int, List<Int>>()
  for edge in edges {
    invariant only_joins(neighbors, edges, nodes)

    if inside.has(edge.from) and inside.has(edge.to) {
      neighbors.get_or_insert(edge.from, []).push(edge.to)
      neighbors.get_or_insert(edge.to, []).push(edge.from)
    }
  }

  neighbors
}

spec fn only_joins<E: Key + Copy + Owned>(
  neighbors: Map<Int, List<Int>>,
  edges: [Edge<E>],
  nodes: [Int],
) -> Bool {
  every node, others in neighbors {
    every other in others { are_joined(edges, nodes, node, other) }
  }
}
