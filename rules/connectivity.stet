// The pieces that some of a graph's nodes form. Edges count in both directions.

import ./graphs { Edge, Graph }

// The nodes can't be split into two parts with no edge between them.
pub spec fn is_connected<E: Key + Copy + Owned>(edges: [Edge<E>], nodes: [Int]) -> Bool {
  every a in nodes {
    every b in nodes { are_joined(edges, nodes, a, b) }
  }
}

pub spec fn are_joined<E: Key + Copy + Owned>(
  edges: [Edge<E>],
  nodes: [Int],
  a: Int,
  b: Int,
) -> Bool {
  every part: List<Int> {
    if is_cut_off(edges, nodes, part) { part.has(a) == part.has(b) }
  }
}

pub spec fn is_cut_off<E: Key + Copy + Owned>(edges: [Edge<E>], nodes: [Int], part: [Int]) -> Bool {
  every edge in edges {
    if nodes.has(edge.from) and nodes.has(edge.to) { part.has(edge.from) == part.has(edge.to) }
  }
}

// Returns the leader of each node in the graph, which is the lowest node of its piece. One that
// isn't among `nodes` leads only itself.
pub fn leaders<N: Key + Copy + Owned, E: Key + Copy + Owned>(
  graph: Graph<N, E>,
  nodes: [Int],
) -> List<Int> {
  claim result.size == graph.nodes.size and lead_down(result)
  claim every node in nodes { 0 <= node < result.size }
  claim every leader in result { result[leader] == leader }
  claim every a in 0..result.size {
    every b in 0..result.size {
      (result[a] == result[b]) == are_joined(graph.edges, nodes, a, b)
    }
  }

  var is_inside = List.filled(graph.nodes.size, false)
  for at, node in nodes {
    invariant every other: Int { nodes[..at].has(other) == (is_inside.get(other) == true) }

    is_inside[node] = true
  }

  var parents = List.filled_by(graph.nodes.size, node => Int(node))
  for at, edge in graph.edges {
    invariant every part: List<Int> {
      splits_no_tree(parents, part) == is_cut_off(graph.edges[..at], nodes, part)
    }

    if is_inside[edge.from] and is_inside[edge.to] { unite(edit parents, edge.from, edge.to) }
  }

  flatten(edit parents)
  prove every a in 0..parents.size {
    every b in 0..parents.size {
      if are_joined(graph.edges, nodes, a, b) { parents[a] == parents[b] }
    }
  } by {
    tree = range_list(0, parents.size).filter(node => parents[node] == parents[a])
    prove every node, parent in parents { tree.has(node) == (parent == parents[a]) }

    // No edge leaves a tree, so nodes that are joined are in the same one.
    prove is_cut_off(graph.edges, nodes, tree)
  }

  parents
}

// Merges the trees of two nodes, by Rem's union-find, which shortens their paths as it goes.
fn unite(edit parents: List<Int>, from: Int, to: Int) {
  proved require lead_down(parents)
  claim parents.size == old parents.size and lead_down(parents)
  claim every part: List<Int> {
    splits_no_tree(parents, part)
      == (splits_no_tree(old parents, part) and part.has(from) == part.has(to))
  }

  var a = from, b = to
  while parents[a] != parents[b] {
    invariant every part: List<Int> {
      (splits_no_tree(parents, part) and part.has(a) == part.has(b))
        == (splits_no_tree(old parents, part) and part.has(from) == part.has(to))
    }

    if parents[a] < parents[b] { (a, b) = (b, a) }
    lower = parents[b]
    a = replace(edit parents[a], lower)
  }
}

// Makes each node's parent the root of its tree.
fn flatten(edit parents: List<Int>) {
  proved require lead_down(parents)
  claim parents.size == old parents.size and lead_down(parents)
  claim every parent in parents { parents[parent] == parent }
  claim every part: List<Int> {
    splits_no_tree(parents, part) == splits_no_tree(old parents, part)
  }

  for node in 0..parents.size { parents[node] = parents[parents[node]] }
}

spec fn lead_down(parents: [Int]) -> Bool {
  every node, parent in parents { 0 <= parent <= node }
}

spec fn splits_no_tree(parents: [Int], part: [Int]) -> Bool {
  every node, parent in parents { part.has(node) == part.has(parent) }
}

pub proof fn order_and_repeats_are_ignored<E: Key + Copy + Owned>(
  edges: [Edge<E>],
  nodes: [Int],
  same: [Int],
) {
  require every node in nodes { same.has(node) }, every node in same { nodes.has(node) }
  claim every a: Int {
    every b: Int {
      are_joined(edges, nodes, a, b) == are_joined(edges, same, a, b)
    }
  }
}
