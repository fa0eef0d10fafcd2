// The graphs, limits and searches that the tests share.

import random { Rng }
import subgraph { Pair, Search }
import ../bench/shapes { chain }
import ../rules/graphs { Edge, Graph }
import ../rules/limits { Limits }

pub type Sample = Graph<Int, Int>

// A chain whose keys are these letters.
pub fn word(letters: Str) -> Graph<Char, Int> {
  keys = letters.char_list()
  chain(keys.size, node => keys[node])
}

expect word("").nodes == [] and word("").edges == []

// Three nodes in a row, with one key.
pub fn path() -> Sample { chain(3, _ => 0) }

pub fn any_limits(edit rng: Rng) -> Limits {
  Limits {
    max_pieces: [1, 2, 2, 3, 4, Int.max_value()][rng.below(6)],
    min_piece_size: [1, 1, 2, 2, 3, 5][rng.below(6)],
  }
}

pub fn limited(left: Sample, right: Sample, known: [Pair], limits: Limits) -> Search<Int, Int> {
  Search.with_limits(left, right, known, false, limits.max_pieces, limits.min_piece_size)
}

// Two chains that differ in two places, which leaves pieces of three nodes, two and one.
pub fn chains(
  known: [Int] = [],
  connected: Bool = false,
  max_pieces: Int? = none,
  min_piece_size: Int = 1,
) -> Search<Char, Int> {
  (left, right) = (word("abcXdeXf"), word("abcYdeYf"))
  Search.with_limits(left, right, same(known), connected, max_pieces, min_piece_size)
}

// Pairs each node with the one that has its number.
pub fn same(nodes: [Int]) -> List<Pair> { nodes.map(node => Pair(node, node)) }

// The pairs that a short search finds, shuffled. Any of them may be given as known.
pub fn consistent_pairs(edit rng: Rng, left: Sample, right: Sample) -> List<Pair> {
  var search = Search(left, right)
  var pairs = search.run_steps(30).pairs
  rng.shuffle(edit pairs)
  pairs
}

// Describes a run's answer or its failure, so that two runs can be compared.
pub fn outcome(edit search: Search<Int, Int>, steps: Int) -> Text {
  answer = search.run_steps(steps) catch e { return "{e}, under {search.upper_bound}" }
  "{answer}"
}

// A graph of up to `max_nodes` nodes. Some are simple and undirected, and others have arrows, loops
// and parallel edges. They have few keys, so that two of them have much in common.
pub fn small(edit rng: Rng, max_nodes: Int) -> Sample {
  node_count = max(rng.below(max_nodes + 1), rng.below(max_nodes + 1))
  node_keys = 1 + rng.below(2)
  edge_keys = 1 + rng.below(2)
  percent_linked = [15, 30, 50, 90][rng.below(4)]
  percent_directed = [0, 0, 30, 100][rng.below(4)]
  percent_extra = [0, 0, 15][rng.below(3)]

  var edges = List<Edge<Int>>()
  for a in 0..node_count {
    for b in 0..=a {
      copies = Int(a != b and rng.below(100) < percent_linked) + Int(rng.below(100) < percent_extra)
      for _ in 0..copies {
        (from, to) = if rng.below(2) == 0 { (a, b) } else { (b, a) }
        is_directed = rng.below(100) < percent_directed
        edges.push(Edge { from, to, key: rng.below(edge_keys), is_directed })
      }
    }
  }

  rng.shuffle(edit edges)
  Graph.new(List.filled_by(node_count, _ => Int(rng.below(node_keys))), edges)
}

// A tree with a few more edges. It has the twins, bridges and long paths that `small` seldom makes.
pub fn sparse(edit rng: Rng, node_count: Size) -> Sample {
  var edges = List.filled_by(node_count - 1, node => (node + 1, Int(rng.below(node + 1)), 0))
  for _ in 0..rng.below(3) {
    edges.push((rng.below(node_count), rng.below(node_count), 0))
  }

  Graph.undirected(List.filled_by(node_count, _ => Int(rng.below(4) == 0)), edges)
}

// Adds copies of some nodes, with the same edges. A copy may also be linked to its original, which
// leaves them twins unless that's by an arrow.
pub fn with_copies(edit rng: Rng, graph: Sample, count: Size) -> Sample {
  if graph.nodes.is_empty() { return graph }

  var nodes = copy graph.nodes, edges = copy graph.edges
  for _ in 0..count {
    (original, twin) = (rng.below(nodes.size), nodes.size)
    nodes.push(nodes[original])
    for edge in edges.filter(edge => edge.from == original or edge.to == original) {
      from = if edge.from == original { twin } else { edge.from }
      to = if edge.to == original { twin } else { edge.to }
      edges.push(Edge { ..edge, from, to })
    }

    if rng.below(2) == 0 {
      edges.push(Edge { from: original, to: twin, key: 0, is_directed: rng.below(3) == 0 })
    }
  }

  Graph.new(nodes, edges)
}

pub type Change =
  | node_key
  | new_node
  | edge_key
  | direction
  | edge_end
  | new_edge
  | doubled_edge
  | lost_edge

// Makes the change at a random place, in a graph that has an edge.
pub fn changed(edit rng: Rng, graph: Sample, change: Change) -> Sample {
  var nodes = copy graph.nodes, edges = copy graph.edges
  (node, edge) = (rng.below(nodes.size), rng.below(edges.size))
  match change {
    :node_key => nodes[node] += 1
    :new_node => nodes.push(0)
    :edge_key => edges[edge].key += 1
    :direction => edges[edge].is_directed = true
    :edge_end => edges[edge].to = node
    :new_edge => edges.push(Edge { from: node, to: rng.below(nodes.size), key: 0 })
    :doubled_edge => edges.push(graph.edges[edge])
    :lost_edge => _ = edges.remove(edge)
  }

  Graph(nodes, edges)
}
