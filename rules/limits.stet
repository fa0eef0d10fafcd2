// How many pieces a mapping may have, and how small they may be.

import ./connectivity { are_joined, is_connected, leaders, order_and_repeats_are_ignored }
import ./graphs { Graph }

pub data Limits { max_pieces: Int, min_piece_size: Int }

pub const no_limits = Limits { max_pieces: Int.max_value(), min_piece_size: 1 }
pub const one_piece = Limits { max_pieces: 1, min_piece_size: 1 }

pub spec fn Limits.are_met_by<N: Key + Copy + Owned, E: Key + Copy + Owned>(
  self,
  graph: Graph<N, E>,
  nodes: [Int],
) -> Bool {
  opaque
  range_list(0, graph.nodes.size).count(node => is_lowest_of_a_piece(graph, nodes, node))
      <= @max_pieces
    and every node in 0..graph.nodes.size {
      if nodes.has(node) { piece_size(graph, nodes, node) >= @min_piece_size }
    }
}

pub spec fn is_lowest_of_a_piece<N: Key + Copy + Owned, E: Key + Copy + Owned>(
  graph: Graph<N, E>,
  nodes: [Int],
  node: Int,
) -> Bool {
  opaque
  nodes.has(node) and every lower in 0..node { not are_joined(graph.edges, nodes, lower, node) }
}

pub spec fn piece_size<N: Key + Copy + Owned, E: Key + Copy + Owned>(
  graph: Graph<N, E>,
  nodes: [Int],
  node: Int,
) -> Int {
  opaque

  claim if 0 <= node < graph.nodes.size { result >= 1 }

  range_list(0, graph.nodes.size).count(other => are_joined(graph.edges, nodes, node, other))
}

pub fn Limits.allow<N: Key + Copy + Owned, E: Key + Copy + Owned>(
  self,
  graph: Graph<N, E>,
  nodes: [Int],
) -> Bool {
  claim result == @are_met_by(graph, nodes)
  claim if self == no_limits or (nodes.is_empty() and @max_pieces >= 0) { result }
  claim if result and @max_pieces == 1 { is_connected(graph.edges, nodes) }

  if self == no_limits { return true }
  sizes = piece_sizes(graph, nodes)
  sizes.count(size => size > 0) <= @max_pieces
    and sizes.all(size => size == 0 or size >= @min_piece_size)
}

// Returns the size of each piece at the position of its lowest node, and 0 elsewhere.
fn piece_sizes<N: Key + Copy + Owned, E: Key + Copy + Owned>(
  graph: Graph<N, E>,
  nodes: [Int],
) -> List<Int> {
  leader = leaders(graph, nodes)
  var followers = List.filled(leader.size, 0), sizes = List.filled(leader.size, 0)
  for lowest in leader { followers[lowest] += 1 }
  for node in nodes { sizes[node] = followers[node] }
  sizes
}

pub proof fn same_nodes_meet_the_same_limits<N: Key + Copy + Owned, E: Key + Copy + Owned>(
  limits: Limits,
  graph: Graph<N, E>,
  nodes: [Int],
  same: [Int],
) {
  require every node in nodes { same.has(node) }, every node in same { nodes.has(node) }
  claim limits.are_met_by(graph, nodes) == limits.are_met_by(graph, same)

  order_and_repeats_are_ignored(graph.edges, nodes, same)
}
