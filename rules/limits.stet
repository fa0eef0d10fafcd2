// How many pieces a mapping may have, and how small they may be.

part proofs/limits

import ./connectivity {
  are_joined, is_connected, is_cut_off, leaders, order_and_repeats_are_ignored,
}
import ./graphs { Graph }

pub data Limits { max_pieces: Int, min_piece_size: Int }

pub const no_limits = Limits { max_pieces: Int.max_value(), min_piece_size: 1 }
pub const one_piece = Limits { max_pieces: 1, min_piece_size: 1 }

// The pieces are counted by their lowest nodes.
pub spec fn Limits.are_met_by<N: Key + Copy + Owned, E: Key + Copy + Owned>(
  self,
  graph: Graph<N, E>,
  nodes: [Int],
) -> Bool {
  opaque
  range_list(0, graph.nodes.size).count(node => is_lowest_of_a_piece(graph, nodes, node))
      <= @max_pieces
    and every node in 0..graph.nodes.size {
      if nodes.has(node) { piece_size(graph, nodes, node) >= @min_piece_size }
    }
}

pub spec fn is_lowest_of_a_piece<N: Key + Copy + Owned, E: Key + Copy + Owned>(
  graph: Graph<N, E>,
  nodes: [Int],
  node: Int,
) -> Bool {
  opaque
  nodes.has(node) and every lower in 0..node { not are_joined(graph.edges, nodes, lower, node) }
}

pub spec fn piece_size<N: Key + Copy + Owned, E: Key + Copy + Owned>(
  graph: Graph<N, E>,
  nodes: [Int],
  node: Int,
) -> Int {
  opaque

  claim if 0 <= node < graph.nodes.size { result >= 1 }

  range_list(0, graph.nodes.size).count(other => are_joined(graph.edges, nodes, node, other))
}

pub fn Limits.allow<N: Key + Copy + Owned, E: Key + Copy + Owned>(
  self,
  graph: Graph<N, E>,
  nodes: [Int],
) -> Bool {
  claim result == @are_met_by(graph, nodes)
  claim if self == no_limits or (nodes.is_empty() and @max_pieces >= 0) { result }
  claim if result and @max_pieces == 1 { is_connected(graph.edges, nodes) }
  claim if self == one_piece and is_connected(graph.edges, nodes) { result }

  if self == no_limits { return true }
  sizes = piece_sizes(graph, nodes)
  proof each_piece_has_a_lowest_node(graph, nodes)
  proof if is_connected(graph.edges, nodes) { connected_nodes_are_one_piece(graph, nodes) }
  prove sizes.count(size => size > 0)
    == range_list(0, sizes.size).count(node => is_lowest_of_a_piece(graph, nodes, node))
  proof if @max_pieces == 1 and @are_met_by(graph, nodes) {
    one_piece_at_most_is_connected(self, graph, nodes)
  }

  sizes.count(size => size > 0) <= @max_pieces
    and sizes.all(size => size == 0 or size >= @min_piece_size)
}

// Returns the size of each piece at the position of its lowest node, and 0 elsewhere.
fn piece_sizes<N: Key + Copy + Owned, E: Key + Copy + Owned>(
  graph: Graph<N, E>,
  nodes: [Int],
) -> List<Int> {
  claim result.size == graph.nodes.size and every node in nodes { 0 <= node < graph.nodes.size }
  claim every node, size in result {
    size
      == if is_lowest_of_a_piece(graph, nodes, node) { piece_size(graph, nodes, node) } else { 0 }
  }

  leader = leaders(graph, nodes)
  var followers = List.filled(leader.size, 0), sizes = List.filled(leader.size, 0)
  for at, lowest in leader {
    invariant followers.size == leader.size
      and every node, count in followers { count == leader[..at].count_of(node) }

    followers[lowest] += 1
  }

  for at, node in nodes {
    invariant sizes.size == leader.size and every other, size in sizes {
      size == if nodes[..at].has(other) { followers[other] } else { 0 }
    }

    sizes[node] = followers[node]
  }

  prove every node in 0..leader.size {
    is_lowest_of_a_piece(graph, nodes, node) == (nodes.has(node) and leader[node] == node)
  }

  prove every node in 0..leader.size {
    if leader[node] == node { leader.count_of(node) == piece_size(graph, nodes, node) }
  }

  sizes
}
