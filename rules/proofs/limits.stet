// Each piece has one lowest node, so counting those counts the pieces.

part of limits

pub proof fn counting_by_position(items: [Int], item: Int, end: Int) {
  require 0 <= end <= items.size
  decreases end
  claim items[..end].count_of(item) == range_list(0, end).count(at => items.get(at) == item)

  if end > 0 { counting_by_position(items, item, end - 1) }
}

pub spec fn lowest_in_piece<N: Key + Copy + Owned, E: Key + Copy + Owned>(
  graph: Graph<N, E>,
  nodes: [Int],
  node: Int,
) -> Int {
  opaque

  claim if 0 <= node < graph.nodes.size {
    0 <= result <= node
      and are_joined(graph.edges, nodes, result, node)
      and every lower in 0..result { not are_joined(graph.edges, nodes, lower, node) }
  }

  range_list(0, graph.nodes.size).find_where(other => are_joined(graph.edges, nodes, other, node))
    else node
}

pub proof fn each_piece_has_a_lowest_node<N: Key + Copy + Owned, E: Key + Copy + Owned>(
  graph: Graph<N, E>,
  nodes: [Int],
) {
  claim every node in 0..graph.nodes.size {
    if nodes.has(node) {
      is_lowest_of_a_piece(graph, nodes, lowest_in_piece(graph, nodes, node))
        and piece_size(graph, nodes, lowest_in_piece(graph, nodes, node))
          == piece_size(graph, nodes, node)
    }
  } by {
    lowest = lowest_in_piece(graph, nodes, node)
    prove nodes.has(lowest) or is_cut_off(graph.edges, nodes, [lowest])
  }
}

proof fn one_piece_at_most_is_connected<N: Key + Copy + Owned, E: Key + Copy + Owned>(
  limits: Limits,
  graph: Graph<N, E>,
  nodes: [Int],
) {
  require every node in nodes { 0 <= node < graph.nodes.size }
  require limits.max_pieces == 1, limits.are_met_by(graph, nodes)
  claim is_connected(graph.edges, nodes)

  each_piece_has_a_lowest_node(graph, nodes)
  lowest = range_list(0, graph.nodes.size).filter(node => is_lowest_of_a_piece(graph, nodes, node))
  prove lowest.size <= 1
  prove every node in nodes { lowest.has(lowest_in_piece(graph, nodes, node)) }
  prove every a in nodes {
    every b in nodes {
      lowest_in_piece(graph, nodes, a) == lowest_in_piece(graph, nodes, b)
    }
  }
}

proof fn connected_nodes_are_one_piece<N: Key + Copy + Owned, E: Key + Copy + Owned>(
  graph: Graph<N, E>,
  nodes: [Int],
) {
  require is_connected(graph.edges, nodes)
  claim one_piece.are_met_by(graph, nodes)

  lowest = range_list(0, graph.nodes.size).filter(node => is_lowest_of_a_piece(graph, nodes, node))
  if lowest.size > 1 {
    prove 0 <= lowest[0] < lowest[1]
      and is_lowest_of_a_piece(graph, nodes, lowest[0])
      and is_lowest_of_a_piece(graph, nodes, lowest[1])
  }

  prove lowest.size <= 1
}

pub proof fn same_nodes_meet_the_same_limits<N: Key + Copy + Owned, E: Key + Copy + Owned>(
  limits: Limits,
  graph: Graph<N, E>,
  nodes: [Int],
  same: [Int],
) {
  require every node in nodes { same.has(node) }, every node in same { nodes.has(node) }
  claim limits.are_met_by(graph, nodes) == limits.are_met_by(graph, same)

  order_and_repeats_are_ignored(graph.edges, nodes, same)
  prove every node in 0..graph.nodes.size {
    is_lowest_of_a_piece(graph, nodes, node) == is_lowest_of_a_piece(graph, same, node)
  }

  prove every node in 0..graph.nodes.size {
    piece_size(graph, nodes, node) == piece_size(graph, same, node)
  }
}
