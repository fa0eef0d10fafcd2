// The mappings that the search mustn't overlook, in terms of the numbered graphs. This is all
// proof.

import ../rules/connectivity { is_connected, is_cut_off }
import ../rules/graphs { Edge }
import ../rules/mappings { Pair }
import ../rules/problems { Problem }
import ./links { label_to }
import ./numbering { Node, are_numbers_of, have_equal_numbers, is_linked, is_well_formed }
import ./sides { Sides, are_valid, left, right }
import ./twins { are_twins, swapped, swapping_twins_changes_nothing }

pub spec fn node_of(pair: Pair, side: Int) -> Int {
  if side == left { pair.left } else { pair.right }
}

pub spec fn is_candidate(graphs: Sides, connected: Bool, pairs: [Pair]) -> Bool {
  opaque
  pairs.size <= 1 << 48
    and have_equal_numbers(graphs[left].nodes, graphs[right].nodes, pairs)
    and repeat_no_node(pairs)
    and have_all_pins(graphs, pairs)
    and (not connected or are_one_piece(graphs[left].nodes, pairs))
}

pub spec fn repeat_no_node(pairs: [Pair]) -> Bool {
  pairs.all_distinct(pair => pair.left) and pairs.all_distinct(pair => pair.right)
}

pub spec fn have_all_pins(graphs: Sides, pairs: [Pair]) -> Bool {
  opaque
  every side in 0..2 {
    every at, node in graphs[side].nodes {
      if node.is_pinned { have_node(pairs, side, at) }
    }
  }
}

pub spec fn have_node(pairs: [Pair], side: Int, node: Int) -> Bool {
  any pair in pairs { node_of(pair, side) == node }
}

// A part is a list of positions in `pairs`, so that it still means the same once twins are swapped.
spec fn are_one_piece(nodes: [Node], pairs: [Pair]) -> Bool {
  opaque
  every part: List<Int> {
    if has_no_way_out(nodes, pairs, part) {
      every i in 0..pairs.size {
        every j in 0..pairs.size { part.has(i) == part.has(j) }
      }
    }
  }
}

spec fn has_no_way_out(nodes: [Node], pairs: [Pair], part: [Int]) -> Bool {
  opaque
  every i, a in pairs {
    every j, b in pairs {
      if part.has(i) and is_linked(nodes, a.left, b.left) { part.has(j) }
    }
  }
}

pub spec fn stand_for<N: Key + Copy + Owned, E: Key + Copy + Owned>(
  graphs: Sides,
  problem: Problem<N, E>,
) -> Bool {
  opaque
  every pairs: List<Pair> {
    if problem.is_solved_by(pairs) { is_candidate(graphs, problem.connected, pairs) }
  }
}

pub proof fn every_solution_is_a_candidate<N: Key + Copy + Owned, E: Key + Copy + Owned>(
  problem: Problem<N, E>,
  known: [Pair],
  graphs: Sides,
  pairs: [Pair],
) {
  require are_numbers_of(
    [graphs[left].nodes, graphs[right].nodes],
    problem.left,
    problem.right,
    known,
  )
  require every pair in known { problem.known.has(pair) }
  require pairs.size <= 1 << 48, problem.is_solved_by(pairs)
  claim is_candidate(graphs, problem.connected, pairs)

  prove every pair in known { pairs.has(pair) }

  prove have_all_pins(graphs, pairs)

  if problem.connected {
    edges_join_as_links_do(problem.left.edges, graphs[left].nodes, pairs)
  }
}

proof fn edges_join_as_links_do<E: Key + Copy + Owned>(
  edges: [Edge<E>],
  nodes: [Node],
  pairs: [Pair],
) {
  spec lefts = pairs.map(pair => pair.left)

  require pairs.size <= 1 << 48, repeat_no_node(pairs), is_connected(edges, lefts)
  require every edge in edges {
    edge.from == edge.to
      or (is_linked(nodes, edge.from, edge.to) and is_linked(nodes, edge.to, edge.from))
  }

  claim are_one_piece(nodes, pairs)

  prove every part: List<Int> {
    if has_no_way_out(nodes, pairs, part) {
      every i in 0..pairs.size {
        every j in 0..pairs.size { part.has(i) == part.has(j) }
      }
    }
  } by {
    inside = lefts.filter(node => any i in 0..pairs.size { part.has(i) and pairs[i].left == node })
    prove every i, pair in pairs {
      lefts.has(pair.left) and inside.has(pair.left) == part.has(i)
    }

    prove is_cut_off(edges, lefts, inside)
  }
}

// What's true of one pair of a connected mapping, and passes along each link, is true of them all.
pub proof fn spreads_to_all(graphs: Sides, pairs: [Pair], passes: fn(Pair) -> Bool) {
  require is_candidate(graphs, true, pairs), any pair in pairs { passes(pair) }
  require every a in pairs {
    every b in pairs {
      if passes(a) and is_linked(graphs[left].nodes, a.left, b.left) { passes(b) }
    }
  }

  claim every pair in pairs { passes(pair) }

  unfold is_candidate(graphs, true, pairs)
  part = range_list(0, pairs.size).filter(at => passes(pairs[at]))
  prove every at, pair in pairs { part.has(at) == passes(pair) }
  prove has_no_way_out(graphs[left].nodes, pairs, part)
  unfold are_one_piece(graphs[left].nodes, pairs)
}

// The same mapping, but with two nodes of one side in each other's place.
pub spec fn with_swap(pairs: [Pair], side: Int, a: Size, b: Size) -> [Pair] {
  opaque

  claim result.size == pairs.size
  claim every at, pair in pairs { result[at] == swapped_pair(pair, side, a, b) }

  pairs.map(pair => swapped_pair(pair, side, a, b))
}

pub spec fn swapped_pair(pair: Pair, side: Int, a: Size, b: Size) -> Pair {
  if side == left {
    Pair { ..pair, left: swapped(pair.left, a, b) }
  } else {
    Pair { ..pair, right: swapped(pair.right, a, b) }
  }
}

pub proof fn swapping_twins_gives_a_candidate(
  graphs: Sides,
  connected: Bool,
  pairs: [Pair],
  side: Int,
  a: Size,
  b: Size,
) {
  require are_valid(graphs), is_candidate(graphs, connected, pairs)
  require 0 <= side < 2, are_twins(graphs[side].nodes, a, b)

  spec other = with_swap(pairs, side, a, b)
  claim is_candidate(graphs, connected, other)
  claim have_same_links(graphs[left].nodes, pairs, other)

  nodes = graphs[side].nodes
  unfold is_candidate(graphs, connected, pairs)
  prove every pair in pairs { 0 <= node_of(pair, side) < nodes.size }
  prove every i in 0..pairs.size {
    every j in 0..pairs.size {
      nodes.get(node_of(other[i], side)) is some(node)
        and node.kind == nodes[node_of(pairs[i], side)].kind
        and label_to(node.links, node_of(other[j], side))
          == label_to(nodes[node_of(pairs[i], side)].links, node_of(pairs[j], side))
    }
  } by {
    swapping_twins_changes_nothing(nodes, a, b, node_of(pairs[i], side), node_of(pairs[j], side))
  }

  prove every at, node in nodes {
    if node.is_pinned { swapped(at, a, b) == at }
  }

  prove have_equal_numbers(graphs[left].nodes, graphs[right].nodes, other)
  prove have_all_pins(graphs, other)
  if connected { equal_links_join_alike(graphs[left].nodes, pairs, other) }
}

pub spec fn have_same_links(nodes: [Node], pairs: [Pair], other: [Pair]) -> Bool {
  other.size == pairs.size and every i, a in pairs {
    every j, b in pairs {
      is_linked(nodes, a.left, b.left) == is_linked(nodes, other[i].left, other[j].left)
    }
  }
}

proof fn equal_links_join_alike(nodes: [Node], pairs: [Pair], other: [Pair]) {
  require are_one_piece(nodes, pairs), have_same_links(nodes, pairs, other)
  claim are_one_piece(nodes, other)
}
