// The mappings that the search mustn't overlook, in terms of the numbered graphs. This is all
// proof.

import ../rules/limits { Limits }
import ../rules/mappings { Pair }
import ../rules/problems { Problem }
import ./colorings { Coloring, keep_limits, links_keep_the_limits_that_edges_meet }
import ./links { label_to }
import ./numbering { Node, are_numbers_of, have_equal_numbers, is_linked, is_well_formed }
import ./sides { Sides, are_valid, left, right }
import ./twins { are_twins, swapped, swapping_twins_changes_nothing }

pub spec fn node_of(pair: Pair, side: Int) -> Int {
  if side == left { pair.left } else { pair.right }
}

// A list in a proof may be of any length, so this has to say that it's one that a program could
// hold.
pub spec fn is_candidate(graphs: Sides, limits: Limits, pairs: [Pair]) -> Bool {
  opaque
  pairs.size <= Size.max_items()
    and have_equal_numbers(graphs[left].nodes, graphs[right].nodes, pairs)
    and repeat_no_node(pairs)
    and have_all_pins(graphs, pairs)
    and keep_limits(graphs[left].nodes, limits, pairs)
}

pub spec fn repeat_no_node(pairs: [Pair]) -> Bool {
  pairs.all_distinct(pair => pair.left) and pairs.all_distinct(pair => pair.right)
}

pub spec fn have_all_pins(graphs: Sides, pairs: [Pair]) -> Bool {
  opaque
  every side in 0..2 {
    every at, node in graphs[side].nodes {
      if node.is_pinned { have_node(pairs, side, at) }
    }
  }
}

pub spec fn have_node(pairs: [Pair], side: Int, node: Int) -> Bool {
  any pair in pairs { node_of(pair, side) == node }
}

pub spec fn stand_for<N: Key + Copy + Owned, E: Key + Copy + Owned>(
  graphs: Sides,
  problem: Problem<N, E>,
) -> Bool {
  opaque
  every pairs: List<Pair> {
    if problem.is_solved_by(pairs) { is_candidate(graphs, problem.limits(), pairs) }
  }
}

pub proof fn every_solution_is_a_candidate<N: Key + Copy + Owned, E: Key + Copy + Owned>(
  problem: Problem<N, E>,
  known: [Pair],
  graphs: Sides,
  pairs: [Pair],
) {
  require are_numbers_of(
    [graphs[left].nodes, graphs[right].nodes],
    problem.left,
    problem.right,
    known,
  )
  require every pair in known { problem.known.has(pair) }
  require pairs.size <= Size.max_items(), problem.is_solved_by(pairs)
  claim is_candidate(graphs, problem.limits(), pairs)

  prove every pair in known { pairs.has(pair) }

  prove have_all_pins(graphs, pairs)

  links_keep_the_limits_that_edges_meet(problem.limits(), problem.left, graphs[left].nodes, pairs)
}

// The same mapping, but with two nodes of one side in each other's place.
pub spec fn with_swap(pairs: [Pair], side: Int, a: Size, b: Size) -> [Pair] {
  opaque

  claim result.size == pairs.size
  claim every at, pair in pairs { result[at] == swapped_pair(pair, side, a, b) }

  pairs.map(pair => swapped_pair(pair, side, a, b))
}

pub spec fn swapped_pair(pair: Pair, side: Int, a: Size, b: Size) -> Pair {
  if side == left {
    Pair { ..pair, left: swapped(pair.left, a, b) }
  } else {
    Pair { ..pair, right: swapped(pair.right, a, b) }
  }
}

pub proof fn swapping_twins_gives_a_candidate(
  graphs: Sides,
  limits: Limits,
  pairs: [Pair],
  side: Int,
  a: Size,
  b: Size,
) {
  require are_valid(graphs), is_candidate(graphs, limits, pairs)
  require 0 <= side < 2, are_twins(graphs[side].nodes, a, b)

  spec other = with_swap(pairs, side, a, b)
  claim is_candidate(graphs, limits, other)
  claim have_same_links(graphs[left].nodes, pairs, other)

  nodes = graphs[side].nodes
  prove every pair in pairs { 0 <= node_of(pair, side) < nodes.size }
  prove every i in 0..pairs.size {
    every j in 0..pairs.size {
      nodes.get(node_of(other[i], side)) is some(node)
        and node.kind == nodes[node_of(pairs[i], side)].kind
        and label_to(node.links, node_of(other[j], side))
          == label_to(nodes[node_of(pairs[i], side)].links, node_of(pairs[j], side))
    }
  } by {
    swapping_twins_changes_nothing(nodes, a, b, node_of(pairs[i], side), node_of(pairs[j], side))
  }

  prove have_equal_numbers(graphs[left].nodes, graphs[right].nodes, other)
  prove have_all_pins(graphs, other)
  equal_links_join_alike(graphs[left].nodes, pairs, other)
}

pub spec fn have_same_links(nodes: [Node], pairs: [Pair], other: [Pair]) -> Bool {
  other.size == pairs.size and every i, a in pairs {
    every j, b in pairs {
      is_linked(nodes, a.left, b.left) == is_linked(nodes, other[i].left, other[j].left)
    }
  }
}

proof fn equal_links_join_alike(nodes: [Node], pairs: [Pair], other: [Pair]) {
  require have_same_links(nodes, pairs, other)
  claim every coloring: Coloring {
    if coloring.splits_no_piece(nodes, other) { coloring.splits_no_piece(nodes, pairs) }
  }
}
