// What a user asks for, and which mappings answer it.

import ./connectivity { is_connected, is_one_piece, order_and_repeats_are_ignored }
import ./graphs { Graph }
import ./mappings { Pair, check_mapping, is_mapping }

pub data Problem<N: Key + Copy + Owned, E: Key + Copy + Owned> {
  left: Graph<N, E>,
  right: Graph<N, E>,
  known: List<Pair>,
  connected: Bool,
}

// All that's asked of a mapping, apart from being the largest.
pub spec fn Problem.is_solved_by(self, pairs: [Pair]) -> Bool {
  is_mapping(@left, @right, pairs)
    and (every at in 1..pairs.size { pairs[at - 1].left < pairs[at].left })
    and (every pair in @known { pairs.has(pair) })
    and (not @connected or @is_connected_by(pairs))
}

// No mapping that answers it has more pairs than the limit.
pub spec fn Problem.is_bounded_by(self, limit: Int) -> Bool {
  opaque
  every pairs: List<Pair> {
    if @is_solved_by(pairs) { pairs.size <= limit }
  }
}

pub spec fn Problem.has_no_solution(self) -> Bool {
  opaque
  every pairs: List<Pair> { not @is_solved_by(pairs) }
}

pub spec fn Problem.is_connected_by(self, pairs: [Pair]) -> Bool {
  is_connected(@left.edges, pairs.map(pair => pair.left))
    and is_connected(@right.edges, pairs.map(pair => pair.right))
}

pub fn Problem.accepts(self, pairs: [Pair]) -> Bool {
  claim result == @is_solved_by(pairs)

  check_mapping(@left, @right, pairs) catch _ { return false }
  for at in 1..pairs.size {
    if pairs[at - 1].left >= pairs[at].left { return false }
  }

  present = Set.of(pairs)
  @known.all(pair => present.has(pair)) and @is_joined_enough(pairs)
}

// Whether the pairs form one piece, or needn't.
pub fn Problem.is_joined_enough(self, pairs: [Pair]) -> Bool {
  claim result == (not @connected or @is_connected_by(pairs))

  if not @connected { return true }
  is_one_piece(@left, pairs.map(pair => pair.left))
    and is_one_piece(@right, pairs.map(pair => pair.right))
}

pub proof fn same_pairs_are_connected_alike<N: Key + Copy + Owned, E: Key + Copy + Owned>(
  problem: Problem<N, E>,
  pairs: [Pair],
  same: [Pair],
) {
  require every pair in pairs { same.has(pair) }, every pair in same { pairs.has(pair) }
  claim problem.is_connected_by(pairs) == problem.is_connected_by(same)

  order_and_repeats_are_ignored(
    problem.left.edges,
    pairs.map(pair => pair.left),
    same.map(pair => pair.left),
  )
  order_and_repeats_are_ignored(
    problem.right.edges,
    pairs.map(pair => pair.right),
    same.map(pair => pair.right),
  )
}
