// What a user asks for, and which mappings answer it.

import ./connectivity { is_connected }
import ./graphs { Graph }
import ./limits { Limits, no_limits, same_nodes_meet_the_same_limits }
import ./mappings { Pair, check_mapping, is_mapping }

pub data Problem<N: Key + Copy + Owned, E: Key + Copy + Owned> {
  left: Graph<N, E>,
  right: Graph<N, E>,
  known: List<Pair>,
  connected: Bool,
  max_pieces: Int? = none,
  min_piece_size: Int = 1,
}

pub fn Problem.limits(self) -> Limits {
  Limits {
    max_pieces: if @connected { 1 } else { @max_pieces else no_limits.max_pieces },
    min_piece_size: @min_piece_size,
  }
}

// All that's asked of a mapping, apart from being the largest.
pub spec fn Problem.is_solved_by(self, pairs: [Pair]) -> Bool {
  is_mapping(@left, @right, pairs)
    and (every at in 1..pairs.size { pairs[at - 1].left < pairs[at].left })
    and (every pair in @known { pairs.has(pair) })
    and @has_limits_met_by(pairs)
}

// No mapping that answers it has more pairs than the limit.
pub spec fn Problem.is_bounded_by(self, limit: Int) -> Bool {
  opaque
  every pairs: List<Pair> {
    if @is_solved_by(pairs) { pairs.size <= limit }
  }
}

pub spec fn Problem.has_no_solution(self) -> Bool {
  opaque
  every pairs: List<Pair> { not @is_solved_by(pairs) }
}

pub spec fn Problem.has_limits_met_by(self, pairs: [Pair]) -> Bool {
  @limits().are_met_by(@left, pairs.map(pair => pair.left))
    and @limits().are_met_by(@right, pairs.map(pair => pair.right))
}

pub fn Problem.accepts(self, pairs: [Pair]) -> Bool {
  claim result == @is_solved_by(pairs)

  check_mapping(@left, @right, pairs) catch _ { return false }
  for at in 1..pairs.size {
    if pairs[at - 1].left >= pairs[at].left { return false }
  }

  present = Set.of(pairs)
  @known.all(pair => present.has(pair)) and @allows_pieces_of(pairs)
}

pub fn Problem.allows_pieces_of(self, pairs: [Pair]) -> Bool {
  claim result == @has_limits_met_by(pairs)
  claim if result and @connected {
    is_connected(@left.edges, pairs.map(pair => pair.left))
      and is_connected(@right.edges, pairs.map(pair => pair.right))
  }

  @limits().allow(@left, pairs.map(pair => pair.left))
    and @limits().allow(@right, pairs.map(pair => pair.right))
}

pub proof fn same_pairs_meet_the_same_limits<N: Key + Copy + Owned, E: Key + Copy + Owned>(
  problem: Problem<N, E>,
  pairs: [Pair],
  same: [Pair],
) {
  require every pair in pairs { same.has(pair) }, every pair in same { pairs.has(pair) }
  claim problem.has_limits_met_by(pairs) == problem.has_limits_met_by(same)

  same_nodes_meet_the_same_limits(
    problem.limits(),
    problem.left,
    pairs.map(pair => pair.left),
    same.map(pair => pair.left),
  )
  same_nodes_meet_the_same_limits(
    problem.limits(),
    problem.right,
    pairs.map(pair => pair.right),
    same.map(pair => pair.right),
  )
}
