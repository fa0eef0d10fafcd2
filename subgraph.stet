// Finds the biggest piece that two labeled graphs have in common: a maximum common induced
// subgraph.

pub module

import ./engine/sides
import ./engine/walks { Walk }
import ./rules/graphs
import ./rules/leftovers { is_leftover, leftover }
import ./rules/mappings { check_mapping, is_mapping }

pub type Graph<N: Key + Copy + Owned, E: Key + Copy + Owned> = graphs.Graph<N, E>
pub type Edge<E: Key + Copy + Owned> = graphs.Edge<E>
pub type DanglingEdge = graphs.DanglingEdge
pub type Pair = mappings.Pair
pub type Leftover = leftovers.Leftover

pub data Answer {
  // The mapping, in order of its left nodes.
  pairs: List<Pair>,
  // What the mapping doesn't cover in each graph.
  left_only: Leftover,
  right_only: Leftover,
}

// A search of two graphs.
pub type Search<N: Key + Copy + Owned, E: Key + Copy + Owned> {
  pub readonly left: Graph<N, E>,
  pub readonly right: Graph<N, E>,
  walk: Walk,
}

pub fn Search.new(take left: Graph<N, E>, take right: Graph<N, E>) -> Search<N, E> {
  Search { walk: Walk(sides.prepare(left, right)), left, right }
}

// Searches to the end. The problem is NP-hard, so on large graphs that may take too long.
pub fn Search.run(edit self) -> Answer {
  claim is_mapping(@left, @right, result.pairs)
  claim is_leftover(result.left_only, @left, result.pairs.map(pair => pair.left))
  claim is_leftover(result.right_only, @right, result.pairs.map(pair => pair.right))

  while not @walk.is_finished { @walk.step() }

  // The walk isn't proved, so nothing that it finds gets out unchecked.
  pairs = @walk.best().sorted_by(pair => pair.left)
  check_mapping(@left, @right, pairs) catch _ { panic("the walk only makes valid mappings") }
  Answer {
    left_only: leftover(@left, pairs.map(pair => pair.left)),
    right_only: leftover(@right, pairs.map(pair => pair.right)),
    pairs,
  }
}
