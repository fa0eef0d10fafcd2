// Finds the biggest piece that two labeled graphs have in common: a maximum common induced
// subgraph.

pub module

import ./engine/sides
import ./engine/walks { Walk }
import ./rules/graphs
import ./rules/leftovers { is_leftover, leftover }
import ./rules/mappings { check_mapping, is_mapping }

pub type Graph<N: Key + Copy + Owned, E: Key + Copy + Owned> = graphs.Graph<N, E>
pub type Edge<E: Key + Copy + Owned> = graphs.Edge<E>
pub type DanglingEdge = graphs.DanglingEdge
pub type Pair = mappings.Pair
pub type Conflict = mappings.Conflict
pub type Leftover = leftovers.Leftover

pub data Answer {
  // The mapping, in order of its left nodes.
  pairs: List<Pair>,
  // What the mapping doesn't cover in each graph.
  left_only: Leftover,
  right_only: Leftover,
  // No mapping has more pairs than this.
  upper_bound: Int,
}

// Whether no mapping is larger. If this is false, running the search again may find one.
pub fn Answer.is_largest(self) -> Bool { @pairs.size == @upper_bound }

// A search of two graphs, and how far it has got. Each run resumes where the last one stopped.
pub type Search<N: Key + Copy + Owned, E: Key + Copy + Owned> {
  pub readonly left: Graph<N, E>,
  pub readonly right: Graph<N, E>,
  pub readonly known: List<Pair>,
  pub readonly best: List<Pair>,
  pub readonly upper_bound: Int,
  walk: Walk,
}
  claim is_mapping(@left, @right, @best)
  claim every pair in @known { @best.has(pair) }
  claim every method {
    @best.size >= old @best.size and @upper_bound <= old @upper_bound
  }
  claim every method {
    identical(@left, old @left) and identical(@right, old @right) and @known == old @known
  }

// Prepares a search for the largest mapping that has all of the `known` pairs.
pub fn Search.new(
  take left: Graph<N, E>,
  take right: Graph<N, E>,
  known: [Pair] = [],
) -> Search<N, E> fails Conflict {
  claim succeeds == is_mapping(old left, old right, known)
  claim if succeeds {
    identical(result.left, old left)
      and identical(result.right, old right)
      and result.known == known
  }

  check_mapping(left, right, known)
  pins = Set.of(known).keys().sorted_by(pair => pair.left)
  walk = Walk(sides.prepare(left, right, pins), pins)
  Search { left, right, known, best: pins, upper_bound: walk.upper_bound(), walk }
}

// Searches to the end. The problem is NP-hard, so on large graphs that may take too long.
pub fn Search.run(edit self) -> Answer {
  claim @is_reported_by(result)

  @run_until(() => false)
}

// Takes at most this many steps, and so gives the same answer on any machine.
pub fn Search.run_steps(edit self, steps: Int) -> Answer {
  claim @is_reported_by(result)

  var taken = 0
  @run_until(() => {
    taken += 1
    taken > steps
  })
}

// Searches until it's finished or `should_stop` returns true, which it asks before each step.
pub fn Search.run_until(edit self, should_stop: fn() -> Bool) -> Answer {
  claim @is_reported_by(result)

  while not @walk.is_finished and not should_stop() { @walk.step() }
  @record_progress()
  @answer()
}

fn Search.record_progress(edit self) {
  @upper_bound = min(@upper_bound, @walk.upper_bound())
  if @walk.best().size <= @best.size { return }

  // The walk isn't proved, so nothing that it finds gets out unchecked.
  pairs = @walk.best().sorted_by(pair => pair.left)
  check_mapping(@left, @right, pairs) catch _ { panic("the walk only makes valid mappings") }
  if not has_all(pairs, @known) { panic("the walk keeps the known pairs") }
  @best = pairs
}

fn has_all(pairs: [Pair], wanted: [Pair]) -> Bool {
  claim result == every pair in wanted { pairs.has(pair) }

  present = Set.of(pairs)
  wanted.all(pair => present.has(pair))
}

fn Search.answer(self) -> Answer {
  claim @is_reported_by(result)

  Answer {
    pairs: @best,
    left_only: leftover(@left, @best.map(pair => pair.left)),
    right_only: leftover(@right, @best.map(pair => pair.right)),
    upper_bound: @upper_bound,
  }
}

pub spec fn Search.is_reported_by(self, answer: Answer) -> Bool {
  @best == answer.pairs
    and @upper_bound == answer.upper_bound
    and is_leftover(answer.left_only, @left, answer.pairs.map(pair => pair.left))
    and is_leftover(answer.right_only, @right, answer.pairs.map(pair => pair.right))
}
