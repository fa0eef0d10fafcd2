// Finds the biggest piece that two labeled graphs have in common: a maximum common induced
// subgraph.

pub module

import ./engine/checkpoints
import ./engine/walks { Walk, its_bounds_hold_for_the_problem }
import ./rules/graphs
import ./rules/leftovers { is_leftover, leftover }
import ./rules/limits { no_limits }
import ./rules/mappings { check_mapping, is_conflict_among, is_mapping }
import ./rules/pieces { are_largest_first, are_pieces, both_graphs_have_the_same_pieces, pieces_of }
import ./rules/problems { same_pairs_meet_the_same_limits }

pub type Limits = limits.Limits

pub type Graph<N: Key + Copy + Owned, E: Key + Copy + Owned> = graphs.Graph<N, E>
pub type Edge<E: Key + Copy + Owned> = graphs.Edge<E>
pub type DanglingEdge = graphs.DanglingEdge
pub type Pair = mappings.Pair
pub type Conflict = mappings.Conflict
pub type Problem<N: Key + Copy + Owned, E: Key + Copy + Owned> = problems.Problem<N, E>
pub type Leftover = leftovers.Leftover
pub type Unusable = checkpoints.Unusable

pub data Answer {
  // The mapping, in order of its left nodes.
  pairs: List<Pair>,
  // The same pairs, piece by piece. The largest is first, and ties go by their lowest left node.
  pieces: List<List<Pair>>,
  // What the mapping doesn't cover in each graph.
  left_only: Leftover,
  right_only: Leftover,
  // No mapping has more pairs than this.
  upper_bound: Int,
}

// Whether no mapping is larger. If this is false, running the search again may find one.
pub fn Answer.is_largest(self) -> Bool { @pairs.size == @upper_bound }

// Which limit is below 1.
pub type BadLimit = max_pieces | min_piece_size

BadLimit is Shown {
  fn text(self) -> Text { "{@name} has to be at least 1" }
}

// The known pairs lie in too many pieces, or in one that's too small, and the search hasn't joined
// or grown them.
pub type Unjoined =
  | not_yet  // Time ran out first, and the search can be run again.
  | impossible

Unjoined is Shown {
  fn text(self) -> Text {
    match self {
      :not_yet => "the search stopped before it found a mapping within the limits that has all of the known pairs"
      :impossible => "no mapping within the limits has all of the known pairs"
    }
  }
}

// Why an offer is refused, though its pairs are consistent.
pub type BadOffer =
  | lacks_known_pair(Pair)  // Of those that it lacks, this has the lowest left node.
  | outside_limits
  | above_bound  // Only a forged save can make the bound false.

BadOffer is Shown {
  fn text(self) -> Text {
    match self {
      :lacks_known_pair(pair) => "the offer lacks the known pair {pair}"
      :outside_limits => "the offer has too many pieces, or a piece that's too small"
      :above_bound => "the offer is larger than the upper bound, so a restored save was false"
    }
  }
}

// A search of two graphs, and how far it has got. Each run resumes where the last one stopped.
pub type Search<N: Key + Copy + Owned, E: Key + Copy + Owned> {
  pub readonly problem: Problem<N, E>,
  // The walk's best mapping, in order of its left nodes. The walk has none until it has reached all
  // the known pairs, and until then this is those pairs, or none if they don't meet the limits.
  pub readonly best: List<Pair>?,
  pub readonly upper_bound: Int,
  walk: Walk,
  // The size of the largest mapping that its own runs have found. A real save from further on has
  // one as large, whatever either search was offered.
  most_found: Int = 0,
  // Whether `restore` has skipped part of the search, on the word of the saved bytes.
  pub readonly trusts_a_save: ProofOnly<Bool> = proof_only(false),
}
  // No mapping is larger than the upper bound.
  claim @trusts_a_save or @problem.is_bounded_by(@upper_bound)
  // The best mapping keeps the rules, and there is one unless the known pairs break the limits.
  claim if @best is some(pairs) {
    @problem.is_solved_by(pairs) and pairs.size <= @upper_bound
  } else {
    @problem.limits() != no_limits
      and not @problem.known.is_empty()
      and not @problem.has_limits_met_by(@problem.known)
  }
  // Resuming never raises the bound or shrinks the mapping.
  claim every method {
    identical(@problem, old @problem) and @upper_bound <= old @upper_bound
  }
  claim every method {
    if old @best is some(before) { @best is some(after) and after.size >= before.size }
  }
  // Only an offer swaps the mapping for another of the same size.
  claim every method except [offer] {
    if @best?.size == (old @best)?.size { @best == old @best }
  }
  claim every method except [restore] { @trusts_a_save == old @trusts_a_save }
  claim @walk.is_for(@problem)
  claim @trusts_a_save or @walk.has_missed_nothing()

// Prepares a search for the largest mapping that has all of the `known` pairs. If `connected` is
// true, its nodes also have to form one piece.
pub fn Search.new(
  take left: Graph<N, E>,
  take right: Graph<N, E>,
  known: [Pair] = [],
  connected: Bool = false,
) -> Search<N, E> fails Conflict {
  claim succeeds == is_mapping(old left, old right, known)
  claim if fails conflict { is_conflict_among(conflict, old left, old right, known) }
  claim if succeeds {
    identical(result.problem, Problem { left: old left, right: old right, known, connected })
  }

  claim if succeeds { not result.trusts_a_save }

  Search.start(Problem { left, right, known, connected })
}

// The same, for a mapping of at most `max_pieces` pieces, each of at least `min_piece_size` pairs.
// This is a call of its own so that callers of `new` have no `BadLimit` to handle.
pub fn Search.with_limits(
  take left: Graph<N, E>,
  take right: Graph<N, E>,
  known: [Pair] = [],
  connected: Bool = false,
  max_pieces: Int? = none,
  min_piece_size: Int = 1,
) -> Search<N, E> fails BadLimit | Conflict {
  spec has_bad_count = (max_pieces else 1) < 1
  spec has_bad_size = min_piece_size < 1
  claim succeeds
    == (not has_bad_count and not has_bad_size and is_mapping(old left, old right, known))
  claim (fails BadLimit(:max_pieces)) == has_bad_count
  claim (fails BadLimit(:min_piece_size)) == (has_bad_size and not has_bad_count)
  claim if fails Conflict(conflict) { is_conflict_among(conflict, old left, old right, known) }
  claim if succeeds {
    identical(result.problem, Problem {
      left: old left,
      right: old right,
      known,
      connected,
      max_pieces,
      min_piece_size,
    })
  }

  claim if succeeds { not result.trusts_a_save }

  if max_pieces is some(count) and count < 1 { fail BadLimit.max_pieces }
  if min_piece_size < 1 { fail BadLimit.min_piece_size }
  Search.start(Problem { left, right, known, connected, max_pieces, min_piece_size })
}

fn Search.start(take problem: Problem<N, E>) -> Search<N, E> fails Conflict {
  spec given = old problem
  require problem.limits().max_pieces >= 1
  claim succeeds == is_mapping(given.left, given.right, given.known)
  claim if fails conflict {
    is_conflict_among(conflict, given.left, given.right, given.known)
  }

  claim if succeeds {
    identical(result.problem, given) and not result.trusts_a_save
  }

  check_mapping(problem.left, problem.right, problem.known)
  pins = in_order(problem.known)
  walk = Walk.start(problem, pins)
  proof same_pairs_meet_the_same_limits(problem, problem.known, pins)
  best: List<Pair>? = if problem.allows_pieces_of(pins) { pins } else { none }
  prove if best is some(pairs) { problem.is_solved_by(pairs) }
  Search { problem, best, upper_bound: walk.upper_bound(), walk }
}

// Returns each pair once, in order of their left nodes.
fn in_order(pairs: [Pair]) -> List<Pair> {
  claim every pair in pairs { result.has(pair) }, every pair in result { pairs.has(pair) }
  claim every at in 1..result.size {
    result[at - 1].left <= result[at].left and result[at - 1] != result[at]
  }

  Set.of(pairs).keys().sorted_by(pair => pair.left)
}

// Takes a mapping as the best so far, unless the search has a larger one. Later runs look only for
// larger mappings, which needn't have any of its pairs.
pub fn Search.offer(edit self, pairs: [Pair]) fails Conflict | BadOffer {
  spec given = old @problem
  spec is_consistent = is_mapping(given.left, given.right, pairs)
  spec has_known = is_consistent and every pair in given.known { pairs.has(pair) }
  spec is_good = has_known and given.has_limits_met_by(pairs)

  // It's refused for its first fault, and then nothing changes.
  claim (fails Conflict(_)) == not is_consistent
  claim (fails BadOffer(:lacks_known_pair(_))) == (is_consistent and not has_known)
  claim (fails BadOffer(:outside_limits)) == (has_known and not is_good)
  claim if not @trusts_a_save { succeeds == is_good }
  claim if fails { identical(self, old self) }
  claim if fails Conflict(conflict) { is_conflict_among(conflict, given.left, given.right, pairs) }

  claim if fails BadOffer(:lacks_known_pair(named)) {
    given.known.has(named)
      and not pairs.has(named)
      and every pair in given.known { pairs.has(pair) or named.left <= pair.left }
  }

  // It becomes the best mapping, unless that's larger.
  claim if succeeds {
    if in_order(pairs).size >= ((old @best)?.size else 0) {
      @best == in_order(pairs)
    } else {
      identical(self, old self)
    }
  }

  check_mapping(@problem.left, @problem.right, pairs)
  present = Set.of(pairs)
  missing = @problem.known.filter(pair => not present.has(pair))
  if missing.min_by(pair => pair.left) is some(pair) { fail BadOffer.lacks_known_pair(pair) }
  if not @problem.allows_pieces_of(pairs) { fail BadOffer.outside_limits }

  mapping = in_order(pairs)
  proof same_pairs_meet_the_same_limits(@problem, pairs, mapping)
  prove @problem.is_solved_by(mapping)
  if mapping.size > @upper_bound { fail BadOffer.above_bound }
  if mapping.size < (@best?.size else 0) { return }
  @walk.adopt(mapping)
  @best = mapping
}

// Searches to the end. The problem is NP-hard, so on large graphs that may take too long.
pub fn Search.run(edit self) -> Answer fails Unjoined {
  claim if succeeds { @is_reported_by(result) } else { @best is none }
  claim if succeeds { result.is_largest() } else { fails :impossible }
  claim if fails :impossible { @trusts_a_save or @problem.has_no_solution() }

  @run_until(() => false)
}

// Takes at most this many steps, and so gives the same answer on any machine.
pub fn Search.run_steps(edit self, steps: Int) -> Answer fails Unjoined {
  claim if succeeds { @is_reported_by(result) } else { @best is none }
  claim if fails :impossible { @trusts_a_save or @problem.has_no_solution() }

  var taken = 0
  @run_until(() => {
    taken += 1
    taken > steps
  })
}

// Searches until it's finished or `should_stop` returns true, which it asks before each step.
pub fn Search.run_until(edit self, should_stop: fn() -> Bool) -> Answer fails Unjoined {
  claim if succeeds { @is_reported_by(result) } else { @best is none }
  claim if fails :impossible { @trusts_a_save or @problem.has_no_solution() }

  size_before = @walk.best().size
  while not @walk.is_finished and not should_stop() {
    invariant @walk.is_for(@problem) and (@trusts_a_save or @walk.has_missed_nothing())

    @walk.step()
  }

  if @walk.best().size > size_before { @most_found = @walk.best().size }
  @record_progress()
  @answer()
}

// Returns the search's progress, with its best mapping, for `restore`. It doesn't include the
// graphs.
pub fn Search.save(self) -> List<u8> { @walk.checkpoint().encode() }

// Skips ahead to where a search of the same problem was saved, unless this one has got further.
// Either may have been offered a mapping, so the larger is kept, whichever is ahead. The saved
// mapping is checked, but which part has been searched already has to be taken on trust.
pub fn Search.restore(edit self, saved: [u8]) fails Unusable {
  claim if fails { identical(self, old self) }

  other = @walk.retraced(checkpoints.decode(saved))
  if not @can_believe(other) { fail :damaged }

  // On a tie, the search keeps its own.
  larger = copy if other.best().size > @walk.best().size { other.best() } else { @walk.best() }
  if other.is_ahead_of(@walk) { (@walk, @trusts_a_save) = (other, proof_only(true)) }

  // A walk doesn't prune by the mapping that it's still growing. If it adopted that one, it would,
  // and so it might not take the steps that an unbroken run does.
  if larger != @walk.best() { @walk.adopt(larger) }
  @record_progress()
}

// Whether a saved walk agrees with what this search knows. Only a forged one doesn't.
fn Search.can_believe(self, other: Walk) -> Bool {
  pairs = other.best().sorted_by(pair => pair.left)
  if not pairs.is_empty() and not @problem.accepts(pairs) { return false }

  // A walk that's further on has passed all that this search's runs have found.
  is_ahead = other.is_ahead_of(@walk)
  if is_ahead and pairs.size < @most_found { return false }

  // If the search takes anything from it, both mappings have to be within both bounds.
  has_news = is_ahead or pairs.size > @walk.best().size
  not has_news or max(pairs.size, @best?.size else 0) <= min(other.upper_bound(), @upper_bound)
}

fn Search.record_progress(edit self) {
  claim if @walk.is_finished { @upper_bound <= (@best?.size else 0) }

  // The walk's bound is on candidates, and every solution is one.
  proof its_bounds_hold_for_the_problem(@walk, @problem)
  bound = min(@upper_bound, @walk.upper_bound())
  size = @best?.size else 0
  if max(size, @walk.best().size) > bound { panic("a mapping is larger than the upper bound") }
  @upper_bound = bound
  if @walk.best().size <= size { return }

  // The walk isn't proved to find only good mappings, so none gets out unchecked.
  pairs = @walk.best().sorted_by(pair => pair.left)
  if not @problem.accepts(pairs) { panic("the walk found a mapping that breaks the rules") }
  @best = pairs
}

fn Search.answer(self) -> Answer fails Unjoined {
  claim if succeeds { @is_reported_by(result) } else { @best is none }

  pairs = @best else fail if @walk.is_finished { Unjoined.impossible } else { Unjoined.not_yet }
  pieces = pieces_of(@problem.left, pairs)
  proof both_graphs_have_the_same_pieces(@problem.left, @problem.right, pairs, pieces)
  Answer {
    pairs,
    pieces,
    left_only: leftover(@problem.left, pairs.map(pair => pair.left)),
    right_only: leftover(@problem.right, pairs.map(pair => pair.right)),
    upper_bound: @upper_bound,
  }
}

pub spec fn Search.is_reported_by(self, answer: Answer) -> Bool {
  @best == answer.pairs
    and @upper_bound == answer.upper_bound
    and (not answer.is_largest() or @trusts_a_save or @problem.is_bounded_by(answer.pairs.size))
    and are_pieces(answer.pieces, @problem.left, answer.pairs, pair => pair.left)
    and are_pieces(answer.pieces, @problem.right, answer.pairs, pair => pair.right)
    and are_largest_first(answer.pieces)
    and is_leftover(answer.left_only, @problem.left, answer.pairs.map(pair => pair.left))
    and is_leftover(answer.right_only, @problem.right, answer.pairs.map(pair => pair.right))
}
