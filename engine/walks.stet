// Branch and bound, as a depth-first walk that can pause after any step.

part proofs/walks

import ../rules/limits { Limits, no_limits }
import ../rules/mappings { Pair }
import ../rules/problems { Problem }
import ./candidates { every_solution_is_a_candidate, is_candidate, stand_for }
import ./checkpoints { Checkpoint, Unusable, fingerprint }
import ./choices { Choice, a_choice_can_be_left }
import ./classes { Classes, extending_twice, is_of_one_kind, live_classes_have_two_sides }
import ./quotas { Quota }
import ./ranking { Ranking, max_scanned }
import ./reach
import ./sides { Sides, are_valid, left, right }
import ./stages { Stage, a_dead_end_admits_just_its_pairs, capacity_is_a_bound }

const no_ceiling = Int.max_value()

// One graph dwarfs the other if it's over this many times as large.
const dwarfing_ratio = 16

pub type Walk {
  pub readonly graphs: Sides,
  pub readonly limits: Limits,
  known: List<Pair>,
  classes: Classes,
  ranking: Ranking,
  // The choices that lead from the root of the tree to here, and the pairs that they've made.
  path: List<Choice> = [],
  pairs: List<Pair> = [],
  quota: Quota,
  // The largest mapping that answers the problem, of those offered or at any dead end so far.
  pub readonly record: List<Pair> = [],
  // No mapping that's within reach is larger than these, from the root and from here.
  root_ceiling: Int = no_ceiling,
  ceiling: Int = no_ceiling,
  pub readonly is_finished: Bool = false,
}
  claim @is_valid()

// The pins are the problem's known pairs, with no conflicts or repeats.
pub fn Walk.start<N: Key + Copy + Owned, E: Key + Copy + Owned>(
  problem: Problem<N, E>,
  pins: [Pair],
) -> Walk {
  require every pair in pins { 0 <= pair.left < problem.left.nodes.size }
  claim result.has_missed_nothing()
  claim if every pair in pins { problem.known.has(pair) } { result.is_for(problem) }

  graphs = sides.prepare(problem.left, problem.right, pins)
  prove every pairs: List<Pair> {
    if problem.is_solved_by(pairs) and (every pair in pins { problem.known.has(pair) }) {
      is_candidate(graphs, problem.limits(), pairs)
    }
  } by {
    every_solution_is_a_candidate(problem, pins, graphs, pairs)
  }

  Walk(graphs, pins, problem.limits())
}

fn Walk.new(take graphs: Sides, known: [Pair], limits: Limits) -> Walk {
  proved require are_valid(graphs) and are_pinned(known, graphs)
  claim result.has_missed_nothing()
  claim identical(result.graphs, old graphs) and result.limits == limits

  classes = Classes(graphs)
  var walk = Walk {
    graphs,
    limits,
    known,
    classes,
    ranking: Ranking(has_pins: not known.is_empty()),
    quota: Quota { spare_pieces: limits.max_pieces },
  }

  proof nothing_comes_before_the_root(walk.here())

  walk.root_ceiling = walk.remove_unreachable()
  if walk.classes.capacity > max_scanned {
    walk.ranking.start_tournament(walk.classes, adjacent_first: limits != no_limits)
  }

  walk
}

// The largest mapping so far, in the order that it grew. It's empty until one meets the limits
// and has all the known pairs.
pub fn Walk.best(self) -> [Pair] {
  if @holds_best() { @usable_pairs() } else { @record }
}

// No mapping is larger than this. All that's left to search lies under the first choice that has
// another branch.
pub fn Walk.upper_bound(self) -> Int {
  claim if @has_missed_nothing() { is_bound(@graphs, @limits, result) }

  if @is_finished { return @record.size }
  bound = max(@record.size, @path.first_where(choice => choice.is_open())?.bound else @bound_here())
  proof if @has_missed_nothing() {
    if @path.all(choice => not choice.is_open()) { capacity_is_a_bound(@here(), bound) }
    the_first_open_choice_bounds_all(@path, @here(), bound)
  }

  min(bound, @root_ceiling)
}

// Moves to the next node of the tree that's worth a visit.
pub fn Walk.step(edit self) {
  require not @is_finished
  claim @has_tree_of(old self)
  claim if (old self).has_missed_nothing() { @has_missed_nothing() }

  if min(@ceiling, @bound_here()) > @record.size and @next_choice() is some(choice) {
    @take_next_branch(choice)
  } else if @backtrack() is some(choice) {
    @take_next_branch(choice)
  } else {
    @is_finished = true
  }
}

// Takes a mapping from elsewhere as the one to beat. That prunes the tree, but keeps its order.
pub fn Walk.adopt(edit self, pairs: [Pair]) {
  require pairs.size >= @record.size
  claim @has_tree_of(old self)
  claim if (old self).has_missed_nothing() { @has_missed_nothing() }

  @record = pairs
}

pub fn Walk.checkpoint(self) -> Checkpoint {
  Checkpoint {
    fingerprint: fingerprint(@graphs, @limits),
    path: @position(),
    record: @record,
    is_finished: @is_finished,
  }
}

// Returns a new walk of the same tree, which has gone straight to where a checkpoint was made.
pub fn Walk.retraced(self, checkpoint: Checkpoint) -> Walk fails Unusable {
  claim if succeeds { result.has_tree_of(self) }

  if checkpoint.fingerprint != fingerprint(@graphs, @limits) { fail :other_search }

  var walk = Walk(@graphs, @known, @limits)
  for branches_taken in checkpoint.path {
    var choice = walk.next_choice() else fail :damaged
    for _ in 1..branches_taken {
      choice.advance(walk.graphs, walk.classes)
      if not choice.is_open() { fail :damaged }
    }

    walk.take_next_branch(choice)
  }

  // This has to come last. The path was taken under a smaller record, and with this one,
  // `take_next_branch` might not remove the nodes that it did then.
  walk.record = checkpoint.record
  walk.is_finished = checkpoint.is_finished
  walk
}

// A depth-first walk goes through its positions in dictionary order.
pub fn Walk.is_ahead_of(self, other: Walk) -> Bool {
  (@is_finished, @position()) > (other.is_finished, other.position())
}

fn Walk.position(self) -> List<Int> { @path.map(choice => choice.branches_taken) }

// The pairs, without the latest piece if that's still too small.
fn Walk.usable_pairs(self) -> [Pair] {
  if @pairs.size >= @quota.pairs_needed { return @pairs }
  @pairs[..@quota.pairs_needed - @limits.min_piece_size]
}

fn Walk.holds_best(self) -> Bool {
  size = @usable_pairs().size
  if size <= @record.size { return false }

  // A piece that has any pinned node starts with one.
  if @pairs.get(size) is some(dropped) and @graphs[left].is_pinned[dropped.left] { return false }

  // A pinned node is never left out, so if it's out of play, it has been paired.
  not @known.any(pair => @classes.is_in_play(left, pair.left))
}

fn Walk.bound_here(self) -> Int { @pairs.size + @classes.capacity }

fn Walk.next_choice(self) -> Choice? {
  claim if result is some(choice) {
    @can_take(choice) and choice.is_new() and identical(choice.stage, @here())
  } else {
    @here().is_dead_end()
  }

  Choice(@graphs, @limits, @classes, try @next_class(), @pairs.size, @quota, proof_only(@here()))
}

// The class to choose a node from, or none at a dead end.
fn Walk.next_class(self) -> Int? {
  claim if result is some(class) {
    @classes.live.has(class)
      and (@limits == no_limits or class >= @classes.first_adjacent or @here().is_between_pieces())
  } else {
    @here().is_dead_end()
  }

  if @limits != no_limits {
    if @bound_here() < @quota.pairs_needed { return none }

    // The latest piece has to be finished before another starts.
    if @ranking.lowest_from(@classes, @classes.first_adjacent) is some(class) { return class }
    if not @may_start_a_piece() { return none }
  }

  @anchors_class() else @ranking.lowest_from(@classes, 0)
}

// The first choice is the anchor's, however large its class is.
fn Walk.anchors_class(self) -> Int? {
  if not @path.is_empty() { return none }
  class = @classes.class_of[left][try @graphs[left].anchor]
  if @classes.live.has(class) { class } else { none }
}

fn Walk.may_start_a_piece(self) -> Bool {
  @quota.spare_pieces > 0
    and @pairs.size >= @quota.pairs_needed
    and @classes.capacity >= @limits.min_piece_size
}

// Goes back to the latest choice that has another branch, and could still beat the record.
fn Walk.backtrack(edit self) -> Choice? {
  spec was_thorough = not (old self).is_finished and (old self).has_missed_nothing()
  proved require @ceiling <= @record.size
    or @here().is_dead_end()
    or @pairs.size + @classes.capacity <= @record.size
  claim if result is some(choice) { @can_take(choice) }
  claim if was_thorough and result is some(choice) {
    is_covered_before(@path, choice, @record.size)
  }

  claim if was_thorough and result is none {
    every limit: Int {
      if limit >= @record.size { is_bound(@graphs, @limits, limit) }
    }
  }

  if @holds_best() { @record = @usable_pairs() }
  if @record.size >= @root_ceiling { return none }
  proof if @ceiling > old @record.size { nothing_here_is_larger(old self, @record.size) }

  spec var end = @here()
  while @path.last() is some(choice) {
    invariant is_path_to(@path, end) and is_under(@here(), end)

    // Nothing under the choices that have been left is larger than the record.
    invariant if was_thorough { is_covered_through(@path, end, @record.size) }

    proof extending_twice(choice.stage.classes, end.classes, @classes)
    proof if was_thorough { going_up(@path, end, @record.size) }
    spec end = choice.stage
    _ = @path.pop()
    if choice.is_open() and choice.bound > @record.size { return choice }
  }

  none
}

// Adds the choice to the path, on its next branch.
fn Walk.take_next_branch(edit self, take choice: Choice) {
  proved require @can_take(choice)
  claim if not @is_finished and is_covered_before(old @path, old choice, @record.size) {
    @has_missed_nothing()
  }

  mark = choice.mark
  @ranking.prepare_for_undo(@classes, mark)
  @pairs.truncate(choice.pair_count)
  if choice.take_next_branch(@graphs, edit @classes) is some(pair) { @pairs.push(pair) }
  @quota = choice.branch_quota()
  proof a_path_leads_on(@path, choice.stage, @here())
  @path.push(choice)

  @ceiling = @remove_unreachable()
  @ranking.update(@classes, mark)
}

// Takes out of play the nodes that the limits put out of reach, in each graph that's worth a look.
// Returns the most pairs that any mapping from here can have, or `no_ceiling` if it didn't look.
fn Walk.remove_unreachable(edit self) -> Int {
  claim is_trimmed_from(@here(), (old self).here(), result)

  on_left = if @is_worth_a_look(left) { @remove_unreachable_from(left) } else { no_ceiling }
  on_right = if @is_worth_a_look(right) { @remove_unreachable_from(right) } else { no_ceiling }
  min(on_left, on_right)
}

// Whether to look for one graph's unreachable nodes here, which takes reading all of that graph.
fn Walk.is_worth_a_look(self, side: Int) -> Bool {
  // With no limits, every node can be reached.
  if @limits == no_limits { return false }

  // What it finds at the root serves the whole walk.
  latest = @path.last() else return true

  // Looking on each first branch would make a descent quadratic.
  if latest.branches_taken == 1 { return false }

  // The walk is about to turn back anyway.
  if @bound_here() <= @record.size { return false }

  // Reading a graph that dwarfs the other would take most of the time, and one piece soon runs out
  // of the smaller graph anyway. But a further piece could start anywhere.
  is_huge = @graphs[side].node_count > dwarfing_ratio * @graphs[1 - side].node_count
  if is_huge and @limits.max_pieces == 1 { return false }

  // A node that's adjacent to a pair is within reach, and in a dense graph they usually all are.
  @classes.live.iter().any(class => class < @classes.first_adjacent)
}

fn Walk.remove_unreachable_from(edit self, side: Int) -> Int {
  proved require 0 <= side < 2
  claim is_trimmed_from(@here(), (old self).here(), result)

  room =
    reach.remove_unreachable(@graphs, @limits, edit @classes, @quota, side, proof_only(@here()))
  proof a_path_leads_on(@path, (old self).here(), @here())
  if room is some(more) { @pairs.size + more } else { 0 }
}
