// Branch and bound, as a depth-first walk that can pause after any step.

import ../rules/mappings { Pair }
import ./checkpoints { Checkpoint, Unusable, fingerprint }
import ./choices { Choice }
import ./classes { Classes }
import ./reach
import ./sides { Sides, left, right }
import ./stages { Stage }

pub type Walk {
  graphs: Sides,
  connected: Bool,
  known: List<Pair>,
  classes: Classes,
  // The choices that lead from the root of the tree to here, and the pairs that they've made.
  path: List<Choice> = [],
  pairs: List<Pair> = [],
  // The largest mapping at any dead end so far, of those that have all the known pairs.
  record: List<Pair> = [],
  // Whether a known pair is out of reach from here, which makes this a dead end.
  is_stranded: Bool = false,
  pub readonly is_finished: Bool = false,
}

// The known pairs are those that the graphs were prepared with, and have no conflicts or repeats.
pub fn Walk.new(take graphs: Sides, known: [Pair], connected: Bool) -> Walk {
  Walk { classes: Classes(graphs), graphs, known, connected }
}

// The largest mapping so far, in the order that it grew. It's empty until one has all the known
// pairs.
pub fn Walk.best(self) -> [Pair] {
  if @holds_best() { @pairs } else { @record }
}

// No mapping is larger than this. All that's left to search lies under the first choice that has
// another branch.
pub fn Walk.upper_bound(self) -> Int {
  if @is_finished { return @record.size }
  max(@record.size, @path.first_where(choice => choice.is_open())?.bound else @bound_here())
}

// Moves to the next node of the tree that's worth a visit.
pub fn Walk.step(edit self) {
  require not @is_finished

  if not @is_stranded and @bound_here() > @record.size and @next_choice() is some(choice) {
    @take_next_branch(choice)
  } else if @backtrack() is some(choice) {
    @take_next_branch(choice)
  } else {
    @is_finished = true
  }
}

pub fn Walk.checkpoint(self) -> Checkpoint {
  Checkpoint {
    fingerprint: fingerprint(@graphs, @connected),
    path: @position(),
    record: @record,
    is_finished: @is_finished,
  }
}

// Returns a new walk of the same tree, which has gone straight to where a checkpoint was made.
pub fn Walk.retraced(self, checkpoint: Checkpoint) -> Walk fails Unusable {
  if checkpoint.fingerprint != fingerprint(@graphs, @connected) { fail :other_search }

  var walk = Walk(@graphs, @known, @connected)
  for branches_taken in checkpoint.path {
    var choice = walk.next_choice() else fail :damaged
    for _ in 1..branches_taken {
      choice.advance(walk.graphs, walk.classes)
      if not choice.is_open() { fail :damaged }
    }

    walk.take_next_branch(choice)
  }

  // This has to come last. The path was taken under a smaller record, and with this one,
  // `take_next_branch` might not remove the nodes that it did then.
  walk.record = checkpoint.record
  walk.is_finished = checkpoint.is_finished
  walk
}

// A depth-first walk goes through its positions in dictionary order.
pub fn Walk.is_ahead_of(self, other: Walk) -> Bool {
  (@is_finished, @position()) > (other.is_finished, other.position())
}

fn Walk.position(self) -> List<Int> { @path.map(choice => choice.branches_taken) }

fn Walk.holds_best(self) -> Bool {
  // A pinned node is never left out, so if it's out of play, it has been paired.
  @pairs.size > @record.size and not @known.any(pair => @classes.is_in_play(left, pair.left))
}

fn Walk.must_touch_pairs(self) -> Bool { @connected and not @pairs.is_empty() }

fn Walk.bound_here(self) -> Int { @pairs.size + @classes.capacity }

// Takes a pinned node, or else one from the class whose larger side is smallest, as McSplit does.
fn Walk.next_choice(self) -> Choice? {
  Choice(@graphs, @classes, try @next_class(), @pairs.size, proof_only(@here()))
}

fn Walk.next_class(self) -> Int? {
  var smallest: Int? = none, least = Int.max_value()
  for at in @classes.live.iter_from(if @must_touch_pairs() { @classes.first_adjacent } else { 0 }) {
    class = @classes.all[at]
    size = max(class.sizes[left], class.sizes[right])
    if class.is_pinned or (size == 1 and @known.is_empty()) { return at }
    if size < least { (smallest, least) = (at, size) }
  }

  smallest
}

// Goes back to the latest choice that has another branch, and could still beat the record.
fn Walk.backtrack(edit self) -> Choice? {
  if @holds_best() { @record = @pairs }
  while @path.pop() is some(choice) {
    if choice.is_open() and choice.bound > @record.size { return choice }
  }

  none
}

// Adds the choice to the path, on its next branch.
fn Walk.take_next_branch(edit self, take choice: Choice) {
  @pairs.truncate(choice.pair_count)
  if choice.take_next_branch(@graphs, edit @classes) is some(pair) { @pairs.push(pair) }
  @path.push(choice)

  // This reads both graphs, so doing it on first branches too would make a descent quadratic.
  @is_stranded = false
  is_retry = choice.branches_taken > 1
  if is_retry and @must_touch_pairs() and @bound_here() > @record.size { @remove_unreachable() }
}

fn Walk.remove_unreachable(edit self) {
  for side in [left, right] {
    if reach.remove_unreachable(@graphs, edit @classes, side, proof_only(@here())) {
      @is_stranded = true
    }
  }
}

spec fn Walk.here(self) -> Stage {
  Stage { graphs: @graphs, connected: @connected, classes: @classes, pair_count: @pairs.size }
}
