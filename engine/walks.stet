// Branch and bound, as a depth-first walk that can pause after any step.
//
// Each level of the tree decides one left node. It has a branch for each right node in its class,
// and a last branch that leaves it out. A node of a known pair has only one branch.

import ../rules/mappings { Pair }
import ./checkpoints { Checkpoint, Unusable, fingerprint }
import ./classes { Classes, Mark }
import ./reach
import ./sides { Side, Sides, left, right }
import ./stages { Stage }
import ./surroundings { likeness, max_likeness }

pub type Walk {
  graphs: Sides,
  connected: Bool,
  known: List<Pair>,
  classes: Classes,
  // The choices that lead from the root of the tree to here, and the pairs that they've made.
  path: List<Choice> = [],
  pairs: List<Pair> = [],
  // The largest mapping at any dead end so far, of those that have all the known pairs.
  record: List<Pair> = [],
  // Whether a known pair is out of reach from here, which makes this a dead end.
  is_stranded: Bool = false,
  pub readonly is_finished: Bool = false,
}

data Choice {
  node: Int,
  class: Int,
  is_pinned: Bool,
  // How things stood before any branch was taken.
  mark: Mark,
  pair_count: Size,
  // No mapping under this choice is larger.
  bound: Int,
  branch: Branch = :not_started,
  branches_taken: Int = 0,
}

type Branch = not_started | paired(Partner) | left_out

// Partners are tried from the most alike to the least, and otherwise by position in their group.
data Partner { node: Int, likeness: Int, position: Int, family: Int }

// The known pairs are those that the graphs were prepared with, and have no conflicts or repeats.
pub fn Walk.new(take graphs: Sides, known: [Pair], connected: Bool) -> Walk {
  Walk { classes: Classes(graphs), graphs, known, connected }
}

// The largest mapping so far, in the order that it grew. It's empty until one has all the known
// pairs.
pub fn Walk.best(self) -> [Pair] {
  if @holds_best() { @pairs } else { @record }
}

// No mapping is larger than this. All that's left to search lies under the first choice that has
// another branch.
pub fn Walk.upper_bound(self) -> Int {
  if @is_finished { return @record.size }
  max(@record.size, @path.first_where(choice => choice.is_open())?.bound else @bound_here())
}

// Moves to the next node of the tree that's worth a visit.
pub fn Walk.step(edit self) {
  require not @is_finished

  if not @is_stranded and @bound_here() > @record.size and @next_choice() is some(choice) {
    @path.push(choice)
  } else {
    @backtrack()
  }

  if @path.is_empty() { @is_finished = true } else { @take_next_branch() }
}

pub fn Walk.checkpoint(self) -> Checkpoint {
  Checkpoint {
    fingerprint: fingerprint(@graphs, @connected),
    path: @position(),
    record: @record,
    is_finished: @is_finished,
  }
}

// Returns a new walk of the same tree, which has gone straight to where a checkpoint was made.
pub fn Walk.retraced(self, checkpoint: Checkpoint) -> Walk fails Unusable {
  if checkpoint.fingerprint != fingerprint(@graphs, @connected) { fail :other_search }

  var walk = Walk(@graphs, @known, @connected)
  for branches_taken in checkpoint.path {
    var choice = walk.next_choice() else fail :damaged
    for _ in 1..branches_taken {
      choice.advance(walk.graphs, walk.classes)
      if not choice.is_open() { fail :damaged }
    }

    walk.path.push(choice)
    walk.take_next_branch()
  }

  // This has to come last. The path was taken under a smaller record, and with this one,
  // `take_next_branch` might not remove the nodes that it did then.
  walk.record = checkpoint.record
  walk.is_finished = checkpoint.is_finished
  walk
}

// A depth-first walk goes through its positions in dictionary order.
pub fn Walk.is_ahead_of(self, other: Walk) -> Bool {
  (@is_finished, @position()) > (other.is_finished, other.position())
}

fn Walk.position(self) -> List<Int> { @path.map(choice => choice.branches_taken) }

fn Walk.holds_best(self) -> Bool {
  // A pinned node is never left out, so if it's out of play, it has been paired.
  @pairs.size > @record.size and not @known.any(pair => @classes.is_in_play(left, pair.left))
}

fn Walk.must_touch_pairs(self) -> Bool { @connected and not @pairs.is_empty() }

fn Walk.bound_here(self) -> Int { @pairs.size + @classes.capacity }

// Takes a pinned node, or else one from the class whose larger side is smallest, as McSplit does.
fn Walk.next_choice(self) -> Choice? {
  class = try @next_class()
  members = @graphs[left].nodes_in(@classes.all[class].groups[left])
  node = members.first_where(node => @classes.class_of[left][node] == class)
    else panic("a live class has a left node")
  Choice {
    node,
    class,
    is_pinned: @classes.all[class].is_pinned,
    mark: @classes.mark(),
    pair_count: @pairs.size,
    bound: @bound_here(),
  }
}

fn Walk.next_class(self) -> Int? {
  var smallest: Int? = none, least = Int.max_value()
  for at in @classes.live.iter_from(if @must_touch_pairs() { @classes.first_adjacent } else { 0 }) {
    class = @classes.all[at]
    size = max(class.sizes[left], class.sizes[right])
    if class.is_pinned or (size == 1 and @known.is_empty()) { return at }
    if size < least { (smallest, least) = (at, size) }
  }

  smallest
}

// Goes back to the latest choice that has another branch, and could still beat the record.
fn Walk.backtrack(edit self) {
  if @holds_best() { @record = @pairs }
  while @path.last() is some(choice) and (not choice.is_open() or choice.bound <= @record.size) {
    _ = @path.pop()
  }
}

fn Walk.take_next_branch(edit self) {
  edit choice = @path[@path.size - 1]
  @classes.undo(choice.mark)
  @pairs.truncate(choice.pair_count)

  choice.advance(@graphs, @classes)
  if choice.branch is :paired(partner) {
    pair = Pair(choice.node, partner.node)
    @classes.pair(@graphs, pair)
    @pairs.push(pair)
  } else {
    choice.leave_out(@graphs[left], edit @classes)
  }

  // This reads both graphs, so doing it on first branches too would make a descent quadratic.
  @is_stranded = false
  is_retry = choice.branches_taken > 1
  if is_retry and @must_touch_pairs() and @bound_here() > @record.size { @remove_unreachable() }
}

fn Walk.remove_unreachable(edit self) {
  for side in [left, right] {
    if reach.remove_unreachable(@graphs, edit @classes, side, proof_only(@here())) {
      @is_stranded = true
    }
  }
}

spec fn Walk.here(self) -> Stage {
  Stage { graphs: @graphs, connected: @connected, classes: @classes, pair_count: @pairs.size }
}

fn Choice.is_open(self) -> Bool { not @is_pinned and @branch is not :left_out }

fn Choice.advance(edit self, graphs: Sides, classes: Classes) {
  @branch = @next_branch(graphs, classes)
  @branches_taken += 1
}

fn Choice.next_branch(self, graphs: Sides, classes: Classes) -> Branch {
  graph = graphs[right]
  wanted = graphs[left].surroundings[@node]
  tried: Partner? = if @branch is :paired(partner) { partner } else { none }
  ceiling = tried?.likeness else max_likeness

  var next = Branch.left_out
  for position, node in graph.nodes_in(classes.all[@class].groups[right]) {
    if classes.class_of[right][node] != @class { continue }
    partner = Partner {
      node,
      likeness: likeness(wanted, graph.surroundings[node]),
      position,
      family: graph.family[node],
    }

    if tried is some(last) and not partner.follows(last) { continue }
    if partner.likeness == ceiling { return :paired(partner) }
    if next is :paired(rival) and rival.likeness >= partner.likeness { continue }
    next = :paired(partner)
  }

  next
}

// The twins of a partner that has been tried would do no better, so they're skipped.
fn Partner.follows(self, tried: Partner) -> Bool {
  @family != tried.family and (-@likeness, @position) > (-tried.likeness, tried.position)
}

// The node's twins go too. Any mapping that has one of them in its place is as good as one that has
// been tried.
fn Choice.leave_out(self, graph: Side, edit classes: Classes) {
  for node in graph.nodes_in(classes.all[@class].groups[left]) {
    if classes.class_of[left][node] == @class and graph.family[node] == graph.family[@node] {
      classes.remove(left, node)
    }
  }
}
