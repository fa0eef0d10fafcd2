// Finds the live class with the lowest rank, or the earliest of those that tie. There are two ways,
// which have to agree. Scanning all the classes is quickest in small graphs, but in large ones it
// would make a descent quadratic, so they keep a tournament of the ranks.

import ./classes { Classes, Mark }
import ./sides { left, right }

// If no more classes than this can be live, scanning them is cheaper than keeping a tournament.
pub const max_scanned = 1000

// These are ranks. The last two are above any that `rank_of` gives.
const pinned = 0
const single = 1
const not_adjacent = 1 << 60
const not_live = Int.max_value()

// After the pinned classes comes the one whose larger side is smallest, as in McSplit. If there's a
// choice of partners, an adjacent class wins a tie, since a guess that's far away is riskier.
fn rank_of(classes: Classes, at: Int) -> Int {
  class = classes.all[at]
  if class.is_pinned { return pinned }

  size = max(class.sizes[left], class.sizes[right])
  if size == 1 { single } else { 2 * size + Int(at < classes.first_adjacent) }
}

pub type Ranking {
  // No class can have a lower rank, so a scan stops at the first that has this one.
  unbeatable: Int,
  pub readonly tournament: Tournament? = none,
}

pub fn Ranking.new(has_pins: Bool) -> Ranking {
  Ranking { unbeatable: if has_pins { pinned } else { single } }
}

// With `adjacent_first`, any adjacent class beats all the others, as suits a walk that finishes
// each piece before it starts the next.
pub fn Ranking.start_tournament(edit self, classes: Classes, adjacent_first: Bool) {
  var tournament = Tournament { adjacent_first }
  tournament.update(classes)
  @tournament = tournament
}

// Only the classes from `start` on are considered.
pub fn Ranking.lowest_from(self, classes: Classes, start: Int) -> Int? {
  claim if result is some(class) {
    class >= start and classes.live.has(class)
  } else {
    every class: Int { class < start or not classes.live.has(class) }
  }

  // Nothing is proved of the tournament, so the bound rests only on this check.
  if @tournament?.winner() is some(class) and class >= start and classes.live.has(class) {
    return class
  }

  // A proof doesn't know that the loop visits every live class, so the first is found before it.
  first = try classes.live.first_from(start)
  var lowest = first, lowest_rank = not_live
  for at in classes.live.iter_from(first) {
    if at < start { panic("the loop went back before its first class") }
    rank = rank_of(classes, at)
    if rank <= @unbeatable { return at }
    if rank < lowest_rank { (lowest, lowest_rank) = (at, rank) }
  }

  lowest
}

// Call this before the classes go back to a mark, since they then forget what had changed.
pub fn Ranking.prepare_for_undo(edit self, classes: Classes, mark: Mark) {
  if edit @tournament is some(tournament) { tournament.note_changes(classes, mark) }
}

// Catches up with that undo, and with what has changed since the mark.
pub fn Ranking.update(edit self, classes: Classes, mark: Mark) {
  if edit @tournament is some(tournament) {
    tournament.note_changes(classes, mark)
    tournament.update(classes)
  }
}

pub type Tournament {
  adjacent_first: Bool,
  // A binary tree, in which item i is the lower of items 2i and 2i + 1. Its second half has the
  // rank of each class.
  tree: List<Int> = [],
  // The classes whose ranks may have changed since the last update.
  stale: List<Int> = [],
}

// This is none if no class is live.
pub fn Tournament.winner(self) -> Int? {
  lowest = @tree[1]
  if lowest == not_live { return none }

  var at = 1
  while at < @width() { at = 2 * at + Int(@tree[2 * at] != lowest) }
  at - @width()
}

fn Tournament.note_changes(edit self, classes: Classes, since: Mark) {
  classes.each_changed(since, class => @stale.push(class))
}

fn Tournament.update(edit self, classes: Classes) {
  if @width() < classes.all.size {
    var width = 1
    while width < classes.all.size { width *= 2 }
    @tree = List.filled(2 * width, not_live)
    @stale = List.filled_by(classes.all.size, class => Int(class))
  }

  while @stale.pop() is some(class) { @set(class, @rank(classes, class)) }
}

fn Tournament.rank(self, classes: Classes, at: Int) -> Int {
  if not classes.live.has(at) { return not_live }

  rank = rank_of(classes, at)
  if @adjacent_first and at < classes.first_adjacent { not_adjacent + rank } else { rank }
}

fn Tournament.set(edit self, class: Int, rank: Int) {
  var at = @width() + class, lowest = rank
  while at > 0 and @tree[at] != lowest {
    @tree[at] = lowest
    lowest = min(lowest, @tree[at ^ 1])
    at /= 2
  }
}

fn Tournament.width(self) -> Int { @tree.size / 2 }
