// Keeps track of the class that a walk should choose from next. In large graphs, looking through
// all the classes at each step would make a descent quadratic.

import ./classes { Classes, Mark }
import ./sides { left, right }

// The class with the lowest rank comes first. The last two are above any that `rank_of` gives.
pub const pinned = 0
pub const single = 1
const not_adjacent = 1 << 60
const not_live = Int.max_value()

// After the pinned classes comes the one whose larger side is smallest, as in McSplit. If there's a
// choice of partners, an adjacent class wins a tie, since a guess that's far away is riskier.
pub fn rank_of(classes: Classes, at: Int) -> Int {
  class = classes.all[at]
  if class.is_pinned { return pinned }

  size = max(class.sizes[left], class.sizes[right])
  if size == 1 { single } else { 2 * size + Int(at < classes.first_adjacent) }
}

pub type Ranking {
  adjacent_first: Bool,
  // A binary tree, in which item i is the lower of items 2i and 2i + 1. Its second half has the
  // rank of each class.
  tree: List<Int> = [],
  // The classes whose ranks may have changed since the last update.
  stale: List<Int> = [],
}

pub fn Ranking.new(classes: Classes, adjacent_first: Bool) -> Ranking {
  var ranking = Ranking { adjacent_first }
  ranking.update(classes)
  ranking
}

// The earliest of the live classes with the lowest rank.
pub fn Ranking.first(self) -> Int? {
  lowest = @tree[1]
  if lowest == not_live { return none }

  var at = 1
  while at < @width() { at = 2 * at + Int(@tree[2 * at] != lowest) }
  at - @width()
}

// Has the next update look at the classes that have changed since a mark. Call it before an undo
// too, since that changes them back.
pub fn Ranking.note_changes(edit self, classes: Classes, since: Mark) {
  classes.each_changed(since, class => @stale.push(class))
}

pub fn Ranking.update(edit self, classes: Classes) {
  if @width() < classes.all.size {
    var width = 1
    while width < classes.all.size { width *= 2 }
    @tree = List.filled(2 * width, not_live)
    @stale = List.filled_by(classes.all.size, class => Int(class))
  }

  while @stale.pop() is some(class) { @set(class, @rank(classes, class)) }
}

fn Ranking.rank(self, classes: Classes, at: Int) -> Int {
  if not classes.live.has(at) { return not_live }

  rank = rank_of(classes, at)
  if @adjacent_first and at < classes.first_adjacent { not_adjacent + rank } else { rank }
}

fn Ranking.set(edit self, class: Int, rank: Int) {
  var at = @width() + class, lowest = rank
  while at > 0 and @tree[at] != lowest {
    @tree[at] = lowest
    lowest = min(lowest, @tree[at ^ 1])
    at /= 2
  }
}

fn Ranking.width(self) -> Int { @tree.size / 2 }
