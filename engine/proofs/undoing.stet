// The log of moves leads back to each earlier moment.

part of classes

// Undoing the later moves, and dropping the later classes, would give the earlier ones.
pub spec fn Classes.extends(self, earlier: Classes) -> Bool {
  opaque
  @first_adjacent == earlier.first_adjacent
    and earlier.moves.is_prefix_of(@moves)
    and @rewinds_to(earlier.class_of, earlier.moves.size)
    and earlier.all.size <= @all.size
    and every at, class in earlier.all {
      @all[at].groups == class.groups and @all[at].is_pinned == class.is_pinned
    }
}

spec fn Classes.rewinds_to(self, class_of: [List<Int>; 2], move_count: Int) -> Bool {
  every side in 0..2 {
    class_of[side].size == @class_of[side].size and every node, class in @class_of[side] {
      class_of[side][node] == (class_before(@moves, move_count, side, node) else class)
    }
  }
}

// Where a node was before the moves from `at` on, if any of them moved it.
spec fn class_before(moves: [Move], at: Int, side: Int, node: Int) -> Int? {
  decreases max(moves.size - at, 0)

  move = try moves.get(at)
  if move.side == side and move.node == node {
    move.from
  } else {
    class_before(moves, at + 1, side, node)
  }
}

proof fn rewinding_has_one_result(start: Classes, a: [List<Int>; 2], b: [List<Int>; 2], at: Int) {
  require start.rewinds_to(a, at), start.rewinds_to(b, at)
  claim a == b
}

proof fn rewinding_in_two_parts(first: [Move], all: [Move], at: Int, side: Int, node: Int) {
  require first.is_prefix_of(all), 0 <= at <= first.size
  decreases first.size - at
  claim class_before(all, at, side, node)
    == (class_before(first, at, side, node) else class_before(all, first.size, side, node))

  if at < first.size { rewinding_in_two_parts(first, all, at + 1, side, node) }
}

pub proof fn extending_twice(first: Classes, second: Classes, third: Classes) {
  require second.extends(first), third.extends(second)
  claim third.extends(first)

  prove every side: Int {
    every node: Int {
      class_before(third.moves, first.moves.size, side, node)
        == (class_before(second.moves, first.moves.size, side, node)
          else class_before(third.moves, second.moves.size, side, node))
    }
  } by {
    rewinding_in_two_parts(second.moves, third.moves, first.moves.size, side, node)
  }
}
