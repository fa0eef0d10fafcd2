// Keeps the unmatched nodes in classes. A left node and a right node are in the same class exactly
// when they could still pair up: they're of one kind, and are linked alike to every pair so far.
//
// Pairing two nodes only moves their neighbors, and each move is logged so that it can be undone.

part proofs/counts, proofs/undoing

import bitset { BitSet }
import ../rules/mappings { Pair }
import ./sides { Group, Sides, left, right }

pub data Class {
  // The class's nodes on each side are those of this group that `class_of` still gives to it.
  groups: [Group; 2] = [no_nodes, no_nodes],
  sizes: [Int; 2] = [0, 0],
  // Whether the class is just a known pair.
  is_pinned: Bool = false,
  // While a class is being split, this is where the nodes that leave it go.
  child: Int? = none,
}

// Classes 0 and 1 hold the left and the right nodes that have been paired or left out. As each of
// those has one empty side, neither is ever live.
pub type Classes {
  pub readonly all: List<Class>,
  pub readonly class_of: [List<Int>; 2],
  // The classes that have nodes on both sides.
  pub readonly live: BitSet = BitSet(),
  // The most pairs that could still be made, which is the sum of each class's smaller side.
  pub readonly capacity: Int = 0,
  // The classes from this one on were split off by a pair, so their nodes are adjacent to it.
  pub readonly first_adjacent: Int = 0,
  moves: List<Move> = [],
  // The classes that have a child.
  splitting: List<Int> = [],
}

data Move { side: Int, node: Int, from: Int }

// A moment that `undo` can return to.
pub type Mark { move_count: Size, class_count: Size, pub readonly classes: ProofOnly<Classes> }
  claim @move_count == @classes.moves.size and @class_count == @classes.all.size

const no_nodes = Group { label: 0, start: 0, end: 0 }

// Starts with a class for each kind.
pub fn Classes.new(graphs: Sides) -> Classes {
  (left_count, right_count) = (graphs[left].node_count, graphs[right].node_count)
  var classes = Classes {
    all: [Class { sizes: [left_count, 0] }, Class { sizes: [0, right_count] }],
    class_of: [List.filled(left_count, left), List.filled(right_count, right)],
  }

  match_up(graphs[left].by_kind, graphs[right].by_kind, groups => {
    is_pinned = graphs[left].nodes_in(groups[left]).any(node => graphs[left].is_pinned[node])
    classes.all.push(Class { groups, is_pinned })
    for side, group in groups {
      for node in graphs[side].nodes_in(group) { classes.place(side, node, classes.all.size - 1) }
    }
  })

  classes.first_adjacent = classes.all.size
  classes
}

// Visits each label that's in either list, with its group from each. A missing group is empty.
fn match_up(lefts: [Group], rights: [Group], visit: fn([Group; 2])) {
  var l = 0, r = 0
  while l < lefts.size or r < rights.size {
    has_left = r == rights.size or (l < lefts.size and lefts[l].label <= rights[r].label)
    has_right = l == lefts.size or (r < rights.size and rights[r].label <= lefts[l].label)
    visit([
      if has_left { lefts[l] } else { no_nodes },
      if has_right { rights[r] } else { no_nodes },
    ])
    l += Int(has_left)
    r += Int(has_right)
  }
}

// Takes two nodes of one class out of play, and splits each class by its nodes' links to them.
pub fn Classes.pair(edit self, graphs: Sides, pair: Pair) {
  @remove(left, pair.left)
  @remove(right, pair.right)
  match_up(
    graphs[left].by_link[pair.left],
    graphs[right].by_link[pair.right],
    groups => @split(graphs, groups),
  )
}

// Moves the nodes of these groups out of each live class, and into a new class for each.
fn Classes.split(edit self, graphs: Sides, groups: [Group; 2]) {
  for side, group in groups {
    for node in graphs[side].nodes_in(group) {
      parent = @class_of[side][node]
      if @all[parent].child is none and @live.has(parent) {
        @all[parent].child = @all.size
        @all.push(Class { groups, is_pinned: @all[parent].is_pinned })
        @splitting.push(parent)
      }

      if @all[parent].child is some(child) { @move(side, node, child) }
    }
  }

  for parent in @splitting { @all[parent].child = none }
  @splitting.clear()
}

// Whether a node could still be paired.
pub fn Classes.is_in_play(self, side: Int, node: Int) -> Bool { @live.has(@class_of[side][node]) }

// Takes a node out of play.
pub fn Classes.remove(edit self, side: Int, node: Int) {
  proved require @is_counted()
  claim @is_counted() and @has_moved(old self, side, node, side) and @extends(old self)

  @move(side, node, side)
}

pub fn Classes.mark(self) -> Mark {
  Mark { move_count: @moves.size, class_count: @all.size, classes: proof_only(self) }
}

pub fn Classes.undo(edit self, mark: Mark) {
  proved require @is_counted() and mark.classes.is_counted() and @extends(mark.classes)
  claim @is_counted() and @extends(mark.classes)
  claim @class_of == mark.classes.class_of and @all.size == mark.classes.all.size
  claim if (old self).is_at_rest() { @is_at_rest() }

  spec start = self
  for at in reverse mark.move_count..@moves.size {
    invariant @is_counted() and @has_classes_of(start) and @moves == start.moves
    invariant start.rewinds_to(@class_of, at)

    Move { side, node, from } = @moves[at]
    spec before = self
    @place(side, node, from)
    proof rewinding_one_more(start, before, self, at)
  }

  proof rewinding_has_one_result(start, @class_of, mark.classes.class_of, mark.move_count)
  spec emptied = self
  @moves.truncate(mark.move_count)
  @all.truncate(mark.class_count)
  proof empty_classes_can_go(emptied, self)
}

fn Classes.move(edit self, side: Int, node: Int, to: Int) {
  proved require @is_counted()
  claim @is_counted() and @has_moved(old self, side, node, to) and @extends(old self)

  @moves.push(Move { side, node, from: @class_of[side][node] })
  @place(side, node, to)
}

fn Classes.place(edit self, side: Int, node: Int, to: Int) {
  proved require @is_counted()
  claim @is_counted() and @has_moved(old self, side, node, to) and @moves == old @moves

  from = replace(edit @class_of[side][node], to)
  other = 1 - side

  edit shrunk = @all[from].sizes
  shrunk[side] -= 1
  @capacity -= Int(shrunk[side] < shrunk[other])
  if shrunk[side] == 0 { @live.remove(from) }

  edit grown = @all[to].sizes
  @capacity += Int(grown[side] < grown[other])
  grown[side] += 1
  if grown[other] > 0 { @live.add(to) }
}
