// Keeps the unmatched nodes in classes. A left node and a right node are in the same class exactly
// when they could still pair up: they're of one kind, and are linked alike to every pair so far.
//
// Pairing two nodes only moves their neighbors, and each move is logged so that it can be undone.

part proofs/counts, proofs/splitting, proofs/undoing

import bitset { BitSet }
import ../rules/mappings { Pair }
import ./candidates { repeat_no_node }
import ./links { label_to }
import ./matching { Matching, go_together, no_nodes }
import ./numbering { is_linked }
import ./sides {
  Group, Side, Sides, are_valid, kind_labels, labels_are_kinds, left, nodes_of, right,
}

pub data Class {
  // The class's nodes on each side are those of this group that `class_of` still gives to it.
  groups: [Group; 2] = [no_nodes, no_nodes],
  sizes: [Int; 2] = [0, 0],
  // Whether the class is just a known pair.
  is_pinned: Bool = false,
  // While a class is being split, this is where the nodes that leave it go.
  child: Int? = none,
}

// The two classes before this one are numbered `left` and `right`, and hold the nodes of those
// sides that have been paired or left out. As each has one empty side, neither is ever live.
pub const first_real_class = 2

pub type Classes {
  pub readonly all: List<Class>,
  pub readonly class_of: [List<Int>; 2],
  // The classes that have nodes on both sides.
  pub readonly live: BitSet = BitSet(),
  // The most pairs that could still be made, which is the sum of each class's smaller side.
  pub readonly capacity: Int = 0,
  // The classes from this one on were split off by a pair, so their nodes are adjacent to it.
  pub readonly first_adjacent: Int = first_real_class,
  moves: List<Move> = [],
  // The classes that have a child.
  splitting: List<Int> = [],
}

data Move { side: Int, node: Int, from: Int }

// A moment that `undo` can return to.
pub type Mark { move_count: Size, class_count: Size, pub readonly classes: ProofOnly<Classes> }
  claim @move_count == @classes.moves.size and @class_count == @classes.all.size

// Starts with a class for each kind.
internal fn Classes.new(graphs: Sides) -> Classes {
  proved require are_valid(graphs)
  claim result.fit(graphs)
  claim every pair: Pair { result.allow(pair) == is_of_one_kind(graphs, pair) }
  claim result.first_adjacent == result.all.size

  var classes = Classes.out_of_play(graphs), matching = Matching()
  (lefts, rights) = (graphs[left].by_kind[..], graphs[right].by_kind[..])
  spec kinds = (kind_labels(graphs[left].nodes), kind_labels(graphs[right].nodes))
  proof labels_are_kinds(graphs[left].nodes)
  proof labels_are_kinds(graphs[right].nodes)
  while not matching.is_done(lefts, rights) {
    invariant every pair: Pair {
      if is_of_one_kind(graphs, pair) and matching.has_passed(lefts, label_to(kinds.0, pair.left)) {
        classes.allow(pair)
      }
    }

    invariant every pair: Pair {
      if classes.allow(pair) { is_of_one_kind(graphs, pair) }
    }

    spec earlier = matching
    groups = matching.next(lefts, rights)
    proof go_together(graphs, lefts, kinds.0, rights, kinds.1, earlier, matching, groups)
    classes.add_kind(graphs, groups)
  }

  classes
}

fn Classes.out_of_play(graphs: Sides) -> Classes {
  proved require are_valid(graphs)
  claim result.fit(graphs)

  (left_count, right_count) = (graphs[left].node_count, graphs[right].node_count)
  classes = Classes {
    all: [Class { sizes: [left_count, 0] }, Class { sizes: [0, right_count] }],
    class_of: [List.filled(left_count, left), List.filled(right_count, right)],
  }

  prove classes.class_of[left].count_of(left) == left_count
    and classes.class_of[left].count_of(right) == 0
  prove classes.class_of[right].count_of(right) == right_count
    and classes.class_of[right].count_of(left) == 0
  classes
}

fn Classes.add_kind(edit self, graphs: Sides, groups: [Group; 2]) {
  proved require are_valid(graphs) and @fit(graphs) and are_of_one_kind(graphs, groups)
  claim @fit(graphs) and @have_gathered(old self, graphs, groups)
  claim every pair: Pair {
    if is_in(graphs, groups, left, pair.left) == is_in(graphs, groups, right, pair.right)
        and (is_in(graphs, groups, left, pair.left) or (old self).allow(pair)) {
      @allow(pair)
    }
  }

  is_pinned = graphs[left].nodes_in(groups[left]).any(node => graphs[left].is_pinned[node])
  class = @add_class(groups, is_pinned)
  @place_all(left, graphs[left].nodes_in(groups[left]), class)
  @place_all(right, graphs[right].nodes_in(groups[right]), class)
  @first_adjacent = @all.size
}

fn Classes.add_class(edit self, groups: [Group; 2], is_pinned: Bool) -> Int {
  proved require @is_counted()
  claim @is_counted() and @extends(old self)
  claim result == old @all.size and @all == old @all + [Class { groups, is_pinned }]

  @all.push(Class { groups, is_pinned })
  @all.size - 1
}

fn Classes.place_all(edit self, side: Int, nodes: [Int], to: Int) {
  proved require @is_counted() and 0 <= side < 2
  claim @is_counted() and @has_moved_all(old self, side, nodes, to)

  for node in nodes { @place(side, node, to) }
}

// Takes two nodes of one class out of play, and splits each class by its nodes' links to them.
internal fn Classes.pair(edit self, graphs: Sides, pair: Pair) {
  proved require are_valid(graphs) and @fit(graphs)
  claim @fit(graphs) and @extends(old self) and @follow_from(old self, graphs, pair)

  @remove(left, pair.left)
  spec between = self
  @remove(right, pair.right)
  spec removed = self
  proof extending_twice(old self, between, removed)

  @split_by_links(graphs, pair)
}

fn Classes.split_by_links(edit self, graphs: Sides, pair: Pair) {
  proved require are_valid(graphs) and @fit(graphs)
  claim @fit(graphs) and @extends(old self)
  claim every other: Pair {
    if (old self).have_made(other) { @have_made(other) }
  }

  claim every other: Pair {
    if (old self).allow(other) and goes_with(graphs, pair, other) {
      @keep(old self, other, is_next_to(graphs, pair, other))
    }
  }

  claim @only_keep_what_goes_with(old self, graphs, pair)

  var matching = Matching()
  (lefts, rights) = (graphs[left].by_link[pair.left][..], graphs[right].by_link[pair.right][..])
  spec links = (graphs[left].nodes[pair.left].links, graphs[right].nodes[pair.right].links)
  while not matching.is_done(lefts, rights) {
    invariant every other: Pair {
      if (old self).allow(other) and goes_with(graphs, pair, other) {
        @keep(old self, other, matching.has_passed(lefts, label_to(links.0, other.left)))
      }
    }

    invariant every other: Pair {
      if @allow(other) {
        @inherit(old self, other, is_next_to(graphs, pair, other))
          and (goes_with(graphs, pair, other)
            or not (matching.has_passed(lefts, label_to(links.0, other.left))
              or matching.has_passed_on_right(rights, label_to(links.1, other.right))))
      }
    }

    spec (earlier, unsplit) = (matching, self)
    groups = matching.next(lefts, rights)
    proof go_together(graphs, lefts, links.0, rights, links.1, earlier, matching, groups)
    @split(graphs, groups)
    proof extending_twice(old self, unsplit, self)
  }

  prove every node: Int {
    label_to(links.0, node) is none or matching.has_passed(lefts, label_to(links.0, node))
  }

  prove every node: Int {
    label_to(links.1, node) is none or matching.has_passed_on_right(rights, label_to(links.1, node))
  }
}

// Moves the nodes of these groups out of each live class, and into a new class for each.
fn Classes.split(edit self, graphs: Sides, groups: [Group; 2]) {
  proved require @fit(graphs)
  proved require every side in 0..2 {
    nodes_of(graphs[side].members, groups[side]).all_distinct(node => node)
  }

  claim @fit(graphs) and @extends(old self) and @are_split_from(old self, graphs, groups)

  start: ProofOnly<Classes> = proof_only(self)
  @split_side(graphs, groups, left, start)
  @split_side(graphs, groups, right, start)

  spec moved = self
  @forget_children()
  proof a_split_ends(start, moved, self, graphs, groups)
}

fn Classes.split_side(
  edit self,
  graphs: Sides,
  groups: [Group; 2],
  side: Int,
  start: ProofOnly<Classes>,
) {
  proved require 0 <= side < 2 and start.fit(graphs) and @are_splitting(start, graphs, groups)
  proved require @class_of[side] == start.class_of[side]
  proved require nodes_of(graphs[side].members, groups[side]).all_distinct(node => node)
  claim @are_splitting(start, graphs, groups) and @class_of[1 - side] == old @class_of[1 - side]
  claim @have_split_off(start, side, nodes_of(graphs[side].members, groups[side]))

  nodes = graphs[side].nodes_in(groups[side])
  for at, node in nodes {
    invariant @have_split_off(start, side, nodes[..at])

    parent = @class_of[side][node]
    spec childless = self
    if @all[parent].child is none and @live.has(parent) {
      @add_child(parent, groups)
      proof a_child_is_added(start, childless, self, graphs, groups, parent)
    }

    spec unmoved = self
    if @all[parent].child is some(child) {
      @move(side, node, child)
      proof a_node_splits_off(start, unmoved, self, graphs, groups, side, node, child)
    } else {
      proof a_childless_class_stays_live(start, self, graphs, groups, parent)
    }
  }
}

fn Classes.add_child(edit self, parent: Int, groups: [Group; 2]) {
  proved require @is_counted()
  claim @is_counted() and @extends(old self) and @have_added_child(old self, parent, groups)

  child = @add_class(groups, @all[parent].is_pinned)
  @all[parent].child = child
  @splitting.push(parent)
}

fn Classes.forget_children(edit self) {
  proved require @is_counted()
  proved require every at, class in @all { class.child is none or @splitting.has(at) }
  claim @is_counted() and @extends(old self) and @is_at_rest() and @differ_in_children(old self)

  for parent in @splitting { @all[parent].child = none }
  @splitting.clear()
}

// Whether a node could still be paired.
pub fn Classes.is_in_play(self, side: Int, node: Int) -> Bool { @live.has(@class_of[side][node]) }

// The first of a live class's nodes on one side.
pub fn Classes.first_node(self, graph: Side, side: Int, class: Int) -> Int {
  claim @class_of[side].get(result) == class

  graph.nodes_in(@all[class].groups[side]).first_where(node => @class_of[side][node] == class)
    else panic("a live class has a node on each side")
}

// Takes a node out of play.
internal fn Classes.remove(edit self, side: Int, node: Int) {
  proved require @is_counted()
  claim @is_counted() and @has_moved(old self, side, node, side) and @extends(old self)

  @move(side, node, side)
}

pub fn Classes.mark(self) -> Mark {
  Mark { move_count: @moves.size, class_count: @all.size, classes: proof_only(self) }
}

// Visits each class that has been added or has lost a node since the mark, maybe more than once.
pub fn Classes.each_changed(self, since: Mark, visit: fn(Int)) {
  for move in @moves[since.move_count..] { visit(move.from) }
  for class in since.class_count..@all.size { visit(class) }
}

internal fn Classes.undo(edit self, mark: Mark) {
  proved require @is_counted() and mark.classes.is_counted() and @extends(mark.classes)
  claim @is_counted() and @extends(mark.classes)
  claim @class_of == mark.classes.class_of and @all.size == mark.classes.all.size
  claim if (old self).is_at_rest() { @is_at_rest() }

  spec start = self
  for at in reverse mark.move_count..@moves.size {
    // Each node is where it was before the moves that have been undone.
    invariant start.rewinds_to(@class_of, at)

    Move { side, node, from } = @moves[at]
    @place(side, node, from)
  }

  proof rewinding_has_one_result(start, @class_of, mark.classes.class_of, mark.move_count)
  spec emptied = self
  @moves.truncate(mark.move_count)
  @all.truncate(mark.class_count)
  proof empty_classes_can_go(emptied, self)
}

fn Classes.move(edit self, side: Int, node: Int, to: Int) {
  proved require @is_counted()
  claim @is_counted() and @has_moved(old self, side, node, to) and @extends(old self)

  @moves.push(Move { side, node, from: @class_of[side][node] })
  @place(side, node, to)
}

fn Classes.place(edit self, side: Int, node: Int, to: Int) {
  proved require @is_counted()
  claim @is_counted() and @has_moved(old self, side, node, to) and @moves == old @moves

  from = replace(edit @class_of[side][node], to)
  other = 1 - side

  edit shrunk = @all[from].sizes
  shrunk[side] -= 1
  @capacity -= Int(shrunk[side] < shrunk[other])
  if shrunk[side] == 0 { @live.remove(from) }

  edit grown = @all[to].sizes
  @capacity += Int(grown[side] < grown[other])
  grown[side] += 1
  if grown[other] > 0 { @live.add(to) }
}
