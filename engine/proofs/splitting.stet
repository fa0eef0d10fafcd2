// Two nodes stay in one class exactly as long as they could still pair up.

part of classes

// What's true of the classes between any two calls.
pub spec fn Classes.fit(self, graphs: Sides) -> Bool {
  opaque
  @is_counted()
    and @is_at_rest()
    and first_real_class <= @first_adjacent <= @all.size
    and @class_of[left].size == graphs[left].nodes.size
    and @class_of[right].size == graphs[right].nodes.size
    and (every node, class in @class_of[left] {
      class == left
        or (first_real_class <= class < @all.size
          and (graphs[left].nodes[node].is_pinned or not @all[class].is_pinned))
    })
    and every node, class in @class_of[right] {
      class == right
        or (first_real_class <= class < @all.size
          and is_in(graphs, @all[class].groups, right, node)
          and every other, its_class in @class_of[right] {
            if its_class == class and @all[class].is_pinned { other == node }
          })
    }
}

// The pair's nodes share a class.
pub spec fn Classes.allow(self, pair: Pair) -> Bool {
  @have_nodes(pair)
    and first_real_class <= @class_of[left][pair.left]
    and @class_of[left][pair.left] == @class_of[right][pair.right]
}

// They share a class that some pair has split off.
pub spec fn Classes.allow_next(self, pair: Pair) -> Bool {
  @allow(pair) and @class_of[left][pair.left] >= @first_adjacent
}

pub spec fn Classes.have_made(self, pair: Pair) -> Bool {
  @have_nodes(pair) and @class_of[left][pair.left] == left and @class_of[right][pair.right] == right
}

// Each node is where it was, or else out of play.
pub spec fn Classes.only_lose_nodes(self, before: Classes) -> Bool {
  @first_adjacent == before.first_adjacent and every side in 0..2 {
    every node, class in @class_of[side] {
      class == side or before.class_of[side].get(node) == class
    }
  }
}

spec fn Classes.have_nodes(self, pair: Pair) -> Bool {
  0 <= pair.left < @class_of[left].size and 0 <= pair.right < @class_of[right].size
}

spec fn Classes.keep(self, before: Classes, pair: Pair, is_adjacent: Bool) -> Bool {
  @allow(pair) and (@allow_next(pair) or not (is_adjacent or before.allow_next(pair)))
}

spec fn Classes.inherit(self, before: Classes, pair: Pair, is_adjacent: Bool) -> Bool {
  before.allow(pair) and (is_adjacent or before.allow_next(pair) or not @allow_next(pair))
}

// The pair has been made, and just the others that go with it are still allowed.
pub spec fn Classes.follow_from(self, before: Classes, graphs: Sides, pair: Pair) -> Bool {
  opaque
  @have_made(pair)
    and (every other: Pair {
      if before.have_made(other) { @have_made(other) }
    })
    and every other: Pair {
      if before.allow(other)
          and other.left != pair.left
          and other.right != pair.right
          and goes_with(graphs, pair, other) {
        @keep(before, other, is_next_to(graphs, pair, other))
      }
    }
    and @only_keep_what_goes_with(before, graphs, pair)
}

spec fn Classes.only_keep_what_goes_with(self, before: Classes, graphs: Sides, pair: Pair) -> Bool {
  every other: Pair {
    if @allow(other) {
      goes_with(graphs, pair, other) and @inherit(before, other, is_next_to(graphs, pair, other))
    }
  }
}

pub spec fn is_of_one_kind(graphs: Sides, pair: Pair) -> Bool {
  0 <= pair.left < graphs[left].nodes.size
    and 0 <= pair.right < graphs[right].nodes.size
    and graphs[left].nodes[pair.left].kind == graphs[right].nodes[pair.right].kind
}

pub spec fn goes_with(graphs: Sides, pair: Pair, other: Pair) -> Bool {
  0 <= pair.left < graphs[left].nodes.size
    and 0 <= pair.right < graphs[right].nodes.size
    and label_to(graphs[left].nodes[pair.left].links, other.left)
      == label_to(graphs[right].nodes[pair.right].links, other.right)
}

pub spec fn is_next_to(graphs: Sides, pair: Pair, other: Pair) -> Bool {
  is_linked(graphs[left].nodes, pair.left, other.left)
}

pub spec fn is_in(graphs: Sides, groups: [Group; 2], side: Int, node: Int) -> Bool {
  0 <= side < 2 and nodes_of(graphs[side].members, groups[side]).has(node)
}

spec fn are_of_one_kind(graphs: Sides, groups: [Group; 2]) -> Bool {
  lefts = nodes_of(graphs[left].members, groups[left])
  kind = if lefts.is_empty() { groups[right].label } else { groups[left].label }
  (every node in lefts { graphs[left].nodes.get(node)?.kind == kind })
    and every node in nodes_of(graphs[right].members, groups[right]) {
      graphs[right].nodes.get(node)?.kind == kind
    }
}

spec fn Classes.has_moved_all(self, before: Classes, side: Int, nodes: [Int], to: Int) -> Bool {
  0 <= side < 2
    and @has_classes_of(before)
    and @class_of[1 - side] == before.class_of[1 - side]
    and @class_of[side].size == before.class_of[side].size
    and every node, class in before.class_of[side] {
      @class_of[side][node] == if nodes.has(node) { to } else { class }
    }
}

// The nodes of the groups are now in one new class.
spec fn Classes.have_gathered(self, before: Classes, graphs: Sides, groups: [Group; 2]) -> Bool {
  before.all.size >= first_real_class and every side in 0..2 {
    @class_of[side].size == graphs[side].nodes.size
      and before.class_of[side].size == graphs[side].nodes.size
      and every node, class in before.class_of[side] {
        @class_of[side][node]
          == if is_in(graphs, groups, side, node) { before.all.size } else { class }
      }
  }
}

// Each node is where it started, or else is in one of the groups and has gone to its class's child.
spec fn Classes.are_splitting(self, start: Classes, graphs: Sides, groups: [Group; 2]) -> Bool {
  @is_counted()
    and @extends(start)
    and @have_new_children(start, groups)
    and @only_move_to_children(start, graphs, groups)
}

spec fn Classes.have_new_children(self, start: Classes, groups: [Group; 2]) -> Bool {
  opaque
  start.all.size <= @all.size and every at, class in @all {
    if class.child is some(child) {
      at >= first_real_class
        and start.all.size <= child < @all.size
        and @splitting.has(at)
        and @all[child].groups == groups
        and @all[child].is_pinned == class.is_pinned
        and every i, other in @all {
          if other.child == child { i == at }
        }
    }
  }
}

spec fn Classes.only_move_to_children(
  self,
  start: Classes,
  graphs: Sides,
  groups: [Group; 2],
) -> Bool {
  opaque
  every side in 0..2 {
    @class_of[side].size == start.class_of[side].size
      and every node, class in start.class_of[side] {
        @class_of[side][node] == class
          or (0 <= class < @all.size
            and @all[class].child == @class_of[side][node]
            and is_in(graphs, groups, side, node))
      }
  }
}

// Only these nodes have moved, and all of them have that were in play.
spec fn Classes.have_split_off(self, start: Classes, side: Int, nodes: [Int]) -> Bool {
  0 <= side < 2
    and @class_of[side].size == start.class_of[side].size
    and every node, class in start.class_of[side] {
      if @class_of[side][node] == class {
        not (nodes.has(node) and start.live.has(class))
      } else {
        nodes.has(node)
      }
    }
}

spec fn Classes.have_added_child(self, before: Classes, parent: Int, groups: [Group; 2]) -> Bool {
  before.all.get(parent) is some(class)
    and @class_of == before.class_of
    and @splitting == before.splitting + [parent]
    and @all
      == before.all.with_item_at(parent, Class { ..class, child: before.all.size })
        + [Class { groups, is_pinned: class.is_pinned }]
}

spec fn Classes.differ_in_children(self, before: Classes) -> Bool {
  @class_of == before.class_of
    and @all.size == before.all.size
    and every at, class in before.all { @all[at] == Class { ..class, child: @all[at].child } }
}

// Two nodes are parted exactly when just one of them is in the groups.
spec fn Classes.are_split_from(self, before: Classes, graphs: Sides, groups: [Group; 2]) -> Bool {
  (every pair: Pair {
    if before.have_made(pair) { @have_made(pair) }
  })
    and every pair: Pair {
      if before.allow(pair)
          and is_in(graphs, groups, left, pair.left) == is_in(graphs, groups, right, pair.right) {
        @keep(before, pair, is_in(graphs, groups, left, pair.left))
      }
    }
    and every pair: Pair {
      if @allow(pair) {
        is_in(graphs, groups, left, pair.left) == is_in(graphs, groups, right, pair.right)
          and @inherit(before, pair, is_in(graphs, groups, left, pair.left))
      }
    }
}

proof fn a_child_is_added(
  start: Classes,
  before: Classes,
  after: Classes,
  graphs: Sides,
  groups: [Group; 2],
  parent: Int,
) {
  require start.fit(graphs), before.are_splitting(start, graphs, groups)
  require after.is_counted(), after.extends(before), after.have_added_child(before, parent, groups)
  require before.all[parent].child is none, before.live.has(parent)
  claim after.are_splitting(start, graphs, groups)

  extending_twice(start, before, after)
  live_classes_have_two_sides(before)
  prove every class in before.class_of[left] { class != right }
}

proof fn a_node_splits_off(
  start: Classes,
  before: Classes,
  after: Classes,
  graphs: Sides,
  groups: [Group; 2],
  side: Int,
  node: Int,
  child: Int,
) {
  require before.are_splitting(start, graphs, groups), is_in(graphs, groups, side, node)
  require after.is_counted(), after.extends(before), after.has_moved(before, side, node, child)
  require start.class_of[side].get(node) is some(parent) and before.all.get(parent)?.child == child
  require start.fit(graphs)
  claim after.are_splitting(start, graphs, groups) and start.class_of[side].get(node) != child

  extending_twice(start, before, after)
}

proof fn a_childless_class_stays_live(
  start: Classes,
  now: Classes,
  graphs: Sides,
  groups: [Group; 2],
  class: Int,
) {
  require start.fit(graphs), now.are_splitting(start, graphs, groups)
  require 0 <= class < now.all.size, now.all[class].child is none
  claim if start.live.has(class) { now.live.has(class) }

  live_classes_have_two_sides(start)
  live_classes_have_two_sides(now)
}

proof fn a_split_ends(
  start: Classes,
  moved: Classes,
  end: Classes,
  graphs: Sides,
  groups: [Group; 2],
) {
  require start.fit(graphs), moved.are_splitting(start, graphs, groups)
  require moved.have_split_off(start, left, nodes_of(graphs[left].members, groups[left]))
  require moved.have_split_off(start, right, nodes_of(graphs[right].members, groups[right]))
  require end.is_counted(), end.extends(moved), end.is_at_rest(), end.differ_in_children(moved)
  claim end.fit(graphs) and end.extends(start) and end.are_split_from(start, graphs, groups)

  extending_twice(start, moved, end)
  live_classes_have_two_sides(start)

  unfold moved.only_move_to_children(start, graphs, groups)
}
