// The sizes, the live classes and the capacity all agree with `class_of`.

part of classes

pub spec fn Classes.is_counted(self) -> Bool { are_counts(@all, @class_of, @live, @capacity) }

spec fn are_counts(all: [Class], class_of: [List<Int>; 2], live: BitSet, capacity: Int) -> Bool {
  opaque
  (every side in 0..2 {
    (every class in class_of[side] { 0 <= class < all.size })
      and every at, class in all { class.sizes[side] == class_of[side].count_of(at) }
  })
    and capacity == all.sum(smaller_side)
    and every at: Int {
      live.has(at) == (0 <= at < all.size and smaller_side(all[at]) > 0)
    }
}

spec fn smaller_side(class: Class) -> Int { min(class.sizes[left], class.sizes[right]) }

// Only the sizes of the classes differ.
pub spec fn Classes.has_classes_of(self, other: Classes) -> Bool {
  @first_adjacent == other.first_adjacent
    and @splitting == other.splitting
    and @all.size == other.all.size
    and every at, class in other.all {
      @all[at].groups == class.groups
        and @all[at].is_pinned == class.is_pinned
        and @all[at].child == class.child
    }
}

pub spec fn Classes.has_moved(self, before: Classes, side: Int, node: Int, to: Int) -> Bool {
  0 <= side < 2
    and 0 <= node < before.class_of[side].size
    and @class_of[side] == before.class_of[side].with_item_at(node, to)
    and @class_of[1 - side] == before.class_of[1 - side]
    and @has_classes_of(before)
}

// No class is being split.
pub spec fn Classes.is_at_rest(self) -> Bool {
  @splitting.is_empty() and every class in @all { class.child is none }
}

pub proof fn live_classes_have_two_sides(classes: Classes) {
  require classes.is_counted()
  claim every at: Int {
    classes.live.has(at) == (classes.class_of[left].has(at) and classes.class_of[right].has(at))
  }
}

proof fn empty_classes_can_go(before: Classes, after: Classes) {
  require before.is_counted(), after.all.is_prefix_of(before.all)
  require after.class_of == before.class_of,
    identical(after.live, before.live),
    after.capacity == before.capacity
  require every side in 0..2 {
    every class in after.class_of[side] { class < after.all.size }
  }

  claim after.is_counted()

  gone = before.all[after.all.size..]

  prove every class in gone { smaller_side(class) == 0 }
}

pub proof fn no_more_pairs_than_capacity(classes: Classes, pairs: [Pair]) {
  require classes.is_counted(), repeat_no_node(pairs)
  claim pairs.count(pair => classes.allow(pair)) <= classes.capacity

  first_classes_hold_no_more(classes, pairs, classes.all.size)
}

spec fn Classes.allow_before(self, pair: Pair, end: Int) -> Bool {
  @allow(pair) and @class_of[left][pair.left] < end
}

proof fn first_classes_hold_no_more(classes: Classes, pairs: [Pair], end: Int) {
  require classes.is_counted(), repeat_no_node(pairs), 0 <= end <= classes.all.size
  decreases end
  claim pairs.count(pair => classes.allow_before(pair, end)) <= classes.all[..end].sum(smaller_side)

  if end == 0 { return }
  last = end - 1
  first_classes_hold_no_more(classes, pairs, last)
  inside = pairs.filter(pair => classes.allow(pair) and classes.class_of[left][pair.left] == last)
  prove pairs.count(pair => classes.allow_before(pair, end))
    == pairs.count(pair => classes.allow_before(pair, last)) + inside.size
  prove repeat_no_node(inside)
  a_class_holds_no_more(classes.class_of[left], inside.map(pair => pair.left), last)
  a_class_holds_no_more(classes.class_of[right], inside.map(pair => pair.right), last)
}

pub proof fn a_class_holds_no_more(class_of: [Int], nodes: [Int], class: Int) {
  require nodes.all_distinct(node => node), every node in nodes { class_of.get(node) == class }
  decreases nodes.size
  claim nodes.size <= class_of.count_of(class)

  if nodes.last() is some(last) {
    a_class_holds_no_more(class_of.with_item_at(last, class + 1), nodes[..nodes.size - 1], class)
  }
}

pub proof fn a_lone_node_has_no_classmates(classes: Classes, side: Int, node: Int) {
  require classes.is_counted(), 0 <= side < 2, 0 <= node < classes.class_of[side].size

  spec class = classes.class_of[side][node]

  require classes.all.get(class) is some(own) and own.sizes[side] == 1

  claim every other: Int {
    if classes.class_of[side].get(other) == class { other == node }
  } by {
    if other != node {
      a_class_holds_no_more(classes.class_of[side], [node, other], class)
    }
  }
}
