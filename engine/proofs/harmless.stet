// If a stage admits a mapping that lacks a harmless pair, it admits that mapping with the pair too.

part of harmless

pub spec fn has_only_harmless_pairs(graphs: Sides, classes: Classes, class: Int) -> Bool {
  opaque
  every pair: Pair {
    if classes.allow(pair) and classes.class_of[left][pair.left] == class {
      rules_out_nothing(graphs, classes, pair)
    }
  }
}

spec fn rules_out_nothing(graphs: Sides, classes: Classes, pair: Pair) -> Bool {
  every other: Pair {
    if classes.allow(other) and other != pair {
      other.left != pair.left and other.right != pair.right and goes_with(graphs, pair, other)
    }
  }
}

spec fn label_between(graph: Side, node: Int, other: Int) -> Int? {
  if 0 <= node < graph.nodes.size { label_to(graph.nodes[node].links, other) } else { none }
}

spec fn is_outlook(
  found: [(Int, Int)],
  graph: Side,
  classes: Classes,
  side: Int,
  node: Int,
) -> Bool {
  has_only_neighbors(found, graph, classes, side, node)
    and every other, class in classes.class_of[side] {
      if classes.live.has(class) and label_between(graph, node, other) is some(label) {
        found.has((class, label))
      }
    }
}

spec fn has_only_neighbors(
  found: [(Int, Int)],
  graph: Side,
  classes: Classes,
  side: Int,
  node: Int,
) -> Bool {
  0 <= side < 2 and every item in found {
    every other, class in classes.class_of[side] {
      if class == item.0 { label_between(graph, node, other) == item.1 }
    }
  }
}

spec fn has_each(
  found: [(Int, Int)],
  classes: Classes,
  side: Int,
  nodes: [Int],
  label: Int,
) -> Bool {
  0 <= side < 2 and every node in nodes {
    if classes.class_of[side].get(node) is some(class) and classes.live.has(class) {
      found.has((class, label))
    }
  }
}

proof fn equal_outlooks_are_harmless(
  graphs: Sides,
  classes: Classes,
  class: Int,
  pair: Pair,
  found: [(Int, Int)],
) {
  require classes.fit(graphs), classes.all.get(class) is some(own) and own.sizes == [1, 1]
  require classes.class_of[left].get(pair.left) == class,
    classes.class_of[right].get(pair.right) == class
  require is_outlook(found, graphs[left], classes, left, pair.left)
  require is_outlook(found, graphs[right], classes, right, pair.right)
  claim has_only_harmless_pairs(graphs, classes, class)

  a_lone_node_has_no_classmates(classes, left, pair.left)
  a_lone_node_has_no_classmates(classes, right, pair.right)
}

// The class has a harmless pair, which either joins a piece or is free to start one.
pub spec fn can_always_be_added(stage: Stage, class: Int) -> Bool {
  has_only_harmless_pairs(stage.graphs, stage.classes, class)
    and (class >= stage.classes.first_adjacent or stage.quota.is_endless(stage.limits))
}

spec fn can_add(stage: Stage, pair: Pair) -> Bool {
  stage.is_valid()
    and stage.classes.allow(pair)
    and can_always_be_added(stage, stage.classes.class_of[left][pair.left])
}

pub proof fn a_harmless_pair_loses_nothing(stage: Stage, pair: Pair, limit: Int) {
  require stage.is_valid(), stage.classes.allow(pair), stage.is_within_given(pair, limit)
  require can_always_be_added(stage, stage.classes.class_of[left][pair.left])
  claim stage.is_within(limit)

  prove every pairs: List<Pair> {
    if stage.admits(pairs) and not pairs.has(pair) { pairs.size < limit }
  } by {
    adding_it_is_admitted(stage, pairs, pair)
  }
}

proof fn adding_it_is_admitted(stage: Stage, pairs: [Pair], pair: Pair) {
  require can_add(stage, pair), stage.admits(pairs), not pairs.has(pair)

  spec more = pairs + [pair]
  claim stage.admits(more)

  it_goes_with_each_pair(stage, pairs, pair)
  prove have_equal_numbers(stage.graphs[left].nodes, stage.graphs[right].nodes, more)
  prove repeat_no_node(more)
  prove have_all_pins(stage.graphs, more)
  pigeonhole_in_range(more, other => other.left, 0, stage.graphs[left].nodes.size)
  prove every coloring: Coloring {
    if coloring.splits_no_piece(stage.graphs[left].nodes, more) {
      is_within_limits(stage, more, coloring)
    }
  } by {
    adding_it_breaks_no_limit(stage, pairs, pair, coloring)
  }
}

proof fn it_goes_with_each_pair(stage: Stage, pairs: [Pair], pair: Pair) {
  require can_add(stage, pair), stage.admits(pairs), not pairs.has(pair)
  claim is_of_one_kind(stage.graphs, pair) and goes_with(stage.graphs, pair, pair)
  claim every other in pairs {
    other.left != pair.left
      and other.right != pair.right
      and goes_with(stage.graphs, pair, other)
      and goes_with(stage.graphs, other, pair)
  }
}

spec fn is_within_limits(stage: Stage, pairs: [Pair], coloring: Coloring) -> Bool {
  Coloring { colors, end } = coloring
  used(colors, end) <= stage.limits.max_pieces
    and (every color in colors { colors.count_of(color) >= stage.limits.min_piece_size })
    and if stage.is_coloring_of(pairs, coloring) {
      used(colors, end) <= stage.quota.spare_pieces
        and colors.count_of(0) >= stage.quota.pairs_needed
    }
}

proof fn adding_it_breaks_no_limit(stage: Stage, pairs: [Pair], pair: Pair, coloring: Coloring) {
  require can_add(stage, pair), stage.admits(pairs)
  require coloring.splits_no_piece(stage.graphs[left].nodes, pairs + [pair])
  claim is_within_limits(stage, pairs + [pair], coloring)

  fewer = Coloring { ..coloring, colors: coloring.colors[..pairs.size] }
  prove if stage.is_coloring_of(pairs + [pair], coloring) { stage.is_coloring_of(pairs, fewer) }
  prove is_within_limits(stage, pairs, fewer)
  if stage.classes.allow_next(pair) {
    prove any other in pairs { is_next_to(stage.graphs, other, pair) }
    if pairs.find_where(other => is_next_to(stage.graphs, other, pair)) is some(at) {
      a_neighbor_has_a_link_back(stage.graphs[left].nodes, pairs[at].left, pair.left)

      // It has the color of the piece that it joins, so there's no new color.
      prove coloring.colors[pairs.size] == fewer.colors[at]
    }
  } else {
    no_more_colors_than_pairs(coloring.colors, coloring.end)
  }
}
