// The islands color a mapping, and so the limits and the quota say which of them it can use.

part of reach

spec fn are_islands_of(stage: Stage, side: Int, islands: Islands) -> Bool {
  stage.is_valid() and 0 <= side < 2 and islands.fit(stage.graphs[side], stage.classes, side)
}

spec fn is_usable(stage: Stage, islands: Islands, island: Int) -> Bool {
  island <= mainland
    or (stage.quota.spare_pieces > 0
      and (islands.sizes.get(island) else 0) >= stage.limits.min_piece_size)
}

spec fn only_lose_unusable(stage: Stage, after: Classes, side: Int, islands: Islands) -> Bool {
  0 <= side < 2
    and after.only_lose_nodes(stage.classes)
    and after.class_of[1 - side] == stage.classes.class_of[1 - side]
    and every node: Int {
      if is_usable(stage, islands, islands.island_of.get(node) else mainland) {
        after.class_of[side].get(node) == stage.classes.class_of[side].get(node)
      }
    }
}

spec fn has_a_pin(stage: Stage, side: Int, islands: Islands, island: Int) -> Bool {
  0 <= side < 2 and island > mainland and any node, own in islands.island_of {
    own == island and stage.graphs[side].is_pinned.get(node) == true
  }
}

// No mapping could have a piece on each of these islands.
spec fn are_too_much(stage: Stage, islands: Islands, wanted: [Int]) -> Bool {
  wanted.size > stage.quota.spare_pieces
    or any island in wanted { not is_usable(stage, islands, island) }
}

// A pair that has been made counts as part of the mainland.
spec fn colors_of(islands: Islands, side: Int, pairs: [Pair]) -> [Int] {
  opaque

  claim result.size == pairs.size
    and every at, pair in pairs { result[at] == color_of(islands, node_of(pair, side)) }
  claim every color: Int {
    result.count_of(color) == pairs.count(pair => color_of(islands, node_of(pair, side)) == color)
  }

  pairs.map(pair => color_of(islands, node_of(pair, side)))
}

spec fn color_of(islands: Islands, node: Int) -> Int {
  max(islands.island_of.get(node) else mainland, mainland)
}

proof fn only_unmade_pairs_are_in_play(stage: Stage, side: Int, islands: Islands, pairs: [Pair]) {
  require are_islands_of(stage, side, islands), stage.admits(pairs)
  claim every pair in pairs {
    islands.island_of.get(node_of(pair, side)) is some(island)
      and island < islands.sizes.size
      and (island < mainland) == stage.classes.have_made(pair)
      and (island == mainland or not stage.classes.allow_next(pair))
  }

  live_classes_have_two_sides(stage.classes)
}

proof fn the_islands_color_a_mapping(stage: Stage, side: Int, islands: Islands, pairs: [Pair]) {
  require are_islands_of(stage, side, islands), stage.admits(pairs)

  spec colors = colors_of(islands, side, pairs)
  claim used(colors, islands.sizes.size) <= stage.quota.spare_pieces
  claim every color in colors {
    0 <= color < islands.sizes.size
      and colors.count_of(color) >= stage.limits.min_piece_size
      and (color == 0 or stage.quota.spare_pieces > 0)
  }

  only_unmade_pairs_are_in_play(stage, side, islands, pairs)
  prove every i, a in pairs {
    every j, b in pairs {
      if is_linked(stage.graphs[left].nodes, a.left, b.left) { colors[j] <= colors[i] }
    }
  }

  a_mapping_has_few_large_colors(stage, pairs, colors, islands.sizes.size)
}

proof fn an_island_holds_no_more(
  stage: Stage,
  side: Int,
  islands: Islands,
  pairs: [Pair],
  island: Size,
) {
  require are_islands_of(stage, side, islands), stage.admits(pairs), island < islands.sizes.size
  claim colors_of(islands, side, pairs).count_of(island)
    <= islands.sizes[island] + if island == mainland { stage.pair_count } else { 0 }

  only_unmade_pairs_are_in_play(stage, side, islands, pairs)
  inside = pairs.filter(pair => islands.island_of.get(node_of(pair, side)) == island)
  prove pairs.count(pair => color_of(islands, node_of(pair, side)) == island)
    == inside.size
      + if island == mainland { pairs.count(pair => stage.classes.have_made(pair)) } else { 0 }

  prove repeat_no_node(pairs)
  a_class_holds_no_more(islands.island_of, inside.map(pair => node_of(pair, side)), island)
}

proof fn only_usable_islands_are_reached(stage: Stage, side: Int, islands: Islands, pairs: [Pair]) {
  require are_islands_of(stage, side, islands), stage.admits(pairs)
  claim every pair in pairs {
    is_usable(stage, islands, islands.island_of.get(node_of(pair, side)) else mainland)
  }

  the_islands_color_a_mapping(stage, side, islands, pairs)
  prove every color in colors_of(islands, side, pairs) { is_usable(stage, islands, color) } by {
    an_island_holds_no_more(stage, side, islands, pairs, color)
  }
}

proof fn every_pin_is_reached(
  stage: Stage,
  side: Int,
  islands: Islands,
  pairs: [Pair],
  pinned: [Int],
) {
  require are_islands_of(stage, side, islands), stage.admits(pairs)
  require pinned.all_distinct(island => island),
    every island in pinned { has_a_pin(stage, side, islands, island) }
  claim not are_too_much(stage, islands, pinned)

  colors = colors_of(islands, side, pairs)
  the_islands_color_a_mapping(stage, side, islands, pairs)
  only_usable_islands_are_reached(stage, side, islands, pairs)
  prove every node in 0..islands.island_of.size {
    if stage.graphs[side].is_pinned.get(node) == true { have_node(pairs, side, node) }
  }

  // So each island that has a pinned node takes up a piece.
  prove every island in pinned { colors.has(island) and is_usable(stage, islands, island) }
  each_color_counts(colors, islands.sizes.size, pinned)
}

proof fn any_cutoff_gives_a_bound(stage: Stage, side: Int, islands: Islands, cutoff: Size) {
  require are_islands_of(stage, side, islands)
  claim every pairs: List<Pair> {
    if stage.admits(pairs) {
      pairs.size
        <= stage.pair_count
          + islands.sizes[mainland]
          + stage.quota.spare_pieces * cutoff
          + islands.sizes[1..].sum(size => max(size - cutoff, 0))
    }
  } by {
    colors = colors_of(islands, side, pairs)
    the_islands_color_a_mapping(stage, side, islands, pairs)
    an_island_holds_no_more(stage, side, islands, pairs, mainland)

    // Each island that's used adds at most the cutoff, and whatever it has above that.
    prove every island in 1..islands.sizes.size {
      colors.count_of(island) <= islands.sizes[island]
    } by {
      // Each pair on an island takes one of its nodes.
      an_island_holds_no_more(stage, side, islands, pairs, island)
    }

    first_colors_hold_no_more(colors, islands.sizes, cutoff, islands.sizes.size)
    prove colors.count(color => 0 <= color < islands.sizes.size) == pairs.size
  }
}

proof fn first_colors_hold_no_more(colors: [Int], sizes: [Int], cutoff: Size, end: Int) {
  require 1 <= end <= sizes.size,
    every color in 1..sizes.size { colors.count_of(color) <= sizes[color] }
  decreases end
  claim colors.count(color => 0 <= color < end)
    <= colors.count_of(0)
      + used(colors, end) * cutoff
      + sizes[1..end].sum(size => max(size - cutoff, 0))

  if end == 1 { return }
  last = end - 1
  first_colors_hold_no_more(colors, sizes, cutoff, last)
}
