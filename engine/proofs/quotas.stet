// A stage's quota rules out no mapping that keeps the limits.

part of stages

// What the limits and the quota say about one coloring.
pub proof fn a_mapping_has_few_large_colors(stage: Stage, pairs: [Pair], colors: [Int], end: Int) {
  require stage.admits(pairs), end >= 1, colors.size == pairs.size
  require every at, pair in pairs {
    0 <= colors[at] < end and (colors[at] == 0 or not stage.classes.have_made(pair))
  }

  require every i, a in pairs {
    every j, b in pairs {
      if is_linked(stage.graphs[left].nodes, a.left, b.left) { colors[j] <= colors[i] }
    }
  }

  claim used(colors, end) <= stage.quota.spare_pieces
  claim colors.count_of(0) >= stage.quota.pairs_needed
  claim every color in colors {
    colors.count_of(color) >= stage.limits.min_piece_size
      and (color == 0 or stage.quota.spare_pieces > 0)
  }

  coloring = Coloring { colors, end }
  prove coloring.splits_no_piece(stage.graphs[left].nodes, pairs)
}

proof fn enough_pairs_are_admitted(stage: Stage, pairs: [Pair]) {
  require stage.admits(pairs)
  claim pairs.size >= stage.quota.pairs_needed

  a_mapping_has_few_large_colors(stage, pairs, pairs.map(_ => 0), 1)
}

proof fn finished_pieces_touch_nothing(stage: Stage, pairs: [Pair]) {
  require stage.is_valid(), stage.is_between_pieces(), stage.admits(pairs)
  claim every a in pairs {
    every b in pairs {
      if stage.classes.have_made(a) and is_next_to(stage.graphs, a, b) {
        stage.classes.have_made(b)
      }
    }
  }

  live_classes_have_two_sides(stage.classes)
}

proof fn more_pairs_need_a_new_piece(stage: Stage, pairs: [Pair]) {
  require stage.is_valid(), stage.is_between_pieces(), stage.admits(pairs)
  claim stage.pair_count >= stage.quota.pairs_needed
  claim pairs.size == stage.pair_count
    or (stage.quota.spare_pieces > 0
      and pairs.size >= stage.pair_count + stage.limits.min_piece_size)

  finished_pieces_touch_nothing(stage, pairs)
  colors = pairs.map(pair => if stage.classes.have_made(pair) { 0 } else { 1 })
  a_mapping_has_few_large_colors(stage, pairs, colors, 2)
  prove colors.count_of(0) + colors.count_of(1) == pairs.size
}

proof fn more_pairs_keep_the_quota(before: Stage, after: Stage, pairs: [Pair]) {
  require before.has_quota_kept_by(pairs),
    after.quota == before.quota,
    identical(after.graphs, before.graphs)
  require every pair in pairs {
    if before.classes.have_made(pair) { after.classes.have_made(pair) }
  }

  claim after.has_quota_kept_by(pairs)
}

proof fn pairing_keeps_the_quota(before: Stage, after: Stage, pairs: [Pair], pair: Pair) {
  require before.is_valid(), before.admits(pairs), before.may_lead_to(after.quota)
  require identical(after.graphs, before.graphs)
  require pairs.has(pair), after.classes.have_made(pair), not before.classes.have_made(pair)
  require every other in pairs {
    if before.classes.have_made(other) { after.classes.have_made(other) }
  }

  claim after.has_quota_kept_by(pairs)

  if after.quota == before.quota { return }

  prove every coloring: Coloring {
    if after.is_coloring_of(pairs, coloring) {
      used(coloring.colors, coloring.end) <= after.quota.spare_pieces
        and coloring.colors.count_of(0) >= after.quota.pairs_needed
    }
  } by {
    a_new_piece_had_its_own_color(before, pairs, coloring)
  }
}

// Before the new piece was started, it could have had color 1, with each other color one higher.
proof fn a_new_piece_had_its_own_color(stage: Stage, pairs: [Pair], coloring: Coloring) {
  require stage.is_valid(),
    stage.is_between_pieces(),
    stage.admits(pairs),
    stage.is_coloring_of(pairs, coloring)
  require any at, pair in pairs {
    coloring.colors.get(at) == 0 and not stage.classes.have_made(pair)
  }

  claim used(coloring.colors, coloring.end) < stage.quota.spare_pieces
  claim coloring.colors.count_of(0) >= stage.pair_count + stage.limits.min_piece_size

  finished_pieces_touch_nothing(stage, pairs)
  colors = coloring.colors
  raised = range_list(0, pairs.size)
    .map(at => if stage.classes.have_made(pairs[at]) { 0 } else { colors[at] + 1 })

  a_mapping_has_few_large_colors(stage, pairs, raised, coloring.end + 1)
  prove raised.count_of(0) == pairs.count(pair => stage.classes.have_made(pair))
  raising_adds_a_color(colors, raised, coloring.end)
  raising_splits_the_first_color(colors, raised)
}

spec fn is_raised(colors: [Int], raised: [Int]) -> Bool {
  raised.size == colors.size and every at, color in colors {
    color >= 0 and (raised[at] == color + 1 or (raised[at] == 0 and color == 0))
  }
}

proof fn raising_adds_a_color(colors: [Int], raised: [Int], end: Int) {
  require is_raised(colors, raised), raised.has(1), end >= 1
  decreases end
  claim used(raised, end + 1) > used(colors, end)

  if end > 1 { raising_adds_a_color(colors, raised, end - 1) }
}

proof fn raising_splits_the_first_color(colors: [Int], raised: [Int]) {
  require is_raised(colors, raised)
  decreases colors.size
  claim colors.count_of(0) == raised.count_of(0) + raised.count_of(1)

  if colors.size > 0 {
    raising_splits_the_first_color(colors[..colors.size - 1], raised[..colors.size - 1])
  }
}
