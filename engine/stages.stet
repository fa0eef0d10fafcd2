// Which mappings lie under one node of the search's tree, and how large they can be. This is all
// proof.

part proofs/quotas

import ../rules/limits { Limits }
import ../rules/mappings { Pair }
import ./candidates {
  have_all_pins, have_node, is_candidate, swapping_twins_gives_a_candidate, with_swap,
}
import ./classes {
  Classes, first_real_class, goes_with, is_next_to, is_of_one_kind, live_classes_have_two_sides,
  no_more_pairs_than_capacity,
}
import ./colorings { Coloring, used }
import ./numbering { is_linked }
import ./quotas { Quota }
import ./sides { Sides, are_valid, left, right }
import ./twins { are_twins }

pub spec data Stage {
  graphs: Sides,
  limits: Limits,
  classes: Classes,
  pair_count: Int,
  quota: Quota,
}

pub spec fn Stage.is_valid(self) -> Bool { are_valid(@graphs) and @classes.fit(@graphs) }

// The mapping could still be reached from here.
pub spec fn Stage.admits(self, pairs: [Pair]) -> Bool {
  opaque
  is_candidate(@graphs, @limits, pairs)
    and (every pair in pairs { @classes.have_made(pair) or @classes.allow(pair) })
    and pairs.count(pair => @classes.have_made(pair)) == @pair_count
    and @has_quota_kept_by(pairs)
    and @allows_only_what_fits(pairs)
}

// Each pair that the classes allow goes with those of these pairs that have been made, and is next
// to one of them exactly when its class says so.
pub spec fn Stage.allows_only_what_fits(self, pairs: [Pair]) -> Bool {
  opaque
  every other: Pair {
    if @classes.allow(other) {
      is_of_one_kind(@graphs, other)
        and (every pair in pairs {
          not @classes.have_made(pair) or goes_with(@graphs, pair, other)
        })
        and @classes.allow_next(other) == any pair in pairs {
          @classes.have_made(pair) and is_next_to(@graphs, pair, other)
        }
    }
  }
}

// The pieces that have been started get color 0, and so each other color stands for a new piece.
pub spec fn Stage.has_quota_kept_by(self, pairs: [Pair]) -> Bool {
  opaque
  every coloring: Coloring {
    if @is_coloring_of(pairs, coloring) {
      used(coloring.colors, coloring.end) <= @quota.spare_pieces
        and coloring.colors.count_of(0) >= @quota.pairs_needed
    }
  }
}

pub spec fn Stage.is_coloring_of(self, pairs: [Pair], coloring: Coloring) -> Bool {
  coloring.splits_no_piece(@graphs[left].nodes, pairs) and every at, pair in pairs {
    if @classes.have_made(pair) { coloring.colors.get(at) == 0 }
  }
}

// No piece that has been started can grow.
pub spec fn Stage.is_between_pieces(self) -> Bool {
  every class: Int {
    if @classes.live.has(class) { class < @classes.first_adjacent }
  }
}

// The quota may become this one when a pair is made.
pub spec fn Stage.may_lead_to(self, next: Quota) -> Bool {
  opaque
  next == @quota
    or (@is_between_pieces()
      and next.spare_pieces == @quota.spare_pieces - 1
      and next.pairs_needed == @pair_count + @limits.min_piece_size)
}

// It admits no mapping that's larger than the limit.
pub spec fn Stage.is_within(self, limit: Int) -> Bool {
  opaque
  every pairs: List<Pair> {
    if @admits(pairs) { pairs.size <= limit }
  }
}

// The same, of the mappings that have this pair.
pub spec fn Stage.is_within_given(self, pair: Pair, limit: Int) -> Bool {
  opaque
  every pairs: List<Pair> {
    if @admits(pairs) and pairs.has(pair) { pairs.size <= limit }
  }
}

// This is McSplit's bound.
pub proof fn capacity_is_a_bound(stage: Stage, limit: Int) {
  require stage.is_valid(), stage.pair_count + stage.classes.capacity <= limit
  claim stage.is_within(limit)

  prove every pairs: List<Pair> {
    if stage.admits(pairs) { pairs.size <= limit }
  } by {
    no_more_pairs_than_capacity(stage.classes, pairs)
  }
}

pub proof fn pairing_loses_nothing(
  before: Stage,
  classes: Classes,
  quota: Quota,
  pair: Pair,
  limit: Int,
) {
  spec after = Stage { ..before, classes, pair_count: before.pair_count + 1, quota }

  require before.is_valid(), before.may_lead_to(quota)
  require before.classes.allow(pair), classes.follow_from(before.classes, before.graphs, pair)
  require after.is_within(limit)

  claim before.is_within_given(pair, limit)

  prove every pairs: List<Pair> {
    if before.admits(pairs) and pairs.has(pair) { after.admits(pairs) }
  } by {
    pairing_keeps_the_quota(before, after, pairs, pair)
    prove after.allows_only_what_fits(pairs)
  }
}

pub proof fn other_nodes_can_go(before: Stage, classes: Classes, pairs: [Pair]) {
  spec after = Stage { ..before, classes }

  require before.admits(pairs), classes.only_lose_nodes(before.classes)
  require every pair in pairs {
    classes.class_of[left].get(pair.left) == before.classes.class_of[left].get(pair.left)
      and classes.class_of[right].get(pair.right) == before.classes.class_of[right].get(pair.right)
  }

  claim after.admits(pairs)

  more_pairs_keep_the_quota(before, after, pairs)
}

// Twins that are both in one class.
pub spec fn Stage.can_swap(self, side: Int, a: Int, b: Int) -> Bool {
  0 <= side < 2
    and are_twins(@graphs[side].nodes, a, b)
    and @classes.class_of[side].get(a) is some(class)
    and class >= first_real_class
    and @classes.class_of[side].get(b) == class
}

proof fn a_swap_is_admitted(stage: Stage, pairs: [Pair], side: Int, a: Size, b: Size) {
  require stage.is_valid(), stage.admits(pairs), stage.can_swap(side, a, b)

  spec other = with_swap(pairs, side, a, b)
  claim stage.admits(other)

  swapping_twins_gives_a_candidate(stage.graphs, stage.limits, pairs, side, a, b)
  prove every at, pair in pairs {
    stage.classes.have_made(other[at]) == stage.classes.have_made(pair)
      and stage.classes.allow(other[at]) == stage.classes.allow(pair)
      and stage.classes.allow_next(other[at]) == stage.classes.allow_next(pair)
  }

  prove every at, pair in pairs {
    if stage.classes.have_made(pair) { other[at] == pair }
  }

  prove stage.allows_only_what_fits(other)
}

pub proof fn a_partners_twin_does_no_better(stage: Stage, tried: Pair, twin: Size, limit: Int) {
  require stage.is_valid(),
    stage.can_swap(right, twin, tried.right),
    stage.is_within_given(tried, limit)

  spec skipped = Pair { ..tried, right: twin }
  claim stage.is_within_given(skipped, limit)

  prove every pairs: List<Pair> {
    if stage.admits(pairs) and pairs.has(skipped) { pairs.size <= limit }
  } by {
    a_swap_is_admitted(stage, pairs, right, twin, tried.right)
  }
}

// The classes have lost no nodes but twins of this left one.
pub spec fn Stage.only_loses_twins(self, classes: Classes, node: Int) -> Bool {
  classes.only_lose_nodes(@classes)
    and classes.class_of[right] == @classes.class_of[right]
    and classes.class_of[left].size == @classes.class_of[left].size
    and every other, class in @classes.class_of[left] {
      classes.class_of[left][other] == class or @can_swap(left, other, node)
    }
}

pub proof fn leaving_out_loses_nothing(before: Stage, classes: Classes, node: Size, limit: Int) {
  spec after = Stage { ..before, classes }

  require before.is_valid(), before.only_loses_twins(classes, node), after.is_within(limit)
  require every pair: Pair {
    if pair.left == node and before.classes.allow(pair) { before.is_within_given(pair, limit) }
  }

  claim before.is_within(limit)

  prove every pairs: List<Pair> {
    if before.admits(pairs) { pairs.size <= limit }
  } by {
    if pairs.first_where(pair => before.can_swap(left, pair.left, node)) is some(pair) {
      tried = Pair { ..pair, left: node }
      prove before.classes.allow(pair) and before.is_within_given(tried, limit)
      a_swap_is_admitted(before, pairs, left, pair.left, node)
    } else {
      other_nodes_can_go(before, classes, pairs)
    }
  }
}

pub proof fn a_pin_has_one_partner(stage: Stage, pin: Pair, limit: Int) {
  require stage.is_valid(), stage.classes.allow(pin), stage.is_within_given(pin, limit)
  require stage.classes.all.get(stage.classes.class_of[left][pin.left])?.is_pinned == true
  claim stage.is_within(limit)

  prove every pairs: List<Pair> {
    if stage.admits(pairs) { pairs.has(pin) }
  } by {
    prove have_all_pins(stage.graphs, pairs) and have_node(pairs, left, pin.left)
  }
}

pub spec fn Stage.is_dead_end(self) -> Bool {
  (every class: Int { not @classes.live.has(class) })
    or @pair_count + @classes.capacity < @quota.pairs_needed
    or (@is_between_pieces()
      and (@quota.spare_pieces <= 0
        or @pair_count < @quota.pairs_needed
        or @classes.capacity < @limits.min_piece_size))
}

pub proof fn a_dead_end_admits_just_its_pairs(stage: Stage, pairs: [Pair]) {
  require stage.is_valid(), stage.is_dead_end(), stage.admits(pairs)
  claim pairs.size == stage.pair_count and pairs.size >= stage.quota.pairs_needed
  claim every at, node in stage.graphs[left].nodes {
    if node.is_pinned { stage.classes.class_of[left].get(at) == left }
  }

  no_more_pairs_than_capacity(stage.classes, pairs)
  enough_pairs_are_admitted(stage, pairs)
  if stage.is_between_pieces() { more_pairs_need_a_new_piece(stage, pairs) }

  prove every at, node in stage.graphs[left].nodes {
    if node.is_pinned { have_node(pairs, left, at) }
  }
}
