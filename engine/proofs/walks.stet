// A mapping that's larger than the record is matched by one in the part of the tree that's left.

part of walks

// No candidate has more pairs than the limit.
pub spec fn is_bound(graphs: Sides, limits: Limits, limit: Int) -> Bool {
  opaque
  every pairs: List<Pair> {
    if is_candidate(graphs, limits, pairs) { pairs.size <= limit }
  }
}

// The walk's parts agree with each other. That's so even if it was retraced.
spec fn Walk.is_valid(self) -> Bool {
  opaque
  @here().is_valid()
    and is_path_to(@path, @here())
    and are_pinned(@known, @graphs)
    and is_bound(@graphs, @limits, @root_ceiling)
}

// The part of the tree that it has passed holds nothing larger than its record.
pub spec fn Walk.has_missed_nothing(self) -> Bool {
  opaque
  every limit: Int {
    if limit >= @record.size {
      if @is_finished {
        is_bound(@graphs, @limits, limit)
      } else {
        is_covered_up_to(@path, @here(), limit)
          and (@ceiling > limit or @ceiling == no_ceiling or ends_covered(@path, limit))
      }
    }
  }
}

pub spec fn Walk.is_for<N: Key + Copy + Owned, E: Key + Copy + Owned>(
  self,
  problem: Problem<N, E>,
) -> Bool {
  @limits == problem.limits() and stand_for(@graphs, problem)
}

pub proof fn its_bounds_hold_for_the_problem<N: Key + Copy + Owned, E: Key + Copy + Owned>(
  walk: Walk,
  problem: Problem<N, E>,
) {
  require walk.is_for(problem)
  claim every limit: Int {
    if is_bound(walk.graphs, walk.limits, limit) { problem.is_bounded_by(limit) }
  }
}

pub spec fn Walk.has_tree_of(self, other: Walk) -> Bool {
  identical(@graphs, other.graphs) and @limits == other.limits
}

spec fn are_pinned(known: [Pair], graphs: Sides) -> Bool {
  opaque
  every pair in known { graphs[left].nodes.get(pair.left)?.is_pinned == true }
}

spec fn Walk.here(self) -> Stage {
  Stage {
    graphs: @graphs,
    limits: @limits,
    classes: @classes,
    pair_count: @pairs.size,
    quota: @quota,
  }
}

spec fn is_under(stage: Stage, above: Stage) -> Bool {
  identical(stage.graphs, above.graphs)
    and stage.limits == above.limits
    and stage.pair_count >= above.pair_count
    and stage.classes.extends(above.classes)
}

// Taking nodes out of play has lost no mapping, and none is larger than the ceiling.
spec fn is_trimmed_from(stage: Stage, before: Stage, ceiling: Int) -> Bool {
  every limit: Int {
    if ceiling <= limit or stage.is_within(limit) { before.is_within(limit) }
  }
}

spec fn is_path_to(path: [Choice], stage: Stage) -> Bool {
  decreases path.size

  last = path.last() else return true
  last.is_valid() and is_under(stage, last.stage) and is_path_to(path[..path.size - 1], last.stage)
}

// If the stage at the path's end is within the limit, so is all that each choice has tried.
spec fn is_covered_up_to(path: [Choice], stage: Stage, limit: Int) -> Bool {
  decreases path.size

  last = path.last()
    else return not stage.is_within(limit) or is_bound(stage.graphs, stage.limits, limit)
  (not stage.is_within(limit) or last.covers(limit))
    and is_covered_up_to(path[..path.size - 1], last.stage, limit)
}

spec fn ends_covered(path: [Choice], limit: Int) -> Bool {
  path.last() is some(last) and last.covers(limit)
}

// The choice belongs at the end of the path.
spec fn Walk.can_take(self, choice: Choice) -> Bool {
  choice.is_valid()
    and is_path_to(@path, choice.stage)
    and @here().is_valid()
    and is_under(@here(), choice.stage)
    and are_pinned(@known, @graphs)
}

spec fn is_covered_before(path: [Choice], choice: Choice, record: Int) -> Bool {
  every limit: Int {
    if limit >= record {
      choice.may_move_on(limit) and is_covered_up_to(path, choice.stage, limit)
    }
  }
}

// The stage at the path's end holds nothing larger than the record, and nor does what came before.
spec fn is_covered_through(path: [Choice], stage: Stage, record: Int) -> Bool {
  every limit: Int {
    if limit >= record {
      (stage.is_within(limit) or ends_covered(path, limit)) and is_covered_up_to(path, stage, limit)
    }
  }
}

proof fn a_path_leads_on(path: [Choice], stage: Stage, deeper: Stage) {
  require is_path_to(path, stage), is_under(deeper, stage)
  claim is_path_to(path, deeper)

  if path.last() is some(last) {
    extending_twice(last.stage.classes, stage.classes, deeper.classes)
  }
}

proof fn nothing_comes_before_the_root(root: Stage) {
  require root.pair_count == 0, root.quota == Quota { spare_pieces: root.limits.max_pieces }
  require every pair: Pair {
    root.classes.allow(pair) == is_of_one_kind(root.graphs, pair)
      and not root.classes.allow_next(pair)
  }

  claim every limit: Int {
    if root.is_within(limit) { is_bound(root.graphs, root.limits, limit) }
  }
}

proof fn the_first_open_choice_bounds_all(path: [Choice], stage: Stage, limit: Int) {
  require is_path_to(path, stage), is_covered_up_to(path, stage, limit)
  require if path.find_where(choice => choice.is_open()) is some(at) {
    path[at].bound <= limit
  } else {
    stage.is_within(limit)
  }

  decreases path.size
  claim is_bound(stage.graphs, stage.limits, limit)

  if path.last() is some(last) {
    above = path[..path.size - 1]
    if above.all(choice => not choice.is_open()) { a_choice_can_be_left(last, limit) }
    the_first_open_choice_bounds_all(above, last.stage, limit)
  }
}

proof fn nothing_here_is_larger(walk: Walk, record: Int) {
  spec here = walk.here()

  require record >= walk.record.size
  require here.is_dead_end() or walk.pairs.size + walk.classes.capacity <= record
  require walk.pairs.size <= record
    or walk.pairs.size < walk.quota.pairs_needed
    or any pair in walk.known {
      walk.classes.class_of[left].get(pair.left) is some(class) and walk.classes.live.has(class)
    }

  claim every limit: Int {
    if limit >= record { here.is_within(limit) }
  } by {
    if walk.pairs.size + walk.classes.capacity <= record {
      capacity_is_a_bound(here, limit)
    } else if here.is_dead_end() {
      live_classes_have_two_sides(walk.classes)
      prove every pairs: List<Pair> {
        if here.admits(pairs) { pairs.size <= limit }
      } by {
        a_dead_end_admits_just_its_pairs(here, pairs)
      }
    }
  }
}

proof fn going_up(path: [Choice], stage: Stage, record: Int) {
  require path.size > 0, is_path_to(path, stage), is_covered_through(path, stage, record)

  spec (above, last) = (path[..path.size - 1], path[path.size - 1])
  claim is_covered_before(above, last, record)
  claim if not last.is_open() or last.bound <= record {
    is_covered_through(above, last.stage, record)
  } by {
    prove every limit: Int {
      if limit >= record { last.stage.is_within(limit) }
    } by {
      a_choice_can_be_left(last, limit)
    }
  }
}
