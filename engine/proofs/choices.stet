// Between them, a choice's branches admit a mapping as large as any that its stage does.

part of choices

pub spec fn Choice.is_valid(self) -> Bool {
  @stage.is_valid()
    and identical(@mark.classes, @stage.classes)
    and @pair_count == @stage.pair_count
    and @quota == @stage.quota
    and @stage.may_lead_to(@paired_quota)
    and @bound == @pair_count + @stage.classes.capacity
    and first_real_class <= @class < @stage.classes.all.size
    and (not @is_forced
      or @stage.classes.all[@class].is_pinned
      or can_always_be_added(@stage, @class))
    and @stage.classes.class_of[left].get(@node) == @class
    and if @branch is :paired(partner) { @partner_at(partner.position) == partner } else { true }
}

pub spec fn Choice.is_new(self) -> Bool { @branch is :not_started }

pub spec fn Choice.starts_from(self, graphs: Sides, classes: Classes) -> Bool {
  identical(graphs, @stage.graphs)
    and classes.extends(@stage.classes)
    and classes.class_of == @stage.classes.class_of
}

pub spec fn Choice.stage_after(self, classes: Classes, made: Pair?) -> Stage {
  Stage {
    ..@stage,
    classes,
    pair_count: @stage.pair_count + Int(made is not none),
    quota: @branch_quota(),
  }
}

// No mapping is larger than the limit under any branch so far, including the current one.
pub spec fn Choice.covers(self, limit: Int) -> Bool {
  opaque
  match @branch {
    :not_started => false
    :paired(partner) => @covers_earlier_branches(limit) and @rules_out(partner, limit)
    :left_out => @stage.is_within(limit)
  }
}

pub spec fn Choice.may_move_on(self, limit: Int) -> Bool { @is_new() or @covers(limit) }

pub spec fn Choice.covers_earlier_branches(self, limit: Int) -> Bool {
  opaque
  every position in 0..@members().size {
    if @partner_at(position) is some(partner) and partner.is_before(@branch) {
      @rules_out(partner, limit)
    }
  }
}

spec fn Choice.rules_out(self, partner: Partner, limit: Int) -> Bool {
  @stage.is_within_given(Pair { left: @node, right: partner.node }, limit)
}

spec fn Partner.is_before(self, branch: Branch) -> Bool {
  match branch {
    :not_started => false
    :paired(other) =>
      @likeness > other.likeness or (@likeness == other.likeness and @position < other.position)
    :left_out => true
  }
}

spec fn Choice.members(self) -> [Int] { right_group(@stage, @class) }

spec fn Choice.partner_at(self, position: Int) -> Partner? {
  partner_in(@stage, @class, @node, position)
}

spec fn right_group(stage: Stage, class: Int) -> [Int] {
  found = stage.classes.all.get(class) else return []
  nodes_of(stage.graphs[right].members, found.groups[right])
}

spec fn partner_in(stage: Stage, class: Int, chosen: Int, position: Int) -> Partner? {
  opaque

  claim if result is some(partner) {
    partner.position == position and partner.likeness <= max_likeness
  }

  node = try right_group(stage, class).get(position)
  if stage.classes.class_of[right].get(node) != class { return none }
  wanted = try stage.graphs[left].surroundings.get(chosen)
  around = try stage.graphs[right].surroundings.get(node)
  Partner {
    node,
    likeness: likeness(wanted, around),
    position,
    family: try stage.graphs[right].family.get(node),
  }
}

// Of the partners at `start..end`, none that's still to be tried comes before this branch.
spec fn Choice.is_first_untried(self, next: Branch, start: Int, end: Int) -> Bool {
  (if next is :paired(partner) {
    @partner_at(partner.position) == partner
  } else {
    next is :left_out
  })
    and every position in start..end {
      if @partner_at(position) is some(partner) and partner.is_before(next) {
        @branch is :paired(tried)
          and (partner.family == tried.family
            or partner.position == tried.position
            or partner.is_before(@branch))
      }
    }
}

proof fn only_twins_are_skipped(before: Choice, after: Choice) {
  require before.is_valid(), before.is_first_untried(after.branch, 0, before.members().size)
  require identical(after.stage, before.stage),
    after.node == before.node,
    after.class == before.class
  claim every limit: Int {
    if before.may_move_on(limit) { after.covers_earlier_branches(limit) }
  } by {
    prove every position in 0..before.members().size {
      if before.partner_at(position) is some(partner) and partner.is_before(after.branch) {
        before.rules_out(partner, limit)
      }
    } by {
      if before.partner_at(position) is some(twin)
          and before.branch is :paired(tried)
          and twin.family == tried.family {
        a_twin_is_ruled_out(before, tried, twin, limit)
      }
    }
  }
}

proof fn a_twin_is_ruled_out(choice: Choice, tried: Partner, twin: Partner, limit: Int) {
  require choice.is_valid(), choice.rules_out(tried, limit), twin.family == tried.family
  require choice.partner_at(tried.position) == tried, choice.partner_at(twin.position) == twin
  claim choice.rules_out(twin, limit)

  twins_of_one_node_are_twins(choice.stage.graphs[right].nodes, twin.node, tried.node, tried.family)
  a_partners_twin_does_no_better(
    choice.stage,
    Pair { left: choice.node, right: tried.node },
    twin.node,
    limit,
  )
}

proof fn a_pair_covers_its_branch(choice: Choice, before: Classes, after: Classes, pair: Pair) {
  require choice.is_valid(), choice.starts_from(choice.stage.graphs, before)
  require choice.branch is :paired(partner)
    and pair.left == choice.node
    and pair.right == partner.node
  require after.follow_from(before, choice.stage.graphs, pair)
  claim every limit: Int {
    if choice.covers_earlier_branches(limit) and choice.stage_after(after, pair).is_within(limit) {
      choice.covers(limit)
    }
  } by {
    pairing_loses_nothing(choice.stage, after, choice.paired_quota, pair, limit)
  }
}

proof fn leaving_out_covers_the_rest(choice: Choice, after: Classes) {
  require choice.is_valid(),
    choice.branch is :left_out,
    choice.stage.only_loses_twins(after, choice.node)
  claim every limit: Int {
    if choice.covers_earlier_branches(limit) and choice.stage_after(after, none).is_within(limit) {
      choice.covers(limit)
    }
  } by {
    prove every pair: Pair {
      if pair.left == choice.node and choice.stage.classes.allow(pair) {
        choice.stage.is_within_given(pair, limit)
      }
    } by {
      if choice.members().find(pair.right) is some(position) {
        prove choice.partner_at(position)?.node == pair.right
      }
    }

    leaving_out_loses_nothing(choice.stage, after, choice.node, limit)
  }
}

// The search leaves a choice once it has no other branch, or its bound is too low.
pub proof fn a_choice_can_be_left(choice: Choice, limit: Int) {
  require choice.is_valid(),
    choice.bound <= limit or (choice.covers(limit) and not choice.is_open())
  claim choice.stage.is_within(limit)

  if choice.bound <= limit {
    capacity_is_a_bound(choice.stage, limit)
  } else if choice.branch is :paired(partner) {
    pair = Pair { left: choice.node, right: partner.node }
    if choice.stage.classes.all[choice.class].is_pinned {
      a_pin_has_one_partner(choice.stage, pair, limit)
    } else {
      a_harmless_pair_loses_nothing(choice.stage, pair, limit)
    }
  }
}
