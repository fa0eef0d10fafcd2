// One level of the search's tree, which decides one left node. It has a branch for each right node
// in its class, and a last branch that leaves it out. A known or harmless pair is forced, and has
// only one branch.

part proofs/choices

import ../rules/limits { Limits, no_limits }
import ../rules/mappings { Pair }
import ./classes { Classes, Mark, extending_twice, first_real_class }
import ./harmless { a_harmless_pair_loses_nothing, can_always_be_added, is_harmless }
import ./quotas { Quota }
import ./sides { Sides, left, nodes_of, right }
import ./stages {
  Stage, a_partners_twin_does_no_better, a_pin_has_one_partner, capacity_is_a_bound,
  leaving_out_loses_nothing, pairing_loses_nothing,
}
import ./surroundings { likeness, max_likeness }
import ./twins { twins_of_one_node_are_twins }

pub type Choice {
  node: Int,
  class: Int,
  is_forced: Bool,
  // How things stood before any branch was taken.
  pub readonly mark: Mark,
  pub readonly pair_count: Size,
  quota: Quota,
  pub readonly stage: ProofOnly<Stage>,
  // The quota under any branch that makes a pair.
  paired_quota: Quota,
  // No mapping under this choice is larger.
  pub readonly bound: Int,
  branch: Branch = :not_started,
  pub readonly branches_taken: Int = 0,
}

type Branch = not_started | paired(Partner) | left_out

// Partners are tried from the most alike to the least, and otherwise by position in their group.
data Partner { node: Int, likeness: Int, position: Int, family: Int }

// Chooses the first left node of a live class.
internal fn Choice.new(
  graphs: Sides,
  limits: Limits,
  classes: Classes,
  class: Int,
  pair_count: Size,
  quota: Quota,
  stage: ProofOnly<Stage>,
) -> Choice {
  proved require identical(stage, Stage { graphs, limits, classes, pair_count, quota })
  proved require stage.is_valid() and classes.live.has(class)
  proved require limits == no_limits or class >= classes.first_adjacent or stage.is_between_pieces()
  claim result.is_valid() and result.is_new() and identical(result.stage, stage)

  starts_a_piece = limits != no_limits and class < classes.first_adjacent
  breaks_no_limit = class >= classes.first_adjacent or quota.is_endless(limits)
  Choice {
    node: classes.first_node(graphs[left], left, class),
    class,
    is_forced: classes.all[class].is_pinned
      or (breaks_no_limit and is_harmless(graphs, classes, class)),
    mark: classes.mark(),
    pair_count,
    quota,
    stage,
    paired_quota: if starts_a_piece {
      quota.after_starting_a_piece(limits, pair_count)
    } else {
      quota
    },
    bound: pair_count + classes.capacity,
  }
}

// Whether it has another branch.
pub fn Choice.is_open(self) -> Bool { not @is_forced and @branch is not :left_out }

pub fn Choice.branch_quota(self) -> Quota {
  if @branch is :paired(_) { @paired_quota } else { @quota }
}

// Sets the classes up for the next branch, and returns the pair that it makes, if any.
internal fn Choice.take_next_branch(edit self, graphs: Sides, edit classes: Classes) -> Pair? {
  proved require @is_valid() and identical(graphs, @stage.graphs)
  proved require classes.fit(graphs) and classes.extends(@stage.classes)
  claim @is_valid() and identical(@stage, old @stage)
  claim classes.fit(graphs) and classes.extends(@stage.classes)
  claim every limit: Int {
    if (old self).may_move_on(limit) and @stage_after(classes, result).is_within(limit) {
      @covers(limit)
    }
  }

  classes.undo(@mark)
  @advance(graphs, classes)
  spec restored = classes
  if @branch is :paired(partner) {
    pair = Pair(@node, partner.node)
    classes.pair(graphs, pair)
    proof extending_twice(@stage.classes, restored, classes)
    proof a_pair_covers_its_branch(self, restored, classes, pair)
    return pair
  }

  @leave_out(graphs, edit classes)
  proof leaving_out_covers_the_rest(self, classes)
  none
}

internal fn Choice.advance(edit self, graphs: Sides, classes: Classes) {
  proved require @is_valid() and @starts_from(graphs, classes)
  claim @is_valid() and identical(@stage, old @stage) and not @is_new()
  claim every limit: Int {
    if (old self).may_move_on(limit) { @covers_earlier_branches(limit) }
  }

  @branch = @next_branch(graphs, classes)
  @branches_taken += 1
  proof only_twins_are_skipped(old self, self)
}

fn Choice.next_branch(self, graphs: Sides, classes: Classes) -> Branch {
  proved require @is_valid() and @starts_from(graphs, classes)
  claim @is_first_untried(result, 0, @members().size)

  // Looking through the whole of a large class for each branch would be quadratic.
  if @branch is :paired(tried)
      and @next_branch_from(tried.position + 1, graphs, classes) is :paired(next)
      and next.likeness == tried.likeness {
    return :paired(next)
  }

  @next_branch_from(0, graphs, classes)
}

fn Choice.next_branch_from(self, start: Int, graphs: Sides, classes: Classes) -> Branch {
  proved require @is_valid() and @starts_from(graphs, classes)
  claim @is_first_untried(result, start, @members().size)

  graph = graphs[right]
  wanted = graphs[left].surroundings[@node]
  tried: Partner? = if @branch is :paired(partner) { partner } else { none }

  // No partner that has yet to be tried is more alike than this.
  top_likeness = tried?.likeness else max_likeness

  var next = Branch.left_out
  members = graph.nodes_in(classes.all[@class].groups[right])
  prove members == @members()
  for position in start..members.size {
    invariant @is_first_untried(next, start, position)
    invariant if next is :paired(rival) {
      rival.position < position and rival.likeness < top_likeness
    }

    node = members[position]
    if classes.class_of[right][node] != @class { continue }
    partner = Partner {
      node,
      likeness: likeness(wanted, graph.surroundings[node]),
      position,
      family: graph.family[node],
    }

    prove @partner_at(position) == partner
    if tried is some(last) and not partner.follows(last) { continue }
    if partner.likeness == top_likeness { return :paired(partner) }
    if next is :paired(rival) and rival.likeness >= partner.likeness { continue }
    next = :paired(partner)
  }

  next
}

// The twins of a partner that has been tried would do no better, so they're skipped.
fn Partner.follows(self, tried: Partner) -> Bool {
  @family != tried.family and (-@likeness, @position) > (-tried.likeness, tried.position)
}

// The node's twins go too. Any mapping that has one of them in its place is as good as one that has
// been tried.
fn Choice.leave_out(self, graphs: Sides, edit classes: Classes) {
  proved require @is_valid() and @starts_from(graphs, classes) and classes.fit(graphs)
  claim classes.fit(graphs)
    and classes.extends(old classes)
    and @stage.only_loses_twins(classes, @node)

  graph = graphs[left]
  for node in graph.nodes_in(classes.all[@class].groups[left]) {
    if classes.class_of[left][node] != @class { continue }

    // The node is the first of its class, and its twins come next.
    if graph.family[node] != graph.family[@node] { return }
    proof twins_of_one_node_are_twins(graph.nodes, node, @node, graph.family[node])
    spec earlier = classes
    classes.remove(left, node)
    proof extending_twice(old classes, earlier, classes)
  }
}
