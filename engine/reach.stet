// A piece can only grow through nodes that are still in play. Once one is gone, what lies behind it
// is an island, which only a new piece can use. So the limits may put it out of reach.

part proofs/reach

import ../rules/limits { Limits }
import ../rules/mappings { Pair }
import ./candidates { have_node, node_of, repeat_no_node }
import ./classes {
  Classes, a_class_holds_no_more, extending_twice, live_classes_have_two_sides,
  no_more_pairs_than_capacity,
}
import ./colorings { each_color_counts, used }
import ./islands { Islands, mainland }
import ./numbering { is_linked }
import ./quotas { Quota }
import ./sides { Sides, left }
import ./stages { Stage, a_mapping_has_few_large_colors, other_nodes_can_go }

// Takes the unreachable nodes of one side out of play. Returns the most pairs that could still be
// made, or none if the known pairs can't all be reached, so that no mapping is left.
internal fn remove_unreachable(
  graphs: Sides,
  limits: Limits,
  edit classes: Classes,
  quota: Quota,
  side: Int,
  stage: ProofOnly<Stage>,
) -> Int? {
  proved require identical(stage, Stage { ..stage, graphs, limits, classes, quota })
  proved require stage.is_valid() and 0 <= side < 2
  claim classes.fit(graphs) and classes.extends(old classes)
  claim every pairs: List<Pair> {
    if stage.admits(pairs) {
      result is some(most)
        and pairs.size <= stage.pair_count + most
        and Stage { ..stage, classes }.admits(pairs)
    }
  }

  islands = Islands(graphs[side], classes, side, as_one: quota.spare_pieces == 0)
  var pinned_islands = Set<Int>(), is_stranded = false
  for node, island in islands.island_of {
    invariant classes.fit(graphs)
      and classes.extends(old classes)
      and only_lose_unusable(stage, classes, side, islands)
    invariant every pinned in pinned_islands.keys() { has_a_pin(stage, side, islands, pinned) }
    invariant if is_stranded { are_too_much(stage, islands, pinned_islands.keys()) }

    if island <= mainland { continue }
    is_reachable = quota.spare_pieces > 0 and islands.sizes[island] >= limits.min_piece_size
    if graphs[side].is_pinned[node] {
      pinned_islands.add(island)
      if not is_reachable or pinned_islands.size > quota.spare_pieces { is_stranded = true }
    } else if not is_reachable {
      spec earlier = classes
      classes.remove(side, node)
      proof extending_twice(old classes, earlier, classes)
    }
  }

  prove every pairs: List<Pair> {
    if stage.admits(pairs) { not is_stranded and Stage { ..stage, classes }.admits(pairs) }
  } by {
    only_usable_islands_are_reached(stage, side, islands, pairs)
    every_pin_is_reached(stage, side, islands, pairs, pinned_islands.keys())
    other_nodes_can_go(stage, classes, pairs)
  }

  if is_stranded { return none }

  // This adds up the mainland and the largest islands, with one for each spare piece.
  cutoff = cutoff_for(quota.spare_pieces, islands.sizes[1..])
  proof any_cutoff_gives_a_bound(stage, side, islands, cutoff)
  islands.sizes[mainland]
    + quota.spare_pieces * cutoff
    + islands.sizes[1..].sum(size => max(size - cutoff, 0))
}

// The size of the largest island that there's no piece for, if they're given out by size.
fn cutoff_for(pieces: Int, sizes: [Int]) -> Size {
  if pieces >= sizes.size { 0 } else { sizes.sorted()[sizes.size - 1 - pieces] }
}
