// A piece can only grow through nodes that are still in play. Once one is gone, what lies behind it
// is an island, which only a new piece can use. So the limits may put it out of reach.

import ../rules/limits { Limits }
import ../rules/mappings { Pair }
import ./classes { Classes, extending_twice }
import ./islands { Islands, mainland }
import ./quotas { Quota }
import ./sides { Side, Sides }
import ./stages { Stage }

// Takes the unreachable nodes of one side out of play. Returns the most pairs that could still be
// made, or none if the known pairs can't all be reached, so that no mapping is left.
internal fn remove_unreachable(
  graphs: Sides,
  limits: Limits,
  edit classes: Classes,
  quota: Quota,
  side: Int,
  stage: ProofOnly<Stage>,
) -> Int? {
  proved require identical(stage, Stage { ..stage, graphs, limits, classes, quota })
  proved require stage.is_valid() and 0 <= side < 2
  claim classes.fit(graphs) and classes.extends(old classes)
  claim every pairs: List<Pair> {
    if stage.offers(pairs) {
      result is some(most)
        and pairs.size <= stage.pair_count + most
        and Stage { ..stage, classes }.offers(pairs)
    }
  }

  // This is the usual case in a dense graph.
  if classes.live.iter().all(class => class >= classes.first_adjacent) { return classes.capacity }

  islands = Islands(graphs[side], classes, side)
  var pinned_islands = Set<Int>(), is_stranded = false
  for node, island in islands.island_of {
    if island <= mainland { continue }
    is_reachable = quota.spare_pieces > 0 and islands.sizes[island] >= limits.min_piece_size
    if graphs[side].is_pinned[node] {
      pinned_islands.add(island)
      if not is_reachable or pinned_islands.size > quota.spare_pieces { is_stranded = true }
    } else if not is_reachable {
      spec earlier = classes
      classes.remove(side, node)
      proof extending_twice(old classes, earlier, classes)
    }
  }

  if is_stranded { return none }
  islands.sizes[mainland] + room_for(quota.spare_pieces, islands.sizes[1..])
}

// The total size of the largest islands, with one for each piece. It's added up from a cutoff,
// since that gives a bound whatever the cutoff is.
fn room_for(pieces: Int, sizes: [Int]) -> Int {
  if pieces == 0 { return 0 }
  cutoff = if pieces < sizes.size { sizes.sorted()[sizes.size - pieces] } else { 0 }
  pieces * cutoff + sizes.sum(size => max(size - cutoff, 0))
}
