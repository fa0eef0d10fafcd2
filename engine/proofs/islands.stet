// No link leads from a node in play to a later island, and the sizes are exact.

part of islands

pub spec fn Islands.fit(self, graph: Side, classes: Classes, side: Int) -> Bool {
  0 <= side < 2
    and @sizes.size >= 1
    and @island_of.size == classes.class_of[side].size
    and (every island, size in @sizes { size == @island_of.count_of(island) })
    and (every node, class in classes.class_of[side] {
      @island_of[node] < @sizes.size
        and (@island_of[node] >= mainland) == classes.live.has(class)
        and (@island_of[node] <= mainland or class < classes.first_adjacent)
    })
    and every node, own in @island_of {
      every other, island in @island_of {
        if own >= mainland and is_linked(graph.nodes, node, other) { island <= own }
      }
    }
}

spec fn is_placed(classes: Classes, class: Int, island: Int, count: Int) -> Bool {
  (out_of_play <= island < count or island == not_reached)
    and (island >= mainland) == classes.live.has(class)
    and (island <= mainland or class < classes.first_adjacent)
}

spec fn are_reached(island_of: [Int], nodes: [Int], island: Int) -> Bool {
  every node in nodes { island_of.get(node) is some(own) and own <= island }
}

spec fn leads_no_higher(graph: Side, island_of: [Int], node: Int, limit: Int) -> Bool {
  every other, island in island_of {
    if is_linked(graph.nodes, node, other) { island <= limit }
  }
}

spec fn are_explored(graph: Side, island_of: [Int], pending: [Int]) -> Bool {
  every node, island in island_of {
    island < mainland or pending.has(node) or leads_no_higher(graph, island_of, node, island)
  }
}

spec fn has_spread(before: [Int], after: [Int], island: Int) -> Bool {
  after.size == before.size and every node, was in before {
    after[node] == was or (was > island and after[node] == island)
  }
}

spec fn loses_none(
  before: [Int],
  was_pending: [Int],
  after: [Int],
  pending: [Int],
  island: Int,
) -> Bool {
  has_spread(before, after, island)
    and (every node in was_pending { pending.has(node) })
    and (every node in pending { was_pending.has(node) or after.get(node) == island })
    and every node, was in before { after[node] == was or pending.has(node) }
}
