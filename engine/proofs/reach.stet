part of reach

// The nodes are in play but not next to a pair, and no other node in play is linked to one.
spec fn are_cut_off(nodes: [Int], graph: Side, classes: Classes, side: Int) -> Bool {
  opaque
  0 <= side < 2
    and (every node in nodes { is_distant(classes, side, node) })
    and every node, class in classes.class_of[side] {
      if classes.live.has(class) and not nodes.has(node) {
        every other in nodes { not is_linked(graph.nodes, node, other) }
      }
    }
}

spec fn is_distant(classes: Classes, side: Int, node: Int) -> Bool {
  0 <= side < 2
    and classes.class_of[side].get(node) is some(class)
    and classes.live.has(class)
    and class < classes.first_adjacent
}

spec fn are_distant(is_cut_off: [Bool], classes: Classes, side: Int) -> Bool {
  every node, is_marked in is_cut_off {
    if is_marked { is_distant(classes, side, node) }
  }
}

spec fn are_reached(is_cut_off: [Bool], nodes: [Int]) -> Bool {
  every node in nodes { is_cut_off.get(node) == false }
}

spec fn is_explored(graph: Side, is_cut_off: [Bool], node: Int) -> Bool {
  every other, is_marked in is_cut_off {
    if is_marked { not is_linked(graph.nodes, node, other) }
  }
}

spec fn loses_none(
  was_cut_off: [Bool],
  was_pending: [Int],
  is_cut_off: [Bool],
  pending: [Int],
) -> Bool {
  is_cut_off.size == was_cut_off.size
    and (every node in was_pending { pending.has(node) })
    and every node, was in was_cut_off {
      if was { is_cut_off[node] or pending.has(node) } else { not is_cut_off[node] }
    }
}

proof fn each_neighbor_has_a_group(graph: Side, node: Int) {
  require graph.is_valid(), 0 <= node < graph.by_link.size
  claim every other: Int {
    if is_linked(graph.nodes, node, other) {
      any group in graph.by_link[node] { nodes_of(graph.members, group).has(other) }
    }
  }
}

proof fn no_mapping_reaches_them(stage: Stage, side: Int, nodes: [Int], pairs: [Pair]) {
  require stage.is_valid(), stage.quota.spare_pieces == 0, stage.offers(pairs)
  require 0 <= side < 2, are_cut_off(nodes, stage.graphs[side], stage.classes, side)
  claim every pair in pairs { not nodes.has(node_of(pair, side)) }

  Stage { graphs, classes, .. } = stage
  unfold are_cut_off(nodes, graphs[side], classes, side)
  live_classes_have_two_sides(classes)

  prove every pair in pairs {
    if classes.have_made(pair) or classes.allow_next(pair) { not nodes.has(node_of(pair, side)) }
  }
}

spec fn only_lose(before: Classes, after: Classes, side: Int, nodes: [Int]) -> Bool {
  0 <= side < 2
    and after.first_adjacent == before.first_adjacent
    and after.class_of[1 - side] == before.class_of[1 - side]
    and every node: Int {
      nodes.has(node) or after.class_of[side].get(node) == before.class_of[side].get(node)
    }
}
