// A mapping's last piece can only grow through nodes that are still in play. Once one is gone, all
// that lies behind it is out of reach, and shouldn't count toward the bound.

part proofs/reach

import ../rules/mappings { Pair }
import ./candidates { have_node, node_of }
import ./classes { Classes, extending_twice, live_classes_have_two_sides }
import ./numbering { is_linked }
import ./sides { Side, Sides, left, nodes_of, right }
import ./stages { Stage, other_nodes_can_go }

// Takes the unreachable nodes of one side out of play. Returns true if one is in a known pair, so
// that no mapping is left.
internal fn remove_unreachable(
  graphs: Sides,
  edit classes: Classes,
  side: Int,
  stage: ProofOnly<Stage>,
) -> Bool {
  proved require identical(stage.graphs, graphs) and identical(stage.classes, classes)
  proved require stage.is_valid() and stage.quota.spare_pieces == 0 and 0 <= side < 2
  claim classes.fit(graphs) and classes.extends(old classes)
  claim every pairs: List<Pair> {
    if stage.offers(pairs) { not result and Stage { ..stage, classes }.offers(pairs) }
  }

  nodes = unreachable(graphs[side], classes, side)
  var is_stranded = false
  for node in nodes {
    invariant classes.fit(graphs)
      and classes.extends(old classes)
      and only_lose(old classes, classes, side, nodes)
    invariant if is_stranded {
      any pin in nodes { graphs[side].is_pinned.get(pin) == true }
    }

    if graphs[side].is_pinned[node] {
      is_stranded = true
    } else {
      spec earlier = classes
      classes.remove(side, node)
      proof extending_twice(old classes, earlier, classes)
    }
  }

  prove every pairs: List<Pair> {
    if stage.offers(pairs) { not is_stranded and Stage { ..stage, classes }.offers(pairs) }
  } by {
    no_mapping_reaches_them(stage, side, nodes, pairs)
    other_nodes_can_go(stage, classes, pairs)
    prove every pin in nodes {
      if graphs[side].is_pinned.get(pin) == true { have_node(pairs, side, pin) }
    }
  }

  is_stranded
}

// Returns the nodes of one side that are in play, but that no path of such nodes joins to a pair.
fn unreachable(graph: Side, classes: Classes, side: Int) -> List<Int> {
  proved require graph.is_valid()
    and 0 <= side < 2
    and classes.class_of[side].size == graph.node_count
  claim are_cut_off(result, graph, classes, side)

  // This is the usual case in a dense graph.
  if classes.live.iter().all(class => class >= classes.first_adjacent) { return [] }

  var is_cut_off = List.filled(graph.node_count, false), pending = List<Int>()
  for node, class in classes.class_of[side] {
    invariant every seen in 0..node {
      if classes.live.has(classes.class_of[side][seen]) { is_cut_off[seen] or pending.has(seen) }
    }

    if not classes.live.has(class) { continue }
    if class >= classes.first_adjacent { pending.push(node) } else { is_cut_off[node] = true }
  }

  while pending.pop() is some(node) {
    invariant is_cut_off.size == graph.node_count and are_distant(is_cut_off, classes, side)
    invariant every seen, class in classes.class_of[side] {
      if classes.live.has(class) {
        is_cut_off[seen] or pending.has(seen) or is_explored(graph, is_cut_off, seen)
      }
    }

    explore(graph, node, edit is_cut_off, edit pending)
  }

  var found = List<Int>()
  for node in 0..graph.node_count {
    invariant every other: Int {
      found.has(other) == (0 <= other < node and is_cut_off[other])
    }

    if is_cut_off[node] { found.push(node) }
  }

  found
}

// Moves a node's neighbors from those that are cut off to those that are pending.
fn explore(graph: Side, node: Int, edit is_cut_off: List<Bool>, edit pending: List<Int>) {
  proved require graph.is_valid()
  claim is_explored(graph, is_cut_off, node)
    and loses_none(old is_cut_off, old pending, is_cut_off, pending)

  for at, group in graph.by_link[node] {
    neighbors = graph.nodes_in(group)
    for i, next in neighbors {
      invariant loses_none(old is_cut_off, old pending, is_cut_off, pending)
      invariant every done in graph.by_link[node][..at] {
        are_reached(is_cut_off, nodes_of(graph.members, done))
      }

      invariant are_reached(is_cut_off, neighbors[..i])

      if replace(edit is_cut_off[next], false) { pending.push(next) }
    }
  }

  proof each_neighbor_has_a_group(graph, node)
}
