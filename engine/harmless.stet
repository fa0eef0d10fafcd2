// A pair is harmless if it rules out no other pair that could still be made. A mapping that lacks
// it would be larger with it, so the search needn't try leaving it out.

part proofs/harmless

import ../rules/mappings { Pair }
import ./candidates { have_all_pins, is_candidate, repeat_no_node }
import ./classes { Classes, a_lone_node_has_no_classmates, goes_with, is_next_to, is_of_one_kind }
import ./colorings { Coloring, keep_limits, no_more_colors_than_pairs, used }
import ./links { label_to }
import ./numbering { a_neighbor_has_a_link_back, have_equal_numbers }
import ./sides { Side, Sides, are_valid, each_neighbor_has_a_group, left, nodes_of, right }
import ./stages { Stage }

// Whether a live class is just one pair, and a harmless one.
internal fn is_harmless(graphs: Sides, classes: Classes, class: Int) -> Bool {
  proved require are_valid(graphs) and classes.fit(graphs)
  claim if result { has_only_harmless_pairs(graphs, classes, class) }

  if classes.all[class].sizes != [1, 1] { return false }
  node = classes.first_node(graphs[left], left, class)
  own = outlook(graphs[left], classes, left, node) else return false
  partner = classes.first_node(graphs[right], right, class)
  if outlook(graphs[right], classes, right, partner) != own { return false }

  proof equal_outlooks_are_harmless(graphs, classes, class, Pair(node, partner), own)
  true
}

// The class of each neighbor that a node has in play, with the label of its link. This is none if a
// neighbor isn't alone in its class, since a pair might then split that.
fn outlook(graph: Side, classes: Classes, side: Int, node: Int) -> List<(Int, Int)>? {
  proved require graph.is_valid() and classes.is_counted() and 0 <= side < 2
  claim if result is some(found) { is_outlook(found, graph, classes, side, node) }

  var found = List<(Int, Int)>()
  for at, group in graph.by_link[node] {
    invariant has_only_neighbors(found, graph, classes, side, node)
    invariant every done in graph.by_link[node][..at] {
      has_each(found, classes, side, nodes_of(graph.members, done), done.label)
    }

    neighbors = graph.nodes_in(group)
    prove every neighbor in neighbors { label_to(graph.nodes[node].links, neighbor) == group.label }
    for neighbor in neighbors {
      class = classes.class_of[side][neighbor]
      if not classes.live.has(class) { continue }
      if classes.all[class].sizes[side] != 1 { return none }
      proof a_lone_node_has_no_classmates(classes, side, neighbor)
      found.push((class, group.label))
    }
  }

  proof each_neighbor_has_a_group(graph, node)
  prove is_outlook(found, graph, classes, side, node)
  found.sort()
  found
}
