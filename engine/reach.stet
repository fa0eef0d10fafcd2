// A connected mapping can only grow through nodes that are still in play. Once one is gone, all
// that lies behind it is out of reach, and shouldn't count toward the bound.

import ./classes { Classes }
import ./sides { Side }

// Returns the nodes of one side that are in play, but that no path of such nodes joins to a pair.
pub fn unreachable(graph: Side, classes: Classes, side: Int) -> List<Int> {
  // This is the usual case in a dense graph.
  if classes.live.iter().all(class => class >= classes.first_adjacent) { return [] }

  var is_cut_off = List.filled(graph.node_count, false), pending = List<Int>()
  for node, class in classes.class_of[side] {
    if not classes.live.has(class) { continue }
    if class >= classes.first_adjacent { pending.push(node) } else { is_cut_off[node] = true }
  }

  while pending.pop() is some(node) {
    for group in graph.by_link[node] {
      for next in graph.nodes_in(group) {
        if replace(edit is_cut_off[next], false) { pending.push(next) }
      }
    }
  }

  var found = List<Int>()
  for node in 0..graph.node_count {
    if is_cut_off[node] { found.push(node) }
  }

  found
}
