// A pair is harmless if it rules out no other pair that could still be made. A mapping that lacks
// it would be larger with it, so the search needn't try leaving it out.

import ./classes { Classes }
import ./sides { Side, Sides, left, right }

// Whether a live class is just one pair, and a harmless one.
internal fn is_harmless(graphs: Sides, classes: Classes, class: Int) -> Bool {
  classes.all[class].sizes == [1, 1]
    and outlook(graphs[left], classes, left, class) is some(own)
    and outlook(graphs[right], classes, right, class) == own
}

// The class of each neighbor that the class's node has in play, with the label of its link. This is
// none if a neighbor isn't alone in its class, since a pair might then split that.
fn outlook(graph: Side, classes: Classes, side: Int, class: Int) -> List<(Int, Int)>? {
  var found = List<(Int, Int)>()
  for group in graph.by_link[classes.first_node(graph, side, class)] {
    for neighbor in graph.nodes_in(group) {
      its_class = classes.class_of[side][neighbor]
      if not classes.live.has(its_class) { continue }
      if classes.all[its_class].sizes[side] != 1 { return none }
      found.push((its_class, group.label))
    }
  }

  found.sort()
  found
}
