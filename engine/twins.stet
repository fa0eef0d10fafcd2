// Two nodes are twins if swapping them leaves their graph as it was, like the hydrogens of one
// carbon, or the members of a clique. What the search learns about one holds for the other.

import ./links { Link }
import ./numbering { Node }

// Returns the family of each node, which is the first of itself and its twins.
pub fn families(nodes: [Node]) -> List<Int> {
  var found = List<Int>(), firsts = Map<Node, Int>()
  for at, node in nodes {
    neighbor = node.links.first_where(link => link.to < at and are_linked_twins(nodes, at, link.to))

    // Twins that aren't linked to each other have the very same links.
    found.push(if neighbor is some(link) { link.to } else { firsts.get_or_insert(node, at) })
  }

  found
}

fn are_linked_twins(nodes: [Node], a: Int, b: Int) -> Bool {
  nodes[a].kind == nodes[b].kind
    and nodes[a].links.size == nodes[b].links.size
    and nodes[a].links.all(
      link => has_link(nodes[b], if link.to == b { Link { ..link, to: a } } else { link })
    )
}

fn has_link(node: Node, wanted: Link) -> Bool {
  node.links.get(node.links.partition_point(link => link.to < wanted.to)) == wanted
}
