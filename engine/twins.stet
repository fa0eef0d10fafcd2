// Two nodes are twins if swapping them leaves their graph as it was, like the hydrogens of one
// carbon, or the members of a clique. What the search learns about one holds for the other.

import splitmix { mix }
import ./links { Link, label_to }
import ./numbering { Node, is_well_formed }

// A node counts as its own twin.
pub spec fn are_twins(nodes: [Node], a: Int, b: Int) -> Bool {
  opaque
  0 <= a < nodes.size
    and 0 <= b < nodes.size
    and nodes[a].kind == nodes[b].kind
    and label_to(nodes[a].links, b) == label_to(nodes[b].links, a)
    and every c: Int {
      c == a or c == b or label_to(nodes[a].links, c) == label_to(nodes[b].links, c)
    }
}

// Returns the family of each node, which is the first of itself and its twins.
internal fn families(nodes: [Node]) -> List<Int> {
  proved require is_well_formed(nodes)
  claim result.size == nodes.size and every at, first in result { are_twins(nodes, at, first) }

  sums = nodes.map(sum_of_links)
  var found = List<Int>(), firsts = Map<Node, Int>()
  for at, node in nodes {
    invariant found.size == at and every i, first in found { are_twins(nodes, i, first) }
    invariant every seen, first in firsts { nodes.get(first) == seen }

    // Twins that aren't linked to each other have the very same links.
    first = linked_twin(nodes, sums, at) else firsts.get_or_insert(node, at)
    found.push(first)
  }

  found
}

// The first of a node's earlier twins that it's linked to.
fn linked_twin(nodes: [Node], sums: [u64], at: Int) -> Int? {
  proved require is_well_formed(nodes)
  claim if result is some(twin) { are_twins(nodes, at, twin) }

  for link in nodes[at].links {
    // Comparing a node's links with those of every neighbor would be cubic in a dense graph.
    twins_sum = sums[at] -% hashed(link) +% hashed(Link { ..link, to: at })
    if link.to < at and sums[link.to] == twins_sum and are_linked_twins(nodes, at, link.to) {
      return link.to
    }
  }

  none
}

fn sum_of_links(node: Node) -> u64 {
  var sum: u64 = 0
  for link in node.links { sum = sum +% hashed(link) }
  sum
}

fn hashed(link: Link) -> u64 { mix(mix(u64(link.to) + 1) +% u64(link.label)) }

fn are_linked_twins(nodes: [Node], a: Int, b: Int) -> Bool {
  proved require is_well_formed(nodes)
  claim if result { are_twins(nodes, a, b) }

  if nodes[a].kind != nodes[b].kind or nodes[a].links.size != nodes[b].links.size { return false }
  for link in nodes[a].links {
    if not has_link(nodes[b], mirrored(link, a, b)) { return false }
  }

  proof mirrored_nodes_are_twins(nodes, a, b)
  true
}

// What a link of `a` would be for its twin `b`.
fn mirrored(link: Link, a: Int, b: Int) -> Link {
  if link.to == b { Link { ..link, to: a } } else { link }
}

fn has_link(node: Node, wanted: Link) -> Bool {
  claim if result { node.links.has(wanted) }

  node.links.get(node.links.partition_point(link => link.to < wanted.to)) == wanted
}

proof fn mirrored_nodes_are_twins(nodes: [Node], a: Size, b: Size) {
  require is_well_formed(nodes), 0 <= a < nodes.size, 0 <= b < nodes.size
  require nodes[a].kind == nodes[b].kind, nodes[a].links.size == nodes[b].links.size
  require every link in nodes[a].links { nodes[b].links.has(mirrored(link, a, b)) }
  claim are_twins(nodes, a, b)

  (own, other) = (nodes[a].links, nodes[b].links)

  // As they have equally many links, `b` has no others.
  pigeonhole(own, link => mirrored(link, a, b), other)
}

pub proof fn twins_of_one_node_are_twins(nodes: [Node], a: Int, b: Int, first: Int) {
  require is_well_formed(nodes), are_twins(nodes, a, first), are_twins(nodes, b, first)
  claim are_twins(nodes, a, b)
}

pub spec fn swapped(node: Int, a: Int, b: Int) -> Int {
  if node == a { b } else if node == b { a } else { node }
}

pub proof fn swapping_twins_changes_nothing(nodes: [Node], a: Int, b: Int, x: Int, y: Int) {
  require is_well_formed(nodes), are_twins(nodes, a, b), 0 <= x < nodes.size, 0 <= y < nodes.size
  claim nodes.get(swapped(x, a, b)) is some(node)
    and node.kind == nodes[x].kind
    and label_to(node.links, swapped(y, a, b)) == label_to(nodes[x].links, y)
  claim if nodes[x].is_pinned { swapped(x, a, b) == x }
}
