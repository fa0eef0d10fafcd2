// Replaces the user's keys by numbers, which are equal exactly when what they stand for is alike,
// whichever graph it's in.

import ../rules/graphs { Edge, Graph }
import ../rules/mappings { Pair }
import ./links { Link, Links, link_up }
import ./numbers { Numbers }

// Only nodes of one kind can be partners. There's a link to each neighbor, in order of their
// positions.
pub data Node { kind: Int, is_pinned: Bool, links: List<Link> }

// A node of a known pair is a pin, which is named by that pair's position. So a pin's kind is
// shared only by its partner, and nodes of one kind can't conflict with any known pair.
data Kind { key: Int, loops: Int?, pin: Int?, links_to_pins: List<(Int, Int)> }

pub fn number<N: Key + Copy + Owned, E: Key + Copy + Owned>(
  left: Graph<N, E>,
  right: Graph<N, E>,
  known: [Pair] = [],
) -> [List<Node>; 2] {
  (left_keys, right_keys) = numbered_keys(left.nodes, right.nodes)
  (left_links, right_links) = numbered_links(left, right)
  left_pins = positions(known.map(pair => pair.left))
  right_pins = positions(known.map(pair => pair.right))

  var kinds = Numbers<Kind>()
  left_nodes = nodes_of(edit kinds, left_keys, left_links, left_pins)
  right_nodes = nodes_of(edit kinds, right_keys, right_links, right_pins)
  [left_nodes, right_nodes]
}

fn numbered_keys<T: Key + Copy + Owned>(left: [T], right: [T]) -> (List<Int>, List<Int>) {
  var keys = Numbers<T>(), found = (List<Int>(), List<Int>())
  for key in left { found.0.push(keys.number(key)) }
  for key in right { found.1.push(keys.number(key)) }
  found
}

fn numbered_links<N: Key + Copy + Owned, E: Key + Copy + Owned>(
  left: Graph<N, E>,
  right: Graph<N, E>,
) -> (Links, Links) {
  var keys = Numbers<E>()
  left_edges = numbered_edges(edit keys, left.edges)
  right_edges = numbered_edges(edit keys, right.edges)
  link_up(left.nodes.size, left_edges, right.nodes.size, right_edges)
}

fn numbered_edges<E: Key + Copy + Owned>(
  edit keys: Numbers<E>,
  edges: [Edge<E>],
) -> List<Edge<Int>> {
  var numbered = List<Edge<Int>>()
  for edge in edges {
    key = keys.number(edge.key)
    numbered.push(Edge { from: edge.from, to: edge.to, key, is_directed: edge.is_directed })
  }

  numbered
}

fn positions(nodes: [Int]) -> Map<Int, Int> {
  var found = Map<Int, Int>()
  for at, node in nodes { found[node] = at }
  found
}

fn nodes_of(
  edit kinds: Numbers<Kind>,
  keys: [Int],
  links: Links,
  pins: Map<Int, Int>,
) -> List<Node> {
  var nodes = List<Node>()
  for node, key in keys {
    others = without_loops(links[node], node)
    kind = Kind {
      key,
      loops: loops_of(links[node], node),
      pin: pins.get(node),
      links_to_pins: links_to_pins(others, pins),
    }

    nodes.push(Node { kind: kinds.number(kind), is_pinned: pins.has(node), links: others })
  }

  nodes
}

fn loops_of(links: [Link], node: Int) -> Int? { links.first_where(link => link.to == node)?.label }

fn without_loops(links: [Link], node: Int) -> List<Link> { links.filter(link => link.to != node) }

fn links_to_pins(links: [Link], pins: Map<Int, Int>) -> List<(Int, Int)> {
  links.filter_map(link => (try pins.get(link.to), link.label)).sorted()
}
