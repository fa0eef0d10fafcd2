// Replaces the user's keys by numbers, which are equal exactly when what they stand for is alike,
// whichever graph it's in.

part proofs/numbering

import ../rules/graphs { Edge, Graph }
import ../rules/mappings { Pair, are_linked_alike, copies, is_mapping }
import ./links { Link, Links, agree_both_ways, are_two_way, cover, is_in_order, label_to, link_up }
import ./numbers { Numbers }

// Only nodes of one kind can be partners. There's a link to each neighbor, in order of their
// positions.
pub data Node { kind: Int, is_pinned: Bool, links: List<Link> }

// A node of a known pair is a pin, which is named by that pair's position. So a pin's kind is
// shared only by its partner, and nodes of one kind can't conflict with any known pair.
data Kind { key: Int, loops: Int?, pin: Int?, links_to_pins: List<(Int, Int)> }

// All that decides the kinds of one graph's nodes.
data Parts { keys: List<Int>, links: Links, pins: Map<Int, Int> }

pub spec fn links_among(nodes: [Node]) -> Links {
  opaque

  claim result.size == nodes.size and every at, node in nodes { result[at] == node.links }

  nodes.map(node => node.links)
}

// The links go both ways, no node links to itself, and a pin is the only node of its kind.
pub spec fn is_well_formed(nodes: [Node]) -> Bool {
  opaque
  are_two_way(links_among(nodes))
    and (every a, node in nodes {
      every link in node.links { link.to != a }
    })
    and every a in 0..nodes.size {
      every b in 0..nodes.size {
        if nodes[a].is_pinned and nodes[a].kind == nodes[b].kind { a == b }
      }
    }
}

// Partners are of one kind, and any two nodes have the link that their partners have.
pub spec fn have_equal_numbers(left: [Node], right: [Node], pairs: [Pair]) -> Bool {
  opaque
  every a in pairs {
    0 <= a.left < left.size
      and 0 <= a.right < right.size
      and left[a.left].kind == right[a.right].kind
      and every b in pairs {
        label_to(left[a.left].links, b.left) == label_to(right[a.right].links, b.right)
      }
  }
}

// The numbers rule out no mapping that has the known pairs.
pub spec fn are_numbers_of<N: Key + Copy + Owned, E: Key + Copy + Owned>(
  numbered: [List<Node>; 2],
  left: Graph<N, E>,
  right: Graph<N, E>,
  known: [Pair],
) -> Bool {
  [lefts, rights] = numbered
  lefts.size == left.nodes.size
    and is_well_formed(lefts)
    and rights.size == right.nodes.size
    and is_well_formed(rights)
    and agree_both_ways(links_among(lefts), links_among(rights))
    and (every at, node in lefts {
      node.is_pinned == any pair in known { pair.left == at }
    })
    and (every at, node in rights {
      node.is_pinned == any pair in known { pair.right == at }
    })
    and (every a in lefts {
      every b in rights {
        if a.kind == b.kind { a.is_pinned == b.is_pinned }
      }
    })
    and (every edge in left.edges {
      edge.from == edge.to
        or (is_linked(lefts, edge.from, edge.to) and is_linked(lefts, edge.to, edge.from))
    })
    and every pairs: List<Pair> {
      if is_mapping(left, right, pairs) and (every pair in known { pairs.has(pair) }) {
        have_equal_numbers(lefts, rights, pairs)
      }
    }
}

pub spec fn is_linked(nodes: [Node], from: Int, to: Int) -> Bool {
  0 <= from < nodes.size and label_to(nodes[from].links, to) is not none
}

pub fn number<N: Key + Copy + Owned, E: Key + Copy + Owned>(
  left: Graph<N, E>,
  right: Graph<N, E>,
  known: [Pair] = [],
) -> [List<Node>; 2] {
  claim are_numbers_of(result, left, right, known)

  (left_keys, right_keys) = numbered_keys(left.nodes, right.nodes)
  (left_links, right_links) = numbered_links(left, right)
  left_parts = Parts {
    keys: left_keys,
    links: left_links,
    pins: positions(known.map(pair => pair.left)),
  }

  right_parts = Parts {
    keys: right_keys,
    links: right_links,
    pins: positions(known.map(pair => pair.right)),
  }

  var kinds = Numbers<Kind>()
  left_nodes = left_parts.nodes(edit kinds)
  right_nodes = right_parts.nodes(edit kinds)

  proof nodes_are_well_formed(kinds, left_parts, left_nodes)
  proof nodes_are_well_formed(kinds, right_parts, right_nodes)
  proof nodes_agree_both_ways(kinds, left_parts, left_nodes, right_parts, right_nodes)
  proof kinds_decide_pins(kinds, left_parts, left_nodes, right_parts, right_nodes)
  prove every pairs: List<Pair> {
    if is_mapping(left, right, pairs) and (every pair in known { pairs.has(pair) }) {
      have_equal_numbers(left_nodes, right_nodes, pairs)
    }
  } by {
    // Without this step, the proof takes a long search.
    prove have_equal_parts(left_parts, right_parts, pairs)
    nodes_match(kinds, left_parts, left_nodes, right_parts, right_nodes, pairs)
  }

  [left_nodes, right_nodes]
}

fn numbered_keys<T: Key + Copy + Owned>(left: [T], right: [T]) -> (List<Int>, List<Int>) {
  claim result.0.size == left.size and result.1.size == right.size
  claim every l, a in left {
    every r, b in right {
      if a == b { result.0[l] == result.1[r] }
    }
  }

  var keys = Numbers<T>()
  (keys.number_each(left), keys.number_each(right))
}

fn numbered_links<N: Key + Copy + Owned, E: Key + Copy + Owned>(
  left: Graph<N, E>,
  right: Graph<N, E>,
) -> (Links, Links) {
  claim result.0.size == left.nodes.size and are_two_way(result.0) and cover(result.0, left.edges)
  claim result.1.size == right.nodes.size and are_two_way(result.1)
  claim agree_both_ways(result.0, result.1)
  claim every pairs: List<Pair> {
    if is_mapping(left, right, pairs) { have_equal_links(result.0, result.1, pairs) }
  }

  var keys = Numbers<E>()
  left_edges = numbered_edges(edit keys, left.edges)
  right_edges = numbered_edges(edit keys, right.edges)
  proof numbered_edges_stay_alike(keys, left.edges, left_edges, right.edges, right_edges)
  link_up(left.nodes.size, left_edges, right.nodes.size, right_edges)
}

fn numbered_edges<E: Key + Copy + Owned>(
  edit keys: Numbers<E>,
  edges: [Edge<E>],
) -> List<Edge<Int>> {
  claim keys.extends(old keys) and are_numbered(result, edges, keys)

  var numbered = List<Edge<Int>>()
  for edge in edges {
    key = keys.number(edge.key)
    numbered.push(Edge { from: edge.from, to: edge.to, key, is_directed: edge.is_directed })
  }

  numbered
}

fn positions(nodes: [Int]) -> Map<Int, Int> {
  claim are_last_positions(result, nodes)

  var found = Map<Int, Int>()
  for at, node in nodes { found[node] = at }

  found
}

fn Parts.nodes(self, edit kinds: Numbers<Kind>) -> List<Node> {
  claim kinds.extends(old kinds) and result.size == @keys.size and @give_all(result, kinds)

  var nodes = List<Node>()
  for at in 0..@keys.size {
    invariant kinds.extends(old kinds) and nodes.size == at and @give_all(nodes, kinds)

    spec earlier = kinds
    node = @node(at, edit kinds)
    proof kinds_last(earlier, kinds, self, nodes)
    nodes.push(node)
  }

  nodes
}

fn Parts.node(self, at: Int, edit kinds: Numbers<Kind>) -> Node {
  claim kinds.extends(old kinds) and @give(result, at, kinds)

  links = @links[at].filter(link => link.to != at)
  kind = Kind {
    key: @keys[at],
    loops: @links[at].first_where(link => link.to == at)?.label,
    pin: @pins.get(at),
    links_to_pins: links_to_pins(links, @pins),
  }

  prove @describe(kind, at, links)
  Node { kind: kinds.number(kind), is_pinned: @pins.has(at), links }
}

fn links_to_pins(links: [Link], pins: Map<Int, Int>) -> List<(Int, Int)> {
  claim are_links_to_pins(result, links, pins)

  links.filter_map(link => to_pin(link, pins)).sorted()
}

fn to_pin(link: Link, pins: Map<Int, Int>) -> (Int, Int)? { (try pins.get(link.to), link.label) }
