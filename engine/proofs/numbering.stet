part of numbering

spec fn are_numbered<E: Key + Copy + Owned>(
  numbered: [Edge<Int>],
  edges: [Edge<E>],
  keys: Numbers<E>,
) -> Bool {
  numbered.size == edges.size and every at, edge in edges {
    numbered[at].from == edge.from
      and numbered[at].to == edge.to
      and numbered[at].is_directed == edge.is_directed
      and keys.given.get(edge.key) == numbered[at].key
  }
}

proof fn copies_are_kept<E: Key + Copy + Owned>(
  keys: Numbers<E>,
  edges: [Edge<E>],
  numbered: [Edge<Int>],
  wanted: Edge<Int>,
  key: E,
) {
  require are_numbered(numbered, edges, keys), keys.given.get(key) == wanted.key
  decreases edges.size
  claim copies(numbered, wanted) == copies(edges, Edge {
    from: wanted.from,
    to: wanted.to,
    key,
    is_directed: wanted.is_directed,
  })

  if edges.size > 0 {
    copies_are_kept(keys, edges[..edges.size - 1], numbered[..edges.size - 1], wanted, key)
  }
}

proof fn numbered_edges_stay_alike<E: Key + Copy + Owned>(
  keys: Numbers<E>,
  left: [Edge<E>],
  new_left: [Edge<Int>],
  right: [Edge<E>],
  new_right: [Edge<Int>],
) {
  require are_numbered(new_left, left, keys), are_numbered(new_right, right, keys)
  claim every a: Pair {
    every b: Pair {
      if are_linked_alike(left, right, a, b) { are_linked_alike(new_left, new_right, a, b) }
    }
  } by {
    prove every key: Int {
      every is_directed: Bool {
        copies(new_left, Edge { from: a.left, to: b.left, key, is_directed })
          == copies(new_right, Edge { from: a.right, to: b.right, key, is_directed })
      }
    } by {
      if keys.given.entry_list().first_where(entry => entry.value == key) is some(entry) {
        copies_are_kept(
          keys,
          left,
          new_left,
          Edge { from: a.left, to: b.left, key, is_directed },
          entry.key,
        )
        copies_are_kept(
          keys,
          right,
          new_right,
          Edge { from: a.right, to: b.right, key, is_directed },
          entry.key,
        )
      } else {
        prove every edge in new_left { edge.key != key }
        prove every edge in new_right { edge.key != key }
      }
    }
  }
}

spec fn are_last_positions(pins: Map<Int, Int>, nodes: [Int]) -> Bool {
  (every node, at in pins { 0 <= at < nodes.size and nodes[at] == node })
    and every at, node in nodes { pins.get(node) is some(last) and last >= at }
}

spec fn are_links_to_pins(found: [(Int, Int)], links: [Link], pins: Map<Int, Int>) -> Bool {
  opaque
  is_permutation(found, links.filter_map(link => to_pin(link, pins))) and every j in 0..found.size {
    every i in 0..j { found[i] <= found[j] }
  }
}

spec fn are_distinct(pins: Map<Int, Int>) -> Bool {
  every a, pin in pins {
    every b, other in pins { pin != other or a == b }
  }
}

proof fn no_pin_repeats(links: [Link], pins: Map<Int, Int>) {
  require is_in_order(links), are_distinct(pins)
  decreases links.size
  claim links.filter_map(link => to_pin(link, pins)).all_distinct(item => item.0)

  if links.size > 0 { no_pin_repeats(links[..links.size - 1], pins) }
}

proof fn links_to_pins_are_exact(found: [(Int, Int)], links: [Link], pins: Map<Int, Int>) {
  require are_links_to_pins(found, links, pins), is_in_order(links), are_distinct(pins)
  claim found.strictly_sorted((a, b) => a < b)
  claim every item in found {
    any node, pin in pins { pin == item.0 and label_to(links, node) == item.1 }
  }

  claim every node, pin in pins {
    if label_to(links, node) is some(label) { found.has((pin, label)) }
  }

  unsorted = links.filter_map(link => to_pin(link, pins))
  no_pin_repeats(links, pins)
  permutation_distinct(found, unsorted, item => item.0)
}

spec fn Parts.are_valid(self) -> Bool {
  @links.size == @keys.size and are_two_way(@links) and are_distinct(@pins)
}

spec fn Parts.describe(self, kind: Kind, at: Int, links: [Link]) -> Bool {
  0 <= at < @keys.size
    and at < @links.size
    and kind.key == @keys[at]
    and kind.loops == label_to(@links[at], at)
    and kind.pin == @pins.get(at)
    and are_links_to_pins(kind.links_to_pins, links, @pins)
}

spec fn Parts.give(self, node: Node, at: Int, kinds: Numbers<Kind>) -> Bool {
  opaque
  0 <= at < @links.size
    and node.links == @links[at].filter(link => link.to != at)
    and node.is_pinned == @pins.has(at)
    and any kind, number in kinds.given { number == node.kind and @describe(kind, at, node.links) }
}

spec fn Parts.give_all(self, nodes: [Node], kinds: Numbers<Kind>) -> Bool {
  every at, node in nodes { @give(node, at, kinds) }
}

proof fn kinds_last(earlier: Numbers<Kind>, kinds: Numbers<Kind>, parts: Parts, nodes: [Node]) {
  require kinds.extends(earlier), parts.give_all(nodes, earlier)
  claim parts.give_all(nodes, kinds)
}

proof fn only_loops_go(kinds: Numbers<Kind>, parts: Parts, node: Node, at: Int) {
  require parts.are_valid(), parts.give(node, at, kinds), 0 <= at < parts.links.size
  claim is_in_order(node.links) and node.is_pinned == parts.pins.has(at)
  claim every link in node.links { 0 <= link.to < parts.links.size and link.to != at }
  claim label_to(node.links, at) is none
  claim every to: Int {
    to == at or label_to(node.links, to) == label_to(parts.links[at], to)
  }
}

proof fn kinds_decide_pins(
  kinds: Numbers<Kind>,
  left: Parts,
  left_nodes: [Node],
  right: Parts,
  right_nodes: [Node],
) {
  require left.give_all(left_nodes, kinds), right.give_all(right_nodes, kinds)
  claim every l, a in left_nodes {
    every r, b in right_nodes {
      if a.kind == b.kind {
        left.pins.get(l) == right.pins.get(r) and a.is_pinned == b.is_pinned
      }
    }
  }
}

proof fn nodes_keep_their_links(kinds: Numbers<Kind>, parts: Parts, nodes: [Node]) {
  require parts.are_valid(), nodes.size == parts.keys.size, parts.give_all(nodes, kinds)
  claim every at, node in nodes {
    is_in_order(node.links)
      and node.is_pinned == parts.pins.has(at)
      and (every link in node.links { 0 <= link.to < nodes.size and link.to != at })
      and every to: Int {
        to == at or label_to(node.links, to) == label_to(parts.links[at], to)
      }
  } by {
    only_loops_go(kinds, parts, node, at)
  }
}

proof fn nodes_are_well_formed(kinds: Numbers<Kind>, parts: Parts, nodes: [Node]) {
  require parts.are_valid(), nodes.size == parts.keys.size, parts.give_all(nodes, kinds)
  claim is_well_formed(nodes)
  claim every at, node in nodes { node.is_pinned == parts.pins.has(at) }
  claim every at, node in nodes {
    every to: Int {
      to == at or label_to(node.links, to) == label_to(parts.links[at], to)
    }
  }

  nodes_keep_their_links(kinds, parts, nodes)
  nodes_agree_both_ways(kinds, parts, nodes, parts, nodes)
}

proof fn nodes_agree_both_ways(
  kinds: Numbers<Kind>,
  left: Parts,
  left_nodes: [Node],
  right: Parts,
  right_nodes: [Node],
) {
  require left.are_valid(), left_nodes.size == left.keys.size, left.give_all(left_nodes, kinds)
  require right.are_valid(), right_nodes.size == right.keys.size, right.give_all(right_nodes, kinds)
  require agree_both_ways(left.links, right.links)
  claim agree_both_ways(links_among(left_nodes), links_among(right_nodes))

  nodes_keep_their_links(kinds, left, left_nodes)
  nodes_keep_their_links(kinds, right, right_nodes)
}

// This only picks out one part of `are_two_way`.
pub proof fn a_neighbor_has_a_link_back(nodes: [Node], from: Int, to: Int) {
  require is_well_formed(nodes), is_linked(nodes, from, to)
  claim is_linked(nodes, to, from)
}

spec fn have_equal_links(left: Links, right: Links, pairs: [Pair]) -> Bool {
  every a in pairs {
    0 <= a.left < left.size and 0 <= a.right < right.size and every b in pairs {
      (a.left == b.left) == (a.right == b.right)
        and label_to(left[a.left], b.left) == label_to(right[a.right], b.right)
    }
  }
}

spec fn have_equal_parts(left: Parts, right: Parts, pairs: [Pair]) -> Bool {
  have_equal_links(left.links, right.links, pairs) and every pair in pairs {
    left.keys.get(pair.left) == right.keys.get(pair.right)
      and left.pins.get(pair.left) == right.pins.get(pair.right)
  }
}

// Each pin is in one of the pairs.
spec fn have_all_pins(left: Parts, right: Parts, pairs: [Pair]) -> Bool {
  (every node, _ in left.pins {
    any pair in pairs { pair.left == node }
  })
    and every node, _ in right.pins {
      any pair in pairs { pair.right == node }
    }
}

proof fn kinds_match(
  left: Parts,
  a: Kind,
  a_links: [Link],
  right: Parts,
  b: Kind,
  b_links: [Link],
  pairs: [Pair],
) {
  require are_links_to_pins(a.links_to_pins, a_links, left.pins),
    is_in_order(a_links),
    are_distinct(left.pins)
  require are_links_to_pins(b.links_to_pins, b_links, right.pins),
    is_in_order(b_links),
    are_distinct(right.pins)
  require have_all_pins(left, right, pairs)
  require every pair in pairs {
    left.pins.get(pair.left) == right.pins.get(pair.right)
      and label_to(a_links, pair.left) == label_to(b_links, pair.right)
  }

  claim a.links_to_pins == b.links_to_pins

  links_to_pins_are_exact(a.links_to_pins, a_links, left.pins)
  links_to_pins_are_exact(b.links_to_pins, b_links, right.pins)
  prove every item in a.links_to_pins { b.links_to_pins.has(item) }
  prove every item in b.links_to_pins { a.links_to_pins.has(item) }
}

proof fn nodes_match(
  kinds: Numbers<Kind>,
  left: Parts,
  left_nodes: [Node],
  right: Parts,
  right_nodes: [Node],
  pairs: [Pair],
) {
  require left.are_valid(), left_nodes.size == left.keys.size, left.give_all(left_nodes, kinds)
  require right.are_valid(), right_nodes.size == right.keys.size, right.give_all(right_nodes, kinds)
  require have_equal_parts(left, right, pairs), have_all_pins(left, right, pairs)
  claim have_equal_numbers(left_nodes, right_nodes, pairs)

  prove every a in pairs {
    is_in_order(left_nodes[a.left].links)
      and is_in_order(right_nodes[a.right].links)
      and every b in pairs {
        label_to(left_nodes[a.left].links, b.left) == label_to(right_nodes[a.right].links, b.right)
      }
  } by {
    only_loops_go(kinds, left, left_nodes[a.left], a.left)
    only_loops_go(kinds, right, right_nodes[a.right], a.right)
  }

  prove every pair in pairs { left_nodes[pair.left].kind == right_nodes[pair.right].kind } by {
    (own, other) = (left_nodes[pair.left], right_nodes[pair.right])
    prove every a: Kind {
      every b: Kind {
        if left.describe(a, pair.left, own.links) and right.describe(b, pair.right, other.links) {
          a == b
        }
      }
    } by {
      kinds_match(left, a, own.links, right, b, other.links, pairs)
    }
  }
}
