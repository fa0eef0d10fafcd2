// Partners are linked alike, so a mapping has the same pieces in both graphs.

part of pieces

pub proof fn both_graphs_have_the_same_pieces<N: Key + Copy + Owned, E: Key + Copy + Owned>(
  left: Graph<N, E>,
  right: Graph<N, E>,
  pairs: [Pair],
  pieces: [List<Pair>],
) {
  require pairs.size <= Size.max_items(), is_mapping(left, right, pairs)
  require are_pieces(pieces, left, pairs, pair => pair.left)
  claim are_pieces(pieces, right, pairs, pair => pair.right)

  (lefts, rights) = (pairs.map(pair => pair.left), pairs.map(pair => pair.right))
  prove every a in pairs {
    every b in pairs {
      (every edge in left.edges {
        if edge.from == a.left and edge.to == b.left { have_edge(right.edges, a.right, b.right) }
      })
        and every edge in right.edges {
          if edge.from == a.right and edge.to == b.right { have_edge(left.edges, a.left, b.left) }
        }
    }
  } by {
    partners_have_an_edge_too(left.edges, right.edges, a, b)
  }

  partners_are_joined_too(left.edges, right.edges, pairs, pair => pair.left, pair => pair.right)
  partners_are_joined_too(right.edges, left.edges, pairs, pair => pair.right, pair => pair.left)
  prove every a in pairs {
    every b in pairs {
      are_joined(left.edges, lefts, a.left, b.left)
        == are_joined(right.edges, rights, a.right, b.right)
    }
  }

  prove every piece in pieces {
    piece == pairs.filter(pair => are_joined(right.edges, rights, piece[0].right, pair.right))
  } by {
    prove pairs.has(piece[0])
    filter_same(
      pairs,
      pair => are_joined(left.edges, lefts, piece[0].left, pair.left),
      pair => are_joined(right.edges, rights, piece[0].right, pair.right),
    )
  }
}

spec fn have_edge<E: Key + Copy + Owned>(edges: [Edge<E>], a: Int, b: Int) -> Bool {
  opaque
  any edge in edges {
    (edge.from == a and edge.to == b) or (edge.from == b and edge.to == a)
  }
}

proof fn partners_have_an_edge_too<E: Key + Copy + Owned>(
  left: [Edge<E>],
  right: [Edge<E>],
  a: Pair,
  b: Pair,
) {
  require are_linked_alike(left, right, a, b)
  claim every edge in left {
    if edge.from == a.left and edge.to == b.left { have_edge(right, a.right, b.right) }
  } by {
    prove copies(left, Edge { ..edge, from: a.left, to: b.left }) > 0
  }

  claim every edge in right {
    if edge.from == a.right and edge.to == b.right { have_edge(left, a.left, b.left) }
  } by {
    prove copies(right, Edge { ..edge, from: a.right, to: b.right }) > 0
  }
}

proof fn partners_are_joined_too<E: Key + Copy + Owned>(
  edges: [Edge<E>],
  other_edges: [Edge<E>],
  pairs: [Pair],
  node: fn(Pair) -> Int,
  partner: fn(Pair) -> Int,
) {
  spec (nodes, partners) = (pairs.map(node), pairs.map(partner))

  require pairs.size <= Size.max_items(), every pair in pairs { 0 <= node(pair) < Size.largest() }
  require every a in pairs {
    every b in pairs {
      (node(a) == node(b)) == (partner(a) == partner(b)) and every edge in edges {
        if edge.from == node(a) and edge.to == node(b) {
          have_edge(other_edges, partner(a), partner(b))
        }
      }
    }
  }

  claim every a in pairs {
    every b in pairs {
      if are_joined(edges, nodes, node(a), node(b)) {
        are_joined(other_edges, partners, partner(a), partner(b))
      }
    }
  } by {
    prove every part: List<Int> {
      if is_cut_off(other_edges, partners, part) { part.has(partner(a)) == part.has(partner(b)) }
    } by {
      own = nodes.filter(at => any pair in pairs { node(pair) == at and part.has(partner(pair)) })
      prove every pair in pairs { nodes.has(node(pair)) and partners.has(partner(pair)) }
      prove every pair in pairs { own.has(node(pair)) == part.has(partner(pair)) }
      prove every c in pairs {
        every d in pairs {
          if have_edge(other_edges, partner(c), partner(d)) {
            part.has(partner(c)) == part.has(partner(d))
          }
        }
      }

      prove is_cut_off(edges, nodes, own)
    }
  }
}
