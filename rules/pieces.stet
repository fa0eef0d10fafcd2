// The pieces of a mapping, as an answer lists them.

part proofs/pieces

import ./connectivity { are_joined, is_cut_off, leaders }
import ./graphs { Edge, Graph }
import ./mappings { Pair, are_linked_alike, copies, is_mapping }

// The pairs are in order of their left nodes.
pub fn pieces_of<N: Key + Copy + Owned, E: Key + Copy + Owned>(
  left: Graph<N, E>,
  pairs: [Pair],
) -> List<List<Pair>> {
  claim are_pieces(result, left, pairs, pair => pair.left) and are_largest_first(result)

  nodes = pairs.map(pair => pair.left)
  leader = leaders(left, nodes)
  pieces = pairs.group_by(pair => leader[pair.left]).values()
  prove every piece in pieces {
    piece == pairs.filter(pair => are_joined(left.edges, nodes, piece[0].left, pair.left))
  } by {
    filter_same(
      pairs,
      pair => leader[pair.left] == leader[piece[0].left],
      pair => are_joined(left.edges, nodes, piece[0].left, pair.left),
    )
  }

  pieces.sorted_by(piece => (-piece.size, piece[0].left))
}

// Every pair is in a piece, which has just the pairs that it's joined to in this graph, in the
// mapping's order.
pub spec fn are_pieces<N: Key + Copy + Owned, E: Key + Copy + Owned>(
  pieces: [List<Pair>],
  graph: Graph<N, E>,
  pairs: [Pair],
  node: fn(Pair) -> Int,
) -> Bool {
  (every pair in pairs {
    any piece in pieces { piece.has(pair) }
  })
    and every piece in pieces {
      piece.size > 0
        and piece == pairs.filter(
          pair => are_joined(graph.edges, pairs.map(node), node(piece[0]), node(pair))
        )
    }
}

// Pieces of one size go by their first left node, so none comes twice.
pub spec fn are_largest_first(pieces: [List<Pair>]) -> Bool {
  (every piece in pieces { piece.size > 0 }) and every at in 1..pieces.size {
    pieces[at - 1].size > pieces[at].size
      or (pieces[at - 1].size == pieces[at].size and pieces[at - 1][0].left < pieces[at][0].left)
  }
}
