// What the limits on pieces mean, in terms of the numbered graphs. This is all proof.

part proofs/colorings

import ../rules/connectivity { are_joined, is_cut_off }
import ../rules/graphs { Edge, Graph }
import ../rules/limits {
  Limits, counting_by_position, each_piece_has_a_lowest_node, is_lowest_of_a_piece, lowest_in_piece,
  piece_size,
}
import ../rules/mappings { Pair }
import ./numbering { Node, is_linked }

// A color in `0..end` for each of a mapping's pairs. It goes by position, so that it still means
// the same once twins are swapped.
pub spec data Coloring { colors: [Int], end: Int }

// No link leads to a higher color. Each link has another that leads back, so a piece has one color.
pub spec fn Coloring.splits_no_piece(self, nodes: [Node], pairs: [Pair]) -> Bool {
  opaque
  @colors.size == pairs.size
    and @end >= 1
    and (every color in @colors { 0 <= color < @end })
    and every i, a in pairs {
      every j, b in pairs {
        if is_linked(nodes, a.left, b.left) { @colors[j] <= @colors[i] }
      }
    }
}

// How many of the colors in `1..end` are used.
pub spec fn used(colors: [Int], end: Int) -> Int {
  decreases max(end, 0)
  claim result >= 0

  if end <= 1 { 0 } else { used(colors, end - 1) + Int(colors.has(end - 1)) }
}

pub spec fn keep_limits(nodes: [Node], limits: Limits, pairs: [Pair]) -> Bool {
  opaque
  every coloring: Coloring {
    if coloring.splits_no_piece(nodes, pairs) {
      used(coloring.colors, coloring.end) <= limits.max_pieces and every color in coloring.colors {
        coloring.colors.count_of(color) >= limits.min_piece_size
      }
    }
  }
}
