// The spec, written as plainly as it can be. This calls nothing in the package.

import subgraph { Pair }
import ./samples { Sample }

// Describes every edge between two nodes, as the first one sees it.
fn links(graph: Sample, a: Int, b: Int) -> List<(Int, Int)> {
  var found = List<(Int, Int)>()
  for edge in graph.edges {
    if (edge.from, edge.to) == (a, b) {
      found.push((edge.key, if edge.is_directed { 1 } else { 0 }))
    } else if (edge.from, edge.to) == (b, a) {
      found.push((edge.key, if edge.is_directed { -1 } else { 0 }))
    }
  }

  found.sorted()
}

// Whether a valid mapping is still valid with one more pair.
fn fits(left: Sample, right: Sample, pairs: [Pair], added: Pair) -> Bool {
  left.nodes[added.left] == right.nodes[added.right]
    and pairs.all(pair => pair.left != added.left and pair.right != added.right)
    and (pairs + [added]).all(
      pair => links(left, pair.left, added.left) == links(right, pair.right, added.right)
    )
}

pub fn is_valid(left: Sample, right: Sample, pairs: [Pair]) -> Bool {
  for at, pair in pairs {
    if not fits(left, right, pairs[..at], pair) { return false }
  }

  true
}

pub fn is_connected(left: Sample, pairs: [Pair]) -> Bool {
  var reached = copy pairs.first_items(1)
  for _ in pairs {
    reached = pairs.filter(
      pair => reached.any(near => near == pair or links(left, near.left, pair.left) != [])
    )
  }

  reached.size == pairs.size
}

// Every valid mapping, each in order of its left nodes.
pub fn all_mappings(left: Sample, right: Sample, connected: Bool) -> List<List<Pair>> {
  var found: List<List<Pair>> = [[]]
  for l in 0..left.nodes.size {
    for pairs in copy found {
      for r in 0..right.nodes.size {
        pair = Pair { left: l, right: r }
        if fits(left, right, pairs, pair) { found.push(pairs + [pair]) }
      }
    }
  }

  found.filter(pairs => not connected or is_connected(left, pairs))
}
