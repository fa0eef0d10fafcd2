// Two versions of a diagram are soon compared, if each node has its own name.

import subgraph { Edge, Graph, Search }
import ../bench/plans { chain }
import ../rules/limits { no_limits }
import ./finishing { expect_across_saves, expect_either_way_round }
import ./samples { Sample }

// Well under a second's worth.
const max_steps = 500_000

// A chain, and a copy with some more links that each skip a node.
fn with_shortcuts(size: Size, count: Size, spacing: Int) -> (Sample, Sample) {
  plain = chain(size, node => node)
  shortcuts = List.filled_by(count, at => Edge { from: spacing * at, to: spacing * at + 2, key: 0 })
  (plain, Graph(plain.nodes, plain.edges + shortcuts))
}

test "each new link of a chain rules out one of its ends" {
  (size, count, spacing, largest) = each((100, 15, 6, 85), (200, 10, 20, 190))
  (before, after) = with_shortcuts(size, count, spacing)
  expect_either_way_round(before, after, no_limits, largest, max_steps)
}

test "two diagrams are compared across saves" {
  (before, after) = with_shortcuts(100, 15, 6)
  expect_across_saves(Search(before, after), 85, max_steps)
}
