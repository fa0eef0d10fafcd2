// Two versions of a diagram are soon compared, if each node has its own name.

import random { Rng }
import subgraph { Edge, Graph, Search }
import ../bench/plans { floor_plan, remodeled }
import ../bench/shapes { chain, grid }
import ../rules/limits { no_limits }
import ./finishing { expect_across_saves, expect_either_way_round, finished }
import ./samples { Change, Sample, changed }

// Well under a second's worth.
const max_steps = 500_000

// A chain, and a copy with some more links that each skip a node.
fn with_shortcuts(size: Size, count: Size, spacing: Int) -> (Sample, Sample) {
  plain = chain(size, node => node)
  shortcuts = List.filled_by(count, at => Edge { from: spacing * at, to: spacing * at + 2, key: 0 })
  (plain, Graph(plain.nodes, plain.edges + shortcuts))
}

test "each new link of a chain rules out one of its ends" {
  (size, count, spacing, largest) = each((100, 15, 6, 85), (200, 10, 20, 190))
  (before, after) = with_shortcuts(size, count, spacing)
  expect_either_way_round(before, after, no_limits, largest, max_steps)
}

test "two diagrams are compared across saves" {
  (before, after) = with_shortcuts(100, 15, 6)
  expect_across_saves(Search(before, after), 85, max_steps)
}

fn any_diagram(edit rng: Rng) -> Sample {
  size = 30 + rng.below(100)
  shape = match rng.below(4) {
    0 => chain(size, _ => 0)
    1 => samples.sparse(edit rng, size)
    2 => floor_plan(edit rng, size)
    else => grid(size.isqrt())
  }

  Graph(List.filled_by(shape.nodes.size, node => Int(node)), shape.edges)
}

const link_changes: List<Change> = [:new_edge, :lost_edge, :edge_key, :direction]

// All that there is to choose is which end of each changed link to leave out.
test "each link that differs at most doubles the steps that a diagram takes" (seed: u64) {
  set_time_limit(120s)
  var rng = random.new(seed)
  before = any_diagram(edit rng)
  var after = remodeled(edit rng, before, 0)
  for changes in 1..=8 {
    change = link_changes[rng.below(link_changes.size)]
    after = changed(edit rng, after, change)
    steps = before.nodes.size << changes
    size = finished(Search(before, after), steps).pairs.size
    expect size >= before.nodes.size - changes
    expect finished(Search(after, before), steps).pairs.size == size
  }

  size = finished(Search(before, after, connected: true), max_steps).pairs.size
  expect finished(Search(after, before, connected: true), max_steps).pairs.size == size
}
