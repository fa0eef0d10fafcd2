// Checks that a large plan is soon found not to have all of a wing with one more door. Any room of
// the plan could be a start, so none may cost as much as reading the plan.

import random
import subgraph { Edge, Graph, Search }
import ./plans { floor_plan, wing }

// How many times as long as preparing the search the run may take.
const slack = 30

fn is_quick(left: Graph<Int, Int>, right: Graph<Int, Int>) -> Bool {
  start = Clock.monotonic()
  var search = Search(left, right, connected: true)
  prepared = Clock.monotonic()
  preparing = prepared - start
  answer = search.run_until(() => Clock.monotonic() - prepared > preparing * slack)
  running = Clock.monotonic() - prepared
  Console.print(
    "{answer.pairs.size} <= {answer.upper_bound}: {preparing} to prepare, {running} to run"
  )
  answer.is_largest() and answer.pairs.size == 59
}

fn main() -> u8 {
  var rng = random.new(1), code: u8 = 0
  plan = floor_plan(edit rng, 100_000)
  rooms = wing(plan, 0, 60)
  changed = Graph(rooms.nodes, rooms.edges + [Edge { from: 20, to: 59, key: 0 }])
  for (left, right) in [(plan, changed), (changed, plan)] {
    // The machine may be busy, so a slow case is tried again.
    if not is_quick(left, right) and not is_quick(left, right) { code = 1 }
  }

  code
}
