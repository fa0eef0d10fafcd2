// Checks that taking an offer costs about as much as preparing the search, and that an offer of
// every node ends it.

import random
import subgraph { Graph, Search }
import ./plans { floor_plan, renumbered }
import ./shapes { clique, grid }

// How many times as long as preparing the search an offer may take, and the run after it too.
const slack = 3.0

fn is_quick(name: Str, right: Graph<Int, Int>) -> Bool {
  (left, pairs) = renumbered(right)
  start = Clock.monotonic()
  var search = Search.with_limits(left, right, max_pieces: 2, min_piece_size: 3)
  prepared = Clock.monotonic()
  search.offer(pairs)
  offered = Clock.monotonic()
  if search.run().pairs.size != pairs.size { panic("the offer was lost") }

  (preparing, offering, running) =
    (prepared - start, offered - prepared, Clock.monotonic() - offered)
  Console.print("{name}: {preparing} to prepare, {offering} to offer, {running} to run")
  max(offering, running).float_seconds() <= slack * preparing.float_seconds()
}

fn main() -> u8 {
  var rng = random.new(1), code: u8 = 0
  for (name, graph) in [
    ("grid", grid(100)),
    ("plan", floor_plan(edit rng, 100_000)),
    ("clique", clique(1000)),
  ] {
    // The machine may be busy, so a slow case is tried again.
    if not is_quick(name, graph) and not is_quick(name, graph) { code = 1 }
  }

  code
}
