// Checks that some easy searches take time in proportion to their graphs. Each is compared with a
// floor plan, so that the machine's speed cancels out. README.md lists those that are known not to.

import random
import subgraph { Graph, Pair, Search }
import ./plans { floor_plan }
import ./shapes { chain, clique, clique_less_a_matching, dense }

// How many times as long as a floor plan a graph may take, for each node and edge.
const slack = 5.0

const sparse_size = 100_000
const dense_size = 1200

// One run checks one batch of shapes, so that no script in test/ takes a minute.
type Batch = sparse | dense

table Shape              | batch: Batch {
  plan                   | :sparse
  plan_with_many_keys    | :sparse
  chain                  | :sparse
  chain_with_own_keys    | :sparse
  clique                 | :dense
  clique_less_a_matching | :dense
  clique_less_a_path     | :dense
  clique_with_leaves     | :dense
}

fn Shape.graph(self) -> Graph<Int, Int> {
  var rng = random.new(1)
  match self {
    :plan => floor_plan(edit rng, sparse_size)
    :plan_with_many_keys => floor_plan(edit rng, sparse_size, kinds: sparse_size / 4)
    :chain => chain(sparse_size, _ => 0)
    :chain_with_own_keys => chain(sparse_size, node => node)
    :clique => clique(dense_size)
    :clique_less_a_matching => clique_less_a_matching(dense_size)
    :clique_less_a_path => dense(dense_size, (a, b) => a != b + 1)
    :clique_with_leaves => dense(2 * dense_size, (a, b) => a < dense_size or a == b + dense_size)
  }
}

// The seconds that it takes to map a graph to itself and restore that, for each node and edge.
fn cost(graph: Graph<Int, Int>, known: [Pair] = [], is_limited: Bool = false) -> F64 {
  start = Clock.monotonic()
  var search = if is_limited {
    Search.with_limits(graph, graph, known, max_pieces: 2, min_piece_size: 3)
  } else {
    Search(graph, graph, known)
  }

  var restored = copy search
  _ = search.run_steps(graph.nodes.size)
  restored.restore(search.save())
  if restored.best?.size != graph.nodes.size { panic("the search had to backtrack") }

  (Clock.monotonic() - start).float_seconds() / F64(graph.nodes.size + graph.edges.size)
}

// The machine may have got busy since the plan was timed, so a slow run is tried again beside it.
fn slowdown(graph: Graph<Int, Int>, known: [Pair], is_limited: Bool, plan_cost: F64) -> F64 {
  var least = cost(graph, known, is_limited) / plan_cost
  for _ in 0..2 {
    if least > slack {
      least = min(least, cost(graph, known, is_limited) / cost(Shape.plan.graph()))
    }
  }

  least
}

fn requested_batch() -> Batch? {
  [name] = Env.args() else return none
  Batch.from_name(name)
}

fn main() -> u8 {
  batch = requested_batch() else {
    Log.line("give one argument, which is sparse or dense")
    return 2
  }

  plan_cost = cost(Shape.plan.graph())
  var code: u8 = 0
  for shape in Shape.all {
    if shape.batch != batch { continue }
    graph = shape.graph()
    for (count, is_limited) in [(0, false), (1, false), (graph.nodes.size / 4, false), (0, true)] {
      if is_limited and shape is not :plan { continue }
      known = List.filled_by(count, at => Pair(4 * at, 4 * at))
      factor = slowdown(graph, known, is_limited, plan_cost)
      options = if is_limited { "with limits" } else { "{count} known" }
      Console.print("{shape}, {options}: {factor.to_fixed(1)} times a floor plan")
      if factor > slack { code = 1 }
    }
  }

  code
}
