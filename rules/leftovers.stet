// The part of a graph that a mapping doesn't cover.

import ./graphs { Graph }

// Positions in a graph's `nodes` and `edges`, in order. An edge is left over if either end is.
pub data Leftover { nodes: List<Int>, edges: List<Int> }

pub fn leftover<N: Key + Copy + Owned, E: Key + Copy + Owned>(
  graph: Graph<N, E>,
  mapped: [Int],
) -> Leftover {
  claim is_leftover(result, graph, mapped)

  covered = Set.of(mapped)
  Leftover {
    nodes: positions_where(graph.nodes.size, node => not covered.has(node)),
    edges: positions_where(
      graph.edges.size,
      at => not (covered.has(graph.edges[at].from) and covered.has(graph.edges[at].to)),
    ),
  }
}

fn positions_where(count: Size, passes: fn(Int) -> Bool) -> List<Int> {
  var positions = List<Int>()
  for at in 0..count {
    if passes(at) { positions.push(at) }
  }

  positions
}

pub spec fn is_leftover<N: Key + Copy + Owned, E: Key + Copy + Owned>(
  rest: Leftover,
  graph: Graph<N, E>,
  mapped: [Int],
) -> Bool {
  is_rising(rest.nodes)
    and is_rising(rest.edges)
    and (every node: Int {
      rest.nodes.has(node) == (0 <= node < graph.nodes.size and not mapped.has(node))
    })
    and every at: Int {
      rest.edges.has(at)
        == (graph.edges.get(at) is some(edge)
          and not (mapped.has(edge.from) and mapped.has(edge.to)))
    }
}

spec fn is_rising(positions: [Int]) -> Bool {
  every at in 1..positions.size { positions[at - 1] < positions[at] }
}
