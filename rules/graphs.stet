// The labeled graphs that users supply.

// An edge between two nodes, which are given by their positions in the graph's `nodes`. Two edges
// are alike if their keys are equal, and both are undirected or both point the same way.
pub data Edge<E: Key + Copy + Owned> { from: Int, to: Int, key: E, is_directed: Bool = false }

// `nodes` has a key for each node, and two nodes are alike if their keys are equal. A graph may
// have loops, parallel edges, and a mix of directed and undirected edges.
pub type Graph<N: Key + Copy + Owned, E: Key + Copy + Owned> {
  pub readonly nodes: List<N>,
  pub readonly edges: List<Edge<E>>,
}
  claim every edge in @edges { 0 <= edge.from < @nodes.size and 0 <= edge.to < @nodes.size }

// The edge at this position names a node that the graph doesn't have.
pub data DanglingEdge { edge: Int }

DanglingEdge is Shown {
  fn text(self) -> Text { "edge {@edge} names a node that isn't in the graph" }
}

pub fn Graph.new(take nodes: List<N>, take edges: List<Edge<E>>) -> Graph<N, E> fails DanglingEdge {
  claim succeeds == every edge in old edges {
    0 <= edge.from < (old nodes).size and 0 <= edge.to < (old nodes).size
  }

  claim if succeeds {
    identical(result.nodes, old nodes) and identical(result.edges, old edges)
  }

  claim if fails dangling {
    (old edges).get(dangling.edge) is some(edge)
      and ((old nodes).get(edge.from) is none or (old nodes).get(edge.to) is none)
  }

  for at, edge in edges {
    if not (0 <= edge.from < nodes.size and 0 <= edge.to < nodes.size) {
      fail DanglingEdge { edge: at }
    }
  }

  Graph { nodes, edges }
}

// Each edge is its two nodes, in either order, and its key.
pub fn Graph.undirected(take nodes: List<N>, edges: [(Int, Int, E)]) -> Graph<N, E>
    fails DanglingEdge {
  claim succeeds == stay_inside(edges, (old nodes).size)
  claim if fails dangling { goes_outside(edges, dangling.edge, (old nodes).size) }
  claim if succeeds {
    identical(result.nodes, old nodes) and result.has_edges(edges, false)
  }

  Graph.new(nodes, edges.map(((from, to, key)) => Edge { from, to, key }))
}

// Each edge is the node that it leaves, the node that it points to, and its key.
pub fn Graph.directed(take nodes: List<N>, edges: [(Int, Int, E)]) -> Graph<N, E>
    fails DanglingEdge {
  claim succeeds == stay_inside(edges, (old nodes).size)
  claim if fails dangling { goes_outside(edges, dangling.edge, (old nodes).size) }
  claim if succeeds {
    identical(result.nodes, old nodes) and result.has_edges(edges, true)
  }

  Graph.new(nodes, edges.map(((from, to, key)) => Edge { from, to, key, is_directed: true }))
}

spec fn stay_inside<E: Key + Copy + Owned>(edges: [(Int, Int, E)], node_count: Int) -> Bool {
  every edge in edges { 0 <= edge.0 < node_count and 0 <= edge.1 < node_count }
}

spec fn goes_outside<E: Key + Copy + Owned>(
  edges: [(Int, Int, E)],
  at: Int,
  node_count: Int,
) -> Bool {
  edges.get(at) is some(edge) and not stay_inside([edge], node_count)
}

spec fn Graph.has_edges(self, given: [(Int, Int, E)], is_directed: Bool) -> Bool {
  @edges.size == given.size and every at, edge in @edges {
    (edge.from, edge.to, edge.key) == given[at] and edge.is_directed == is_directed
  }
}

// The same graph with other keys, such as looser ones. Nodes and edges keep their positions.
pub fn Graph.keyed_by<N: Key + Copy + Owned, E: Key + Copy + Owned, NewN: Key + Copy + Owned, NewE: Key + Copy + Owned>(
  self,
  node_key: fn(N) -> NewN,
  edge_key: fn(E) -> NewE,
) -> Graph<NewN, NewE> {
  claim result.nodes.size == @nodes.size and result.edges.size == @edges.size
  claim every at, edge in result.edges {
    (edge.from, edge.to, edge.is_directed)
      == (@edges[at].from, @edges[at].to, @edges[at].is_directed)
  }

  Graph {
    nodes: @nodes.map(node_key),
    edges: @edges.map(edge => Edge {
      from: edge.from,
      to: edge.to,
      key: edge_key(edge.key),
      is_directed: edge.is_directed,
    }),
  }
}
