// Graphs of simple shapes, for the benchmarks and the tests. All their edges are alike and
// undirected.

import subgraph { Graph }

// A row of nodes, each linked to the next.
pub fn chain<N: Key + Copy + Owned>(size: Size, key: fn(Int) -> N) -> Graph<N, Int> {
  var edges = List<(Int, Int, Int)>()
  for node in 1..size { edges.push((node - 1, node, 0)) }

  Graph.undirected(List.filled_by(size, node => key(node)), edges)
}

// A square of nodes with one key, numbered row by row.
pub fn grid(width: Size) -> Graph<Int, Int> {
  var edges = List<(Int, Int, Int)>()
  for node in 0..width * width {
    if node % width > 0 { edges.push((node - 1, node, 0)) }
    if node >= width { edges.push((node - width, node, 0)) }
  }

  Graph.undirected(List.filled(width * width, 0), edges)
}

// Nodes with one key. `are_linked` is asked about every two of them, and is given the later first.
pub fn dense(size: Size, are_linked: fn(Int, Int) -> Bool) -> Graph<Int, Int> {
  var edges = List<(Int, Int, Int)>()
  for a in 0..size {
    for b in 0..a {
      if are_linked(a, b) { edges.push((a, b, 0)) }
    }
  }

  Graph.undirected(List.filled(size, 0), edges)
}

pub fn clique(size: Size) -> Graph<Int, Int> { dense(size, (_, _) => true) }

// Each node is linked to all the others but one, so any two are nearly twins.
pub fn clique_less_a_matching(size: Size) -> Graph<Int, Int> {
  dense(size, (a, b) => a / 2 != b / 2)
}
