// If a mapping meets the limits, its colors are as few and as large as its pieces have to be.

part of colorings

proof fn used_is_a_count(colors: [Int], end: Int) {
  require end >= 1
  decreases end
  claim used(colors, end) == range_list(1, end).count(color => colors.has(color))

  if end > 1 { used_is_a_count(colors, end - 1) }
}

pub proof fn no_more_colors_than_pairs(colors: [Int], end: Int) {
  require end >= 1
  claim used(colors, end) <= colors.size

  used_is_a_count(colors, end)
  pigeonhole(range_list(1, end).filter(color => colors.has(color)), color => color, colors)
}

pub proof fn each_color_counts(colors: [Int], end: Int, some_colors: [Int]) {
  require end >= 1, some_colors.all_distinct(color => color)
  require every color in some_colors { 1 <= color < end and colors.has(color) }
  claim some_colors.size <= used(colors, end)

  used_is_a_count(colors, end)
  present = range_list(1, end).filter(color => colors.has(color))
  prove every color in some_colors { present.has(color) } by {
    prove range_list(1, end)[color - 1] == color
  }

  pigeonhole(some_colors, color => color, present)
}

pub proof fn links_keep_the_limits_that_edges_meet<N: Key + Copy + Owned, E: Key + Copy + Owned>(
  limits: Limits,
  graph: Graph<N, E>,
  nodes: [Node],
  pairs: [Pair],
) {
  spec lefts = pairs.map(pair => pair.left)

  require pairs.size <= Size.max_items(),
    pairs.all_distinct(pair => pair.left),
    limits.are_met_by(graph, lefts)
  require every pair in pairs { 0 <= pair.left < graph.nodes.size }
  require every edge in graph.edges {
    edge.from == edge.to
      or (is_linked(nodes, edge.from, edge.to) and is_linked(nodes, edge.to, edge.from))
  }

  claim keep_limits(nodes, limits, pairs)

  prove every coloring: Coloring {
    if coloring.splits_no_piece(nodes, pairs) {
      used(coloring.colors, coloring.end) <= limits.max_pieces and every color in coloring.colors {
        coloring.colors.count_of(color) >= limits.min_piece_size
      }
    }
  } by {
    a_piece_has_one_color(graph.edges, lefts, coloring.colors)
    no_more_colors_than_pieces(graph, lefts, coloring.colors, coloring.end)
    prove every at in 0..lefts.size {
      coloring.colors.count_of(coloring.colors[at]) >= limits.min_piece_size
    } by {
      a_color_has_a_whole_piece(graph, lefts, coloring.colors, at)
    }
  }
}

spec fn color_whole_pieces<E: Key + Copy + Owned>(
  edges: [Edge<E>],
  nodes: [Int],
  colors: [Int],
) -> Bool {
  colors.size == nodes.size and every i, a in nodes {
    every j, b in nodes {
      if are_joined(edges, nodes, a, b) { colors[i] == colors[j] }
    }
  }
}

proof fn a_piece_has_one_color<E: Key + Copy + Owned>(
  edges: [Edge<E>],
  nodes: [Int],
  colors: [Int],
) {
  require nodes.size <= Size.max_items(),
    colors.size == nodes.size,
    nodes.all_distinct(node => node)
  require every node in nodes { 0 <= node < Size.largest() }
  require every edge in edges {
    every i, a in nodes {
      every j, b in nodes {
        if edge.from == a and edge.to == b { colors[i] == colors[j] }
      }
    }
  }

  claim color_whole_pieces(edges, nodes, colors)

  prove every i, a in nodes {
    every j, b in nodes {
      if are_joined(edges, nodes, a, b) { colors[i] == colors[j] }
    }
  } by {
    part = nodes.filter(node => color_of(nodes, colors, node) == colors[i])
    prove every edge in edges {
      if nodes.has(edge.from) and nodes.has(edge.to) { part.has(edge.from) == part.has(edge.to) }
    }
  }
}

spec fn color_of(nodes: [Int], colors: [Int], node: Int) -> Int {
  opaque

  claim if colors.size == nodes.size and nodes.has(node) {
    any at in 0..nodes.size { nodes[at] == node and colors[at] == result }
  }

  colors.get(nodes.find(node) else 0) else 0
}

proof fn no_more_colors_than_pieces<N: Key + Copy + Owned, E: Key + Copy + Owned>(
  graph: Graph<N, E>,
  nodes: [Int],
  colors: [Int],
  end: Int,
) {
  require end >= 1, color_whole_pieces(graph.edges, nodes, colors)
  require every node in nodes { 0 <= node < graph.nodes.size }
  claim used(colors, end)
    <= range_list(0, graph.nodes.size).count(node => is_lowest_of_a_piece(graph, nodes, node))

  each_piece_has_a_lowest_node(graph, nodes)
  lowest = range_list(0, graph.nodes.size).filter(node => is_lowest_of_a_piece(graph, nodes, node))
  theirs = lowest.map(node => color_of(nodes, colors, node))
  prove every at in 0..nodes.size { theirs.has(colors[at]) } by {
    first = lowest_in_piece(graph, nodes, nodes[at])
    prove lowest.has(first) and nodes.has(first)
    prove color_of(nodes, colors, first) == colors[at]
  }

  used_is_a_count(colors, end)
  pigeonhole(range_list(1, end).filter(color => colors.has(color)), color => color, theirs)
}

proof fn a_color_has_a_whole_piece<N: Key + Copy + Owned, E: Key + Copy + Owned>(
  graph: Graph<N, E>,
  nodes: [Int],
  colors: [Int],
  at: Int,
) {
  require color_whole_pieces(graph.edges, nodes, colors), 0 <= at < nodes.size
  claim piece_size(graph, nodes, nodes[at]) <= colors.count_of(colors[at])

  piece = range_list(0, graph.nodes.size)
    .filter(other => are_joined(graph.edges, nodes, nodes[at], other))
  positions = range_list(0, colors.size).filter(i => colors.get(i) == colors[at])
  alike = positions.map(i => nodes.get(i) else 0)
  prove every other in piece { alike.has(other) } by {
    prove nodes.has(other) or is_cut_off(graph.edges, nodes, [other])
    prove nodes.has(other)
    if nodes.find(other) is some(i) { prove positions.has(i) }
  }

  counting_by_position(colors, colors[at], colors.size)
  pigeonhole(piece, node => node, alike)
}
