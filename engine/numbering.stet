// Replaces the user's keys by numbers, which are equal exactly when what they stand for is alike,
// whichever graph it's in.

import ../rules/graphs { Graph }
import ../rules/mappings { Pair }

// The label stands for all the edges between two nodes, as one of them sees those edges.
pub data Link { to: Int, label: Int }

// Only nodes of one kind can be partners. There's a link to each neighbor, in order of their
// positions.
pub data Node { kind: Int, is_pinned: Bool, links: List<Link> }

type Direction = undirected | outgoing | incoming

// An edge, as one of its nodes sees it.
data End { neighbor: Int, key: Int, direction: Direction }

// A node of a known pair is a pin, which is named by that pair's position. So a pin's kind is
// shared only by its partner, and nodes of one kind can't conflict with any known pair.
data Kind { key: Int, loops: Int?, pin: Int?, links_to_pins: List<(Int, Int)> }

// The numbers that have been given out so far.
type Numbering<N: Key + Copy + Owned, E: Key + Copy + Owned> {
  node_keys: Map<N, Int> = Map(),
  edge_keys: Map<E, Int> = Map(),
  links: Map<List<(Int, Direction)>, Int> = Map(),
  kinds: Map<Kind, Int> = Map(),
}

pub fn number<N: Key + Copy + Owned, E: Key + Copy + Owned>(
  left: Graph<N, E>,
  right: Graph<N, E>,
  known: [Pair] = [],
) -> [List<Node>; 2] {
  var numbering = Numbering<N, E> {}
  var left_pins = Map<Int, Int>(), right_pins = Map<Int, Int>()
  for pin, pair in known {
    left_pins[pair.left] = pin
    right_pins[pair.right] = pin
  }

  [numbering.nodes(left, left_pins), numbering.nodes(right, right_pins)]
}

fn number_of<T: Key + Copy + Owned>(edit numbers: Map<T, Int>, value: T) -> Int {
  next = numbers.size
  numbers.get_or_insert(value, next)
}

fn Numbering.nodes(edit self, graph: Graph<N, E>, pins: Map<Int, Int>) -> List<Node> {
  var nodes = List<Node>()
  for node, ends in @ends(graph) {
    var links = @links_of(ends)
    loops = links.first_where(link => link.to == node)?.label
    links.retain(link => link.to != node)

    kind = Kind {
      key: number_of(edit @node_keys, graph.nodes[node]),
      loops,
      pin: pins.get(node),
      links_to_pins: links.filter_map(link => (try pins.get(link.to), link.label)).sorted(),
    }

    nodes.push(Node { kind: number_of(edit @kinds, kind), is_pinned: pins.has(node), links })
  }

  nodes
}

// Returns the edges that meet at each node.
fn Numbering.ends(edit self, graph: Graph<N, E>) -> List<List<End>> {
  var ends = List.filled(graph.nodes.size, List<End>())
  for edge in graph.edges {
    key = number_of(edit @edge_keys, edge.key)
    leaving: Direction = if edge.is_directed { :outgoing } else { :undirected }
    arriving: Direction = if edge.is_directed { :incoming } else { :undirected }
    ends[edge.from].push(End { neighbor: edge.to, key, direction: leaving })
    ends[edge.to].push(End { neighbor: edge.from, key, direction: arriving })
  }

  ends
}

fn Numbering.links_of(edit self, ends: [End]) -> List<Link> {
  // Sorting makes a label independent of the order that parallel edges were listed in.
  sorted = ends.sorted_by(end => (end.neighbor, end.key, Int(end.direction)))

  var links = List<Link>()
  for bundle in sorted.chunks_by(end => end.neighbor) {
    label = number_of(edit @links, bundle.map(end => (end.key, end.direction)))
    links.push(Link { to: bundle[0].neighbor, label })
  }

  links
}
