// Chooses the search's first pair, which is its anchor. From a wrong one, a search may take
// exponential time to get back to its first choice. In a protein or a polymer, many places look the
// same for as far as their surroundings go, so this looks further. It only affects the order of the
// search, so it can't make an answer wrong.

import graph { UnionFind }
import ../rules/mappings { Pair }
import ./numbering { Node }
import ./surroundings { Surroundings, telling_hash, widened }

// Once it has visited this many nodes and links, it looks no further out. Otherwise a long chain
// would take quadratic time.
const max_visits = 1_000_000

data View {
  // The nodes of one graph that may still have a lookalike in the other.
  nodes: List<Int>,
  // How each node looks, and the size of the part that it's in.
  hashes: List<u64>,
  part_sizes: List<Int>,
}

// How many nodes of each graph have one hash, and the first that's in the largest of their parts.
data Lookalikes {
  counts: [Int; 2] = [0, 0],
  firsts: [Int; 2] = [0, 0],
  part_sizes: [Int; 2] = [0, 0],
}

// Returns a node's only possible pair, or else the two nodes that look the same furthest out. It
// looks where there's room for the largest piece.
pub fn find_anchor(graphs: [List<Node>; 2], surveys: [List<Surroundings>; 2]) -> Pair? {
  // Known pairs have to come first.
  if graphs[0].any(node => node.is_pinned) { return none }

  var views = [View(graphs[0], graphs[1]), View(graphs[1], graphs[0])]
  if likeliest(graphs, lookalikes(views), least_room: 1) is some(kind) and kind.pair_count() == 1 {
    return kind.first_pair()
  }

  for side in 0..2 {
    views[side].hashes = surveys[side].map(around => u64(telling_hash(around)))
  }

  furthest_alike(graphs, views)
}

fn View.new(nodes: [Node], others: [Node]) -> View {
  View {
    nodes: List.filled_by(nodes.size, node => Int(node)),
    hashes: nodes.map(node => u64(node.kind)),
    part_sizes: part_sizes(nodes, others),
  }
}

// A part is a group of nodes that are joined through nodes whose kinds the other graph has.
fn part_sizes(nodes: [Node], others: [Node]) -> List<Int> {
  kinds = Set.of(others.map(node => node.kind))
  is_shared = nodes.map(node => kinds.has(node.kind))
  var parts = UnionFind()
  for at, node in nodes {
    for link in node.links {
      if is_shared[at] and is_shared[link.to] { _ = parts.union(at, link.to) }
    }
  }

  roots = List.filled_by(nodes.size, node => parts.find(node))
  var sizes = List.filled(nodes.size, 0)
  for root in roots { sizes[root] += 1 }
  roots.map(root => sizes[root])
}

// Looks one link further out each time, until that shows no more differences.
fn furthest_alike(graphs: [List<Node>; 2], take views: [View; 2]) -> Pair? {
  var finalists = [List<Int>(), List<Int>()], room = 1, visits = 0, last_counts = (0, 0)
  loop {
    groups = lookalikes(views)
    group = likeliest(graphs, groups, room) else return Pair(
      try views[0].most_typical(finalists[0], groups),
      try views[1].most_typical(finalists[1], groups),
    )

    counts = (Int(groups.size), views.sum(view => view.nodes.size))
    if counts == last_counts or visits > max_visits { return group.first_pair() }
    (room, last_counts) = (group.room(), counts)

    for side in 0..2 {
      finalists[side] = views[side].nodes_like(group.firsts[side])
      visits += views[side].widen(graphs[side], groups)
    }
  }
}

fn View.nodes_like(self, first: Int) -> List<Int> {
  @nodes.filter(node => @hashes[node] == @hashes[first])
}

// Of nodes that looked the same until now, an odd one out is likely to be too near an end.
fn View.most_typical(self, nodes: [Int], groups: Map<u64, Lookalikes>) -> Int? {
  nodes.max_by(node => @group_of(node, groups).counts.sum())
}

fn View.group_of(self, node: Int, groups: Map<u64, Lookalikes>) -> Lookalikes {
  groups.get(@hashes[node]) else panic("each node in view has a group")
}

// Drops the nodes that have no lookalike, and returns how many nodes and links it then visits.
fn View.widen(edit self, graph: [Node], groups: Map<u64, Lookalikes>) -> Int {
  @nodes = @nodes.filter(node => @group_of(node, groups).pair_count() > 0)
  wider = @nodes.map(node => widened(@hashes[node], graph[node], @hashes))
  for at, node in @nodes { @hashes[node] = wider[at] }

  @nodes.sum(node => 1 + graph[node].links.size)
}

fn lookalikes(views: [View; 2]) -> Map<u64, Lookalikes> {
  var groups = Map<u64, Lookalikes>()
  for side, view in views {
    for node in view.nodes {
      edit group = groups.get_or_insert(view.hashes[node], Lookalikes {})
      group.counts[side] += 1
      if view.part_sizes[node] > group.part_sizes[side] {
        (group.firsts[side], group.part_sizes[side]) = (node, view.part_sizes[node])
      }
    }
  }

  groups
}

// The group that has the most room, then the fewest pairs to choose from, and then the busiest
// nodes.
fn likeliest(
  graphs: [List<Node>; 2],
  groups: Map<u64, Lookalikes>,
  least_room: Int,
) -> Lookalikes? {
  groups.values()
    .filter(group => group.room() >= least_room)
    .min_by(group => (-group.room(), group.pair_count(), -graphs[0][group.firsts[0]].links.size))
}

// A piece that has its first pair can be no larger than this.
fn Lookalikes.room(self) -> Int { min(@part_sizes[0], @part_sizes[1]) }

fn Lookalikes.pair_count(self) -> Int { @counts[0] * @counts[1] }

fn Lookalikes.first_pair(self) -> Pair { Pair(@firsts[0], @firsts[1]) }
