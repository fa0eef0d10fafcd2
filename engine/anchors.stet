// Chooses the search's first pair, which is its anchor. From a wrong one, a search may take
// exponential time to get back to its first choice. In a protein or a polymer, many places look the
// same for as far as their surroundings go, so this looks further. It only affects the order of the
// search, so it can't make an answer wrong.

import graph { UnionFind }
import ../rules/mappings { Pair }
import ./numbering { Node }
import ./sides { left, right }
import ./surroundings { Surroundings, telling_hash, widened }

// Once it has visited this many nodes and links, it looks no further out. Otherwise a long chain
// would take quadratic time.
const max_visits = 1_000_000

type Graphs = [List<Node>; 2]

// For each node of each graph, the size of the part that it's in.
type PartSizes = [List<Int>; 2]

// The nodes of both graphs, grouped by how they look.
type Comparison {
  graphs: read Graphs,
  part_sizes: read PartSizes,
  views: [View; 2],
  groups: Groups,
  // How many nodes and links it has visited, in looking further out.
  visits: Int = 0,
}

data View {
  // How each node of one graph looks.
  hashes: List<u64>,
  // The nodes that may still have a lookalike in the other graph.
  nodes: List<Int>,
}

type Groups = Map<u64, Lookalikes>

// How many nodes of each graph have one hash, and the first that's in the largest of their parts.
data Lookalikes {
  counts: [Int; 2] = [0, 0],
  firsts: [Int; 2] = [0, 0],
  part_sizes: [Int; 2] = [0, 0],
}

// Returns a node's only possible pair, or else the two nodes that look the same furthest out. It
// looks where there's room for the largest piece.
pub fn find_anchor(graphs: [List<Node>; 2], surveys: [List<Surroundings>; 2]) -> Pair? {
  // Known pairs have to come first.
  if graphs[left].any(node => node.is_pinned) { return none }

  sizes = [part_sizes(graphs[left], graphs[right]), part_sizes(graphs[right], graphs[left])]
  by_kind = [View.of_kinds(graphs[left]), View.of_kinds(graphs[right])]
  if Comparison(graphs, sizes, by_kind).only_pair() is some(pair) { return pair }

  by_surroundings = [View.of_surroundings(surveys[left]), View.of_surroundings(surveys[right])]
  Comparison(graphs, sizes, by_surroundings).furthest_alike()
}

// A part is a group of nodes that are joined through nodes whose kinds the other graph has.
fn part_sizes(nodes: [Node], others: [Node]) -> List<Int> {
  kinds = Set.of(others.map(node => node.kind))
  is_shared = nodes.map(node => kinds.has(node.kind))
  var parts = UnionFind()
  for at, node in nodes {
    for link in node.links {
      if is_shared[at] and is_shared[link.to] { _ = parts.union(at, link.to) }
    }
  }

  roots = List.filled_by(nodes.size, node => parts.find(node))
  var sizes = List.filled(nodes.size, 0)
  for root in roots { sizes[root] += 1 }
  roots.map(root => sizes[root])
}

fn Comparison.new(graphs: Graphs, sizes: PartSizes, take views: [View; 2]) -> Comparison {
  Comparison { graphs, part_sizes: sizes, groups: lookalikes(views, sizes), views }
}

// The likeliest group's pair, if it has just one.
fn Comparison.only_pair(self) -> Pair? {
  group = try @likeliest(least_room: 1)
  if group.pair_count() == 1 { group.first_pair() } else { none }
}

// Looks one link further out each time. If that stops showing differences, the answer is the
// likeliest group's first pair. If it leaves no lookalikes with as much room, the answer comes from
// the last group that had it.
fn Comparison.furthest_alike(take self) -> Pair? {
  var group = try @likeliest(least_room: 1)
  while @visits <= max_visits {
    finalists = @members_of(group)
    shows_more = @widen()
    match @likeliest(least_room: group.room()) {
      some(next) => group = next
      none => return @most_typical_pair(finalists)
    }

    if not shows_more { break }
  }

  group.first_pair()
}

// The group that has the most room, then the fewest pairs to choose from, and then the busiest
// nodes.
fn Comparison.likeliest(self, least_room: Int) -> Lookalikes? {
  nodes = @graphs[left]
  @groups.values()
    .filter(group => group.room() >= least_room)
    .min_by(group => (-group.room(), group.pair_count(), -nodes[group.firsts[left]].links.size))
}

fn Comparison.members_of(self, group: Lookalikes) -> [List<Int>; 2] {
  [@views[left].nodes_like(group.firsts[left]), @views[right].nodes_like(group.firsts[right])]
}

fn Comparison.most_typical_pair(self, finalists: [List<Int>; 2]) -> Pair? {
  Pair(
    try @views[left].most_typical(finalists[left], @groups),
    try @views[right].most_typical(finalists[right], @groups),
  )
}

// Looks one link further out, and returns whether that split a group or dropped a node.
fn Comparison.widen(edit self) -> Bool {
  before = (@groups.size, @node_count())
  for side in [left, right] { @visits += @views[side].widen(@graphs[side], @groups) }
  @groups = lookalikes(@views, @part_sizes)
  (@groups.size, @node_count()) != before
}

fn Comparison.node_count(self) -> Int { @views.sum(view => view.nodes.size) }

fn View.new(take hashes: List<u64>) -> View {
  View { nodes: List.filled_by(hashes.size, node => Int(node)), hashes }
}

fn View.of_kinds(nodes: [Node]) -> View { View(nodes.map(node => u64(node.kind))) }

fn View.of_surroundings(survey: [Surroundings]) -> View {
  View(survey.map(around => u64(telling_hash(around))))
}

fn View.nodes_like(self, first: Int) -> List<Int> {
  @nodes.filter(node => @hashes[node] == @hashes[first])
}

// Of nodes that looked the same until now, an odd one out is likely to be too near an end.
fn View.most_typical(self, nodes: [Int], groups: Groups) -> Int? {
  nodes.max_by(node => @group_of(node, groups).counts.sum())
}

fn View.group_of(self, node: Int, groups: Groups) -> Lookalikes {
  groups.get(@hashes[node]) else panic("each node in view has a group")
}

// Drops the nodes that have no lookalike, and returns how many nodes and links it then visits.
fn View.widen(edit self, graph: [Node], groups: Groups) -> Int {
  @nodes = @nodes.filter(node => @group_of(node, groups).pair_count() > 0)
  wider = @nodes.map(node => widened(@hashes[node], graph[node], @hashes))
  for at, node in @nodes { @hashes[node] = wider[at] }

  @nodes.sum(node => 1 + graph[node].links.size)
}

fn lookalikes(views: [View; 2], sizes: PartSizes) -> Groups {
  var groups = Groups()
  for side, view in views {
    for node in view.nodes {
      edit group = groups.get_or_insert(view.hashes[node], Lookalikes {})
      group.counts[side] += 1
      if sizes[side][node] > group.part_sizes[side] {
        (group.firsts[side], group.part_sizes[side]) = (node, sizes[side][node])
      }
    }
  }

  groups
}

// A piece that has its first pair can be no larger than this.
fn Lookalikes.room(self) -> Int { min(@part_sizes[left], @part_sizes[right]) }

fn Lookalikes.pair_count(self) -> Int { @counts[left] * @counts[right] }

fn Lookalikes.first_pair(self) -> Pair { Pair(@firsts[left], @firsts[right]) }
