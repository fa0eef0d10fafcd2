// The two graphs, laid out for the search.

part proofs/sides

import ../rules/graphs { Graph }
import ../rules/mappings { Pair }
import ./anchors { find_anchor }
import ./links { Link, agree_both_ways, is_in_order, label_to }
import ./numbering { Node, is_linked, is_well_formed, links_among }
import ./runs { runs_of_sorted }
import ./surroundings { Surroundings, recurring, survey }
import ./twins { are_twins }

// The nodes at `start..end` in a side's `members`, which have a kind or a link in common.
pub data Group { label: Int, start: Int, end: Int }

// One of the two graphs. Each list of groups is in order of their labels.
pub data Side {
  node_count: Size,
  // Whether each node is in a known pair.
  is_pinned: List<Bool>,
  // Twins have the same family, and are next to each other in any group.
  family: List<Int>,
  surroundings: List<Surroundings>,
  // Its node of the pair that the search should start with.
  anchor: Int?,
  by_kind: List<Group>,
  // Each node's neighbors, grouped by how it's linked to them.
  by_link: List<List<Group>>,
  members: List<Int>,
  // What the other fields were made from.
  nodes: ProofOnly<List<Node>>,
}

// The positions of the two graphs, in any array that has an item for each.
pub const left = 0
pub const right = 1

pub type Sides = [Side; 2]

pub fn Side.nodes_in(self, group: Group) -> [Int] {
  claim result == nodes_of(@members, group)

  @members[group.start..group.end]
}

// The same as `nodes_in`, but for any group.
pub spec fn nodes_of(members: [Int], group: Group) -> [Int] {
  opaque
  if 0 <= group.start <= group.end <= members.size { members[group.start..group.end] } else { [] }
}

// Each group has every node with its label once, and has no others.
pub spec fn is_grouping(members: [Int], groups: [Group], labeled: [Link]) -> Bool {
  opaque
  (every j in 0..groups.size {
    every i in 0..j { groups[i].label < groups[j].label }
  })
    and (every group in groups { is_group(members, group, labeled) })
    and every link in labeled {
      any group in groups { group.label == link.label }
    }
}

pub spec fn is_group(members: [Int], group: Group, labeled: [Link]) -> Bool {
  0 <= group.start <= group.end <= members.size
    and have_label(nodes_of(members, group), group.label, labeled)
}

pub spec fn have_label(nodes: [Int], label: Int, labeled: [Link]) -> Bool {
  opaque
  nodes.all_distinct(node => node)
    and every node: Int { nodes.has(node) == (label_to(labeled, node) == label) }
}

// Gives each node its kind as a label.
pub spec fn kind_labels(nodes: [Node]) -> [Link] {
  opaque

  claim is_in_order(result)

  range_list(0, min(nodes.size, Size.max_items())).map(at => Link { to: at, label: nodes[at].kind })
}

pub spec fn Side.is_valid(self) -> Bool {
  is_well_formed(@nodes)
    and @node_count == @nodes.size
    and @is_pinned.size == @nodes.size
    and @family.size == @nodes.size
    and @surroundings.size == @nodes.size
    and @by_link.size == @nodes.size
    and is_grouping(@members, @by_kind, kind_labels(@nodes))
    and every at in 0..@nodes.size {
      @is_pinned[at] == @nodes[at].is_pinned
        and are_twins(@nodes, at, @family[at])
        and is_grouping(@members, @by_link[at], @nodes[at].links)
    }
}

pub spec fn are_valid(graphs: Sides) -> Bool {
  opaque
  graphs[left].is_valid()
    and graphs[right].is_valid()
    and agree_both_ways(links_among(graphs[left].nodes), links_among(graphs[right].nodes))
    and every a in graphs[left].nodes {
      every b in graphs[right].nodes {
        if a.kind == b.kind { a.is_pinned == b.is_pinned }
      }
    }
}

pub fn prepare<N: Key + Copy + Owned, E: Key + Copy + Owned>(
  left_graph: Graph<N, E>,
  right_graph: Graph<N, E>,
  known: [Pair] = [],
) -> Sides {
  claim are_valid(result)
  claim numbering.are_numbers_of(
    [result[left].nodes, result[right].nodes],
    left_graph,
    right_graph,
    known,
  )

  numbered = numbering.number(left_graph, right_graph, known)
  surveys = [survey(numbered[left]), survey(numbered[right])]
  anchor = find_anchor(numbered, surveys)
  [
    arrange(numbered[left], surveys[left], surveys[right], anchor?.left),
    arrange(numbered[right], surveys[right], surveys[left], anchor?.right),
  ]
}

fn arrange(nodes: [Node], own: [Surroundings], other: [Surroundings], anchor: Int?) -> Side {
  proved require is_well_formed(nodes) and own.size == nodes.size
  claim result.nodes == nodes and result.is_valid()

  family = twins.families(nodes)
  sort_keys = sort_keys_of(nodes, family, recurring(own, other), anchor)

  var members = List<Int>(), by_link = List<List<Group>>()
  by_kind = add_groups(edit members, kinds_of(nodes), sort_keys)
  for at, node in nodes {
    invariant is_grouping(members, by_kind, kind_labels(nodes)) and by_link.size == at
    invariant every i in 0..at { is_grouping(members, by_link[i], nodes[i].links) }

    spec earlier = members
    groups = add_groups(edit members, node.links, sort_keys)
    proof a_grouping_lasts(earlier, members, by_kind, kind_labels(nodes))

    by_link.push(groups)
  }

  Side {
    node_count: nodes.size,
    is_pinned: nodes.map(node => node.is_pinned),
    family,
    surroundings: own,
    anchor,
    by_kind,
    by_link,
    members,
    nodes: proof_only(nodes),
  }
}

type SortKey = (Bool, Bool, Int, Int)

// The search goes through a group in order. After the anchor come the nodes whose surroundings
// recur in the other graph, since they're likely to be in the shared core. Then it prefers those
// with the most neighbors, since pairing them rules out the most.
fn sort_keys_of(nodes: [Node], family: [Int], recurs: [Bool], anchor: Int?) -> List<SortKey> {
  first_family = anchor.map(node => family[node])
  List.filled_by(
    nodes.size,
    node => (first_family != family[node], not recurs[node], -nodes[node].links.size, family[node]),
  )
}

fn kinds_of(nodes: [Node]) -> List<Link> {
  claim result == kind_labels(nodes)

  List.filled_by(nodes.size, node => Link { to: node, label: nodes[node].kind })
}

// Each item of `labeled` is a node and its label.
fn add_groups(edit members: List<Int>, labeled: [Link], sort_keys: [SortKey]) -> List<Group> {
  proved require is_in_order(labeled)
  claim (old members).is_prefix_of(members) and is_grouping(members, result, labeled)

  sorted = by_label(labeled, sort_keys)
  runs = sorted.chunks_by(link => link.label)
  proof runs_are_groups(labeled, sorted, runs)

  var groups = List<Group>()
  for at, run in runs {
    invariant (old members).is_prefix_of(members) and groups.size == at

    spec earlier = members
    group = add_group(edit members, run)
    proof groups_keep_their_nodes(earlier, members)
    groups.push(group)
  }

  groups
}

fn by_label(labeled: [Link], sort_keys: [SortKey]) -> List<Link> {
  claim is_permutation(result, labeled)
  claim every j in 0..result.size {
    every i in 0..j { result[i].label <= result[j].label }
  }

  labeled.sorted_by(link => (link.label, sort_keys[link.to]))
}

fn add_group(edit members: List<Int>, run: [Link]) -> Group {
  claim (old members).is_prefix_of(members) and 0 <= result.start <= result.end <= members.size
  claim run.size > 0
    and result.label == run[0].label
    and nodes_of(members, result) == run.map(link => link.to)

  start = members.size
  for link in run { members.push(link.to) }
  Group { label: run[0].label, start, end: members.size }
}
