// The two graphs, laid out for the search.

import ../rules/graphs { Graph }
import ../rules/mappings { Pair }
import ./numbering { Node, is_well_formed }
import ./surroundings { Surroundings, recurring, survey }
import ./twins

// The nodes at `start..end` in a side's `members`, which have a kind or a link in common.
pub data Group { label: Int, start: Int, end: Int }

// One of the two graphs. Each list of groups is in order of their labels.
pub data Side {
  node_count: Size,
  // Whether each node is in a known pair.
  is_pinned: List<Bool>,
  // Twins have the same family, and are next to each other in any group.
  family: List<Int>,
  surroundings: List<Surroundings>,
  by_kind: List<Group>,
  // Each node's neighbors, grouped by how it's linked to them.
  by_link: List<List<Group>>,
  members: List<Int>,
}

// The positions of the two graphs, in any array that has an item for each.
pub const left = 0
pub const right = 1

pub type Sides = [Side; 2]

pub fn Side.nodes_in(self, group: Group) -> [Int] { @members[group.start..group.end] }

pub fn prepare<N: Key + Copy + Owned, E: Key + Copy + Owned>(
  left_graph: Graph<N, E>,
  right_graph: Graph<N, E>,
  known: [Pair] = [],
) -> Sides {
  numbered = numbering.number(left_graph, right_graph, known)
  surveys = [survey(numbered[left]), survey(numbered[right])]
  [
    arrange(numbered[left], surveys[left], surveys[right]),
    arrange(numbered[right], surveys[right], surveys[left]),
  ]
}

// The search goes through a group in order. The nodes whose surroundings recur in the other graph
// come first, since they're likely to be in the shared core. Then it prefers those with the most
// neighbors, since pairing them rules out the most.
fn arrange(nodes: [Node], own: [Surroundings], other: [Surroundings]) -> Side {
  proved require is_well_formed(nodes)

  recurs = recurring(own, other)
  family = twins.families(nodes)
  ranks =
    List.filled_by(nodes.size, node => (not recurs[node], -nodes[node].links.size, family[node]))

  var members = List<Int>()
  by_kind =
    add_groups(edit members, List.filled_by(nodes.size, node => (node, nodes[node].kind)), ranks)
  by_link = nodes.map(
    node => add_groups(edit members, node.links.map(link => (link.to, link.label)), ranks)
  )
  Side {
    node_count: nodes.size,
    is_pinned: nodes.map(node => node.is_pinned),
    family,
    surroundings: own,
    by_kind,
    by_link,
    members,
  }
}

// Each item of `labeled` is a node and its label.
fn add_groups(
  edit members: List<Int>,
  take labeled: List<(Int, Int)>,
  ranks: [(Bool, Int, Int)],
) -> List<Group> {
  labeled.sort_by(((node, label)) => (label, ranks[node]))

  var groups = List<Group>()
  for run in labeled.chunks_by(((_, label)) => label) {
    groups.push(Group { label: run[0].1, start: members.size, end: members.size + run.size })
    for (node, _) in run { members.push(node) }
  }

  groups
}
