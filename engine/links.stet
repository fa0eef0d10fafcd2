// Replaces all the edges between two nodes by one link. Two links get the same label exactly when
// their edges are alike, whichever graph they're in.

part proofs/links

import ../rules/graphs { Edge }
import ../rules/mappings { Pair, are_linked_alike, copies }
import ./numbers { Numbers }
import ./runs { runs_of_sorted }

// The label stands for all the edges between two nodes, as one of them sees those edges.
pub data Link { to: Int, label: Int }

// The links of each node, in order of their other ends. A node that has loops is linked to itself.
pub type Links = List<List<Link>>

type Direction = undirected | outgoing | incoming

// An edge, as one of its nodes sees it.
data End { neighbor: Int, key: Int, direction: Direction }

type Labels = Numbers<List<(Int, Direction)>>

pub spec fn label_to(links: [Link], to: Int) -> Int? {
  opaque

  claim if result is some(label) {
    any link in links { link.to == to and link.label == label }
  } else {
    every link in links { link.to != to }
  }

  links.first_where(link => link.to == to)?.label
}

pub spec fn is_in_order(links: [Link]) -> Bool {
  every j in 0..links.size {
    every i in 0..j { links[i].to < links[j].to }
  }
}

// The links are in order and stay inside the graph, and each has a matching one that leads back.
pub spec fn are_two_way(links: Links) -> Bool {
  opaque
  (every own in links {
    is_in_order(own) and every link in own { 0 <= link.to < links.size }
  })
    and (every a in 0..links.size {
      every b in 0..links.size {
        if label_to(links[a], b) is not none { label_to(links[b], a) is not none }
      }
    })
    and agree_both_ways(links, links)
}

// Two links that are alike from one end are alike from the other. The graphs may be the same one.
pub spec fn agree_both_ways(left: Links, right: Links) -> Bool {
  opaque
  every a in 0..left.size {
    every b in 0..left.size {
      every c in 0..right.size {
        every d in 0..right.size {
          if label_to(left[a], b) == label_to(right[c], d) {
            label_to(left[b], a) == label_to(right[d], c)
          }
        }
      }
    }
  }
}

pub spec fn cover<E: Key + Copy + Owned>(links: Links, edges: [Edge<E>]) -> Bool {
  every edge in edges {
    0 <= edge.from < links.size
      and 0 <= edge.to < links.size
      and label_to(links[edge.from], edge.to) is not none
      and label_to(links[edge.to], edge.from) is not none
  }
}

pub fn link_up(
  left_count: Size,
  left: [Edge<Int>],
  right_count: Size,
  right: [Edge<Int>],
) -> (Links, Links) {
  claim result.0.size == left_count and are_two_way(result.0) and cover(result.0, left)
  claim result.1.size == right_count and are_two_way(result.1)
  claim agree_both_ways(result.0, result.1)
  claim every a: Pair {
    every b: Pair {
      if 0 <= a.left < left_count
          and 0 <= a.right < right_count
          and (a.left == b.left) == (a.right == b.right)
          and are_linked_alike(left, right, a, b)
          and are_linked_alike(left, right, b, a) {
        label_to(result.0[a.left], b.left) == label_to(result.1[a.right], b.right)
      }
    }
  }

  var labels = Labels()
  left_ends = all_ends(left_count, left)
  left_links = all_links(edit labels, left_ends)
  right_ends = all_ends(right_count, right)
  right_links = all_links(edit labels, right_ends)

  proof links_are_two_way(labels, left, left_ends, left_links)
  proof links_cover_edges(labels, left, left_ends, left_links)
  proof alike_links_match(labels, left, left_ends, left_links, right, right_ends, right_links)
  proof links_agree_both_ways(labels, left, left_ends, left_links, right, right_ends, right_links)
  (left_links, right_links)
}

// Returns the edges that meet at each node.
fn all_ends(node_count: Size, edges: [Edge<Int>]) -> List<List<End>> {
  claim result.size == node_count and are_all_ends(result, edges)

  var ends = unsorted_ends(node_count, edges)
  for node in 0..node_count { sort(edit ends[node]) }

  ends
}

fn unsorted_ends(node_count: Size, edges: [Edge<Int>]) -> List<List<End>> {
  claim result.size == node_count
  claim every node in 0..node_count { are_ends_at(result[node], edges, node) }
  claim every edge in edges { 0 <= edge.from < node_count and 0 <= edge.to < node_count }

  var ends = List.filled(node_count, List<End>())
  for at, edge in edges {
    invariant every node in 0..node_count {
      every end: End {
        ends[node].count_of(end) == end_count(edges[..at], node, end)
      }
    }

    proof one_more_edge(edges, at)
    ends[edge.from].push(leaving(edge))
    ends[edge.to].push(arriving(edge))
  }

  ends
}

fn leaving(edge: Edge<Int>) -> End {
  End {
    neighbor: edge.to,
    key: edge.key,
    direction: if edge.is_directed { :outgoing } else { :undirected },
  }
}

fn arriving(edge: Edge<Int>) -> End {
  End {
    neighbor: edge.from,
    key: edge.key,
    direction: if edge.is_directed { :incoming } else { :undirected },
  }
}

// Sorting makes a label independent of the order that parallel edges were listed in.
fn sort(edit ends: List<End>) {
  claim is_sorted(ends) and is_permutation(ends, old ends)

  ends.sort_by(end => (end.neighbor, end.key, Int(end.direction)))
}

fn all_links(edit labels: Labels, ends: [List<End>]) -> Links {
  proved require every own in ends { is_sorted(own) }
  claim labels.extends(old labels) and are_all_labeled(result, ends, labels)

  var links = Links()
  for own in ends {
    found = links_of(edit labels, own)
    links.push(found)
  }

  links
}

fn links_of(edit labels: Labels, ends: [End]) -> List<Link> {
  proved require is_sorted(ends)
  claim labels.extends(old labels) and are_labeled(result, ends, labels)

  var links = List<Link>()
  runs = ends.chunks_by(end => end.neighbor)
  proof runs_are_bundles(ends, runs)
  for at, run in runs {
    invariant labels.extends(old labels) and links.size == at
    invariant every i in 0..at {
      links[i].to == runs[i][0].neighbor
        and labels.given.get(bundle(ends, links[i].to)) == links[i].label
    }

    label = labels.number(run.map(end => (end.key, end.direction)))
    links.push(Link { to: run[0].neighbor, label })
  }

  links
}
