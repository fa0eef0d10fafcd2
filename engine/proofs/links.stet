part of links

// How many of the edges have this end at the node. An undirected loop has two there.
spec fn end_count(edges: [Edge<Int>], node: Int, end: End) -> Int {
  opaque
  End { neighbor, key, direction } = end
  match direction {
    :outgoing => copies(edges, Edge { from: node, to: neighbor, key, is_directed: true })
    :incoming => copies(edges, Edge { from: neighbor, to: node, key, is_directed: true })
    :undirected if node == neighbor => 2 * copies(edges, Edge { from: node, to: node, key })
    :undirected => copies(edges, Edge { from: node, to: neighbor, key })
  }
}

spec fn are_ends_at(ends: [End], edges: [Edge<Int>], node: Int) -> Bool {
  opaque
  every end: End { ends.count_of(end) == end_count(edges, node, end) }
}

spec fn is_sorted(ends: [End]) -> Bool {
  opaque
  every j in 0..ends.size {
    every i in 0..j {
      (ends[i].neighbor, ends[i].key, Int(ends[i].direction))
        <= (ends[j].neighbor, ends[j].key, Int(ends[j].direction))
    }
  }
}

spec fn are_all_ends(ends: [List<End>], edges: [Edge<Int>]) -> Bool {
  (every node in 0..ends.size {
    is_sorted(ends[node]) and are_ends_at(ends[node], edges, node)
  }) and every edge in edges { 0 <= edge.from < ends.size and 0 <= edge.to < ends.size }
}

// The edges to one neighbor.
spec fn bundle(ends: [End], to: Int) -> List<(Int, Direction)> {
  opaque

  claim (result.size == 0) == every end in ends { end.neighbor != to }

  ends.filter(end => end.neighbor == to).map(end => (end.key, end.direction))
}

spec fn are_labeled(links: [Link], ends: [End], labels: Labels) -> Bool {
  opaque
  is_in_order(links)
    and (every link in links {
      bundle(ends, link.to).size > 0 and labels.given.get(bundle(ends, link.to)) == link.label
    })
    and every end in ends { label_to(links, end.neighbor) is not none }
}

spec fn are_all_labeled(links: Links, ends: [List<End>], labels: Labels) -> Bool {
  links.size == ends.size
    and every node in 0..ends.size { are_labeled(links[node], ends[node], labels) }
}

proof fn one_more_edge(edges: [Edge<Int>], at: Int) {
  require 0 <= at < edges.size
  claim every node: Int {
    every end: End {
      end_count(edges[..at + 1], node, end)
        == end_count(edges[..at], node, end)
          + Int(node == edges[at].from and end == leaving(edges[at]))
          + Int(node == edges[at].to and end == arriving(edges[at]))
    }
  }
}

proof fn runs_are_bundles(ends: [End], runs: [[End]]) {
  require is_sorted(ends), identical(runs, ends.chunks_by(end => end.neighbor))
  claim every run in runs {
    run.size > 0 and run.map(end => (end.key, end.direction)) == bundle(ends, run[0].neighbor)
  }

  claim every j in 0..runs.size {
    every i in 0..j { runs[i][0].neighbor < runs[j][0].neighbor }
  }

  claim every end in ends {
    any run in runs { run[0].neighbor == end.neighbor }
  }

  runs_of_sorted(ends, end => end.neighbor)
}

proof fn bundle_counts(ends: [End], end: End) {
  decreases ends.size
  claim bundle(ends, end.neighbor).count_of((end.key, end.direction)) == ends.count_of(end)

  // An importer's proof has to find this again, and doesn't without these steps.
  if ends.last() is some(last) {
    rest = ends[..ends.size - 1]
    bundle_counts(rest, end)
    prove bundle(ends, end.neighbor)
      == bundle(rest, end.neighbor)
        + if last.neighbor == end.neighbor { [(last.key, last.direction)] } else { [] }
  }
}

proof fn bundle_is_sorted(ends: [End], to: Int) {
  require is_sorted(ends)

  spec found = bundle(ends, to)
  claim every j in 0..found.size {
    every i in 0..j { not comes_before(found[j], found[i]) }
  }
}

spec fn comes_before(a: (Int, Direction), b: (Int, Direction)) -> Bool {
  a.0 < b.0 or (a.0 == b.0 and Int(a.1) < Int(b.1))
}

// The edges from `a.left` to `b.left` are like those from `a.right` to `b.right`.
spec fn have_same_ends(left: [Edge<Int>], right: [Edge<Int>], a: Pair, b: Pair) -> Bool {
  opaque
  every key: Int {
    every direction: Direction {
      end_count(left, a.left, End { neighbor: b.left, key, direction })
        == end_count(right, a.right, End { neighbor: b.right, key, direction })
    }
  }
}

proof fn bundles_match(
  left: [Edge<Int>],
  left_ends: [End],
  right: [Edge<Int>],
  right_ends: [End],
  a: Pair,
  b: Pair,
) {
  require is_sorted(left_ends), are_ends_at(left_ends, left, a.left)
  require is_sorted(right_ends), are_ends_at(right_ends, right, a.right)

  spec own = bundle(left_ends, b.left)
  spec other = bundle(right_ends, b.right)
  claim (own == other) == have_same_ends(left, right, a, b)

  prove every key: Int {
    every direction: Direction {
      own.count_of((key, direction))
          == end_count(left, a.left, End { neighbor: b.left, key, direction })
        and other.count_of((key, direction))
          == end_count(right, a.right, End { neighbor: b.right, key, direction })
    }
  } by {
    bundle_counts(left_ends, End { neighbor: b.left, key, direction })
  }

  if have_same_ends(left, right, a, b) {
    bundle_is_sorted(left_ends, b.left)
    permutation_sorted(own, other, comes_before)
  }
}

proof fn labels_match(
  labels: Labels,
  left_ends: [End],
  left_links: [Link],
  right_ends: [End],
  right_links: [Link],
  b: Pair,
) {
  require are_labeled(left_links, left_ends, labels), are_labeled(right_links, right_ends, labels)
  claim (label_to(left_links, b.left) == label_to(right_links, b.right))
    == (bundle(left_ends, b.left) == bundle(right_ends, b.right))
}

proof fn ends_match(left: [Edge<Int>], right: [Edge<Int>], a: Pair, b: Pair) {
  require (a.left == b.left) == (a.right == b.right)
  require are_linked_alike(left, right, a, b), are_linked_alike(left, right, b, a)
  claim have_same_ends(left, right, a, b)
}

proof fn alike_links_match(
  labels: Labels,
  left: [Edge<Int>],
  left_ends: [List<End>],
  left_links: Links,
  right: [Edge<Int>],
  right_ends: [List<End>],
  right_links: Links,
) {
  require are_all_ends(left_ends, left), are_all_labeled(left_links, left_ends, labels)
  require are_all_ends(right_ends, right), are_all_labeled(right_links, right_ends, labels)
  claim every a: Pair {
    every b: Pair {
      if 0 <= a.left < left_ends.size
          and 0 <= a.right < right_ends.size
          and (a.left == b.left) == (a.right == b.right)
          and are_linked_alike(left, right, a, b)
          and are_linked_alike(left, right, b, a) {
        label_to(left_links[a.left], b.left) == label_to(right_links[a.right], b.right)
      }
    }
  } by {
    ends_match(left, right, a, b)
    bundles_match(left, left_ends[a.left], right, right_ends[a.right], a, b)
  }
}

spec fn Direction.reversed(self) -> Direction {
  match self {
    :undirected => :undirected
    :outgoing => :incoming
    :incoming => :outgoing
  }
}

proof fn an_end_has_another(
  edges: [Edge<Int>],
  node: Int,
  neighbor: Int,
  key: Int,
  direction: Direction,
) {
  claim end_count(edges, node, End { neighbor, key, direction })
    == end_count(edges, neighbor, End { neighbor: node, key, direction: direction.reversed() })
}

proof fn links_stay_inside(
  labels: Labels,
  edges: [Edge<Int>],
  ends: [List<End>],
  links: Links,
  node: Int,
) {
  require are_all_ends(ends, edges), are_all_labeled(links, ends, labels), 0 <= node < ends.size
  claim is_in_order(links[node]) and every link in links[node] { 0 <= link.to < links.size }

  prove every end in ends[node] {
    ends[node].count_of(end) > 0 and end_count(edges, node, end) > 0
  }
}

proof fn a_link_leads_back(
  labels: Labels,
  edges: [Edge<Int>],
  ends: [List<End>],
  links: Links,
  a: Size,
  b: Size,
) {
  require are_all_ends(ends, edges), are_all_labeled(links, ends, labels)
  require a < links.size, b < links.size, label_to(links[a], b) is not none
  claim label_to(links[b], a) is not none

  if ends[a].first_where(end => end.neighbor == b) is some(end) {
    an_end_has_another(edges, a, b, end.key, end.direction)
    prove ends[b].count_of(End { neighbor: a, key: end.key, direction: end.direction.reversed() })
      > 0
  }
}

proof fn links_are_two_way(labels: Labels, edges: [Edge<Int>], ends: [List<End>], links: Links) {
  require are_all_ends(ends, edges),
    are_all_labeled(links, ends, labels),
    links.size <= Size.max_items()
  claim are_two_way(links)

  prove every node in 0..links.size {
    is_in_order(links[node]) and every link in links[node] { 0 <= link.to < links.size }
  } by {
    links_stay_inside(labels, edges, ends, links, node)
  }

  prove every a in 0..links.size {
    every b in 0..links.size {
      if label_to(links[a], b) is not none { label_to(links[b], a) is not none }
    }
  } by {
    a_link_leads_back(labels, edges, ends, links, a, b)
  }

  links_agree_both_ways(labels, edges, ends, links, edges, ends, links)
}

proof fn links_agree_both_ways(
  labels: Labels,
  left: [Edge<Int>],
  left_ends: [List<End>],
  left_links: Links,
  right: [Edge<Int>],
  right_ends: [List<End>],
  right_links: Links,
) {
  require are_all_ends(left_ends, left), are_all_labeled(left_links, left_ends, labels)
  require are_all_ends(right_ends, right), are_all_labeled(right_links, right_ends, labels)
  require left_links.size <= Size.max_items(), right_links.size <= Size.max_items()
  claim agree_both_ways(left_links, right_links)

  prove every a in 0..left_links.size {
    every b in 0..left_links.size {
      every c in 0..right_links.size {
        every d in 0..right_links.size {
          (label_to(left_links[a], b) == label_to(right_links[c], d))
            == have_same_ends(left, right, Pair { left: a, right: c }, Pair { left: b, right: d })
        }
      }
    }
  } by {
    (near, far) = (Pair { left: a, right: c }, Pair { left: b, right: d })

    // A label stands for one bundle, and a bundle for how many ends there are of each sort.
    labels_match(labels, left_ends[a], left_links[a], right_ends[c], right_links[c], far)
    bundles_match(left, left_ends[a], right, right_ends[c], near, far)
  }

  // Alike edges are alike from their other ends too.
  prove every a: Pair {
    every b: Pair {
      if have_same_ends(left, right, a, b) { have_same_ends(left, right, b, a) }
    }
  }
}

proof fn links_cover_edges(labels: Labels, edges: [Edge<Int>], ends: [List<End>], links: Links) {
  require are_all_ends(ends, edges), are_all_labeled(links, ends, labels)
  claim cover(links, edges)

  prove every edge in edges {
    ends[edge.from].count_of(leaving(edge)) > 0 and ends[edge.to].count_of(arriving(edge)) > 0
  }
}
