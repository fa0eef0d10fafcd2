part of sides

proof fn groups_keep_their_nodes(earlier: [Int], members: [Int]) {
  require earlier.is_prefix_of(members)
  claim every group: Group {
    if group.end <= earlier.size { nodes_of(members, group) == nodes_of(earlier, group) }
  }
}

proof fn a_grouping_lasts(earlier: [Int], members: [Int], groups: [Group], labeled: [Link]) {
  require earlier.is_prefix_of(members), is_grouping(earlier, groups, labeled)
  claim is_grouping(members, groups, labeled)
}

proof fn a_run_is_a_group(labeled: [Link], sorted: [Link], label: Int) {
  require is_in_order(labeled), is_permutation(sorted, labeled)

  spec run = sorted.filter(link => link.label == label)
  claim have_label(run.map(link => link.to), label, labeled)

  permutation_distinct(sorted, labeled, link => link.to)
}

proof fn runs_are_groups(labeled: [Link], sorted: [Link], runs: [[Link]]) {
  require is_in_order(labeled), is_permutation(sorted, labeled)
  require every j in 0..sorted.size {
    every i in 0..j { sorted[i].label <= sorted[j].label }
  }

  require identical(runs, sorted.chunks_by(link => link.label))
  claim every run in runs {
    run.size > 0 and have_label(run.map(link => link.to), run[0].label, labeled)
  }

  claim every j in 0..runs.size {
    every i in 0..j { runs[i][0].label < runs[j][0].label }
  }

  claim every link in labeled {
    any run in runs { run[0].label == link.label }
  }

  runs_of_sorted(sorted, link => link.label)
  prove every run in runs { have_label(run.map(link => link.to), run[0].label, labeled) } by {
    a_run_is_a_group(labeled, sorted, run[0].label)
  }
}

pub proof fn labels_are_kinds(nodes: [Node]) {
  require nodes.size <= Size.max_items()
  claim every node: Int { label_to(kind_labels(nodes), node) == nodes.get(node)?.kind }
}

pub proof fn each_neighbor_has_a_group(graph: Side, node: Int) {
  require graph.is_valid(), 0 <= node < graph.by_link.size
  claim every other: Int {
    if is_linked(graph.nodes, node, other) {
      any group in graph.by_link[node] { nodes_of(graph.members, group).has(other) }
    }
  }
}
