// Groups the nodes of one side that are still in play, by which are joined through such nodes.

part proofs/islands

import ./classes { Classes }
import ./numbering { is_linked }
import ./sides { Side, each_neighbor_has_a_group, nodes_of }

// The mainland has the nodes that are joined to some pair. The islands are numbered from 1.
pub const mainland = 0
const out_of_play = -1
const not_reached = Int.max_value()

pub data Islands { island_of: List<Int>, sizes: List<Int> }

// If `as_one` is true, all that's off the mainland counts as one island, which takes less time.
internal fn Islands.new(graph: Side, classes: Classes, side: Int, as_one: Bool) -> Islands {
  proved require graph.is_valid()
    and 0 <= side < 2
    and classes.class_of[side].size == graph.node_count
  claim result.fit(graph, classes, side)

  var island_of = List.filled(graph.node_count, out_of_play), pending = List<Int>()
  for node, class in classes.class_of[side] {
    invariant every other: Int { pending.has(other) == (island_of.get(other) == mainland) }

    if not classes.live.has(class) { continue }
    if class >= classes.first_adjacent {
      island_of[node] = mainland
      pending.push(node)
    } else {
      island_of[node] = not_reached
    }
  }

  flood(graph, mainland, edit island_of, edit pending)
  if as_one {
    for node in 0..graph.node_count { island_of[node] = min(island_of[node], 1) }
    return Islands { sizes: sizes_of(island_of, 2), island_of }
  }

  var count = 1
  for node in 0..graph.node_count {
    invariant every other, island in island_of {
      is_placed(classes, classes.class_of[side][other], island, count)
        and (other >= node or island != not_reached)
    }

    if island_of[node] != not_reached { continue }
    island_of[node] = count
    pending.push(node)
    flood(graph, count, edit island_of, edit pending)
    count += 1
  }

  Islands { sizes: sizes_of(island_of, count), island_of }
}

// Spreads an island from the pending nodes to all that they reach.
fn flood(graph: Side, island: Int, edit island_of: List<Int>, edit pending: List<Int>) {
  proved require graph.is_valid() and island >= mainland and are_explored(graph, island_of, pending)
  proved require every node in pending { island_of.get(node) == island }
  claim pending.is_empty()
    and are_explored(graph, island_of, [])
    and has_spread(old island_of, island_of, island)

  while pending.pop() is some(node) {
    invariant are_explored(graph, island_of, pending)
      and has_spread(old island_of, island_of, island)

    explore(graph, node, island, edit island_of, edit pending)
  }
}

// Adds a node's neighbors to its island, and makes them pending, unless they've been reached.
fn explore(
  graph: Side,
  node: Int,
  island: Int,
  edit island_of: List<Int>,
  edit pending: List<Int>,
) {
  proved require graph.is_valid()
  claim leads_no_higher(graph, island_of, node, island)
    and loses_none(old island_of, old pending, island_of, pending, island)

  for at, group in graph.by_link[node] {
    neighbors = graph.nodes_in(group)
    for i, next in neighbors {
      invariant loses_none(old island_of, old pending, island_of, pending, island)
      invariant every done in graph.by_link[node][..at] {
        are_reached(island_of, nodes_of(graph.members, done), island)
      }

      invariant are_reached(island_of, neighbors[..i], island)

      if island_of[next] > island {
        island_of[next] = island
        pending.push(next)
      }
    }
  }

  proof each_neighbor_has_a_group(graph, node)
}

fn sizes_of(island_of: [Int], count: Size) -> List<Int> {
  claim result.size == count and every island, size in result { size == island_of.count_of(island) }

  var sizes = List.filled(count, 0)
  for island in island_of {
    if island != out_of_play { sizes[island] += 1 }
  }

  sizes
}
