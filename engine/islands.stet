// Groups the nodes of one side that are still in play, by which are joined through such nodes.

import ./classes { Classes }
import ./numbering { is_linked }
import ./sides { Side, nodes_of }

// The mainland has the nodes that are joined to some pair. The islands are numbered from 1.
pub const mainland = 0
const out_of_play = -1
const not_reached = Int.max_value()

pub data Islands { island_of: List<Int>, sizes: List<Int> }

internal fn Islands.new(graph: Side, classes: Classes, side: Int) -> Islands {
  proved require graph.is_valid()
    and 0 <= side < 2
    and classes.class_of[side].size == graph.node_count
  claim result.fit(graph, classes, side)

  var island_of = List.filled(graph.node_count, out_of_play), pending = List<Int>()
  for node, class in classes.class_of[side] {
    if not classes.live.has(class) { continue }
    if class >= classes.first_adjacent {
      island_of[node] = mainland
      pending.push(node)
    } else {
      island_of[node] = not_reached
    }
  }

  flood(graph, mainland, edit island_of, edit pending)
  var count = 1
  for node in 0..graph.node_count {
    if island_of[node] != not_reached { continue }
    island_of[node] = count
    pending.push(node)
    flood(graph, count, edit island_of, edit pending)
    count += 1
  }

  sizes = sizes_of(island_of, count)
  Islands { island_of, sizes }
}

// Spreads an island from the pending nodes to all that they reach.
fn flood(graph: Side, island: Int, edit island_of: List<Int>, edit pending: List<Int>) {
  while pending.pop() is some(node) {
    for group in graph.by_link[node] {
      for next in graph.nodes_in(group) {
        if island_of[next] > island {
          island_of[next] = island
          pending.push(next)
        }
      }
    }
  }
}

fn sizes_of(island_of: [Int], count: Size) -> List<Int> {
  var sizes = List.filled(count, 0)
  for island in island_of {
    if island != out_of_play { sizes[island] += 1 }
  }

  sizes
}

pub spec fn Islands.fit(self, graph: Side, classes: Classes, side: Int) -> Bool {
  0 <= side < 2
    and @sizes.size >= 1
    and @island_of.size == classes.class_of[side].size
    and (every island, size in @sizes { size == @island_of.count_of(island) })
    and (every node, class in classes.class_of[side] {
      @island_of[node] < @sizes.size
        and (@island_of[node] >= mainland) == classes.live.has(class)
        and (@island_of[node] <= mainland or class < classes.first_adjacent)
    })
    and every node, own in @island_of {
      every other, island in @island_of {
        if is_linked(graph.nodes, node, other) { island <= own }
      }
    }
}
