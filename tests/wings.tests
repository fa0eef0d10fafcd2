// A connected search of large graphs soon ends, though an unlike room cuts off some others.

import random
import subgraph { Edge, Graph, Pair, Search }
import ../bench/plans { floor_plan, remodeled, wing }
import ../bench/shapes { chain }
import ../rules/limits { one_piece }
import ../rules/pieces { pieces_of }
import ./finishing { expect_either_way_round }

test "a large plan has all of its wing, but not what's behind a strange room" {
  set_time_limit(120s)
  var rng = random.new(1)
  plan = floor_plan(edit rng, 100_000)
  rooms = wing(plan, 0, 60)
  annex = [Edge { from: 59, to: 60, key: 0 }, Edge { from: 60, to: 61, key: 0 }]
  expect_either_way_round(
    plan,
    Graph(rooms.nodes + [9, 0], rooms.edges + annex),
    one_piece,
    60,
    1000,
  )
}

test "a long chain matches a copy as far as the key that differs" {
  set_time_limit(120s)
  changed = chain(100_000, node => if node == 99_998 { 9 } else { node % 4 })
  expect_either_way_round(chain(100_000, node => node % 4), changed, one_piece, 99_998, 101_000)
}

// This takes quadratic time, so its steps aren't counted.
test "a repeating chain matches a copy as far as a node that has taken another's key" {
  set_time_limit(120s)
  changed = chain(2000, node => if node == 1998 { 0 } else { node % 4 })
  var search = Search(chain(2000, node => node % 4), changed, connected: true)
  answer = search.run()
  expect answer.pairs.size == 1998 and answer.is_largest()
  expect answer.left_only.nodes == [1998, 1999] and answer.right_only.nodes == [1998, 1999]
}

test "whichever room's key differs, the largest part takes about a step for each room" {
  var rng = random.new(u64(each(0..200)))
  (size, kinds) = (200 + rng.below(300), 1 + rng.below(5))
  plan = match rng.below(3) {
    0 => chain(size, room => room % kinds)
    1 => chain(size, room => room)
    else => floor_plan(edit rng, size)
  }

  var keys = copy plan.nodes, others = List.filled_by(size, room => Pair(room, room))
  keys[others.remove(rng.below(size)).left] = -1
  largest = pieces_of(plan, others)[0].size
  changed = remodeled(edit rng, Graph(keys, plan.edges), 0)
  expect_either_way_round(plan, changed, one_piece, largest, 2 * size)
}
