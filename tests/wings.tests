// A connected search of large graphs soon ends, though an unlike room cuts off some others.

import random
import subgraph { Edge, Graph }
import ../bench/plans { chain, floor_plan, wing }
import ../rules/limits { one_piece }
import ./finishing { expect_either_way_round }

test "a large plan has all of its wing, but not what's behind a strange room" {
  set_time_limit(120s)
  var rng = random.new(1)
  plan = floor_plan(edit rng, 100_000)
  rooms = wing(plan, 0, 60)
  annex = [Edge { from: 59, to: 60, key: 0 }, Edge { from: 60, to: 61, key: 0 }]
  expect_either_way_round(
    plan,
    Graph(rooms.nodes + [9, 0], rooms.edges + annex),
    one_piece,
    60,
    1000,
  )
}

test "a long chain matches a copy as far as the key that differs" {
  set_time_limit(120s)
  changed = chain(100_000, node => if node == 99_998 { 9 } else { node % 4 })
  expect_either_way_round(chain(100_000, node => node % 4), changed, one_piece, 99_998, 101_000)
}
