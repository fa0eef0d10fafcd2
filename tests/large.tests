import random
import subgraph { Graph, Pair, Search }
import ../bench/plans { floor_plan, remodeled, renumbered }
import ../bench/shapes { chain, clique_less_a_matching, grid }

test "a renumbered copy is found without backtracking, though all its keys are equal" {
  var rng = random.new(1)
  plan = floor_plan(edit rng, 1000, kinds: 1)
  var search = Search(plan, remodeled(edit rng, plan, 0), connected: each(true, false))
  expect search.run_steps(1000).pairs.size == 1000
}

test "limits don't make a renumbered copy take more steps" {
  var rng = random.new(1)
  plan = floor_plan(edit rng, 2000)
  var search = Search.with_limits(
    plan,
    remodeled(edit rng, plan, 0),
    max_pieces: each(1, 2, 5000),
    min_piece_size: each(1, 3, 2000),
  )
  expect search.run_steps(2000).pairs.size == 2000
}

test "lone rooms that the limits rule out aren't hoped for" {
  var rng = random.new(1)
  house = floor_plan(edit rng, 2000)
  plan = Graph(house.nodes + [0, 1, 2, 3], house.edges)
  other = remodeled(edit rng, plan, 0)
  var few = Search.with_limits(plan, other, max_pieces: 2)
  var large = Search.with_limits(plan, other, min_piece_size: 2)
  expect few.upper_bound == 2001 and few.run_steps(2001).is_largest()
  expect large.upper_bound == 2000 and large.run_steps(2000).is_largest()
  expect Search.with_limits(plan, other, min_piece_size: 2001).upper_bound == 0
}

test "a short run finds the core that five changes leave" {
  var rng = random.new(2)
  plan = floor_plan(edit rng, 1000)
  var search = Search(plan, remodeled(edit rng, plan, 5))

  // Leaving out the room that each changed door starts in gives a mapping of this size.
  expect search.run_steps(10_000).pairs.size >= 995
}

test "a dense graph whose nodes are nearly twins is quick to prepare" {
  set_time_limit(30s)
  dot: Graph<Int, Int> = Graph([0], [])
  expect Search(clique_less_a_matching(2000), dot).upper_bound == 1
}

test "a known pair doesn't slow a search whose nodes all have their own keys" {
  set_time_limit(30s)
  size = 200_000
  long = chain(size, node => node)
  var search = Search(long, long, [Pair(0, 0)])
  expect search.run().pairs.size == size
}

test "a large search that has backtracked carries on from its save" {
  var rng = random.new(3)
  plan = floor_plan(edit rng, 5000)
  var search = Search(plan, remodeled(edit rng, plan, 5), connected: each(true, false))
  var restored = copy search
  expect not search.run_steps(6000).is_largest()

  restored.restore(search.save())
  expect restored.run_steps(500) == search.run_steps(500) and restored.save() == search.save()
}

test "offering the renumbering of a grid ends its search in one step" {
  (left, pairs) = renumbered(grid(100))
  var search = Search(left, grid(100)), steps = 0
  expect not search.run_steps(each(0, 500)).is_largest()
  search.offer(pairs)
  answer = search.run_until(() => {
    steps += 1
    steps > 1
  })

  expect steps == 1 and answer.is_largest() and answer.pairs == pairs.sorted_by(pair => pair.left)
}
