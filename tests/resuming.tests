import random
import subgraph { Graph, Search }
import tasks
import ./model
import ./samples { Sample }

test "resuming closes in on the answer of an unbroken run" (seed: u64, connected: Bool) {
  var rng = random.new(seed)
  left = samples.small(edit rng, 8)
  right = samples.small(edit rng, 8)
  var search = Search(left, right, connected: connected)
  var unbroken = copy search
  largest = unbroken.run()

  var before = search.run_steps(0)
  while not before.is_largest() {
    after = search.run_steps(rng.below(5))
    expect model.is_valid(left, right, after.pairs)
    expect not connected or model.is_connected(left, after.pairs)
    expect before.pairs.size <= after.pairs.size <= largest.pairs.size
    expect before.upper_bound >= after.upper_bound >= largest.pairs.size
    before = after
  }

  expect before == largest and search.run() == largest
}

fn ring(size: Size) -> Sample {
  Graph.undirected(
    List.filled(size, 0),
    List.filled_by(size, node => (Int(node), (node + 1) % size, 0)),
  )
}

test "a search that has no time still gives a bound" {
  var search = Search(ring(9), ring(12))
  answer = search.run_steps(each(0, -1))
  expect answer.pairs == [] and answer.upper_bound == 9 and not answer.is_largest()
  expect search.run_steps(Int.max_value()).upper_bound == 8
}

test "a search stops at its deadline, and carries on later" {
  var search = Search(ring(9), ring(12))
  deadline = Clock.monotonic() + 3500ms
  answer = search.run_until(() => {
    _ = tasks.sleep(1s)
    Clock.monotonic() >= deadline
  })

  expect answer.pairs.size == 3
  expect search.run().pairs.size == 8
}
