// Checks that an easy search is quick. This counts steps, so the machine's speed doesn't matter.

import subgraph { Answer, Search }
import ../rules/limits { Limits }
import ./samples { Sample }

// Runs a search to its end, which mustn't take more than this many steps.
pub fn finished(take search: Search<Int, Int>, max_steps: Int) -> Answer {
  var steps = 0
  answer = search.run_until(() => {
    steps += 1
    steps > max_steps
  })

  expect answer.pairs.size == answer.upper_bound
  expect steps <= max_steps
  answer
}

pub fn expect_either_way_round(a: Sample, b: Sample, limits: Limits, size: Int, max_steps: Int) {
  expect finished(samples.limited(a, b, [], limits), max_steps).pairs.size == size
  expect finished(samples.limited(b, a, [], limits), max_steps).pairs.size == size
}

// Moves the search into a new one at each of four pauses.
pub fn expect_across_saves(fresh: Search<Int, Int>, size: Int, max_steps: Int) {
  var search = copy fresh, taken = 0
  for total in [10, 100, 1000, 10_000] {
    before = search.run_steps(0)
    after = search.run_steps(total - replace(edit taken, total))
    expect before.pairs.size <= after.pairs.size
    expect before.upper_bound >= after.upper_bound >= size

    saved = replace(edit search, fresh).save()
    search.restore(saved)
    expect search.run_steps(0) == after
  }

  answer = finished(search, max_steps)
  expect answer.pairs.size == size and answer == finished(fresh, max_steps)
}
