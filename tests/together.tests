// Tries all the options at once, since each shortcut of the search has to allow for the others.

import random
import subgraph { Pair, Search }
import ./model
import ./samples

test "after every step, the mapping is allowed and the bound is true" (seed: u64) {
  set_time_limit(120s)
  var rng = random.new(seed)
  left = samples.sparse(edit rng, 7)
  right = samples.sparse(edit rng, 6)
  mappings = model.all_mappings(left, right, connected: false)

  for known_count in 0..=3 {
    var known = rng.choice(mappings) else panic("the empty mapping is always valid")
    rng.shuffle(edit known)
    known.truncate(known_count)

    allowed = mappings.filter(pairs => known.all(pair => pairs.has(pair)))
    follow(Search(left, right, known), allowed)
    follow(
      Search(left, right, known, connected: true),
      allowed.filter(pairs => model.is_connected(left, pairs)),
    )

    limits = samples.any_limits(edit rng)
    follow(
      samples.limited(left, right, known, limits),
      allowed.filter(pairs => model.meets(limits, left, pairs)),
    )
  }
}

fn follow(take search: Search<Int, Int>, allowed: [List<Pair>]) {
  largest = allowed.map(pairs => pairs.size).max() else {
    expect search.run() fails :impossible
    return
  }

  fresh = copy search
  while search.best?.size != search.upper_bound {
    _ = search.run_steps(1) catch :not_yet {}
    saved = replace(edit search, fresh).save()
    search.restore(saved)
    expect search.upper_bound >= largest
    if search.best is some(pairs) { expect allowed.has(pairs) }
  }

  expect search.run().pairs.size == largest
}
