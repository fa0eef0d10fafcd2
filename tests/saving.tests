import random
import subgraph { BadOffer, Conflict, Edge, Graph, Pair, Search }
import ../bench/plans { floor_plan }
import ../engine/checkpoints { Checkpoint }
import ./model
import ./samples { Change, Sample, chains, changed, outcome, path, same, word }

test "a restored search keeps pace with one in memory" (seed: u64, connected: Bool) {
  var rng = random.new(seed)
  left = samples.small(edit rng, 10)
  right = samples.small(edit rng, 10)
  known = List.filled_by(rng.below(3), node => Pair(node, node))
  fresh = Search(left, right, known, connected) catch _ { Search(left, right, [], connected) }

  var in_memory = copy fresh, saved = fresh.save()
  for _ in 0..30 {
    var restored = copy fresh
    restored.restore(saved)
    steps = rng.below(8)
    expect outcome(edit restored, steps) == outcome(edit in_memory, steps)
    saved = restored.save()
    expect saved == in_memory.save()
  }
}

test "a running search takes any real save, and ends up at the later of the two" (seed: u64) {
  var rng = random.new(seed)
  (left, right) = (samples.sparse(edit rng, 8), samples.sparse(edit rng, 8))
  connected = rng.below(2) == 0
  known = List.filled_by(rng.below(3), node => Pair(2 * node, 2 * node))
  fresh = Search(left, right, known, connected) catch Conflict(_) {
    Search(left, right, [], connected)
  }

  for _ in 0..10 {
    var search = copy fresh, other = copy fresh, unbroken = copy fresh
    (own_steps, other_steps) = (rng.below(40), rng.below(40))
    _ = outcome(edit search, own_steps)
    _ = outcome(edit other, other_steps)
    search.restore(other.save())
    expect outcome(edit search, 0) == outcome(edit unbroken, max(own_steps, other_steps))
    expect search.save() == unbroken.save()
  }
}

test "with limits, pausing and restoring change no answer" (seed: u64) {
  var rng = random.new(seed)
  (left, right) = (samples.sparse(edit rng, 12), samples.sparse(edit rng, 12))
  limits = samples.any_limits(edit rng)
  known = List.filled_by(rng.below(4), node => Pair(4 * node, 4 * node))
  fresh = samples.limited(left, right, known, limits) catch Conflict(_) {
    samples.limited(left, right, [], limits)
  }

  var paused = copy fresh, total = 0
  for _ in 0..25 {
    var restored = copy fresh, unbroken = copy fresh, behind = copy paused
    restored.restore(paused.save())
    steps = rng.below(8)
    total += steps
    answer = outcome(edit paused, steps)
    behind.restore(paused.save())
    expect outcome(edit restored, steps) == answer and restored.save() == paused.save()
    expect outcome(edit unbroken, total) == answer and outcome(edit behind, 0) == answer
  }
}

test "a save fits the same graphs with their keys renamed" {
  var search = chains(), renamed = Search(word("pqrXstXu"), word("pqrYstYu"))
  paused = search.run_steps(2)
  renamed.restore(search.save())
  expect renamed.run_steps(0) == paused
  answer = renamed.run()
  expect answer.pairs == same([0, 1, 2, 4, 5, 7]) and answer.is_largest()
}

test "a save fits the same known pairs, in another order and with a repeat" {
  var search = chains([0, 4]), reordered = chains([4, 0, 4])
  _ = search.run()
  reordered.restore(search.save())
  answer = reordered.run_steps(0)
  expect answer.pairs == same([0, 1, 2, 4, 5, 7]) and answer.is_largest()
}

test "known pairs that were found impossible still are after a restore" {
  var search = Search(word("NCCO"), word("NCCCO"), [Pair(0, 0), Pair(3, 4)], connected: true)
  var restored = copy search
  expect search.run() fails :impossible
  restored.restore(search.save())
  expect restored.run_steps(0) fails :impossible
  expect restored.upper_bound == 0
}

fn after_one_step() -> List<u8> {
  var search = Search(path(), path())
  _ = search.run_steps(1)
  search.save()
}

test "progress on another problem is refused" {
  bent = Graph.undirected([0, 0, 0], [(0, 1, 0), (0, 2, 0)])
  var search = each(
    Search(path(), bent),
    Search(path(), path(), [Pair(1, 1)]),
    Search(path(), path(), connected: true),
  )
  expect search.restore(after_one_step()) fails :other_search
}

test "progress on graphs of the same shape with other keys is refused" {
  line = Edge { from: 0, to: 1, key: 0 }
  graph = Graph([0, 0], [line])
  other = each(
    Graph([1, 1], [line]),
    Graph([0, 0], [Edge { ..line, key: 1 }]),
    Graph([0, 0], [Edge { ..line, is_directed: true }]),
    Graph([0, 0], [line, line]),
    Graph([0, 0], [line, Edge { ..line, to: 0 }, Edge { ..line, from: 1 }]),
  )

  // This bound would be false of the graph and itself.
  var unlike = Search(graph, other)
  expect unlike.run().upper_bound < 2

  var search = Search(graph, graph)
  expect search.restore(unlike.save()) fails :other_search
}

test "progress with other known pairs is refused" {
  ends = Search(path(), path(), [Pair(0, 0), Pair(2, 2)])
  known: List<Pair> = each([Pair(0, 2), Pair(2, 0)], [Pair(0, 0)], [])
  var search = Search(path(), path(), known)
  expect search.restore(ends.save()) fails :other_search
}

test "a known pair sets a search apart even if its nodes have no other partners" {
  chain = Graph.undirected([0, 1, 2], [(0, 1, 0), (1, 2, 0)])
  dots: Sample = Graph([0, 1, 2], [])
  var pinned = Search(chain, dots, [Pair(1, 1)]), search = Search(chain, dots)
  expect pinned.run().upper_bound == 1
  expect search.restore(pinned.save()) fails :other_search
  expect search.run().pairs.size == 2
}

test "a search takes no save that it wouldn't have made itself" (seed: u64) {
  var rng = random.new(seed)
  graph = samples.sparse(edit rng, 2 + rng.below(4))
  for change in Change.all {
    other = changed(edit rng, graph, change)
    for (left, right) in [(graph, other), (other, graph)] {
      steps = rng.below(12)
      var original = Search(graph, graph), own = Search(left, right), search = Search(left, right)
      _ = original.run_steps(steps)
      _ = own.run_steps(steps)
      search.restore(original.save()) catch :other_search { continue }
      expect original.save() == own.save() and search.run() == own.run()
    }
  }
}

test "progress that's cut short or has a flipped bit is refused" {
  var search = Search(path(), path())
  saved = after_one_step()
  for at in 0..saved.size {
    var flipped = copy saved
    flipped[at] ^= 1
    expect search.restore(flipped) fails :damaged
    expect search.restore(saved[..at]) fails :damaged
  }
}

test "an impossible path or mapping is refused, even with a good checksum" {
  real = checkpoints.decode(after_one_step())
  forged = each(
    Checkpoint { ..real, path: [Int.max_value()] },
    Checkpoint { ..real, path: [1, 1, 1, 1] },
    Checkpoint { ..real, record: [Pair(0, 0), Pair(1, 2)] },
    Checkpoint { ..real, record: [Pair(0, 0), Pair(0, 0)] },
    Checkpoint { ..real, record: [Pair(0, 9)] },
  )

  var search = Search(path(), path())
  expect search.restore(forged.encode()) fails :damaged
}

test "a save whose bound is below a mapping that the search has is refused" {
  var search = Search(path(), path(), each([Pair(0, 0)], [Pair(1, 1)]))
  _ = search.run_steps(each(0, 2))
  forged = Checkpoint { ..checkpoints.decode(search.save()), path: [], is_finished: true }
  expect search.restore(forged.encode()) fails :damaged
  expect search.run().pairs.size == 3
}

test "a save from further on is refused if it has lost a mapping that the search found" {
  var search = Search(path(), path())
  _ = search.run_steps(2)
  forged = Checkpoint { ..checkpoints.decode(search.save()), path: [2] }
  expect search.restore(forged.encode()) fails :damaged
}

test "a mapping that's above a forged bound is refused, as an offer or in a save" {
  var search = Search(path(), path()), offered = Search(path(), path())
  search.restore(Checkpoint { ..checkpoints.decode(search.save()), is_finished: true }.encode())
  before = search.run()
  offered.offer([Pair(0, 0)])
  expect search.offer([Pair(0, 0)]) fails BadOffer(:above_bound)
  expect search.restore(offered.save()) fails :damaged
  expect search.run() == before
}

test "forged saves give no bad mapping, and no bound that's below its mapping" (seed: u64) {
  has_offers = each(false, true)
  var rng = random.new(seed)
  (left, right) = (samples.sparse(edit rng, 5), samples.sparse(edit rng, 5))
  mappings = model.all_mappings(left, right, connected: false)
  for round in 0..20 {
    known = some_pairs(edit rng, mappings, 2)
    var search = if round < 10 {
      Search(left, right, known, connected: rng.below(2) == 0)
    } else {
      samples.limited(left, right, known, samples.any_limits(edit rng))
    }

    for _ in 0..10 {
      forged = Checkpoint {
        ..checkpoints.decode(search.save()),
        path: List.filled_by(rng.below(5), _ => rng.below(5) - 1),
        record: some_pairs(edit rng, mappings, 5),
        is_finished: rng.below(8) == 0,
      }

      search.restore(forged.encode()) catch :damaged {}
      if has_offers {
        search.offer(some_pairs(edit rng, mappings, 5)) catch BadOffer(_) {}
      }

      answer = search.run_steps(rng.below(8)) catch :not_yet | :impossible { continue }
      expect mappings.has(answer.pairs) and answer.pairs.size <= answer.upper_bound
      expect model.meets(search.problem.limits(), left, answer.pairs)
    }
  }
}

fn some_pairs(edit rng: random.Rng, mappings: [List<Pair>], most: Int) -> List<Pair> {
  mappings[rng.below(mappings.size)].first_items(rng.below(most + 1))
}

test "restoring older progress loses nothing" {
  var search = Search(path(), path())
  largest = search.run()
  latest = search.save()
  search.restore(after_one_step())
  expect search.save() == latest
  expect search.run_steps(0) == largest and search.run() == largest
}

// If this fails because the order of the search has changed, raise `tree_version`.
test "the tree still has the shape that saved searches rely on" {
  var rng = random.new(1)
  var search = Search(floor_plan(edit rng, 20, 2), floor_plan(edit rng, 20, 2), connected: true)
  _ = search.run_steps(300)
  expect checkpoints.decode(search.save()).path == [5, 2, 1, 1, 1, 1]
}
