import random
import subgraph { Conflict, Graph, Pair, Search }
import ./model
import ./samples { Sample, path }

test "known pairs are kept, unless no mapping has them" (seed: u64, connected: Bool) {
  var rng = random.new(seed)
  left = samples.small(edit rng, 6)
  right = samples.small(edit rng, 6)
  if left.nodes.is_empty() or right.nodes.is_empty() { return }

  all = model.all_mappings(left, right, connected)
  for count in 1..=3 {
    known =
      List.filled_by(count, _ => Pair(rng.below(left.nodes.size), rng.below(right.nodes.size)))
    allowed = all.filter(pairs => known.all(pair => pairs.has(pair)))
    var search = Search(left, right, known, connected) catch _ {
      expect not model.is_valid(left, right, Set.of(known).keys())
      continue
    }

    if allowed.is_empty() {
      expect search.run() fails :impossible
      continue
    }

    if not connected or model.is_connected(left, known) {
      expect allowed.has(search.run_steps(rng.below(4)).pairs)
    }

    answer = search.run()
    expect allowed.has(answer.pairs) and answer.is_largest()
    expect allowed.all(pairs => pairs.size <= answer.pairs.size)
  }
}

test "a known pair is kept even if it costs a larger mapping" {
  var search = Search(path(), path(), known: [Pair(0, 1)])
  expect search.run().pairs == [Pair(0, 1), Pair(1, 0)]
}

test "a pair that's given twice counts once" {
  var search = Search(path(), path(), known: [Pair(2, 0), Pair(0, 2), Pair(2, 0)])
  expect search.run_steps(0).pairs == [Pair(0, 2), Pair(2, 0)]
  expect search.run().pairs == [Pair(0, 2), Pair(1, 1), Pair(2, 0)]
}

// This wouldn't compile if a search with no limits could fail in another way.
fn prepared(graph: Sample, known: [Pair]) -> Search<Int, Int> fails Conflict {
  Search(graph, graph, known)
}

expect prepared(path(), [Pair(0, 3)]) fails :no_such_node(_)

test "a refusal names the pairs that conflict" {
  known = [Pair(0, 0), Pair(1, 2)]
  expect Search(path(), path(), known) fails :unlike_links(
    Pair { left: 0, right: 0 },
    Pair { left: 1, right: 2 },
  )
}

test "a refusal names the given pairs when only the right graph has the link" {
  expect Search(path(), path(), [Pair(0, 1), Pair(2, 0)]) fails :unlike_links(
    Pair { left: 2, right: 0 },
    Pair { left: 0, right: 1 },
  )
}
