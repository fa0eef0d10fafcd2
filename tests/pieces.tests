import random
import subgraph { Pair, Search }
import ./model
import ./samples { word }

test "the largest piece comes first, and ties go by their lowest left node" {
  var search = Search(word("fXdeXab"), word("abYdeYf"))
  expect search.run().pieces == [[Pair(2, 3), Pair(3, 4)], [Pair(5, 0), Pair(6, 1)], [Pair(0, 6)]]
}

test "the empty mapping has no pieces" {
  var search = Search(word("ab"), word("cd"))
  expect search.run().pieces == []
}

test "every answer lists the pieces that its mapping has in both graphs" (seed: u64) {
  var rng = random.new(seed)
  (left, right) = if rng.below(2) == 0 {
    (samples.small(edit rng, 10), samples.small(edit rng, 10))
  } else {
    (samples.sparse(edit rng, 25), samples.sparse(edit rng, 25))
  }

  var search = Search(left, right)
  for steps in 0..12 {
    answer = search.run_steps(steps)
    expect answer.pieces == model.pieces(left, answer.pairs, pair => pair.left)
    expect answer.pieces == model.pieces(right, answer.pairs, pair => pair.right)
  }
}
