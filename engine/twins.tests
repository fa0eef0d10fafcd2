import random
import ../rules/mappings { Pair }
import ../tests/model
import ../tests/samples

test "two nodes are of one family exactly when they can be swapped" (seed: u64) {
  var rng = random.new(seed)
  graph = samples.small(edit rng, 6)
  family = families(numbering.number(graph, graph)[0])
  for a in 0..family.size {
    for b in 0..a {
      var swapped = List.filled_by(family.size, node => Pair(node, node))
      (swapped[a], swapped[b]) = (Pair(a, b), Pair(b, a))
      expect (family[a] == family[b]) == model.is_valid(graph, graph, swapped)
    }
  }
}
