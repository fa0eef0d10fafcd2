import random
import ../tests/model
import ../tests/samples
import ./mappings { Pair }

test "limits allow just the nodes whose pieces are few and large enough" (seed: u64) {
  var rng = random.new(seed)
  graph = if rng.below(2) == 0 { samples.small(edit rng, 10) } else { samples.sparse(edit rng, 12) }
  nodes = List.filled_by(graph.nodes.size, node => Int(node)).filter(_ => rng.below(4) > 0)
  for _ in 0..10 {
    limits = samples.any_limits(edit rng)
    expect limits.allow(graph, nodes)
      == model.meets(limits, graph, nodes.map(node => Pair(node, node)))
  }
}
