import random
import ../rules/mappings { check_mapping }
import ../tests/samples { Sample }

// All the pairs that share a class.
fn Classes.allowed_pairs(self) -> List<Pair> {
  var pairs = List<Pair>()
  for l, class in @class_of[left] {
    for r, other in @class_of[right] {
      if class == other { pairs.push(Pair(l, r)) }
    }
  }

  pairs
}

// All the pairs that could be added to a mapping.
fn extensions(a: Sample, b: Sample, mapping: [Pair]) -> List<Pair> {
  var pairs = List<Pair>()
  for l in 0..a.nodes.size {
    for r in 0..b.nodes.size {
      check_mapping(a, b, mapping + [Pair(l, r)]) catch _ { continue }
      if not mapping.has(Pair(l, r)) { pairs.push(Pair(l, r)) }
    }
  }

  pairs
}

test "two nodes share a class exactly when they could pair up" (seed: u64) {
  var rng = random.new(seed)
  a = samples.small(edit rng, 8)
  b = samples.small(edit rng, 8)
  graphs = sides.prepare(a, b)

  var classes = Classes(graphs), mapping = List<Pair>()
  start = classes.mark()
  loop {
    allowed = classes.allowed_pairs()
    expect allowed == extensions(a, b, mapping)
    expect classes.capacity == classes.all.sum(class => min(class.sizes[left], class.sizes[right]))
    for at, class in classes.all {
      expect classes.live.has(at) == class.sizes.all(size => size > 0)
    }

    pair = rng.choice(allowed) else break
    classes.pair(graphs, pair)
    mapping.push(pair)
  }

  classes.undo(start)
  fresh = Classes(graphs)
  expect classes.all == fresh.all and classes.class_of == fresh.class_of
  expect classes.capacity == fresh.capacity and classes.live.list() == fresh.live.list()
}
