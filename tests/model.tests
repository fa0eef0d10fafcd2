// The spec, written as plainly as it can be. This calls nothing in the package.

import random
import subgraph { Pair }
import ../rules/limits { Limits, no_limits, one_piece }
import ./samples { Sample }

// Describes every edge between two nodes, as the first one sees it.
fn links(graph: Sample, a: Int, b: Int) -> List<(Int, Int)> {
  var found = List<(Int, Int)>()
  for edge in graph.edges {
    if (edge.from, edge.to) == (a, b) {
      found.push((edge.key, if edge.is_directed { 1 } else { 0 }))
    } else if (edge.from, edge.to) == (b, a) {
      found.push((edge.key, if edge.is_directed { -1 } else { 0 }))
    }
  }

  found.sorted()
}

// Whether a valid mapping is still valid with one more pair.
fn fits(left: Sample, right: Sample, pairs: [Pair], added: Pair) -> Bool {
  left.nodes[added.left] == right.nodes[added.right]
    and pairs.all(pair => pair.left != added.left and pair.right != added.right)
    and (pairs + [added]).all(
      pair => links(left, pair.left, added.left) == links(right, pair.right, added.right)
    )
}

pub fn is_valid(left: Sample, right: Sample, pairs: [Pair]) -> Bool {
  for at, pair in pairs {
    if not fits(left, right, pairs[..at], pair) { return false }
  }

  true
}

pub fn is_connected(left: Sample, pairs: [Pair]) -> Bool {
  var reached = copy pairs.first_items(1)
  for _ in pairs {
    reached = pairs.filter(
      pair => reached.any(near => near == pair or links(left, near.left, pair.left) != [])
    )
  }

  reached.size == pairs.size
}

// The pieces of a mapping in one graph, in the order that an answer lists them.
pub fn pieces(graph: Sample, pairs: [Pair], node: fn(Pair) -> Int) -> List<List<Pair>> {
  var found = List<List<Pair>>()
  for pair in pairs {
    touched = found.filter(piece => piece.any(near => links(graph, node(near), node(pair)) != []))
    found.retain(piece => not touched.has(piece))
    found.push((touched.flat_map(piece => piece) + [pair]).sorted_by(member => member.left))
  }

  found.sorted_by(piece => piece[0].left).sorted_by(piece => -piece.size)
}

pub fn meets(limits: Limits, left: Sample, pairs: [Pair]) -> Bool {
  found = pieces(left, pairs, pair => pair.left)
  found.size <= limits.max_pieces and found.all(piece => piece.size >= limits.min_piece_size)
}

// Every valid mapping, each in order of its left nodes.
pub fn all_mappings(left: Sample, right: Sample, connected: Bool) -> List<List<Pair>> {
  var found: List<List<Pair>> = [[]]
  for l in 0..left.nodes.size {
    for pairs in copy found {
      for r in 0..right.nodes.size {
        pair = Pair { left: l, right: r }
        if fits(left, right, pairs, pair) { found.push(pairs + [pair]) }
      }
    }
  }

  found.filter(pairs => not connected or is_connected(left, pairs))
}

// The size of the largest mapping that has the known pairs, or none if there's no such mapping.
// This reaches larger graphs than `all_mappings`, since it skips the mappings that can't be larger.
pub fn largest_size(left: Sample, right: Sample, known: [Pair], limits: Limits) -> Int? {
  var options = List<Pair>()
  for l in 0..left.nodes.size {
    for r in 0..right.nodes.size {
      pair = Pair { left: l, right: r }
      if fits(left, right, known, pair) { options.push(pair) }
    }
  }

  var growth = Growth { graph: left, left: all_links(left), right: all_links(right), limits }
  growth.grow(known, options)
  growth.largest
}

type Links = List<List<List<(Int, Int)>>>

fn all_links(graph: Sample) -> Links {
  List.filled_by(graph.nodes.size, a => List.filled_by(graph.nodes.size, b => links(graph, a, b)))
}

type Growth { graph: Sample, left: Links, right: Links, limits: Limits, largest: Int? = none }

// Each option is a pair that could be added. One at a time, they're tried and then given up.
fn Growth.grow(edit self, pairs: [Pair], take options: List<Pair>) {
  if pairs.size > (@largest else -1) and meets(@limits, @graph, pairs) { @largest = pairs.size }

  while pairs.size + options.chunks_by(pair => pair.left).size > (@largest else -1) {
    added = options.remove(options.find_where(option => @may_come_next(pairs, option)) else return)
    @grow(pairs + [added], options.filter(option => @go_together(added, option)))
  }
}

fn Growth.may_come_next(self, pairs: [Pair], option: Pair) -> Bool {
  @limits.max_pieces > 1
    or pairs.is_empty()
    or pairs.any(pair => @left[pair.left][option.left] != [])
}

fn Growth.go_together(self, a: Pair, b: Pair) -> Bool {
  a.left != b.left and a.right != b.right and @left[a.left][b.left] == @right[a.right][b.right]
}

test "the two models agree" (seed: u64, connected: Bool) {
  var rng = random.new(seed)
  (left, right) = (samples.small(edit rng, 5), samples.small(edit rng, 5))
  known = rng.choice(all_mappings(left, right, false)) else panic("the empty mapping is valid")
  allowed = all_mappings(left, right, connected).filter(pairs => known.all(pair => pairs.has(pair)))
  expect largest_size(left, right, known, if connected { one_piece } else { no_limits })
    == allowed.map(pairs => Int(pairs.size)).max()

  limits = samples.any_limits(edit rng)
  within = all_mappings(left, right, false)
    .filter(pairs => known.all(pair => pairs.has(pair)) and meets(limits, left, pairs))
  expect largest_size(left, right, known, limits) == within.map(pairs => Int(pairs.size)).max()
}
