// Tests the bound on graphs that have too many mappings to list.

import random { Rng }
import subgraph { Pair, Search }
import ../bench/plans { floor_plan, remodeled }
import ../rules/limits { Limits, no_limits, one_piece }
import ./model
import ./samples { Sample, small, sparse, with_copies }

type Shape = mixed | twins | trees | plans

fn Shape.draw(self, edit rng: Rng) -> (Sample, Sample) {
  match self {
    :mixed => (small(edit rng, 9), small(edit rng, 10))
    :twins => {
      core = small(edit rng, 5)
      (with_copies(edit rng, core, 4), with_copies(edit rng, core, 4))
    }
    :trees => (sparse(edit rng, 10), sparse(edit rng, 12))
    :plans => (floor_plan(edit rng, 14), floor_plan(edit rng, 16))
  }
}

// Each of the two calls has its own tests, since a slow test only gets so many inputs.
type Options = plain(Bool) | with_limits(Limits)

fn Options.search(self, left: Sample, right: Sample, known: [Pair] = []) -> Search<Int, Int> {
  match self {
    :plain(connected) => Search(left, right, known, connected)
    :with_limits(limits) => samples.limited(left, right, known, limits)
  }
}

fn Options.limits(self) -> Limits {
  match self {
    :plain(connected) => if connected { one_piece } else { no_limits }
    :with_limits(limits) => limits
  }
}

// Up to three pairs that don't conflict. They needn't be part of a largest mapping.
fn some_known_pairs(edit rng: Rng, left: Sample, right: Sample) -> List<Pair> {
  var known = List<Pair>()
  if left.nodes.is_empty() or right.nodes.is_empty() { return known }
  for _ in 0..rng.below(4) {
    pair = Pair(rng.below(left.nodes.size), rng.below(right.nodes.size))
    if model.is_valid(left, right, known + [pair]) { known.push(pair) }
  }

  known
}

// Runs a search to its end. At each pause it's saved, and restored into a new one.
fn expect_to_close_in(fresh: Search<Int, Int>, largest: Int) {
  var search = copy fresh, steps = 1
  while (search.best?.size else 0) < search.upper_bound {
    _ = search.run_steps(steps) catch :not_yet | :impossible {}
    saved = replace(edit search, fresh).save()
    search.restore(saved)
    expect (search.best?.size else 0) <= largest <= search.upper_bound
    steps += 1 + steps / 4
  }

  expect search.upper_bound == largest
}

fn compare_with_the_model(edit rng: Rng, options: Options) {
  (left, right) = Shape.all[rng.below(Shape.all.size)].draw(edit rng)
  known = some_known_pairs(edit rng, left, right)
  var search = options.search(left, right, known)
  largest = model.largest_size(left, right, known, options.limits())

  expect_to_close_in(search, largest else 0)
  if largest is none { expect search.run() fails :impossible }
}

test "the bound closes in on the model's size, for up to 16 nodes" (seed: u64, connected: Bool) {
  set_time_limit(120s)
  var rng = random.new(seed)
  compare_with_the_model(edit rng, :plain(connected))
}

test "with limits too, the bound closes in on the model's size" (seed: u64) {
  set_time_limit(120s)
  var rng = random.new(seed)
  limits = samples.any_limits(edit rng)
  compare_with_the_model(edit rng, :with_limits(limits))
}

test "the bound closes in on one piece, though one graph dwarfs the other" (seed: u64) {
  set_time_limit(120s)
  var rng = random.new(seed)
  var left = sparse(edit rng, 5), right = sparse(edit rng, 90)
  if rng.below(2) == 0 { swap(edit left, edit right) }
  known = some_known_pairs(edit rng, left, right)
  limits = Limits { max_pieces: 1, min_piece_size: 1 + rng.below(4) }
  largest = model.largest_size(left, right, known, limits)
  expect_to_close_in(samples.limited(left, right, known, limits), largest else 0)
}

// No model reaches this size. But the two searches have unrelated trees, so a shortcut that loses
// the largest mapping in one is unlikely to lose as much in the other.
fn compare_with_swapped_plans(edit rng: Rng, options: Options, size: Size, kinds: Int) {
  (left, right) = (floor_plan(edit rng, size, kinds), floor_plan(edit rng, size, kinds))
  var swapped = options.search(remodeled(edit rng, right, 0), remodeled(edit rng, left, 0))
  expect_to_close_in(options.search(left, right), swapped.run().pairs.size)
}

test "swapping and renumbering the graphs changes no size, for up to 80 nodes" (seed: u64) {
  set_time_limit(120s)
  var rng = random.new(seed)
  connected = rng.below(2) == 0
  size = if connected { 30 + rng.below(51) } else { 18 + rng.below(8) }
  compare_with_swapped_plans(edit rng, :plain(connected), size, kinds: 6)
}

test "with limits too, swapping and renumbering changes no size, for up to 30 nodes" (seed: u64) {
  set_time_limit(120s)
  var rng = random.new(seed)
  (size, limits) = (18 + rng.below(13), samples.any_limits(edit rng))
  compare_with_swapped_plans(edit rng, :with_limits(limits), size, kinds: 8)
}
