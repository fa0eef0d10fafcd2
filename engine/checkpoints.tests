// Pins the order of the search to `tree_version`.
//
// If a test here fails, saves that users hold would lead somewhere else. Raise `tree_version`, and
// add rows for the new version. Never edit those of an earlier one.

import codec
import random { Rng }
import subgraph { Graph, Search }
import ../bench/plans { floor_plan, remodeled }
import ../bench/shapes { chain }
import ../tests/samples { Sample, consistent_pairs }

type Inputs = small | sparse | unrelated_plans | related_plans | chains

table recorded_digest(version: Int, inputs: Inputs) -> Str {
  1 | :small           => "3923141f88312bad"
  1 | :sparse          => "089d2335f076345f"
  1 | :unrelated_plans => "50f4a29b0cc286c5"
  1 | :related_plans   => "7cdab04b5cdead06"
  1 | :chains          => "698578f97ae54dc9"
  2 | :small           => "3923141f88312bad"
  2 | :sparse          => "8969aa04220f59be"
  2 | :unrelated_plans => "99724b1b3d08d626"
  2 | :related_plans   => "83df81bdbce79023"
  2 | :chains          => "c51d009eac41b1ce"
  3 | :small           => "f2840ad703e5c535"
  3 | :sparse          => "d6e13ded33cbeada"
  3 | :unrelated_plans => "69376fd7f304b836"
  3 | :related_plans   => "9048236937c92a01"
  3 | :chains          => "c51d009eac41b1ce"
  4 | :small           => "4f512f3b6c398c2d"
  4 | :sparse          => "90cfdb5c8e247a81"
  4 | :unrelated_plans => "6cf252346dda48e9"
  4 | :related_plans   => "9048236937c92a01"
  4 | :chains          => "ad8f980e837be486"
  5 | :small           => "4f512f3b6c398c2d"
  5 | :sparse          => "90cfdb5c8e247a81"
  5 | :unrelated_plans => "6cf252346dda48e9"
  5 | :related_plans   => "9048236937c92a01"
  5 | :chains          => "ad8f980e837be486"
  _ | _                => "not recorded"
}

fn Inputs.draw(self, edit rng: Rng) -> (Sample, Sample) {
  match self {
    :small => (samples.small(edit rng, 10), samples.small(edit rng, 10))
    :sparse => (samples.sparse(edit rng, 12), samples.sparse(edit rng, 14))
    :unrelated_plans => (floor_plan(edit rng, 20, 2), floor_plan(edit rng, 20, 2))
    :related_plans => {
      plan = floor_plan(edit rng, 20 + rng.below(100), 1 + rng.below(3))
      (plan, remodeled(edit rng, plan, 1 + rng.below(3)))
    }
    :chains => (shuffled_chain(edit rng), shuffled_chain(edit rng))
  }
}

// Its nodes differ only in how far they are from an end, which may be further than the search
// looks.
fn shuffled_chain(edit rng: Rng) -> Sample {
  size = 16 + rng.below(15)
  remodeled(edit rng, chain(size, _ => 0), 0)
}

test "this version takes the steps that it always has" {
  set_time_limit(120s)
  inputs = each(Inputs.all)
  var rng = random.new(1), hash = Xxh64()
  for _ in 0..12 {
    (left, right) = inputs.draw(edit rng)
    pairs = consistent_pairs(edit rng, left, right)
    for known_count in [0, 1, 3] {
      for connected in [false, true] {
        add_steps(edit hash, Search(left, right, pairs.first_items(known_count), connected))
      }
    }
  }

  expect codec.hex(hash.digest().be_bytes()) == recorded_digest(tree_version, inputs)
}

table recorded_digest_with_limits(version: Int) -> Str {
  1 => "225ae09704b4dcc2"
  2 => "9ab2a5c1beb52662"
  3 => "37532fa72069a341"
  4 => "b0dad882068918ec"
  5 => "b27b74a792d4b4c7"
  _ => "not recorded"
}

test "with limits too, this version takes the steps that it always has" {
  set_time_limit(120s)
  var rng = random.new(1), hash = Xxh64()
  for inputs in Inputs.all {
    for _ in 0..12 {
      (left, right) = inputs.draw(edit rng)
      pairs = consistent_pairs(edit rng, left, right)
      for known_count in [0, 3] {
        search =
          samples.limited(left, right, pairs.first_items(known_count), samples.any_limits(edit rng))
        hash.add(search.save())
        add_steps(edit hash, search)
      }
    }
  }

  expect codec.hex(hash.digest().be_bytes()) == recorded_digest_with_limits(tree_version)
}

// A path only counts branches, so the mappings that it leads to go in too.
fn add_steps(edit hash: Xxh64, take search: Search<Int, Int>) {
  for steps in 0..30 {
    _ = search.run_steps(steps) catch :not_yet | :impossible {}
    checkpoint = decode(search.save())
    hash.add("{checkpoint.path} {checkpoint.record} {search.best else []} {search.upper_bound}")
  }
}

fn ring_and_star(connected: Bool) -> Search<Int, Int> {
  ring = Graph.undirected([0, 0, 0, 0, 0], [(0, 1, 0), (1, 2, 0), (2, 3, 0), (3, 4, 0), (4, 0, 0)])
  star = Graph.undirected([0, 0, 0, 0, 0], [(0, 1, 0), (0, 2, 0), (0, 3, 0), (3, 4, 0)])
  Search(ring, star, [], connected)
}

// What a version saved after six steps of that search, in hex.
table recorded_save(version: Int, connected: Bool) -> Str {
  1 | false => "b15cf0b2b0b9cd0484fc018ca9b1c9f7fea40206553afe03000102040400010041021f908d71595909339c"
  1 | true  => "4649d4333885418d84fc018ca9b1c9f7fea40206553afe0300000104040102004201031f403a07c39613a1d9"
  5 | false => "7624fa91326a37ef84fc018ca9b1c9f7fea40206553afe0300000104040102004201031f959fcc87bcbdbf97"
  5 | true  => "6ddf9159a8e5d5ad84fc018ca9b1c9f7fea40206553afe0300000104040102004201031fc0f90421be7ed8ff"
  _ | _     => "not recorded"
}

fn save_by(version: Int, connected: Bool) -> List<u8> {
  codec.from_hex(recorded_save(version, connected)) else panic("that version has no recorded save")
}

test "a save that this version once made carries on where it stopped" {
  connected = each(true, false)
  var search = ring_and_star(connected), unbroken = ring_and_star(connected)
  _ = unbroken.run_steps(6)
  search.restore(save_by(tree_version, connected))
  expect search.save() == unbroken.save()

  pairs = [Pair(0, 3), Pair(1, 0), Pair(2, 1), Pair(4, 4)]
  paused = search.run_steps(0)
  expect paused.pairs == pairs and paused.upper_bound == 5
  answer = search.run()
  expect answer.pairs == pairs and answer.is_largest()
}

test "a save by version 1 is refused, and changes nothing" {
  connected = each(true, false)
  var search = ring_and_star(connected), untouched = ring_and_star(connected)
  expect search.restore(save_by(1, connected)) fails :other_search
  expect search.save() == untouched.save() and search.run() == untouched.run()
}
