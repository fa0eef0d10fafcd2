import random
import subgraph { BadOffer, Conflict, Graph, Pair, Search }
import ./model
import ./samples { chains, outcome, same, word }

test "an offer is the answer until there's a larger one" {
  var search = chains()
  search.offer(same([5, 4, 4]))
  answer = search.run_steps(0)
  expect answer.pairs == same([4, 5]) and answer.pieces == [same([4, 5])]
  expect answer.upper_bound == 6
  expect answer.left_only.nodes == [0, 1, 2, 3, 6, 7]
  expect answer.right_only.nodes == [0, 1, 2, 3, 6, 7]

  search.offer(same([0, 1, 7]))
  expect search.run_steps(0).pairs == same([0, 1, 7])
  expect search.run().pairs.size == 6
}

test "unlike known pairs, offered ones needn't be kept" {
  star = Graph.undirected("habc".char_list(), [(0, 1, 1), (0, 2, 1), (0, 3, 1)])
  stick = Graph.undirected("habc".char_list(), [(0, 1, 1)])
  var search = Search(star, stick), pinned = Search(star, stick, same([0, 1]))
  search.offer(same([0, 1]))
  expect search.run().pairs == same([1, 2, 3]) and pinned.run().pairs == same([0, 1])
}

test "if there's none larger, the latest offer comes back, even from a finished search" {
  (straight, flipped) = (same([0, 1, 2]), List.filled_by(3, node => Pair(node, 2 - node)))
  (first, second) = each((straight, flipped), (flipped, straight))
  var search = Search(word("aaa"), word("aaa"))
  _ = search.run_steps(each(0..5))
  search.offer(first)
  expect search.run().pairs == first
  search.offer(second)
  expect search.run().pairs == second
}

test "an offer can join the known pairs" {
  var search = chains([0, 2, 7], max_pieces: 2)
  expect search.run_steps(0) fails :not_yet
  search.offer(same([0, 2, 7, 1]))
  expect search.run_steps(0).pieces == [same([0, 1, 2]), same([7])]
  answer = search.run()
  expect answer.pairs == same([0, 1, 2, 7]) and answer.upper_bound == 4
}

test "an offer is refused for its first fault, and changes nothing" {
  var search = chains([5, 4], min_piece_size: 2)
  expect search.offer(same([0, 3, 7])) fails Conflict(:unlike_nodes(Pair { left: 3, right: 3 }))
  expect search.run_steps(0).pairs == same([4, 5])
  expect search.offer(same([0, 1, 7])) fails BadOffer(:lacks_known_pair(Pair { left: 4, right: 4 }))
  expect search.run_steps(0).pairs == same([4, 5])
  expect search.offer(same([4, 5, 7])) fails BadOffer(:outside_limits)
  expect search.run_steps(0).pairs == same([4, 5])
  expect search.offer(same([4, 5]) + [Pair(0, 8)]) fails Conflict(:no_such_node(Pair {
    left: 0,
    right: 8,
  }))

  expect search.run_steps(0).pairs == same([4, 5])
}

test "an offer in too many pieces is refused, even by a search that has more" {
  var search = each(chains(connected: true), chains(max_pieces: 2))
  _ = search.run_steps(each(0, 100))
  expect search.offer(same([0, 4, 7])) fails BadOffer(:outside_limits)
}

test "a smaller offer doesn't shrink the best mapping" {
  var search = chains()
  if each(true, false) { search.offer(same([0, 1, 7])) } else { _ = search.run_steps(3) }
  (answer, saved) = (search.run_steps(0), search.save())
  search.offer(each(same([]), same([4, 5]), same([4, 5, 4, 5])))
  expect search.run_steps(0) == answer and search.save() == saved
}

test "any pairs are taken or refused as the model says" (seed: u64) {
  var rng = random.new(seed)
  (left, right) = (samples.sparse(edit rng, 5), samples.sparse(edit rng, 5))
  mappings = model.all_mappings(left, right, connected: false)
  for _ in 0..20 {
    known = mappings[rng.below(mappings.size)].first_items(rng.below(3))
    limits = samples.any_limits(edit rng)
    var pairs = copy mappings[rng.below(mappings.size)]
    if rng.below(3) == 0 { pairs.push(Pair(rng.below(7) - 1, rng.below(7) - 1)) }
    if rng.below(2) == 0 { pairs.extend(known) }
    rng.shuffle(edit pairs)

    var mapping = pairs.sorted_by(pair => (pair.left, pair.right))
    mapping.dedup()
    var search = samples.limited(left, right, known.reversed(), limits)
    before = copy search
    if not mappings.has(mapping) {
      expect search.offer(pairs) fails Conflict(_)
    } else if known.first_where(pair => not pairs.has(pair)) is some(lowest) {
      var named: Pair? = none
      search.offer(pairs) catch BadOffer(:lacks_known_pair(pair)) { named = pair }
      expect named == lowest
    } else if not model.meets(limits, left, mapping) {
      expect search.offer(pairs) fails BadOffer(:outside_limits)
    } else {
      search.offer(pairs)
      expect search.run_steps(0).pairs == mapping
      continue
    }

    expect search.best == before.best and search.save() == before.save()
  }
}

test "offers between runs never leave a search behind, or change its final size" (seed: u64) {
  set_time_limit(120s)
  var rng = random.new(seed)
  (fresh, allowed) = any_search(edit rng)
  largest = allowed.map(pairs => pairs.size).max() else return

  var search = copy fresh, plain = copy fresh
  for _ in 0..15 {
    offered = allowed[rng.below(allowed.size)]
    expected = if search.best is some(best) and best.size > offered.size { best } else { offered }
    search.offer(offered.reversed())
    expect search.run_steps(0).pairs == expected

    steps = rng.below(6)
    answer = search.run_steps(steps)
    _ = plain.run_steps(steps) catch :not_yet {}
    expect allowed.has(answer.pairs)
    expect answer.pairs == expected or answer.pairs.size > expected.size
    expect answer.pairs.size >= (plain.best?.size else 0)
    expect largest <= answer.upper_bound <= plain.upper_bound
  }

  expect search.run().pairs.size == largest
}

test "a save carries an offer, even to a search that has got further" {
  var offered = chains(), search = chains()
  offered.offer(same([1, 2, 4, 5]))
  _ = search.run_steps(each(0..4))
  search.restore(offered.save())
  expect search.run_steps(0).pairs == same([1, 2, 4, 5])
  expect search.run().pairs.size == 6
}

test "an offer outlasts a save from further on that has nothing larger" {
  var search = chains(), plain = chains(), restored = chains()
  search.offer(same([1, 2, 5, 7]))
  _ = plain.run_steps(each(1..=4))
  search.restore(plain.save())
  restored.restore(search.save())
  expect search.best == same([1, 2, 5, 7]) and restored.best == search.best
  expect search.run().pairs.size == 6
}

test "searches with different offers can trade saves in any order" (seed: u64) {
  set_time_limit(120s)
  var rng = random.new(seed)
  (fresh, allowed) = any_search(edit rng)
  largest = allowed.map(pairs => pairs.size).max() else return

  var searches = List.filled(3, fresh)
  var saves: List<(List<u8>, List<Pair>?)> = [(fresh.save(), none)]
  for _ in 0..40 {
    edit search = searches[rng.below(3)]
    match rng.below(4) {
      0 => search.offer(allowed[rng.below(allowed.size)])
      1 => {
        (saved, mapping) = saves[rng.below(saves.size)]
        expected = if (mapping?.size else 0) > (search.best?.size else 0) {
          mapping
        } else {
          search.best
        }

        search.restore(saved)
        expect search.best == expected
      }
      else => _ = search.run_steps(rng.below(6)) catch :not_yet {}
    }

    saves.push((search.save(), search.best))
    expect search.upper_bound >= largest

    var restored = copy fresh, unbroken = copy search
    restored.restore(search.save())
    for steps in [0, rng.below(6), Int.max_value()] {
      expect outcome(edit restored, steps) == outcome(edit unbroken, steps)
    }

    expect restored.best?.size == largest
  }
}

// A new search with any options, and every mapping that meets them.
fn any_search(edit rng: random.Rng) -> (Search<Int, Int>, List<List<Pair>>) {
  (left, right) = if rng.below(3) == 0 {
    (samples.small(edit rng, 5), samples.small(edit rng, 5))
  } else {
    (samples.sparse(edit rng, 7), samples.sparse(edit rng, 6))
  }

  mappings = model.all_mappings(left, right, connected: false)
  known = mappings[rng.below(mappings.size)].first_items(rng.below(3))
  limits = samples.any_limits(edit rng)
  allowed = mappings.filter(
    pairs => known.all(pair => pairs.has(pair)) and model.meets(limits, left, pairs)
  )
  (samples.limited(left, right, known, limits), allowed)
}
