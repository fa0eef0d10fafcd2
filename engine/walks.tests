import random
import ../bench/plans { floor_plan }
import ../rules/limits { one_piece }
import ../tests/samples

test "a walk takes the same steps with a tournament as without one" (seed: u64) {
  var rng = random.new(seed)
  (a, b) = match rng.below(3) {
    0 => (samples.small(edit rng, 10), samples.small(edit rng, 10))
    1 => (samples.sparse(edit rng, 12), samples.sparse(edit rng, 14))
    else => (floor_plan(edit rng, 40, 8), floor_plan(edit rng, 40, 8))
  }

  var known = samples.consistent_pairs(edit rng, a, b)
  known.truncate(rng.below(4))

  limits = each(no_limits, one_piece, samples.any_limits(edit rng))
  var plain = Walk.start(samples.limited(a, b, known, limits).problem, known)
  var ranked = copy plain
  ranked.ranking.start_tournament(plain.classes, adjacent_first: limits != no_limits)
  expect plain.ranking.tournament is none
  for _ in 0..300 {
    if plain.is_finished { break }

    // A walk would get by without a winner, only slowly, so this asks the tournament itself.
    if plain.anchors_class() is none and plain.next_class() is some(class) {
      expect ranked.ranking.tournament?.winner() == class
    }

    plain.step()
    ranked.step()
    expect ranked.position() == plain.position() and ranked.pairs == plain.pairs
  }
}
