// A molecule that lies whole in another is soon found there.

import random { Rng }
import subgraph { Pair, Search }
import ../bench/peptides { peptide, ubiquitin }
import ../bench/plans { remodeled, renumbered }
import ../rules/limits { Limits, no_limits, one_piece }
import ./finishing { expect_across_saves, expect_either_way_round, finished }

// Well under a second's worth.
const max_steps = 200_000

const from_prolines = "PPDQQRLIFAGKQLEDGRTL"
const two_pieces_of_three = Limits { max_pieces: 2, min_piece_size: 3 }

expect peptide(ubiquitin, "O").nodes.size == 602
expect peptide("PSDTIENVKAKIQDKEGIPP").nodes.size == 152
expect peptide(from_prolines).nodes.size == 160

test "ubiquitin has each of its stretches of 20 residues" {
  (start, limits) = (each(0..57), each(no_limits, one_piece))
  stretch = peptide(ubiquitin[start..start + 20])
  expect_either_way_round(peptide(ubiquitin, "O"), stretch, limits, stretch.nodes.size, max_steps)
}

test "a stretch is found though it has an atom too many, or may be in two pieces" {
  (ending, limits) = each(("O", one_piece), ("", two_pieces_of_three))
  stretch = peptide(from_prolines, ending)
  expect_either_way_round(peptide(ubiquitin, "O"), stretch, limits, 160, max_steps)
}

test "a stretch is found after an offer of its first residue" {
  (whole, stretch) = (peptide(ubiquitin, "O"), peptide(from_prolines))
  var search = Search(whole, stretch, connected: true)
  var swapped = Search(stretch, whole, connected: true)
  search.offer(List.filled_by(7, atom => Pair(280 + atom, atom)))
  swapped.offer(List.filled_by(7, atom => Pair(atom, 280 + atom)))
  expect finished(each(search, swapped), max_steps).pairs.size == 160
}

test "a chain of 50 alanines matches a renumbered copy" {
  alanines = peptide("A".repeat(50), "O")
  expect_either_way_round(renumbered(alanines, each(2..=20)).0, alanines, one_piece, 251, max_steps)
}

test "a stretch and a polymer are found across saves" {
  (whole, alanines) = (peptide(ubiquitin, "O"), peptide("A".repeat(50), "O"))
  expect_across_saves(Search(whole, peptide(from_prolines), connected: true), 160, max_steps)
  expect_across_saves(Search(renumbered(alanines).0, alanines, connected: true), 251, max_steps)
}

fn any_residues(edit rng: Rng, choices: Str, count: Size) -> Text {
  var residues = ""
  for _ in 0..count { residues.push(choices[rng.below(choices.size)]) }
  residues
}

// The fewer different residues it has, the more of its places look alike.
fn any_protein(edit rng: Rng) -> Text {
  unit = any_residues(edit rng, ubiquitin, 1 + rng.below(4))
  match rng.below(3) {
    0 => any_residues(edit rng, ubiquitin, 80)
    1 => any_residues(edit rng, unit, 80)
    else => unit.repeat(60 / unit.size)
  }
}

test "a protein or a polymer has itself and its stretches, however their atoms are numbered" {
  set_time_limit(120s)
  var rng = random.new(u64(each(0..100)))
  residues = any_protein(edit rng)
  length = 1 + rng.below(40)
  start = rng.below(residues.size - length + 1)
  whole = peptide(residues, "O")
  for inside in [peptide(residues[start..start + length]), copy whole] {
    (a, b) = (remodeled(edit rng, whole, 0), remodeled(edit rng, inside, 0))
    for limits in [no_limits, one_piece, two_pieces_of_three] {
      expect_either_way_round(a, b, limits, inside.nodes.size, max_steps)
    }
  }
}
