// Times the search on molecules, on dense random graphs, and on large graphs that share a core.

import random
import subgraph { Answer, Edge, Graph, Search }
import ../demo/molecules { Molecule }
import ./drugs { Drug, erythromycin }
import ./peptides { peptide, ubiquitin }
import ./plans { floor_plan, remodeled, wing }
import ./shapes { dense }

const time_limit = 3s

table Drugs  | left: Str                                | right: Str {
  opiates    | "CN1CCC23C4C1Cc5c2c(c(cc5)O)OC3C(C=C4)O" | "CC(=O)OC1C=CC2C3Cc4c5C2(C1Oc5c(cc4)OC(=O)C)CCN3C"
  steroids   | "CC12CCC3C(C1CCC2O)CCC4=CC(=O)CCC34C"    | "CC(C)CCCC(C)C1CCC2C1(CCC3C2CC=C4C3(CCC(C4)O)C)C"
  taxanes    | "CC1=C2C(C(=O)C3(C(CC4C(C3C(C(C2(C)C)(CC1OC(=O)C(C(c5ccccc5)NC(=O)c6ccccc6)O)O)OC(=O)c7ccccc7)(CO4)OC(=O)C)O)C)OC(=O)C" | "CC1=C2C(C(=O)C3(C(CC4C(C3C(C(C2(C)C)(CC1OC(=O)C(C(c5ccccc5)NC(=O)OC(C)(C)C)O)O)OC(=O)c6ccccc6)(CO4)OC(=O)C)O)C)O"
  macrolides | "CCC1C(C(C(C(=O)C(CC(C(C(C(C(C(=O)O1)C)OC2CC(C(C(O2)C)O)(C)OC)C)OC3C(C(CC(O3)C)N(C)C)O)(C)O)C)C)O)(C)O" | "CCC1C(C(C(N(CC(CC(C(C(C(C(C(=O)O1)C)OC2CC(C(C(O2)C)O)(C)OC)C)OC3C(C(CC(O3)C)N(C)C)O)(C)O)C)C)C)O)(C)O"
}

table Setting         | max_pieces: Int? | min_piece_size: Int {
  connected           | 1                | 1
  no_limits           | none             | 1
  two_pieces_of_three | 2                | 3
  three_pieces        | 3                | 1
  pieces_of_three     | none             | 3
}

fn with_hydrogens(molecule: Molecule) -> Molecule {
  var free = molecule.nodes.map(valence)
  for bond in molecule.edges {
    for atom in [bond.from, bond.to] {
      free[atom] -= if bond.key is :double { 2 } else { 1 }
    }
  }

  var atoms = copy molecule.nodes, bonds = copy molecule.edges
  for atom, count in free {
    for _ in 0..count {
      bonds.push(Edge { from: atom, to: atoms.size, key: :single })
      atoms.push('H')
    }
  }

  Graph(atoms, bonds)
}

table valence(atom: Char) -> Int {
  'C'        => 4
  'c' or 'N' => 3
  else       => 2
}

fn timed_run<N: Key + Copy + Owned, E: Key + Copy + Owned>(
  left: Graph<N, E>,
  right: Graph<N, E>,
  setting: Setting,
) -> (Answer, Duration) {
  start = Clock.monotonic()
  var search =
    Search.with_limits(left, right, [], false, setting.max_pieces, setting.min_piece_size)
  answer = search.run_until(() => Clock.monotonic() - start > time_limit)
  (answer, Clock.monotonic() - start)
}

fn time<N: Key + Copy + Owned, E: Key + Copy + Owned>(
  name: Str,
  left: Graph<N, E>,
  right: Graph<N, E>,
) {
  var line = "{name}, {left.nodes.size} and {right.nodes.size} nodes".pad_end(44)
  for setting in Setting.all {
    (answer, taken) = timed_run(left, right, setting)
    line += "{answer.pairs.size} <= {answer.upper_bound} in {taken}".pad_end(34)
  }

  Console.print(line)
}

fn time_every_two_drugs() {
  all = Drug.all.map(drug => molecules.parse(drug.smiles))
  var columns = List<List<Duration>>()
  for setting in Setting.all {
    var times = List<Duration>()
    for at, left in all {
      for right in all[..at] { times.push(timed_run(left, right, setting).1) }
    }

    columns.push(times.sorted())
  }

  for percentile in [50, 90, 100] {
    cells = columns.map(times => "{times[(times.size - 1) * percentile / 100]}".pad_end(34))
    Console.print("every two drugs, percentile {percentile}".pad_end(44) + cells.join(""))
  }
}

fn time_near_matches() {
  var rng = random.new(1)
  time("protein and stretch", peptide(ubiquitin, "O"), peptide(ubiquitin[36..56]))
  alanines = peptide("A".repeat(50), "O")
  time("polymer", remodeled(edit rng, alanines, 0), alanines)

  diagram = Graph(List.filled_by(100, node => Int(node)), floor_plan(edit rng, 100).edges)
  var links = copy diagram.edges
  rng.shuffle(edit links)
  time("diagrams", diagram, Graph(diagram.nodes, links[15..]))

  plan = floor_plan(edit rng, 100_000)
  time("plan and wing", plan, wing(plan, 50_000, 50_060))
}

fn main() {
  Console.print("".pad_end(44) + Setting.all.map(setting => setting.name.pad_end(34)).join(""))
  time_every_two_drugs()
  time("unrelated drugs", molecules.parse(Drug.simvastatin.smiles), molecules.parse(erythromycin))
  for related in Drugs.all {
    (left, right) = (molecules.parse(related.left), molecules.parse(related.right))
    time(related.name, left, right)
    time("{related.name} with H", with_hydrogens(left), with_hydrogens(right))
  }

  time_near_matches()

  var rng = random.new(1)
  for size in [20, 25, 30] {
    left = dense(size, (_, _) => rng.below(2) == 0)
    right = dense(size, (_, _) => rng.below(2) == 0)
    time("dense", left, right)
  }

  for size in [30, 100] {
    time("unrelated plans", floor_plan(edit rng, size), floor_plan(edit rng, size))
  }

  for size in [50, 200, 1000, 10_000, 100_000] {
    for kinds in [4, 1] {
      plan = floor_plan(edit rng, size, kinds)
      for changes in [0, 5] {
        time(
          "{kinds.with_noun("kind", "kinds")}, {changes} changes",
          plan,
          remodeled(edit rng, plan, changes),
        )
      }
    }
  }
}
