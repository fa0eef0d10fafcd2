// A program that uses the package. It finds the core that two steroids share.

import subgraph { Answer, Search }
import ./molecules { Bond, Molecule }

fn shared_core(left: Molecule, right: Molecule) -> Answer {
  var search = Search(left, right, connected: true)
  deadline = Clock.monotonic() + 2s
  search.run_until(() => Clock.monotonic() >= deadline)
}

fn report(title: Str, answer: Answer, left: Molecule, right: Molecule) {
  Console.print("{title}: {answer.pairs.size} atoms are shared, of at most {answer.upper_bound}")
  Console.print("  only in testosterone: {names(left, answer.left_only.nodes)}")
  Console.print("  only in cholesterol: {names(right, answer.right_only.nodes)}")
}

fn names(molecule: Molecule, atoms: [Int]) -> Text {
  atoms.map(atom => "{molecule.nodes[atom]}{atom}").join(" ")
}

fn main() {
  testosterone = molecules.parse("CC12CCC3C(C1CCC2O)CCC4=CC(=O)CCC34C")
  cholesterol = molecules.parse("CC(C)CCCC(C)C1CCC2C1(CCC3C2CC=C4C3(CCC(C4)O)C)C")
  report("Exact bonds", shared_core(testosterone, cholesterol), testosterone, cholesterol)

  // Looser keys make more things alike.
  loose = shared_core(with_single_bonds(testosterone), with_single_bonds(cholesterol))
  report("Any bonds", loose, testosterone, cholesterol)
}

fn with_single_bonds(molecule: Molecule) -> Molecule {
  molecule.keyed_by(atom => atom, _ => Bond.single)
}
