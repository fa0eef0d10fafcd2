// Reads just enough SMILES for the demo and the benchmark: one-letter atoms, double bonds, branches
// and rings.

import subgraph { Graph }

pub type Bond = single | double | aromatic
pub type Molecule = Graph<Char, Bond>

pub data BadSmiles {}

pub fn parse(smiles: Str) -> Molecule {
  var atoms = List<Char>(), bonds = List<(Int, Int, Bond)>()
  var branches = List<Int?>(), rings = Map<Char, Int>()
  var current: Int? = none, is_double = false
  for symbol in smiles.chars {
    var bonded_to: Int? = none
    match symbol {
      '=' => is_double = true
      '(' => branches.push(current)
      ')' => current = branches.pop() else fail BadSmiles {}
      '0'..='9' => {
        bonded_to = rings.swap_remove(symbol)
        if bonded_to is none { rings[symbol] = current else fail BadSmiles {} }
      }
      'C' | 'N' | 'O' | 'S' | 'F' | 'c' | 'n' => {
        bonded_to = replace(edit current, atoms.size)
        atoms.push(symbol)
      }
      else => fail BadSmiles {}
    }

    if bonded_to is some(from) and current is some(to) {
      is_aromatic = atoms[from] is 'c' | 'n' and atoms[to] is 'c' | 'n'
      bonds.push(
        (from, to, if is_double { :double } else if is_aromatic { :aromatic } else { :single })
      )
      is_double = false
    }
  }

  Graph.undirected(atoms, bonds)
}
