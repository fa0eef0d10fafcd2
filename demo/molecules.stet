// Reads just enough SMILES for the demo and the benchmark: one-letter atoms, double bonds, branches
// and rings.

import subgraph { Graph }

pub type Bond = single | double | aromatic
pub type Molecule = Graph<Char, Bond>

pub data BadSmiles {}

// A ring's bond may be marked as double at either end.
data OpenRing { atom: Int, is_double: Bool }

pub fn parse(smiles: Str) -> Molecule {
  var atoms = List<Char>(), bonds = List<(Int, Int, Bond)>()
  var branches = List<Int>(), rings = Map<Char, OpenRing>()
  var current: Int? = none, is_double = false
  for symbol in smiles.chars {
    var bonded_to: Int? = none
    match symbol {
      '=' if current is not none and not is_double => is_double = true
      '(' if not is_double => branches.push(current else fail BadSmiles {})
      ')' if not is_double => current = branches.pop() else fail BadSmiles {}
      '0'..='9' => {
        atom = current else fail BadSmiles {}
        ring = rings.swap_remove(symbol) else {
          rings[symbol] = OpenRing { atom, is_double: replace(edit is_double, false) }
          continue
        }

        if ring.atom == atom { fail BadSmiles {} }
        bonded_to = ring.atom
        if ring.is_double { is_double = true }
      }
      'C' | 'N' | 'O' | 'S' | 'F' | 'c' | 'n' => {
        bonded_to = replace(edit current, atoms.size)
        atoms.push(symbol)
      }
      else => fail BadSmiles {}
    }

    if bonded_to is some(from) and current is some(to) {
      is_aromatic = atoms[from] is 'c' | 'n' and atoms[to] is 'c' | 'n'
      bonds.push(
        (from, to, if is_double { :double } else if is_aromatic { :aromatic } else { :single })
      )
      is_double = false
    }
  }

  if is_double or not branches.is_empty() or not rings.is_empty() { fail BadSmiles {} }
  Graph.undirected(atoms, bonds)
}
