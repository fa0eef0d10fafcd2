// Builds peptides, without their hydrogens, from the one-letter codes of their residues.

import subgraph { Graph }
import ../demo/molecules

pub const ubiquitin = "MQIFVKTLTGKTITLEVEPSDTIENVKAKIQDKEGIPPDQQRLIFAGKQLEDGRTLSDYNIQKESTLHLVLRLRGG"

pub data UnknownResidue { residue: Char }

table side_chain(residue: Char) -> Str? {
  'A'  => "C"
  'D'  => "CC(=O)O"
  'E'  => "CCC(=O)O"
  'F'  => "Cc1ccccc1"
  'H'  => "Cc1cncn1"
  'I'  => "C(C)CC"
  'K'  => "CCCCN"
  'L'  => "CC(C)C"
  'M'  => "CCSC"
  'N'  => "CC(=O)N"
  'Q'  => "CCC(=O)N"
  'R'  => "CCCNC(=N)N"
  'S'  => "CO"
  'T'  => "C(C)O"
  'V'  => "C(C)C"
  'Y'  => "Cc1ccc(O)cc1"
  else => none
}

// A whole peptide ends with "O", and a stretch that's cut out of one ends with nothing.
pub fn peptide(residues: Str, ending: Str = "") -> Graph<Int, Int> {
  var smiles = ""
  for residue in residues.chars {
    match residue {
      'G' => smiles += "NCC(=O)"
      'P' => smiles += "N1CCCC1C(=O)"
      else => {
        atoms = side_chain(residue) else fail UnknownResidue { residue }
        smiles += "NC({atoms})C(=O)"
      }
    }
  }

  molecules.parse(smiles + ending).keyed_by(atom => Int(atom), bond => Int(bond))
}
