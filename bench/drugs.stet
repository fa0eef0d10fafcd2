// Some drugs of 20 to 40 atoms, most of them unrelated.

pub table Drug  | smiles: Str {
  amoxicillin   | "CC1(C(N2C(S1)C(C2=O)NC(=O)C(c3ccc(cc3)O)N)C(=O)O)C"
  atropine      | "CN1C2CCC1CC(C2)OC(=O)C(CO)c3ccccc3"
  celecoxib     | "Cc1ccc(cc1)c2cc(nn2c3ccc(cc3)S(=O)(=O)N)C(F)(F)F"
  cholesterol   | "CC(C)CCCC(C)C1CCC2C1(CCC3C2CC=C4C3(CCC(C4)O)C)C"
  ciprofloxacin | "C1CC1N2C=C(C(=O)c3cc(c(cc32)N4CCNCC4)F)C(=O)O"
  dexamethasone | "CC1CC2C3CCC4=CC(=O)C=CC4(C3(C(CC2(C1(C(=O)CO)O)C)O)F)C"
  diltiazem     | "CC(=O)OC1C(Sc2ccccc2N(C1=O)CCN(C)C)c3ccc(cc3)OC"
  doxorubicin   | "CC1C(C(CC(O1)OC2CC(Cc3c2c(c4c(c3O)C(=O)c5cccc(c5C4=O)OC)O)(C(=O)CO)O)N)O"
  enalapril     | "CCOC(=O)C(CCc1ccccc1)NC(C)C(=O)N2CCCC2C(=O)O"
  fexofenadine  | "CC(C)(c1ccc(cc1)C(CCCN2CCC(CC2)C(c3ccccc3)(c4ccccc4)O)O)C(=O)O"
  finasteride   | "CC12CCC3C(C1CCC2C(=O)NC(C)(C)C)CCC4C3(C=CC(=O)N4)C"
  fusidic_acid  | "CC1C2CCC3(C(C2(CCC1O)C)C(CC4C3(CC(C4=C(CCC=C(C)C)C(=O)O)OC(=O)C)C)O)C"
  imatinib      | "Cc1ccc(cc1Nc2nccc(n2)c3cccnc3)NC(=O)c4ccc(cc4)CN5CCN(CC5)C"
  methotrexate  | "CN(Cc1cnc2c(n1)c(nc(n2)N)N)c3ccc(cc3)C(=O)NC(CCC(=O)O)C(=O)O"
  morphine      | "CN1CCC23C4C1Cc5c2c(c(cc5)O)OC3C(C=C4)O"
  oseltamivir   | "CCC(CC)OC1C=C(CC(C1NC(=O)C)N)C(=O)OCC"
  quinine       | "COc1ccc2c(c1)c(ccn2)C(C3CC4CCN3CC4C=C)O"
  sildenafil    | "CCCc1nn(C)c2c1N=C(NC2=O)c3cc(ccc3OCC)S(=O)(=O)N4CCN(CC4)C"
  simvastatin   | "CCC(C)(C)C(=O)OC1CC(C)C=C2C=CC(C)C(CCC3CC(O)CC(=O)O3)C12"
  tamoxifen     | "CCC(=C(c1ccccc1)c2ccc(cc2)OCCN(C)C)c3ccccc3"
  telmisartan   | "CCCc1nc2c(C)cc(cc2n1Cc3ccc(cc3)c4ccccc4C(=O)O)c5nc6ccccc6n5C"
  tetracycline  | "CC1(C2CC3C(C(=O)C(=C(C3(C(=O)C2=C(c4c1cccc4O)O)O)O)C(=O)N)N(C)C)O"
  valsartan     | "CCCCC(=O)N(Cc1ccc(cc1)c2ccccc2c3nnnn3)C(C(C)C)C(=O)O"
  vitamin_d3    | "CC(C)CCCC(C)C1CCC2C1(CCCC2=CC=C3CC(CCC3=C)O)C"
}

// This one has 51 atoms.
pub const erythromycin = "CCC1C(C(C(C(=O)C(CC(C(C(C(C(C(=O)O1)C)OC2CC(C(C(O2)C)O)(C)OC)C)OC3C(C(CC(O3)C)N(C)C)O)(C)O)C)C)O)(C)O"
