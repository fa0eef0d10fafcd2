test "a ring's double bond may be written where the ring opens" {
  expect parse("C=1CCN1").edges == parse("C1CCN=1").edges
}

test "a ring that's never closed is refused" { expect parse("C1CC") fails BadSmiles {} }

// Every text of up to seven symbols.
fn short_texts() -> List<Text> {
  var texts: List<Text> = [""]
  for _ in 0..7 {
    texts = texts.flat_map(text => "C=()1".char_list().map(symbol => "{text}{symbol}"))
    texts.push("")
  }

  texts
}

test "a molecule that's read has all that was written" {
  for smiles in short_texts() {
    molecule = parse(smiles) catch BadSmiles(_) { continue }
    bonds = molecule.edges
    expect molecule.nodes.size == smiles.count("C")
    expect smiles.count("(") == smiles.count(")")
    expect bonds.all(bond => bond.from != bond.to)

    // A ring's double bond may be written at both ends.
    expect bonds.count(bond => bond.key is :double) == smiles.count("=") - smiles.count("=1") / 2

    // Each atom but the first brings a bond, and so do each two digits.
    expect 2 * (bonds.size - max(molecule.nodes.size - 1, 0)) == smiles.count("1")
  }
}

test "a ring's double bond is the same, at whichever end it's written" {
  for smiles in short_texts() {
    _ = parse(smiles) catch BadSmiles(_) { continue }
    [before, inside, after] = smiles.split('1').list() else continue
    if smiles.contains("=1") { continue }
    expect parse("{before}=1{inside}1{after}").edges == parse("{before}1{inside}=1{after}").edges
  }
}
