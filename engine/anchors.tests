import ../tests/samples { word }
import ./surroundings { survey }

fn anchor_of(a: Str, b: Str, known: [Pair] = []) -> Pair? {
  graphs = numbering.number(word(a), word(b), known)
  find_anchor(graphs, [survey(graphs[left]), survey(graphs[right])])
}

test "the anchor tells apart two places that look the same for over eight links around" {
  run = "a".repeat(31)
  expect anchor_of("c{run}cbb{run}bbc", "bb{run}bb") == Pair(50, 17)
}

test "of places that look the same equally far out, the anchor isn't the one nearest an end" {
  expect anchor_of("b" + "a".repeat(40) + "b", "c" + "a".repeat(21) + "c") == Pair(12, 11)
}

test "a node that has only one possible partner is the anchor" {
  expect anchor_of("bbaaaaaaaaX", "Xbbaaaaaaaa") == Pair(10, 0)
}

test "there's no anchor if nothing recurs, or a pair is known" {
  expect anchor_of("abababab", "aabbaabb") is none
  expect anchor_of("abc", "abc", [Pair(1, 1)]) is none
}

test "the anchor is in the larger of two parts, even if the other has a node's only partner" {
  expect anchor_of("XbYcdcdcdcdcd", "XbZcdcdcdcdcd") == Pair(12, 12)
}
