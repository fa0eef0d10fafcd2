import subgraph { Graph, Pair, Search }
import ./samples { word }

test "a connected mapping is only the largest piece" {
  var pieces = Search(word("CCONNN"), word("CCSNNN"))
  expect pieces.run().left_only.nodes == [2]

  var one_piece = Search(word("CCONNN"), word("CCSNNN"), connected: true)
  expect one_piece.run().left_only.nodes == [0, 1, 2]
}

test "a known pair chooses the piece" {
  var search = Search(word("CCONNN"), word("CCSNNN"), [Pair(0, 0)], connected: true)
  expect search.run().pairs == [Pair(0, 0), Pair(1, 1)]
}

test "known pairs that lie apart give no answer until they're joined" {
  var search = Search(word("NCCOS"), word("OCCN"), [Pair(0, 3), Pair(3, 0)], connected: true)
  expect search.run_steps(3) fails :not_yet
  expect search.upper_bound == 4
  expect search.run_steps(1).pairs == [Pair(0, 3), Pair(1, 2), Pair(2, 1), Pair(3, 0)]
}

test "known pairs that can't be joined are refused" {
  var search = Search(word("NCCO"), word("NCCCO"), [Pair(0, 0), Pair(3, 4)], connected: true)
  expect search.run() fails :impossible
  expect search.run_steps(0) fails :impossible
}

// A chain of 20 links, each with two arms that can be mapped either way round. After it come a
// bridge and a last node.
fn polymer(bridge: Char) -> Graph<Char, Int> {
  var atoms = List<Char>(), bonds = List<(Int, Int, Int)>()
  for link in 0..20 {
    at = atoms.size
    atoms.extend(['C', 'N', 'O', 'N', 'O'])
    for (from, to) in [(0, 1), (1, 2), (0, 3), (3, 4), (0, 5)] {
      bonds.push((at + from, at + to, link))
    }
  }

  Graph.undirected(atoms + [bridge, 'F'], bonds + [(100, 101, 0)])
}

test "what lies behind an unlike node isn't hoped for" {
  var search = Search(polymer('S'), polymer('P'), [Pair(0, 0)], connected: true)
  answer = search.run_steps(1000)
  expect answer.pairs.size == 100 and answer.is_largest()

  var apart = Search(polymer('S'), polymer('P'), [Pair(0, 0), Pair(101, 101)], connected: true)
  expect apart.run_steps(1000) fails :impossible
}

test "known pairs that the limits put out of reach are soon found impossible" {
  (left, right) = (polymer('S'), polymer('P'))
  (left_and_ion, right_and_ion) =
    (Graph(left.nodes + ['K'], left.edges), Graph(right.nodes + ['K'], right.edges))
  known = [Pair(0, 0), Pair(101, 101)]
  var search = each(
    Search.with_limits(left, right, known, min_piece_size: 2),
    Search.with_limits(left_and_ion, right_and_ion, known + [Pair(102, 102)], max_pieces: 2),
  )
  expect search.run_steps(1000) fails :impossible
}

test "known pairs that are already one piece are an answer at once" {
  size = each(1, 2, 49, 50, 51, 500)
  long = word("C".repeat(size + 1))
  known = List.filled_by(size, node => Pair(node, node))
  var search = Search(long, long, known.reversed() + known, connected: true)
  expect search.run_steps(0).pairs == known
  expect search.run().pairs == known + [Pair(size, size)]
}
