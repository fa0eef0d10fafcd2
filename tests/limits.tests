import subgraph { BadLimit, Conflict, Graph, Pair, Search }
import ./samples { chains, word }

// In the chains each node's partner has its own number, so a piece is given by its nodes.
fn largest(take search: Search<Char, Int>) -> List<List<Int>> {
  answer = search.run()
  expect answer.is_largest() and answer.pairs.all(pair => pair.left == pair.right)
  answer.pieces.map(piece => piece.map(pair => pair.left))
}

expect largest(chains()) == [[0, 1, 2], [4, 5], [7]]
expect largest(chains(min_piece_size: 3)) == [[0, 1, 2]]
expect largest(chains(connected: true, max_pieces: 3)) == [[0, 1, 2]]

test "either limit leaves out the lone node" {
  var search = each(chains(max_pieces: 2), chains(min_piece_size: 2))
  answer = search.run()
  expect largest(search) == [[0, 1, 2], [4, 5]] and answer.upper_bound == 5
  expect answer.left_only.nodes == [3, 6, 7] and answer.right_only.nodes == [3, 6, 7]
}

test "if every piece is too small, the empty mapping is largest" {
  var search = chains(min_piece_size: each(4, Int.max_value()))
  answer = search.run()
  expect answer.pairs == [] and answer.pieces == [] and answer.upper_bound == 0
  expect answer.is_largest()
}

test "a known pair's piece counts like any other" {
  expect largest(chains([7], max_pieces: 2)) == [[0, 1, 2], [7]]
}

test "known pairs in too many pieces give no answer until they're joined" {
  var search = chains([0, 2, 7], max_pieces: 2)
  expect search.run_steps(0) fails :not_yet
  expect largest(search) == [[0, 1, 2], [7]]
}

test "a known pair in too small a piece gives no answer until it has grown" {
  var search = chains([4], min_piece_size: 2)
  expect search.run_steps(0) fails :not_yet
  expect largest(search) == [[0, 1, 2], [4, 5]]
}

test "known pairs that can't meet the limits are impossible" {
  var search = each(chains([0, 4, 7], max_pieces: 2), chains([7], min_piece_size: 2))
  expect search.run() fails :impossible
  expect search.upper_bound == 0
}

test "the largest mapping without scraps isn't part of the largest with them" {
  star = Graph.undirected("habc".char_list(), [(0, 1, 0), (0, 2, 0), (0, 3, 0)])
  stick = Graph.undirected("habc".char_list(), [(0, 1, 0)])
  expect largest(Search(star, stick)) == [[1], [2], [3]]
  expect largest(Search.with_limits(star, stick, min_piece_size: 2)) == [[0, 1]]
}

test "a run that stops partway through a piece gives the pieces before it" {
  var search = Search.with_limits(word("abcXdef"), word("abcYdef"), min_piece_size: 3)
  expect List.filled_by(6, _ => search.run_steps(1).pairs.size) == [0, 0, 3, 3, 3, 6]
}

test "a save fits only the same limits" {
  var search = each(
    chains(max_pieces: 3),
    chains(),
    chains(max_pieces: 2, min_piece_size: 2),
    chains(min_piece_size: 2),
  )
  expect search.restore(chains(max_pieces: 2).save()) fails :other_search
}

test "two ways to ask for the same limits share their saves" {
  (left, right) = (word("abcXdeXf"), word("abcYdeYf"))
  connected = each(true, false)
  var plain = Search(left, right, [], connected)
  var search = if connected { chains(max_pieces: 1) } else { chains(min_piece_size: 1) }
  answer = plain.run_steps(2)
  search.restore(plain.save())
  expect search.run_steps(0) == answer and search.run() == plain.run()
}

test "a limit below 1 is refused before the known pairs are looked at" {
  (left, right, known) = (word("abcXdeXf"), word("abcYdeYf"), [Pair(0, 1)])
  connected = each(true, false)
  expect Search.with_limits(left, right, known, connected, max_pieces: 0) fails BadLimit(
    :max_pieces
  )
  expect Search.with_limits(
    left,
    right,
    known,
    connected,
    min_piece_size: each(0, -1),
  ) fails BadLimit(:min_piece_size)
  expect Search.with_limits(left, right, known, connected, max_pieces: 1) fails Conflict(
    :unlike_nodes(_)
  )
}

test "if both limits are below 1, the failure names the number of pieces" {
  expect chains(max_pieces: 0, min_piece_size: 0) fails BadLimit(:max_pieces)
}
