import subgraph { Search }
import ../bench/drugs { Drug, erythromycin }
import ../demo/molecules { parse }

test "two pieces get past the first difference between cholesterol and vitamin D3" {
  (left, right) = (parse(Drug.cholesterol.smiles), parse(Drug.vitamin_d3.smiles))
  var connected = Search(left, right, connected: true), unlimited = Search(left, right)
  var limited = Search.with_limits(left, right, max_pieces: 2, min_piece_size: 3)
  expect connected.run().pairs.size == 18 and unlimited.run().pairs.size == 26
  expect limited.run().pairs.size == 25
}

// With no limits, this takes over 50 million steps.
test "limits cut short the search of simvastatin and erythromycin" {
  (left, right) = (parse(Drug.simvastatin.smiles), parse(erythromycin))
  var search = Search.with_limits(left, right, max_pieces: 2, min_piece_size: 3)
  answer = search.run_steps(50_000)
  expect answer.pairs.size == 24 and answer.is_largest()
}
