// A lemma about `chunks_by`.

// The runs of a sorted list are in order, and each has all the items with its key.
pub proof fn runs_of_sorted<T: Equal + Exact>(items: [T], key: fn(T) -> Int) {
  require every j in 0..items.size {
    every i in 0..j { key(items[i]) <= key(items[j]) }
  }

  decreases items.size

  spec runs = items.chunks_by(key)
  claim every run in runs {
    identical(run, items.filter(item => key(item) == key(run[0])))
  }

  claim every j in 0..runs.size {
    every i in 0..j { key(runs[i][0]) < key(runs[j][0]) }
  }

  claim every item in items {
    any run in runs { key(run[0]) == key(item) }
  }

  if items.size == 0 { return }
  first = runs[0]
  rest = items[first.size..]
  later = rest.chunks_by(key)
  prove identical(runs, [first] + later) and identical(items, first + rest)
  prove every item in first { key(item) == key(items[0]) }
  prove every item in rest { key(item) > key(items[0]) }
  runs_of_sorted(rest, key)

  prove every run in later {
    identical(run, items.filter(item => key(item) == key(run[0])))
  } by {
    filter_none(first, item => key(item) == key(run[0]))
  }

  prove identical(first, items.filter(item => key(item) == key(first[0]))) by {
    filter_all(first, item => key(item) == key(first[0]))
    filter_none(rest, item => key(item) == key(first[0]))
  }
}
