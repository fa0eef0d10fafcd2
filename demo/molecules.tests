test "a ring's double bond may be written where the ring opens" {
  expect parse("C=1CCN1").edges == parse("C1CCN=1").edges
}

test "a ring that's never closed is refused" { expect parse("C1CC") fails BadSmiles {} }
