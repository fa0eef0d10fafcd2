// Gives out a number for each different value, counting from 0.

pub type Numbers<T: Key + Copy + Owned> { pub readonly given: Map<T, Int> = Map() }
  claim every _, number in @given { number < @given.size }
  claim every a, number in @given {
    every b, other in @given { number != other or a == b }
  }

pub fn Numbers.new() -> Numbers<T> { Numbers {} }

pub fn Numbers.number(edit self, value: T) -> Int {
  claim @given.get(value) == result and @extends(old self)

  next = @given.size
  @given.get_or_insert(value, next)
}

pub fn Numbers.number_each(edit self, values: [T]) -> List<Int> {
  claim result.size == values.size and @extends(old self)
  claim every at, value in values { @given.get(value) == result[at] }

  var found = List<Int>()
  for value in values { found.push(@number(value)) }

  found
}

pub spec fn Numbers.extends(self, earlier: Numbers<T>) -> Bool {
  every value, number in earlier.given { @given.get(value) == number }
}
