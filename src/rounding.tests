// Rounds -2.5, -1.5, -1.25, 0, 1.5, 1.75 and 2.5.
fn quarters(rounding: Rounding) -> List<Int> {
  [-10, -6, -5, 0, 6, 7, 10].map(value => Int(rounding.apply(value, 2)))
}

test "each rounding treats signs and ties in its own way" {
  expect quarters(:floor) == [-3, -2, -2, 0, 1, 1, 2]
  expect quarters(:ceiling) == [-2, -1, -1, 0, 2, 2, 3]
  expect quarters(:toward_zero) == [-2, -1, -1, 0, 1, 1, 2]
  expect quarters(:nearest) == [-2, -1, -1, 0, 2, 2, 3]
  expect quarters(:nearest_away) == [-3, -2, -1, 0, 2, 2, 3]
  expect quarters(:nearest_even) == [-2, -2, -1, 0, 2, 2, 2]
}

test "every leftover in the range really occurs" {
  rounding = each(Rounding.all)
  shift = each(0..4)
  var seen = Set<Int>()
  for value in -32..32 {
    seen.add(value - (Int(rounding.apply(value, shift)) << shift))
  }

  span = rounding.leftovers(shift)
  expect seen.size == span.size() and seen.all(leftover => span.has(leftover))
}
