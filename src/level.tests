import ./model { plain_filter, with_input_taps }

// Its level is the input over 200.
fn dividing(input: Int) -> Filter { with_input_taps(plain_filter(16, 8, [56]), [1]).at(input) }

test "the level is the input times the gain at rest" {
  var sprayer = with_input_taps(plain_filter(16, 14, [31313, -14991]), [15, 31, 15]).at(1000)
  expect Level.of(sprayer).text() == "983.87" and rests(sprayer) == Span { low: 983, high: 984 }

  // It goes by the exact products, with their signs.
  sprayer.input_taps[4] = filter.Tap { coefficient: 123, is_subtracted: true, kept_bits: 0 }
  expect Level.of(sprayer).text() == "-1000.00"
  expect rests(sprayer) == Span { low: -1000, high: -1000 }
}

test "a level is printed to the nearest hundredth, with halves going up" {
  expect [0, 1, -1, -2, -3, 199, -199, -201, 210].map(input => Level.of(dividing(input)).text())
    == ["0.00", "0.01", "0.00", "-0.01", "-0.01", "1.00", "-0.99", "-1.00", "1.05"]
}

test "a level that's past an end by any fraction is outside" {
  span = Span { low: -4, high: 3 }
  expect Level.of(dividing(each(-800, 600))).is_within(span)
  expect not Level.of(dividing(each(-801, 601))).is_within(span)
}

test "the greatest level can be printed" {
  slow = plain_filter(32, 31, [(1 << 31) - 1])
  level = Level.of(with_input_taps(slow, List.filled(5, 1 << 31)).at(-(1 << 31)))
  expect level.text() == "-23058430092136939520.00" and not level.is_within(slow.outputs())
}
