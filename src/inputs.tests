import ./model { plain_filter, with_input_taps }

// Its level is twice its input.
fn doubling() -> Filter { with_input_taps(plain_filter(8, 4, [15]), [2]) }

fn mistake_in(text: Str, filter: Filter) -> Text {
  _ = parse(text, filter) catch mistake { return mistake.message }
  "none"
}

test "an input needs an input tap, even one of 0" {
  bare = plain_filter(8, 4, [15])
  expect mistake_in(each("0", "5"), bare).starts_with("--input needs an input tap")
  expect mistake_in("5", with_input_taps(bare, [0])) == "none"
}

test "an input has to fit the word" {
  halving = with_input_taps(plain_filter(8, 4, [14]), [1])
  expect mistake_in(each("-128", "127"), halving) == "none"
  input = each(-129, 128, Int.min_value(), Int.max_value())
  expect mistake_in("{input}", halving) == "the input {input} is outside the word's -128..127"
}

test "and so does its level" {
  expect mistake_in(each("-64", "63"), doubling()) == "none"
  input = each(-65, 64)
  expect mistake_in("{input}", doubling())
    == "at input {input} the level is {2 * input}.00, which is outside the word's -128..127"
}

test "a level that's refused reads as outside the word, on its own side" (bits: u8, excess: u8) {
  // At the end of the word, the level is up to 0.256 past it, in steps of 0.001.
  word = Span.of_word(2 + bits % 12)
  end = each(word.low, word.high)
  leak = 1000 * end.abs()
  slow = plain_filter(2 + bits % 12, 24, [(1 << 24) - leak])
  thousandths = each(1 + Int(excess), 4, 5, 6)
  message = mistake_in("{end}", with_input_taps(slow, [leak + thousandths]))

  (level, rest) = (message.cut_text("the level is ").1 else "").cut_text(", ")
  expect rest == "which is outside the word's {word.low}..{word.high}"
  if thousandths < 5 or (thousandths == 5 and end < 0) {
    expect level == "just {if end < 0 { "below" } else { "above" }} {end}"
  } else {
    expect level.to_float() is some(value) and value / F64(end) > 1.0
  }
}

test "a range has 2 to 4,096 inputs, with both ends included" {
  wide = with_input_taps(plain_filter(16, 4, [15]), [1])
  expect parse("-7", wide) == Span { low: -7, high: -7 }
  (low, high) = each((-2, -1), (0, 4095), (-2048, 2047))
  expect parse("{low}..{high}", wide) == Span { low, high }
  widest = "{Int.min_value()}..{Int.max_value()}"
  expect mistake_in(each("3..3", "4..3", "0..4096", widest), wide).starts_with("--input takes")
}

test "all of a range's inputs and levels have to fit the word" {
  expect mistake_in("-129..0", doubling()).starts_with("the input -129 is outside")
  expect mistake_in("0..128", doubling()).starts_with("the input 128 is outside")
  expect mistake_in("60..70", doubling()).starts_with("at input 64 the level is 128.00")
  expect mistake_in("-66..0", doubling()).starts_with("at input -66 the level is -132.00")
}

test "anything else is refused" {
  text = each("", "x", "1.5", " 1", "..", "1..", "..1", "1...3", "1..2..3", "1..=3")
  expect mistake_in(text, doubling()).starts_with("--input takes")
}
