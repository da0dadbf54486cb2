import ./model { plain_filter, with_input_taps }

// Its level is twice its input.
fn doubling() -> Filter { with_input_taps(plain_filter(8, 4, [15]), [2]) }

fn mistake_in(text: Str, filter: Filter) -> Text {
  _ = parse(text, filter) catch mistake { return mistake.message }
  "none"
}

test "an input needs an input tap, even one of 0" {
  bare = plain_filter(8, 4, [15])
  expect mistake_in(each("0", "5"), bare).starts_with("--input needs an input tap")
  expect mistake_in("5", with_input_taps(bare, [0])) == "none"
}

test "an input has to fit the word" {
  halving = with_input_taps(plain_filter(8, 4, [14]), [1])
  expect mistake_in(each("-128", "127"), halving) == "none"
  input = each(-129, 128, Int.min_value(), Int.max_value())
  expect mistake_in("{input}", halving) == "the input {input} is outside the word's -128..127"
}

test "and so does its level" {
  expect mistake_in(each("-64", "63"), doubling()) == "none"
  input = each(-65, 64)
  expect mistake_in("{input}", doubling())
    == "at input {input} the level is {2 * input}.00, which is outside the word's -128..127"
}

test "anything else is refused" {
  expect mistake_in(each("", "x", "1.5", " 1"), doubling()).starts_with("--input takes")
}
