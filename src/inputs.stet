// Reads the value of --input, and refuses one that the filter can't be searched at.
import ./description { Mistake }
import ./filter { Filter }
import ./level { Level }
import ./span { Span }

const max_inputs = 4096

// Reads one input, or a range of them. The filter has to be stable.
pub fn parse(text: Str, filter: Filter) -> Span {
  if filter.input_taps.all(tap => tap is none) {
    fail Mistake { message: "--input needs an input tap: add a line such as `x0 add 26`" }
  }

  inputs = parse_span(text) else fail Mistake {
    message: "--input takes a whole number, or A..B with 2 to {max_inputs.with_commas()} rising inputs",
  }

  word = filter.outputs()
  outside = "outside the word's {word.low}..{word.high}"
  for input in [inputs.low, inputs.high] {
    if not word.has(input) { fail Mistake { message: "the input {input} is {outside}" } }
  }

  for input in inputs.low..=inputs.high {
    level = Level.of(filter.at(input))
    if not level.is_within(word) {
      shown = outside_text(level, word)
      fail Mistake { message: "at input {input} the level is {shown}, which is {outside}" }
    }
  }

  inputs
}

// Rounding to hundredths can take a level that's outside the word back to its end.
fn outside_text(level: Level, word: Span) -> Text {
  text = level.text()
  if text == "{word.high}.00" { return "just above {word.high}" }
  if text == "{word.low}.00" { return "just below {word.low}" }
  text
}

fn parse_span(text: Str) -> Span? {
  (first, rest) = text.cut_text("..")
  low = try first.to_int()
  last = rest else return Span { low, high: low }
  high = try last.to_int()
  if 0 < i128(high) - low < max_inputs { Span { low, high } } else { none }
}
