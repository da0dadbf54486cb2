// Reads the value of --input, and refuses one that the filter can't be searched at.
import ./description { Mistake }
import ./filter { Filter }
import ./level { Level }

// The filter has to be stable.
pub fn parse(text: Str, filter: Filter) -> Int {
  if filter.input_taps.all(tap => tap is none) {
    fail Mistake { message: "--input needs an input tap: add a line such as `x0 add 26`" }
  }

  input = text.to_int() else fail Mistake { message: "--input takes a whole number" }
  word = filter.outputs()
  outside = "outside the word's {word.low}..{word.high}"
  if not word.has(input) { fail Mistake { message: "the input {input} is {outside}" } }
  level = Level.of(filter.at(input))
  if not level.is_within(word) {
    fail Mistake { message: "at input {input} the level is {level.text()}, which is {outside}" }
  }

  input
}
