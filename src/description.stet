// Reads and writes the text that describes a filter. README.md has the format.
import ./filter {
  AccumulatorBits, Coefficient, Filter, Overflow, Tap, WordBits, max_input_taps, max_order,
}
import ./rounding { Rounding, Shift }

pub data Mistake { message: Text }

const input_tap_names: [Str; max_input_taps] = ["x0", "x1", "x2", "x3", "x4"]
const tap_names: [Str; max_order] = ["y1", "y2", "y3", "y4"]
const setting_names = ["word", "fraction", "accumulator", "rounding", "carry", "overflow"]

// What follows the first word of a line.
type Line { number: Int, values: List<Text> }

fn Line.mistake(self, message: Str) -> Mistake { Mistake { message: "line {@number}: {message}" } }

// Reads a line that holds a single value.
fn Line.read<T>(self, expected: Str, parse: fn(Str) -> T?) -> T {
  if @values is [value] and parse(value) is some(parsed) { return parsed }
  fail @mistake("expected {expected}")
}

pub fn parse(text: Str) -> Filter {
  lines = lines_by_name(text)
  word_bits = required(lines, "word").read("2 to 32 bits", word => WordBits.of(try word.to_int()))
  fraction_bits =
    required(lines, "fraction").read("0 to 31 bits", word => Shift.of(try word.to_int()))
  rounding = required(lines, "rounding").read(rounding_choices(), parse_rounding)
  overflow = required(lines, "overflow").read("wrap or saturate", Overflow.from_name)

  var input_taps: [Tap?; max_input_taps] = [none; max_input_taps]
  for k, name in input_tap_names {
    if lines.get(name) is some(line) { input_taps[k] = parse_tap(line, fraction_bits, rounding) }
  }

  var taps = [Tap {}; max_order], tap_count = 0
  for k, name in tap_names {
    line = lines.get(name) else continue
    taps[k] = parse_tap(line, fraction_bits, rounding)
    tap_count = k + 1
  }

  if tap_count == 0 {
    fail Mistake { message: "there's no feedback: add a line such as `y1 add 230`" }
  }

  var filter = Filter {
    word_bits,
    fraction_bits,
    accumulator_bits: none,
    input_taps,
    order: tap_count,
    tap_count,
    taps,
    rounding,
    carries_error: false,
    overflow,
  }

  sum_bits = filter.sum_fraction_bits()
  if lines.get("accumulator") is some(line) {
    filter.accumulator_bits = parse_accumulator(line, sum_bits)
  }

  if lines.get("carry") is some(line) { filter.carries_error = parse_carry(line, sum_bits) }
  filter.with_least_order()
}

fn lines_by_name(text: Str) -> Map<Text, Line> {
  var lines = Map<Text, Line>()
  for index, content in text.lines() {
    words = content.cut('#').0.words().list()
    name = words.first() else continue
    line = Line { number: index + 1, values: words[1..].map(word => copy word) }
    if not setting_names.has(name) and not input_tap_names.has(name) and not tap_names.has(name) {
      fail line.mistake("expected {setting_names.join(", ")}, x0 to x4, or y1 to y4")
    }

    if lines.get(name) is some(first) {
      fail line.mistake("{name} was already given on line {first.number}")
    }

    lines[name] = line
  }

  lines
}

fn required(lines: Map<Text, Line>, name: Str) -> Line {
  lines.get(name) else fail Mistake { message: "there's no `{name}` line" }
}

fn rounding_choices() -> Text {
  "one of " + Rounding.all.map(rounding => rounding.word).join(", ")
}

fn parse_rounding(word: Str) -> Rounding? {
  Rounding.all.first_where(rounding => rounding.word == word)
}

fn parse_tap(line: Line, fraction_bits: Shift, sum_rounding: Rounding) -> Tap {
  (drop, how): (Str, Str) = match line.values {
    ["add" | "subtract", _] => ("0", sum_rounding.word)
    ["add" | "subtract", _, "drop", bits] => (bits, sum_rounding.word)
    ["add" | "subtract", _, "drop", bits, word] => (bits, word)
    else =>
      fail line.mistake("expected add or subtract, a coefficient, and maybe `drop BITS [HOW]`")
  }

  coefficient = parse_coefficient(line.values[1])
    else fail line.mistake("a coefficient is the firmware's whole number, from -2^31 to 2^31")
  rounding = parse_rounding(how) else fail line.mistake("expected {rounding_choices()}")
  dropped = match drop.to_int() {
    some(bits) if 0 <= bits <= fraction_bits => bits
    else => fail line.mistake("a product can drop 0 to {fraction_bits} bits")
  }

  exact = Tap { coefficient, is_subtracted: line.values[0] == "subtract", kept_bits: fraction_bits }
  if dropped == 0 {
    exact
  } else {
    Tap { ..exact, kept_bits: fraction_bits - dropped, rounding }
  }
}

fn parse_coefficient(word: Str) -> Coefficient? { Coefficient.of(try word.to_int()) }

fn parse_accumulator(line: Line, sum_fraction_bits: Shift) -> AccumulatorBits {
  bits = line.read("2 to 96 bits", word => AccumulatorBits.of(try word.to_int()))
  if bits <= sum_fraction_bits {
    fail line.mistake("the accumulator needs more than the sum's {sum_fraction_bits} fraction bits")
  }

  bits
}

fn parse_carry(line: Line, sum_fraction_bits: Shift) -> Bool {
  match line.values {
    ["no"] => false
    ["yes"] if sum_fraction_bits > 0 => true
    ["yes"] => fail line.mistake("the sum has no fraction bits, so there's no error to carry")
    else => fail line.mistake("expected yes or no")
  }
}

// Returns the lines that `parse` reads as this filter.
pub fn lines(filter: Filter) -> List<Text> {
  var out: List<Text> = ["word {filter.word_bits}", "fraction {filter.fraction_bits}"]
  if filter.accumulator_bits is some(bits) { out.push("accumulator {bits}") }
  for k, given in filter.input_taps {
    if given is some(tap) { out.push(tap_line(filter, input_tap_names[k], tap)) }
  }

  for k, tap in filter.taps[..filter.tap_count] { out.push(tap_line(filter, tap_names[k], tap)) }
  out.push("rounding {filter.rounding.word}")
  if filter.carries_error { out.push("carry yes") }
  out.push("overflow {filter.overflow.name}")
  out
}

fn tap_line(filter: Filter, name: Str, tap: Tap) -> Text {
  var line = "{name} {if tap.is_subtracted { "subtract" } else { "add" }} {tap.coefficient}"
  dropped = filter.fraction_bits - tap.kept_bits
  if dropped > 0 { line += " drop {dropped} {tap.rounding.word}" }
  line
}
