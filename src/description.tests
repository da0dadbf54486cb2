import random
import ./filter { State }
import ./model

const sample = """
  # A low-pass filter.
  word 16
  fraction 14   # Q2.14
  accumulator 32

  y1 add 31130
  y3 subtract -14787 drop 10 floor
  rounding nearest
  carry yes
  overflow saturate
  """

test "every part of a description is read" {
  expect parse(sample) == Filter {
    word_bits: 16,
    fraction_bits: 14,
    accumulator_bits: 32,
    order: 3,
    tap_count: 3,
    taps: [
      Tap { coefficient: 31130, kept_bits: 14 },
      Tap {},
      Tap { coefficient: -14787, is_subtracted: true, kept_bits: 4, rounding: :floor },
      Tap {},
    ],
    rounding: :nearest,
    carries_error: true,
    overflow: :saturate,
  }
}

test "a product is rounded like the sum unless its line says how" {
  expect parse(sample.replace(" floor", "")).taps[2].rounding == :nearest
}

fn mistake_in(text: Str) -> Text {
  _ = parse(text) catch mistake { return mistake.message }
  "none"
}

fn mistake_with(from: Str, to: Str) -> Text { mistake_in(sample.replace(from, to)) }

test "a number out of its range is refused" {
  expect mistake_with("word 16", each("word 1", "word 33", "word", "word 8 8", "word x"))
    == "line 2: expected 2 to 32 bits"
  expect mistake_with("fraction 14", "fraction 32") == "line 3: expected 0 to 31 bits"
  expect mistake_with("accumulator 32", "accumulator 97") == "line 4: expected 2 to 96 bits"
  expect mistake_with("31130", each("1.9", "2147483649", "-99999999999999999999"))
    == "line 6: a coefficient is the firmware's whole number, from -2^31 to 2^31"
  expect mistake_with("drop 10", each("drop 15", "drop -1"))
    == "line 7: a product can drop 0 to 14 bits"
}

test "a line that's unknown, repeated, missing or misspelled is refused" {
  expect mistake_with("y3", "y5")
    == "line 7: expected word, fraction, accumulator, rounding, carry, overflow, x0 to x4, or y1 to y4"
  expect mistake_with("y3", "y1") == "line 7: y1 was already given on line 6"
  expect mistake_with("overflow saturate", "") == "there's no `overflow` line"
  expect mistake_with("\ny", "\n# y").starts_with("there's no feedback")
  expect mistake_with("add", "plus").starts_with("line 6: expected add or subtract")
  expect mistake_with("floor", "down").starts_with("line 7: expected one of floor, ceiling")
  expect mistake_with("yes", "on") == "line 9: expected yes or no"
}

test "lines that contradict each other are refused" {
  expect mistake_with("accumulator 32", "accumulator 14")
    == "line 4: the accumulator needs more than the sum's 14 fraction bits"
  expect mistake_in(sample.replace("31130", "31130 drop 14").replace("drop 10", "drop 14"))
    == "line 9: the sum has no fraction bits, so there's no error to carry"
}

test "what's written reads back the same" (seed: u64) {
  var rng = random.new(seed)
  coefficients = List.filled_by(1 + rng.below(4), _ => rng.below(2001) - 1000)
  var plain = model.plain_filter(2 + rng.below(31), rng.below(32), coefficients)
  if rng.chance(0.5) { plain = model.with_any_input_taps(edit rng, plain, 1000) }
  filter = model.with_any_arithmetic(edit rng, plain)
  expect parse(lines(filter).join("\n")) == filter
}

fn with_taps(taps: Str) -> Filter {
  parse("word 8\nfraction 4\n{taps}\nrounding floor\noverflow wrap")
}

test "the order is that of the last tap that isn't 0, or else 1" {
  expect with_taps("y1 add 5\ny2 subtract 3\ny3 add 0\ny4 subtract 0").order == 2
  expect with_taps("y1 add 0\ny3 add 1 drop 4\ny4 add 0").order == 3
  expect with_taps(each("y1 add 0", "y4 add 0", "y1 add 0\ny2 add 0")).order == 1
}

test "a last tap of 0 is written back, even if it's like one that was left out" {
  last = each("y2 add 0", "y2 subtract 0 drop 1 ceiling", "y2 add 0 drop 4 floor")
  expect lines(with_taps("y1 add 5\n{last}"))[2..]
    == ["y1 add 5", last, "rounding floor", "overflow wrap"]
}

test "a last tap of 0 gives the sum fraction bits, which can be carried and have to be held" {
  taps = "y1 add 5 drop 4\ny2 add 0"
  expect with_taps("{taps}\ncarry yes").carries().size() == 16
  expect with_taps("{taps}\naccumulator 4") fails Mistake { .. }
}

test "input taps are written first, with no line for one that was left out" {
  filter = with_taps("y1 add 5\nx4 subtract 2 drop 1\nx0 add 0 drop 4\nx2 add 7")
  expect filter.order == 1
  expect lines(filter)[2..6]
    == ["x0 add 0 drop 4 floor", "x2 add 7", "x4 subtract 2 drop 1 floor", "y1 add 5"]
}

test "an input tap is checked as the others are, and isn't feedback" {
  expect mistake_with("y3", "x5").starts_with("line 7: expected word")
  expect mistake_with("y3 subtract -14787 drop 10", "x1 add 1 drop 15")
    == "line 7: a product can drop 0 to 14 bits"
  expect mistake_with("\ny", "\nx").starts_with("there's no feedback")
}

test "an input tap gives the sum fraction bits too" {
  taps = "y1 add 5 drop 4\nx{each(0..5)} add 1 drop 1"
  expect with_taps("{taps}\ncarry yes").carries().size() == 8
  expect with_taps("{taps}\naccumulator 3") fails Mistake { .. }
}

test "a run is that of the model with every described tap, whatever its older outputs" (seed: u64) {
  var rng = random.new(seed)
  coefficients = List.filled_by(1 + rng.below(4), _ => rng.below(2) * (rng.below(65) - 32))
  drawn = model.with_any_arithmetic(edit rng, model.plain_filter(8, 5, coefficients))
  described = Filter { ..drawn, order: coefficients.size }
  filter = parse(lines(described).join("\n"))
  var long = State { outputs: [0; 4] }, short = State { outputs: [0; 4] }
  for k in 0..described.order { long.outputs[k] = i32(rng.below(256) - 128) }
  for k in 0..filter.order { short.outputs[k] = long.outputs[k] }
  for _ in 0..20 {
    (expected, overflowed) = model.step(described, long)
    step = filter.step(short)
    (long, short) = (expected, step.state)
    expect short.outputs[..filter.order] == long.outputs[..filter.order]
    expect short.carry == long.carry and step.overflowed == overflowed
  }
}

test "a damaged description is refused, or else can be run" (position: u8, byte: u8) {
  var bytes = copy sample.bytes
  bytes[position % bytes.size] = byte
  filter = parse(bytes.utf8_lossy()) catch _ { return }
  expect not filter.step(State { outputs: [0; 4] }).overflowed
}

// The proofs begin at a Rounding, so only this ties each one to the word that asks for it.
test "each rounding's word does what README.md says" {
  (word, expected) = each(
    ("floor", [-3, -2, -2, 1, 1, 2]),
    ("ceiling", [-2, -1, -1, 2, 2, 3]),
    ("toward-zero", [-2, -1, -1, 1, 1, 2]),
    ("nearest", [-2, -1, -1, 1, 2, 3]),
    ("nearest-away", [-3, -2, -1, 1, 2, 3]),
    ("nearest-even", [-2, -2, -1, 1, 2, 2]),
  )

  places = each("y1 add 1\nrounding {word}", "y1 add 1 drop 2 {word}\nrounding floor")
  quartering = parse("word 8\nfraction 2\n{places}\noverflow wrap")
  for k, output in [-10, -6, -5, 5, 6, 10] {
    start = State { outputs: [i32(output), 0, 0, 0] }
    expect quartering.step(start).state.outputs[0] == expected[k]
  }
}
