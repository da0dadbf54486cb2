// The ways that firmware drops the low bits of a number.
import ./span { Span }

pub table Rounding | word: Str      | advice: Str {
  floor            | "floor"        | "truncate down"         // v >> n
  ceiling          | "ceiling"      | "round up"              // -(-v >> n)
  toward_zero      | "toward-zero"  | "truncate toward zero"  // C's v / (1 << n)
  nearest          | "nearest"      | "round to nearest"      // (v + half) >> n, so ties go up
  nearest_away     | "nearest-away" | "round ties away from zero"
  nearest_even     | "nearest-even" | "round ties to even"
}

// A number of low bits to drop.
pub type Shift = Int where 0 <= it <= 31

// This has room for any sum of a few 32-bit by 32-bit products.
pub type Wide = i128 where -(1 << 100) <= it <= 1 << 100

// Divides `value` by 2 to the power of `shift`, and rounds the quotient.
pub inline fn Rounding.apply(self, value: Wide, shift: Shift) -> i128 {
  claim rounds_to(self, value, 1 << shift, result) by { cases shift }
  claim result == rounded(self, value, shift)

  if shift == 0 { return value }
  unit = 1 << shift
  half = unit >> 1
  bias = match self {
    :floor => 0
    :ceiling => unit - 1
    :toward_zero => (unit - 1) * Int(value < 0)
    :nearest => half
    :nearest_away => half - Int(value < 0)
    :nearest_even => half - 1 + Int((value >> shift) & 1)
  }

  (value + bias) >> shift
}

// Returns the range of what rounding leaves over, which is `value - (rounded << shift)`.
pub fn Rounding.leftovers(self, shift: Shift) -> Span {
  unit = 1 << shift
  half = unit / 2
  match self {
    :floor => Span { low: 0, high: unit - 1 }
    :ceiling => Span { low: 1 - unit, high: 0 }
    :toward_zero => Span { low: 1 - unit, high: unit - 1 }
    :nearest => Span { low: -half, high: unit - half - 1 }
    :nearest_away | :nearest_even => Span { low: -half, high: half }
  }
}

// Returns how much a value that leaves this over can surely grow, and still round the same.
pub inline fn Rounding.room(self, leftover: Int, shift: Shift) -> Int {
  claim if @leftovers(shift).has(leftover) { 0 <= result <= @leftovers(shift).high - leftover }

  most = @leftovers(shift).high
  match self {
    :floor | :ceiling | :nearest => most - leftover
    :toward_zero => if leftover <= 0 { -leftover } else { most - leftover }
    :nearest_away | :nearest_even => max(most - 1 - leftover, 0)  // A tie may go either way.
  }
}

// Every bound on a hum starts from this fact.
pub proof fn leftovers_are_bounded(rounding: Rounding, value: Wide, shift: Shift) {
  spec span = rounding.leftovers(shift)
  claim span.low <= value - rounding.apply(value, shift) * (1 << shift) <= span.high
}

pub proof fn room_rounds_the_same(rounding: Rounding, value: Int, shift: Shift, more: Int) {
  require 0 <= more <= rounding.room(leftover_of(rounding, value, shift), shift)
  claim rounded(rounding, value + more, shift) == rounded(rounding, value, shift)
}

pub proof fn rounding_keeps_order(rounding: Rounding, less: Int, more: Int, shift: Shift) {
  require less <= more
  claim rounded(rounding, less, shift) <= rounded(rounding, more, shift)
}

pub proof fn multiple_is_exact(rounding: Rounding, whole: Int, shift: Shift) {
  claim leftover_of(rounding, whole * (1 << shift), shift) == 0
}

// Of the two whole numbers around `value / (1 << shift)`, this is the one that it rounds to.
pub spec fn rounded(rounding: Rounding, value: Int, shift: Shift) -> Int {
  claim rounds_to(rounding, value, 1 << shift, result) by { cases shift }

  below = value >> shift
  if rounds_to(rounding, value, 1 << shift, below) { below } else { below + 1 }
}

pub spec fn leftover_of(rounding: Rounding, value: Int, shift: Shift) -> Int {
  claim rounding.leftovers(shift).low <= result <= rounding.leftovers(shift).high by { cases shift }
  claim -(1 << 31) < result < 1 << 31

  value - rounded(rounding, value, shift) * (1 << shift)
}

// What each way of rounding `value / unit` means, with no shifts or biases.
pub spec fn rounds_to(rounding: Rounding, value: Int, unit: Int, whole: Int) -> Bool {
  leftover = value - whole * unit
  is_nearest = -unit < 2 * leftover < unit
  match rounding {
    :floor => 0 <= leftover < unit
    :ceiling => -unit < leftover <= 0
    :toward_zero => if value >= 0 { 0 <= leftover < unit } else { -unit < leftover <= 0 }
    :nearest => is_nearest or 2 * leftover == -unit
    :nearest_away => is_nearest or 2 * leftover == if value >= 0 { -unit } else { unit }
    :nearest_even => is_nearest or (-unit <= 2 * leftover <= unit and whole % 2 == 0)
  }
}

// Divides and rounds up. An Int has this as a method, but an i128 can only round down.
pub inline fn ceil_div(value: i128, divisor: i128) -> i128 {
  require divisor > 0

  -(-value).floor_div(divisor)
}
