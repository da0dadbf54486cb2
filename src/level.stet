// Where exact arithmetic would settle at a filter's steady input. Peaks are measured from there.
import ./filter { Filter, State, max_input_taps, max_order }
import ./meaning { is_near_level, leak, level_rounded_down, level_rounded_up, level_times_leak }
import ./rounding { ceil_div }
import ./span { Span }

pub type Level { pub readonly numerator: i128, pub readonly denominator: Int where it > 0 }

// The filter has to be stable, unless its input is 0.
pub inline fn Level.of(filter: Filter) -> Level {
  claim result.numerator == level_times_leak(filter)
  claim result.denominator == if filter.input == 0 { 1 } else { leak(filter) }

  if filter.input == 0 { return Level { numerator: 0, denominator: 1 } }
  var gain = 0, denominator = 1 << filter.fraction_bits
  for k in 0..max_input_taps {
    if filter.input_taps[k] is some(tap) { gain += tap.signed_coefficient() }
  }

  for k in 0..filter.order { denominator -= filter.taps[k].signed_coefficient() }
  Level { numerator: i128(gain) * filter.input, denominator }
}

pub fn Level.is_within(self, span: Span) -> Bool {
  i128(span.low) * @denominator <= @numerator <= i128(span.high) * @denominator
}

// Rounds to the nearest hundredth, with halves going up.
pub fn Level.text(self) -> Text {
  hundredths = (200 * @numerator + @denominator).floor_div(2 * @denominator)
  size = hundredths.abs()
  "{if hundredths < 0 { "-" } else { "" }}{size / 100}.{Int(size % 100).zero_pad(2)}"
}

// Returns the outputs that are at rest if they stay put, which are the level rounded down and up.
pub inline fn rests(filter: Filter) -> Span {
  claim are_rests(filter, result)

  if filter.input == 0 { return Span { low: 0, high: 0 } }
  level = Level.of(filter)
  Span {
    low: Int(level.numerator.floor_div(level.denominator)),
    high: Int(ceil_div(level.numerator, level.denominator)),
  }
}

// Returns the peak of a cycle that has these least and greatest outputs, or 0 if it's at rest.
pub inline fn peak(filter: Filter, low: i32, high: i32) -> Int {
  require low <= high
  claim result == peak_of(filter, low, high) and result >= 0

  Int(peak_around(rests(filter), Span { low, high }))
}

// Does the same, given the outputs that are at rest.
pub inline fn peak_around(restful: Span, outputs: Span) -> i128 {
  if outputs.low == outputs.high and restful.has(outputs.low) { return 0 }
  max(i128(outputs.high) - restful.low, i128(restful.high) - outputs.low)
}

pub spec fn peak_of(filter: Filter, low: Int, high: Int) -> Int {
  if low == high and is_restful(filter, low) { return 0 }
  max(distance(filter, low), distance(filter, high))
}

pub spec fn distance(filter: Filter, output: Int) -> Int {
  max(output - level_rounded_down(filter), level_rounded_up(filter) - output)
}

pub spec fn is_restful(filter: Filter, output: Int) -> Bool {
  level_rounded_down(filter) <= output <= level_rounded_up(filter)
}

pub spec fn are_rests(filter: Filter, span: Span) -> Bool {
  span.low == level_rounded_down(filter) and span.high == level_rounded_up(filter)
}

// Returns true if saturation keeps the outputs at this value once they're all there, whatever the
// carry does. Beside the level, it takes rounded products to push the sum past a rail like that.
pub fn is_pinned(filter: Filter, outputs: [i32; max_order]) -> Bool {
  claim result == pins(filter, outputs)

  unit = 1 << filter.sum_fraction_bits()
  sum = filter.sum(State { outputs })
  can_wrap = filter.accumulator_bits is some(bits) and sum.abs() + 2 * unit > i128(1) << (bits - 1)
  if filter.overflow == :wrap or can_wrap { return false }
  excess = sum - outputs[0] * unit
  (outputs[0] == filter.outputs().high and excess > 0)
    or (outputs[0] == filter.outputs().low and excess < 0)
}

pub spec fn pins(filter: Filter, outputs: [i32; max_order]) -> Bool {
  opaque

  unit = 1 << filter.sum_fraction_bits()
  sum = meaning.exact_sum(filter, State { outputs })
  excess = sum - outputs[0] * unit
  filter.overflow == :saturate
    and (if filter.accumulator_bits is some(bits) {
      sum.abs() + 2 * unit <= 1 << (bits - 1)
    } else {
      true
    })
    and ((outputs[0] == filter.outputs().high and excess > 0)
      or (outputs[0] == filter.outputs().low and excess < 0))
}

// The step leaves the outputs as they were, beside the level, and no carry will move them later.
pub spec fn is_rest(filter: Filter, from: State, to: State) -> Bool {
  to.outputs == from.outputs
    and is_restful(filter, to.outputs[0])
    and (to.carry == from.carry or pins(filter, to.outputs))
}

// These are the two rules as README.md words them, with each side multiplied by the leak.
pub proof fn rests_are_near_the_level(filter: Filter, output: Int) {
  require leak(filter) > 0
  claim is_restful(filter, output) == is_near_level(filter, output)
}

pub proof fn distance_is_rounded_up(filter: Filter, output: Int) {
  require leak(filter) > 0
  claim (distance(filter, output) - 1) * leak(filter)
    < (output * leak(filter) - level_times_leak(filter)).abs()
    <= distance(filter, output) * leak(filter)
}
