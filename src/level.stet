// Where exact arithmetic would settle at a filter's steady input. Peaks are measured from there.
import ./filter { Filter, State, max_input_taps }
import ./meaning { is_near_level, leak, level_times_leak }
import ./span { Span }

pub type Level { pub readonly numerator: i128, pub readonly denominator: Int where it > 0 }

// The filter has to be stable, unless its input is 0.
pub inline fn Level.of(filter: Filter) -> Level {
  claim result.numerator == level_times_leak(filter)
  claim result.denominator == if filter.input == 0 { 1 } else { leak(filter) }

  if filter.input == 0 { return Level { numerator: 0, denominator: 1 } }
  var gain = 0, denominator = 1 << filter.fraction_bits
  for k in 0..max_input_taps {
    if filter.input_taps[k] is some(tap) { gain += tap.signed_coefficient() }
  }

  for k in 0..filter.order { denominator -= filter.taps[k].signed_coefficient() }
  Level { numerator: i128(gain) * filter.input, denominator }
}

pub fn Level.is_within(self, span: Span) -> Bool {
  i128(span.low) * @denominator <= @numerator <= i128(span.high) * @denominator
}

// Rounds to the nearest hundredth, with halves going up.
pub fn Level.text(self) -> Text {
  hundredths = (200 * @numerator + @denominator).floor_div(2 * @denominator)
  size = hundredths.abs()
  "{if hundredths < 0 { "-" } else { "" }}{size / 100}.{Int(size % 100).zero_pad(2)}"
}

// Returns the outputs that are at rest if they stay put, which are the level rounded down and up.
pub inline fn rests(filter: Filter) -> Span {
  claim are_rests(filter, result)

  if filter.input == 0 { return Span { low: 0, high: 0 } }
  level = Level.of(filter)
  Span {
    low: Int(level.numerator.floor_div(level.denominator)),
    high: Int(-(-level.numerator).floor_div(level.denominator)),
  }
}

pub spec fn are_rests(filter: Filter, span: Span) -> Bool {
  span.low == meaning.level_rounded_down(filter) and span.high == meaning.level_rounded_up(filter)
}

// The step changes nothing, and its output is less than 1 from the level.
pub spec fn is_rest(filter: Filter, from: State, to: State) -> Bool {
  to == from
    and meaning.level_rounded_down(filter) <= to.outputs[0] <= meaning.level_rounded_up(filter)
}

// These are the two rules as README.md words them, with each side multiplied by the leak.
pub proof fn rests_are_near_the_level(filter: Filter, span: Span, output: Int) {
  require are_rests(filter, span), leak(filter) > 0
  claim (span.low <= output <= span.high) == is_near_level(filter, output)
}

pub proof fn distance_is_rounded_up(filter: Filter, span: Span, output: Int) {
  require are_rests(filter, span), leak(filter) > 0

  spec distance = span.distance_to(output)
  claim (distance - 1) * leak(filter)
    < (output * leak(filter) - level_times_leak(filter)).abs()
    <= distance * leak(filter)
}
