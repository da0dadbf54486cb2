// How wide an accumulator has to be, so that it wraps neither in summing nor in rounding.
//
// A search only asks that of the *steady input* that it's run at. A remedy will be built, so its
// accumulator has to be enough for *any signal* that fits the word.
import ./filter { AccumulatorBits, Filter, State, max_input_taps }
import ./meaning { exact_sum, fits, rounded_sum, signal_sum }
import ./sums { Extremes, can_meet }

pub fn can_wrap_at_steady_input(filter: Filter) -> Bool {
  filter.accumulator_bits is some(bits) and not is_enough_at_steady_input(filter, bits)
}

pub fn is_enough_at_steady_input(filter: Filter, bits: AccumulatorBits) -> Bool {
  require bits > filter.sum_fraction_bits()
  claim if result { holds_steady_sums(filter, bits) }

  is_enough_for(filter, sums.at_steady_input(filter), bits)
}

fn is_enough_on_any_signal(filter: Filter, bits: AccumulatorBits) -> Bool {
  require bits > filter.sum_fraction_bits()
  claim if result { holds_signal_sums(filter, bits) }

  is_enough_for(filter, sums.on_any_signal(filter), bits)
}

// Only the greatest sum can be rounded out of range, since the accumulator's least value is whole.
fn is_enough_for(filter: Filter, extremes: Extremes, bits: AccumulatorBits) -> Bool {
  require bits > filter.sum_fraction_bits()
  claim every sum: i128 {
    if result and extremes.low <= sum <= extremes.high { sum_fits(filter, sum, bits) }
  } by {
    sum_fits_below(filter, sum, extremes.high, bits)
  }

  half = i128(1) << (bits - 1)
  shift = filter.sum_fraction_bits()
  -half <= extremes.low and filter.rounding.apply(extremes.high, shift) << shift < half
}

// Gives a filter the narrowest accumulator that no signal can wrap, from the given width up. With
// none given, it has none.
pub fn with_room_for_any_signal(filter: Filter, given: AccumulatorBits?) -> Filter {
  claim never_wraps_on_any_signal(result) and (result.accumulator_bits is none) == (given is none)

  at_least = given else return Filter { ..filter, accumulator_bits: none }
  var roomy = Filter { ..filter, accumulator_bits: max(at_least, filter.sum_fraction_bits() + 1) }
  while roomy.accumulator_bits is some(bits) and not is_enough_on_any_signal(roomy, bits) {
    roomy.accumulator_bits = bits + 1
  }

  roomy
}

pub spec fn never_wraps_on_any_signal(filter: Filter) -> Bool {
  opaque

  if filter.accumulator_bits is some(bits) { holds_signal_sums(filter, bits) } else { true }
}

pub spec fn holds_steady_sums(filter: Filter, bits: Int) -> Bool {
  bits > filter.sum_fraction_bits() and every state: State {
    if filter.can_hold(state) { sum_fits(filter, exact_sum(filter, state), bits) }
  }
}

spec fn holds_signal_sums(filter: Filter, bits: Int) -> Bool {
  bits > filter.sum_fraction_bits() and every samples: [i32; max_input_taps] {
    every state: State {
      if can_meet(filter, samples, state) {
        sum_fits(filter, signal_sum(filter, samples, state), bits)
      }
    }
  }
}

// The sum needs no more than this many bits, before or after it's rounded.
pub spec fn sum_fits(filter: Filter, sum: Int, bits: Int) -> Bool {
  require bits > filter.sum_fraction_bits()

  fits(sum, bits) and fits(rounded_sum(filter, sum), bits - filter.sum_fraction_bits())
}

proof fn sum_fits_below(filter: Filter, sum: Int, high: Int, bits: Int) {
  spec shift = filter.sum_fraction_bits()

  require bits > shift, -(1 << (bits - 1)) <= sum <= high
  require rounded_sum(filter, high) * (1 << shift) < 1 << (bits - 1)

  claim sum_fits(filter, sum, bits)
}
