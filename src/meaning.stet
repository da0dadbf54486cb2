// What a description means, as README.md words it, in numbers that have no limit. None of this is
// compiled. Each way of stepping a filter is proved to agree with it.
part proofs/wrapping

import ./filter { Filter, Overflow, State, Tap, max_input_taps, max_order }
import ./rounding { Shift, leftover_of, rounded }

// The filter goes from one state to the other in a sample.
pub spec fn steps_to(filter: Filter, from: State, to: State) -> Bool {
  to.outputs[0] == output_for(filter, exact_sum(filter, from))
    and to.carry == carry_for(filter, exact_sum(filter, from))
    and every k in 1..max_order {
      to.outputs[k] == if k < filter.order { from.outputs[k - 1] } else { 0 }
    }
}

pub spec fn exact_sum(filter: Filter, state: State) -> Int {
  state.carry
    + input_sum(filter)
    + share(filter, 0, state.outputs[0])
    + share(filter, 1, state.outputs[1])
    + share(filter, 2, state.outputs[2])
    + share(filter, 3, state.outputs[3])
}

pub spec fn input_sum(filter: Filter) -> Int {
  opaque

  claim if filter.input == 0 { result == 0 }

  input_share(filter, 0)
    + input_share(filter, 1)
    + input_share(filter, 2)
    + input_share(filter, 3)
    + input_share(filter, 4)
}

pub spec fn input_share(filter: Filter, k: Int) -> Int {
  require 0 <= k < max_input_taps

  if filter.input_taps[k] is some(tap) { product(filter, tap, filter.input) } else { 0 }
}

// In a real signal, each of the input's taps has a sample of its own.
pub spec fn signal_sum(filter: Filter, samples: [i32; max_input_taps], state: State) -> Int {
  exact_sum(filter, state)
    - input_sum(filter)
    + sample_share(filter, 0, samples[0])
    + sample_share(filter, 1, samples[1])
    + sample_share(filter, 2, samples[2])
    + sample_share(filter, 3, samples[3])
    + sample_share(filter, 4, samples[4])
}

pub spec fn sample_share(filter: Filter, k: Int, sample: Int) -> Int {
  require 0 <= k < max_input_taps

  if filter.input_taps[k] is some(tap) { product(filter, tap, sample) } else { 0 }
}

// What the feedback's tap `k` adds to the sum.
pub spec fn share(filter: Filter, k: Int, output: Int) -> Int {
  if not 0 <= k < filter.order { return 0 }
  product(filter, filter.taps[k], output)
}

// A product is exact, then rounded, and then lined up with the rest.
pub spec fn product(filter: Filter, tap: Tap, value: Int) -> Int {
  require tap.kept_bits <= filter.sum_fraction_bits()

  kept = rounded(tap.rounding, tap.coefficient * value, filter.fraction_bits - tap.kept_bits)
  aligned = kept * (1 << (filter.sum_fraction_bits() - tap.kept_bits))
  if tap.is_subtracted { -aligned } else { aligned }
}

// The level is this over the leak.
pub spec fn level_times_leak(filter: Filter) -> Int {
  [x0, x1, x2, x3, x4] = filter.input_taps
  filter.input * (signed(x0) + signed(x1) + signed(x2) + signed(x3) + signed(x4))
}

// This is positive in a stable filter.
pub spec fn leak(filter: Filter) -> Int {
  opaque

  (1 << filter.fraction_bits)
    - fed_back(filter, 0)
    - fed_back(filter, 1)
    - fed_back(filter, 2)
    - fed_back(filter, 3)
}

spec fn fed_back(filter: Filter, k: Int) -> Int {
  if 0 <= k < filter.order { signed(filter.taps[k]) } else { 0 }
}

spec fn signed(given: Tap?) -> Int {
  tap = given else return 0
  if tap.is_subtracted { -tap.coefficient } else { tap.coefficient }
}

// The output is less than 1 from the level.
pub spec fn is_near_level(filter: Filter, output: Int) -> Bool {
  (output * leak(filter) - level_times_leak(filter)).abs() < leak(filter)
}

// A filter that doesn't leak is only ever searched at an input of 0.
pub spec fn level_rounded_down(filter: Filter) -> Int {
  opaque

  if leak(filter) > 0 { level_times_leak(filter).floor_div(leak(filter)) } else { 0 }
}

pub spec fn level_rounded_up(filter: Filter) -> Int {
  opaque

  claim 0 <= result - level_rounded_down(filter) <= 1

  if leak(filter) > 0 { level_times_leak(filter).ceil_div(leak(filter)) } else { 0 }
}

pub spec fn held_sum(filter: Filter, sum: Int) -> Int {
  if filter.accumulator_bits is some(bits) { wrapped(sum, bits) } else { sum }
}

pub spec fn rounded_sum(filter: Filter, sum: Int) -> Int {
  rounded(filter.rounding, sum, filter.sum_fraction_bits())
}

// The sum is wrapped to the accumulator, and rounded there.
pub spec fn whole_for(filter: Filter, sum: Int) -> Int {
  whole = rounded_sum(filter, held_sum(filter, sum))
  bits = filter.accumulator_bits else return whole
  wrapped(whole, bits - filter.sum_fraction_bits())
}

pub spec fn output_for(filter: Filter, sum: Int) -> Int {
  stored(filter.overflow, whole_for(filter, sum), filter.word_bits)
}

pub spec fn carry_for(filter: Filter, sum: Int) -> Int {
  if not filter.carries_error { return 0 }
  leftover_of(filter.rounding, held_sum(filter, sum), filter.sum_fraction_bits())
}

// The accumulator or the word changes a number on its way from the sum to the output.
pub spec fn overflows_at(filter: Filter, sum: Int) -> Bool {
  held_sum(filter, sum) != sum or output_for(filter, sum) != rounded_sum(filter, sum)
}

pub spec fn stored(overflow: Overflow, value: Int, bits: Int) -> Int {
  require bits >= 1

  half = 1 << (bits - 1)
  match overflow {
    :wrap => wrapped(value, bits)
    :saturate => max(-half, min(value, half - 1))
  }
}

pub spec fn wrapped(value: Int, bits: Int) -> Int {
  require bits >= 1
  claim fits(result, bits) and (result == value) == fits(value, bits)

  half = 1 << (bits - 1)
  (value + half).floor_mod(2 * half) - half
}

pub spec fn fits(value: Int, bits: Int) -> Bool {
  require bits >= 1

  -(1 << (bits - 1)) <= value < 1 << (bits - 1)
}
