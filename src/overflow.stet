// Reasons why overflow can't sustain a cycle, which spare us a search of every state.
part proofs/overflow, proofs/safe_starts, proofs/saturation

import ./bounds {
  carried_errors, carried_in, carried_out, driven, is_middle, lost_at, lost_errors, offset,
  scaling_keeps_span, unbounded_output,
}
import ./cycle { Cycle, state_after, steps_add_up }
import ./filter { AccumulatorBits, Filter, State, max_input_taps, max_order }
import ./gains { Gains }
import ./level
import ./meaning { exact_sum, fits, leak, overflows_at, rounded_sum, share, signal_sum }
import ./response { History, Reach, Response, at, parts, weigh }
import ./rounding
import ./span { Span }

// Returns the states with the least and the greatest sum. Each product only rises or only falls
// with its output, so every output is at a rail.
fn corners(filter: Filter) -> [State; 2] {
  claim filter.can_hold(result[0]) and filter.can_hold(result[1])
  claim every state: State {
    if filter.can_hold(state) {
      exact_sum(filter, result[0]) <= exact_sum(filter, state) <= exact_sum(filter, result[1])
    }
  }

  (low, high) = (i32(filter.outputs().low), i32(filter.outputs().high))
  var least = State { outputs: [0; max_order], carry: filter.carries().low }
  var most = State { outputs: [0; max_order], carry: filter.carries().high }
  for k in 0..filter.order {
    rises = filter.taps[k].signed_coefficient() >= 0
    (least.outputs[k], most.outputs[k]) = if rises { (low, high) } else { (high, low) }
  }

  prove every state: State {
    if filter.can_hold(state) {
      exact_sum(filter, least) <= exact_sum(filter, state) <= exact_sum(filter, most)
    }
  } by {
    sum_keeps_order(filter, least, state)
    sum_keeps_order(filter, state, most)
  }

  [least, most]
}

pub fn is_possible(filter: Filter) -> Bool {
  claim result == any state: State { filter.can_hold(state) and filter.step(state).overflowed }

  [least, most] = corners(filter)
  prove every state: State {
    if filter.can_hold(state) and filter.step(state).overflowed {
      filter.step(least).overflowed or filter.step(most).overflowed
    }
  } by {
    no_overflow_between(
      filter,
      exact_sum(filter, least),
      exact_sum(filter, state),
      exact_sum(filter, most),
    )
  }

  filter.step(least).overflowed or filter.step(most).overflowed
}

// No sum of the filter's needs more than this many bits, before or after it's rounded.
pub spec fn never_fills(filter: Filter, bits: Int) -> Bool {
  bits > filter.sum_fraction_bits() and every state: State {
    if filter.can_hold(state) { sum_fits(filter, exact_sum(filter, state), bits) }
  }
}

pub spec fn sum_fits(filter: Filter, sum: Int, bits: Int) -> Bool {
  require bits > filter.sum_fraction_bits()

  fits(sum, bits) and fits(rounded_sum(filter, sum), bits - filter.sum_fraction_bits())
}

// Its accumulator holds every sum, before and after it's rounded, on any signal that fits the word.
pub spec fn never_wraps(filter: Filter) -> Bool {
  opaque

  if filter.accumulator_bits is some(bits) { holds_signals(filter, bits) } else { true }
}

spec fn holds_signals(filter: Filter, bits: Int) -> Bool {
  bits > filter.sum_fraction_bits() and every samples: [i32; max_input_taps] {
    every state: State {
      if can_meet(filter, samples, state) {
        sum_fits(filter, signal_sum(filter, samples, state), bits)
      }
    }
  }
}

spec fn can_meet(filter: Filter, samples: [i32; max_input_taps], state: State) -> Bool {
  filter.can_hold(state) and every sample in samples { fits(sample, filter.word_bits) }
}

pub fn accumulator_can_wrap(filter: Filter) -> Bool {
  filter.accumulator_bits is some(bits) and can_fill(filter, bits)
}

// Returns true if an accumulator of this width could wrap.
pub fn can_fill(filter: Filter, bits: AccumulatorBits) -> Bool {
  require bits > filter.sum_fraction_bits()
  claim result or never_fills(filter, bits)

  [least, most] = corners(filter)
  (low, high) = (filter.sum(least), filter.sum(most))
  if not holds_sums(filter, low, high, bits) { return true }
  prove every state: State {
    if filter.can_hold(state) { sum_fits(filter, exact_sum(filter, state), bits) }
  } by {
    sum_fits_below(filter, exact_sum(filter, state), high, bits)
  }

  false
}

inline fn holds_sums(filter: Filter, low: i128, high: i128, bits: AccumulatorBits) -> Bool {
  half = i128(1) << (bits - 1)
  shift = filter.sum_fraction_bits()
  -half <= low and filter.rounding.apply(high, shift) << shift < half
}

// Gives a filter the narrowest accumulator that no signal can wrap, from the given width up. With
// none given, it has none.
pub fn with_room(filter: Filter, given: AccumulatorBits?) -> Filter {
  claim never_wraps(result) and (result.accumulator_bits is none) == (given is none)

  at_least = given else return Filter { ..filter, accumulator_bits: none }
  var roomy = Filter { ..filter, accumulator_bits: max(at_least, filter.sum_fraction_bits() + 1) }
  while roomy.accumulator_bits is some(bits) and signal_can_fill(roomy, bits) {
    roomy.accumulator_bits = bits + 1
  }

  roomy
}

fn signal_can_fill(filter: Filter, bits: AccumulatorBits) -> Bool {
  require bits > filter.sum_fraction_bits()
  claim result or holds_signals(filter, bits)

  (low, high) = signal_sums(filter)
  if not holds_sums(filter, low, high, bits) { return true }
  prove every samples: [i32; max_input_taps] {
    every state: State {
      if can_meet(filter, samples, state) {
        sum_fits(filter, signal_sum(filter, samples, state), bits)
      }
    }
  } by {
    sum_fits_below(filter, signal_sum(filter, samples, state), high, bits)
  }

  false
}

// Returns the least and the greatest sum on any signal. Each sample is at a rail for those too.
fn signal_sums(filter: Filter) -> (i128, i128) {
  claim every samples: [i32; max_input_taps] {
    every state: State {
      if can_meet(filter, samples, state) {
        result.0 <= signal_sum(filter, samples, state) <= result.1
      }
    }
  }

  [least, most] = corners(filter)
  (x0, x1, x2) = (sample_shares(filter, 0), sample_shares(filter, 1), sample_shares(filter, 2))
  (x3, x4) = (sample_shares(filter, 3), sample_shares(filter, 4))
  (
    filter.sum(least) - filter.input_sum() + x0.low + x1.low + x2.low + x3.low + x4.low,
    filter.sum(most) - filter.input_sum() + x0.high + x1.high + x2.high + x3.high + x4.high,
  )
}

fn sample_shares(filter: Filter, k: Int) -> Span {
  require 0 <= k < max_input_taps
  claim every sample: Int {
    if fits(sample, filter.word_bits) {
      result.low <= meaning.sample_share(filter, k, sample) <= result.high
    }
  } by {
    sample_share_is_between(filter, k, filter.outputs().low, sample, filter.outputs().high)
  }

  at_low = filter.sample_share(k, i32(filter.outputs().low))
  at_high = filter.sample_share(k, i32(filter.outputs().high))
  Span { low: min(at_low, at_high), high: max(at_low, at_high) }
}

// Returns true if it can show that no cycle of this filter saturates.
//
// Let d be what's clipped off each output y, and z the part of y that the input and rounding cause,
// so that u = y - z obeys u - c1 u1 - c2 u2 = -d. Take m from max(0, -c2) to 1. A stable filter
// then has an energy in u that's never negative, and falls by at least d (u - m u2) at each sample.
// Wherever d isn't 0, y is at the rail on d's side. If that puts y - m y2 beyond all that z - m z2
// can reach, every clip costs energy, so a run can only clip so many times.
pub fn saturation_dies_out(filter: Filter, gains: Gains) -> Bool {
  proved require gains.are_of(filter)
  claim if result { no_cycle_overflows(filter) }

  if filter.order > 2 or filter.overflow != :saturate or accumulator_can_wrap(filter) {
    return false
  }

  second = if filter.order == 2 { filter.taps[1].signed_coefficient() } else { 0 }
  one = 1 << filter.fraction_bits
  is_unstable = second < -one or filter.taps[0].coefficient.abs() + second > one
  if is_unstable { return false }

  (m, reach) = (damping(filter), gains.damped)
  middle = gains.settled(bounds.drive(filter) * (parts - m))
  if i128(clearance(filter, m)) * parts <= middle.magnitude() + reach.magnitude() { return false }
  proof bounds.leak_is_the_filters(filter, gains.response)
  proof damping_stops_cycles(Damping { filter, gains: gains.response, m, middle, reach })
  true
}

// Returns that argument's m, in parts.
pub fn damping(filter: Filter) -> Int {
  second = if filter.order == 2 { filter.taps[1].signed_coefficient() } else { 0 }
  (max(0, -second) * parts).ceil_div(1 << filter.fraction_bits)
}

// At a rail, y - m y2 is at least this many parts from zero.
fn clearance(filter: Filter, m: Int) -> Int {
  filter.outputs().high * parts + filter.outputs().low * m
}

pub spec fn no_cycle_overflows(filter: Filter) -> Bool {
  every cycle: Cycle {
    if cycle.is_true_of(filter) and filter.can_hold(cycle.start) { not cycle.overflows }
  }
}

// A run never overflows if all of its starting outputs are in this span, which is around the level.
pub fn safe_starts(filter: Filter, gains: Gains) -> Span? {
  proved require gains.are_of(filter)
  claim if result is some(starts) { is_safe(filter, starts) }

  middle = gains.settled(bounds.drive(filter))
  (reach, first_carry) = (gains.along(:upright, 0), gains.first_carry)
  headroom =
    i128(max_safe_output(filter)) * parts - middle.magnitude() - reach.magnitude() - first_carry
  if headroom < 0 { return none }

  swell = swell_of_starts(filter, gains)
  rail = filter.outputs().high
  radius = if swell * rail <= headroom { rail } else { Int(headroom / swell) }

  // The radius is from the middle, which rounded input products can put to one side of the level.
  below = Int(middle.low.floor_div(parts))
  above = Int(-(-middle.high).floor_div(parts))
  rests = level.rests(filter)
  left = radius - max(rests.low - below, above - rests.high)
  starts = Span {
    low: max(rests.high - left, filter.outputs().low),
    high: min(rests.low + left, rail),
  }

  if starts.low > starts.high { return none }
  proof bounds.leak_is_the_filters(filter, gains.response)
  proof room_makes_safe(
    filter,
    Room { gains: gains.response, middle, reach, first_carry, swell, radius },
    starts,
  )
  starts
}

// Unlike an Int, this has no limit.
pub spec data Time { samples: Int }

pub spec fn is_safe(filter: Filter, starts: Span) -> Bool {
  every start: State {
    every time: Time {
      if is_start_within(filter, start, starts) {
        not filter.step(state_after(filter, start, time.samples)).overflowed
      }
    }
  }
}

pub spec fn is_start_within(filter: Filter, start: State, starts: Span) -> Bool {
  filter.can_hold(start)
    and every k in 0..filter.order { starts.low <= start.outputs[k] <= starts.high }
}

// An accumulator with fewer whole bits than the word overflows first.
fn max_safe_output(filter: Filter) -> Int {
  var bits: Int = filter.word_bits
  if filter.accumulator_bits is some(held) { bits = min(bits, held - filter.sum_fraction_bits()) }
  (1 << (bits - 1)) - 1
}

// Bounds the outputs that follow from starting outputs at most 1 from the middle.
fn swell_of_starts(filter: Filter, gains: Gains) -> i128 {
  proved require gains.are_of(filter)
  claim is_swell(filter, gains.response, filter.order, result)

  spec coefficients = filter.taps[..filter.order].map(tap => tap.signed_coefficient())
  var swell = i128(0)
  for k, peak in gains.swells {
    invariant is_swell(filter, gains.response, k, swell)

    proof swell_grows(filter, gains.response, k, swell, coefficients[k..], peak)
    swell += peak
  }

  swell
}
