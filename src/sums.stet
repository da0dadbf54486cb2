// The least and the greatest sum that a filter can make, before anything overflows.
part proofs/sums

import ./filter { Filter, State, max_input_taps, max_order }
import ./meaning { exact_sum, fits, share, signal_sum }
import ./rounding
import ./span { Span }

pub data Extremes { low: i128, high: i128 }

// Returns the states with the least and the greatest sum. Each product only rises or only falls
// with its output, so every output is at a rail.
pub fn corners(filter: Filter) -> [State; 2] {
  claim filter.can_hold(result[0]) and filter.can_hold(result[1])
  claim every state: State {
    if filter.can_hold(state) {
      exact_sum(filter, result[0]) <= exact_sum(filter, state) <= exact_sum(filter, result[1])
    }
  }

  (low, high) = (i32(filter.outputs().low), i32(filter.outputs().high))
  var least = State { outputs: [0; max_order], carry: filter.carries().low }
  var most = State { outputs: [0; max_order], carry: filter.carries().high }
  for k in 0..filter.order {
    rises = filter.taps[k].signed_coefficient() >= 0
    (least.outputs[k], most.outputs[k]) = if rises { (low, high) } else { (high, low) }
  }

  prove every state: State {
    if filter.can_hold(state) {
      exact_sum(filter, least) <= exact_sum(filter, state) <= exact_sum(filter, most)
    }
  } by {
    sum_keeps_order(filter, least, state)
    sum_keeps_order(filter, state, most)
  }

  [least, most]
}

// Here every `x` tap has the filter's own input.
pub fn at_steady_input(filter: Filter) -> Extremes {
  claim every state: State {
    if filter.can_hold(state) { result.low <= exact_sum(filter, state) <= result.high }
  }

  [least, most] = corners(filter)
  Extremes { low: filter.sum(least), high: filter.sum(most) }
}

// Here each `x` tap has any sample that fits the word, so each of those is at a rail too.
pub fn on_any_signal(filter: Filter) -> Extremes {
  claim every samples: [i32; max_input_taps] {
    every state: State {
      if can_meet(filter, samples, state) {
        result.low <= signal_sum(filter, samples, state) <= result.high
      }
    }
  }

  steady = at_steady_input(filter)
  (x0, x1, x2) = (sample_shares(filter, 0), sample_shares(filter, 1), sample_shares(filter, 2))
  (x3, x4) = (sample_shares(filter, 3), sample_shares(filter, 4))
  Extremes {
    low: steady.low - filter.input_sum() + x0.low + x1.low + x2.low + x3.low + x4.low,
    high: steady.high - filter.input_sum() + x0.high + x1.high + x2.high + x3.high + x4.high,
  }
}

pub spec fn can_meet(filter: Filter, samples: [i32; max_input_taps], state: State) -> Bool {
  filter.can_hold(state) and every sample in samples { fits(sample, filter.word_bits) }
}

fn sample_shares(filter: Filter, k: Int) -> Span {
  require 0 <= k < max_input_taps
  claim every sample: Int {
    if fits(sample, filter.word_bits) {
      result.low <= meaning.sample_share(filter, k, sample) <= result.high
    }
  } by {
    sample_share_is_between(filter, k, filter.outputs().low, sample, filter.outputs().high)
  }

  at_low = filter.sample_share(k, i32(filter.outputs().low))
  at_high = filter.sample_share(k, i32(filter.outputs().high))
  Span { low: min(at_low, at_high), high: max(at_low, at_high) }
}
