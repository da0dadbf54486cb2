// Says whether a filter can overflow at its steady input, and from which starts it never does.
// Either can spare us a search of every state, as can the argument in src/saturation.stet.
part proofs/overflow, proofs/safe_starts

import ./accumulator { sum_fits }
import ./bounds {
  carried_errors, carried_in, carried_out, driven, is_middle, lost_at, lost_errors, offset,
  scaling_keeps_span, unbounded_output,
}
import ./cycle { Cycle, state_after, steps_add_up }
import ./filter { Filter, State, max_order }
import ./gains { Gains }
import ./level
import ./meaning { exact_sum, fits, leak, overflows_at, rounded_sum }
import ./response {
  History, Reach, Response, at, parts, peak_holds_for_less, peak_is_absorbed, peaks_add_up,
  product_is_bounded, stays_in_reach, weigh,
}
import ./rounding { ceil_div }
import ./span { Span }
import ./sums

pub fn is_possible(filter: Filter) -> Bool {
  claim result == any state: State { filter.can_hold(state) and filter.step(state).overflowed }

  [least, most] = sums.corners(filter)
  prove every state: State {
    if filter.can_hold(state) and filter.step(state).overflowed {
      filter.step(least).overflowed or filter.step(most).overflowed
    }
  } by {
    no_overflow_between(
      filter,
      exact_sum(filter, least),
      exact_sum(filter, state),
      exact_sum(filter, most),
    )
  }

  filter.step(least).overflowed or filter.step(most).overflowed
}

pub spec fn no_cycle_overflows(filter: Filter) -> Bool {
  every cycle: Cycle {
    if cycle.is_true_of(filter) and filter.can_hold(cycle.start) { not cycle.overflows }
  }
}

// A run never overflows if all of its starting outputs are in this span, which is around the level.
pub fn safe_starts(filter: Filter, gains: Gains) -> Span? {
  proved require gains.are_of(filter)
  claim if result is some(starts) { is_safe(filter, starts) }

  middle = gains.settled(bounds.drive(filter))
  (reach, first_carry) = (gains.along(:upright, 0), gains.first_carry)
  headroom =
    i128(filter.safe_outputs().high) * parts - middle.magnitude() - reach.magnitude() - first_carry
  if headroom < 0 { return none }

  swell = swell_of_starts(filter, gains)
  rail = filter.outputs().high
  radius = if swell * rail <= headroom { rail } else { Int(headroom / swell) }

  // The radius is from the middle, which rounded input products can put to one side of the level.
  below = Int(middle.low.floor_div(parts))
  above = Int(ceil_div(middle.high, parts))
  rests = level.rests(filter)
  left = radius - max(rests.low - below, above - rests.high)
  starts = Span {
    low: max(rests.high - left, filter.outputs().low),
    high: min(rests.low + left, rail),
  }

  if starts.low > starts.high { return none }
  proof bounds.leak_is_the_filters(filter, gains.response)
  proof room_makes_safe(
    filter,
    Room { response: gains.response, middle, reach, first_carry, swell, radius },
    starts,
  )
  starts
}

// Unlike an Int, this has no limit.
pub spec data Time { samples: Int }

pub spec fn is_safe(filter: Filter, starts: Span) -> Bool {
  every start: State {
    every time: Time {
      if is_start_within(filter, start, starts) {
        not filter.step(state_after(filter, start, time.samples)).overflowed
      }
    }
  }
}

pub spec fn is_start_within(filter: Filter, start: State, starts: Span) -> Bool {
  filter.can_hold(start)
    and every k in 0..filter.order { starts.low <= start.outputs[k] <= starts.high }
}

// Bounds the outputs that follow from starting outputs at most 1 from the middle.
fn swell_of_starts(filter: Filter, gains: Gains) -> i128 {
  proved require gains.are_of(filter)
  claim is_swell(filter, gains.response, filter.order, result)

  spec coefficients = filter.taps[..filter.order].map(tap => tap.signed_coefficient())
  var swell = i128(0)
  for k, peak in gains.swells {
    invariant is_swell(filter, gains.response, k, swell)

    proof swell_grows(filter, gains.response, k, swell, coefficients[k..], peak)
    swell += peak
  }

  swell
}
