// An argument that no cycle saturates, for a filter of the first or second order.
//
// Let d be what's clipped off each output y, and z the part of y that the input and rounding cause,
// so that u = y - z obeys u - c1 u1 - c2 u2 = -d. Take m from max(0, -c2) to 1. A stable filter
// then has an energy in u that's never negative, and falls by at least d (u - m u2) at each sample.
// Wherever d isn't 0, y is at the rail on d's side. If that puts y - m y2 beyond all that z - m z2
// can reach, every clip costs energy, so a run can only clip so many times.
part proofs/saturation

import ./accumulator { holds_steady_sums }
import ./bounds {
  carried_errors, carried_in, carried_out, driven, is_middle, lost_at, lost_errors, offset,
  scaling_keeps_span, unbounded_output,
}
import ./cycle { Cycle, state_after, steps_add_up }
import ./filter { Filter, State, max_order }
import ./gains { Gains }
import ./meaning { leak }
import ./overflow { coefficient, is_clear_for, no_cycle_overflows }
import ./response {
  History, Reach, Response, at, no_push_adds_nothing, parts, product_is_bounded, stays_in_reach,
  weigh,
}

// Bounds rounding's part of z - m z2. No input changes that, so a range works it out only once.
pub fn damped_reach(filter: Filter, response: Response) -> Reach {
  claim is_damped_reach(filter, response, result)

  bounds.rounding_reach(filter, response, damped_weights(filter))
}

pub spec fn is_damped_reach(filter: Filter, response: Response, reach: Reach) -> Bool {
  response.covers_both(reach, lost_errors(filter), carried_errors(filter), damped_weights(filter))
}

// Returns true if the argument shows that no cycle of this filter saturates.
pub fn dies_out(filter: Filter, gains: Gains, reach: Reach) -> Bool {
  proved require gains.are_of(filter), is_damped_reach(filter, gains.response, reach)
  claim if result { no_cycle_overflows(filter) }

  if filter.order > 2 or filter.overflow != :saturate { return false }
  if accumulator.can_wrap_at_steady_input(filter) { return false }

  (second, one) = (second_coefficient(filter), 1 << filter.fraction_bits)
  is_unstable = second < -one or filter.taps[0].coefficient.abs() + second > one
  if is_unstable { return false }

  m = damping(filter)

  // This is the input's part of z - m z2.
  middle = gains.settled(bounds.drive(filter) * (parts - m))
  if i128(clearance(filter, m)) * parts <= middle.magnitude() + reach.magnitude() { return false }
  proof bounds.leak_is_the_filters(filter, gains.response)
  proof damping_stops_cycles(Damping { filter, response: gains.response, m, middle, reach })
  true
}

fn second_coefficient(filter: Filter) -> Int {
  if filter.order == 2 { filter.taps[1].signed_coefficient() } else { 0 }
}

// Returns the least m that the argument allows, in parts.
fn damping(filter: Filter) -> Int {
  (max(0, -second_coefficient(filter)) * parts).ceil_div(1 << filter.fraction_bits)
}

// These weigh the last three values of z to give z - m z2, in parts.
fn damped_weights(filter: Filter) -> [Int; 3] { [parts, 0, -damping(filter)] }

// At a rail, y - m y2 is at least this many parts from zero.
fn clearance(filter: Filter, m: Int) -> Int {
  filter.outputs().high * parts + filter.outputs().low * m
}
