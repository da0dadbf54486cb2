// Where rounding alone can keep a filter moving. Until it overflows, the filter is the exact one
// plus a disturbance, which is what rounding takes away at each sample. The input's products never
// change, even if they're rounded, so they only move the point that it settles at.
part proofs/bounds

import ./cycle { Cycle, place_on_trail, state_after }
import ./filter { Filter, State, max_order }
import ./gains { Gains }
import ./meaning { exact_sum, leak, rounded_sum, share }
import ./region { Region, Slant }
import ./response {
  History, Reach, Response, at, changes_of, no_push_adds_nothing, parts, stays_in_reach,
  sum_of_weights, weigh,
}
import ./rounding { ceil_div, leftover_of }
import ./span { Span }

// Returns a region that holds every cycle in which nothing overflows.
pub fn hum_region(filter: Filter, gains: Gains) -> Region {
  proved require gains.are_of(filter)
  claim holds_rounding_cycles(filter, result)

  boxes = Slant.all.map(slant => box(filter, gains, slant))
  boxes.min_by(region => region.size() else Int.max_value()) else panic("there are three slants")
}

pub spec fn holds_rounding_cycles(filter: Filter, region: Region) -> Bool {
  every cycle: Cycle {
    every state: State {
      if is_sustained_by_rounding(filter, cycle, state) { region.has(state) }
    }
  }
}

// The state is on this cycle, which is a real one and never overflows.
pub spec fn is_sustained_by_rounding(filter: Filter, cycle: Cycle, state: State) -> Bool {
  opaque

  claim if result { filter.can_hold(state) }

  cycle.is_true_of(filter)
    and filter.can_hold(cycle.start)
    and not cycle.overflows
    and cycle.has(filter, state)
}

fn box(filter: Filter, gains: Gains, slant: Slant) -> Region {
  proved require gains.are_of(filter)
  claim holds_rounding_cycles(filter, result)

  var region = Region { ..Region.whole(filter), slant }
  for axis in 0..filter.order {
    // Each axis is bounded by itself.
    invariant region.order == filter.order and region.slant == slant
    invariant every k in 0..axis { bounds_axis(filter, slant, k, region.axes[k]) }

    region.axes[axis] = axis_span(filter, gains, slant, axis)
  }

  proof bounded_axes_hold_cycles(filter, region)
  region
}

fn axis_span(filter: Filter, gains: Gains, slant: Slant, axis: Int) -> Span {
  proved require gains.are_of(filter), 0 <= axis < filter.order
  claim bounds_axis(filter, slant, axis, result)

  weights = slant.weights(axis)
  reach = gains.along(slant, axis)
  possible = weighted(weights, filter.outputs())
  middle = gains.settled(drive(filter) * weights.sum())

  // Rounded input products can put all of the reach past a rail, and a region is never empty.
  low = Int(ceil_div(middle.low + reach.low, parts).clamp(possible.low, possible.high))
  high = Int((middle.high + reach.high).floor_div(parts).clamp(possible.low, possible.high))
  prove every cycle: Cycle {
    every state: State {
      if is_sustained_by_rounding(filter, cycle, state) {
        low <= slant.coordinate(axis, state) <= high
      }
    }
  } by {
    cycle_is_in_reach(filter, gains.response, weights, middle, reach, cycle, state)
    sum_is_possible(filter, weights, possible, state)
  }

  Span { low, high }
}

fn weighted(weights: [Int], values: Span) -> Span {
  proved require weights.size <= max_order
  claim is_weighted_span(weights, values, result)

  var sum = Span { low: 0, high: 0 }
  for weight in weights { sum = sum.plus(values.times(weight)) }

  sum
}

// Returns what the input adds at each sample, in units of an exact product's last bit.
pub fn drive(filter: Filter) -> i128 {
  claim result == driven(filter)

  filter.input_sum() * (1 << (filter.fraction_bits - filter.sum_fraction_bits()))
}

// Bounds how far rounding can move a weighted sum of recent outputs.
pub fn rounding_reach(filter: Filter, response: Response, weights: [Int]) -> Reach {
  require 1 <= weights.size <= max_order
  claim response.covers_both(result, lost_errors(filter), carried_errors(filter), weights)

  if not filter.carries_error { return response.sustained(weights, sample_errors(filter)) }

  // A carried error is given back a sample later, so only its change disturbs the filter.
  var changes = weights + [0]
  for k, weight in weights { changes[k + 1] -= weight }
  prove changes == changes_of(weights)
  prove changes.sum() == 0 by { sum_of_weights(changes) }
  carried = response.sustained(changes, sum_errors(filter))
  lost = response.sustained(weights, product_errors(filter))
  Reach { low: lost.low + carried.low, high: lost.high + carried.high }
}

// Returns what all of a sample's rounding can add, in units of an exact product's last bit.
pub fn sample_errors(filter: Filter) -> Span { product_errors(filter).plus(sum_errors(filter)) }

// Returns what rounding the sum can add to it, in units of an exact product's last bit.
pub fn sum_errors(filter: Filter) -> Span {
  claim -(1 << 31) <= result.low <= 0 <= result.high <= 1 << 31
  claim never panics

  shift = filter.sum_fraction_bits()
  filter.rounding.leftovers(shift).times(-(1 << (filter.fraction_bits - shift)))
}

fn product_errors(filter: Filter) -> Span {
  tap_errors(filter, 0)
    .plus(tap_errors(filter, 1))
    .plus(tap_errors(filter, 2))
    .plus(tap_errors(filter, 3))
}

fn tap_errors(filter: Filter, k: Int) -> Span {
  require 0 <= k < max_order
  claim -(1 << 31) <= result.low <= 0 <= result.high <= 1 << 31
  claim never panics

  tap = filter.taps[k]
  dropped = filter.fraction_bits - tap.kept_bits
  drops_only_zeros = tap.coefficient % (1 << dropped) == 0
  if k >= filter.order or drops_only_zeros { return Span { low: 0, high: 0 } }
  tap.rounding.leftovers(dropped).times(if tap.is_subtracted { 1 } else { -1 })
}
