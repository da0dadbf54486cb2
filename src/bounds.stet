// Where rounding alone can keep a filter moving. Until it overflows, the filter is the exact one
// plus a disturbance, which is what rounding takes away at each sample.
import ./filter { Filter }
import ./region { Region, Slant }
import ./response { Reach, Response, parts }
import ./span { Span }

// Returns a region that holds every cycle in which nothing overflows.
pub fn hum_region(filter: Filter, response: Response) -> Region {
  boxes = Slant.all.map(slant => box(filter, response, slant))
  boxes.min_by(region => region.size() else Int.max_value()) else panic("there are three slants")
}

fn box(filter: Filter, response: Response, slant: Slant) -> Region {
  var region = Region { ..Region.whole(filter), slant }
  for axis in 0..filter.order {
    weights = slant.weights(axis)
    reach = rounding_reach(filter, response, weights)
    possible = weighted(weights, filter.outputs())
    region.axes[axis] = Span {
      low: Int(max(-(-reach.low).floor_div(parts), i128(possible.low))),
      high: Int(min(reach.high.floor_div(parts), i128(possible.high))),
    }
  }

  region
}

fn weighted(weights: [Int], values: Span) -> Span {
  var sum = Span { low: 0, high: 0 }
  for weight in weights { sum = sum.plus(values.times(weight)) }
  sum
}

// Bounds how far rounding can move a weighted sum of recent outputs.
pub fn rounding_reach(filter: Filter, response: Response, weights: [Int]) -> Reach {
  if not filter.carries_error { return response.sustained(weights, sample_errors(filter)) }

  // A carried error is given back a sample later, so only its change disturbs the filter.
  var changes = weights + [0]
  for k, weight in weights { changes[k + 1] -= weight }
  carried = response.sustained(changes, sum_errors(filter))
  lost = response.sustained(weights, product_errors(filter))
  Reach { low: lost.low + carried.low, high: lost.high + carried.high }
}

// Returns what all of a sample's rounding can add, in units of an exact product's last bit.
pub fn sample_errors(filter: Filter) -> Span { product_errors(filter).plus(sum_errors(filter)) }

// Returns what rounding the sum can add to it, in units of an exact product's last bit.
pub fn sum_errors(filter: Filter) -> Span {
  shift = filter.sum_fraction_bits()
  filter.rounding.leftovers(shift).times(-(1 << (filter.fraction_bits - shift)))
}

fn product_errors(filter: Filter) -> Span {
  var errors = Span { low: 0, high: 0 }
  for tap in filter.taps[..filter.order] {
    dropped = filter.fraction_bits - tap.kept_bits
    if tap.coefficient % (1 << dropped) == 0 { continue }  // It only ever drops zeros.
    sign = if tap.is_subtracted { 1 } else { -1 }
    errors = errors.plus(tap.rounding.leftovers(dropped).times(sign))
  }

  errors
}
