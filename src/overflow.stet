// Reasons why overflow can't sustain a cycle, which spare us a search of every state.
import ./bounds
import ./filter { Filter, State, max_order }
import ./response { Response, parts }

// Each product only rises or only falls with its output, so the sum's extremes are among these.
fn corners(filter: Filter) -> List<State> {
  word = filter.outputs()
  carries = filter.carries()
  List.filled_by(2 << filter.order, choices => {
    var outputs = [i32(0); max_order]
    for k in 0..filter.order {
      outputs[k] = i32(if choices & (2 << k) == 0 { word.low } else { word.high })
    }

    State { outputs, carry: if choices & 1 == 0 { carries.low } else { carries.high } }
  })
}

pub fn is_possible(filter: Filter) -> Bool {
  corners(filter).any(state => filter.step(state).overflowed)
}

pub fn accumulator_can_wrap(filter: Filter) -> Bool {
  bits = filter.accumulator_bits else return false
  half = i128(1) << (bits - 1)
  shift = filter.sum_fraction_bits()
  corners(filter).any(state => {
    sum = filter.sum(state)
    sum < -half or filter.rounding.apply(sum, shift) << shift >= half
  })
}

// Returns true if it can show that no cycle of this filter saturates.
//
// Suppose that one does. Let d be what's clipped off each output y, and z the part of y that
// rounding causes, so that u = y - z obeys u - c1 u1 - c2 u2 = -d. Take m from max(0, -c2) to 1.
// Over a period, the sum of -d (u - m u2) is a quadratic form in u. Its spectrum is concave in the
// cosine of the frequency, and stability keeps it from being negative at either end. So the sum of
// d (y - m y2) is at most that of d (z - m z2). But wherever d isn't 0, y is at the rail on d's
// side. If that puts y - m y2 beyond all that z - m z2 can reach, d has to be 0 throughout.
pub fn saturation_dies_out(filter: Filter, response: Response) -> Bool {
  if filter.order > 2 or filter.overflow != :saturate or accumulator_can_wrap(filter) {
    return false
  }

  second = if filter.order == 2 { filter.taps[1].signed_coefficient() } else { 0 }
  m = (max(0, -second) * parts).ceil_div(1 << filter.fraction_bits)
  word = filter.outputs()
  clearance = word.high * parts + word.low * m
  i128(clearance) * parts > bounds.rounding_reach(filter, response, [parts, 0, -m]).magnitude()
}

// A run never overflows if none of its starting outputs is further than this from zero.
pub fn safe_radius(filter: Filter, response: Response) -> Int? {
  var bits: Int = filter.word_bits
  if filter.accumulator_bits is some(held) { bits = min(bits, held - filter.sum_fraction_bits()) }
  var headroom = i128((1 << (bits - 1)) - 1) * parts
  headroom -= bounds.rounding_reach(filter, response, [1]).magnitude()
  if filter.carries_error {
    headroom -= response.peak_after([bounds.sum_errors(filter).magnitude()])  // The first carry.
  }

  if headroom < 0 { return none }

  // A starting output disturbs the filter through its own tap, and then through each later one.
  coefficients = filter.taps[..filter.order].map(tap => tap.signed_coefficient())
  var swell = i128(0)
  for k in 0..filter.order { swell += response.peak_after(coefficients[k..]) }
  rail = filter.outputs().high
  if swell * rail <= headroom { rail } else { Int(headroom / swell) }
}
