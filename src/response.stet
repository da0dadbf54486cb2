// How far a disturbance can move the filter's output, if nothing is rounded or overflows.
//
// Write the filter as A * y = e, where * is convolution, A is [1 << fraction_bits, -c1, -c2, ...],
// and the disturbance e is in units of the products' last bit. Bounds on y need the impulse
// response h = 1 / A, which never ends. So floats propose a finite g that's near `scale` times h,
// and integers find its exact residual r, where A * g = scale - r. Then h = g / (scale - r), and
//
//     norm(w * h) <= norm(w * g) / (scale - sum |r|)
//
// for any weights w, whether the norm is the sum or the largest of the magnitudes. A poor proposal
// can make a bound loose, but not wrong.
part proofs/convolution, proofs/response

import big { Integer }
import ./filter { Filter }
import ./rounding { ceil_div }
import ./span { Span }

const max_weights = 5  // A filter of the fourth order has this many in A.
const max_terms = 1 << 22
const first_term = 1 << 36
const negligible = 1e-7

// Bounds are kept in this many parts of an output step, and are always rounded outward.
pub const parts = 1 << 16

pub data Reach { low: i128, high: i128 }

pub fn Reach.magnitude(self) -> i128 { max(-@low, @high) }

pub type Response {
  terms: List<Int>,                               // This is g.
  margin: i128 where it > 0,                      // This is scale - sum |r|.
  pub readonly leak: Int where it > 0,            // A constant disturbance e settles at e / leak.
  pub readonly polynomial: ProofOnly<List<Int>>,  // This is A.
}
  claim 1 <= @polynomial.size <= max_weights and @terms.size >= 1 and @leak == @polynomial.sum()
  claim @margin == 2 * convolved(@polynomial, @terms, 0) - gain(@polynomial, @terms)

pub spec fn is_denominator(filter: Filter, polynomial: [Int]) -> Bool {
  polynomial.size == filter.order + 1
    and polynomial[0] == 1 << filter.fraction_bits
    and every k in 1..polynomial.size { polynomial[k] == -filter.taps[k - 1].signed_coefficient() }
}

pub spec fn Response.is_of(self, filter: Filter) -> Bool { is_denominator(filter, @polynomial) }

fn denominator(filter: Filter) -> List<Int> {
  claim is_denominator(filter, result)

  [1 << filter.fraction_bits] + filter.taps[..filter.order].map(tap => -tap.signed_coefficient())
}

// Returns true if every pole is inside the unit circle, by the Schur-Cohn test in exact integers.
pub fn is_stable(filter: Filter) -> Bool {
  var row = denominator(filter).map(Integer.from_int)
  while row.size > 1 {
    last = row.size - 1
    if row[last].abs().compare(row[0]) >= 0 { return false }
    row = List.filled_by(last, k => row[0].mul(row[k]).sub(row[last].mul(row[last - k])))
  }

  true
}

// Returns none if the filter is unstable, or dies away too slowly to be bounded.
pub fn Response.of(filter: Filter) -> Response? {
  claim if result is some(response) { response.is_of(filter) }

  polynomial = denominator(filter)
  certify(polynomial, propose(polynomial))
}

fn propose(polynomial: [Int]) -> List<Int> {
  var terms = List<Int>(), recent = [1.0, 0.0, 0.0, 0.0]
  while terms.size < max_terms and recent.any(value => value.abs() > negligible) {
    terms.push((recent[0] * F64(first_term)).round().to_int() else break)
    var sum = 0.0
    for k in 1..polynomial.size { sum -= F64(polynomial[k]) * recent[k - 1] }
    recent = [sum / F64(polynomial[0]), recent[0], recent[1], recent[2]]
  }

  terms
}

fn certify(polynomial: [Int], take terms: List<Int>) -> Response? {
  require 1 <= polynomial.size <= max_weights

  // The first term of A * g is the scale, and all the others are the residual.
  scale = i128(polynomial[0]) * terms[0]
  residual = total_magnitude(polynomial, terms) - scale.abs()
  if 2 * residual >= scale { return none }
  Response {
    terms,
    margin: scale - residual,
    leak: polynomial.sum(),
    polynomial: proof_only(polynomial),
  }
}

// Bounds a weighted sum of recent outputs, if the disturbance has always been within `errors`.
pub fn Response.sustained(self, weights: [Int], errors: Span) -> Reach {
  require 1 <= weights.size <= max_weights
  claim @covers(result, errors, weights, @spread(weights, errors))

  // The middle of the errors acts as a constant, and only their spread about it can be amplified.
  offset = i128(errors.low + errors.high) * weights.sum() * (parts / 2)
  spread = @amplified(total_magnitude(weights, @terms), (errors.high - errors.low) * (parts / 2))
  proof rounds_outward(@leak, @margin, offset, @spread(weights, errors), spread)
  proof rounds_outward(@leak, @margin, -offset, @spread(weights, errors), spread)
  Reach { low: offset.floor_div(@leak) - spread, high: ceil_div(offset, @leak) + spread }
}

// Bounds the magnitude of every output after a disturbance that lasts a few samples.
pub fn Response.peak_after(self, disturbance: [Int]) -> i128 {
  require 1 <= disturbance.size <= max_weights
  claim @is_peak(disturbance, result)

  var peak = i128(0)
  for n in 0..@terms.size + disturbance.size - 1 {
    invariant peak >= 0 and every i in 0..n { convolved(disturbance, @terms, i).abs() <= peak }

    peak = max(peak, convolve(disturbance, @terms, n).abs())
  }

  @amplified(peak, parts)
}

fn Response.amplified(self, norm: i128, amount: Int) -> i128 {
  claim result * @margin >= norm * amount

  norm.mul_div(amount, @margin, :ceiling) else panic("the margin keeps a gain in range")
}

fn total_magnitude(weights: [Int], terms: [Int]) -> i128 {
  require 1 <= weights.size <= max_weights
  claim result == gain(weights, terms)

  var total = i128(0)
  for n in 0..terms.size + weights.size - 1 { total += convolve(weights, terms, n).abs() }

  total
}

// Returns term `n` of the convolution.
inline fn convolve(weights: [Int], terms: [Int], n: Int) -> i128 {
  proved require weights.size <= max_weights, 0 <= n < terms.size + weights.size - 1
  claim result == convolved(weights, terms, n)

  var value = i128(0)
  for k in max(0, n + 1 - terms.size)..min(weights.size, n + 1) {
    invariant value == convolved(weights[..k], terms, n)

    value += i128(weights[k]) * terms[n - k]
  }

  value
}
