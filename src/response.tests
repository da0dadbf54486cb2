import random
import ./model { plain_filter }

test "a second-order filter is stable just inside the triangle" {
  for first in -18..=18 {
    for second in -10..=10 {
      filter = plain_filter(8, 3, [first, second])
      expect is_stable(filter) == (second > -8 and first.abs() < 8 - second)
    }
  }
}

test "a product of two biquads is stable just if both of them are" (seed: u64) {
  var rng = random.new(seed)
  for _ in 0..20 {
    (a1, a2) = (rng.below(33) - 16, rng.below(19) - 9)
    (b1, b2) = (rng.below(33) - 16, rng.below(19) - 9)
    product = [8 * (a1 + b1), 8 * (a2 + b2) - a1 * b1, -a1 * b2 - a2 * b1, -a2 * b2]
    order = if product[3] == 0 { 3 } else { 4 }
    expect is_stable(plain_filter(8, 6, product[..order]))
      == (is_stable(plain_filter(8, 3, [a1, a2])) and is_stable(plain_filter(8, 3, [b1, b2])))
  }
}

test "a pole on the unit circle is told from one that's a single bit inside it" {
  expect not is_stable(plain_filter(32, 31, [0, 0, 0, each(1 << 31, -(1 << 31))]))
  expect is_stable(plain_filter(32, 31, [0, 0, 0, (1 << 31) - 1]))
}

test "a small filter has a response if it's stable" (seed: u64) {
  filter = model.small_filter(seed, 12)
  if is_stable(filter) { expect Response.of(filter) is not none }
}

test "a filter that grows has no response" {
  expect Response.of(plain_filter(8, 3, each([9, 0, 0], [15, 7, 0], [4, -4, 9]))) is none
}

test "the bounds for y = 0.75 y1 are those of its geometric series" {
  response = Response.of(plain_filter(8, 2, [3])) else panic("it's stable")

  // Errors of -1/4 to 2/4 are amplified four times.
  reach = response.sustained([1], Span { low: -1, high: 2 })
  expect -parts - 1 <= reach.low <= -parts and 2 * parts <= reach.high <= 2 * parts + 1
  expect 7 * parts <= response.peak_after([16, 16]) <= 7 * parts + 1
}

test "a spoiled proposal gives no bound or a true one" (noise: List<i8>, length: u8) {
  var terms = propose([4, 3])
  terms.truncate(1 + length % 16)
  for k, amount in noise.first_items(terms.size) { terms[k] += Int(amount) << 26 }
  response = certify([4, 3], terms) else return
  expect response.sustained([1], Span { low: -1, high: 1 }).high >= parts
  expect response.peak_after([4]) >= parts
}
