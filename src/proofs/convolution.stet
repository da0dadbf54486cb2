// Sums of products, on lists that go on with zeros. A signal is listed with its latest sample
// first.
part of response

pub spec fn at(xs: [Int], k: Int) -> Int {
  if 0 <= k < xs.size { xs[k] } else { 0 }
}

// The weighted sum of a signal's samples, as it was `age` samples ago.
pub spec fn weigh(weights: [Int], signal: [Int], age: Int) -> Int {
  at(weights, 0) * at(signal, age)
    + at(weights, 1) * at(signal, age + 1)
    + at(weights, 2) * at(signal, age + 2)
    + at(weights, 3) * at(signal, age + 3)
    + at(weights, 4) * at(signal, age + 4)
}

spec fn convolved(weights: [Int], terms: [Int], n: Int) -> Int {
  at(weights, 0) * at(terms, n)
    + at(weights, 1) * at(terms, n - 1)
    + at(weights, 2) * at(terms, n - 2)
    + at(weights, 3) * at(terms, n - 3)
    + at(weights, 4) * at(terms, n - 4)
}

spec fn gain(weights: [Int], terms: [Int]) -> Int {
  gain_up_to(weights, terms, terms.size + weights.size - 1)
}

spec fn gain_up_to(weights: [Int], terms: [Int], n: Int) -> Int {
  claim result >= 0 and (n <= 0 or result >= convolved(weights, terms, 0).abs())

  if n <= 0 {
    0
  } else {
    gain_up_to(weights, terms, n - 1) + convolved(weights, terms, n - 1).abs()
  }
}

// The latest sample of g * (w * x), from the first `n` terms of g.
spec fn in_turn(g: [Int], w: [Int], x: [Int], n: Int) -> Int {
  if n <= 0 { 0 } else { in_turn(g, w, x, n - 1) + at(g, n - 1) * weigh(w, x, n - 1) }
}

// The latest sample of (g * w) * x, from the first `n` terms of g * w.
spec fn at_once(g: [Int], w: [Int], x: [Int], n: Int) -> Int {
  if n <= 0 {
    0
  } else {
    at_once(g, w, x, n - 1) + convolved(w, g, n - 1) * at(x, n - 1)
  }
}

// What `in_turn` has counted by `n`, and `at_once` hasn't yet.
spec fn lead(g: [Int], w: [Int], x: [Int], n: Int) -> Int {
  (g1, g2, g3, g4) = (at(g, n - 1), at(g, n - 2), at(g, n - 3), at(g, n - 4))
  at(x, n) * (at(w, 1) * g1 + at(w, 2) * g2 + at(w, 3) * g3 + at(w, 4) * g4)
    + at(x, n + 1) * (at(w, 2) * g1 + at(w, 3) * g2 + at(w, 4) * g3)
    + at(x, n + 2) * (at(w, 3) * g1 + at(w, 4) * g2)
    + at(x, n + 3) * at(w, 4) * g1
}

proof fn convolution_regroups(g: [Int], w: [Int], x: [Int], n: Int) {
  require n >= 0
  claim in_turn(g, w, x, min(n, g.size)) == at_once(g, w, x, n) + lead(g, w, x, n)

  if n == 0 { return }
  convolution_regroups(g, w, x, n - 1)
  prove lead(g, w, x, n - 1) + at(g, n - 1) * weigh(w, x, n - 1)
    == lead(g, w, x, n) + convolved(w, g, n - 1) * at(x, n - 1)
}

pub proof fn product_is_bounded(a: Int, b: Int, most_a: Int, most_b: Int) {
  require a.abs() <= most_a, b.abs() <= most_b
  claim (a * b).abs() <= most_a * most_b
}

proof fn older_samples_are_bounded(g: [Int], w: [Int], x: [Int], n: Int, most: Int) {
  require n >= 1, every age in 0..n { at(x, age).abs() <= most }

  spec first = convolved(w, g, 0)
  claim (at_once(g, w, x, n) - first * at(x, 0)).abs() <= (gain_up_to(w, g, n) - first.abs()) * most

  if n == 1 { return }
  older_samples_are_bounded(g, w, x, n - 1, most)
  product_is_bounded(convolved(w, g, n - 1), at(x, n - 1), convolved(w, g, n - 1).abs(), most)
}

// The gain bounds g * w * x from above. If x is at its peak, the first term bounds it from below.
proof fn gain_bounds(g: [Int], w: [Int], x: [Int], most: Int) {
  require g.size >= 1, w.size >= 1, most >= 0, every sample in x { sample.abs() <= most }
  claim in_turn(g, w, x, g.size).abs() <= gain(w, g) * most
  claim if at(x, 0).abs() == most {
    in_turn(g, w, x, g.size).abs() >= (2 * convolved(w, g, 0) - gain(w, g)) * most
  }

  n = g.size + w.size - 1
  convolution_regroups(g, w, x, n)
  prove lead(g, w, x, n) == 0
  older_samples_are_bounded(g, w, x, n, most)
}

pub proof fn sum_of_weights(w: [Int]) {
  require w.size <= max_weights
  claim w.sum() == at(w, 0) + at(w, 1) + at(w, 2) + at(w, 3) + at(w, 4)
}
