// The argument at the top of src/response.stet. It's made at the sample where a weighted sum of the
// outputs is furthest from its middle, so that the residual can't add more than its share of that.
part of response

// Signals that obey A * outputs = lost + pushes + the change in carried. Each is `unit` times its
// real value.
pub spec data History {
  outputs: List<Int>,
  lost: List<Int>,
  carried: List<Int>,
  pushes: List<Int>,
  lost_errors: Span,
  carried_errors: Span,
  unit: Int,
}

pub spec fn History.obeys(self, polynomial: [Int], age: Int) -> Bool {
  change = at(@carried, age) - at(@carried, age + 1)
  weigh(polynomial, @outputs, age) == at(@lost, age) + at(@pushes, age) + change
    and @lost_errors.low * @unit <= at(@lost, age) <= @lost_errors.high * @unit
    and @carried_errors.low * @unit <= at(@carried, age) <= @carried_errors.high * @unit
}

pub spec fn changes_of(weights: [Int]) -> [Int] {
  claim result.size == weights.size + 1
  claim every k in 0..max_weights { at(result, k) == at(weights, k) - at(weights, k - 1) }

  range_list(0, weights.size + 1).map(k => at(weights, k) - at(weights, k - 1))
}

// How far errors can move a weighted sum from its middle, times twice the margin.
pub spec fn Response.spread(self, weights: [Int], errors: Span) -> Int {
  gain(weights, @terms) * (errors.high - errors.low)
}

// The reach holds the middle that these errors give a weighted sum, and the spread on each side.
pub spec fn Response.covers(self, reach: Reach, errors: Span, weights: [Int], spread: Int) -> Bool {
  middle = (errors.low + errors.high) * weights.sum() * @margin
  2 * @leak * @margin * reach.low <= parts * (middle - @leak * spread)
    and parts * (middle + @leak * spread) <= 2 * @leak * @margin * reach.high
}

pub spec fn Response.covers_both(
  self,
  reach: Reach,
  lost: Span,
  carried: Span,
  weights: [Int],
) -> Bool {
  @covers(reach, lost, weights, @spread(weights, lost) + @spread(changes_of(weights), carried))
}

pub spec fn Response.is_peak(self, disturbance: [Int], peak: Int) -> Bool {
  peak >= 0 and every n in 0..@terms.size + disturbance.size - 1 {
    convolved(disturbance, @terms, n).abs() * parts <= peak * @margin
  }
}

proof fn rounds_outward(leak: Int, margin: Int, offset: Int, exact: Int, spread: Int) {
  require leak > 0, margin > 0, spread * margin >= exact * (parts / 2)
  claim 2 * leak * margin * (offset.floor_div(leak) - spread)
    <= 2 * offset * margin - parts * leak * exact
}

// A bound at one sample looks back over fewer than this many.
pub spec fn Response.memory(self) -> Int { @terms.size + 2 * max_weights }

spec fn as_it_was(signal: [Int], age: Int) -> [Int] { signal[max(0, min(age, signal.size))..] }

// What the pushes had added to a weighted sum `age` samples ago is within `swell`, in parts.
pub spec fn Response.absorbs(self, weights: [Int], pushes: [Int], age: Int, swell: Int) -> Bool {
  in_turn(@terms, weights, as_it_was(pushes, age), @terms.size).abs() * parts <= swell * @margin
}

proof fn peak_holds_for_ever(response: Response, disturbance: [Int], peak: Int, n: Int) {
  require response.is_peak(disturbance, peak)
  claim convolved(disturbance, response.terms, n).abs() * parts <= peak * response.margin
}

pub proof fn peak_holds_for_less(response: Response, most: Int, peak: Int, push: Int) {
  require response.is_peak([most], peak), push.abs() <= most
  claim response.is_peak([push], peak)

  prove every n in 0..response.terms.size {
    convolved([push], response.terms, n).abs() <= convolved([most], response.terms, n).abs()
  }
}

// This bounds the disturbance `a + factor * b`.
pub proof fn peaks_add_up(
  response: Response,
  a: [Int],
  a_peak: Int,
  b: [Int],
  b_peak: Int,
  factor: Int,
  most: Int,
  sum: [Int],
) {
  require response.is_peak(a, a_peak), response.is_peak(b, b_peak), factor.abs() <= most
  require every k in 0..max_weights { at(sum, k) == at(a, k) + factor * at(b, k) }
  claim response.is_peak(sum, a_peak + most * b_peak)

  g = response.terms
  prove every n in 0..g.size + sum.size - 1 {
    convolved(sum, g, n).abs() * parts <= (a_peak + most * b_peak) * response.margin
  } by {
    peak_holds_for_ever(response, a, a_peak, n)
    peak_holds_for_ever(response, b, b_peak, n)
    product_is_bounded(factor, convolved(b, g, n) * parts, most, b_peak * response.margin)
  }
}

// The pushes are a short disturbance, which began at the oldest sample.
pub proof fn peak_is_absorbed(
  response: Response,
  disturbance: [Int],
  peak: Int,
  pushes: [Int],
  age: Int,
) {
  require response.is_peak(disturbance, peak),
    disturbance.size <= max_weights,
    0 <= age <= pushes.size
  require every k, push in pushes { push == at(disturbance, pushes.size - 1 - k) }
  claim response.absorbs([1], pushes, age, peak)

  pushes_convolve(response.terms, disturbance, as_it_was(pushes, age), response.terms.size)
}

proof fn pushes_convolve(g: [Int], disturbance: [Int], pushes: [Int], n: Int) {
  require disturbance.size <= max_weights, 0 <= n <= g.size
  require every k, push in pushes { push == at(disturbance, pushes.size - 1 - k) }
  claim in_turn(g, [1], pushes, n) == convolved(disturbance, g[..n], pushes.size - 1)

  if n == 0 { return }
  pushes_convolve(g, disturbance, pushes, n - 1)
  prove weigh([1], pushes, n - 1) == at(disturbance, pushes.size - n)
}

pub proof fn no_push_adds_nothing(response: Response, weights: [Int], age: Int) {
  require weights.size >= 1
  claim response.absorbs(weights, [], age, 0)

  gain_bounds(response.terms, weights, as_it_was([], age), 0)
}

// A weighted sum is within the reach at any age, if the history has no new values after its first
// `ages`. That's so of a cycle, and of a run from rest.
pub proof fn stays_in_reach(
  response: Response,
  history: History,
  weights: [Int],
  ages: Int,
  now: Int,
  reach: Reach,
  swell: Int,
) {
  spec outputs = history.outputs

  require 1 <= weights.size < max_weights, 0 <= now < ages, history.unit >= 1
  require response.covers_both(reach, history.lost_errors, history.carried_errors, weights)
  require every age in 0..ages + response.memory() { history.obeys(response.polynomial, age) }
  require every age in ages..ages + response.memory() {
    any recent in 0..age {
      weigh(weights, outputs, recent) == weigh(weights, outputs, age)
    }
  }

  require every age in 0..ages { response.absorbs(weights, history.pushes, age, swell) }

  claim reach.low * history.unit - swell
    <= weigh(weights, outputs, now) * parts
    <= reach.high * history.unit + swell

  strays = range_list(0, ages + response.memory()).map(age => response.stray(history, weights, age))
  top = furthest(strays, ages)

  repeats_are_no_further(strays, ages, strays.size)
  bound_at_top(response, history, weights, top)
  prove strays[now].abs() <= strays[top].abs()
  divide_out(response, history, weights, top, now, reach, swell)
}

// How far the weighted sum was from its middle, times twice the leak.
spec fn Response.stray(self, history: History, weights: [Int], age: Int) -> Int {
  2 * @leak * weigh(weights, history.outputs, age)
    - twice_middle(history.lost_errors, history.unit) * weights.sum()
}

spec fn twice_middle(errors: Span, unit: Int) -> Int { (errors.low + errors.high) * unit }

// The most that the margin times a stray can be, if that's the furthest so far.
spec fn Response.allowance(self, history: History, weights: [Int], age: Int) -> Int {
  spread =
    @spread(weights, history.lost_errors) + @spread(changes_of(weights), history.carried_errors)
  pushed = in_turn(@terms, weights, as_it_was(history.pushes, age), @terms.size)
  @leak * (spread * history.unit + 2 * pushed.abs())
}

spec fn furthest(xs: [Int], n: Int) -> Int {
  require 1 <= n <= xs.size
  claim 0 <= result < n and every k in 0..n { xs[k].abs() <= xs[result].abs() }

  if n == 1 { return 0 }
  earlier = furthest(xs, n - 1)
  if xs[n - 1].abs() > xs[earlier].abs() { n - 1 } else { earlier }
}

proof fn repeats_are_no_further(xs: [Int], fresh: Int, n: Int) {
  require 1 <= fresh <= n <= xs.size
  require every k in fresh..xs.size {
    any earlier in 0..k { xs[earlier] == xs[k] }
  }

  claim every k in 0..n { xs[k].abs() <= xs[furthest(xs, fresh)].abs() }

  if n > fresh { repeats_are_no_further(xs, fresh, n - 1) }
}

proof fn divide_out(
  response: Response,
  history: History,
  weights: [Int],
  top: Int,
  now: Int,
  reach: Reach,
  swell: Int,
) {
  require history.unit >= 1, response.absorbs(weights, history.pushes, top, swell)
  require response.covers_both(reach, history.lost_errors, history.carried_errors, weights)
  require response.margin * response.stray(history, weights, now).abs()
    <= response.allowance(history, weights, top)

  spec sum = weigh(weights, history.outputs, now)
  claim reach.low * history.unit - swell <= sum * parts <= reach.high * history.unit + swell

  (leak, margin, unit) = (response.leak, response.margin, history.unit)
  spread = response.spread(weights, history.lost_errors)
    + response.spread(changes_of(weights), history.carried_errors)
  pushed =
    in_turn(response.terms, weights, as_it_was(history.pushes, top), response.terms.size).abs()
  middle = (history.lost_errors.low + history.lost_errors.high) * weights.sum()
  divide_one_side(leak, margin, unit, spread, pushed, swell, middle, sum, reach.high)
  divide_one_side(leak, margin, unit, spread, pushed, swell, -middle, -sum, -reach.low)
}

proof fn divide_one_side(
  leak: Int,
  margin: Int,
  unit: Int,
  spread: Int,
  pushed: Int,
  swell: Int,
  middle: Int,
  sum: Int,
  end: Int,
) {
  require leak > 0, margin > 0, unit > 0, pushed * parts <= swell * margin
  require parts * (middle * margin + leak * spread) <= 2 * leak * margin * end
  require margin * (2 * leak * sum - middle * unit) <= leak * (spread * unit + 2 * pushed)
  claim sum * parts <= end * unit + swell

  prove unit * parts * (middle * margin + leak * spread) <= unit * 2 * leak * margin * end
}

// Twice a signal's distance from the middle of its errors, from `top` samples ago.
spec fn centered(signal: [Int], errors: Span, unit: Int, top: Int, size: Int) -> [Int] {
  range_list(0, size).map(age => 2 * at(signal, top + age) - twice_middle(errors, unit))
}

proof fn bound_at_top(response: Response, history: History, weights: [Int], top: Int) {
  spec size = response.terms.size + max_weights - 1
  spec most = response.stray(history, weights, top).abs()

  require 1 <= weights.size < max_weights, top >= 0
  require every age in top..top + size { history.obeys(response.polynomial, age) }
  require every age in top..top + size { response.stray(history, weights, age).abs() <= most }

  claim response.margin * most <= response.allowance(history, weights, top)

  (g, unit) = (response.terms, history.unit)
  window = Window {
    strays: range_list(0, size).map(age => response.stray(history, weights, top + age)),
    lost: centered(history.lost, history.lost_errors, unit, top, size),
    carried: centered(history.carried, history.carried_errors, unit, top, size),
    pushes: as_it_was(history.pushes, top),
  }

  (lost_width, carried_width) = (
    (history.lost_errors.high - history.lost_errors.low) * unit,
    (history.carried_errors.high - history.carried_errors.low) * unit,
  )
  prove every age in 0..size {
    window.lost[age].abs() <= lost_width and window.carried[age].abs() <= carried_width
  }

  prove every age in 0..size { window.shows(response, history, weights, top, age) }
  prove every age in 0..g.size { window.obeys(response, weights, age) } by {
    weights_commute(response, history, weights, window, top, age)
  }

  terms_keep_the_equation(response, weights, window, g.size)
  gain_bounds(g, response.polynomial, window.strays, most)
  gain_bounds(g, weights, window.lost, lost_width)
  gain_bounds(g, changes_of(weights), window.carried, carried_width)
  pushed = in_turn(g, weights, window.pushes, g.size)
  product_is_bounded(
    response.leak,
    window.disturbance(g, weights, g.size),
    response.leak,
    gain(weights, g) * lost_width + gain(changes_of(weights), g) * carried_width + 2 * pushed.abs(),
  )
}

// A history from some age on, with its outputs weighted and its middles taken away.
spec data Window { strays: List<Int>, lost: List<Int>, carried: List<Int>, pushes: List<Int> }

spec fn Window.shows(
  self,
  response: Response,
  history: History,
  weights: [Int],
  top: Int,
  age: Int,
) -> Bool {
  then = top + age
  history.obeys(response.polynomial, then)
    and at(@strays, age) == response.stray(history, weights, then)
    and at(@lost, age)
      == 2 * at(history.lost, then) - twice_middle(history.lost_errors, history.unit)
    and at(@carried, age)
      == 2 * at(history.carried, then) - twice_middle(history.carried_errors, history.unit)
    and at(@pushes, age) == at(history.pushes, then)
}

spec fn Window.obeys(self, response: Response, w: [Int], age: Int) -> Bool {
  weigh(response.polynomial, @strays, age)
    == response.leak
      * (weigh(w, @lost, age) + weigh(changes_of(w), @carried, age) + 2 * weigh(w, @pushes, age))
}

spec fn Window.disturbance(self, g: [Int], w: [Int], n: Int) -> Int {
  in_turn(g, w, @lost, n) + in_turn(g, changes_of(w), @carried, n) + 2 * in_turn(g, w, @pushes, n)
}

proof fn weights_commute(
  response: Response,
  history: History,
  w: [Int],
  window: Window,
  top: Int,
  age: Int,
) {
  require 1 <= w.size < max_weights
  require every older in age..age + max_weights { window.shows(response, history, w, top, older) }
  claim window.obeys(response, w, age)

  (a, y, then) = (response.polynomial, history.outputs, top + age)
  sum_of_weights(w)
  sum_of_weights(a)
  prove window.shows(response, history, w, top, age)
  prove window.shows(response, history, w, top, age + 1)
  prove window.shows(response, history, w, top, age + 2)
  prove window.shows(response, history, w, top, age + 3)
  prove window.shows(response, history, w, top, age + 4)
  middle = twice_middle(history.lost_errors, history.unit) * w.sum()
  change = weigh(w, history.carried, then) - weigh(w, history.carried, then + 1)
  prove weigh(a, window.strays, age)
    == 2 * response.leak * weigh_twice(a, w, y, then) - response.leak * middle
  prove weigh_twice(a, w, y, then) == weigh_twice(w, a, y, then)
  prove weigh_twice(w, a, y, then)
    == weigh(w, history.lost, then) + weigh(w, history.pushes, then) + change
  prove weigh(w, window.lost, age) == 2 * weigh(w, history.lost, then) - middle
  prove weigh(changes_of(w), window.carried, age) == 2 * change by {
    weighing_changes(w, window.carried, age)
  }
}

proof fn weighing_changes(w: [Int], signal: [Int], age: Int) {
  require w.size < max_weights
  claim weigh(changes_of(w), signal, age) == weigh(w, signal, age) - weigh(w, signal, age + 1)
}

spec fn weigh_twice(outer: [Int], inner: [Int], signal: [Int], age: Int) -> Int {
  at(outer, 0) * weigh(inner, signal, age)
    + at(outer, 1) * weigh(inner, signal, age + 1)
    + at(outer, 2) * weigh(inner, signal, age + 2)
    + at(outer, 3) * weigh(inner, signal, age + 3)
    + at(outer, 4) * weigh(inner, signal, age + 4)
}

proof fn terms_keep_the_equation(response: Response, w: [Int], window: Window, n: Int) {
  require n >= 0, every age in 0..n { window.obeys(response, w, age) }
  claim in_turn(response.terms, response.polynomial, window.strays, n)
    == response.leak * window.disturbance(response.terms, w, n)

  if n == 0 { return }
  terms_keep_the_equation(response, w, window, n - 1)
  prove window.obeys(response, w, n - 1)
}
