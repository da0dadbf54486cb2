// A slow and obvious filter for tests to compare with, and random filters to try it on. It takes
// only types from the program, and none of its arithmetic.
import random { Rng }
import ./filter { Filter, Overflow, State, Tap }
import ./rounding { Rounding }
import ./span { Span }

const ample_bits = 96  // No sum can wrap at this width, so it stands in for no accumulator.

fn power_of_two(exponent: Int) -> i128 { i128(1) << exponent }

fn divide(value: i128, unit: i128, rounding: Rounding) -> i128 {
  mode: Round = match rounding {
    :floor => :floor
    :ceiling => :ceiling
    :toward_zero => :down
    :nearest => if value < 0 { :half_down } else { :half_up }
    :nearest_away => :half_up
    :nearest_even => :half_even
  }

  value.div_round(unit, mode) else panic("a unit is positive")
}

fn wrap(value: i128, bits: Int) -> i128 {
  unsigned = value.floor_mod(power_of_two(bits))
  if unsigned >= power_of_two(bits - 1) { unsigned - power_of_two(bits) } else { unsigned }
}

fn finest_bits(filter: Filter) -> Int {
  (input_taps(filter) + filter.taps).map(tap => tap.kept_bits).max() else 0
}

pub fn input_taps(filter: Filter) -> List<Tap> { filter.input_taps.filter_map(tap => tap) }

fn share(filter: Filter, tap: Tap, value: Int) -> i128 {
  product = i128(tap.coefficient) * value
  rounded = divide(product, power_of_two(filter.fraction_bits - tap.kept_bits), tap.rounding)
  aligned = rounded * power_of_two(finest_bits(filter) - tap.kept_bits)
  if tap.is_subtracted { -aligned } else { aligned }
}

// Returns the next state, and whether anything overflowed on the way.
pub fn step(filter: Filter, state: State) -> (State, Bool) {
  finest = finest_bits(filter)
  var sum = i128(state.carry)
  var terms = input_taps(filter).map(tap => (tap, filter.input))
  for k, tap in filter.taps[..filter.tap_count] { terms.push((tap, state.outputs[k])) }
  for (tap, value) in terms { sum += share(filter, tap, value) }

  accumulator_bits: Int = filter.accumulator_bits else ample_bits
  held = wrap(sum, accumulator_bits)
  rounded = divide(held, power_of_two(finest), filter.rounding)
  whole = wrap(rounded, accumulator_bits - finest)
  rail = power_of_two(filter.word_bits - 1)
  output = match filter.overflow {
    :wrap => wrap(whole, filter.word_bits)
    :saturate => whole.clamp(-rail, rail - 1)
  }

  var next = State { outputs: [i32(output), 0, 0, 0] }
  for k in 1..filter.order { next.outputs[k] = state.outputs[k - 1] }
  if filter.carries_error { next.carry = Int(held - rounded * power_of_two(finest)) }
  (next, held != sum or output != rounded)
}

// Returns a filter that adds exact products, rounds their sum to the nearest, and wraps.
pub fn plain_filter(word_bits: Int, fraction_bits: Int, coefficients: [Int]) -> Filter {
  var taps = [Tap {}; 4]
  for k, coefficient in coefficients { taps[k] = Tap { coefficient, kept_bits: fraction_bits } }
  Filter {
    word_bits,
    fraction_bits,
    accumulator_bits: none,
    order: (coefficients.find_last_where(coefficient => coefficient != 0) else 0) + 1,
    tap_count: coefficients.size,
    taps,
    rounding: :nearest,
    carries_error: false,
    overflow: :wrap,
  }
}

// Returns one like it that carries its error.
pub fn carrying(
  word_bits: Int,
  fraction_bits: Int,
  coefficients: [Int],
  rounding: Rounding = :nearest,
  overflow: Overflow = :wrap,
) -> Filter {
  plain = plain_filter(word_bits, fraction_bits, coefficients)
  Filter { ..plain, rounding, carries_error: true, overflow }
}

fn any_rounding(edit rng: Rng) -> Rounding { Rounding.all[rng.below(Rounding.all.size)] }

fn any_product(edit rng: Rng, take tap: Tap, may_round: Bool) -> Tap {
  if rng.chance(0.5) {
    tap = Tap { ..tap, coefficient: -tap.coefficient, is_subtracted: true }
  }

  if may_round and tap.kept_bits > 0 and rng.chance(0.8) {
    tap = Tap { ..tap, kept_bits: rng.below(tap.kept_bits), rounding: any_rounding(edit rng) }
  }

  tap
}

// Gives a filter exact input taps, from x0 on.
pub fn with_input_taps(take filter: Filter, coefficients: [Int]) -> Filter {
  for k, coefficient in coefficients {
    filter.input_taps[k] = Tap { coefficient, kept_bits: filter.fraction_bits }
  }

  filter
}

// Gives a filter some of the five input taps, with coefficients up to `limit`.
pub fn with_any_input_taps(edit rng: Rng, take filter: Filter, limit: Int) -> Filter {
  sure = rng.below(5)
  for k in 0..5 {
    if k == sure or rng.chance(0.3) {
      coefficient = rng.below(2 * limit + 1) - limit
      filter.input_taps[k] = Tap { coefficient, kept_bits: filter.fraction_bits }
    }
  }

  filter
}

// Keeps a filter's poles and its word, and draws all of its other choices.
pub fn with_any_arithmetic(edit rng: Rng, take filter: Filter) -> Filter {
  rounds_products = rng.chance(0.5)
  for k in 0..filter.tap_count {
    filter.taps[k] = any_product(edit rng, filter.taps[k], rounds_products)
  }

  for k in 0..5 {
    if filter.input_taps[k] is some(tap) {
      filter.input_taps[k] = any_product(edit rng, tap, rounds_products)
    }
  }

  filter.rounding = any_rounding(edit rng)
  filter.carries_error = finest_bits(filter) > 0 and rng.chance(0.4)
  filter.overflow = if rng.chance(0.5) { :wrap } else { :saturate }
  if rng.chance(0.3) {
    filter.accumulator_bits = max(finest_bits(filter) + filter.word_bits - 1 + rng.below(4), 2)
  }

  filter
}

// The carries are whatever rounding can leave over.
fn all_carries(filter: Filter) -> Set<Int> {
  var carries = Set.of([0])
  if filter.carries_error {
    unit = 1 << finest_bits(filter)
    for sum in -2 * unit..2 * unit {
      carries.add(sum - Int(divide(sum, unit, filter.rounding)) * unit)
    }
  }

  carries
}

fn extremes(values: [i128]) -> List<i128> { [values.min(), values.max()].filter_map(end => end) }

// Returns the narrowest accumulator that holds every sum that any carry, outputs and samples can
// make, and its rounding too.
pub fn narrowest_accumulator(filter: Filter) -> Int {
  rail = 1 << (filter.word_bits - 1)
  var sums = all_carries(filter).map(carry => i128(carry))
  for tap in input_taps(filter) + filter.taps[..filter.tap_count] {
    shares = List.filled_by(2 * rail, offset => share(filter, tap, offset - rail))
    sums = extremes(sums).flat_map(sum => extremes(shares).map(more => sum + more))
  }

  unit = power_of_two(finest_bits(filter))
  held = sums + sums.map(sum => divide(sum, unit, filter.rounding) * unit)
  var bits = max(finest_bits(filter) + 1, 2)
  while held.any(sum => wrap(sum, bits) != sum) { bits += 1 }
  bits
}

pub fn all_states(filter: Filter) -> List<State> {
  var states = all_carries(filter).map(carry => State { outputs: [0; 4], carry })
  rail = 1 << (filter.word_bits - 1)
  for k in 0..filter.order {
    states = states.flat_map(state => List.filled_by(2 * rail, offset => {
      var changed = state
      changed.outputs[k] = i32(offset - rail)
      changed
    }))
  }

  states
}

pub fn weigh(weights: [Int], state: State) -> Int {
  var sum = 0
  for k, weight in weights { sum += weight * state.outputs[k] }
  sum
}

// Returns the level as a fraction.
fn level(filter: Filter) -> (i128, i128) {
  if filter.input == 0 { return (0, 1) }
  signed_sum = input_taps(filter).sum(signed)
  (i128(filter.input) * signed_sum, power_of_two(filter.fraction_bits) - filter.taps.sum(signed))
}

fn signed(tap: Tap) -> Int {
  if tap.is_subtracted { -tap.coefficient } else { tap.coefficient }
}

// Returns how far an output is from the level, rounded up.
pub fn distance(filter: Filter, output: Int) -> Int {
  (above, below) = level(filter)
  Int(divide((below * output - above).abs(), below, :ceiling))
}

// Returns the greatest peak that a cycle could have, if its outputs were all in this span.
pub fn greatest_peak(filter: Filter, outputs: Span) -> Int {
  if outputs.low == outputs.high and is_near_level(filter, outputs.low) { return 0 }
  max(distance(filter, outputs.low), distance(filter, outputs.high))
}

fn is_near_level(filter: Filter, output: Int) -> Bool {
  (above, below) = level(filter)
  (below * output - above).abs() < below
}

// Returns a few values around what these weights make of outputs that are at the level.
pub fn span_near_level(edit rng: Rng, filter: Filter, weights: [Int]) -> Span {
  (above, below) = level(filter)
  middle = Int(above / below) * weights.sum()
  Span { low: middle - rng.below(6), high: middle + rng.below(6) }
}

// A cycle's states, with the greatest first.
pub data Loop { filter: Filter, states: List<State>, overflows: Bool }

// It's 0 just if the filter is at rest.
pub fn Loop.peak(self) -> Int {
  outputs = @states.map(state => Int(state.outputs[0]))
  if outputs.min() == outputs.max() and is_near_level(@filter, outputs[0]) { return 0 }
  outputs.map(output => distance(@filter, output)).max() else 0
}

// Returns 0, and the tolerances on each side of the largest peak of each kind.
pub fn tolerances(loops: [Loop]) -> List<Size> {
  var found: List<Size> = [0]
  for overflows in [false, true] {
    peak = loops.filter(one => one.overflows == overflows).map(Loop.peak).max() else 0
    if peak > 0 {
      found.push_unique(peak - 1)
      found.push_unique(peak)
    }
  }

  found
}

// Every cycle of a filter, and the position in that list of the one that each state ends up in.
pub data Fates { loops: List<Loop>, ends: Map<State, Int> }

pub fn fates(filter: Filter) -> Fates {
  var loops = List<Loop>(), ends = Map<State, Int>()
  for start in all_states(filter) {
    var trail = List<State>(), state = start
    while not ends.has(state) and not trail.has(state) {
      trail.push(state)
      state = step(filter, state).0
    }

    if trail.find(state) is some(entry) {
      ring = trail[entry..]
      top = ring.find_max_by(member => member) else 0
      overflows = ring.any(member => step(filter, member).1)
      loops.push(Loop { filter, states: ring[top..] + ring[..top], overflows })
    }

    end = ends.get(state) else (loops.size - 1)
    for member in trail { ends[member] = end }
  }

  Fates { loops, ends }
}

// Returns a filter that has about 2 to the `state_bits` states or fewer. It's built from reflection
// coefficients, so it's stable unless rounding them to a few bits spoils that.
pub fn small_filter(seed: u64, state_bits: Int) -> Filter { draw_filter(seed, state_bits, false) }

// Returns one like it that has input taps, and an input whose level is in the word.
pub fn driven_filter(seed: u64, state_bits: Int) -> Filter {
  var rng = random.stream(seed, 2)
  with_any_input(edit rng, draw_filter(seed, state_bits, true))
}

// The test that calls this is run with each of those two.
pub fn each_small_filter(seed: u64, state_bits: Int) -> Filter {
  each(small_filter(seed, state_bits), driven_filter(seed, state_bits))
}

// A third of the time, the level is as near to a rail as the input can take it.
pub fn with_any_input(edit rng: Rng, filter: Filter) -> Filter {
  (gain, leak) = level(filter.at(-1))
  if leak <= 0 { return filter }
  rail = power_of_two(filter.word_bits - 1)
  var input = i128(rng.below(Int(2 * rail))) - rail
  if gain != 0 {
    target = if rng.chance(0.67) { input } else if rng.chance(0.5) { rail - 1 } else { -rail }
    input = (target * leak / -gain).clamp(-rail, rail - 1)
  }

  filter.at(Int(input))
}

// Returns up to `count` inputs that end at the filter's own, so that all their levels are in the
// word.
pub fn inputs_toward_zero(filter: Filter, count: Int) -> Span {
  other = Int(filter.input).sign() * max(Int(filter.input).abs() - count + 1, 0)
  Span { low: min(other, filter.input), high: max(other, filter.input) }
}

fn draw_filter(seed: u64, state_bits: Int, has_input_taps: Bool) -> Filter {
  var rng = random.new(seed)
  order = [1, 2, 2, 2, 3, 4][rng.below(6)]
  fraction_bits = 2 + rng.below(4)
  var exact = List<F64>()
  for size in 0..order {
    reflection = (2.0 * rng.float() - 1.0) * (if order > 2 { 0.7 } else { 0.95 })
    exact = List.filled_by(size, k => exact[k] - reflection * exact[size - 1 - k]) + [reflection]
  }

  coefficients = exact.map(value => (value * F64(1 << fraction_bits)).to_int_clamped())
  var word_bits = state_bits / order
  loop {
    var choices = copy rng
    var plain = plain_filter(word_bits, fraction_bits, coefficients)
    if has_input_taps {
      plain = with_any_input_taps(edit choices, plain, 1 << fraction_bits)
    }

    filter = with_any_arithmetic(edit choices, plain)
    carry_bits = if filter.carries_error { finest_bits(filter) } else { 0 }
    if word_bits == 2 or order * word_bits + carry_bits <= state_bits { return filter }
    word_bits -= 1
  }
}
