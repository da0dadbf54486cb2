// A step that doesn't overflow is the exact one plus a disturbance, so a cycle of them is a
// History.
part of bounds

// The next output, if nothing overflows.
pub spec fn unbounded_output(filter: Filter, state: State) -> Int {
  rounded_sum(filter, exact_sum(filter, state))
}

// Tap `k`'s exact product.
pub spec fn feedback(filter: Filter, state: State, k: Int) -> Int {
  if 0 <= k < filter.order { filter.taps[k].signed_coefficient() * state.outputs[k] } else { 0 }
}

// This many of an exact product's last bit make up the sum's.
spec fn sum_unit(filter: Filter) -> Int { 1 << (filter.fraction_bits - filter.sum_fraction_bits()) }

pub spec fn driven(filter: Filter) -> Int { meaning.input_sum(filter) * sum_unit(filter) }

// How far an output is from where the input's rounded products would settle, times the leak.
pub spec fn offset(filter: Filter, output: Int) -> Int {
  opaque

  leak(filter) * output - driven(filter)
}

pub spec fn offset_feedback(filter: Filter, state: State, k: Int) -> Int {
  if 0 <= k < filter.order {
    filter.taps[k].signed_coefficient() * offset(filter, state.outputs[k])
  } else {
    0
  }
}

// What rounding added at the last sample and gives back at this one.
pub spec fn carried_in(filter: Filter, state: State) -> Int { -state.carry * sum_unit(filter) }

// What it adds at this sample and gives back at the next.
pub spec fn carried_out(filter: Filter, state: State) -> Int {
  leftover = leftover_of(filter.rounding, exact_sum(filter, state), filter.sum_fraction_bits())
  if filter.carries_error { -leftover * sum_unit(filter) } else { 0 }
}

// What it adds at this sample for good.
pub spec fn lost_at(filter: Filter, state: State) -> Int {
  exact = driven(filter)
    + feedback(filter, state, 0)
    + feedback(filter, state, 1)
    + feedback(filter, state, 2)
    + feedback(filter, state, 3)
  change = carried_out(filter, state) - carried_in(filter, state)
  unbounded_output(filter, state) * (1 << filter.fraction_bits) - exact - change
}

pub spec fn lost_errors(filter: Filter) -> Span {
  opaque

  claim result.low <= 0 <= result.high

  if filter.carries_error { product_errors(filter) } else { sample_errors(filter) }
}

pub spec fn carried_errors(filter: Filter) -> Span {
  opaque

  claim result.low <= 0 <= result.high

  if filter.carries_error { sum_errors(filter) } else { Span { low: 0, high: 0 } }
}

proof fn product_error_is_bounded(filter: Filter, state: State, k: Int) {
  require 0 <= k < max_order

  spec added = share(filter, k, state.outputs[k]) * sum_unit(filter) - feedback(filter, state, k)
  claim tap_errors(filter, k).low <= added <= tap_errors(filter, k).high

  if k >= filter.order { return }
  (tap, shift) = (filter.taps[k], filter.sum_fraction_bits())
  dropped = filter.fraction_bits - tap.kept_bits
  leftover = leftover_of(tap.rounding, tap.coefficient * state.outputs[k], dropped)
  shift_of_sum(shift - tap.kept_bits, filter.fraction_bits - shift)
  prove added == if tap.is_subtracted { leftover } else { -leftover }
  prove if tap.coefficient % (1 << dropped) == 0 { leftover == 0 } by {
    rounding.multiple_is_exact(
      tap.rounding,
      tap.coefficient / (1 << dropped) * state.outputs[k],
      dropped,
    )
  }
}

pub proof fn errors_are_bounded(filter: Filter, state: State) {
  require filter.can_hold(state)

  spec carried = carried_errors(filter)
  claim lost_errors(filter).low <= lost_at(filter, state) <= lost_errors(filter).high
  claim carried.low <= carried_in(filter, state) <= carried.high
  claim carried.low <= carried_out(filter, state) <= carried.high

  product_error_is_bounded(filter, state, 0)
  product_error_is_bounded(filter, state, 1)
  product_error_is_bounded(filter, state, 2)
  product_error_is_bounded(filter, state, 3)
  (sum, shift) = (exact_sum(filter, state), filter.sum_fraction_bits())
  leftover = leftover_of(filter.rounding, sum, shift)
  shift_of_sum(shift, filter.fraction_bits - shift)
  prove unbounded_output(filter, state) * (1 << filter.fraction_bits)
    == (sum - leftover) * sum_unit(filter)
  sum_error_is_bounded(filter, leftover)
  if filter.carries_error { sum_error_is_bounded(filter, state.carry) }
}

proof fn sum_error_is_bounded(filter: Filter, leftover: Int) {
  require filter.rounding.leftovers(filter.sum_fraction_bits()).low <= leftover
  require leftover <= filter.rounding.leftovers(filter.sum_fraction_bits()).high
  claim sum_errors(filter).low <= -leftover * sum_unit(filter) <= sum_errors(filter).high
}

pub proof fn steps_without_overflow(filter: Filter, state: State) {
  spec next = filter.step(state).state

  require not filter.step(state).overflowed

  claim next.outputs[0] == unbounded_output(filter, state)
  claim carried_in(filter, next) == carried_out(filter, state)
}

pub proof fn leak_is_the_filters(filter: Filter, response: Response) {
  require response.is_of(filter)
  claim response.leak == leak(filter)

  sum_of_weights(response.polynomial)
}

// Offsets follow the filter's equation with no input.
pub proof fn offsets_obey(filter: Filter, state: State) {
  claim offset(filter, unbounded_output(filter, state)) * (1 << filter.fraction_bits)
      - offset_feedback(filter, state, 0)
      - offset_feedback(filter, state, 1)
      - offset_feedback(filter, state, 2)
      - offset_feedback(filter, state, 3)
    == leak(filter)
      * (lost_at(filter, state) + carried_out(filter, state) - carried_in(filter, state))

  offsets_cancel_the_input(filter, state, unbounded_output(filter, state))
}

proof fn offsets_cancel_the_input(filter: Filter, state: State, output: Int) {
  spec one = 1 << filter.fraction_bits
  spec exact = driven(filter)
    + feedback(filter, state, 0)
    + feedback(filter, state, 1)
    + feedback(filter, state, 2)
    + feedback(filter, state, 3)
  claim offset(filter, output) * one
      - offset_feedback(filter, state, 0)
      - offset_feedback(filter, state, 1)
      - offset_feedback(filter, state, 2)
      - offset_feedback(filter, state, 3)
    == leak(filter) * (output * one - exact)
}

pub proof fn scaling_keeps_span(span: Span, value: Int, unit: Int) {
  require span.low <= value <= span.high, unit >= 1
  claim span.low * unit <= unit * value <= span.high * unit
}

// The middle holds where this much disturbance settles.
pub spec fn is_middle(filter: Filter, middle: Reach, disturbance: Int) -> Bool {
  middle.low * leak(filter) <= disturbance * parts <= middle.high * leak(filter)
}

pub proof fn leak_divides_out(
  filter: Filter,
  middle: Reach,
  disturbance: Int,
  low: Int,
  value: Int,
  high: Int,
) {
  require leak(filter) >= 1, is_middle(filter, middle, disturbance)
  require low * leak(filter) <= (leak(filter) * value - disturbance) * parts <= high * leak(filter)
  claim middle.low + low <= value * parts <= middle.high + high
}

// The signal has the offsets of the state's outputs from this age on.
pub spec fn shows_state(filter: Filter, signal: [Int], age: Int, state: State) -> Bool {
  every k in 0..filter.order { at(signal, age + k) == offset(filter, state.outputs[k]) }
}

pub proof fn weighing_a_state(
  filter: Filter,
  response: Response,
  signal: [Int],
  age: Int,
  state: State,
) {
  require response.is_of(filter), shows_state(filter, signal, age + 1, state)
  claim weigh(response.polynomial, signal, age)
    == at(signal, age) * (1 << filter.fraction_bits)
      - offset_feedback(filter, state, 0)
      - offset_feedback(filter, state, 1)
      - offset_feedback(filter, state, 2)
      - offset_feedback(filter, state, 3)
}

// Each state in the list steps to the one before it, and none overflows.
spec fn is_past(filter: Filter, past: [State]) -> Bool {
  every age in 1..past.size {
    filter.can_hold(past[age])
      and filter.step(past[age]).state == past[age - 1]
      and not filter.step(past[age]).overflowed
  }
}

// The states that a cycle went through on its way to this one, with the latest first.
spec fn past_of(filter: Filter, cycle: Cycle, state: State, size: Int) -> [State] {
  opaque

  require is_sustained_by_rounding(filter, cycle, state), size >= 1
  claim result.size == size and result[0] == state and is_past(filter, result)
  claim every age in cycle.period..size { result[age] == result[age - cycle.period] }

  now = place_on_trail(filter, cycle.start, cycle.period, state)
  places = range_list(0, size).map(age => (now - age).floor_mod(cycle.period))
  prove every age in 1..size {
    places[age - 1] == if places[age] + 1 == cycle.period { 0 } else { places[age] + 1 }
  } by {
    places_go_round(now - age, cycle.period)
  }

  prove every age in cycle.period..size { places[age] == places[age - cycle.period] } by {
    places_go_round(now - age, cycle.period)
  }

  places.map(place => state_after(filter, cycle.start, place))
}

proof fn places_go_round(n: Int, period: Int) {
  require period >= 1

  spec place = n.floor_mod(period)
  claim (n + 1).floor_mod(period) == if place + 1 == period { 0 } else { place + 1 }
  claim (n + period).floor_mod(period) == place
}

spec fn history_of(filter: Filter, past: [State]) -> History {
  require past.size >= 1

  History {
    outputs: past.map(state => offset(filter, state.outputs[0])),
    lost: past[1..].map(state => leak(filter) * lost_at(filter, state)),
    carried: past.map(state => leak(filter) * carried_in(filter, state)),
    pushes: [],
    lost_errors: lost_errors(filter),
    carried_errors: carried_errors(filter),
    unit: leak(filter),
  }
}

proof fn past_shows_states(filter: Filter, past: [State], age: Int) {
  require is_past(filter, past), 0 <= age, age + max_order <= past.size
  claim shows_state(filter, history_of(filter, past).outputs, age, past[age])

  // Each older output was the latest one, that many steps before.
  prove meaning.steps_to(filter, past[age + 1], past[age])
  prove meaning.steps_to(filter, past[age + 2], past[age + 1])
  prove meaning.steps_to(filter, past[age + 3], past[age + 2])
}

proof fn past_obeys(filter: Filter, response: Response, past: [State], age: Int) {
  require response.is_of(filter), is_past(filter, past), 0 <= age, age + max_order < past.size
  claim history_of(filter, past).obeys(response.polynomial, age)

  past_shows_states(filter, past, age + 1)
  weighing_a_state(filter, response, history_of(filter, past).outputs, age, past[age + 1])
  steps_without_overflow(filter, past[age + 1])
  errors_are_bounded(filter, past[age + 1])
  offsets_obey(filter, past[age + 1])
  leak_is_the_filters(filter, response)
  scaling_keeps_span(lost_errors(filter), lost_at(filter, past[age + 1]), leak(filter))
  scaling_keeps_span(carried_errors(filter), carried_in(filter, past[age]), leak(filter))
}

spec fn weigh_state(weights: [Int], state: State) -> Int {
  [y1, y2, y3, y4] = state.outputs
  at(weights, 0) * y1 + at(weights, 1) * y2 + at(weights, 2) * y3 + at(weights, 3) * y4
}

proof fn weighing_offsets(filter: Filter, weights: [Int], signal: [Int], age: Int, state: State) {
  require 1 <= weights.size <= filter.order, shows_state(filter, signal, age, state)
  claim weigh(weights, signal, age)
    == leak(filter) * weigh_state(weights, state) - driven(filter) * weights.sum()

  sum_of_weights(weights)
}

proof fn cycle_is_in_reach(
  filter: Filter,
  response: Response,
  weights: [Int],
  middle: Reach,
  reach: Reach,
  cycle: Cycle,
  state: State,
) {
  require response.is_of(filter), 1 <= weights.size <= filter.order
  require response.covers_both(reach, lost_errors(filter), carried_errors(filter), weights)
  require is_sustained_by_rounding(filter, cycle, state)
  require middle.low * response.leak
    <= driven(filter) * weights.sum() * parts
    <= middle.high * response.leak
  claim middle.low + reach.low <= weigh_state(weights, state) * parts <= middle.high + reach.high

  leak_is_the_filters(filter, response)
  ages = cycle.period + response.memory()
  past = past_of(filter, cycle, state, ages + max_order)
  history = history_of(filter, past)
  prove every age in 0..ages { history.obeys(response.polynomial, age) } by {
    past_obeys(filter, response, past, age)
  }

  prove every age in 0..ages {
    weigh(weights, history.outputs, age)
      == leak(filter) * weigh_state(weights, past[age]) - driven(filter) * weights.sum()
  } by {
    past_shows_states(filter, past, age)
    weighing_offsets(filter, weights, history.outputs, age, past[age])
  }

  prove every age in cycle.period..ages {
    any recent in 0..age {
      weigh(weights, history.outputs, recent) == weigh(weights, history.outputs, age)
    }
  } by {
    prove weigh(weights, history.outputs, age - cycle.period)
      == weigh(weights, history.outputs, age)
  }

  prove every age in 0..cycle.period { response.absorbs(weights, [], age, 0) } by {
    no_push_adds_nothing(response, weights, age)
  }

  stays_in_reach(response, history, weights, cycle.period, 0, reach, 0)
  leak_divides_out(
    filter,
    middle,
    driven(filter) * weights.sum(),
    reach.low,
    weigh_state(weights, state),
    reach.high,
  )
}

spec fn is_weighted_span(weights: [Int], values: Span, sums: Span) -> Bool {
  sums.low
      == least(at(weights, 0), values)
        + least(at(weights, 1), values)
        + least(at(weights, 2), values)
        + least(at(weights, 3), values)
    and -sums.high
      == least(-at(weights, 0), values)
        + least(-at(weights, 1), values)
        + least(-at(weights, 2), values)
        + least(-at(weights, 3), values)
}

spec fn least(weight: Int, values: Span) -> Int { min(weight * values.low, weight * values.high) }

proof fn product_is_in_span(weight: Int, values: Span, value: Int) {
  require values.low <= value <= values.high
  claim least(weight, values) <= weight * value <= -least(-weight, values)
}

proof fn sum_is_possible(filter: Filter, weights: [Int], possible: Span, state: State) {
  require is_weighted_span(weights, filter.outputs(), possible), filter.can_hold(state)
  claim possible.low <= weigh_state(weights, state) <= possible.high

  product_is_in_span(at(weights, 0), filter.outputs(), state.outputs[0])
  product_is_in_span(at(weights, 1), filter.outputs(), state.outputs[1])
  product_is_in_span(at(weights, 2), filter.outputs(), state.outputs[2])
  product_is_in_span(at(weights, 3), filter.outputs(), state.outputs[3])
}

spec fn bounds_axis(filter: Filter, slant: Slant, axis: Int, span: Span) -> Bool {
  every cycle: Cycle {
    every state: State {
      if is_sustained_by_rounding(filter, cycle, state) {
        span.low <= slant.coordinate(axis, state) <= span.high
      }
    }
  }
}

proof fn bounded_axes_hold_cycles(filter: Filter, region: Region) {
  require region.order == filter.order, region.carries == filter.carries()
  require every k in 0..filter.order { bounds_axis(filter, region.slant, k, region.axes[k]) }
  claim holds_rounding_cycles(filter, region)
}
