import random { Rng }
import ./model { plain_filter }

fn outputs_after(filter: Filter, outputs: [i32; 4], count: Int) -> List<Int> {
  var state = State { outputs }, seen = List<Int>()
  for _ in 0..count {
    state = filter.step(state).state
    seen.push(state.outputs[0])
  }

  seen
}

test "rounding keeps a first-order filter from reaching zero" {
  expect outputs_after(plain_filter(4, 3, [4]), [7, 0, 0, 0], 5) == [4, 2, 1, 1, 1]
  alternating = Filter { ..plain_filter(4, 3, [-4]), rounding: :nearest_away }
  expect outputs_after(alternating, [7, 0, 0, 0], 5) == [-4, 2, -1, 1, -1]
}

test "wrapping sustains a large swing that saturation stops" {
  wrapping = plain_filter(8, 2, [6, -3])
  expect outputs_after(wrapping, [79, -79, 0, 0], 4) == [-78, 80, -77, 81]
  saturating = Filter { ..wrapping, overflow: :saturate }
  expect outputs_after(saturating, [79, -79, 0, 0], 4) == [127, 127, 95, 47]
}

test "a carried error builds up until it moves the output" {
  filter = Filter { ..plain_filter(8, 3, [7]), carries_error: true }
  expect outputs_after(filter, [1, 0, 0, 0], 6) == [1, 1, 1, 1, 0, 0]
}

test "a narrow accumulator wraps before the output can saturate" {
  filter = Filter { ..plain_filter(8, 2, [6, -3]), overflow: :saturate, accumulator_bits: 10 }
  expect outputs_after(filter, [79, -79, 0, 0], 1) == [-78]
}

test "each input tap adds its own rounded product at every sample" {
  var filter = model.with_input_taps(plain_filter(8, 2, [2]), [3, 3]).at(5)
  expect outputs_after(filter, [0, 0, 0, 0], 5) == [8, 12, 14, 15, 15]

  // This takes away 15 / 4, rounded up.
  filter.input_taps[1] = Tap { coefficient: 3, is_subtracted: true, rounding: :ceiling }
  expect filter.input_sum() == 15 - 16
}

// Half of the draws are at an end of the span.
fn draw(edit rng: Rng, span: Span) -> Int {
  match rng.below(4) {
    0 => span.low
    1 => span.high
    else => span.low + rng.below(span.size())
  }
}

test "a step agrees with the model at every width" (seed: u64) {
  var rng = random.new(seed)
  for _ in 0..50 {
    order = 1 + rng.below(4)
    limit = 1 << draw(edit rng, Span { low: 0, high: 31 })
    coefficients = List.filled_by(order, _ => draw(edit rng, Span { low: -limit, high: limit }))
    word_bits = draw(edit rng, Span { low: 2, high: 32 })
    var plain = plain_filter(word_bits, draw(edit rng, Span { low: 0, high: 31 }), coefficients)
    if rng.chance(0.5) {
      plain = model.with_any_input_taps(edit rng, plain, limit).at(draw(edit rng, plain.outputs()))
    }

    filter = model.with_any_arithmetic(edit rng, plain)
    var state = State { outputs: [0; 4], carry: draw(edit rng, filter.carries()) }
    for k in 0..order { state.outputs[k] = i32(draw(edit rng, filter.outputs())) }
    next = filter.step(state)
    expect (next.state, next.overflowed) == model.step(filter, state)
    expect filter.carries().has(next.state.carry)
  }
}

test "a carry can grow by its room, and only the next carry grows with it" (seed: u64) {
  var rng = random.stream(seed, 1)
  var filter = Filter { ..model.small_filter(seed, 12), carries_error: true }
  var state = State { outputs: [0; 4], carry: draw(edit rng, filter.carries()) }
  for k in 0..filter.order { state.outputs[k] = i32(draw(edit rng, filter.outputs())) }
  next = model.step(filter, state).0
  room = filter.rounding.room(next.carry, filter.sum_fraction_bits())
  expect room >= 0
  for more in 0..=room {
    later = model.step(filter, State { ..state, carry: state.carry + more }).0
    expect later == State { ..next, carry: next.carry + more }
  }
}
