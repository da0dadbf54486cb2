import random
import ./draws { any_state, wide_filter }
import ./model { plain_filter }

fn outputs_after(filter: Filter, outputs: [i32; 4], count: Int) -> List<Int> {
  var state = State { outputs }, seen = List<Int>()
  for _ in 0..count {
    state = filter.step(state).state
    seen.push(state.outputs[0])
  }

  seen
}

test "rounding keeps a first-order filter from reaching zero" {
  expect outputs_after(plain_filter(4, 3, [4]), [7, 0, 0, 0], 5) == [4, 2, 1, 1, 1]
  alternating = Filter { ..plain_filter(4, 3, [-4]), rounding: :nearest_away }
  expect outputs_after(alternating, [7, 0, 0, 0], 5) == [-4, 2, -1, 1, -1]
}

test "wrapping sustains a large swing that saturation stops" {
  wrapping = plain_filter(8, 2, [6, -3])
  expect outputs_after(wrapping, [79, -79, 0, 0], 4) == [-78, 80, -77, 81]
  saturating = Filter { ..wrapping, overflow: :saturate }
  expect outputs_after(saturating, [79, -79, 0, 0], 4) == [127, 127, 95, 47]
}

test "a carried error builds up until it moves the output" {
  filter = Filter { ..plain_filter(8, 3, [7]), carries_error: true }
  expect outputs_after(filter, [1, 0, 0, 0], 6) == [1, 1, 1, 1, 0, 0]
}

test "a narrow accumulator wraps before the output can saturate" {
  filter = Filter { ..plain_filter(8, 2, [6, -3]), overflow: :saturate, accumulator_bits: 10 }
  expect outputs_after(filter, [79, -79, 0, 0], 1) == [-78]
}

test "each input tap adds its own rounded product at every sample" {
  var filter = model.with_input_taps(plain_filter(8, 2, [2]), [3, 3]).at(5)
  expect outputs_after(filter, [0, 0, 0, 0], 5) == [8, 12, 14, 15, 15]

  // This takes away 15 / 4, rounded up.
  filter.input_taps[1] = Tap { coefficient: 3, is_subtracted: true, rounding: :ceiling }
  expect filter.input_sum() == 15 - 16
}

test "a step agrees with the model at every width" (seed: u64) {
  var rng = random.new(seed)
  for _ in 0..50 {
    filter = wide_filter(edit rng)
    state = any_state(edit rng, filter, filter.tap_count)
    next = filter.step(state)
    expect (next.state, next.overflowed) == model.step(filter, state)
    expect filter.carries().has(next.state.carry)
  }
}

test "a carry can grow by its room, and only the next carry grows with it" (seed: u64) {
  var rng = random.stream(seed, 1)
  var filter = Filter { ..model.small_filter(seed, 12), carries_error: true }
  state = any_state(edit rng, filter, filter.order)
  next = model.step(filter, state).0
  room = filter.rounding.room(next.carry, filter.sum_fraction_bits())
  expect room >= 0
  for more in 0..=room {
    later = model.step(filter, State { ..state, carry: state.carry + more }).0
    expect later == State { ..next, carry: next.carry + more }
  }
}
