import ./gains { gains_of }
import ./model { plain_filter }
import ./region { Region }

test "the corners show whether any state overflows" (seed: u64) {
  filter = model.each_small_filter(seed, 10)
  states = model.all_states(filter)
  expect is_possible(filter) == states.any(state => model.step(filter, state).1)

  // With a word that's wide enough, only the accumulator is left to overflow.
  roomy = Filter { ..filter, word_bits: 32 }
  expect accumulator.can_wrap_at_steady_input(filter)
    == states.any(state => model.step(roomy, state).1)
}

test "no run from the safe starts overflows" (seed: u64) {
  filter = model.each_small_filter(seed, 14)
  if not response.is_stable(filter) { return }
  starts = safe_starts(filter, gains_of(filter)) else return
  var seen = Set<State>()
  Region.whole(filter).each_state((_, start) => {
    if not start.outputs[..filter.order].all(output => starts.has(output)) { return }
    var state = start
    while seen.add(state) {
      step = filter.step(state)
      expect not step.overflowed
      state = step.state
    }
  })
}

test "the safe starts of a low-pass filter end within a tenth of where overflow begins" {
  middle = each(0, 20_000)
  filter = model.with_input_taps(plain_filter(16, 14, [31130, -14900]), [154]).at(middle)
  starts = safe_starts(filter, gains_of(filter)) else panic("there's room")
  radius = starts.high - middle
  expect starts.low == middle - radius
  beyond = radius + radius / 10
  var state = State { outputs: [i32(middle + beyond), i32(middle - beyond), 0, 0] }
  var overflowed = false
  for _ in 0..100 {
    step = filter.step(state)
    overflowed = overflowed or step.overflowed
    state = step.state
  }

  expect overflowed
}
