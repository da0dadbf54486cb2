import random
import ./model { plain_filter }
import ./region { Region }
import ./sweep

fn gains_of(filter: Filter) -> Gains { Gains.of(filter) else panic("it's stable") }

fn has_overflow_cycle(filter: Filter) -> Bool {
  var is_found = false
  sweep.each_cycle(filter, Region.whole(filter), cycle => {
    is_found = is_found or cycle.overflows
  })

  is_found
}

test "the corners show whether any state overflows" (seed: u64) {
  filter = model.each_small_filter(seed, 10)
  states = model.all_states(filter)
  expect is_possible(filter) == states.any(state => model.step(filter, state).1)

  // With a word that's wide enough, only the accumulator is left to overflow.
  roomy = Filter { ..filter, word_bits: 32 }
  expect accumulator.can_wrap_at_steady_input(filter)
    == states.any(state => model.step(roomy, state).1)
}

test "saturation dies out in a 16-bit low-pass filter, unless its accumulator wraps first" {
  filter = Filter { ..plain_filter(16, 14, [32040, -15672]), overflow: :saturate }
  gains = gains_of(filter)
  expect saturation_dies_out(Filter { ..filter, accumulator_bits: 32 }, gains)
  expect not saturation_dies_out(Filter { ..filter, accumulator_bits: 31 }, gains)
  expect not saturation_dies_out(Filter { ..filter, overflow: :wrap }, gains)
}

test "it dies out at a steady input too, unless rounding can take the level to a rail" {
  plain = Filter { ..plain_filter(16, 14, [31313, -14991]), overflow: :saturate }
  filter = model.with_input_taps(plain, [15, 31, 16])
  expect saturation_dies_out(filter.at(each(1000, 32000, -32000)), gains_of(filter))
  expect not saturation_dies_out(filter.at(each(32700, -32700)), gains_of(filter))
}

// The words are so short that rounding can reach the rails, which is where the argument is tight.
test "no second-order filter with a saturating cycle is cleared" {
  set_time_limit(120s)
  var rng = random.new(1), cleared = 0, humming = 0
  for second in -15..16 {
    for first in second - 15..16 - second {
      for trial in 0..24 {
        plain = plain_filter(2 + trial % 3, 4, [first, second])
        filter = Filter { ..model.with_any_arithmetic(edit rng, plain), overflow: :saturate }
        if accumulator.can_wrap_at_steady_input(filter) { continue }
        is_cleared = saturation_dies_out(filter, gains_of(filter))
        hums = has_overflow_cycle(filter)
        expect not (is_cleared and hums)
        cleared += Int(is_cleared)
        humming += Int(hums)
      }
    }
  }

  expect cleared > 1000 and humming > 100
}

test "nor is one at a steady input" {
  set_time_limit(120s)
  var rng = random.new(1), cleared = 0, humming = 0
  for second in -15..16 {
    for first in second - 15..16 - second {
      for trial in 0..12 {
        plain =
          model.with_any_input_taps(edit rng, plain_filter(3 + trial % 3, 4, [first, second]), 32)
        drawn = model.with_any_arithmetic(edit rng, model.with_any_input(edit rng, plain))
        filter = Filter { ..drawn, overflow: :saturate }
        if accumulator.can_wrap_at_steady_input(filter) { continue }
        is_cleared = saturation_dies_out(filter, gains_of(filter))
        hums = has_overflow_cycle(filter)
        expect not (is_cleared and hums)
        cleared += Int(is_cleared)
        humming += Int(hums)
      }
    }
  }

  expect cleared > 1000 and humming > 100
}

test "nor is one of any order or arithmetic" (seed: u64) {
  filter = Filter { ..model.each_small_filter(seed, 12), overflow: :saturate }
  if response.is_stable(filter) and saturation_dies_out(filter, gains_of(filter)) {
    expect not has_overflow_cycle(filter)
  }
}

test "no run from the safe starts overflows" (seed: u64) {
  filter = model.each_small_filter(seed, 14)
  if not response.is_stable(filter) { return }
  starts = safe_starts(filter, gains_of(filter)) else return
  var seen = Set<State>()
  Region.whole(filter).each_state((_, start) => {
    if not start.outputs[..filter.order].all(output => starts.has(output)) { return }
    var state = start
    while seen.add(state) {
      step = filter.step(state)
      expect not step.overflowed
      state = step.state
    }
  })
}

test "the safe starts of a low-pass filter end within a tenth of where overflow begins" {
  middle = each(0, 20_000)
  filter = model.with_input_taps(plain_filter(16, 14, [31130, -14900]), [154]).at(middle)
  starts = safe_starts(filter, gains_of(filter)) else panic("there's room")
  radius = starts.high - middle
  expect starts.low == middle - radius
  beyond = radius + radius / 10
  var state = State { outputs: [i32(middle + beyond), i32(middle - beyond), 0, 0] }
  var overflowed = false
  for _ in 0..100 {
    step = filter.step(state)
    overflowed = overflowed or step.overflowed
    state = step.state
  }

  expect overflowed
}
