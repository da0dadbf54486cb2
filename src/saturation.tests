import random { Rng }
import ./groundwork { Groundwork }
import ./model { plain_filter }
import ./region { Region }
import ./sweep

// As in a range, the groundwork is done at an input of 0.
fn is_cleared(filter: Filter) -> Bool {
  known = Groundwork.of(filter.at(0)) else panic("it's stable")
  dies_out(filter, known.gains, known.damped_reach)
}

fn has_overflow_cycle(filter: Filter) -> Bool {
  var is_found = false
  sweep.each_cycle(filter, Region.whole(filter), cycle => {
    is_found = is_found or cycle.overflows
  })

  is_found
}

test "saturation dies out in a 16-bit low-pass filter, unless its accumulator wraps first" {
  filter = Filter { ..plain_filter(16, 14, [32040, -15672]), overflow: :saturate }
  expect is_cleared(Filter { ..filter, accumulator_bits: 32 })
  expect not is_cleared(Filter { ..filter, accumulator_bits: 31 })
  expect not is_cleared(Filter { ..filter, overflow: :wrap })
}

test "it dies out at a steady input too, unless rounding can take the level to a rail" {
  plain = Filter { ..plain_filter(16, 14, [31313, -14991]), overflow: :saturate }
  filter = model.with_input_taps(plain, [15, 31, 16])
  expect is_cleared(filter.at(each(1000, 32000, -32000)))
  expect not is_cleared(filter.at(each(32700, -32700)))
}

// Tries every stable pair of coefficients with 4 fraction bits, `trials` times each. `draw` makes a
// filter from the pair and the trial's number.
fn expect_no_hum_cleared(trials: Int, draw: fn(edit Rng, [Int], Int) -> Filter) {
  var rng = random.new(1), cleared = 0, humming = 0
  for second in -15..16 {
    for first in second - 15..16 - second {
      for trial in 0..trials {
        filter = Filter { ..draw(edit rng, [first, second], trial), overflow: :saturate }
        if accumulator.can_wrap_at_steady_input(filter) { continue }
        (clears, hums) = (is_cleared(filter), has_overflow_cycle(filter))
        expect not (clears and hums)
        cleared += Int(clears)
        humming += Int(hums)
      }
    }
  }

  expect cleared > 1000 and humming > 100
}

// The words are so short that rounding can reach the rails, which is where the argument is tight.
test "no second-order filter with a saturating cycle is cleared" {
  set_time_limit(120s)
  expect_no_hum_cleared(24, (edit rng, coefficients, trial) => {
    model.with_any_arithmetic(edit rng, plain_filter(2 + trial % 3, 4, coefficients))
  })
}

test "nor is one at a steady input" {
  set_time_limit(120s)
  expect_no_hum_cleared(12, (edit rng, coefficients, trial) => {
    plain = model.with_any_input_taps(edit rng, plain_filter(3 + trial % 3, 4, coefficients), 32)
    model.with_any_arithmetic(edit rng, model.with_any_input(edit rng, plain))
  })
}

test "nor is one of any order or arithmetic" (seed: u64) {
  filter = Filter { ..model.each_small_filter(seed, 12), overflow: :saturate }
  if response.is_stable(filter) and is_cleared(filter) { expect not has_overflow_cycle(filter) }
}
