import random { Rng }
import ./draws { any_state, wide_filter }
import ./lanes { width }
import ./model { plain_filter }

// The accumulator is often as wide as a lane, or one bit from that.
fn any_filter(edit rng: Rng) -> Filter {
  var filter = wide_filter(edit rng)
  if rng.chance(0.4) {
    filter.accumulator_bits = [32, 32, 33, 63, 64, 65][rng.below(6)]
  }

  filter
}

test "each lane steps as the model does, in every accumulator" (seed: u64) {
  var rng = random.new(seed), seen = Set<Accumulator>()
  while seen.size < 3 {
    filter = any_filter(edit rng)
    states = List.filled_by(1 + rng.below(width), _ => any_state(edit rng, filter, filter.order))
    stepper = Stepper.new(filter)
    var block = Block {}
    for lane, state in states { block.put(lane, state) }
    stepper.step(edit block, states.size)
    for lane, state in states {
      next = model.step(filter, state).0
      expect block.get(lane) == next and stepper.next(Cursor.at(state)).state() == next
    }

    seen.add(stepper.accumulator)
  }
}

test "a filter gets the narrowest lanes that hold its sum" {
  expect Stepper.new(plain_filter(16, 14, [31313, -14991])).accumulator == :bits32
  expect Stepper.new(plain_filter(16, 15, [62626, -29982])).accumulator == :bits64
  expect Stepper.new(plain_filter(32, 31, [1 << 31, -(1 << 31), 1 << 30])).accumulator == :wider
}

test "an input's products can add up to more than 64 bits" {
  plain = Filter { ..plain_filter(32, 31, [1 << 30]), accumulator_bits: each(32, 63, 64, 65, 96) }
  filter = model.with_input_taps(plain, [1 << 31, 1 << 31, 1 << 31, 1 << 31, 1 - (1 << 31) / 3])
    .at(each(-(1 << 31), (1 << 31) - 1))
  state = State { outputs: [12345, 0, 0, 0] }
  expect Stepper.new(filter).next(Cursor.at(state)).state() == model.step(filter, state).0
}

test "a step that's said to be at rest leads to no hum on the model" (seed: u64) {
  filter = model.each_small_filter(seed, 8)
  (stepper, fates) = (Stepper.new(filter), model.fates(filter))
  for state, end in fates.ends {
    if stepper.is_at_rest(Cursor.at(state), stepper.next(Cursor.at(state))) {
      expect fates.loops[end].peak() == 0
    }
  }
}
