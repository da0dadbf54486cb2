import random

test "a line's crests are just its states that peak at their latest output" (
  seed: u64,
  order: Order,
) {
  var rng = random.new(seed), first = State { outputs: [0; 4] }, stride = first
  for k in 0..order {
    first.outputs[k] = i32(rng.below(21) - 10)
    stride.outputs[k] = i32(rng.below(3) - 1)
  }

  line = Line { first, stride, size: rng.below(20) }
  expected = states_of(line).filter(state => state.outputs[..order].max() == state.outputs[0])
  expect states_of(line.crests(order)) == expected
}

fn states_of(line: Line) -> List<State> { List.filled_by(line.size, k => line.skip(k).first) }
