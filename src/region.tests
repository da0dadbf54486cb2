import random
import ./model { plain_filter }

test "a region's size counts its outputs and its carries" {
  expect Region.whole(plain_filter(16, 14, [1, 1])).size() == 1 << 32
  expect Region.whole(Filter { ..plain_filter(8, 6, [1]), carries_error: true }).size() == 1 << 14
  expect Region.whole(plain_filter(32, 30, [1, 1])).size() is none
}

test "the axes of a slanted box are differences or sums" {
  expect Slant.upright.weights(2) == [0, 0, 1]
  expect Slant.differences.weights(3) == [-1, 3, -3, 1]
  expect Slant.sums.weights(2) == [1, 2, 1]
}

test "each state in a box has a cell of its own, and no other state has one" (
  seed: u64,
  slant: Slant,
  order: Order,
) {
  var rng = random.new(seed)
  filter = Filter { ..plain_filter(2, 1, List.filled(order, 1)), carries_error: rng.chance(0.5) }
  var region = Region { ..Region.whole(filter), slant }
  for k in 0..order {
    region.axes[k] = Span { low: -rng.below(4), high: rng.below(4) }
  }

  var cells = Map<State, Int>(), previous = -1
  region.each_state((index, state) => {
    expect previous < index < (region.size() else 0) and not cells.has(state)
    expect region.state_at(index) == state
    cells[state] = index
    previous = index
  })

  states = model.all_states(filter)
  expect states.count(state => cells.has(state)) == cells.size
  for state in states {
    is_inside = order.all_below(axis => {
      region.axes[axis].has(model.weigh(slant.weights(axis), state))
    })

    expect cells.has(state) == is_inside and region.index_of(state) == cells.get(state)
  }
}
