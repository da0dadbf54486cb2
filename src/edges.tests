import random
import ./draws { box_near_level, hums_inside }
import ./filter { Tap }
import ./model { carrying }
import ./region { Slant }
import ./rounding { Rounding }
import ./span { Span }

fn near_zero(filter: Filter, radius: Int) -> Region {
  var region = Region.whole(filter)
  for k in 0..filter.order { region.axes[k] = Span { low: -radius, high: radius } }
  region
}

fn edges_for(rounding: Rounding) -> List<Int> { edges_of(carrying(32, 31, [1], rounding)) }

test "a rounding has one edge or two" {
  (half, most) = (1 << 30, (1 << 31) - 1)
  expect edges_for(:floor) == [most] and edges_for(:ceiling) == [0]
  expect edges_for(:nearest) == [half - 1]
  expect edges_for(:toward_zero) == [0, most]
  expect edges_for(each(Rounding.nearest_away, :nearest_even)) == [half - 1, half]
}

test "the stacks hold a state of each hum in a box, and nothing else" (seed: u64, slant: Slant) {
  var rng = random.stream(seed, 1), filter = model.each_small_filter(seed, 8)
  filter.carries_error = true
  region = box_near_level(edit rng, filter, slant, chance: 0.5)
  found = stacks(Stepper.new(filter), region, 1 << 40) else panic("that's plenty")
  held = Set.of(found.flat_map(stack => {
    List.filled_by(stack.size, k => State { ..stack.top, carry: stack.top.carry - k })
  }))

  hums = hums_inside(filter, region)
  for hum in hums { expect hum.states.any(state => held.has(state)) }
  expect Set.of(hums.flat_map(hum => hum.states)).has_all(held)
}

test "a hum that needs one carry in 2^31 is found" {
  filter = carrying(32, 31, [0], :nearest_away)
  top = State { outputs: [-1, 0, 0, 0], carry: 1 << 30 }
  found = stacks(Stepper.new(filter), near_zero(filter, 1), 1 << 16) else panic("it's small")
  expect found == [Stack { top, size: 1 }]
}

test "it gives up on too many outputs, on runs that are too long, and on too many hums" {
  quick = carrying(32, 31, [1 << 30], :floor)
  expect stacks(Stepper.new(quick), near_zero(quick, 100), 1 << 16) is some([])
  expect stacks(Stepper.new(quick), near_zero(quick, 10_000), 1 << 16) is none

  slow = carrying(32, 31, [(1 << 31) - (1 << 16)], :floor)
  expect stacks(Stepper.new(slow), near_zero(slow, 1), 1 << 22) is some([])
  expect stacks(Stepper.new(slow), near_zero(slow, 1), 1 << 16) is none

  ringing = carrying(32, 31, [-(3 << 29)], :floor)
  expect stacks(Stepper.new(ringing), near_zero(ringing, 4), 1 << 22) is none
}

test "a run that's clipped beside the level is at rest, though its carry takes 2^31 steps to repeat" {
  // Its level is at the rail, and rounding a product outward takes its sum past it.
  (rail, outward) = each((32767, Rounding.ceiling), (-32768, Rounding.floor))
  var filter = carrying(16, 31, [0], each(Rounding.all), :saturate).at(rail)
  filter.taps[0].kept_bits = 0
  filter.input_taps[0] = Tap { coefficient: (1 << 31) - 3, kept_bits: 0, rounding: outward }
  filter.input_taps[1] = Tap { coefficient: 3, kept_bits: 31 }
  var region = Region.whole(filter)
  region.axes[0] = Span { low: rail, high: rail }
  expect stacks(Stepper.new(filter), region, 1 << 16) is some([])
}

// The default limit has room for 500 combinations of outputs at two edges. An output that rests
// within 1,000 samples takes up to five more to show it.
expect 500 * 2 * 1005 * step_cost <= 1 << 26
