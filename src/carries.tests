import random
import ./draws { box_near_level, hums_inside }
import ./filter { Filter }
import ./model { plain_filter }
import ./region { Slant }
import ./rounding { Rounding }

test "every state of each hum in a box is kept" (seed: u64, slant: Slant) {
  var rng = random.stream(seed, 1), filter = model.each_small_filter(seed, 8)
  if filter.sum_fraction_bits() == 0 { return }
  filter.carries_error = true
  region = box_near_level(edit rng, filter, slant, chance: 0.5)
  boxes = narrow(Stepper.new(filter), region)
  for one in hums_inside(filter, region) {
    expect one.states.all(state => boxes.count(box => box.index_of(state) is not none) == 1)
  }
}

test "so is each of a filter that's slow enough to have its drifts cut" (seed: u64) {
  var rng = random.new(seed)
  second = each(0, rng.below(64) - 32)
  plain = plain_filter(2, 8, [255 - second - rng.below(3), second])
  driven = model.with_any_input(edit rng, model.with_any_input_taps(edit rng, plain, 2))
  filter = Filter {
    ..driven,
    rounding: Rounding.all[rng.below(6)],
    carries_error: true,
    overflow: if rng.chance(0.5) { :wrap } else { :saturate },
  }

  boxes = narrow(Stepper.new(filter), Region.whole(filter))
  for one in model.fates(filter).loops {
    if one.peak() == 0 { continue }
    expect one.states.all(state => boxes.count(box => box.index_of(state) is not none) == 1)
  }
}

test "nothing is left of a quiet filter's 188 million states" {
  filter = Filter { ..plain_filter(24, 22, [8016018, -3837714]), carries_error: true }
  var region = Region { ..Region.whole(filter), slant: :differences }
  region.axes[0] = Span { low: -7, high: 7 }
  region.axes[1] = Span { low: -1, high: 1 }
  expect can_narrow(region) and narrow(Stepper.new(filter), region).is_empty()
}

test "a slow filter's drifts are cut away, however many carries they cross" (
  rounding: Rounding,
  input: i8,
  step: u8,
) {
  (fraction_bits, leak) = (each(12, 18, 21, 31), 1 + Int(step % 7))
  plain = model.with_input_taps(plain_filter(12, fraction_bits, [(1 << fraction_bits) - leak]), [1])
  filter = Filter { ..plain.at(input), rounding, carries_error: true }
  var region = Region.whole(filter)
  region.axes[0] = Span { low: Int(input) / leak - 4, high: Int(input) / leak + 4 }

  // A flicker's carries stay within a step or two of where the sum rounds the other way.
  expect narrow(Stepper.new(filter), region).sum(Region.count) <= 64
}
