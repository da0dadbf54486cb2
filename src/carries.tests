import random
import ./filter { Filter }
import ./model { plain_filter }
import ./region { Slant }

test "every state of each hum in a box is kept" (seed: u64, slant: Slant) {
  var rng = random.stream(seed, 1), filter = model.each_small_filter(seed, 8)
  if filter.sum_fraction_bits() == 0 { return }
  filter.carries_error = true
  var region = Region { ..Region.whole(filter), slant }
  for k in 0..filter.order {
    if rng.chance(0.5) {
      region.axes[k] = model.span_near_level(edit rng, filter, slant.weights(k))
    }
  }

  boxes = narrow(Stepper.new(filter), region)
  for one in model.fates(filter).loops {
    if one.peak() == 0 or one.states.any(state => region.index_of(state) is none) { continue }
    expect one.states.all(state => boxes.count(box => box.index_of(state) is not none) == 1)
  }
}

test "nothing is left of a quiet filter's 188 million states" {
  filter = Filter { ..plain_filter(24, 22, [8016018, -3837714]), carries_error: true }
  var region = Region { ..Region.whole(filter), slant: :differences }
  region.axes[0] = Span { low: -7, high: 7 }
  region.axes[1] = Span { low: -1, high: 1 }
  expect can_narrow(region) and narrow(Stepper.new(filter), region).is_empty()
}
