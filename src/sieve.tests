import random
import ./model
import ./region { Slant }
import ./span { Span }

test "each of the model's cycles keeps a seed" (seed: u64, holding: Holding) {
  filter = model.small_filter(seed, 11)
  var seeds = Set<State>()
  each_seed(Stepper.new(filter), [Region.whole(filter)], holding, state => { seeds.add(state) })
  for one in model.fates(filter).loops { expect one.states.any(state => seeds.has(state)) }
}

test "a wave's jobs share out every state once" (seed: u64, slant: Slant) {
  var rng = random.stream(seed, 1)
  var region = Region { ..Region.whole(model.small_filter(seed, 10)), slant }
  for k in 0..region.order {
    if rng.chance(0.5) {
      region.axes[k] = Span { low: -rng.below(6), high: rng.below(6) }
    }
  }

  var boxes: List<Region> = [region], shared = List<State>(), expected = List<State>()
  while not boxes.is_empty() {
    for box in take_job(edit boxes, 1 + rng.below(200)) {
      box.each_line(line => {
        for offset in 0..line.size { shared.push(line.skip(offset).first) }
      })
    }
  }

  region.each_state((_, state) => expected.push(state))
  expect shared.sorted() == expected.sorted()
}

test "few of a wrapping biquad's states are left to walk" {
  filter = model.plain_filter(8, 2, [6, -3])
  var count = 0
  each_seed(Stepper.new(filter), [Region.whole(filter)], :crests, _ => { count += 1 })
  expect count < (1 << 16) / 100
}
