import random
import ./cycle
import ./model
import ./region { Slant }
import ./span { Span }

test "each of the model's cycles keeps a seed" (seed: u64, holding: Holding) {
  filter = model.small_filter(seed, 11)
  var seeds = Set<State>()
  each_seed(Stepper.new(filter), [Region.whole(filter)], holding, state => { seeds.add(state) })
  for one in model.fates(filter).loops { expect one.states.any(state => seeds.has(state)) }
}

test "a wave's jobs share out every state once" (seed: u64, slant: Slant) {
  var rng = random.stream(seed, 1)
  var region = Region { ..Region.whole(model.small_filter(seed, 10)), slant }
  for k in 0..region.order {
    if rng.chance(0.5) {
      region.axes[k] = Span { low: -rng.below(6), high: rng.below(6) }
    }
  }

  var boxes: List<Region> = [region], shared = List<State>(), expected = List<State>()
  while not boxes.is_empty() {
    for box in take_states(edit boxes, 1 + rng.below(200)) {
      box.each_line(line => {
        for offset in 0..line.size { shared.push(line.skip(offset).first) }
      })
    }
  }

  region.each_state((_, state) => expected.push(state))
  expect shared.sorted() == expected.sorted()
}

test "few of a wrapping biquad's states are left to walk" {
  filter = model.plain_filter(8, 2, [6, -3])
  var count = 0
  each_seed(Stepper.new(filter), [Region.whole(filter)], :crests, _ => { count += 1 })
  expect count < (1 << 16) / 100
}

test "a job that fills up with seeds hands back the rest of its states" {
  // Rounding turns this into y = -y2, so every state is on a cycle, and has a crest in it.
  filter = model.plain_filter(16, 17, [0, -131071])
  var region = Region.whole(filter)
  for k in 0..2 { region.axes[k] = Span { low: -100, high: 100 } }
  var boxes: List<Region> = [region], crests = Set<State>(), jobs = 0
  while not boxes.is_empty() {
    (seeds, rest) = sift(Stepper.new(filter), boxes, :crests)
    crests.extend(seeds.map(seed => cycle.greatest_state(Stepper.new(filter), seed, 4)))
    boxes = rest
    jobs += 1
  }

  expect jobs > 1 and crests.size == (201 * 201 - 1) / 4 + 1
}
