import random
import ./cycle
import ./model
import ./region { Slant }
import ./span { Span }

test "each of the model's cycles keeps a seed" (seed: u64, holding: Holding) {
  filter = model.small_filter(seed, 11)
  var seeds = Set<State>()
  each_seed(Stepper.new(filter), [Region.whole(filter)], holding, state => { seeds.add(state) })
  for one in model.fates(filter).loops { expect one.states.any(state => seeds.has(state)) }
}

fn box_of_one(filter: Filter, state: State) -> Region {
  var box = Region { ..Region.whole(filter), carries: Span { low: state.carry, high: state.carry } }
  for k, output in state.outputs { box.axes[k] = Span { low: output, high: output } }
  box
}

// From a whole region so many runs reach a cycle that losing the one from its crest goes unseen.
// Here all the others will pass their ceilings, and they're sifted first, so the crest meets them.
test "one crest keeps its cycle, among runs that are dropped later" (seed: u64) {
  filter = model.small_filter(seed, 10)
  fates = model.fates(filter)
  var boxes = fates.loops.map(one => box_of_one(filter, one.states[0]))
  for start, end in fates.ends {
    if start.outputs[0] < fates.loops[end].states[0].outputs[0] {
      boxes.push(box_of_one(filter, start))
    }
  }

  var seeds = Set<State>()
  each_seed(Stepper.new(filter), boxes, :crests, state => { seeds.add(state) })
  for one in fates.loops { expect one.states.any(state => seeds.has(state)) }
}

// Returns where a run is after the first leg, unless it has passed its first output.
fn after_first_leg(filter: Filter, start: State) -> State? {
  var state = start
  for _ in 0..Holding.crests.first_leg {
    state = model.step(filter, state).0
    if state.outputs[0] > start.outputs[0] { return none }
  }

  state
}

test "a crest isn't dropped for meeting a run that has a lower ceiling" {
  set_time_limit(120s)
  var meetings = 0
  for first in -28..=28 {
    filter = model.plain_filter(4, 4, [first, -13])
    for one in model.fates(filter).loops {
      crest = one.states[0]
      for lower in model.all_states(filter).filter(state => state.outputs[0] < crest.outputs[0]) {
        if after_first_leg(filter, lower) != after_first_leg(filter, crest) { continue }
        var sieve = Sieve.new(filter, min_job, :crests)
        stepper = Stepper.new(filter)
        for start in [lower, crest] {
          box_of_one(filter, start).each_line(line => sieve.pour(stepper, line))
        }

        for number in 0..sieve.stages.size { sieve.drain(stepper, number) }
        expect sieve.seeds.any(state => one.states.has(state))
        meetings += 1
      }
    }
  }

  expect meetings > 0
}

test "a wave's jobs share out every state once" (seed: u64, slant: Slant) {
  var rng = random.stream(seed, 1)
  var region = Region { ..Region.whole(model.small_filter(seed, 10)), slant }
  for k in 0..region.order {
    if rng.chance(0.5) {
      region.axes[k] = Span { low: -rng.below(6), high: rng.below(6) }
    }
  }

  var boxes: List<Region> = [region], shared = List<State>(), expected = List<State>()
  while not boxes.is_empty() {
    for box in take_states(edit boxes, 1 + rng.below(200)) {
      box.each_line(line => {
        for offset in 0..line.size { shared.push(line.skip(offset).first) }
      })
    }
  }

  region.each_state((_, state) => expected.push(state))
  expect shared.sorted() == expected.sorted()
}

test "few of a wrapping biquad's states are left to walk" {
  filter = model.plain_filter(8, 2, [6, -3])
  var count = 0
  each_seed(Stepper.new(filter), [Region.whole(filter)], :crests, _ => { count += 1 })
  expect count < (1 << 16) / 100
}

test "a job that fills up with seeds hands back the rest of its states" {
  // Rounding turns this into y = -y2, so every state is on a cycle, and has a crest in it.
  filter = model.plain_filter(16, 17, [0, -131071])
  var region = Region.whole(filter)
  for k in 0..2 { region.axes[k] = Span { low: -100, high: 100 } }
  var boxes: List<Region> = [region], crests = Set<State>(), jobs = 0
  while not boxes.is_empty() {
    (seeds, rest) = sift(Stepper.new(filter), boxes, :crests)
    crests.extend(seeds.map(seed => cycle.greatest_state(Stepper.new(filter), seed, 4)))
    boxes = rest
    jobs += 1
  }

  expect jobs > 1 and crests.size == (201 * 201 - 1) / 4 + 1
}
