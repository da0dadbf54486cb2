import ./model { plain_filter }

const modest = Effort { starts: 200, steps: 100_000 }

fn around_zero(radius: Int) -> Span { Span { low: -radius, high: radius } }

fn any_calm(edit rng: Rng, filter: Filter) -> Span? {
  if rng.chance(0.5) { return none }
  span = around_zero(rng.below(8)).plus(level.rests(filter))
  Span { low: max(span.low, filter.outputs().low), high: min(span.high, filter.outputs().high) }
}

// Returns none if Brent's method runs out of steps.
fn plain_follow(filter: Filter, start: State, calm: Span?, max_steps: Int) -> (Ending, Int)? {
  var state = start, landmark = start, landmark_at = 0
  for steps in 1..=max_steps {
    state = filter.step(state).state
    if calm is some(span) and state.outputs[..filter.order].all(output => span.has(output)) {
      return (:settled, steps)
    }

    if state == landmark { return (:repeats(state, steps - landmark_at), steps) }

    if steps.is_power_of_two() { (landmark, landmark_at) = (state, steps) }
  }

  none
}

// This remembers every state, so it shares none of Brent's method with the search.
fn remembered_ending(filter: Filter, start: State, max_steps: Int) -> Ending {
  var seen = Map<State, Int>(), state = start, late = List<(State, Bool)>()
  for steps in 1..=max_steps {
    seen[state] = steps - 1
    step = model.step(filter, state)
    state = step.0
    if seen.get(state) is some(first) { return :repeats(state, steps - first) }
    if steps > max_steps / 2 { late.push(step) }
  }

  peak = late.map(step => model.distance(filter, step.0.outputs[0])).max()
    else panic("a run takes a step")
  :unsettled(Tail { peak, overflows: late.any(step => step.1) })
}

// The plain search, which follows one start at a time. It returns each run's cycle, if it has one.
fn plain_sample(
  filter: Filter,
  outputs: Span,
  calm: Span?,
  effort: Effort,
) -> (Sample, List<Cycle>) {
  var rng = random.new(0), starts = 0, spent = 0, cycles = List<Cycle>()
  while starts < effort.starts and spent < effort.steps {
    start = draw(edit rng, filter, outputs)
    (ending, steps) = plain_follow(filter, start, calm, effort.steps)
      else (remembered_ending(filter, start, effort.steps), effort.steps)
    starts += 1
    spent += steps
    match ending {
      :repeats(member, period) => cycles.push(Cycle.through(Stepper.new(filter), member, period))
      :settled => {}
      :unsettled(tail) => return (Sample { starts, tail }, cycles)
    }
  }

  (Sample { starts, tail: none }, cycles)
}

fn expect_same_as_plain(filter: Filter, calm: Span?, effort: Effort) {
  (expected, cycles) = plain_sample(filter, filter.outputs(), calm, effort)
  var hums = List<Cycle>(), found = List<Cycle>()
  for cycle in cycles {
    if cycle.peak() > 0 { hums.push_unique(cycle) }
  }

  sample = each_cycle(filter, filter.outputs(), calm, effort, cycle => found.push(cycle))
  expect sample == expected and found == hums
}

test "whatever a sample finds is one of the model's cycles" (seed: u64) {
  filter = model.each_small_filter(seed, 10)
  periods = Map.of(model.fates(filter).loops, one => (one.states[0], one.states.size))
  effort = Effort { starts: 20, steps: 1 << 30 }
  (sample, cycles) = plain_sample(filter, filter.outputs(), none, effort)
  for cycle in cycles { expect periods.get(cycle.start) == cycle.period }
  expect cycles.size == 20 and sample == Sample { starts: 20, tail: none }
  expect_same_as_plain(filter, none, effort)
}

test "lanes follow as many starts as the plain search, and find the same hums" (seed: u64) {
  var rng = random.stream(seed, 1)
  filter = model.each_small_filter(seed, 10 + rng.below(20))
  calm = any_calm(edit rng, filter)
  effort = Effort { starts: 1 + rng.below(1500), steps: 1 + rng.below(1 << (4 + rng.below(13))) }
  expect_same_as_plain(filter, calm, effort)
}

test "each run in a pack ends at the plain search's step, and on its cycle" (seed: u64) {
  var rng = random.stream(seed, 1)
  filter = model.each_small_filter(seed, 10 + rng.below(20))
  stepper = Stepper.new(filter)
  calm = any_calm(edit rng, filter)
  max_steps = 1 + rng.below(600)
  starts = List.filled_by(1 + rng.below(300), _ => draw(edit rng, filter, filter.outputs()))
  for index, outcome in pack.follow(stepper, starts, calm, max_steps, Catalog.new()) {
    expected = plain_follow(filter, starts[index], calm, max_steps)
    if expected is some((:repeats(member, period), expected_steps)) {
      expect outcome is some((:repeats(named, length), steps))
        and steps == expected_steps
        and Cycle.through(stepper, named, length) == Cycle.through(stepper, member, period)
    } else {
      expect outcome == expected
    }
  }
}

test "runs that reach a known long cycle are charged as if they had gone round it" {
  set_time_limit(120s)

  // It swings from rail to rail, and its carry takes 4,096 steps to repeat.
  plain = plain_filter(12, 11, [6515, -7908, 4325, -897])
  filter = Filter { ..plain, carries_error: true, overflow: :saturate }
  (_, cycles) =
    plain_sample(filter, filter.outputs(), around_zero(20), Effort { starts: 10, steps: 1 << 20 })
  expect cycles.any(cycle => cycle.period == 4096)
  expect_same_as_plain(filter, around_zero(20), Effort { starts: 1 << 20, steps: 1 << 21 })
}

test "it finds the overflow swing of a 32-bit filter, and drops the runs that calm down" {
  filter = plain_filter(32, 2, [6, -3])
  var found = List<(Int, Int)>()
  _ = each_cycle(filter, filter.outputs(), around_zero(1000), modest, cycle => {
    expect cycle.overflows
    found.push((cycle.period, cycle.peak()))
  })

  // The swing solves y + 1.5 y + 0.75 y = 2^32, and a twitch of period 7 rides on it.
  expect found.has((14, (4 << 32) / 13 + 3))
}

test "a run that outlasts its steps is reported as unsettled, and not as a cycle" {
  filter = Filter { ..plain_filter(32, 31, [(1 << 31) - 1]), rounding: :floor }
  start = Span { low: 1_000_000, high: 1_000_000 }
  sample = each_cycle(filter, start, none, modest, _ => { expect false })
  expect sample == Sample { starts: 1, tail: Tail { peak: 949_999 } }
}

// Both filters fall by 1 at each sample, so both runs stop moving after 90,000 of their steps.
test "a run that sticks or comes to rest late in its steps isn't called unsettled" {
  sticking = plain_filter(32, 31, [(1 << 31) - (1 << 10)])
  resting = Filter { ..sticking, rounding: :floor }
  (filter, end) = each((sticking, 1 << 20), (resting, 0))
  start = Span { low: end + 90_000, high: end + 90_000 }
  var peak = 0
  sample = each_cycle(filter, start, none, modest, cycle => { peak = cycle.peak() })
  expect sample == Sample { starts: 1, tail: none } and peak == end
}

test "whatever its steps, a run ends on its cycle just if it has repeated a state" (seed: u64) {
  var rng = random.stream(seed, 1)
  filter = model.each_small_filter(seed, 10 + rng.below(20))
  stepper = Stepper.new(filter)
  start = draw(edit rng, filter, filter.outputs())
  for max_steps in 1..=70 {
    (ending, _) = follow(stepper, start, none, max_steps)
    expected = remembered_ending(filter, start, max_steps)
    if expected is :repeats(member, period) {
      expect ending is :repeats(named, length)
        and Cycle.through(stepper, named, length) == Cycle.through(stepper, member, period)
    } else {
      expect ending == expected
    }
  }
}
