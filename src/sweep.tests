import random
import ./draws { box_near_level, hums_inside }
import ./filter { Tap }
import ./model { Loop }
import ./region { Slant }
import ./rounding { Rounding }
import ./span { Span }

fn expect_finds(filter: Filter, region: Region, loops: [Loop]) {
  var found = List<(State, Int, Int, Bool)>()
  each_cycle(filter, region, cycle => {
    found.push((cycle.start, cycle.period, cycle.peak(), cycle.overflows))
  })

  hums = loops.filter(one => one.peak() > 0)
  expected = hums.map(one => (one.states[0], one.states.size, one.peak(), one.overflows))
  expect found.sorted() == expected.sorted()
}

test "a first-order filter sticks at each value in its dead band" {
  filter = model.plain_filter(8, 3, [7])
  var stuck = List<Int>()
  each_cycle(filter, Region.whole(filter), cycle => stuck.push(cycle.low))
  expect stuck.sorted() == [-3, -2, -1, 1, 2, 3, 4]
}

test "a sweep of all states finds each of the model's cycles once" (seed: u64) {
  filter = model.each_small_filter(seed, 10)
  expect_finds(filter, Region.whole(filter), model.fates(filter).loops)
}

test "a sweep of a box finds just the cycles that stay in it" (seed: u64, slant: Slant) {
  filter = model.each_small_filter(seed, 10)
  var rng = random.stream(seed, 1)
  region = box_near_level(edit rng, filter, slant, chance: 1.0)
  expect_finds(filter, region, hums_inside(filter, region))
}

// The plain sweep, which walks from every state in turn.
fn plain_cycles(filter: Filter, region: Region) -> List<Cycle> {
  var walks = List.filled(region.count(), -1), cycles = List<Cycle>()
  region.each_state((start_index, start) => {
    var state = start
    while region.index_of(state) is some(index) and walks[index] == -1 {
      walks[index] = start_index
      state = filter.step(state).state
    }

    if region.index_of(state) is some(index) and walks[index] == start_index {
      var period = 1, later = filter.step(state).state
      while later != state {
        later = filter.step(later).state
        period += 1
      }

      cycles.push(Cycle.through(Stepper.new(filter), state, period))
    }
  })

  cycles
}

fn expect_same_as_plain(filter: Filter, region: Region) {
  var found = List<Cycle>()
  each_cycle(filter, region, cycle => found.push(cycle))
  expected = plain_cycles(filter, region).filter(cycle => cycle.peak() > 0)
  expect found.sorted_by(cycle => cycle.start) == expected.sorted_by(cycle => cycle.start)
}

test "a sweep that's large enough to sift finds what the plain one does" (seed: u64, slant: Slant) {
  filter = model.each_small_filter(seed, 16)
  expect_same_as_plain(filter, Region { ..Region.whole(filter), slant })
}

fn with_many_carries(seed: u64) -> Filter {
  var rng = random.stream(seed, 1), filter = model.each_small_filter(seed, 8)
  filter = Filter { ..filter, fraction_bits: filter.fraction_bits + 4, carries_error: true }
  if filter.accumulator_bits is some(bits) { filter.accumulator_bits = bits + 4 }
  for edit tap in filter.taps[..filter.order] {
    tap.coefficient = 16 * tap.coefficient + rng.below(16) - 8
    tap.kept_bits += 4
  }

  for k in 0..5 {
    if filter.input_taps[k] is some(tap) {
      filter.input_taps[k] = Tap {
        ..tap,
        coefficient: 16 * tap.coefficient,
        kept_bits: tap.kept_bits + 4,
      }
    }
  }

  model.with_any_input(edit rng, filter.at(0))
}

test "so does a sweep whose carries are stepped in runs" (seed: u64) {
  filter = with_many_carries(seed)
  expect_same_as_plain(filter, Region.whole(filter))
}

test "so does a sweep from edges, or else it says so and finds nothing" (seed: u64, slant: Slant) {
  filter = with_many_carries(seed)
  region = Region { ..Region.whole(filter), slant }
  expected = plain_cycles(filter, region).filter(cycle => cycle.peak() > 0)
  for max_states in [1 << 12, 1 << 16, 1 << 40] {
    var found = List<Cycle>()
    if each_cycle_from_edges(filter, region, max_states, cycle => found.push(cycle)) {
      expect found.sorted_by(cycle => cycle.start) == expected.sorted_by(cycle => cycle.start)
    } else {
      expect found.is_empty() and max_states < 1 << 40
    }
  }
}

test "so does a sweep of a wrapping biquad, which starts from polygons" (seed: u64) {
  var rng = random.new(seed)
  second = -8 - rng.below(52)
  first = (63 - second - rng.below(64)) * (if rng.chance(0.5) { 1 } else { -1 })
  var filter = Filter {
    ..model.plain_filter(8, 6, [first, second]),
    rounding: Rounding.all[rng.below(6)],
  }

  if each(false, true) {
    filter = model.with_any_input(edit rng, model.with_any_input_taps(edit rng, filter, 64))
  }

  expect_same_as_plain(filter, Region.whole(filter))
}

test "so does a sweep near zero of a filter with a wide word and fine coefficients" (
  seed: u64,
  slant: Slant,
) {
  var rng = random.new(seed)
  fraction_bits = 16 + rng.below(15)
  one = 1 << fraction_bits
  second = 1 + rng.below(one / 16) - one
  first = rng.below(2 * (one - second) - 1) - (one - second - 1)
  plain = model.plain_filter(24 + rng.below(9), fraction_bits, [first, second])
  filter = Filter { ..model.with_any_arithmetic(edit rng, plain), carries_error: false }
  var region = Region { ..Region.whole(filter), slant }
  for k in 0..2 { region.axes[k] = Span { low: -30, high: 30 } }
  expect_same_as_plain(filter, region)
}
