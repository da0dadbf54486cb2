import ./model { plain_filter }

const modest = Effort { starts: 200, steps: 100_000 }

test "whatever a sample finds is one of the model's cycles" (seed: u64) {
  filter = model.small_filter(seed, 10)
  periods = Map.of(model.fates(filter).loops, one => (one.states[0], one.states.size))
  var count = 0
  sample = each_cycle(
    filter,
    filter.outputs(),
    none,
    Effort { starts: 20, steps: 1 << 30 },
    cycle => {
      expect periods.get(cycle.start) == cycle.period
      count += 1
    },
  )

  expect count == 20 and sample == Sample { starts: 20, unsettled_peak: none }
}

test "it finds the overflow swing of a 32-bit filter, and drops the runs that calm down" {
  filter = plain_filter(32, 2, [6, -3])
  var found = List<(Int, Int)>()
  _ = each_cycle(filter, filter.outputs(), 1000, modest, cycle => {
    expect cycle.overflows
    found.push((cycle.period, cycle.peak()))
  })

  // The swing solves y + 1.5 y + 0.75 y = 2^32, and a twitch of period 7 rides on it.
  expect found.has((14, (4 << 32) / 13 + 3))
}

test "a run that outlasts its steps is reported as unsettled, and not as a cycle" {
  filter = Filter { ..plain_filter(32, 31, [(1 << 31) - 1]), rounding: :floor }
  start = Span { low: 1_000_000, high: 1_000_000 }
  sample = each_cycle(filter, start, none, modest, _ => { expect false })
  expect sample == Sample { starts: 1, unsettled_peak: 949_999 }
}
