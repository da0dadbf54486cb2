import ./model { plain_filter }
import ./sweep

fn region_of(filter: Filter) -> Region {
  hum_region(filter, Response.of(filter) else panic("it's stable"))
}

test "the region of a first-order filter is its dead band" {
  filter = plain_filter(8, 3, [7])
  expect region_of(filter).axes[0] == Span { low: -3, high: 4 }
  expect region_of(Filter { ..filter, rounding: :floor }).axes[0] == Span { low: -7, high: 0 }
}

test "a narrow low-pass or high-pass filter gets a slanted box" {
  expect region_of(plain_filter(16, 14, [32040, -15672])).slant == :differences
  expect region_of(plain_filter(16, 14, [-32040, -15672])).slant == :sums
  expect region_of(plain_filter(16, 14, [0, -15672])).slant == :upright
}

test "every cycle that never overflows is inside the box of each slant" (seed: u64) {
  filter = model.small_filter(seed, 14)
  if not response.is_stable(filter) { return }
  gains = Response.of(filter) else panic("it's stable")
  boxes = Slant.all.map(slant => box(filter, gains, slant))
  sweep.each_cycle(filter, Region.whole(filter), cycle => {
    if cycle.overflows { return }
    var state = cycle.start
    for _ in 0..cycle.period {
      expect boxes.all(region => region.index_of(state) is not none)
      state = filter.step(state).state
    }
  })
}
