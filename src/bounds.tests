import ./filter { Tap }
import ./gains { gains_of }
import ./model { plain_filter }
import ./sweep

fn region_of(filter: Filter) -> Region { hum_region(filter, gains_of(filter)) }

test "the region of a first-order filter is its dead band" {
  filter = plain_filter(8, 3, [7])
  expect region_of(filter).axes[0] == Span { low: -3, high: 4 }
  expect region_of(Filter { ..filter, rounding: :floor }).axes[0] == Span { low: -7, high: 0 }
}

test "at a steady input it's as wide, and lies around the level" {
  filter = model.with_input_taps(plain_filter(16, 14, [31313, -14991]), [15, 31, 16])
  expect region_of(filter).axes[0] == Span { low: -144, high: 144 }
  input = each(1000, -32000)
  region = region_of(filter.at(input))
  expect region.axes[0] == Span { low: input - 144, high: input + 144 } and region.count() == 4335
}

// Its level is its input, but it rounds the input's product up to a multiple of 8.
fn coarse(input: Int) -> Filter {
  var filter = plain_filter(8, 3, [7]).at(input)
  filter.input_taps[0] = Tap { coefficient: 1, kept_bits: 0, rounding: :ceiling }
  filter
}

test "rounding an input's product moves the region, and doesn't widen it" {
  expect region_of(coarse(17)).axes[0] == Span { low: 24 - 3, high: 24 + 4 }
}

test "a region that's moved out of the word is the rail" {
  filter = Filter { ..coarse(121), rounding: :ceiling }
  expect region_of(filter).axes[0] == Span { low: 127, high: 127 }
}

test "a narrow low-pass or high-pass filter gets a slanted box" {
  expect region_of(plain_filter(16, 14, [32040, -15672])).slant == :differences
  expect region_of(plain_filter(16, 14, [-32040, -15672])).slant == :sums
  expect region_of(plain_filter(16, 14, [0, -15672])).slant == :upright
}

test "every cycle that never overflows is inside the box of each slant" (seed: u64) {
  filter = model.each_small_filter(seed, 14)
  if not response.is_stable(filter) { return }
  gains = gains_of(filter)
  boxes = Slant.all.map(slant => box(filter, gains, slant))
  sweep.each_cycle(filter, Region.whole(filter), cycle => {
    if cycle.overflows { return }
    var state = cycle.start
    for _ in 0..cycle.period {
      expect boxes.all(region => region.index_of(state) is not none)
      state = filter.step(state).state
    }
  })
}
