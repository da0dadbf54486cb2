import random { Rng }
import sim
import tasks
import ./filter { State, Tap, max_accumulator_bits }
import ./model { plain_filter }
import ./rounding { Rounding }

// Its poles can be anywhere in the triangle of stable filters, or just outside it.
fn any_biquad(edit rng: Rng, word_bits: Int, has_input: Bool) -> Filter {
  fraction_bits = 1 + rng.below(12)
  one = 1 << fraction_bits
  second = if rng.chance(0.5) { rng.below(2 * one) - one } else { rng.below(one) / 4 - one }
  first = rng.below(2 * (one - second) + 1) - (one - second)
  var filter = plain_filter(word_bits, fraction_bits, [first, second])
  if has_input {
    filter = model.with_any_input(edit rng, model.with_any_input_taps(edit rng, filter, one))
  }

  filter = model.with_any_arithmetic(edit rng, filter)
  Filter { ..filter, overflow: :wrap, carries_error: false }
}

fn holds(boxes: [Region], state: State) -> Bool {
  boxes.any(box => box.index_of(state) is not none)
}

test "a filter that saturates, carries its error or has another order doesn't suit" {
  biquad = plain_filter(8, 6, [100, -50])
  expect suit(biquad)
  expect not suit(Filter { ..biquad, overflow: :saturate })
  expect not suit(Filter { ..biquad, carries_error: true })
  expect not suit(plain_filter(8, 6, [100, -50, 1])) and not suit(plain_filter(8, 6, [50]))
  expect not suit(plain_filter(8, 6, each([129, -50], [-129, -50], [100, 65], [100, -65])))
}

test "the boxes hold a state of each of the model's cycles, wherever the steps run out" (
  seed: u64,
) {
  var rng = random.new(seed)
  filter = any_biquad(edit rng, 2 + rng.below(5), each(false, true))
  if not suit(filter) { return }
  loops = model.fates(filter).loops
  for max_steps in [0, rng.below(30), 1000] {
    boxes = cover(filter, max_steps)
    for one in loops { expect one.states.any(state => holds(boxes, state)) }
  }
}

// This is the argument itself, for words too wide to search: any run that hasn't passed its first
// output could be a cycle's, so it has to be in a box at some sample.
test "a run that stays under its first output passes through a box" (seed: u64) {
  var rng = random.new(seed)
  filter = any_biquad(edit rng, 7 + rng.below(max_word_bits - 6), each(false, true))
  if not suit(filter) { return }
  max_steps = 1 + rng.below(500)
  boxes = cover(filter, max_steps)
  whole_bits = (filter.accumulator_bits else max_accumulator_bits) - filter.sum_fraction_bits()
  word = Span.of_word(min(filter.word_bits, whole_bits))  // No cycle has an output beyond this.
  for _ in 0..40 {
    crest = word.high - rng.below(1 + rng.below(word.size()))
    var state = State { outputs: [i32(crest), i32(crest - rng.below(crest - word.low + 1)), 0, 0] }
    var sample = 0
    while state.outputs[0] <= crest and not holds(boxes, state) {
      expect sample < max_steps
      state = model.step(filter, state).0
      sample += 1
    }
  }
}

// A polygon that's a single crest has no size of its own to hide a bound on z that's too small.
test "at each sample, a run from a crest is in a box around one of that crest's parts" (seed: u64) {
  var rng = random.new(seed)
  filter = any_biquad(edit rng, each(4 + rng.below(6), max_word_bits), each(false, true))
  if not suit(filter) { return }
  var search = Search.new(filter, 0)
  word = search.whole.word
  for _ in 0..200 {
    crest = word.high - rng.below(1 + rng.below(word.size()))
    before = crest - rng.below(crest - word.low + 1)
    var state = State { outputs: [i32(crest), i32(before), 0, 0] }
    var parts: List<List<Corner>> = [
      [Corner { latest: F64(crest), before: F64(before), crest: F64(crest) }],
    ]
    for sample in 1..=8 {
      state = model.step(filter, state).0
      if state.outputs[0] > crest { break }
      for part in replace(edit parts, []) { search.step(part, sample, edit parts) }
      expect holds(parts.map(part => search.box_around(part, search.noise_after[sample]).0), state)
    }
  }
}

// Returns true if the polygon has a box at this sample, or else each of its parts has a later one.
fn is_boxed(edit search: Search, boxes: [Region], polygon: List<Corner>, sample: Int) -> Bool {
  (box, count, is_final) = search.box_around(polygon, search.noise_after[sample])
  if count == 0 or boxes.has(box) { return true }
  if is_final or sample == max_samples { return false }
  var parts = List<List<Corner>>()
  search.step(polygon, sample + 1, edit parts)
  parts.all(part => is_boxed(edit search, boxes, part, sample + 1))
}

fn expect_no_part_skipped(filter: Filter, max_steps: Int) {
  var search = Search.new(filter, 0)
  (low, high) = (F64(search.whole.word.low), F64(search.whole.word.high))
  crests = [(low, low), (high, low), (high, high)].map(((latest, before)) => Corner {
    latest,
    before,
    crest: latest,
  })

  expect is_boxed(edit search, cover(filter, max_steps), crests, 0)
}

// Few parts hold a cycle that no other does, so this looks for the parts and not for the cycles.
test "no part of a split polygon is skipped, wherever the steps run out" (seed: u64) {
  var rng = random.new(seed)
  has_input = each(false, true)
  for _ in 0..20 {
    filter = any_biquad(edit rng, 5 + rng.below(6), has_input)
    if suit(filter) { expect_no_part_skipped(filter, 1 + rng.below(300)) }
  }
}

test "nor where its first parts have just as many states as its own box" {
  expect_no_part_skipped(plain_filter(8, 7, [138, -118]), 256)
}

test "the boxes hold under a thousandth of the sprayer's states" {
  boxes = cover(plain_filter(16, 14, [31313, -14991]), 1 << 20)
  expect boxes.sum(Region.count) < (1 << 32) / 1000
}

// An Interval panics if it's past the limit. These coefficients and roundings make the largest
// ones.
test "the widest word keeps every number within the floats' limit" {
  one = 1 << 12
  first = each(-2 * one, 3 - 2 * one, 1, 2 * one - 3, 2 * one)
  var filter = plain_filter(max_word_bits, 12, [first, each(-one, 1 - one, one - 1)])
  filter.rounding = each(Rounding.floor, :toward_zero)
  filter.taps[1] = Tap { ..filter.taps[1], kept_bits: 0, rounding: filter.rounding }
  expect holds(cover(filter, 2000), State { outputs: [0; 4] })
}

test "so does the greatest input, since it's only taken modulo the word" {
  one = 1 << 12
  plain = plain_filter(max_word_bits, 12, [each(3 - 2 * one, 2 * one - 3), 1 - one])
  filter = model.with_input_taps(plain, List.filled(5, (1 << 31) - 2049)).at(each(-65535, 65535))
  expect not cover(filter, 2000).is_empty()
}

test "a polygon that's past the floats' limit stops the search" {
  sim.allow_panics(1)
  search = Search.new(plain_filter(16, 14, [31313, -14991]), 0)
  far = Corner { latest: 0.0, before: each(-1.0, 1.0) * F64(1 << 22), crest: 0.0 }
  expect tasks.isolated(() => search.box_around([far], Noise {})) fails _
}

test "a step in floats is within 2^-28 of the exact one, for numbers up to the limit" (seed: u64) {
  var rng = random.new(seed)
  one = 1 << 31
  limit = max_magnitude.to_int_clamped() * one
  (c1, c2) = (rng.below(2 * one + 1) - one, rng.below(one + 1) - one / 2)
  (latest, before) = (rng.below(2 * limit) - limit, rng.below(2 * limit) - limit)
  search = Search.new(plain_filter(16, 30, [c1, c2]), 0)
  input = each(0, rng.below(one << max_word_bits) - (one << (max_word_bits - 1)))
  next = search.next(F64(latest) / F64(one), F64(before) / F64(one)) + F64(input) / F64(one)
  exact = ((i128(c1) * latest + i128(c2) * before) >> 30) + input
  expect (exact - (next * F64(one)).to_int_clamped()).abs() <= one >> 28
}

// This is y = -y2, which rounds nothing. So only the margin can hold a corner that's a little out.
test "a corner that floats have moved by a tenth of a step is still in its box" {
  var search = Search.new(plain_filter(8, 0, [0, -1]), 0), parts = List<List<Corner>>()
  expect search.errors.low <= -float_error and search.errors.high >= float_error

  // The next output is level with the crest, and the second of them is at the rail too.
  (crest, before) = each((5, -5), (-128, -128))
  corner = Corner { latest: F64(crest), before: F64(before) + each(-0.1, 0.1), crest: F64(crest) }
  search.step([corner], 1, edit parts)
  boxes = parts.map(part => search.box_around(part, search.noise_after[1]).0)
  expect holds(boxes, State { outputs: [i32(crest), i32(crest), 0, 0] })
}

// A corner is moved by one step and two clips at each sample.
expect float_error >= 3.0 / F64(1 << 28) and margin >= 3.0 * F64(max_samples) / F64(1 << 28)
