// Narrows down where the cycles of a wrapping second-order filter can be, a polygon at a time.
//
// Each cycle has a crest, which is a state whose latest output is the cycle's greatest. In the run
// from there, each output is u + z, where z is what rounding has added since the crest, and u is
// exact arithmetic with the same wraps. So u is affine in the crest, and all the crests that wrap
// alike step together as one convex polygon. A polygon is cut in two where its wraps differ, and
// loses the parts that would have passed their crest whatever z is. A stable filter shrinks what's
// left, and a box around it, widened by the reach of z, holds a later state of each of its cycles.
import ./bounds
import ./filter { Filter }
import ./region { Region, Slant }
import ./span { Span }

// Floats hold every number here to within 2^-28 of an output step, since it's below 2^22. That's
// charged to each sample as more rounding, and the margin covers the errors that aren't fed back.
const max_magnitude = F64(1 << 22)
const float_error = 1e-6
const margin = 0.125

// A polygon isn't stepped once z spans the word, and one step can only triple that and add half a
// word for the input. So no number gets to 16 times the word's size.
const max_word_bits = 17

const max_samples = 1 << 16
const max_splits = 128

// Stepping a polygon takes about as long as sifting this many states.
const polygon_cost = 32

// A corner of a polygon has the last two values of u, and the crest's output that they came from.
data Corner { latest: F64, before: F64, crest: F64 }

// Each polygon is measured by these at every sample, so this limit holds for its corners too.
data Interval { low: F64 = 0.0, high: F64 = 0.0 }
  where -max_magnitude < low and high < max_magnitude

// How far z can have moved the latest output, and the second axis of each slant.
data Noise { latest: Interval = Interval {}, axes: [Interval; 3] = [Interval {}; 3] }

type Search {
  whole: Region,
  coefficients: (F64, F64),
  input: F64,  // This is what the input adds at each sample, less any whole wraps.
  errors: Interval,  // This is what rounding can add at one sample, in output steps.
  response: (F64, F64) = (1.0, 0.0),  // The next term of the impulse response, and the one before.
  noise_after: List<Noise> = [Noise {}],  // There's one for each number of samples since the crest.
  steps_left: Int,
  boxes: List<Region> = [],
  unboxed: ProofOnly<Count> = proof_only(Count { polygons: 1 }),  // No box stands for these yet.
}

spec data Count { polygons: Int }

// Returns true if the outputs are those of a two-term recurrence, its input and its rounding,
// modulo the word.
pub fn suit(filter: Filter) -> Bool {
  claim if result { 16 * (1 << filter.word_bits) <= 1 << 22 }

  one = 1 << filter.fraction_bits
  filter.order == 2
    and filter.overflow == :wrap
    and not filter.carries_error
    and filter.word_bits <= max_word_bits
    and filter.taps[0].coefficient.abs() <= 2 * one  // Any stable filter has these two.
    and filter.taps[1].coefficient.abs() <= one
}

// Returns boxes that hold a state of each of the filter's cycles, after at most `max_steps` steps.
pub fn cover(filter: Filter, max_steps: Int) -> List<Region> {
  require suit(filter)

  var search = Search.new(filter, max_steps)
  low = F64(search.whole.word.low)
  high = F64(search.whole.word.high)
  crests: List<Corner> = [
    Corner { latest: low, before: low, crest: low },
    Corner { latest: high, before: low, crest: high },
    Corner { latest: high, before: high, crest: high },
  ]

  _ = search.cover(crests, 0, 0)
  take search.boxes
}

fn Search.new(filter: Filter, max_steps: Int) -> Search {
  one = F64(1 << filter.fraction_bits)
  errors = bounds.sample_errors(filter)
  word = filter.safe_outputs()  // Whatever overflows first wraps each output into these.
  unit = 1 << filter.sum_fraction_bits()
  modulus = word.size() * unit
  input_sum = Int((filter.input_sum() + modulus / 2).floor_mod(modulus)) - modulus / 2
  Search {
    whole: Region { ..Region.whole(filter), word },
    coefficients: (
      F64(filter.taps[0].signed_coefficient()) / one,
      F64(filter.taps[1].signed_coefficient()) / one,
    ),
    input: F64(input_sum) / F64(unit),
    errors: Interval {
      low: F64(errors.low) / one - float_error,
      high: F64(errors.high) / one + float_error,
    },
    steps_left: max_steps,
  }
}

// Adds boxes for a polygon's cycles, and returns their number of states. Any of the polygon's later
// shapes will do, and since z grows as they shrink, the last isn't always the best.
fn Search.cover(edit self, take polygon: List<Corner>, first_sample: Int, splits: Int) -> Int {
  // Either every part of a split is covered, or an earlier shape stands for them all.
  spec others = (old @unboxed).polygons - 1
  claim @unboxed.polygons == others

  var sample = first_sample
  var best = @whole
  var best_count = Int.max_value()
  var parts = List<List<Corner>>()
  loop {
    invariant parts.is_empty() and @unboxed.polygons == others + 1

    (box, count, is_final) = @box_around(polygon, @noise_after[sample])
    if count < best_count { (best, best_count) = (box, count) }
    if is_final or @steps_left <= 0 or sample == max_samples or splits == max_splits { break }
    sample += 1
    @step(polygon, sample, edit parts)
    if parts.size != 1 {
      earlier = @boxes.size
      var total = 0
      spec split = parts.size
      for done, part in take parts {
        invariant total >= best_count or @unboxed.polygons == others + split - done

        if total < best_count { total += @cover(part, sample, splits + 1) }
      }

      if total < best_count { return total }
      @boxes.truncate(earlier)
      break
    }

    polygon = parts.remove(0)
  }

  if best_count > 0 { @boxes.push(best) }
  @unboxed = proof_only(Count { polygons: others })
  best_count
}

// Moves a polygon on to this sample, and adds a part for each way that it can wrap there.
fn Search.step(edit self, take polygon: List<Corner>, sample: Int, edit parts: List<List<Corner>>) {
  claim @unboxed.polygons == (old @unboxed).polygons - 1 + parts.size - (old parts).size

  spec others = @unboxed.polygons - 1 - parts.size
  @steps_left -= 1
  if sample == @noise_after.size { @extend_noise() }
  for edit corner in polygon {
    (corner.latest, corner.before) = (@next(corner.latest, corner.before) + @input, corner.latest)
  }

  noise = @noise_after[sample].latest
  floor = F64(@whole.word.low) - noise.high - margin
  rise = margin - noise.low  // This is how far u can be above its crest.
  modulus = F64(@whole.word.size())
  reached = extent(polygon, corner => corner.latest)
  wraps = whole_numbers(
    (reached.low - F64(@whole.word.high) - rise) / modulus,
    (reached.high - floor) / modulus,
  )

  for wrap in wraps.low..=wraps.high {
    var part = if wrap == wraps.high { replace(edit polygon, []) } else { copy polygon }
    for edit corner in part { corner.latest -= F64(wrap) * modulus }
    clip(edit part, corner => floor - corner.latest)
    clip(edit part, corner => corner.latest - corner.crest - rise)
    if not part.is_empty() { parts.push(part) }
  }

  @unboxed = proof_only(Count { polygons: others + parts.size })
}

fn Search.extend_noise(edit self) {
  (term, before) = @response
  var noise = @noise_after[@noise_after.size - 1]
  noise.latest = noise.latest.plus(@errors.times(term))
  for k, slant in Slant.all {
    noise.axes[k] = noise.axes[k].plus(@errors.times(before + F64(slant.factor) * term))
  }

  @noise_after.push(noise)
  @response = (@next(term, before), term)
}

inline fn Search.next(self, latest: F64, before: F64) -> F64 {
  @coefficients.0 * latest + @coefficients.1 * before
}

// Returns the smallest box, its number of states, and whether more steps would gain too little.
fn Search.box_around(self, polygon: [Corner], noise: Noise) -> (Region, Int, Bool) {
  latest = extent(polygon, corner => corner.latest).plus(noise.latest).padded()
  first = Span { low: max(latest.low, @whole.word.low), high: min(latest.high, @whole.word.high) }
  var seconds = [first; 3]
  for k, slant in Slant.all {
    sheared = extent(polygon, corner => corner.before + F64(slant.factor) * corner.latest)
    seconds[k] = sheared.plus(noise.axes[k]).padded()
  }

  k = seconds.find_min_by(span => span.size()) else panic("there are three slants")
  var box = Region { ..@whole, slant: Slant.all[k] }
  (box.axes[0], box.axes[1]) = (first, seconds[k])
  count = max(first.size(), 0) * seconds[k].size()
  blur = noise.latest.padded().size() * noise.axes[k].padded().size()
  is_lost = noise.latest.padded().size() > @whole.word.size()
  (box, count, is_lost or count <= 2 * blur + 8 * polygon_cost)
}

// Keeps the part of a polygon where `excess` isn't positive. It has to be linear.
inline fn clip(edit polygon: List<Corner>, excess: fn(Corner) -> F64) {
  if polygon.all(corner => excess(corner) <= 0.0) { return }
  var kept = List<Corner>(), from = polygon[polygon.size - 1]
  for to in polygon {
    if (excess(from) <= 0.0) != (excess(to) <= 0.0) {
      kept.push(from.toward(to, excess(from) / (excess(from) - excess(to))))
    }

    if excess(to) <= 0.0 { kept.push(to) }
    from = to
  }

  polygon = kept
}

fn Corner.toward(self, other: Corner, share: F64) -> Corner {
  Corner {
    latest: @latest + share * (other.latest - @latest),
    before: @before + share * (other.before - @before),
    crest: @crest + share * (other.crest - @crest),
  }
}

inline fn extent(polygon: [Corner], measure: fn(Corner) -> F64) -> Interval {
  var low = F64.infinity(), high = -F64.infinity()
  for corner in polygon {
    value = measure(corner)
    if value < low { low = value }
    if value > high { high = value }
  }

  Interval { low, high }
}

fn Interval.plus(self, other: Interval) -> Interval {
  Interval { low: @low + other.low, high: @high + other.high }
}

fn Interval.times(self, factor: F64) -> Interval {
  (low, high) = (@low * factor, @high * factor)
  if factor < 0.0 { Interval { low: high, high: low } } else { Interval { low, high } }
}

// Returns the whole numbers that are within the margin of the interval.
fn Interval.padded(self) -> Span { whole_numbers(@low - margin, @high + margin) }

fn whole_numbers(low: F64, high: F64) -> Span {
  Span {
    low: low.ceil().to_int() else panic("a polygon stays near the word"),
    high: high.floor().to_int() else panic("a polygon stays near the word"),
  }
}
