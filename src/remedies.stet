// Other arithmetic for the same coefficients and word, surveyed and ranked.
import parallel
import ./accumulator
import ./filter { Filter, Tap, max_input_taps }
import ./overflow
import ./readings { Reading, Summary }
import ./rounding { Rounding }
import ./search { Limits }
import ./span { Span }

// The filter as it was described has no changes.
pub data Remedy { filter: Filter, changes: List<Text>, readings: List<Reading> }

pub fn Remedy.summary(self) -> Summary { Summary.of(@readings) }

// Surveys the filter and each alternative to it at every input, and returns them all with the best
// first.
pub fn compare(described: Filter, inputs: Span, limits: Limits) -> List<Remedy> {
  claim is_ranked(result)
  claim every remedy in result { has_sound_accumulator(described, remedy.filter) }

  // Each candidate is ranked once, with the surveys of its own filter.
  claim is_permutation(filters_of(result), candidates(described, inputs))
  claim every remedy in result {
    identical(remedy.readings, readings.at_each(remedy.filter, inputs, limits))
  }

  filters = candidates(described, inputs)
  surveyed = survey_each(described, filters, inputs, limits)
  rank(surveyed)
}

spec fn is_ranked(remedies: [Remedy]) -> Bool {
  every i in 0..remedies.size {
    every j in i..remedies.size { may_outrank(remedies[i].summary(), remedies[j].summary()) }
  }
}

// Unless its peak is smaller, a remedy is never above one that's completely covered where it isn't,
// either in all or in its overflow.
spec fn may_outrank(above: Summary, below: Summary) -> Bool {
  if above.peak() != below.peak() { return above.peak() < below.peak() }
  (above.is_complete() or not below.is_complete())
    and (above.overflow.is_complete or not below.overflow.is_complete)
}

// A width that a remedy names never wraps. Nor does one that it keeps, if it saturates in place of
// wrapping or rounds only the sum.
spec fn has_sound_accumulator(described: Filter, remedy: Filter) -> Bool {
  is_made_exact = rounds_products(described) and not rounds_products(remedy)
  has_room(described, remedy) or (has_same_storage(described, remedy) and not is_made_exact)
}

spec fn has_room(from: Filter, to: Filter) -> Bool {
  accumulator.never_wraps_on_any_signal(to)
    and (to.accumulator_bits is none) == (from.accumulator_bits is none)
}

spec fn has_same_storage(from: Filter, to: Filter) -> Bool {
  to.accumulator_bits == from.accumulator_bits and to.overflow == from.overflow
}

spec fn filters_of(remedies: [Remedy]) -> [Filter] { remedies.map(remedy => remedy.filter) }

fn survey_each(described: Filter, filters: [Filter], inputs: Span, limits: Limits) -> List<Remedy> {
  claim result.size == filters.size and every k, remedy in result { remedy.filter == filters[k] }
  claim every remedy in result {
    identical(remedy.readings, readings.at_each(remedy.filter, inputs, limits))
  }

  parallel.map(filters, filter => {
    Remedy {
      filter,
      changes: changes(described, filter),
      readings: readings.at_each(filter, inputs, limits),
    }
  })
}

fn rank(take remedies: List<Remedy>) -> List<Remedy> {
  claim is_ranked(result) and is_permutation(result, old remedies)
  claim is_permutation(filters_of(result), filters_of(old remedies))

  // Sorting is stable, so the first sort settles the second's ties.
  remedies.sort_by(remedy => remedy.tie_breaker())
  remedies.sort_by(remedy => remedy.summary().peak())
  remedies
}

// Among equal peaks, prefer the one that's better covered, and then the smaller change.
fn Remedy.tie_breaker(self) -> (Bool, Bool, Int, Bool, Int) {
  summary = @summary()
  (
    not summary.is_complete(),
    not summary.overflow.is_complete,
    summary.rounding.peak,
    not summary.rounding.is_complete,
    @changes.size,
  )
}

fn candidates(described: Filter, inputs: Span) -> List<Filter> {
  claim result.has(described)
  claim every filter in result { has_sound_accumulator(described, filter) }

  var filters: List<Filter> = [described]
  for rounding in [described.rounding, :nearest, :floor, :toward_zero] {
    rerounded = rounding_everywhere(described, rounding)
    filters.push_unique(rerounded)
    exact = with_exact_products(Filter { ..rerounded, carries_error: false })
    filters.push_unique(exact)
    if exact.sum_fraction_bits() > 0 {
      filters.push_unique(with_exact_products(Filter { ..rerounded, carries_error: true }))
    }
  }

  overflowing = filters.filter(filter => overflows_at_any(filter, inputs))
  for filter in overflowing { filters.push_unique(saturating(filter)) }
  filters
}

// The ends aren't enough, since rounded products can make the input's sum both rise and fall.
fn overflows_at_any(filter: Filter, inputs: Span) -> Bool {
  for input in inputs.low..=inputs.high {
    if overflow.is_possible(filter.at(input)) { return true }
  }

  false
}

fn rounding_everywhere(take filter: Filter, rounding: Rounding) -> Filter {
  claim has_same_storage(old filter, result)
    and rounds_products(result) == rounds_products(old filter)

  filter.rounding = rounding
  for k in 0..filter.order {
    if is_rounded(filter, filter.taps[k]) { filter.taps[k].rounding = rounding }
  }

  for k in 0..max_input_taps {
    if filter.input_taps[k] is some(tap) and is_rounded(filter, tap) {
      filter.input_taps[k] = Tap { ..tap, rounding }
    }
  }

  filter
}

// A finer sum leaves the accumulator less headroom, so it may have to be widened.
fn with_exact_products(filter: Filter) -> Filter {
  claim if rounds_products(filter) { has_room(filter, result) } else { result == filter }

  if not rounds_products(filter) { return filter }
  var exact = Filter { ..filter, accumulator_bits: none }
  for k, tap in filter.taps[..filter.tap_count] { exact.taps[k] = made_exact(filter, tap) }
  for k, given in filter.input_taps {
    exact.input_taps[k] = given.map(tap => made_exact(filter, tap))
  }

  accumulator.with_room_for_any_signal(exact, filter.accumulator_bits)
}

fn made_exact(filter: Filter, tap: Tap) -> Tap {
  Tap {
    coefficient: tap.coefficient,
    is_subtracted: tap.is_subtracted,
    kept_bits: filter.fraction_bits,
  }
}

// Saturating the output is no use if the accumulator has already wrapped.
fn saturating(filter: Filter) -> Filter {
  claim has_room(filter, result)

  accumulator.with_room_for_any_signal(
    Filter { ..filter, overflow: :saturate },
    filter.accumulator_bits,
  )
}

fn is_rounded(filter: Filter, tap: Tap) -> Bool {
  tap.coefficient != 0 and tap.kept_bits < filter.fraction_bits
}

fn rounds_products(filter: Filter) -> Bool {
  filter.taps.any(tap => is_rounded(filter, tap))
    or filter.input_taps.any(given => given is some(tap) and is_rounded(filter, tap))
}

fn changes(from: Filter, to: Filter) -> List<Text> {
  var names = List<Text>()
  is_made_exact = rounds_products(from) and not rounds_products(to)
  has_other_taps = to.taps != from.taps or to.input_taps != from.input_taps
  if to.rounding != from.rounding or (has_other_taps and not is_made_exact) {
    names.push(to.rounding.advice)
  }

  if is_made_exact { names.push("round only the sum") }
  if to.carries_error != from.carries_error {
    names.push(if to.carries_error { "carry the error" } else { "drop the carry" })
  }

  if to.overflow != from.overflow { names.push("saturate") }
  if to.accumulator_bits != from.accumulator_bits and to.accumulator_bits is some(bits) {
    names.push("{bits}-bit accumulator")
  }

  names
}
