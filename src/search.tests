import random
import ./model { Loop, carrying, plain_filter }
import ./rounding { Rounding }
import ./verdict { Quiet, hums_above }

// Most small filters are only partly searched within these.
pub const tight = Limits {
  sweep_states: 100,
  effort: Effort { starts: 3, steps: 1 << 10 },
  listed_cycles: 1,
}

fn limits(sweep_states: Int) -> Limits {
  Limits { sweep_states, effort: Effort { starts: 30, steps: 1 << 16 }, listed_cycles: 1 << 20 }
}

fn expect_accounts_for(finding: Finding, hums: [Loop]) {
  found = finding.cycles.largest().map(cycle => cycle.start)
  real = Set.of(hums.map(hum => hum.states[0]))
  expect Set.of(found).size == finding.cycles.count and real.has_all(Set.of(found))
  if finding.is_complete() {
    expect found.size == real.size
    expect finding.peak() == (hums.map(hum => hum.peak()).max() else 0)
  }
}

// Checks a survey against the fate of every state, and returns it.
fn checked_survey(filter: Filter, fates: model.Fates, sweep_states: Int) -> Survey {
  survey = alone(filter, limits(sweep_states))
  hums = fates.loops.filter(one => one.peak() > 0)
  expect_accounts_for(survey.rounding, hums.filter(hum => not hum.overflows))
  expect_accounts_for(survey.overflow, hums.filter(hum => hum.overflows))
  for tolerance in model.tolerances(hums) { expect_judged_truly(survey, filter, fates, tolerance) }
  survey
}

fn expect_judged_truly(survey: Survey, filter: Filter, fates: model.Fates, tolerance: Size) {
  quiet = Quiet.of(survey, tolerance)
  is_loud = fates.loops.map(one => one.peak() > tolerance)
  for start, end in fates.ends {
    is_called_quiet = match quiet {
      :everywhere => true
      :within(starts) => start.outputs[..filter.order].all(output => starts.has(output))
      :not_shown => false
    }

    if is_called_quiet { expect not is_loud[end] }
  }

  if survey.is_complete() {
    expect hums_above(survey, tolerance) == is_loud.has(true)
    expect (quiet == :everywhere) == not is_loud.has(true)
  }
}

test "whatever the limit, no start that's called quiet leads to a hum" (seed: u64) {
  filter = model.each_small_filter(seed, 10)
  fates = model.fates(filter)
  for sweep_states in [0, 200] { _ = checked_survey(filter, fates, sweep_states) }
  expect checked_survey(filter, fates, 1 << 20).is_complete()
}

test "an overflow cycle that a sweep and then a sample both meet is counted once" (seed: u64) {
  filter = model.each_small_filter(seed, 8)
  _ = checked_survey(filter, model.fates(filter), Region.whole(filter).count() - 1)
}

test "so is one that a sweep from edges and then a sample both meet" (seed: u64) {
  filter = Filter { ..model.each_small_filter(seed, 8), carries_error: true }
  var haul = Haul.new(1)
  expect haul.sweep_from_edges(filter, Region.whole(filter), 1 << 40)
  _ = haul.sample(filter, filter.outputs(), none, limits(0).effort)
  hums = model.fates(filter).loops.filter(one => one.peak() > 0)
  expect haul.overflow.count == hums.count(hum => hum.overflows)
  expect haul.rounding.count == hums.count(hum => not hum.overflows)
}

test "those random filters reach every verdict and every argument" {
  set_time_limit(120s)
  is_driven = each(false, true)
  surveys = List.filled_by(200, seed => {
    filter = if is_driven {
      model.driven_filter(u64(seed), 10)
    } else {
      model.small_filter(u64(seed), 10)
    }

    checked_survey(filter, model.fates(filter), 200)
  })

  expect surveys.any(survey => Quiet.of(survey, 0) == :everywhere)
  expect surveys.any(survey => Quiet.of(survey, 0) is :within(_) and hums_above(survey, 0))
  expect surveys.any(
    survey => Quiet.of(survey, 0) == :not_shown and Quiet.of(survey, 1) == :everywhere
  )
  expect surveys.any(
    survey => Quiet.of(survey, 0) == :not_shown and Quiet.of(survey, 1) is :within(_)
  )
  expect surveys.any(survey => survey.overflow.coverage == :cannot_overflow)
  expect surveys.any(survey => survey.overflow.coverage == :saturation_dies_out)
  expect surveys.any(survey => not survey.rounding.is_complete())
}

test "truncation toward zero quiets a first-order filter from all 2^32 states" {
  filter = Filter { ..plain_filter(32, 8, [250]), rounding: :toward_zero }
  expect Quiet.of(alone(filter, limits(100)), 0) == :everywhere

  sampled = alone(filter, limits(10))
  expect not hums_above(sampled, 0) and Quiet.of(sampled, 0) == :not_shown
}

test "a slow biquad with 475 combinations of outputs is cleared, however it rounds" {
  slow = carrying(32, 30, [2114786773, -1041330610], each(Rounding.all), :saturate)
  survey = alone(slow, limits(1 << 26))
  expect Quiet.of(survey, 0) == :everywhere
}

test "a search that's complete below its region's size finds what a sweep does" (seed: u64) {
  var rng = random.new(seed)
  coefficients = [rng.below(1 << 11) - (1 << 10), -rng.below(1 << 9)]
  filter = carrying(16, 10, coefficients, Rounding.all[rng.below(6)], :saturate)
  swept = alone(filter, limits(1 << 26))
  states = (swept.region else return).count()
  survey = alone(filter, limits(states - 1))
  if survey.rounding.is_complete() {
    expect survey.rounding.cycles.largest() == swept.rounding.cycles.largest()
  }
}

fn lingering() -> Filter {
  carrying(17, 30, [2123879968, -1050138277], overflow: :saturate)
}

test "a run that's still dying away outside the region counts as the region's edge" {
  survey = alone(lingering(), limits(1 << 20))
  expect survey.overflow.coverage == :saturation_dies_out
  expect survey.region is some(region) and region.axes[0] == Span { low: -45, high: 45 }
  expect survey.peak() == 45
}

test "at a steady input, that edge is measured from the level" {
  filter = model.with_input_taps(lingering(), [133]).at(20_000)
  survey = alone(filter, limits(1 << 20))
  expect survey.region is some(region) and region.axes[0] == Span { low: 19_955, high: 20_045 }
  expect survey.peak() == 45
}

test "a saturating swing that's too long to close isn't put down to rounding" {
  filter = carrying(9, 22, [16184140, -23629180, 15477801, -3838496], overflow: :saturate)
  survey = alone(filter, limits(1 << 20))
  expect not hums_above(survey, 0)
  expect (survey.rounding.peak(), survey.overflow.peak()) == (0, 256)
}

test "however soon its runs are cut short, no peak contradicts what a survey proved" (seed: u64) {
  filter = model.each_small_filter(seed, 16)
  for steps in 1..=12 {
    survey = alone(filter, Limits { ..limits(30), effort: Effort { starts: 30, steps } })
    if survey.region is some(region) {
      ends = [region.axes[0].low, region.axes[0].high]
      expect ends.any(end => survey.rounding.peak() <= model.distance(filter, end))
    }

    for finding in [survey.rounding, survey.overflow] {
      if finding.is_complete() { expect finding.peak() == finding.cycles.peak }
    }
  }
}

test "where both samples leave an unsettled run, each counts for its own kind" {
  filter = carrying(28, 24, [42502, -41747, 42500, 16733948])
  survey = alone(filter, limits(1 << 20))
  expect not hums_above(survey, 0) and 0 < survey.rounding.peak() < survey.overflow.peak()
}
