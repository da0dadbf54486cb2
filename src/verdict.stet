// Judges what the searches found by the tolerance. The exit code and the report both go by this.
//
// A filter is quiet everywhere only if neither kind of cycle can peak above the tolerance.
part proofs/verdict

import ./cycle { Cycle, state_after, steps_add_up }
import ./filter { Filter, State }
import ./level
import ./overflow
import ./readings { Reading }
import ./span { Span }
import ./survey { Survey }

// A hum above the tolerance at any input decides it, and it takes every input to clear the filter.
pub type Verdict = hums(count: Int) | undecided(count: Int) | quiet

pub fn Verdict.of(readings: [Reading], tolerance: Size) -> Verdict {
  claim (result is :hums(_)) == any reading in readings { hums_above(reading.survey, tolerance) }
  claim (result == :quiet)
    == every reading in readings { Quiet.of(reading.survey, tolerance) == :everywhere }

  humming = readings.count(reading => hums_above(reading.survey, tolerance))
  doubtful = readings.count(reading => not covers(reading.survey, tolerance))
  if humming > 0 { :hums(humming) } else if doubtful > 0 { :undecided(doubtful) } else { :quiet }
}

pub fn hums_above(survey: Survey, tolerance: Size) -> Bool {
  claim result
    == (survey.rounding.cycles.peak > tolerance or survey.overflow.cycles.peak > tolerance)
  claim if tolerance == 0 {
    result == (survey.rounding.cycles.count > 0 or survey.overflow.cycles.count > 0)
  }

  survey.cycle_peak() > tolerance
}

// No output in the region could give a peak above the tolerance. If it has only one, and that's
// beside the level, a cycle there is at rest.
pub spec fn is_bounded_by(survey: Survey, tolerance: Size) -> Bool {
  region = survey.region else return false
  Span { low, high } = region.axes[0]
  (low == high and survey.rests.low <= low <= survey.rests.high)
    or (high - survey.rests.low <= tolerance and survey.rests.high - low <= tolerance)
}

fn covers_rounding(survey: Survey, tolerance: Size) -> Bool {
  claim result == (survey.rounding.is_complete() or is_bounded_by(survey, tolerance))

  survey.rounding.is_complete()
    or (survey.region is some(region)
      and level.peak_around(survey.rests, region.axes[0]) <= tolerance)
}

// Returns true if no hum above the tolerance can have been missed.
pub fn covers(survey: Survey, tolerance: Size) -> Bool {
  claim result
    == (survey.overflow.is_complete()
      and (survey.rounding.is_complete() or is_bounded_by(survey, tolerance)))

  covers_rounding(survey, tolerance) and survey.overflow.is_complete()
}

// The starting states from which the output is certain to end at rest, or in a tolerated hum.
pub type Quiet = everywhere | within(starts: Span) | not_shown

pub fn Quiet.of(survey: Survey, tolerance: Size) -> Quiet {
  // A sample never makes a filter quiet, and nor does a search that found a hum above the
  // tolerance.
  claim if survey.rounding.coverage is :sampled(_) and not is_bounded_by(survey, tolerance) {
    result == :not_shown
  }

  claim if survey.rounding.cycles.peak > tolerance { result == :not_shown }
  claim if survey.overflow.coverage is :sampled(_) or survey.overflow.cycles.peak > tolerance {
    result != :everywhere
  }

  claim if result is :within(starts) { survey.safe_starts == starts }
  claim if survey.is_complete() and not hums_above(survey, tolerance) { result == :everywhere }

  // A region that's within the tolerance does as well as a complete search for rounding.
  claim if is_bounded_by(survey, tolerance)
      and not hums_above(survey, tolerance)
      and survey.overflow.is_complete() {
    result == :everywhere
  }

  if not covers_rounding(survey, tolerance) or survey.rounding.cycles.peak > tolerance {
    return :not_shown
  }

  if survey.overflow.is_complete() and survey.overflow.cycles.peak <= tolerance {
    return :everywhere
  }

  if survey.safe_starts is some(starts) { :within(starts) } else { :not_shown }
}
