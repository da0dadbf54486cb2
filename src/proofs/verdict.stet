// What a verdict says about the filter itself, given a survey that's true of it.
part of verdict

// A start that's called quiet never leads to a hum above the tolerance, unless a sweep missed every
// such hum of that kind.
pub proof fn quiet_start_never_hums(
  filter: Filter,
  survey: Survey,
  tolerance: Size,
  start: State,
  samples: Int,
  hum: Cycle,
) {
  require survey.is_true_of(filter), calls_quiet(survey, filter, start, tolerance)
  require hum.is_true_of(filter), samples >= 0, hum.start == state_after(filter, start, samples)

  spec finding = if hum.overflows { survey.overflow } else { survey.rounding }
  claim (finding.coverage == :swept and finding.cycles.peak <= tolerance)
    or (not hum.overflows and is_bounded_by(survey, tolerance) and hum.peak() <= tolerance)

  if not hum.overflows and is_bounded_by(survey, tolerance) {
    bound_holds_peak(filter, survey, tolerance, hum)
  }

  if Quiet.of(survey, tolerance) == :everywhere { return }
  prove every n in 0..hum.period {
    not filter.step(state_after(filter, hum.start, n)).overflowed
  } by {
    steps_add_up(filter, start, samples, n)
  }
}

// This doesn't depend on any search.
pub proof fn bound_holds_peak(filter: Filter, survey: Survey, tolerance: Size, hum: Cycle) {
  require survey.is_true_of(filter), is_bounded_by(survey, tolerance)
  require hum.is_true_of(filter), filter.can_hold(hum.start), not hum.overflows
  claim hum.peak() <= tolerance

  region = survey.region else return
  prove every n in 0..hum.period { region.has(state_after(filter, hum.start, n)) }
}

pub proof fn raising_the_tolerance_keeps_a_start_quiet(
  filter: Filter,
  survey: Survey,
  start: State,
  lower: Size,
  higher: Size,
) {
  require lower <= higher, calls_quiet(survey, filter, start, lower)
  claim calls_quiet(survey, filter, start, higher)
}

spec fn calls_quiet(survey: Survey, filter: Filter, start: State, tolerance: Size) -> Bool {
  match Quiet.of(survey, tolerance) {
    :everywhere => filter.can_hold(start)
    :within(starts) => overflow.is_start_within(filter, start, starts)
    :not_shown => false
  }
}
