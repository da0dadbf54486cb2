// What the searches found in one filter, and what they covered.
//
// Every run ends in a cycle, which either overflows at some step or never does. So the two kinds
// are accounted for separately, and a filter is quiet everywhere only if neither can peak above the
// tolerance.
import ./bounds { holds_rounding_cycles }
import ./cycle { Cycle, Tally, state_after, steps_add_up }
import ./filter { Filter, State }
import ./level
import ./overflow
import ./pack { Tail }
import ./region { Region }
import ./span { Span }

pub type Coverage =
  | swept                // Every state where such a cycle could be was searched.
  | cannot_overflow      // No state overflows.
  | saturation_dies_out  // Some states saturate, but no cycle does.
  | sampled(starts: Int)

pub data Finding {
  cycles: Tally,
  coverage: Coverage,
  unsettled_peak: Int? = none,  // A sampled run never repeated, and was still reaching this.
}

pub data Survey {
  region: Region?,  // This holds every cycle with no overflow, if a bound was found.
  safe_starts: Span?,
  rests: Span,  // These are the level, rounded down and up.
  rounding: Finding,
  overflow: Finding,
}

// The starting states from which the output is certain to end at rest, or in a tolerated hum.
pub type Quiet = everywhere | within(starts: Span) | not_shown

pub fn Finding.is_complete(self) -> Bool { @coverage is not :sampled(_) }

fn Finding.add_unsettled(edit self, peak: Int) {
  @unsettled_peak = max(@unsettled_peak else peak, peak)
}

// A run that never settled counts too, or a cycle too long to close would rank as no hum at all.
pub fn Finding.peak(self) -> Int { max(@cycles.peak, @unsettled_peak else 0) }

pub fn Survey.peak(self) -> Int {
  spec closed = [@rounding.cycles.peak, @overflow.cycles.peak]
  spec unsettled = [@rounding.unsettled_peak else 0, @overflow.unsettled_peak else 0]
  claim (closed + unsettled).has(result) and every peak in closed + unsettled { peak <= result }

  max(@rounding.peak(), @overflow.peak())
}

// This leaves out runs that never settled.
pub fn Survey.cycle_peak(self) -> Int { max(@rounding.cycles.peak, @overflow.cycles.peak) }

// This leaves out cycles that closed.
pub fn Survey.unsettled_peak(self) -> Int {
  max(@rounding.unsettled_peak else 0, @overflow.unsettled_peak else 0)
}

pub fn Survey.hums_above(self, tolerance: Size) -> Bool {
  claim result == (@rounding.cycles.peak > tolerance or @overflow.cycles.peak > tolerance)
  claim if tolerance == 0 {
    result == (@rounding.cycles.count > 0 or @overflow.cycles.count > 0)
  }

  @cycle_peak() > tolerance
}

pub fn Survey.is_complete(self) -> Bool { @rounding.is_complete() and @overflow.is_complete() }

// No output in the region could give a peak above the tolerance. If it has only one, and that's
// beside the level, a cycle there is at rest.
pub spec fn Survey.is_bounded_by(self, tolerance: Size) -> Bool {
  region = @region else return false
  Span { low, high } = region.axes[0]
  (low == high and @rests.low <= low <= @rests.high)
    or (high - @rests.low <= tolerance and @rests.high - low <= tolerance)
}

fn Survey.covers_rounding(self, tolerance: Size) -> Bool {
  claim result == (@rounding.is_complete() or @is_bounded_by(tolerance))

  @rounding.is_complete()
    or (@region is some(region) and level.peak_around(@rests, region.axes[0]) <= tolerance)
}

// Returns true if no hum above the tolerance can have been missed.
pub fn Survey.covers(self, tolerance: Size) -> Bool {
  claim result
    == (@overflow.is_complete() and (@rounding.is_complete() or @is_bounded_by(tolerance)))

  @covers_rounding(tolerance) and @overflow.is_complete()
}

pub fn Survey.quiet(self, tolerance: Size) -> Quiet {
  // A sample never makes a filter quiet, and nor does a search that found a hum above the
  // tolerance.
  claim if @rounding.coverage is :sampled(_) and not @is_bounded_by(tolerance) {
    result == :not_shown
  }

  claim if @rounding.cycles.peak > tolerance { result == :not_shown }
  claim if @overflow.coverage is :sampled(_) or @overflow.cycles.peak > tolerance {
    result != :everywhere
  }

  claim if result is :within(starts) { @safe_starts == starts }
  claim if @is_complete() and not @hums_above(tolerance) { result == :everywhere }

  // A region that's within the tolerance does as well as a complete search for rounding.
  claim if @is_bounded_by(tolerance) and not @hums_above(tolerance) and @overflow.is_complete() {
    result == :everywhere
  }

  if not @covers_rounding(tolerance) or @rounding.cycles.peak > tolerance { return :not_shown }
  if @overflow.is_complete() and @overflow.cycles.peak <= tolerance { return :everywhere }
  if @safe_starts is some(starts) { :within(starts) } else { :not_shown }
}

// Either sample can leave a run of either kind, so it goes with the kind of hum that it could be.
// One that can be neither is still dying away, and counts as the most that it could end up at.
pub fn Survey.add_tail(edit self, tail: Tail) {
  proved require not @is_complete(), @has_possible_tails()
  claim @has_possible_tails()

  // While overflow is in doubt, a run counts in full, and not against rounding if it overflows.
  claim if not @overflow.is_complete() {
    @peak() >= tail.peak
      and (not tail.overflows or @rounding.unsettled_peak == old @rounding.unsettled_peak)
  }

  edge = if @region is some(region) { region.axes[0].furthest_from(@rests) } else { tail.peak }
  could_be_rounding = not @rounding.is_complete() and not tail.overflows and tail.peak <= edge
  if could_be_rounding or @overflow.is_complete() {
    @rounding.add_unsettled(min(tail.peak, edge))
  } else {
    @overflow.add_unsettled(tail.peak)
  }
}

// No unsettled run is taken for a hum that a complete search, an argument or the region rules out.
pub spec fn Survey.has_possible_tails(self) -> Bool {
  if @overflow.unsettled_peak is not none and @overflow.is_complete() { return false }
  peak = @rounding.unsettled_peak else return true
  not @rounding.is_complete()
    and if @region is some(region) { peak <= region.axes[0].furthest_from(@rests) } else { true }
}

// Its bounds and arguments hold, and each cycle that it can list is real and of the kind it says.
pub spec fn Survey.is_true_of(self, filter: Filter) -> Bool {
  (if @region is some(region) { holds_rounding_cycles(filter, region) } else { true })
    and (if @safe_starts is some(starts) { overflow.is_safe(filter, starts) } else { true })
    and level.are_rests(filter, @rests)
    and not @rounding.coverage.is_argument()
    and (not @overflow.coverage.is_argument() or overflow.no_cycle_overflows(filter))
    and are_filed_truly(filter, @rounding.cycles, @overflow.cycles)
}

pub spec fn Coverage.is_argument(self) -> Bool { self is :cannot_overflow | :saturation_dies_out }

pub spec fn are_filed_truly(filter: Filter, by_rounding: Tally, by_overflow: Tally) -> Bool {
  every cycle: Cycle {
    (not by_rounding.keeps(cycle) or (cycle.is_true_of(filter) and not cycle.overflows))
      and (not by_overflow.keeps(cycle) or (cycle.is_true_of(filter) and cycle.overflows))
  }
}

// A start that's called quiet never leads to a hum above the tolerance, unless a sweep missed every
// such hum of that kind.
pub proof fn quiet_start_never_hums(
  filter: Filter,
  survey: Survey,
  tolerance: Size,
  start: State,
  samples: Int,
  hum: Cycle,
) {
  require survey.is_true_of(filter), survey.calls_quiet(filter, start, tolerance)
  require hum.is_true_of(filter), samples >= 0, hum.start == state_after(filter, start, samples)

  spec finding = if hum.overflows { survey.overflow } else { survey.rounding }
  claim (finding.coverage == :swept and finding.cycles.peak <= tolerance)
    or (not hum.overflows and survey.is_bounded_by(tolerance) and hum.peak() <= tolerance)

  if not hum.overflows and survey.is_bounded_by(tolerance) {
    bound_holds_peak(filter, survey, tolerance, hum)
  }

  if survey.quiet(tolerance) == :everywhere { return }
  prove every n in 0..hum.period {
    not filter.step(state_after(filter, hum.start, n)).overflowed
  } by {
    steps_add_up(filter, start, samples, n)
  }
}

// This doesn't depend on any search.
pub proof fn bound_holds_peak(filter: Filter, survey: Survey, tolerance: Size, hum: Cycle) {
  require survey.is_true_of(filter), survey.is_bounded_by(tolerance)
  require hum.is_true_of(filter), filter.can_hold(hum.start), not hum.overflows
  claim hum.peak() <= tolerance

  region = survey.region else return
  prove every n in 0..hum.period { region.has(state_after(filter, hum.start, n)) }
}

pub proof fn raising_the_tolerance_keeps_a_start_quiet(
  filter: Filter,
  survey: Survey,
  start: State,
  lower: Size,
  higher: Size,
) {
  require lower <= higher, survey.calls_quiet(filter, start, lower)
  claim survey.calls_quiet(filter, start, higher)
}

spec fn Survey.calls_quiet(self, filter: Filter, start: State, tolerance: Size) -> Bool {
  match @quiet(tolerance) {
    :everywhere => filter.can_hold(start)
    :within(starts) => overflow.is_start_within(filter, start, starts)
    :not_shown => false
  }
}
