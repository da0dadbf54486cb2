// Chooses the searches that one filter needs, and runs them. They never see the tolerance.
//
// If no argument rules out overflow, and the limit allows, one sweep of all states finds both kinds
// of cycle. Otherwise rounding's cycles are searched for in their region. Then, if overflow is
// still in doubt, a sample of all states looks for the cycles that it sustains.
import ./bounds { holds_rounding_cycles }
import ./cycle { Cycle, Tally }
import ./filter { Filter, State }
import ./groundwork { Groundwork }
import ./level
import ./overflow
import ./pack { Tail }
import ./probe { Effort }
import ./region { Region }
import ./saturation
import ./span { Span }
import ./survey { Coverage, Finding, Survey, are_filed_truly }
import ./sweep

pub data Limits { sweep_states: Int, effort: Effort, listed_cycles: Int }

// Surveys a filter at its own input, and shares nothing with any other. The program never calls
// this. It's what the claims and tests compare each input of a range with.
pub fn alone(filter: Filter, limits: Limits) -> Survey {
  claim result.is_true_of(filter)

  run(filter, Groundwork.of(filter.at(0)), limits)
}

// Surveys a filter at its own input, with groundwork that several inputs can share.
pub fn run(filter: Filter, groundwork: Groundwork?, limits: Limits) -> Survey {
  proved require if groundwork is some(known) { known.is_of(filter) }
  claim result.is_true_of(filter)
  claim result.has_possible_tails()

  // A search is only called complete after a sweep of all the states where its cycles could be.
  claim if result.rounding.coverage == :swept {
    any sweep.each_cycle(swept, states, _) returned _ {
      swept == filter and holds_rounding_cycles(filter, states)
    }
      or any sweep.each_cycle_from_edges(swept, states, _, _) returned true {
        swept == filter and holds_rounding_cycles(filter, states)
      }
  }

  claim if result.overflow.coverage == :swept {
    any sweep.each_cycle(swept, states, _) returned _ {
      swept == filter and states == Region.whole(filter)
    }
  }

  region = groundwork.map(known => bounds.hum_region(filter, known.gains))
  safe_starts = if groundwork is some(known) {
    overflow.safe_starts(filter, known.gains)
  } else {
    none
  }

  argument = overflow_argument(filter, groundwork)

  var haul = Haul.new(limits.listed_cycles)
  var rounding_coverage = Coverage.swept, overflow_coverage = argument else :swept
  whole = Region.whole(filter)
  if argument is none and limits.can_sweep(whole) {
    haul.sweep_all_states(filter)
  } else {
    rounding_coverage = haul.search_region(filter, region else whole, limits)
    if argument is none {
      overflow_coverage = haul.sample(filter, filter.outputs(), safe_starts, limits.effort)
    }
  }

  var survey = Survey {
    region,
    safe_starts,
    rests: level.rests(filter),
    rounding: Finding { cycles: haul.rounding, coverage: rounding_coverage },
    overflow: Finding { cycles: haul.overflow, coverage: overflow_coverage },
  }

  for tail in haul.tails { survey.add_tail(tail) }
  survey
}

fn overflow_argument(filter: Filter, groundwork: Groundwork?) -> Coverage? {
  proved require if groundwork is some(known) { known.is_of(filter) }
  claim if result is some(reason) { reason.is_argument() and overflow.no_cycle_overflows(filter) }

  if not overflow.is_possible(filter) { return :cannot_overflow }
  known = try groundwork
  if saturation.dies_out(filter, known.gains, known.damped_reach) {
    :saturation_dies_out
  } else {
    none
  }
}

fn Limits.can_sweep(self, region: Region) -> Bool {
  region.size() is some(size) and size <= @sweep_states
}

// The cycles found so far, by kind, and the runs that never reached one.
//
// No search meets a cycle twice, but a sample can meet one that the search of the region found. To
// count it once, that search remembers its cycles. The exception is a sweep's cycles of rounding,
// since there can be millions. But a sweep finds them all, so a sample can ignore that kind.
type Haul {
  rounding: Tally,
  overflow: Tally,
  known: Set<State> = Set(),  // These are the starts of the cycles that are remembered.
  has_swept_region: Bool = false,
  tails: List<Tail> = [],
}

fn Haul.new(room: Int) -> Haul {
  Haul { rounding: Tally.new(room), overflow: Tally.new(room) }
}

spec fn Haul.is_true_of(self, filter: Filter) -> Bool {
  are_filed_truly(filter, @rounding, @overflow)
}

// No other search runs with this one, so it needn't remember any cycle.
fn Haul.sweep_all_states(edit self, filter: Filter) {
  proved require @is_true_of(filter)
  claim @is_true_of(filter)

  sweep.each_cycle(filter, Region.whole(filter), cycle => {
    invariant @is_true_of(filter)

    @add(cycle)
  })
}

// Runs the first search that the limit allows: a sweep, a sweep from edges, or else a sample.
fn Haul.search_region(edit self, filter: Filter, region: Region, limits: Limits) -> Coverage {
  proved require @is_true_of(filter)
  claim @is_true_of(filter)

  if limits.can_sweep(region) {
    @sweep_region(filter, region)
    :swept
  } else if @sweep_from_edges(filter, region, limits.sweep_states) {
    :swept
  } else {
    @sample(filter, region.axes[0], none, limits.effort)
  }
}

fn Haul.sweep_region(edit self, filter: Filter, region: Region) {
  proved require @is_true_of(filter)
  claim @is_true_of(filter)

  sweep.each_cycle(filter, region, cycle => {
    invariant @is_true_of(filter)

    @add_from_region(cycle)
  })

  @has_swept_region = true
}

// Returns false if it's too much work, and then adds nothing.
fn Haul.sweep_from_edges(edit self, filter: Filter, region: Region, max_states: Int) -> Bool {
  proved require @is_true_of(filter)
  claim @is_true_of(filter)

  is_done = sweep.each_cycle_from_edges(filter, region, max_states, cycle => {
    invariant @is_true_of(filter)

    @add_from_region(cycle)
  })

  @has_swept_region = is_done
  is_done
}

fn Haul.sample(edit self, filter: Filter, outputs: Span, calm: Span?, effort: Effort) -> Coverage {
  proved require @is_true_of(filter)
  claim @is_true_of(filter)

  sample = probe.each_cycle(filter, outputs, calm, effort, cycle => {
    // A sample passes on only cycles that have been replayed.
    invariant @is_true_of(filter)

    @add_from_sample(cycle)
  })

  if sample.tail is some(tail) { @tails.push(tail) }
  :sampled(sample.starts)
}

fn Haul.add_from_region(edit self, cycle: Cycle) {
  if cycle.overflows { @add_once(cycle) } else { @add(cycle) }
}

fn Haul.add_from_sample(edit self, cycle: Cycle) {
  if cycle.overflows or not @has_swept_region { @add_once(cycle) }
}

fn Haul.add(edit self, cycle: Cycle) {
  claim @rounding.count == old @rounding.count + Int(cycle.peak() > 0 and not cycle.overflows)
  claim @overflow.count == old @overflow.count + Int(cycle.peak() > 0 and cycle.overflows)
  claim cycle.peak() <= if cycle.overflows { @overflow.peak } else { @rounding.peak }
  claim @rounding.peak >= old @rounding.peak and @overflow.peak >= old @overflow.peak
  claim every filter: Filter {
    if (old self).is_true_of(filter) and cycle.is_true_of(filter) { @is_true_of(filter) }
  }

  if cycle.overflows { @overflow.add(cycle) } else { @rounding.add(cycle) }
}

fn Haul.add_once(edit self, cycle: Cycle) {
  if @known.add(cycle.start) { @add(cycle) }
}
