// Chooses the searches that one filter needs, and runs them. They never see the tolerance.
import ./bounds { holds_rounding_cycles }
import ./cycle { Cycle, Tally }
import ./filter { Filter, State }
import ./gains { Gains }
import ./level
import ./overflow
import ./pack { Tail }
import ./probe { Effort }
import ./region { Region }
import ./span { Span }
import ./survey { Coverage, Finding, Survey, are_filed_truly }
import ./sweep

pub data Limits { sweep_states: Int, effort: Effort, listed_cycles: Int }

// Surveys a filter at its own input, and shares nothing with any other. The program never calls
// this. It's what the claims and tests compare each input of a range with.
pub fn alone(filter: Filter, limits: Limits) -> Survey {
  claim result.is_true_of(filter)

  run(filter, Gains.of(filter.at(0)), limits)
}

// Surveys a filter at its own input, with gains that several inputs can share.
pub fn run(filter: Filter, gains: Gains?, limits: Limits) -> Survey {
  proved require if gains is some(known) { known.are_of(filter) }
  claim result.is_true_of(filter)
  claim result.has_possible_tails()

  // A search is only called complete after a sweep of all the states where its cycles could be.
  claim if result.rounding.coverage == :swept {
    any sweep.each_cycle(swept, states, _) returned _ {
      swept == filter and holds_rounding_cycles(filter, states)
    }
      or any sweep.each_cycle_from_edges(swept, states, _, _) returned true {
        swept == filter and holds_rounding_cycles(filter, states)
      }
  }

  claim if result.overflow.coverage == :swept {
    any sweep.each_cycle(swept, states, _) returned _ {
      swept == filter and states == Region.whole(filter)
    }
  }

  region = gains.map(known => bounds.hum_region(filter, known))
  safe_starts = if gains is some(known) { overflow.safe_starts(filter, known) } else { none }
  argument = overflow_argument(filter, gains)

  // If overflow has to be searched and that's affordable, one sweep finds both kinds of cycle.
  whole = Region.whole(filter)
  sweeps_whole = argument is none and limits.can_sweep(whole)
  searched = if sweeps_whole { whole } else { region else whole }

  var haul = Haul.new(limits.listed_cycles)
  rounding_coverage: Coverage = if limits.can_sweep(searched) {
    haul.sweep(filter, searched, is_last: sweeps_whole)
    :swept
  } else if haul.sweep_from_edges(filter, searched, limits.sweep_states) {
    :swept
  } else {
    haul.probe(filter, searched.axes[0], none, limits.effort, only_overflow: false)
  }

  var overflow_coverage = argument else :swept
  if argument is none and not sweeps_whole {
    only_overflow = rounding_coverage == :swept
    overflow_coverage =
      haul.probe(filter, filter.outputs(), safe_starts, limits.effort, only_overflow)
  }

  var survey = Survey {
    region,
    safe_starts,
    rests: level.rests(filter),
    rounding: Finding { cycles: haul.rounding, coverage: rounding_coverage },
    overflow: Finding { cycles: haul.overflow, coverage: overflow_coverage },
  }

  for tail in haul.tails { survey.add_tail(tail) }
  survey
}

fn overflow_argument(filter: Filter, gains: Gains?) -> Coverage? {
  proved require if gains is some(known) { known.are_of(filter) }
  claim if result is some(reason) { reason.is_argument() and overflow.no_cycle_overflows(filter) }

  if not overflow.is_possible(filter) { return :cannot_overflow }
  if overflow.saturation_dies_out(filter, try gains) { :saturation_dies_out } else { none }
}

fn Limits.can_sweep(self, region: Region) -> Bool {
  region.size() is some(size) and size <= @sweep_states
}

// The cycles found so far, by kind, and the runs that never reached one.
type Haul { rounding: Tally, overflow: Tally, known: Set<State> = Set(), tails: List<Tail> = [] }

fn Haul.new(room: Int) -> Haul {
  Haul { rounding: Tally.new(room), overflow: Tally.new(room) }
}

spec fn Haul.is_true_of(self, filter: Filter) -> Bool {
  are_filed_truly(filter, @rounding, @overflow)
}

fn Haul.sweep(edit self, filter: Filter, region: Region, is_last: Bool) {
  proved require @is_true_of(filter)
  claim @is_true_of(filter)

  sweep.each_cycle(filter, region, cycle => {
    invariant @is_true_of(filter)

    // A probe may follow, and meet an overflow cycle again.
    if cycle.overflows and not is_last { @add_once(cycle) } else { @add(cycle) }
  })
}

// Returns false if it's too much work, and then adds nothing.
fn Haul.sweep_from_edges(edit self, filter: Filter, region: Region, max_states: Int) -> Bool {
  proved require @is_true_of(filter)
  claim @is_true_of(filter)

  sweep.each_cycle_from_edges(filter, region, max_states, cycle => {
    invariant @is_true_of(filter)

    if cycle.overflows { @add_once(cycle) } else { @add(cycle) }
  })
}

fn Haul.probe(
  edit self,
  filter: Filter,
  outputs: Span,
  calm: Span?,
  effort: Effort,
  only_overflow: Bool,
) -> Coverage {
  proved require @is_true_of(filter)
  claim @is_true_of(filter)

  sample = probe.each_cycle(filter, outputs, calm, effort, cycle => {
    // A sample passes on only cycles that have been replayed.
    invariant @is_true_of(filter)

    if cycle.overflows or not only_overflow { @add_once(cycle) }
  })

  if sample.tail is some(tail) { @tails.push(tail) }
  :sampled(sample.starts)
}

fn Haul.add(edit self, cycle: Cycle) {
  claim @rounding.count == old @rounding.count + Int(cycle.peak() > 0 and not cycle.overflows)
  claim @overflow.count == old @overflow.count + Int(cycle.peak() > 0 and cycle.overflows)
  claim cycle.peak() <= if cycle.overflows { @overflow.peak } else { @rounding.peak }
  claim @rounding.peak >= old @rounding.peak and @overflow.peak >= old @overflow.peak
  claim every filter: Filter {
    if (old self).is_true_of(filter) and cycle.is_true_of(filter) { @is_true_of(filter) }
  }

  if cycle.overflows { @overflow.add(cycle) } else { @rounding.add(cycle) }
}

fn Haul.add_once(edit self, cycle: Cycle) {
  if @known.add(cycle.start) { @add(cycle) }
}
