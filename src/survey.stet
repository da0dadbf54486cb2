// Chooses the searches that one filter needs, and records what they found and what they covered.
//
// Every run ends in a cycle, which either overflows at some step or never does. So the two kinds
// are accounted for separately, and a filter is quiet everywhere only if both are ruled out.
import ./bounds
import ./cycle { Cycle, Tally }
import ./filter { Filter, State }
import ./overflow
import ./probe { Effort, Sample }
import ./region { Region }
import ./response { Response }
import ./sweep

pub data Limits { sweep_states: Int, effort: Effort, listed_cycles: Int }

pub type Coverage =
  | swept                // Every state where such a cycle could be was followed.
  | cannot_overflow      // No state overflows.
  | saturation_dies_out  // Some states saturate, but no cycle does.
  | sampled(Sample)

pub data Finding { cycles: Tally, coverage: Coverage }

pub data Survey {
  region: Region?,  // This holds every cycle with no overflow, if a bound was found.
  safe_radius: Int?,
  rounding: Finding,
  overflow: Finding,
}

// The starting states from which the output is certain to reach zero and stay there.
pub type Quiet = everywhere | within(radius: Int) | not_shown

pub fn Finding.is_complete(self) -> Bool { @coverage is not :sampled(_) }

fn Finding.is_ruled_out(self) -> Bool { @is_complete() and @cycles.count == 0 }

pub fn Finding.unsettled_peak(self) -> Int? {
  if @coverage is :sampled(sample) { sample.unsettled_peak } else { none }
}

// A run that never settled counts too, or a cycle too long to close would rank as no hum at all.
pub fn Finding.peak(self) -> Int { max(@cycles.peak, @unsettled_peak() else 0) }

pub fn Survey.peak(self) -> Int { max(@rounding.peak(), @overflow.peak()) }

pub fn Survey.hums(self) -> Bool { @rounding.cycles.count > 0 or @overflow.cycles.count > 0 }

pub fn Survey.is_complete(self) -> Bool { @rounding.is_complete() and @overflow.is_complete() }

pub fn Survey.quiet(self) -> Quiet {
  // A sample never makes a filter quiet, and nor does a search that found a hum.
  claim if @rounding.coverage is :sampled(_) or @rounding.cycles.count > 0 { result == :not_shown }
  claim if @overflow.coverage is :sampled(_) or @overflow.cycles.count > 0 { result != :everywhere }
  claim if result is :within(radius) { @safe_radius == radius }

  if not @rounding.is_ruled_out() { return :not_shown }
  if @overflow.is_ruled_out() { return :everywhere }
  if @safe_radius is some(radius) { :within(radius) } else { :not_shown }
}

pub fn Survey.of(filter: Filter, limits: Limits) -> Survey {
  response = Response.of(filter)
  region = response.map(gains => bounds.hum_region(filter, gains))
  safe_radius = if response is some(gains) { overflow.safe_radius(filter, gains) } else { none }
  argument = overflow_argument(filter, response)

  // If overflow has to be searched and that's affordable, one sweep finds both kinds of cycle.
  whole = Region.whole(filter)
  sweeps_whole = argument is none and limits.can_sweep(whole)
  searched = if sweeps_whole { whole } else { region else whole }

  var haul = Haul.new(limits.listed_cycles)
  rounding_coverage: Coverage = if limits.can_sweep(searched) {
    sweep.each_cycle(filter, searched, cycle => {
      // A probe may follow, and meet an overflow cycle again.
      if cycle.overflows and not sweeps_whole { haul.add_once(cycle) } else { haul.add(cycle) }
    })

    :swept
  } else {
    outputs = searched.axes[0]
    :sampled(probe.each_cycle(filter, outputs, none, limits.effort, cycle => haul.add_once(cycle)))
  }

  var overflow_coverage = argument else :swept
  if argument is none and not sweeps_whole {
    sample = probe.each_cycle(filter, filter.outputs(), safe_radius, limits.effort, cycle => {
      if cycle.overflows or rounding_coverage != :swept { haul.add_once(cycle) }
    })

    overflow_coverage = :sampled(sample)
  }

  Survey {
    region,
    safe_radius,
    rounding: Finding { cycles: haul.rounding, coverage: rounding_coverage },
    overflow: Finding { cycles: haul.overflow, coverage: overflow_coverage },
  }
}

fn overflow_argument(filter: Filter, response: Response?) -> Coverage? {
  proved require if response is some(gains) { gains.is_of(filter) }

  if not overflow.is_possible(filter) { return :cannot_overflow }
  if overflow.saturation_dies_out(filter, try response) { :saturation_dies_out } else { none }
}

fn Limits.can_sweep(self, region: Region) -> Bool {
  region.size() is some(size) and size <= @sweep_states
}

// The cycles found so far, by kind.
type Haul { rounding: Tally, overflow: Tally, known: Set<State> = Set() }

fn Haul.new(room: Int) -> Haul {
  Haul { rounding: Tally.new(room), overflow: Tally.new(room) }
}

fn Haul.add(edit self, cycle: Cycle) {
  if cycle.overflows { @overflow.add(cycle) } else { @rounding.add(cycle) }
}

fn Haul.add_once(edit self, cycle: Cycle) {
  if @known.add(cycle.start) { @add(cycle) }
}
