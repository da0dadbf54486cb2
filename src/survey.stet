// What the searches found in one filter, and what they covered.
//
// Every run ends in a cycle, which either overflows at some step or never does. So the two kinds
// are accounted for separately.
import ./bounds { holds_rounding_cycles }
import ./cycle { Cycle, Tally }
import ./filter { Filter }
import ./level
import ./overflow
import ./pack { Tail }
import ./region { Region }
import ./span { Span }

pub type Coverage =
  | swept                // Every state where such a cycle could be was searched.
  | cannot_overflow      // No state overflows.
  | saturation_dies_out  // Some states saturate, but no cycle does.
  | sampled(starts: Int)

pub data Finding {
  cycles: Tally,
  coverage: Coverage,
  unsettled_peak: Int? = none,  // A sampled run never repeated, and was still reaching this.
}

pub data Survey {
  region: Region?,  // This holds every cycle with no overflow, if a bound was found.
  safe_starts: Span?,
  rests: Span,  // These are the level, rounded down and up.
  rounding: Finding,
  overflow: Finding,
}

pub fn Finding.is_complete(self) -> Bool { @coverage is not :sampled(_) }

fn Finding.add_unsettled(edit self, peak: Int) {
  @unsettled_peak = max(@unsettled_peak else peak, peak)
}

// A run that never settled counts too, or a cycle too long to close would rank as no hum at all.
pub fn Finding.peak(self) -> Int { max(@cycles.peak, @unsettled_peak else 0) }

pub fn Survey.peak(self) -> Int {
  spec closed = [@rounding.cycles.peak, @overflow.cycles.peak]
  spec unsettled = [@rounding.unsettled_peak else 0, @overflow.unsettled_peak else 0]
  claim (closed + unsettled).has(result) and every peak in closed + unsettled { peak <= result }

  max(@rounding.peak(), @overflow.peak())
}

// This leaves out runs that never settled.
pub fn Survey.cycle_peak(self) -> Int { max(@rounding.cycles.peak, @overflow.cycles.peak) }

// This leaves out cycles that closed.
pub fn Survey.unsettled_peak(self) -> Int {
  max(@rounding.unsettled_peak else 0, @overflow.unsettled_peak else 0)
}

pub fn Survey.is_complete(self) -> Bool { @rounding.is_complete() and @overflow.is_complete() }

// Either sample can leave a run of either kind, so it goes with the kind of hum that it could be.
// One that can be neither is still dying away, and counts as the most that it could end up at.
pub fn Survey.add_tail(edit self, tail: Tail) {
  proved require not @is_complete(), @has_possible_tails()
  claim @has_possible_tails()

  // While overflow is in doubt, a run counts in full, and not against rounding if it overflows.
  claim if not @overflow.is_complete() {
    @peak() >= tail.peak
      and (not tail.overflows or @rounding.unsettled_peak == old @rounding.unsettled_peak)
  }

  edge = if @region is some(region) { region.axes[0].furthest_from(@rests) } else { tail.peak }
  could_be_rounding = not @rounding.is_complete() and not tail.overflows and tail.peak <= edge
  if could_be_rounding or @overflow.is_complete() {
    @rounding.add_unsettled(min(tail.peak, edge))
  } else {
    @overflow.add_unsettled(tail.peak)
  }
}

// No unsettled run is taken for a hum that a complete search, an argument or the region rules out.
pub spec fn Survey.has_possible_tails(self) -> Bool {
  if @overflow.unsettled_peak is not none and @overflow.is_complete() { return false }
  peak = @rounding.unsettled_peak else return true
  not @rounding.is_complete()
    and if @region is some(region) { peak <= region.axes[0].furthest_from(@rests) } else { true }
}

// Its bounds and arguments hold, and each cycle that it can list is real and of the kind it says.
pub spec fn Survey.is_true_of(self, filter: Filter) -> Bool {
  (if @region is some(region) { holds_rounding_cycles(filter, region) } else { true })
    and (if @safe_starts is some(starts) { overflow.is_safe(filter, starts) } else { true })
    and level.are_rests(filter, @rests)
    and not @rounding.coverage.is_argument()
    and (not @overflow.coverage.is_argument() or overflow.no_cycle_overflows(filter))
    and are_filed_truly(filter, @rounding.cycles, @overflow.cycles)
}

pub spec fn Coverage.is_argument(self) -> Bool { self is :cannot_overflow | :saturation_dies_out }

pub spec fn are_filed_truly(filter: Filter, by_rounding: Tally, by_overflow: Tally) -> Bool {
  every cycle: Cycle {
    (not by_rounding.keeps(cycle) or (cycle.is_true_of(filter) and not cycle.overflows))
      and (not by_overflow.keeps(cycle) or (cycle.is_true_of(filter) and cycle.overflows))
  }
}
