// The work on a filter's impulse response, which is done once and shared among all of its inputs.
import ./filter { Filter }
import ./gains { Gains }
import ./response { Reach, Response }
import ./saturation

pub data Groundwork { gains: Gains, damped_reach: Reach }

// Returns none if the filter is unstable, or dies away too slowly to be bounded.
pub fn Groundwork.of(filter: Filter) -> Groundwork? {
  claim if result is some(groundwork) { groundwork.is_of(filter) }

  response = try Response.of(filter)
  Groundwork {
    gains: Gains.of(filter, response),
    damped_reach: saturation.damped_reach(filter, response),
  }
}

pub spec fn Groundwork.is_of(self, filter: Filter) -> Bool {
  @gains.are_of(filter) and saturation.is_damped_reach(filter, @gains.response, @damped_reach)
}

pub proof fn input_changes_no_groundwork(groundwork: Groundwork, filter: Filter, driven: Filter) {
  require groundwork.is_of(filter), driven == Filter { ..filter, input: driven.input }
  claim groundwork.is_of(driven)
}
