// What the regions and the safe starts need to know of a filter's impulse response. That can have
// millions of terms, but no input changes it. So it's reduced to these few bounds once, and only
// proofs see it after.
import ./bounds { carried_errors, lost_errors }
import ./filter { Filter }
import ./region { Slant }
import ./response { Reach, Response, parts }
import ./rounding { ceil_div }

pub type Gains {
  pub readonly response: ProofOnly<Response>,
  pub readonly leak: Int where it > 0,  // A constant disturbance e settles at e / leak.
  axes: List<List<Reach>>,              // Rounding's reach along each axis of each slant.
  pub readonly first_carry: i128,       // The most that a start's carry adds to any output.
  pub readonly swells: List<i128>,      // The same for each step of each of its outputs.
}
  claim @leak == @response.leak

pub fn Gains.of(filter: Filter, response: Response) -> Gains {
  proved require response.is_of(filter)
  claim result.are_of(filter) and identical(result.response, response)

  axes = Slant.all.map(slant => List.filled_by(filter.order, axis => {
    bounds.rounding_reach(filter, response, slant.weights(axis))
  }))

  // A starting output disturbs the filter through its own tap, and then through each later one.
  coefficients = filter.taps[..filter.order].map(tap => tap.signed_coefficient())
  Gains {
    response: proof_only(response),
    leak: response.leak,
    axes,
    first_carry: if filter.carries_error {
      response.peak_after([bounds.sum_errors(filter).magnitude()])
    } else {
      0
    },
    swells: List.filled_by(filter.order, k => response.peak_after(coefficients[k..])),
  }
}

// Bounds how far rounding can move one of a box's coordinates.
pub fn Gains.along(self, slant: Slant, axis: Int) -> Reach { @axes[Int(slant)][axis] }

// Returns where a disturbance that never changes settles.
pub fn Gains.settled(self, disturbance: i128) -> Reach {
  claim result.low * @leak <= disturbance * parts <= result.high * @leak

  scaled = disturbance * parts
  Reach { low: scaled.floor_div(@leak), high: ceil_div(scaled, @leak) }
}

pub spec fn Gains.are_of(self, filter: Filter) -> Bool {
  (lost, carried) = (lost_errors(filter), carried_errors(filter))
  coefficients = filter.taps[..filter.order].map(tap => tap.signed_coefficient())
  @response.is_of(filter)
    and @axes.size == Slant.all.size
    and every reaches in @axes { reaches.size == filter.order }
    and every slant: Slant {
      every axis in 0..filter.order {
        @response.covers_both(@axes[Int(slant)][axis], lost, carried, slant.weights(axis))
      }
    }
    and @response.is_peak([max(-carried.low, carried.high)], @first_carry)
    and @swells.size == filter.order
    and every k, swell in @swells { @response.is_peak(coefficients[k..], swell) }
}
