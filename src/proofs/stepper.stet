part of stepper

// These two say that a loop's flags are the stepper's own.
spec fn Stepper.is_32_bit_kind(
  self,
  is_long: Bool,
  carries: Bool,
  is_uniform: Bool,
  wraps: Bool,
) -> Bool {
  @accumulator == :bits32
    and is_long == (@filter.order > 2)
    and carries == @filter.carries_error
    and is_uniform == @sum.is_uniform()
    and wraps == (@filter.overflow == :wrap)
}

spec fn Stepper.is_64_bit_kind(self, is_long: Bool, is_plain: Bool, wraps: Bool) -> Bool {
  @accumulator == :bits64
    and is_long == (@filter.order > 2)
    and is_plain == (@has_plain_products and @spare_bits == 0)
    and wraps == (@filter.overflow == :wrap)
}

// The sum has the carry, the input's products and the first two of the feedback's.
spec fn Stepper.starts_sum(self, state: State, sum: Int) -> Bool {
  near = state.carry
    + meaning.input_sum(@filter)
    + share(@filter, 0, state.outputs[0])
    + share(@filter, 1, state.outputs[1])
  not @filter.can_hold(state) or sum == wrapped(near, 64)
}

spec fn Stepper.adds_up_to(self, state: State, sum: Int) -> Bool {
  not @filter.can_hold(state) or sum == wrapped(exact_sum(@filter, state), 64)
}

spec fn Stepper.yields(self, state: State, output: Int, carry: Int) -> Bool {
  opaque

  sum = exact_sum(@filter, state)
  not @filter.can_hold(state)
    or (output == meaning.output_for(@filter, sum) and carry == meaning.carry_for(@filter, sum))
}

spec fn shifted(state: State, latest: i32, is_long: Bool, last_mask: i32) -> [i32; max_order] {
  [y1, y2, y3, y4] = state.outputs
  if is_long { [latest, y1, y2, y3 & last_mask] } else { [latest, y1 & last_mask, y3, y4] }
}

proof fn shifting_steps(stepper: Stepper, from: State, to: State) {
  require to.outputs == shifted(from, to.outputs[0], stepper.filter.order > 2, stepper.last_mask())
  require stepper.yields(from, to.outputs[0], to.carry) or not stepper.filter.can_hold(from)
  claim stepper.has_stepped(from, to)
}

// An accumulator of this width rounds the sum to `whole`, and leaves `error` over.
spec fn is_rounded_in(filter: Filter, bits: Int, sum: Int, whole: Int, error: Int) -> Bool {
  shift = filter.sum_fraction_bits()
  bits > shift
    and whole == wrapped(rounded(filter.rounding, wrapped(sum, bits), shift), bits - shift)
    and error == leftover_of(filter.rounding, wrapped(sum, bits), shift)
}

proof fn bias_rounds(rounding: Rounding, shift: Shift, value: Int) {
  require meaning.fits(value, 64)
  claim (value + Rounder.new(rounding, shift).bias_for(value)) >> shift
    == rounded(rounding, value, shift)
}

proof fn bias_rounds_32_bits(rounding: Rounding, shift: Shift, sum: i32) {
  spec rounder = Rounder.new(rounding, shift)
  spec bias = i32(rounder.bias_for(sum))
  spec whole = (sum +% bias) >> shift
  claim (sum & rounder.narrow_deciding_bit() == 0) == (Int(sum) & rounder.deciding_bit == 0)

  claim whole == wrapped(rounded(rounding, sum, shift), 32 - shift)
  claim sum -% (whole <<% shift) == leftover_of(rounding, sum, shift)

  bias_rounds(rounding, shift, sum)
  shift_of_wrapped(Int(sum) + bias, 32, shift)
}

proof fn mask_drops_low_bits(value: Int, shift: Shift) {
  require meaning.fits(value, 64)
  claim value & (-1 << shift) == (value >> shift) <<% shift
}

proof fn error_survives_wrapping(sum: Int, bias: Int, shift: Shift) {
  require meaning.fits(sum, 64), 0 <= bias < 1 << 31
  claim sum -% (((sum +% bias) >> shift) <<% shift) == sum - ((sum + bias) >> shift) * (1 << shift)
}

proof fn acts_as_its_lane(filter: Filter, state: State, bits: Int) {
  spec sum = exact_sum(filter, state)

  require wraps_at(filter, bits), bits <= 64

  claim wrapped(wrapped(sum, 64), bits) == wrapped(sum, bits)
  claim if filter.can_hold(state) {
    meaning.held_sum(filter, sum) == wrapped(sum, bits)
      and meaning.whole_for(filter, sum) == wrapped(
        meaning.rounded_sum(filter, wrapped(sum, bits)),
        bits - filter.sum_fraction_bits(),
      )
  }

  wrap_twice(sum, 64, bits)
}

proof fn product_is_share(stepper: Stepper, k: Int, output: i32) {
  require 0 <= k < max_order, k < stepper.filter.order or output == 0
  claim stepper.products[k].of(output) == share(stepper.filter, k, output)
  claim if stepper.has_plain_products {
    stepper.factors[k] * output == share(stepper.filter, k, output)
  }

  tap = stepper.filter.taps[k]
  bias_rounds(tap.rounding, stepper.filter.fraction_bits - tap.kept_bits, tap.coefficient * output)
}

proof fn products_are_shares(stepper: Stepper, state: State) {
  claim every k, output in state.outputs {
    if stepper.filter.can_hold(state) {
      stepper.products[k].of(output) == share(stepper.filter, k, output)
        and if stepper.has_plain_products {
          stepper.factors[k] * output == share(stepper.filter, k, output)
        }
    }
  } by {
    product_is_share(stepper, k, output)
  }
}

proof fn sum_wraps_once(c: [i32; max_order], y: [i32; max_order], carry: i32) {
  claim c[0] *% y[0] +% c[1] *% y[1] +% c[2] *% y[2] +% c[3] *% y[3] +% carry
    == wrapped(c[0] * y[0] + c[1] * y[1] + c[2] * y[2] + c[3] * y[3] + carry, 32)
}
