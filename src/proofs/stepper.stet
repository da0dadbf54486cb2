part of stepper

// An accumulator of this width rounds the sum to `whole`, and leaves `error` over.
spec fn is_rounded_in(filter: Filter, bits: Int, sum: Int, whole: Int, error: Int) -> Bool {
  shift = filter.sum_fraction_bits()
  bits > shift
    and whole == wrapped(rounded(filter.rounding, wrapped(sum, bits), shift), bits - shift)
    and error == leftover_of(filter.rounding, wrapped(sum, bits), shift)
}

proof fn bias_rounds(rounding: Rounding, shift: Shift, value: Int) {
  require meaning.fits(value, 64)
  claim (value + Rounder.new(rounding, shift).bias_for(value)) >> shift
      == rounded(rounding, value, shift) by {
    cases shift
  }
}

// Only one number in a word differs from a value by whole turns of that word.
proof fn wrap_is_unique(value: Int, bits: Int, turns: Int) {
  require bits >= 1, meaning.fits(value - turns * (1 << bits), bits)
  claim wrapped(value, bits) == value - turns * (1 << bits)
}

spec fn turns(value: Int, bits: Int) -> Int {
  require bits >= 1
  claim wrapped(value, bits) == value - result * (1 << bits)

  (value + (1 << (bits - 1))).floor_div(1 << bits)
}

proof fn wrap_twice(value: Int, wide: Int, narrow: Int) {
  require 1 <= narrow <= wide
  claim wrapped(wrapped(value, wide), narrow) == wrapped(value, narrow)

  shift_of_sum(wide - narrow, narrow)
  wrap_is_unique(
    value,
    narrow,
    turns(value, wide) * (1 << (wide - narrow)) + turns(wrapped(value, wide), narrow),
  )
}

proof fn shift_of_wrapped(value: Int, bits: Int, shift: Shift) {
  require shift < bits
  claim wrapped(value, bits) >> shift == wrapped(value >> shift, bits - shift)

  shift_of_sum(bits - shift, shift)
  shift_of_sum(bits - shift - 1, shift)
  prove wrapped(value, bits) >> shift
    == (value >> shift) - turns(value, bits) * (1 << (bits - shift))
  wrap_is_unique(value >> shift, bits - shift, turns(value, bits))
}

proof fn error_survives_wrapping(sum: Int, bias: Int, shift: Shift) {
  require meaning.fits(sum, 64), 0 <= bias < 1 << 31
  claim sum -% (((sum +% bias) >> shift) <<% shift)
      == sum - ((sum + bias) >> shift) * (1 << shift) by {
    cases shift
  }
}

proof fn acts_as_its_lane(filter: Filter, state: State, bits: Int) {
  spec sum = exact_sum(filter, state)

  require wraps_at(filter, bits), bits <= 64

  claim wrapped(wrapped(sum, 64), bits) == wrapped(sum, bits)
  claim if filter.can_hold(state) {
    meaning.held_sum(filter, sum) == wrapped(sum, bits)
      and meaning.whole_for(filter, sum) == wrapped(
        meaning.rounded_sum(filter, wrapped(sum, bits)),
        bits - filter.sum_fraction_bits(),
      )
  }

  wrap_twice(sum, 64, bits)
}

proof fn product_is_share(stepper: Stepper, k: Int, output: i32) {
  require 0 <= k < max_order, k < stepper.filter.order or output == 0
  claim stepper.products[k].of(output) == share(stepper.filter, k, output)
  claim if stepper.has_plain_products {
    stepper.factors[k] * output == share(stepper.filter, k, output)
  }

  tap = stepper.filter.taps[k]
  bias_rounds(tap.rounding, stepper.filter.fraction_bits - tap.kept_bits, tap.coefficient * output)
}

proof fn products_are_shares(stepper: Stepper, state: State) {
  claim every k, output in state.outputs {
    if stepper.filter.can_hold(state) {
      stepper.products[k].of(output) == share(stepper.filter, k, output)
        and if stepper.has_plain_products {
          stepper.factors[k] * output == share(stepper.filter, k, output)
        }
    }
  } by {
    product_is_share(stepper, k, output)
  }
}
