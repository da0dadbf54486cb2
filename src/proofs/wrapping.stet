part of meaning

// Only one number in a word differs from a value by whole turns of that word.
pub proof fn wrap_is_unique(value: Int, bits: Int, turns: Int) {
  require bits >= 1, fits(value - turns * (1 << bits), bits)
  claim wrapped(value, bits) == value - turns * (1 << bits)
}

pub spec fn turns(value: Int, bits: Int) -> Int {
  require bits >= 1
  claim wrapped(value, bits) == value - result * (1 << bits)

  (value + (1 << (bits - 1))).floor_div(1 << bits)
}

pub proof fn wrap_twice(value: Int, wide: Int, narrow: Int) {
  require 1 <= narrow <= wide
  claim wrapped(wrapped(value, wide), narrow) == wrapped(value, narrow)

  wrap_is_unique(
    value,
    narrow,
    turns(value, wide) * (1 << (wide - narrow)) + turns(wrapped(value, wide), narrow),
  )
}

pub proof fn shift_of_wrapped(value: Int, bits: Int, shift: Shift) {
  require shift < bits
  claim wrapped(value, bits) >> shift == wrapped(value >> shift, bits - shift)

  shift_of_sum(bits - shift - 1, shift)
  wrap_is_unique(value >> shift, bits - shift, turns(value, bits))
}
