part of overflow

proof fn overflow_is_not_fitting(filter: Filter, sum: Int) {
  spec is_held = if filter.accumulator_bits is some(bits) {
    sum_fits(filter, sum, bits)
  } else {
    true
  }

  claim overflows_at(filter, sum)
    == not (is_held and fits(rounded_sum(filter, sum), filter.word_bits))
}

proof fn no_overflow_between(filter: Filter, low: Int, sum: Int, high: Int) {
  require low <= sum <= high
  claim if overflows_at(filter, sum) { overflows_at(filter, low) or overflows_at(filter, high) }

  rounding.rounding_keeps_order(filter.rounding, low, sum, filter.sum_fraction_bits())
  rounding.rounding_keeps_order(filter.rounding, sum, high, filter.sum_fraction_bits())

  // Each of the three overflows just if it, or its rounding, is out of a range.
  overflow_is_not_fitting(filter, low)
  overflow_is_not_fitting(filter, sum)
  overflow_is_not_fitting(filter, high)
}
