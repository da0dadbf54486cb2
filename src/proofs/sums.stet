part of sums

proof fn share_keeps_order(filter: Filter, k: Int, a: Int, b: Int) {
  require 0 <= k < max_order
  require if k < filter.order and filter.taps[k].signed_coefficient() >= 0 { a <= b }
  require if k < filter.order and filter.taps[k].signed_coefficient() < 0 { a >= b }
  claim share(filter, k, a) <= share(filter, k, b)

  if k >= filter.order { return }
  tap = filter.taps[k]
  (less, more) = if tap.is_subtracted { (b, a) } else { (a, b) }
  dropped = filter.fraction_bits - tap.kept_bits
  rounding.rounding_keeps_order(
    tap.rounding,
    tap.coefficient * less,
    tap.coefficient * more,
    dropped,
  )
}

proof fn sample_share_is_between(filter: Filter, k: Int, low: Int, sample: Int, high: Int) {
  require 0 <= k < max_input_taps, low <= sample <= high

  spec at_low = meaning.sample_share(filter, k, low)
  spec at_high = meaning.sample_share(filter, k, high)
  claim min(at_low, at_high) <= meaning.sample_share(filter, k, sample) <= max(at_low, at_high)

  tap = filter.input_taps[k] else return
  (less, more) = if tap.coefficient < 0 { (high, low) } else { (low, high) }
  (how, dropped) = (tap.rounding, filter.fraction_bits - tap.kept_bits)
  rounding.rounding_keeps_order(how, tap.coefficient * less, tap.coefficient * sample, dropped)
  rounding.rounding_keeps_order(how, tap.coefficient * sample, tap.coefficient * more, dropped)
}

proof fn sum_keeps_order(filter: Filter, a: State, b: State) {
  require a.carry <= b.carry
  require every k in 0..filter.order {
    if filter.taps[k].signed_coefficient() >= 0 {
      a.outputs[k] <= b.outputs[k]
    } else {
      a.outputs[k] >= b.outputs[k]
    }
  }

  claim exact_sum(filter, a) <= exact_sum(filter, b)

  share_keeps_order(filter, 0, a.outputs[0], b.outputs[0])
  share_keeps_order(filter, 1, a.outputs[1], b.outputs[1])
  share_keeps_order(filter, 2, a.outputs[2], b.outputs[2])
  share_keeps_order(filter, 3, a.outputs[3], b.outputs[3])
}
