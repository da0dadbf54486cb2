// A fixed-point filter whose input is held steady, so that only its feedback can keep it moving.
import ./meaning
import ./rounding { Rounding, Shift, Wide }
import ./span { Span }

pub const max_order = 4
pub const max_input_taps = 5

// No sum comes near to filling this, so it also stands in where no accumulator is described.
pub const max_accumulator_bits = 96

pub type Order = Int where 1 <= it <= max_order
pub type WordBits = Int where 2 <= it <= 32
pub type AccumulatorBits = Int where 2 <= it <= max_accumulator_bits
pub type Coefficient = Int where -(1 << 31) <= it <= 1 << 31
pub type InputSum = i128 where -(1 << 65) <= it <= 1 << 65

pub type Overflow = wrap | saturate

// One input's or past output's share of the sum. Subtracting a rounded product isn't the same as
// negating its coefficient, so the two signs are kept apart.
pub data Tap {
  coefficient: Coefficient = 0,
  is_subtracted: Bool = false,
  kept_bits: Shift = 0,  // The product is rounded to this many fraction bits before it's summed.
  rounding: Rounding = :floor,
}

pub data Filter {
  word_bits: WordBits,
  fraction_bits: Shift,  // A coefficient of 1.0 is 1 << fraction_bits.
  accumulator_bits: AccumulatorBits?,  // With none, it's wide enough for any sum.
  input_taps: [Tap?; max_input_taps] = [none; max_input_taps],  // Any of these can be left out.
  input: i32 = 0,  // Each of those taps has this at every sample.
  order: Order,
  tap_count: Order,        // This many were described, counting any last ones of 0.
  taps: [Tap; max_order],  // The first is for the latest output. Those past `order` add nothing.
  rounding: Rounding,      // This rounds the sum to a whole number.
  carries_error: Bool,     // Whether what that leaves over is added to the next sum.
  overflow: Overflow,
}
  where taps.all(tap => tap.kept_bits <= fraction_bits)
    and taps.all(tap => tap.kept_bits < (accumulator_bits else max_accumulator_bits))
    and input_taps.all(tap => kept_bits_of(tap) <= fraction_bits)
    and input_taps.all(tap => kept_bits_of(tap) < (accumulator_bits else max_accumulator_bits))

inline fn kept_bits_of(tap: Tap?) -> Shift { tap?.kept_bits else 0 }

// All that a filter remembers. The latest output is first, and those past the order are 0.
pub data State { outputs: [i32; max_order], carry: Int = 0 }

State is Ordered

pub inline fn State.is_within(self, span: Span, order: Order) -> Bool {
  @outputs[..order].all(output => span.has(output))
}

pub data Step { state: State, overflowed: Bool }

pub fn Tap.signed_coefficient(self) -> Int {
  if @is_subtracted { -@coefficient } else { @coefficient }
}

// Returns how many fraction bits the sum has, which is as many as its finest product.
pub inline fn Filter.sum_fraction_bits(self) -> Shift {
  claim every tap in @taps { tap.kept_bits <= result }
  claim every tap in @input_taps { kept_bits_of(tap) <= result }
  claim any tap in @taps { tap.kept_bits == result }
    or any tap in @input_taps { kept_bits_of(tap) == result }

  [y1, y2, y3, y4] = @taps
  of_outputs = max(max(y1.kept_bits, y2.kept_bits), max(y3.kept_bits, y4.kept_bits))
  if of_outputs == @fraction_bits { return of_outputs }  // Every step asks, and none can be finer.
  [x0, x1, x2, x3, x4] = @input_taps
  of_inputs = max(max(kept_bits_of(x0), kept_bits_of(x1)), max(kept_bits_of(x2), kept_bits_of(x3)))
  max(of_outputs, max(of_inputs, kept_bits_of(x4)))
}

// Lowers the order past any last taps of 0. They stay, since they can set the sum's fraction bits.
pub fn Filter.with_least_order(self) -> Filter {
  claim result == Filter { ..self, order: result.order } and result.order <= @order
  claim result.order == 1 or @taps[result.order - 1].coefficient != 0

  // The outputs that it forgets make no difference to the sum, and so to any step.
  claim every state: State {
    meaning.exact_sum(result, state) == meaning.exact_sum(self, state)
  }

  var order = @order
  while order > 1 and @taps[order - 1].coefficient == 0 { order -= 1 }
  Filter { ..self, order }
}

pub fn Filter.at(self, input: Int) -> Filter { Filter { ..self, input: i32(input) } }

pub fn Filter.outputs(self) -> Span { Span.of_word(@word_bits) }

// Returns the outputs that overflow nothing. An accumulator with fewer whole bits than the word
// overflows first.
pub fn Filter.safe_outputs(self) -> Span {
  bits = @accumulator_bits else return @outputs()
  Span.of_word(min(@word_bits, bits - @sum_fraction_bits()))
}

pub fn Filter.carries(self) -> Span {
  if @carries_error { @rounding.leftovers(@sum_fraction_bits()) } else { Span { low: 0, high: 0 } }
}

// Returns true if the filter can be in this state.
pub fn Filter.can_hold(self, state: State) -> Bool {
  spec leftovers = @rounding.leftovers(@sum_fraction_bits())
  spec is_carried = if @carries_error {
    leftovers.low <= state.carry <= leftovers.high
  } else {
    state.carry == 0
  }

  spec is_stored = every k, output in state.outputs {
    if k < @order { meaning.fits(output, @word_bits) } else { output == 0 }
  }

  // Most claims are about these states, so none may be left out.
  claim result == (is_carried and is_stored)

  @carries().has(state.carry) and every k in 0..max_order {
    if k < @order { @outputs().has(state.outputs[k]) } else { state.outputs[k] == 0 }
  }
}

// Runs the filter for one sample.
pub inline fn Filter.step(self, state: State) -> Step {
  claim meaning.steps_to(self, state, result.state)
  claim result.overflowed == meaning.overflows_at(self, meaning.exact_sum(self, state))
  claim if @can_hold(state) { @can_hold(result.state) }
  claim never panics

  shift = @sum_fraction_bits()
  exact = @sum(state)
  var held = exact
  if @accumulator_bits is some(bits) { held = fit(exact, bits, :wrap) }
  rounded = @rounding.apply(held, shift)

  // Firmware rounds by adding a constant in the accumulator, which can wrap again.
  var whole = rounded
  if @accumulator_bits is some(bits) { whole = fit(rounded, bits - shift, :wrap) }
  output = fit(whole, @word_bits, @overflow)
  Step {
    state: State {
      outputs: @shift_in(i32(output), state.outputs),
      carry: if @carries_error { Int(held - (rounded << shift)) } else { 0 },
    },
    overflowed: held != exact or output != rounded,
  }
}

// Adds up the carry and the rounded products, with no overflow.
pub inline fn Filter.sum(self, state: State) -> i128 {
  claim result == meaning.exact_sum(self, state)

  shift = @sum_fraction_bits()
  var sum = i128(state.carry)
  if @input != 0 { sum += @input_sum() }
  for k in 0..max_order {
    if k < @order { sum += @product(@taps[k], state.outputs[k], shift) }
  }

  sum
}

// Adds up the input's rounded products, which are the same at every sample.
pub fn Filter.input_sum(self) -> InputSum {
  claim result == meaning.input_sum(self)
  claim never panics

  shift = @sum_fraction_bits()
  var sum = i128(0)
  for k in 0..max_input_taps {
    if @input_taps[k] is some(tap) { sum += @product(tap, @input, shift) }
  }

  sum
}

// Returns what one of the input's taps adds to the sum, if it has this sample.
pub fn Filter.sample_share(self, k: Int, sample: i32) -> Int {
  require 0 <= k < max_input_taps
  claim result == meaning.sample_share(self, k, sample)

  if @input_taps[k] is some(tap) { @product(tap, sample, @sum_fraction_bits()) } else { 0 }
}

inline fn Filter.product(self, tap: Tap, value: i32, shift: Shift) -> Int {
  proved require shift == @sum_fraction_bits(), tap.kept_bits <= shift
  claim result == meaning.product(self, tap, value)
  claim -(1 << 62) <= result <= 1 << 62
  claim never panics

  var product = tap.coefficient * value
  if tap.kept_bits < @fraction_bits {
    rounded = tap.rounding.apply(product, @fraction_bits - tap.kept_bits)
    product = Int(rounded) << (shift - tap.kept_bits)
  }

  if tap.is_subtracted { -product } else { product }
}

inline fn Filter.shift_in(self, latest: i32, outputs: [i32; max_order]) -> [i32; max_order] {
  var shifted = [latest, 0, 0, 0]
  for k in 1..max_order {
    if k < @order { shifted[k] = outputs[k - 1] }
  }

  shifted
}

// Makes a value fit in a two's complement word.
inline fn fit(value: Wide, bits: Int, overflow: Overflow) -> i128 {
  require 1 <= bits <= max_accumulator_bits
  claim fits_as(overflow, value, 1 << (bits - 1), result) by { cases bits }
  claim result == meaning.stored(overflow, value, bits)

  half = i128(1) << (bits - 1)
  if -half <= value < half { return value }
  match overflow {
    :wrap => ((value + half) & (2 * half - 1)) - half
    :saturate => if value < 0 { -half } else { half - 1 }
  }
}

// What each kind of overflow means, for a word that holds `-half` to `half - 1`.
spec fn fits_as(overflow: Overflow, value: Int, half: Int, stored: Int) -> Bool {
  match overflow {
    :wrap => -half <= stored < half and (value - stored) % (2 * half) == 0
    :saturate => stored == max(-half, min(value, half - 1))
  }
}
