// The filter's step as the searches take it, for one state or for a block of them in lanes.
//
// It holds the sum in a two's complement accumulator of 32 or 64 bits, and wraps just where a
// filter with that accumulator does. So it suits a filter that has one, or that never fills one.
// Any other takes the plain step in src/filter.stet.
part proofs/stepper

import cpu/simd512
import ./accumulator { can_wrap_at_steady_input, holds_steady_sums, is_enough_at_steady_input }
import ./filter { Coefficient, Filter, State, Tap, max_order }
import ./lanes { Block, Lane, LaneCount, Row, vector, width }
import ./level
import ./meaning { exact_sum, share, shift_of_wrapped, wrap_twice, wrapped }
import ./rounding { Rounding, Shift, leftover_of, rounded }

const wide_vector = vector / 2

type SpareBits = Int where 0 <= it <= 62
type Bias = i32 where it >= 0

// Any rounding is a shift, after adding one of two biases. What picks between them is one bit of
// the value, which is its sign or else the last bit that's kept.
data Rounder { shift: Shift, bias: Bias, bias_if_set: Bias, deciding_bit: Int }

fn Rounder.new(rounding: Rounding, shift: Shift) -> Rounder {
  most = (1 << shift) - 1
  half = (most + 1) / 2
  under_half = most / 2
  (bias, bias_if_set) = match rounding {
    :floor => (0, 0)
    :ceiling => (most, most)
    :toward_zero => (0, most)
    :nearest => (half, half)
    :nearest_away => (half, under_half)
    :nearest_even => (under_half, half)
  }

  deciding_bit = if rounding == :nearest_even { 1 << shift } else { Int.min_value() }
  Rounder { shift, bias: i32(bias), bias_if_set: i32(bias_if_set), deciding_bit }
}

fn Rounder.is_uniform(self) -> Bool { @bias == @bias_if_set }

inline fn Rounder.bias_for(self, value: Int) -> Int {
  if value & @deciding_bit == 0 { Int(@bias) } else { Int(@bias_if_set) }
}

// A tap's share of the sum. `scale` gives it its sign, and lines it up with the other products.
data Product { coefficient: Coefficient, rounder: Rounder, scale: Int }

fn Product.new(filter: Filter, tap: Tap) -> Product {
  require tap.kept_bits <= filter.sum_fraction_bits()
  claim never panics

  Product {
    coefficient: tap.coefficient,
    rounder: Rounder.new(tap.rounding, filter.fraction_bits - tap.kept_bits),
    scale: (if tap.is_subtracted { -1 } else { 1 }) << (filter.sum_fraction_bits() - tap.kept_bits),
  }
}

inline fn Product.of(self, output: Output) -> Int {
  exact = @coefficient * output
  ((exact + @rounder.bias_for(exact)) >> @rounder.shift) *% @scale
}

type Accumulator = bits32 | bits64 | wider

// A filter, with all that a step would work out each time.
pub type Stepper {
  pub readonly filter: Filter,
  accumulator: Accumulator,
  has_plain_products: Bool,  // If so, each is just an output times its factor.
  factors: [i32; max_order],
  products: [Product; max_order],
  input_sum: Int,  // This is wrapped to 64 bits.
  sum: Rounder,
  spare_bits: SpareBits,   // A 64-bit lane has this many more than the accumulator.
  word_spare_bits: Shift,  // And a 32-bit lane has this many more than the word.
  low: i32,
  high: i32,
}
  claim @sum == Rounder.new(@filter.rounding, @filter.sum_fraction_bits())
  claim @input_sum == wrapped(meaning.input_sum(@filter), 64)
  claim every k, tap in @filter.taps { @products[k] == Product.new(@filter, tap) }
  claim every k, tap in @filter.taps {
    if @has_plain_products { plain_factor(@filter, tap) == @factors[k] }
  }
  claim if @accumulator == :bits32 { @has_plain_products and wraps_at(@filter, 32) }
  claim if @accumulator != :wider { wraps_at(@filter, 64 - @spare_bits) }
  claim @word_spare_bits == 32 - @filter.word_bits
  claim @low == @filter.outputs().low and @high == @filter.outputs().high

pub fn Stepper.new(filter: Filter) -> Stepper {
  claim result.filter == filter

  var factors = [i32(0); max_order], products = [Product.new(filter, Tap {}); max_order]
  var has_plain_products = true
  for k, tap in filter.taps {
    products[k] = Product.new(filter, tap)
    if plain_factor(filter, tap) is some(factor) {
      factors[k] = factor
    } else {
      has_plain_products = false
    }
  }

  Stepper {
    filter,
    accumulator: accumulator_for(filter, has_plain_products),
    has_plain_products,
    factors,
    products,
    input_sum: Int.wrap(filter.input_sum()),
    sum: Rounder.new(filter.rounding, filter.sum_fraction_bits()),
    spare_bits: if acts_as(filter, 64) { 0 } else { 64 - min(filter.accumulator_bits else 64, 64) },
    word_spare_bits: 32 - filter.word_bits,
    low: i32(filter.outputs().low),
    high: i32(filter.outputs().high),
  }
}

// Returns the signed coefficient, if it fits a lane and its product isn't rounded.
fn plain_factor(filter: Filter, tap: Tap) -> i32? {
  if tap.coefficient != 0 and tap.kept_bits < filter.fraction_bits { return none }
  i32.of(tap.signed_coefficient())
}

fn accumulator_for(filter: Filter, has_plain_products: Bool) -> Accumulator {
  if has_plain_products and acts_as(filter, 32) { return :bits32 }
  is_narrow = filter.accumulator_bits is some(bits) and bits < 64
  if is_narrow or acts_as(filter, 64) { :bits64 } else { :wider }
}

// Returns true if an accumulator of this width would change nothing.
fn acts_as(filter: Filter, bits: Int) -> Bool {
  claim if result { wraps_at(filter, bits) }

  filter.accumulator_bits == bits
    or (not can_wrap_at_steady_input(filter) and is_enough_at_steady_input(filter, bits))
}

spec fn wraps_at(filter: Filter, bits: Int) -> Bool {
  filter.accumulator_bits == bits
    or (holds_steady_sums(filter, bits)
      and holds_steady_sums(filter, filter.accumulator_bits else bits))
}

pub fn Stepper.is_vectorized(self) -> Bool { @accumulator != :wider }

// A State with its fields apart, which a loop can keep in registers.
pub data Cursor { y1: Output, y2: Output, y3: Output, y4: Output, carry: Int }

pub type Output = Int where -(1 << 31) <= it < 1 << 31

pub inline fn Cursor.at(state: State) -> Cursor {
  [y1, y2, y3, y4] = state.outputs
  Cursor { y1, y2, y3, y4, carry: state.carry }
}

pub inline fn Cursor.state(self) -> State {
  State { outputs: [i32(@y1), i32(@y2), i32(@y3), i32(@y4)], carry: @carry }
}

// It agrees with the plain step, if it's given a state that the filter can be in.
pub spec fn Stepper.has_stepped(self, from: State, to: State) -> Bool {
  not @filter.can_hold(from) or to == @filter.step(from).state
}

// Runs the filter for one sample, with a single state. It's about twice as quick as Filter.step.
pub inline fn Stepper.next(self, from: Cursor) -> Cursor {
  claim @has_stepped(from.state(), result.state())

  if @accumulator == :wider { return Cursor.at(@slow_next(from.state())) }
  (whole, error) = @round(@add_up(from))
  proof acts_as_its_lane(@filter, from.state(), 64 - @spare_bits)
  order = @filter.order
  Cursor {
    y1: @store(whole),
    y2: if order > 1 { from.y1 } else { 0 },
    y3: if order > 2 { from.y2 } else { 0 },
    y4: if order > 3 { from.y3 } else { 0 },
    carry: if @filter.carries_error { error } else { 0 },
  }
}

// Returns true if a step shows the filter to be at rest for good. An output that stays put isn't
// enough, since a carried error can still be building up.
pub inline fn Stepper.is_at_rest(self, from: Cursor, to: Cursor) -> Bool {
  claim result == level.is_rest(@filter, from.state(), to.state())

  is_at_rail = to.y1 == @low or to.y1 == @high
  if to.carry != from.carry and not is_at_rail { return false }
  outputs = to.state().outputs
  outputs == from.state().outputs
    and level.rests(@filter).has(to.y1)
    and (to.carry == from.carry or level.is_pinned(@filter, outputs))
}

inline fn Stepper.add_up(self, from: Cursor) -> Int {
  claim @adds_up_to(from.state(), result)

  proof products_are_shares(self, from.state())
  var sum = from.carry +% @input_sum
  if @has_plain_products {
    [c1, c2, c3, c4] = @factors
    return sum +% Int(c4) * from.y4 +% Int(c3) * from.y3 +% Int(c2) * from.y2 +% Int(c1) * from.y1
  }

  if @filter.order > 2 {
    sum = sum +% @products[3].of(from.y4) +% @products[2].of(from.y3)
  }

  sum +% @products[1].of(from.y2) +% @products[0].of(from.y1)
}

// Wraps a sum to the accumulator and rounds it there. It also returns what that leaves over.
inline fn Stepper.round(self, sum: Int) -> (Int, Int) {
  proved require @accumulator != :wider
  claim is_rounded_in(@filter, 64 - @spare_bits, sum, result.0, result.1)

  spare = @spare_bits
  held = if spare > 0 { sign_extend(sum, spare) } else { sum }
  var whole = (held +% @sum.bias_for(held)) >> @sum.shift
  error = held -% (whole <<% @sum.shift)
  proof bias_rounds(@filter.rounding, @sum.shift, held)
  proof shift_of_wrapped(held + @sum.bias_for(held), 64, @sum.shift)
  proof error_survives_wrapping(held, @sum.bias_for(held), @sum.shift)
  if spare > 0 { whole = sign_extend(whole, spare + @sum.shift) }
  (whole, error)
}

inline fn Stepper.store(self, whole: Int) -> Output {
  claim result == meaning.stored(@filter.overflow, whole, @filter.word_bits)

  match @filter.overflow {
    :wrap => sign_extend(whole, 32 + @word_spare_bits)
    :saturate => max(Int(@low), min(whole, Int(@high)))
  }
}

inline fn sign_extend(value: Int, spare: Int) -> Int {
  require 0 <= spare < 64
  claim result == wrapped(value, 64 - spare) by { cases spare }

  (value <<% spare) >> spare
}

fn Stepper.slow_next(self, state: State) -> State { @filter.step(state).state }

// Runs the filter for one sample in the first `size` lanes, and perhaps a few more.
pub inline fn Stepper.step(self, edit block: Block, size: LaneCount) {
  claim every lane in 0..size { @has_stepped((old block).get(lane), block.get(lane)) }

  match @accumulator {
    :bits32 => @step_in_32_bits(edit block, size)
    :bits64 => @step_in_64_bits(edit block, size)
    :wider => @step_slowly(edit block, size)
  }
}

fn Stepper.step_slowly(self, edit block: Block, size: LaneCount) {
  claim every lane in 0..size { @has_stepped((old block).get(lane), block.get(lane)) }

  for done in 0..size {
    invariant every lane in 0..done { @has_stepped((old block).get(lane), block.get(lane)) }
    invariant every lane in done..width { block.get(lane) == (old block).get(lane) }

    block.put(done, @slow_next(block.get(done)))
  }
}

// Passes a flag on as a literal, so that each value gets its own copy of a loop, with no branch.
inline fn with_literal(flag: Bool, run: fn(Bool)) {
  if flag { run(true) } else { run(false) }
}

simd fn Stepper.step_in_32_bits(self, edit block: Block, size: LaneCount) {
  proved require @accumulator == :bits32
  claim every lane in 0..size { @has_stepped((old block).get(lane), block.get(lane)) }

  simd512.enable()
  with_literal(@filter.order > 2, is_long => {
    with_literal(@filter.carries_error, carries => {
      with_literal(@sum.is_uniform(), is_uniform => {
        with_literal(@filter.overflow == :wrap, wraps => {
          @loop_in_32_bits(edit block, size, is_long, carries, is_uniform, wraps)
        })
      })
    })
  })
}

inline fn Stepper.loop_in_32_bits(
  self,
  edit block: Block,
  size: LaneCount,
  is_long: Bool,
  carries: Bool,
  is_uniform: Bool,
  wraps: Bool,
) {
  proved require @is_32_bit_kind(is_long, carries, is_uniform, wraps)
  claim every lane in 0..size { @has_stepped((old block).get(lane), block.get(lane)) }

  last_mask = @last_mask()
  for group in 0..size.ceil_div(vector) {
    invariant every lane in 0..group * vector {
      @has_stepped((old block).get(lane), block.get(lane))
    }

    invariant every lane in group * vector..width { block.get(lane) == (old block).get(lane) }

    at = group * vector
    spec before = block
    var outputs = [i32(0); vector], errors = [i32(0); vector]
    for k in 0..vector {
      invariant every lane in at..at + k {
        @yields(block.get(lane), outputs[lane - at], errors[lane - at])
      }

      (outputs[k], errors[k]) = @lane_in_32_bits(block, at + k, is_long, carries, is_uniform, wraps)
    }

    if carries { put_carries(edit block.carries, at, errors) }
    shift_in(edit block, at, outputs, is_long, last_mask)
    prove every lane in at..at + vector { @has_stepped(before.get(lane), block.get(lane)) } by {
      shifting_steps(self, before.get(lane), block.get(lane))
    }
  }
}

// Returns a lane's next output and carry.
inline fn Stepper.lane_in_32_bits(
  self,
  block: Block,
  lane: Lane,
  is_long: Bool,
  carries: Bool,
  is_uniform: Bool,
  wraps: Bool,
) -> (i32, i32) {
  proved require @is_32_bit_kind(is_long, carries, is_uniform, wraps)
  claim @yields(block.get(lane), result.0, result.1)

  [c1, c2, c3, c4] = @factors
  var sum = c1 *% block.outputs[0][lane] +% c2 *% block.outputs[1][lane]
  if is_long {
    sum = sum +% c3 *% block.outputs[2][lane] +% c4 *% block.outputs[3][lane]
  }

  if carries { sum = sum +% block.carries[lane] }
  sum = sum +% i32.wrap(@input_sum)
  spec state = block.get(lane)
  prove if @filter.can_hold(state) { sum == wrapped(exact_sum(@filter, state), 32) } by {
    products_are_shares(self, state)
    sum_wraps_once(@factors, state.outputs, block.carries[lane])
  }

  (whole, error) = @round_in_32_bits(sum, is_uniform)
  proof acts_as_its_lane(@filter, state, 32)
  output = if wraps { @wrap_to_word(whole) } else { max(@low, min(whole, @high)) }
  (output, if carries { error } else { 0 })
}

inline fn Stepper.round_in_32_bits(self, sum: i32, is_uniform: Bool) -> (i32, i32) {
  proved require is_uniform == @sum.is_uniform()
  claim is_rounded_in(@filter, 32, sum, result.0, result.1)

  Rounder { shift, bias, bias_if_set, .. } = @sum
  is_set = not is_uniform and sum & @sum.narrow_deciding_bit() != 0
  whole = (sum +% (if is_set { bias_if_set } else { bias })) >> shift
  proof bias_rounds_32_bits(@filter.rounding, shift, sum)
  (whole, sum -% (whole <<% shift))
}

inline fn Rounder.narrow_deciding_bit(self) -> i32 {
  if @deciding_bit < 0 { i32.min_value() } else { i32.wrap(@deciding_bit) }
}

inline fn Stepper.wrap_to_word(self, whole: i32) -> i32 {
  claim result == wrapped(whole, 32 - @word_spare_bits)

  (whole <<% @word_spare_bits) >> @word_spare_bits
}

inline fn put_carries<n>(edit carries: Row, at: Lane, errors: [i32; n]) {
  require at + n <= width
  claim every lane in 0..width {
    carries[lane] == if at <= lane < at + n { errors[lane - at] } else { (old carries)[lane] }
  }

  for k in 0..n { carries[at + k] = errors[k] }
}

// Loops step two outputs or four. In a filter of odd order, the last of those has to stay at zero.
inline fn Stepper.last_mask(self) -> i32 {
  if @filter.order % 2 == 0 { -1 } else { 0 }
}

inline fn shift_in<n>(
  edit block: Block,
  at: Lane,
  latest: [i32; n],
  is_long: Bool,
  last_mask: i32,
) {
  require at + n <= width
  claim block.carries == old block.carries
  claim every lane in 0..width {
    if at <= lane < at + n {
      block.get(lane).outputs
        == shifted((old block).get(lane), latest[lane - at], is_long, last_mask)
    } else {
      block.get(lane) == (old block).get(lane)
    }
  }

  if is_long {
    for k in 0..n {
      block.outputs[3][at + k] = block.outputs[2][at + k] & last_mask
    }

    for k in 0..n { block.outputs[2][at + k] = block.outputs[1][at + k] }
    for k in 0..n { block.outputs[1][at + k] = block.outputs[0][at + k] }
  } else {
    for k in 0..n {
      block.outputs[1][at + k] = block.outputs[0][at + k] & last_mask
    }
  }

  for k in 0..n { block.outputs[0][at + k] = latest[k] }
}

simd fn Stepper.step_in_64_bits(self, edit block: Block, size: LaneCount) {
  proved require @accumulator == :bits64
  claim every lane in 0..size { @has_stepped((old block).get(lane), block.get(lane)) }

  simd512.enable()
  with_literal(@filter.order > 2, is_long => {
    with_literal(@has_plain_products and @spare_bits == 0, is_plain => {
      with_literal(@filter.overflow == :wrap, wraps => {
        @loop_in_64_bits(edit block, size, is_long, is_plain, wraps)
      })
    })
  })
}

// A plain filter rounds no product, and acts as if its accumulator had 64 bits.
inline fn Stepper.loop_in_64_bits(
  self,
  edit block: Block,
  size: LaneCount,
  is_long: Bool,
  is_plain: Bool,
  wraps: Bool,
) {
  proved require @is_64_bit_kind(is_long, is_plain, wraps)
  claim every lane in 0..size { @has_stepped((old block).get(lane), block.get(lane)) }

  last_mask = @last_mask()
  for group in 0..size.ceil_div(wide_vector) {
    invariant every lane in 0..group * wide_vector {
      @has_stepped((old block).get(lane), block.get(lane))
    }

    invariant every lane in group * wide_vector..width { block.get(lane) == (old block).get(lane) }

    at = group * wide_vector
    spec before = block
    sums = @sums_in_64_bits(block, at, is_long, is_plain)
    var outputs = [i32(0); wide_vector], errors = [i32(0); wide_vector]
    for k in 0..wide_vector {
      invariant every lane in at..at + k {
        @yields(block.get(lane), outputs[lane - at], errors[lane - at])
      }

      (outputs[k], errors[k]) =
        @lane_in_64_bits(sums[k], proof_only(block.get(at + k)), is_plain, wraps)
    }

    put_carries(edit block.carries, at, errors)
    shift_in(edit block, at, outputs, is_long, last_mask)
    prove every lane in at..at + wide_vector {
      @has_stepped(before.get(lane), block.get(lane))
    } by {
      shifting_steps(self, before.get(lane), block.get(lane))
    }
  }
}

inline fn Stepper.sums_in_64_bits(
  self,
  block: Block,
  at: Lane,
  is_long: Bool,
  is_plain: Bool,
) -> [Int; wide_vector] {
  require at + wide_vector <= width
  proved require is_long == (@filter.order > 2), @has_plain_products or not is_plain
  claim every k in 0..wide_vector { @adds_up_to(block.get(at + k), result[k]) }

  [c1, c2, c3, c4] = @factors
  [p1, p2, p3, p4] = @products
  var sums = [0; wide_vector]
  for k in 0..wide_vector {
    (y1, y2) = (block.outputs[0][at + k], block.outputs[1][at + k])
    near = if is_plain { Int(c1) * y1 +% Int(c2) * y2 } else { p1.of(y1) +% p2.of(y2) }
    sums[k] = near +% block.carries[at + k] +% @input_sum
    prove @starts_sum(block.get(at + k), sums[k]) by {
      products_are_shares(self, block.get(at + k))
    }
  }

  if is_long {
    for k in 0..wide_vector {
      (y3, y4) = (block.outputs[2][at + k], block.outputs[3][at + k])
      far = if is_plain { Int(c3) * y3 +% Int(c4) * y4 } else { p3.of(y3) +% p4.of(y4) }
      sums[k] = sums[k] +% far
      prove @adds_up_to(block.get(at + k), sums[k]) by {
        products_are_shares(self, block.get(at + k))
      }
    }
  }

  sums
}

// Returns the next output and carry of the state that has this sum.
inline fn Stepper.lane_in_64_bits(
  self,
  sum: Int,
  state: ProofOnly<State>,
  is_plain: Bool,
  wraps: Bool,
) -> (i32, i32) {
  proved require @is_64_bit_kind(@filter.order > 2, is_plain, wraps), @adds_up_to(state, sum)
  claim @yields(state, result.0, result.1)

  (whole, error) = @round_in_64_bits(sum, if is_plain { 0 } else { @spare_bits })
  proof acts_as_its_lane(@filter, state, 64 - @spare_bits)
  proof wrap_twice(whole, 32, @filter.word_bits)
  output = if wraps {
    @wrap_to_word(i32.wrap(whole))
  } else {
    i32(max(Int(@low), min(whole, Int(@high))))
  }

  carry_mask: i32 = if @filter.carries_error { -1 } else { 0 }
  (output, error & carry_mask)
}

// This is `round` with no branch.
inline fn Stepper.round_in_64_bits(self, sum: Int, spare: SpareBits) -> (Int, i32) {
  proved require spare + @sum.shift < 64
  claim is_rounded_in(@filter, 64 - spare, sum, result.0, result.1)

  held = sign_extend(sum, spare)
  biased = held +% @sum.bias_for(held)
  proof bias_rounds(@filter.rounding, @sum.shift, held)
  proof wrap_twice(held + @sum.bias_for(held), 64, 64 - spare)
  proof shift_of_wrapped(held + @sum.bias_for(held), 64 - spare, @sum.shift)
  proof error_survives_wrapping(held, @sum.bias_for(held), @sum.shift)
  proof mask_drops_low_bits(biased, @sum.shift)
  (sign_extend(biased, spare) >> @sum.shift, i32.wrap(held -% (biased & (-1 << @sum.shift))))
}
