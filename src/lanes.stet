// Steps many states of one filter side by side, with one in each lane of the processor's vectors.
//
// Lanes hold the sum in a two's complement accumulator of 32 or 64 bits, and wrap just where a
// filter with that accumulator does. So they suit a filter that has one, or that never fills one.
import arrays
import cpu/simd512
import ./filter { Filter, Order, State, max_order }
import ./overflow
import ./line { Line }
import ./rounding { Rounding, Shift }

pub const width = 128
pub const vector = 16

pub type Lane = Int where 0 <= it < width
pub type Row = [i32; width]

// The fields of a State, with a row for each.
pub data Block { outputs: [Row; max_order] = [[0; width]; max_order], carries: Row = [0; width] }

pub inline fn Block.get(self, lane: Lane) -> State {
  State {
    outputs: [@outputs[0][lane], @outputs[1][lane], @outputs[2][lane], @outputs[3][lane]],
    carry: @carries[lane],
  }
}

pub inline fn Block.put(edit self, lane: Lane, state: State) {
  for k in 0..max_order { @outputs[k][lane] = state.outputs[k] }
  @carries[lane] = i32(state.carry)
}

pub inline fn Block.copy_lane(edit self, lane: Lane, from: Block, from_lane: Lane) {
  for k in 0..max_order { @outputs[k][lane] = from.outputs[k][from_lane] }
  @carries[lane] = from.carries[from_lane]
}

// Puts the first `count` states of a line in the lanes from `first` on.
pub simd fn Block.put_line(edit self, first: Lane, line: Line, count: Int, order: Order) {
  require 0 <= count <= width - first

  simd512.enable()
  for k in 0..order {
    fill(edit @outputs[k][first..first + count], line.first.outputs[k], line.stride.outputs[k])
  }

  fill(edit @carries[first..first + count], i32(line.first.carry), i32(line.stride.carry))
}

inline fn fill(edit values: [i32], first: i32, stride: i32) {
  if stride == 0 { return values.fill(first) }
  for k in 0..values.size { values[k] = i32(Int(first) + Int(stride) * k) }
}

// Any rounding is a shift, after adding a bias that may depend on the sign or the last bit kept.
data Rounder { shift: Shift, bias: i32 = 0, negative_bias: i32 = 0, odd_bias: i32 = 0 }

fn Rounder.new(rounding: Rounding, shift: Shift) -> Rounder {
  if shift == 0 { return Rounder { shift } }
  most = i32((1 << shift) - 1)
  half = i32(1 << (shift - 1))
  match rounding {
    :floor => Rounder { shift }
    :ceiling => Rounder { shift, bias: most }
    :toward_zero => Rounder { shift, negative_bias: most }
    :nearest => Rounder { shift, bias: half }
    :nearest_away => Rounder { shift, bias: half, negative_bias: -1 }
    :nearest_even => Rounder { shift, bias: half - 1, odd_bias: 1 }
  }
}

inline fn Rounder.bias_for(self, value: Int) -> Int {
  Int(@bias) + ((value >> 63) & Int(@negative_bias)) + ((value >> @shift) & Int(@odd_bias))
}

type Accumulator = bits32 | bits64 | wider

// A filter, with all that a step would work out each time.
pub type Stepper {
  pub readonly filter: Filter,
  accumulator: Accumulator,
  factors: [i32; max_order],  // The signed coefficients, modulo 2^32.
  products: [Rounder; max_order],
  sum: Rounder,
  spare_bits: Int where 0 <= it <= 62,  // A 64-bit lane has this many more than the accumulator.
  word_spare_bits: Shift,               // And a 32-bit lane has this many more than the word.
  low: i32,
  high: i32,
}

pub fn Stepper.new(filter: Filter) -> Stepper {
  Stepper {
    filter,
    accumulator: accumulator_for(filter),
    factors: arrays.map(filter.taps, tap => i32.wrap(tap.signed_coefficient())),
    products: arrays.map(filter.taps, tap => {
      Rounder.new(tap.rounding, filter.fraction_bits - tap.kept_bits)
    }),
    sum: Rounder.new(filter.rounding, filter.sum_fraction_bits()),
    spare_bits: 64 - min(filter.accumulator_bits else 64, 64),
    word_spare_bits: 32 - filter.word_bits,
    low: i32(filter.outputs().low),
    high: i32(filter.outputs().high),
  }
}

fn accumulator_for(filter: Filter) -> Accumulator {
  is_exact = filter.taps.all(tap => tap.coefficient == 0 or tap.kept_bits == filter.fraction_bits)
  if is_exact and acts_as(filter, 32) { return :bits32 }
  if (filter.accumulator_bits else 96) < 64 or acts_as(filter, 64) { :bits64 } else { :wider }
}

// Returns true if an accumulator of this width would change nothing.
fn acts_as(filter: Filter, bits: Int) -> Bool {
  filter.accumulator_bits == bits
    or not (overflow.accumulator_can_wrap(filter)
      or overflow.accumulator_can_wrap(Filter { ..filter, accumulator_bits: bits }))
}

pub fn Stepper.is_vectorized(self) -> Bool { @accumulator != :wider }

// Runs the filter for one sample in every lane.
pub fn Stepper.step(self, edit block: Block) {
  match @accumulator {
    :bits32 => @step_in_32_bits(edit block)
    :bits64 => @step_in_64_bits(edit block)
    :wider => for lane in 0..width { block.put(lane, @filter.step(block.get(lane)).state) }
  }
}

simd fn Stepper.step_in_32_bits(self, edit block: Block) {
  simd512.enable()
  order: Order = @filter.order
  Rounder { shift, bias, negative_bias, odd_bias } = @sum
  [c1, c2, c3, c4] = @factors
  carries_error = @filter.carries_error
  wraps = @filter.overflow == :wrap
  spare = @word_spare_bits
  low = @low
  high = @high
  for group in 0..width / vector {
    at = group * vector
    var sum = [i32(0); vector], whole = [i32(0); vector]
    for k in 0..vector {
      sum[k] = c1 *% block.outputs[0][at + k] +% c2 *% block.outputs[1][at + k]
    }

    if order > 2 {
      for k in 0..vector {
        sum[k] = sum[k] +% c3 *% block.outputs[2][at + k] +% c4 *% block.outputs[3][at + k]
      }

      if order > 3 {
        for k in 0..vector { block.outputs[3][at + k] = block.outputs[2][at + k] }
      }

      for k in 0..vector { block.outputs[2][at + k] = block.outputs[1][at + k] }
    }

    if order > 1 {
      for k in 0..vector { block.outputs[1][at + k] = block.outputs[0][at + k] }
    }

    if carries_error {
      for k in 0..vector { sum[k] = sum[k] +% block.carries[at + k] }
    }

    for k in 0..vector { whole[k] = sum[k] +% bias }
    if negative_bias != 0 {
      for k in 0..vector { whole[k] = whole[k] +% ((sum[k] >> 31) & negative_bias) }
    } else if odd_bias != 0 {
      for k in 0..vector { whole[k] = whole[k] +% ((sum[k] >> shift) & 1) }
    }

    for k in 0..vector { whole[k] = whole[k] >> shift }
    if carries_error {
      for k in 0..vector { block.carries[at + k] = sum[k] -% (whole[k] <<% shift) }
    }

    if wraps {
      for k in 0..vector { block.outputs[0][at + k] = (whole[k] <<% spare) >> spare }
    } else {
      for k in 0..vector { block.outputs[0][at + k] = max(low, min(whole[k], high)) }
    }
  }
}

simd fn Stepper.step_in_64_bits(self, edit block: Block) {
  simd512.enable()
  var sums = [0; width]
  for lane in 0..width { sums[lane] = block.carries[lane] }
  for k in reverse 0..@filter.order {
    tap = @filter.taps[k]
    product = @products[k]
    if product.shift == 0 {
      factor = tap.signed_coefficient()
      for lane in 0..width { sums[lane] = sums[lane] +% factor * block.outputs[k][lane] }
    } else {
      scale = (if tap.is_subtracted { -1 } else { 1 }) << (@sum.shift - tap.kept_bits)
      for lane in 0..width {
        exact = tap.coefficient * block.outputs[k][lane]
        sums[lane] = sums[lane] +% ((exact + product.bias_for(exact)) >> product.shift) *% scale
      }
    }

    if k + 1 < @filter.order { block.outputs[k + 1] = block.outputs[k] }
  }

  sum = @sum
  spare = @spare_bits
  carry_mask: i32 = if @filter.carries_error { -1 } else { 0 }
  for lane in 0..width {
    held = (sums[lane] <<% spare) >> spare
    biased = held +% sum.bias_for(held)
    block.carries[lane] = i32.wrap(held -% ((biased >> sum.shift) <<% sum.shift)) & carry_mask
    sums[lane] = ((biased <<% spare) >> spare) >> sum.shift
  }

  if @filter.overflow == :wrap {
    word_spare = @word_spare_bits
    for lane in 0..width {
      block.outputs[0][lane] = (i32.wrap(sums[lane]) <<% word_spare) >> word_spare
    }
  } else {
    low: Int = @low
    high: Int = @high
    for lane in 0..width {
      block.outputs[0][lane] = i32(max(low, min(sums[lane], high)))
    }
  }
}
