// Many states of one filter side by side, with one in each lane of the processor's vectors.
import masks
import cpu/simd512
import ./filter { Order, State, max_order }
import ./line { Line }

pub const width = 128
pub const vector = 16  // A vector has this many lanes of 32 bits.

pub type Lane = Int where 0 <= it < width
pub type LaneCount = Int where 0 <= it <= width
pub type Row = [i32; width]

// The fields of a State, with a row for each.
pub data Block { outputs: [Row; max_order] = [[0; width]; max_order], carries: Row = [0; width] }

pub inline fn Block.get(self, lane: Lane) -> State {
  State {
    outputs: [@outputs[0][lane], @outputs[1][lane], @outputs[2][lane], @outputs[3][lane]],
    carry: @carries[lane],
  }
}

pub inline fn Block.put(edit self, lane: Lane, state: State) {
  claim every other in 0..width {
    @get(other) == if other == lane { state } else { (old self).get(other) }
  }

  for k in 0..max_order { @outputs[k][lane] = state.outputs[k] }
  @carries[lane] = i32(state.carry)
}

pub inline fn Block.copy_lane(edit self, lane: Lane, from: Block, from_lane: Lane) {
  claim every other in 0..width {
    @get(other) == if other == lane { from.get(from_lane) } else { (old self).get(other) }
  }

  for k in 0..max_order { @outputs[k][lane] = from.outputs[k][from_lane] }
  @carries[lane] = from.carries[from_lane]
}

// Some of a block's lanes, with a bit for each.
pub data LaneSet { halves: [u64; 2] }

pub inline fn LaneSet.first(size: LaneCount) -> LaneSet {
  LaneSet { halves: [low_bits(min(size, 64)), low_bits(max(size - 64, 0))] }
}

inline fn low_bits(count: Int) -> u64 {
  if count == 0 { 0 } else { u64.max_value() >> (64 - count) }
}

pub inline fn LaneSet.size(self) -> Int { @halves[0].count_ones() + @halves[1].count_ones() }

pub inline fn LaneSet.each(self, visit: fn(Lane)) {
  for half in 0..2 {
    var left = @halves[half]
    while left != 0 {
      visit(64 * half + masks.first_set_bit(left))
      left = masks.clear_first_set_bit(left)
    }
  }
}

// Asks about each of the set's lanes in turn, and has no branch on the answers.
pub inline fn LaneSet.retain(edit self, is_kept: fn(Lane) -> Bool) {
  for half in 0..2 {
    var left = @halves[half], kept = u64(0)
    while left != 0 {
      bit = masks.first_set_bit(left)
      kept |= u64(Int(is_kept(64 * half + bit))) << bit
      left = masks.clear_first_set_bit(left)
    }

    @halves[half] = kept
  }
}

// Asks about every lane of the block, in vectors.
pub inline fn LaneSet.retain_all_at_once(edit self, is_kept: fn(Lane) -> Bool) {
  @halves[0] &= masks.bitmask_x64(lane => is_kept(lane))
  @halves[1] &= masks.bitmask_x64(lane => is_kept(64 + lane))
}

// Puts the first `count` states of a line in the lanes from `first` on.
pub simd fn Block.put_line(edit self, first: Lane, line: Line, count: Int, order: Order) {
  require 0 <= count <= width - first

  simd512.enable()
  for k in 0..order {
    fill(edit @outputs[k][first..first + count], line.first.outputs[k], line.stride.outputs[k])
  }

  fill(edit @carries[first..first + count], i32(line.first.carry), i32(line.stride.carry))
}

inline fn fill(edit values: [i32], first: i32, stride: i32) {
  if stride == 0 { return values.fill(first) }
  for k in 0..values.size { values[k] = i32(Int(first) + Int(stride) * k) }
}
