// States that are evenly spaced, which can be put in lanes many at a time.
import ./filter { Order, State, max_order }
import ./span { Span }

pub data Line { first: State, stride: State, size: Int }

// Leaves out the first `count` states, which can't be all of them.
pub inline fn Line.skip(self, count: Int) -> Line {
  var first = State { outputs: @first.outputs, carry: @first.carry + @stride.carry * count }
  for k in 0..max_order {
    first.outputs[k] = i32(Int(@first.outputs[k]) + Int(@stride.outputs[k]) * count)
  }

  Line { first, stride: @stride, size: @size - count }
}

// Keeps the states whose latest output is as great as any earlier one.
pub inline fn Line.crests(self, order: Order) -> Line {
  claim every offset in 0..@size {
    if @is_crest(offset, order) {
      any place in 0..result.size { result.is_same(place, self, offset) }
    }
  }

  var kept = Span { low: 0, high: @size - 1 }
  for k in 1..order {
    invariant every offset in 0..@size {
      if @is_crest(offset, k) { kept.has(offset) }
    }

    gain = Int(@stride.outputs[k]) - @stride.outputs[0]
    kept = kept.keeping(gain, Int(@first.outputs[0]) - @first.outputs[k])
  }

  if kept.size() <= 0 { return Line { ..self, size: 0 } }
  crests = Line { ..@skip(kept.low), size: kept.size() }
  prove every offset in 0..@size { crests.is_same(offset - kept.low, self, offset) }
  crests
}

spec fn Line.output(self, offset: Int, k: Int) -> Int {
  require 0 <= k < max_order

  @first.outputs[k] + @stride.outputs[k] * offset
}

spec fn Line.is_crest(self, offset: Int, order: Int) -> Bool {
  every k in 0..min(order, max_order) { @output(offset, k) <= @output(offset, 0) }
}

// The two lines have the same state at these offsets.
spec fn Line.is_same(self, offset: Int, other: Line, other_offset: Int) -> Bool {
  @first.carry + @stride.carry * offset == other.first.carry + other.stride.carry * other_offset
    and every k in 0..max_order { @output(offset, k) == other.output(other_offset, k) }
}
