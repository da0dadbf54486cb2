// States that are evenly spaced, which can be put in lanes many at a time.
import ./filter { Order, State, max_order }
import ./span { Span }

pub data Line { first: State, stride: State, size: Int }

// Leaves out the first `count` states, which can't be all of them.
pub inline fn Line.skip(self, count: Int) -> Line {
  var first = State { outputs: @first.outputs, carry: @first.carry + @stride.carry * count }
  for k in 0..max_order {
    first.outputs[k] = i32(Int(@first.outputs[k]) + Int(@stride.outputs[k]) * count)
  }

  Line { first, stride: @stride, size: @size - count }
}

// Keeps the states whose latest output is as great as any earlier one.
pub inline fn Line.crests(self, order: Order) -> Line {
  var kept = Span { low: 0, high: @size - 1 }
  for k in 1..order {
    gain = Int(@stride.outputs[k]) - @stride.outputs[0]
    kept = kept.keeping(gain, Int(@first.outputs[0]) - @first.outputs[k])
  }

  if kept.size() <= 0 { return Line { ..self, size: 0 } }
  Line { ..@skip(kept.low), size: kept.size() }
}
