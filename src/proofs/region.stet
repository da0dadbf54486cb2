part of region

// So a mark for one state is never taken for another's.
pub proof fn no_cell_is_shared(region: Region, a: State, b: State) {
  require every k in region.order..max_order { a.outputs[k] == 0 and b.outputs[k] == 0 }
  require region.has(a), region.has(b), region.cell(a) == region.cell(b)
  claim a == b

  digits_are_unique(region.carries, region.digits(0, a), a.carry, region.digits(0, b), b.carry)
  same_digits(region, 0, a, b)
}

pub spec fn Region.cell(self, state: State) -> Int {
  with_digit(@digits(0, state), @carries, state.carry)
}

// The number that the coordinates from this axis on make up.
spec fn Region.digits(self, axis: Int, state: State) -> Int {
  decreases max_order - axis

  if not 0 <= axis < @order { return 0 }
  with_digit(@digits(axis + 1, state), @axes[axis], @slant.coordinate(axis, state))
}

spec fn with_digit(index: Int, axis: Span, value: Int) -> Int {
  index * (axis.high - axis.low + 1) + (value - axis.low)
}

proof fn digits_are_unique(axis: Span, i: Int, a: Int, j: Int, b: Int) {
  require axis.low <= a <= axis.high, axis.low <= b <= axis.high
  require with_digit(i, axis, a) == with_digit(j, axis, b)
  claim i == j and a == b
}

proof fn same_digits(region: Region, axis: Int, a: State, b: State) {
  require 0 <= axis <= region.order, region.has(a), region.has(b)
  require region.digits(axis, a) == region.digits(axis, b)
  claim every k in axis..region.order {
    region.slant.coordinate(k, a) == region.slant.coordinate(k, b)
  }

  decreases max_order - axis

  if axis == region.order { return }
  digits_are_unique(
    region.axes[axis],
    region.digits(axis + 1, a),
    region.slant.coordinate(axis, a),
    region.digits(axis + 1, b),
    region.slant.coordinate(axis, b),
  )
  same_digits(region, axis + 1, a, b)
}
