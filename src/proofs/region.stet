part of region

// So a mark for one state is never taken for another's.
pub proof fn no_cell_is_shared(region: Region, a: State, b: State) {
  require every k in region.order..max_order { a.outputs[k] == 0 and b.outputs[k] == 0 }
  require region.has(a), region.has(b), region.cell(a) == region.cell(b)
  claim a == b

  same_digits(region, 0, a, b)
}

pub spec fn Region.cell(self, state: State) -> Int {
  with_digit(@digits(0, state), @carries, state.carry)
}

// The number that the coordinates from this axis on make up.
spec fn Region.digits(self, axis: Int, state: State) -> Int {
  claim if @has(state) { result >= 0 }
  decreases max_order - axis

  if not 0 <= axis < @order { return 0 }
  with_digit(@digits(axis + 1, state), @axes[axis], @slant.coordinate(axis, state))
}

spec fn with_digit(index: Int, axis: Span, value: Int) -> Int {
  index * length(axis) + (value - axis.low)
}

proof fn same_digits(region: Region, axis: Int, a: State, b: State) {
  require 0 <= axis <= region.order, region.has(a), region.has(b)
  require region.digits(axis, a) == region.digits(axis, b)
  claim every k in axis..region.order {
    region.slant.coordinate(k, a) == region.slant.coordinate(k, b)
  }

  decreases max_order - axis

  if axis == region.order { return }
  same_digits(region, axis + 1, a, b)
}

// The point has the state's coordinates before this axis, and `rest` has the others as digits.
spec fn Region.is_read_up_to(
  self,
  axis: Int,
  point: [Int; max_order],
  rest: Int,
  state: State,
) -> Bool {
  rest == @digits(axis, state)
    and every k in 0..min(axis, max_order) { point[k] == @slant.coordinate(k, state) }
}

proof fn digit_splits_off(index: Int, axis: Span, value: Int) {
  require index >= 0, axis.low <= value <= axis.high

  spec size = length(axis)
  claim with_digit(index, axis, value) / size == index
  claim with_digit(index, axis, value) % size == value - axis.low
}

// States with the same outputs fill a row of cells, in the order of their carries.
pub spec fn Region.row(self, state: State) -> Int { @digits(0, state) }

pub proof fn cell_is_in_row(region: Region, state: State) {
  require region.has(state)

  spec size = length(region.carries)
  claim region.cell(state) == region.row(state) * size + state.carry - region.carries.low
  claim region.cell(state) >= 0 and region.cell(state) / size == region.row(state)
}

pub proof fn outputs_decide_the_row(region: Region, a: State, b: State) {
  require a.outputs == b.outputs
  claim region.cell(a) - a.carry == region.cell(b) - b.carry
}

spec fn Region.rows(self, axis: Int) -> Int {
  decreases max_order - axis

  if 0 <= axis < @order { @rows(axis + 1) * length(@axes[axis]) } else { 1 }
}

proof fn digits_are_counted(region: Region, axis: Int, state: State) {
  require region.has(state), 0 <= axis <= region.order
  claim region.digits(axis, state) < region.rows(axis)
  decreases max_order - axis

  if axis < region.order { digits_are_counted(region, axis + 1, state) }
}

pub proof fn row_is_counted(region: Region, filter: Filter, state: State, count: Int) {
  require region.has(state), region.is_for(filter), region.has_cells(count)
  claim region.row(state) < count / length(region.carries)

  digits_are_counted(region, 0, state)
  prove count == region.rows(0) * length(region.carries) by {
    cases region.order
    unfold region.rows(0) 5
    unfold region.cells_before(max_order) 5
  }
}

pub spec fn Region.has_cells(self, count: Int) -> Bool { count == @cells_before(max_order) }

spec fn Region.cells_before(self, axis: Int) -> Int {
  if 0 < axis <= max_order {
    @cells_before(axis - 1) * length(@axes[axis - 1])
  } else {
    length(@carries)
  }
}

spec fn length(span: Span) -> Int { span.high - span.low + 1 }
