// A box of states, numbered from 0 so that each can have a bit in a bitmap.
part proofs/region

import ./filter { Filter, Order, State, max_order }
import ./line { Line }
import ./span { Span }

// A low-pass filter's outputs change slowly, so its hums lie along a thin diagonal, and an upright
// box around them would be nearly empty. A slanted box has other axes: the latest output, and then
// the first, second and third differences. A high-pass filter needs sums in their place.
pub table Slant | factor: Int {
  upright       | 0
  differences   | -1
  sums          | 1
}

pub data Region {
  order: Order,
  slant: Slant,
  axes: [Span; max_order],  // Those past the order hold only 0.
  carries: Span,
  word: Span,  // The corners of a slanted box can stick out of this, and those cells are unused.
}

// Returns every state that the filter can hold.
pub fn Region.whole(filter: Filter) -> Region {
  claim every state: State {
    if filter.can_hold(state) { result.has(state) }
  }

  var axes = [Span { low: 0, high: 0 }; max_order]
  for k in 0..filter.order { axes[k] = filter.outputs() }
  Region {
    order: filter.order,
    slant: :upright,
    axes,
    carries: filter.carries(),
    word: filter.outputs(),
  }
}

// Returns true if only its slant and its axes can make it less than the whole.
pub fn Region.is_for(self, filter: Filter) -> Bool {
  @order == filter.order
    and @carries == filter.carries()
    and @word == filter.outputs()
    and every k in @order..max_order { @axes[k] == Span { low: 0, high: 0 } }
}

// Returns the number of cells, or none if it doesn't fit in an Int.
pub fn Region.size(self) -> Int? {
  claim if result is some(count) { @has_cells(count) }

  var size = @carries.size()
  for axis in @axes { size = try size.checked_mul(axis.size()) }

  size
}

// Returns the number of cells in a region that's being swept.
pub fn Region.count(self) -> Int {
  claim @has_cells(result)

  @size() else panic("the caller checks that the region is small")
}

// Cuts the region in two. It leaves the lines long if it can, and then the last axes, since states
// that differ only in their oldest outputs are the soonest to meet.
pub fn Region.halves(self) -> [Region; 2] {
  require @count() >= 2
  claim every state: State {
    @uses(state) == (result[0].uses(state) or result[1].uses(state))
  }

  var parts = [self, self]
  first = if @runs_along_carries() { 0 } else { 1 }
  if @axes[first..].find_where(axis => axis.size() > 1) is some(found) {
    k = first + found
    (parts[0].axes[k], parts[1].axes[k]) = @axes[k].halves()
  } else if @carries.size() > 1 {
    (parts[0].carries, parts[1].carries) = @carries.halves()
  } else {
    (parts[0].axes[0], parts[1].axes[0]) = @axes[0].halves()
  }

  parts
}

fn Region.runs_along_carries(self) -> Bool { @carries.size() > @axes[0].size() }

// Each of the state's coordinates is on its axis.
pub spec fn Region.has(self, state: State) -> Bool {
  @carries.has(state.carry)
    and every k in 0..@order { @axes[k].low <= @slant.coordinate(k, state) <= @axes[k].high }
}

// It has the state, in a cell that's used.
pub spec fn Region.uses(self, state: State) -> Bool {
  @has(state) and every k in 0..max_order {
    if k < @order { @word.has(state.outputs[k]) } else { state.outputs[k] == 0 }
  }
}

pub spec fn Slant.coordinate(self, axis: Int, state: State) -> Int {
  [y1, y2, y3, y4] = state.outputs
  f = @factor
  match axis {
    0 => y1
    1 => y2 + f * y1
    2 => y3 + 2 * f * y2 + f * f * y1
    else => y4 + 3 * f * y3 + 3 * f * f * y2 + f * f * f * y1
  }
}

// Returns the number of the state's cell, or none if it's outside the region.
pub inline fn Region.index_of(self, state: State) -> Int? {
  claim if @has(state) { result is some(cell) and cell == @cell(state) } else { result is none }

  (y1, y2, y3, y4) = (state.outputs[0], state.outputs[1], state.outputs[2], state.outputs[3])
  var point = [Int(y1), Int(y2), Int(y3), Int(y4)], index = 0
  shear(edit point, @slant.factor)
  if @order > 3 { index = try append_digit(index, @axes[3], point[3]) }
  if @order > 2 { index = try append_digit(index, @axes[2], point[2]) }
  if @order > 1 { index = try append_digit(index, @axes[1], point[1]) }
  append_digit(try append_digit(index, @axes[0], point[0]), @carries, state.carry)
}

inline fn append_digit(index: Int, axis: Span, value: Int) -> Int? {
  if axis.has(value) { index * axis.size() + (value - axis.low) } else { none }
}

// Returns the state in a cell, or none if the cell is unused.
pub inline fn Region.state_at(self, index: Int) -> State? {
  claim every state: State {
    if @uses(state) and @cell(state) == index { result == state }
  }

  var point = [0; max_order], rest = index / @carries.size()
  prove every state: State {
    if @has(state) and @cell(state) == index {
      rest == @digits(0, state) and @carries.low + index % @carries.size() == state.carry
    }
  } by {
    digit_splits_off(@digits(0, state), @carries, state.carry)
  }

  for k in 0..@order {
    invariant every state: State {
      if @has(state) and @cell(state) == index { @is_read_up_to(k, point, rest, state) }
    }

    prove every state: State {
      if @has(state) and @cell(state) == index {
        rest / @axes[k].size() == @digits(k + 1, state)
          and @axes[k].low + rest % @axes[k].size() == @slant.coordinate(k, state)
      }
    } by {
      digit_splits_off(@digits(k + 1, state), @axes[k], @slant.coordinate(k, state))
    }

    point[k] = @axes[k].low + rest % @axes[k].size()
    rest /= @axes[k].size()
  }

  State { outputs: try @outputs_at(point), carry: @carries.low + index % @carries.size() }
}

// Visits every state with its cell's number, in the order of those numbers.
pub inline fn Region.each_state(self, visit: fn(Int, State)) {
  var point = [0; max_order], first = 0
  for k in 0..max_order { point[k] = @axes[k].low }
  loop {
    if @outputs_at(point) is some(outputs) {
      for offset in 0..@carries.size() {
        visit(first + offset, State { outputs, carry: @carries.low + offset })
      }
    }

    first += @carries.size()
    if not @advance(edit point, [0, 1, 2, 3]) { return }
  }
}

// Visits every state, in lines that run along the first axis, or along the carries if they're more.
pub inline fn Region.each_line(self, visit: fn(Line)) {
  var firsts = self, stride = State { outputs: [0; max_order] }
  if @runs_along_carries() {
    firsts.carries.high = @carries.low
    stride.carry = 1
    return firsts.each_state((_, first) => visit(Line { first, stride, size: @carries.size() }))
  }

  var direction = [1, 0, 0, 0], point = [0; max_order]
  shear(edit direction, -@slant.factor)
  for k in 0..@order { stride.outputs[k] = i32(direction[k]) }
  for k in 0..max_order { point[k] = @axes[k].low }
  firsts.axes[0].high = @axes[0].low
  loop {
    var outputs = copy point
    shear(edit outputs, -@slant.factor)

    // These are the offsets along the line at which every output fits the word.
    var inside = Span { low: 0, high: @axes[0].size() - 1 }
    for k in 0..@order {
      inside = inside.keeping(direction[k], @word.high - outputs[k])
      inside = inside.keeping(-direction[k], outputs[k] - @word.low)
    }

    if inside.size() > 0 {
      var first = State { outputs: [0; max_order] }
      for k in 0..@order {
        first.outputs[k] = i32(outputs[k] + direction[k] * inside.low)
      }

      for carry in @carries.low..=@carries.high {
        visit(Line { first: State { ..first, carry }, stride, size: inside.size() })
      }
    }

    if not firsts.advance(edit point, [3, 2, 1, 0]) { return }
  }
}

// Moves on like an odometer whose fastest axis is listed first, and returns false when it rolls
// over.
inline fn Region.advance(self, edit point: [Int; max_order], axes: [Int; max_order]) -> Bool {
  for k in axes {
    if point[k] < @axes[k].high {
      point[k] += 1
      return true
    }

    point[k] = @axes[k].low
  }

  false
}

inline fn Region.outputs_at(self, take point: [Int; max_order]) -> [i32; max_order]? {
  claim every state: State {
    if @uses(state) and @is_read_up_to(@order, old point, 0, state) { result == state.outputs }
  }

  shear(edit point, -@slant.factor)
  var outputs = [i32(0); max_order]
  for k in 0..max_order {
    if k >= @order { break }
    if not @word.has(point[k]) { return none }
    outputs[k] = i32(point[k])
  }

  outputs
}

// Turns outputs into a slanted box's coordinates. The opposite factor turns them back.
inline fn shear(edit point: [Int; max_order], factor: Int) {
  [a, b, c, d] = point
  square = factor * factor
  point[1] = b + factor * a
  point[2] = c + 2 * factor * b + square * a
  point[3] = d + 3 * (factor * c + square * b) + square * factor * a
}

// Returns what each past output is multiplied by in one coordinate, with the latest first.
pub fn Slant.weights(self, axis: Int) -> List<Int> {
  require 0 <= axis < max_order
  spec f = @factor
  claim result == match axis {
    0 => [1]
    1 => [f, 1]
    2 => [f * f, 2 * f, 1]
    else => [f * f * f, 3 * f * f, 3 * f, 1]
  }

  List.filled_by(axis + 1, k => {
    var point = [0; max_order]
    point[k] = 1
    shear(edit point, @factor)
    point[axis]
  })
}
