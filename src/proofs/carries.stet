part of carries

spec fn Run.has(self, cell: Int) -> Bool { @first <= cell < @first + @size }

spec fn Run.spans(self, other: Run) -> Bool {
  @first <= other.first and other.first + other.size <= @first + @size
}

spec fn Run.is_in_row(self, row_size: Int) -> Bool {
  row_size >= 1 and @first >= 0 and @first + @size <= (@first / row_size + 1) * row_size
}

spec fn are_in_rows(runs: [Run], row_size: Int) -> Bool {
  every run in runs { run.is_in_row(row_size) }
}

spec fn hold(region: Region, runs: [Run], state: State) -> Bool {
  any run in runs { run.has(region.cell(state)) }
}

spec fn hold_hums(filter: Filter, region: Region, runs: [Run]) -> Bool {
  every state: State {
    if hums_in(filter, region, state) { hold(region, runs, state) }
  }
}

// The images hold the next state of each hum that's in these cells.
spec fn hold_image(filter: Filter, region: Region, first: Int, size: Int, images: [Run]) -> Bool {
  every state: State {
    if hums_in(filter, region, state) and first <= region.cell(state) < first + size {
      hold(region, images, filter.step(state).state)
    }
  }
}

proof fn rows_hold_hums(filter: Filter, region: Region, count: Int, runs: [Run]) {
  spec size = region.carries.high - region.carries.low + 1

  require region.is_for(filter), region.has_cells(count), runs.size == count / size
  require every k, run in runs { run.first == k * size and run.size == size }

  claim are_in_rows(runs, size) and hold_hums(filter, region, runs)

  prove every state: State {
    if region.has(state) { hold(region, runs, state) }
  } by {
    row_is_counted(region, filter, state, count)
    prove runs[region.row(state)].has(region.cell(state))
  }
}

// The member is as far from `first` in its carry as in its cell.
spec fn follows(region: Region, member: State, first: State, cell: Int) -> Bool {
  member.outputs == first.outputs and member.carry - first.carry == region.cell(member) - cell
}

proof fn members_follow_the_first(region: Region, run: Run) {
  require run.is_in_row(region.carries.high - region.carries.low + 1)
  claim every member: State {
    if region.uses(member) and run.has(region.cell(member)) {
      any first: State {
        region.uses(first)
          and region.cell(first) == run.first
          and follows(region, member, first, run.first)
      }
    }
  } by {
    start = State { ..member, carry: member.carry - (region.cell(member) - run.first) }
    outputs_decide_the_row(region, member, start)
  }
}

proof fn held_sum_grows(filter: Filter, sum: Int, more: Int) {
  spec shift = filter.sum_fraction_bits()
  spec held = held_sum(filter, sum)

  require 0 <= more <= filter.rounding.room(leftover_of(filter.rounding, held, shift), shift)

  claim meaning.whole_for(filter, sum + more) == meaning.whole_for(filter, sum)
  claim leftover_of(filter.rounding, held_sum(filter, sum + more), shift)
    == leftover_of(filter.rounding, held, shift) + more

  room_rounds_the_same(filter.rounding, held, shift, more)
  bits = filter.accumulator_bits else return
  if meaning.fits(held + more, bits) {
    meaning.wrap_is_unique(sum + more, bits, meaning.turns(sum, bits))
    return
  }

  // The sum was rounded up to the accumulator's end, and now it wraps and is rounded down to there.
  meaning.wrap_is_unique(sum + more, bits, meaning.turns(sum, bits) + 1)
  end = 1 << (bits - shift - 1)
  room_reaches_round(filter.rounding, held, shift, more, end)
}

proof fn room_reaches_round(
  how: rounding.Rounding,
  value: Int,
  shift: rounding.Shift,
  more: Int,
  end: Int,
) {
  spec unit = 1 << shift

  require end >= 1, value < end * unit <= value + more
  require more <= how.room(leftover_of(how, value, shift), shift)

  claim rounded(how, value, shift) == end
  claim rounded(how, value + more - 2 * end * unit, shift) == -end
}

// A carry can grow by its room, and only the next carry grows with it.
pub proof fn carries_step_together(filter: Filter, from: State, later: State) {
  spec next = filter.step(from).state
  spec more = later.carry - from.carry

  require filter.carries_error, later.outputs == from.outputs
  require 0 <= more <= filter.rounding.room(next.carry, filter.sum_fraction_bits())

  claim filter.step(later).state.outputs == next.outputs
  claim filter.step(later).state.carry == next.carry + more

  held_sum_grows(filter, exact_sum(filter, from), more)
}

proof fn rest_is_for_good(filter: Filter, state: State, samples: Int) {
  require filter.can_hold(state), is_rest(filter, state, filter.step(state).state)

  spec later = state_after(filter, state, samples)
  claim later.outputs == state.outputs and is_rest(filter, later, filter.step(later).state)

  if samples <= 0 { return }
  rest_is_for_good(filter, state, samples - 1)
  rest_goes_on(filter, state_after(filter, state, samples - 1))
}

proof fn rest_goes_on(filter: Filter, state: State) {
  spec next = filter.step(state).state

  require filter.can_hold(state), is_rest(filter, state, next)

  claim is_rest(filter, next, filter.step(next).state)

  if next.carry == state.carry { return }

  (shift, rail) = (filter.sum_fraction_bits(), state.outputs[0])
  sum = exact_sum(filter, State { outputs: state.outputs })
  prove exact_sum(filter, state) == sum + state.carry
  pinned_sum_is_held(filter, state.outputs, state.carry)
  pinned_sum_is_held(filter, state.outputs, next.carry)
  if rail == filter.outputs().high {
    stays_above(filter.rounding, shift, rail, sum, state.carry)
  } else {
    stays_below(filter.rounding, shift, rail, sum, state.carry)
  }
}

proof fn pinned_sum_is_held(filter: Filter, outputs: [i32; 4], carry: Int) {
  require level.pins(filter, outputs), filter.carries().low <= carry <= filter.carries().high

  spec sum = exact_sum(filter, State { outputs }) + carry
  claim held_sum(filter, sum) == sum
  claim meaning.whole_for(filter, sum) == meaning.rounded_sum(filter, sum)

  bits = filter.accumulator_bits else return
  shift = filter.sum_fraction_bits()
  prove sum.abs() + (1 << shift) < 1 << (bits - 1)
  shift_of_sum(bits - shift - 1, shift)
  prove meaning.fits(meaning.rounded_sum(filter, sum), bits - shift)
}

// A sum that's past a rail by itself still reaches it with what the last one left over.
proof fn stays_above(
  how: rounding.Rounding,
  shift: rounding.Shift,
  rail: Int,
  sum: Int,
  carry: Int,
) {
  require 1 <= rail <= rounded(how, sum + carry, shift), sum > rail * (1 << shift)
  claim rounded(how, sum + leftover_of(how, sum + carry, shift), shift) >= rail
}

proof fn stays_below(
  how: rounding.Rounding,
  shift: rounding.Shift,
  rail: Int,
  sum: Int,
  carry: Int,
) {
  require rounded(how, sum + carry, shift) <= rail <= -1, sum < rail * (1 << shift)
  claim rounded(how, sum + leftover_of(how, sum + carry, shift), shift) <= rail
}

// A hum's state is no state of rest, and has such a state on each side.
pub spec fn goes_on(filter: Filter, region: Region, state: State) -> Bool {
  next = filter.step(state).state
  region.has(next) and not is_rest(filter, state, next) and any before: State {
    hums_in(filter, region, before) and filter.step(before).state == state
  }
}

proof fn hum_goes_on(filter: Filter, region: Region, state: State) {
  require hums_in(filter, region, state)
  claim goes_on(filter, region, state)

  prove every cycle: Cycle {
    if lies_in(filter, region, cycle) and cycle.peak() > 0 and cycle.has(filter, state) {
      goes_on(filter, region, state)
    }
  } by {
    cycle_goes_on(filter, region, cycle, state)
  }
}

pub proof fn cycle_goes_on(filter: Filter, region: Region, cycle: Cycle, state: State) {
  require lies_in(filter, region, cycle), cycle.peak() > 0, cycle.has(filter, state)
  claim goes_on(filter, region, state)

  stays_on_cycle(filter, cycle, state, 1)
  place = place_on_trail(filter, cycle.start, cycle.period, state)
  before = state_after(filter, cycle.start, (if place == 0 { cycle.period } else { place }) - 1)
  prove cycle.has(filter, before) and filter.step(before).state == state
  prove hums_in(filter, region, before)
  if is_rest(filter, state, filter.step(state).state) {
    prove every n in 0..cycle.period {
      state_after(filter, cycle.start, n).outputs == state.outputs
    } by {
      rest_is_for_good(
        filter,
        state,
        cycle.distance(filter, state, state_after(filter, cycle.start, n)),
      )
    }
  }
}

proof fn images_hold_hums(filter: Filter, region: Region, runs: [Run], images: [Run]) {
  require hold_hums(filter, region, runs)
  require every run in runs { hold_image(filter, region, run.first, run.size, images) }
  claim hold_hums(filter, region, images)

  prove every state: State {
    if hums_in(filter, region, state) { hold(region, images, state) }
  } by {
    hum_goes_on(filter, region, state)
  }
}

// Part of a run that rounds alike. Its first state steps from `from` to `to`.
spec data Piece { from: State, to: State, size: Int }

proof fn piece_is_held(
  stepper: Stepper,
  region: Region,
  run: Run,
  done: Int,
  piece: Piece,
  earlier: [Run],
  images: [Run],
) {
  spec filter = stepper.filter
  spec is_at_rest = is_rest(filter, piece.from, piece.to)

  require region.is_for(filter), filter.carries_error, stepper.has_stepped(piece.from, piece.to)
  require if filter.can_hold(piece.from) {
    piece.size <= filter.rounding.room(piece.to.carry, filter.sum_fraction_bits()) + 1
  }

  require every member: State {
    if region.uses(member)
        and run.first + done <= region.cell(member) < run.first + done + piece.size {
      region.uses(piece.from) and follows(region, member, piece.from, run.first + done)
    }
  }

  require earlier.is_prefix_of(images), hold_image(filter, region, run.first, done, earlier)
  require if region.has(piece.to) and not is_at_rest {
    any image in images {
      image.first == region.cell(piece.to) and image.size == piece.size
    }
  }

  claim hold_image(filter, region, run.first, done + piece.size, images)

  prove every state: State {
    if hums_in(filter, region, state)
        and run.first + done <= region.cell(state) < run.first + done + piece.size {
      hold(region, images, filter.step(state).state)
    }
  } by {
    prove region.uses(state)
    prove filter.can_hold(piece.from)
    carries_step_together(filter, piece.from, state)
    hum_goes_on(filter, region, state)
    prove region.has(piece.to)
  }
}
