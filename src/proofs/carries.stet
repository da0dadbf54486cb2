part of carries

spec fn Run.has(self, cell: Int) -> Bool { @first <= cell < @first + @size }

spec fn Run.spans(self, other: Run) -> Bool {
  @first <= other.first and other.first + other.size <= @first + @size
}

spec fn Run.is_in_row(self, row_size: Int) -> Bool {
  row_size >= 1 and @first >= 0 and @first + @size <= (@first / row_size + 1) * row_size
}

spec fn are_in_rows(runs: [Run], row_size: Int) -> Bool {
  every run in runs { run.is_in_row(row_size) }
}

spec fn hold(region: Region, runs: [Run], state: State) -> Bool {
  any run in runs { run.has(region.cell(state)) }
}

spec fn hold_hums(filter: Filter, region: Region, runs: [Run]) -> Bool {
  every state: State {
    if hums_in(filter, region, state) { hold(region, runs, state) }
  }
}

spec fn are_images_in_rows(images: [Image], row_size: Int) -> Bool {
  every image in images { image.run.is_in_row(row_size) }
}

spec fn drift_of(filter: Filter, state: State) -> Int {
  next = filter.step(state).state
  if next.outputs == state.outputs { next.carry - state.carry } else { 0 }
}

spec fn hold_cell(images: [Image], cell: Int, drift: Int) -> Bool {
  any image in images { image.run.has(cell) and image.drift == drift }
}

// An image has the state's next one, and says how that step drifts.
spec fn hold_step(filter: Filter, region: Region, images: [Image], state: State) -> Bool {
  hold_cell(images, region.cell(filter.step(state).state), drift_of(filter, state))
}

spec fn hold_arrivals(filter: Filter, region: Region, images: [Image]) -> Bool {
  every state: State {
    if hums_in(filter, region, state) { hold_step(filter, region, images, state) }
  }
}

// The images hold the next state of each hum that's in these cells.
spec fn hold_image(filter: Filter, region: Region, first: Int, size: Int, images: [Image]) -> Bool {
  every state: State {
    if hums_in(filter, region, state) and first <= region.cell(state) < first + size {
      hold_step(filter, region, images, state)
    }
  }
}

proof fn rows_hold_hums(filter: Filter, region: Region, count: Int, runs: [Run]) {
  spec size = region.carries.high - region.carries.low + 1

  require region.is_for(filter), region.has_cells(count), runs.size == count / size
  require every k, run in runs { run.first == k * size and run.size == size }

  claim are_in_rows(runs, size) and hold_hums(filter, region, runs)

  prove every state: State {
    if region.has(state) { hold(region, runs, state) }
  } by {
    row_is_counted(region, filter, state, count)
    prove runs[region.row(state)].has(region.cell(state))
  }
}

// The member is as far from `first` in its carry as in its cell.
spec fn follows(region: Region, member: State, first: State, cell: Int) -> Bool {
  member.outputs == first.outputs and member.carry - first.carry == region.cell(member) - cell
}

proof fn members_follow_the_first(region: Region, run: Run) {
  require run.is_in_row(region.carries.high - region.carries.low + 1)
  claim every member: State {
    if region.uses(member) and run.has(region.cell(member)) {
      any first: State {
        region.uses(first)
          and region.cell(first) == run.first
          and follows(region, member, first, run.first)
      }
    }
  } by {
    start = State { ..member, carry: member.carry - (region.cell(member) - run.first) }
    outputs_decide_the_row(region, member, start)
  }
}

proof fn held_sum_grows(filter: Filter, sum: Int, more: Int) {
  spec shift = filter.sum_fraction_bits()
  spec held = held_sum(filter, sum)

  require 0 <= more <= filter.rounding.room(leftover_of(filter.rounding, held, shift), shift)

  claim meaning.whole_for(filter, sum + more) == meaning.whole_for(filter, sum)
  claim leftover_of(filter.rounding, held_sum(filter, sum + more), shift)
    == leftover_of(filter.rounding, held, shift) + more

  room_rounds_the_same(filter.rounding, held, shift, more)
  bits = filter.accumulator_bits else return
  if meaning.fits(held + more, bits) {
    meaning.wrap_is_unique(sum + more, bits, meaning.turns(sum, bits))
    return
  }

  // The sum was rounded up to the accumulator's end, and now it wraps and is rounded down to there.
  meaning.wrap_is_unique(sum + more, bits, meaning.turns(sum, bits) + 1)
  end = 1 << (bits - shift - 1)
  room_reaches_round(filter.rounding, held, shift, more, end)
}

proof fn room_reaches_round(
  how: rounding.Rounding,
  value: Int,
  shift: rounding.Shift,
  more: Int,
  end: Int,
) {
  spec unit = 1 << shift

  require end >= 1, value < end * unit <= value + more
  require more <= how.room(leftover_of(how, value, shift), shift)

  claim rounded(how, value, shift) == end
  claim rounded(how, value + more - 2 * end * unit, shift) == -end
}

// A carry can grow by its room, and only the next carry grows with it.
pub proof fn carries_step_together(filter: Filter, from: State, later: State) {
  spec next = filter.step(from).state
  spec more = later.carry - from.carry

  require filter.carries_error, later.outputs == from.outputs
  require 0 <= more <= filter.rounding.room(next.carry, filter.sum_fraction_bits())

  claim filter.step(later).state.outputs == next.outputs
  claim filter.step(later).state.carry == next.carry + more

  held_sum_grows(filter, exact_sum(filter, from), more)
}

proof fn rest_is_for_good(filter: Filter, state: State, samples: Int) {
  require filter.can_hold(state), is_rest(filter, state, filter.step(state).state)

  spec later = state_after(filter, state, samples)
  claim later.outputs == state.outputs and is_rest(filter, later, filter.step(later).state)

  if samples <= 0 { return }
  rest_is_for_good(filter, state, samples - 1)
  rest_goes_on(filter, state_after(filter, state, samples - 1))
}

proof fn rest_goes_on(filter: Filter, state: State) {
  spec next = filter.step(state).state

  require filter.can_hold(state), is_rest(filter, state, next)

  claim is_rest(filter, next, filter.step(next).state)

  if next.carry == state.carry { return }

  (shift, rail) = (filter.sum_fraction_bits(), state.outputs[0])
  sum = exact_sum(filter, State { outputs: state.outputs })
  prove exact_sum(filter, state) == sum + state.carry
  pinned_sum_is_held(filter, state.outputs, state.carry)
  pinned_sum_is_held(filter, state.outputs, next.carry)
  if rail == filter.outputs().high {
    stays_above(filter.rounding, shift, rail, sum, state.carry)
  } else {
    stays_below(filter.rounding, shift, rail, sum, state.carry)
  }
}

proof fn pinned_sum_is_held(filter: Filter, outputs: [i32; 4], carry: Int) {
  require level.pins(filter, outputs), filter.carries().low <= carry <= filter.carries().high

  spec sum = exact_sum(filter, State { outputs }) + carry
  claim held_sum(filter, sum) == sum
  claim meaning.whole_for(filter, sum) == meaning.rounded_sum(filter, sum)

  bits = filter.accumulator_bits else return
  shift = filter.sum_fraction_bits()
  prove sum.abs() + (1 << shift) < 1 << (bits - 1)
  shift_of_sum(bits - shift - 1, shift)
  prove meaning.fits(meaning.rounded_sum(filter, sum), bits - shift)
}

// A sum that's past a rail by itself still reaches it with what the last one left over.
proof fn stays_above(
  how: rounding.Rounding,
  shift: rounding.Shift,
  rail: Int,
  sum: Int,
  carry: Int,
) {
  require 1 <= rail <= rounded(how, sum + carry, shift), sum > rail * (1 << shift)
  claim rounded(how, sum + leftover_of(how, sum + carry, shift), shift) >= rail
}

proof fn stays_below(
  how: rounding.Rounding,
  shift: rounding.Shift,
  rail: Int,
  sum: Int,
  carry: Int,
) {
  require rounded(how, sum + carry, shift) <= rail <= -1, sum < rail * (1 << shift)
  claim rounded(how, sum + leftover_of(how, sum + carry, shift), shift) <= rail
}

// A hum's state is no state of rest, and has such a state on each side.
pub spec fn goes_on(filter: Filter, region: Region, state: State) -> Bool {
  next = filter.step(state).state
  region.has(next) and not is_rest(filter, state, next) and any before: State {
    hums_in(filter, region, before) and filter.step(before).state == state
  }
}

proof fn hum_goes_on(filter: Filter, region: Region, state: State) {
  require hums_in(filter, region, state)
  claim goes_on(filter, region, state)

  prove every cycle: Cycle {
    if lies_in(filter, region, cycle) and cycle.peak() > 0 and cycle.has(filter, state) {
      goes_on(filter, region, state)
    }
  } by {
    cycle_goes_on(filter, region, cycle, state)
  }
}

pub proof fn cycle_goes_on(filter: Filter, region: Region, cycle: Cycle, state: State) {
  require lies_in(filter, region, cycle), cycle.peak() > 0, cycle.has(filter, state)
  claim goes_on(filter, region, state)

  stays_on_cycle(filter, cycle, state, 1)
  place = place_on_trail(filter, cycle.start, cycle.period, state)
  before = state_after(filter, cycle.start, (if place == 0 { cycle.period } else { place }) - 1)
  prove cycle.has(filter, before) and filter.step(before).state == state
  prove hums_in(filter, region, before)
  if is_rest(filter, state, filter.step(state).state) {
    prove every n in 0..cycle.period {
      state_after(filter, cycle.start, n).outputs == state.outputs
    } by {
      rest_is_for_good(
        filter,
        state,
        cycle.distance(filter, state, state_after(filter, cycle.start, n)),
      )
    }
  }
}

proof fn hum_steps_to_hum(filter: Filter, region: Region, state: State) {
  require hums_in(filter, region, state)
  claim hums_in(filter, region, filter.step(state).state)

  prove every cycle: Cycle {
    if lies_in(filter, region, cycle) and cycle.peak() > 0 and cycle.has(filter, state) {
      cycle.has(filter, filter.step(state).state)
    }
  } by {
    stays_on_cycle(filter, cycle, state, 1)
  }
}

proof fn images_hold_hums(filter: Filter, region: Region, runs: [Run], images: [Image]) {
  require hold_hums(filter, region, runs)
  require every run in runs { hold_image(filter, region, run.first, run.size, images) }
  claim hold_arrivals(filter, region, images)
}

proof fn runs_of_images_hold_hums(filter: Filter, region: Region, images: [Image], runs: [Run]) {
  require hold_arrivals(filter, region, images)
  require runs.size == images.size, every k, image in images { runs[k] == image.run }
  claim hold_hums(filter, region, runs)

  prove every state: State {
    if hums_in(filter, region, state) { hold(region, runs, state) }
  } by {
    hum_goes_on(filter, region, state)
  }
}

// The row has an entry at this place or before it.
spec fn enters_by(entries: Map<Int, Int>, row: Int, place: Int) -> Bool {
  Int.min_value() <= row <= Int.max_value() and entries.get(row) is some(entry) and entry <= place
}

spec fn Image.is_entered(
  self,
  entries: Map<Int, Int>,
  direction: Direction,
  row_size: Int,
) -> Bool {
  require row_size >= 1

  first_place = if direction == 1 { @run.first } else { -(@run.first + @run.size - 1) }
  @drifts(direction) or enters_by(entries, @run.first / row_size, first_place)
}

// Go back along a hum for as long as it drifted. It can't have done so for ever.
proof fn hum_was_entered(
  filter: Filter,
  region: Region,
  images: [Image],
  direction: Direction,
  entries: Map<Int, Int>,
  state: State,
) {
  spec row_size = region.carries.high - region.carries.low + 1

  require hums_in(filter, region, state), hold_arrivals(filter, region, images)
  require row_size >= 1, are_images_in_rows(images, row_size)
  require every image in images { image.is_entered(entries, direction, row_size) }

  claim enters_by(entries, region.row(state), direction * region.cell(state))

  decreases if direction == 1 {
    state.carry - region.carries.low
  } else {
    region.carries.high - state.carry
  }

  hum_goes_on(filter, region, state)
  cell_is_in_row(region, state)
  prove every before: State {
    if hums_in(filter, region, before) and filter.step(before).state == state {
      enters_by(entries, region.row(state), direction * region.cell(state))
    }
  } by {
    if before.outputs == state.outputs and direction * (state.carry - before.carry) > 0 {
      hum_was_entered(filter, region, images, direction, entries, before)
    } else {
      prove every image in images {
        if image.run.has(region.cell(state)) and image.drift == drift_of(filter, before) {
          enters_by(entries, region.row(state), direction * region.cell(state))
        }
      } by {
        run_has_one_row(image.run, region.cell(state), row_size)
      }
    }
  }
}

proof fn run_has_one_row(run: Run, cell: Int, row_size: Int) {
  require run.is_in_row(row_size), run.has(cell)
  claim cell / row_size == run.first / row_size
}

// The image has this cell, and can't be cut back past it.
spec fn Image.needs(
  self,
  cell: Int,
  entries: Map<Int, Int>,
  direction: Direction,
  row_size: Int,
) -> Bool {
  row_size >= 1 and @run.has(cell) and enters_by(entries, @run.first / row_size, direction * cell)
}

spec fn Image.is_kept_in(
  self,
  kept: [Image],
  entries: Map<Int, Int>,
  direction: Direction,
  row_size: Int,
) -> Bool {
  every cell in @run.first..@run.first + @run.size {
    if @needs(cell, entries, direction, row_size) { hold_cell(kept, cell, @drift) }
  }
}

proof fn trimming_keeps_arrivals(
  filter: Filter,
  region: Region,
  images: [Image],
  direction: Direction,
  entries: Map<Int, Int>,
  kept: [Image],
) {
  spec row_size = region.carries.high - region.carries.low + 1

  require hold_arrivals(filter, region, images), row_size >= 1, are_images_in_rows(images, row_size)
  require every image in images { image.is_entered(entries, direction, row_size) }
  require every image in images { image.is_kept_in(kept, entries, direction, row_size) }

  claim hold_arrivals(filter, region, kept)

  prove every state: State {
    if hums_in(filter, region, state) { hold_step(filter, region, kept, state) }
  } by {
    next = filter.step(state).state
    hum_steps_to_hum(filter, region, state)
    hum_was_entered(filter, region, images, direction, entries, next)
    cell_is_in_row(region, next)
    (cell, drift) = (region.cell(next), drift_of(filter, state))
    prove every image in images {
      if image.run.has(cell) and image.drift == drift { hold_cell(kept, cell, drift) }
    } by {
      cell_is_kept(image, direction, entries, kept, row_size, cell)
    }
  }
}

proof fn cell_is_kept(
  image: Image,
  direction: Direction,
  entries: Map<Int, Int>,
  kept: [Image],
  row_size: Int,
  cell: Int,
) {
  require image.run.is_in_row(row_size), image.run.has(cell)
  require image.is_kept_in(kept, entries, direction, row_size)
  require enters_by(entries, cell / row_size, direction * cell)
  claim hold_cell(kept, cell, image.drift)
}

// Part of a run that rounds alike. Its first state steps from `from` to `to`.
spec data Piece { from: State, to: State, size: Int }

proof fn piece_is_held(
  stepper: Stepper,
  region: Region,
  run: Run,
  done: Int,
  piece: Piece,
  earlier: [Image],
  images: [Image],
) {
  spec filter = stepper.filter
  spec is_at_rest = is_rest(filter, piece.from, piece.to)

  require region.is_for(filter), filter.carries_error, stepper.has_stepped(piece.from, piece.to)
  require if filter.can_hold(piece.from) {
    piece.size <= filter.rounding.room(piece.to.carry, filter.sum_fraction_bits()) + 1
  }

  require every member: State {
    if region.uses(member)
        and run.first + done <= region.cell(member) < run.first + done + piece.size {
      region.uses(piece.from) and follows(region, member, piece.from, run.first + done)
    }
  }

  require earlier.is_prefix_of(images), hold_image(filter, region, run.first, done, earlier)
  require if region.has(piece.to) and not is_at_rest {
    any image in images {
      image.run.first == region.cell(piece.to)
        and image.run.size == piece.size
        and image.drift
          == if piece.to.outputs == piece.from.outputs {
            piece.to.carry - piece.from.carry
          } else {
            0
          }
    }
  }

  claim hold_image(filter, region, run.first, done + piece.size, images)

  prove every state: State {
    if hums_in(filter, region, state)
        and run.first + done <= region.cell(state) < run.first + done + piece.size {
      hold_step(filter, region, images, state)
    }
  } by {
    prove region.uses(state)
    prove filter.can_hold(piece.from)
    carries_step_together(filter, piece.from, state)
    hum_goes_on(filter, region, state)
    prove region.has(piece.to)
  }
}
