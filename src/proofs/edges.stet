part of edges

spec fn hold(stacks: [Stack], state: State) -> Bool {
  any stack in stacks { stack.has(state) }
}

spec fn room_of(filter: Filter, carry: Int) -> Int {
  if not filter.carries().low <= carry <= filter.carries().high { return 0 }
  filter.rounding.room(carry, filter.sum_fraction_bits())
}

spec fn edge_above(filter: Filter, carry: Int) -> Int { carry + room_of(filter, carry) }

spec fn is_moving_in(filter: Filter, region: Region, state: State) -> Bool {
  region.has(state) and not level.is_rest(filter, state, filter.step(state).state)
}

// The run comes back to its start, and neither rests nor leaves the region on the way.
spec fn repeats_after(filter: Filter, region: Region, start: State, period: Int) -> Bool {
  period >= 1
    and filter.can_hold(start)
    and state_after(filter, start, period) == start
    and every n in 0..period { is_moving_in(filter, region, state_after(filter, start, n)) }
}

spec fn repeats(filter: Filter, region: Region, start: State) -> Bool {
  opaque

  any period: Int { repeats_after(filter, region, start, period) }
}

// The state repeats, and so does each one above it, up to an edge.
spec fn is_stacked(filter: Filter, region: Region, state: State) -> Bool {
  filter.can_hold(state) and region.has(state) and every above: State {
    if above.outputs == state.outputs
        and state.carry <= above.carry <= edge_above(filter, state.carry) {
      repeats(filter, region, above)
    }
  }
}

// A run has taken some steps without coming back, and its landmark is a state that it has been in.
spec fn is_under_way(
  filter: Filter,
  start: State,
  steps: Int,
  now: State,
  landmark: State,
) -> Bool {
  now == state_after(filter, start, steps)
    and is_on_trail(filter, start, steps + 1, landmark)
    and every n in 1..steps + 1 { state_after(filter, start, n) != start }
}

proof fn run_ends_or_goes_on(
  filter: Filter,
  region: Region,
  start: State,
  steps: Int,
  now: State,
  landmark: State,
) {
  spec next = filter.step(now).state

  require steps >= 0
  require if filter.can_hold(start) { is_under_way(filter, start, steps, now, landmark) }

  claim if repeats(filter, region, start) {
    filter.can_hold(start)
      and is_moving_in(filter, region, now)
      and region.has(next)
      and (next == start or next != landmark)
  }

  prove every period: Int {
    if repeats_after(filter, region, start, period) {
      is_moving_in(filter, region, now) and region.has(next) and (next == start or next != landmark)
    }
  } by {
    run_goes_round(filter, region, start, period, steps, landmark)
  }
}

proof fn run_goes_round(
  filter: Filter,
  region: Region,
  start: State,
  period: Int,
  steps: Int,
  landmark: State,
) {
  spec now = state_after(filter, start, steps)
  spec next = state_after(filter, start, steps + 1)

  require steps >= 0,
    repeats_after(filter, region, start, period),
    is_under_way(filter, start, steps, now, landmark)

  claim is_moving_in(filter, region, now)
    and region.has(next)
    and (next == start or next != landmark)

  prove state_after(filter, start, 0) == start
  if next == start or next != landmark { return }

  // From its landmark it would have come back sooner than it did.
  place = place_on_trail(filter, start, steps + 1, landmark)
  second = state_after(filter, start, 1)
  steps_add_up(filter, start, 1, steps)
  steps_add_up(filter, start, 1, place - 1)
  steps_add_up(filter, start, 1, period - 1)
  stays_on_trail(filter, second, steps, second, period - 1)
  steps_add_up(filter, start, 1, place_on_trail(filter, second, steps, start))
}

// A run whose carries all have room is followed, at that distance, by the run from above its start.
proof fn runs_rise_together(filter: Filter, start: State, above: State, samples: Int) {
  spec more = above.carry - start.carry

  require filter.carries_error,
    filter.can_hold(start),
    above.outputs == start.outputs,
    more >= 0,
    samples >= 0
  require every n in 0..samples + 1 { more <= room_of(filter, state_after(filter, start, n).carry) }

  claim state_after(filter, above, samples).outputs == state_after(filter, start, samples).outputs
  claim state_after(filter, above, samples).carry
    == state_after(filter, start, samples).carry + more

  if samples == 0 { return }
  runs_rise_together(filter, start, above, samples - 1)
  prove more <= room_of(filter, state_after(filter, start, samples).carry)
  carries_step_together(
    filter,
    state_after(filter, start, samples - 1),
    state_after(filter, above, samples - 1),
  )
}

proof fn hum_rises(filter: Filter, region: Region, start: State, period: Int, above: State) {
  spec more = above.carry - start.carry

  require region.is_for(filter), filter.carries_error, repeats_after(filter, region, start, period)
  require above.outputs == start.outputs, more >= 0
  require every n in 0..period + 1 { more <= room_of(filter, state_after(filter, start, n).carry) }

  claim repeats(filter, region, above)

  prove filter.can_hold(above)
  runs_rise_together(filter, start, above, period)
  prove every n in 0..period { is_moving_in(filter, region, state_after(filter, above, n)) } by {
    runs_rise_together(filter, start, above, n)
    runs_rise_together(filter, start, above, n + 1)
    prove is_moving_in(filter, region, state_after(filter, start, n))
  }
}

// Of a run's first states, this is the place of one whose carry has the least room.
spec fn tightest(filter: Filter, start: State, count: Int) -> Int {
  claim if count >= 1 { 0 <= result < count }
  claim every n in 0..count {
    room_of(filter, state_after(filter, start, result).carry)
      <= room_of(filter, state_after(filter, start, n).carry)
  }

  if count <= 1 { return 0 }
  earlier = tightest(filter, start, count - 1)
  last_room = room_of(filter, state_after(filter, start, count - 1).carry)
  if last_room < room_of(filter, state_after(filter, start, earlier).carry) {
    count - 1
  } else {
    earlier
  }
}

proof fn none_is_tighter(filter: Filter, cycle: Cycle, member: State) {
  require cycle.has(filter, member)

  spec place = tightest(filter, cycle.start, cycle.period)
  claim room_of(filter, state_after(filter, cycle.start, place).carry)
    <= room_of(filter, member.carry)
}

proof fn hum_is_stacked(filter: Filter, region: Region, cycle: Cycle) {
  spec place = tightest(filter, cycle.start, cycle.period)
  spec state = state_after(filter, cycle.start, place)

  require region.is_for(filter),
    filter.carries_error,
    lies_in(filter, region, cycle),
    cycle.peak() > 0

  claim cycle.has(filter, state) and is_stacked(filter, region, state)

  prove cycle.has(filter, state)
  steps_add_up(filter, cycle.start, place, cycle.period)
  steps_add_up(filter, cycle.start, cycle.period, place)
  prove every n in 0..cycle.period + 1 {
    is_moving_in(filter, region, state_after(filter, state, n))
      and room_of(filter, state.carry) <= room_of(filter, state_after(filter, state, n).carry)
  } by {
    stays_on_cycle(filter, cycle, state, n)
    cycle_goes_on(filter, region, cycle, state_after(filter, state, n))
    none_is_tighter(filter, cycle, state_after(filter, state, n))
  }

  prove repeats_after(filter, region, state, cycle.period)
  prove every above: State {
    if above.outputs == state.outputs
        and state.carry <= above.carry <= edge_above(filter, state.carry) {
      repeats(filter, region, above)
    }
  } by {
    hum_rises(filter, region, state, cycle.period, above)
  }
}

proof fn row_starts_at(filter: Filter, region: Region, row: Int) {
  require region.is_for(filter)
  claim every state: State {
    if filter.can_hold(state) and region.has(state) and region.row(state) == row {
      any first: State {
        region.uses(first)
          and first.outputs == state.outputs
          and region.cell(first) == row * (region.carries.high - region.carries.low + 1)
      }
    }
  } by {
    start = State { ..state, carry: region.carries.low }
    cell_is_in_row(region, state)
    outputs_decide_the_row(region, state, start)
    prove region.uses(start)
  }
}

proof fn stacks_hold_hums(filter: Filter, region: Region, count: Int, found: [Stack]) {
  require region.is_for(filter), filter.carries_error, region.has_cells(count)
  require every state: State {
    if is_stacked(filter, region, state)
        and region.row(state) < count / (region.carries.high - region.carries.low + 1) {
      hold(found, state)
    }
  }

  claim every cycle: Cycle {
    if lies_in(filter, region, cycle) and cycle.peak() > 0 {
      any state: State { cycle.has(filter, state) and hold(found, state) }
    }
  } by {
    member = state_after(filter, cycle.start, tightest(filter, cycle.start, cycle.period))
    hum_is_stacked(filter, region, cycle)
    row_is_counted(region, filter, member, count)
  }
}
