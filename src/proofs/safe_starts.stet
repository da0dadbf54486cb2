// Until it first overflows, a run is a History from rest, which its start pushes for a few samples.
// The output that would overflow is in that history too, so it's bounded like the others. The
// history has each output's offset, which is 0 where the input settles.
part of overflow

pub spec fn coefficient(filter: Filter, k: Int) -> Int {
  if 0 <= k < filter.order { filter.taps[k].signed_coefficient() } else { 0 }
}

// What the first `count` starting outputs add to the sum at this sample.
spec fn push(filter: Filter, start: State, count: Int, sample: Int) -> Int {
  if not 0 < count <= max_order { return 0 }
  k = count - 1
  push(filter, start, k, sample)
    + offset(filter, start.outputs[k]) * coefficient(filter, k + sample)
}

spec fn pushes(filter: Filter, start: State, count: Int) -> [Int] {
  range_list(0, max_order).map(sample => push(filter, start, count, sample))
}

// All that a start adds to the first few sums.
spec fn disturbance(filter: Filter, start: State) -> [Int] {
  all = pushes(filter, start, filter.order)
  all.with_item_at(0, all[0] - leak(filter) * carried_in(filter, start))
}

spec fn largest_offset(filter: Filter, start: State) -> Int {
  opaque

  claim result >= 0
    and every k in 0..filter.order { offset(filter, start.outputs[k]).abs() <= result }
  claim any k in 0..filter.order { offset(filter, start.outputs[k]).abs() == result }

  last = filter.order - 1
  max(
    max(offset(filter, start.outputs[0]).abs(), offset(filter, start.outputs[min(1, last)]).abs()),
    max(
      offset(filter, start.outputs[min(2, last)]).abs(),
      offset(filter, start.outputs[last]).abs(),
    ),
  )
}

spec fn is_swell(filter: Filter, response: Response, count: Int, swell: Int) -> Bool {
  swell >= 0 and every start: State {
    response.is_peak(pushes(filter, start, count), largest_offset(filter, start) * swell)
  }
}

proof fn swell_grows(
  filter: Filter,
  response: Response,
  k: Int,
  swell: Int,
  later: [Int],
  peak: Int,
) {
  require 0 <= k < filter.order, is_swell(filter, response, k, swell), response.is_peak(later, peak)
  require later.size == filter.order - k,
    every n in 0..later.size { later[n] == coefficient(filter, k + n) }
  claim is_swell(filter, response, k + 1, swell + peak)

  prove every start: State {
    response.is_peak(pushes(filter, start, k + 1), largest_offset(filter, start) * (swell + peak))
  } by {
    most = largest_offset(filter, start)
    (before, after) = (pushes(filter, start, k), pushes(filter, start, k + 1))
    peaks_add_up(
      response,
      before,
      most * swell,
      later,
      peak,
      offset(filter, start.outputs[k]),
      most,
      after,
    )
  }
}

// The numbers that a safe radius comes from.
spec data Room {
  response: Response,
  middle: Reach,
  reach: Reach,
  first_carry: Int,
  swell: Int,
  radius: Int,
}

spec fn Room.is_enough(self, filter: Filter, starts: Span) -> Bool {
  @response.is_of(filter)
    and leak(filter) >= 1
    and is_middle(filter, @middle, driven(filter))
    and @middle.high <= (starts.low + @radius) * parts
    and (starts.high - @radius) * parts <= @middle.low
    and @response.covers_both(@reach, lost_errors(filter), carried_errors(filter), [1])
    and @response.is_peak(
      [max(-carried_errors(filter).low, carried_errors(filter).high)],
      @first_carry,
    )
    and is_swell(filter, @response, filter.order, @swell)
    and max(-@middle.low, @middle.high)
        + max(-@reach.low, @reach.high)
        + @first_carry
        + @radius * @swell
      <= filter.safe_outputs().high * parts
}

// The first `size` samples of a run.
spec fn run_history(filter: Filter, start: State, size: Int) -> History {
  ages = range_list(0, size)
  History {
    outputs: ages.map(
      age => offset(filter, unbounded_output(filter, state_after(filter, start, size - 1 - age)))
    ),
    lost: ages.map(
      age => leak(filter) * lost_at(filter, state_after(filter, start, size - 1 - age))
    ),
    carried: ages.map(
      age => leak(filter) * carried_out(filter, state_after(filter, start, size - 1 - age))
    ),
    pushes: ages.map(age => at(disturbance(filter, start), size - 1 - age)),
    lost_errors: lost_errors(filter),
    carried_errors: carried_errors(filter),
    unit: leak(filter),
  }
}

pub spec fn is_clear_for(filter: Filter, start: State, samples: Int) -> Bool {
  every n in 0..samples { not filter.step(state_after(filter, start, n)).overflowed }
}

// Each output in a state either came from the run, or is left from its start.
proof fn origin_of_output(filter: Filter, start: State, sample: Int, k: Int) {
  require is_clear_for(filter, start, sample), sample >= 0, 0 <= k < filter.order
  claim state_after(filter, start, sample).outputs[k]
    == if k < sample {
      unbounded_output(filter, state_after(filter, start, sample - 1 - k))
    } else {
      start.outputs[k - sample]
    }

  if sample == 0 { return }
  if k > 0 { origin_of_output(filter, start, sample - 1, k - 1) }
}

// What a tap adds to the sum while it still sees one of the starting outputs.
spec fn left_over(filter: Filter, start: State, sample: Int, k: Int) -> Int {
  if 0 <= sample <= k < filter.order {
    coefficient(filter, k) * offset(filter, start.outputs[k - sample])
  } else {
    0
  }
}

proof fn feedback_splits(
  filter: Filter,
  response: Response,
  start: State,
  size: Int,
  sample: Int,
  k: Int,
) {
  require response.is_of(filter),
    is_clear_for(filter, start, sample),
    0 <= sample < size,
    0 <= k < max_order
  claim bounds.offset_feedback(filter, state_after(filter, start, sample), k)
    == left_over(filter, start, sample, k)
      - at(response.polynomial, k + 1) * at(
        run_history(filter, start, size).outputs,
        size - sample + k,
      )

  if k < filter.order { origin_of_output(filter, start, sample, k) }
}

proof fn disturbance_is_left_over(filter: Filter, start: State, sample: Int) {
  require sample >= 0
  claim at(disturbance(filter, start), sample)
        + (if sample == 0 { leak(filter) * carried_in(filter, start) } else { 0 })
      == left_over(filter, start, sample, 0)
        + left_over(filter, start, sample, 1)
        + left_over(filter, start, sample, 2)
        + left_over(filter, start, sample, 3) by {
    unfold push(filter, start, filter.order, sample) 5
  }
}

proof fn run_obeys(filter: Filter, response: Response, start: State, size: Int, age: Int) {
  require response.is_of(filter),
    filter.can_hold(start),
    is_clear_for(filter, start, size - 1),
    size >= 0,
    age >= 0
  claim run_history(filter, start, size).obeys(response.polynomial, age)

  bounds.leak_is_the_filters(filter, response)
  scaling_keeps_span(lost_errors(filter), 0, leak(filter))
  scaling_keeps_span(carried_errors(filter), 0, leak(filter))
  if age >= size { return }
  sample = size - 1 - age
  feedback_splits(filter, response, start, size, sample, 0)
  feedback_splits(filter, response, start, size, sample, 1)
  feedback_splits(filter, response, start, size, sample, 2)
  feedback_splits(filter, response, start, size, sample, 3)
  disturbance_is_left_over(filter, start, sample)
  state = state_after(filter, start, sample)
  bounds.errors_are_bounded(filter, state)
  bounds.offsets_obey(filter, state)
  scaling_keeps_span(lost_errors(filter), lost_at(filter, state), leak(filter))
  scaling_keeps_span(carried_errors(filter), carried_out(filter, state), leak(filter))
  if sample > 0 {
    bounds.steps_without_overflow(filter, state_after(filter, start, sample - 1))
  }
}

proof fn small_output_fits(filter: Filter, sum: Int) {
  require rounded_sum(filter, sum).abs() <= filter.safe_outputs().high
  claim not overflows_at(filter, sum)

  if filter.accumulator_bits is some(bits) {
    shift = filter.sum_fraction_bits()
    product_is_bounded(
      rounded_sum(filter, sum),
      1 << shift,
      (1 << (bits - shift - 1)) - 1,
      1 << shift,
    )
  }
}

proof fn offset_is_in_radius(filter: Filter, middle: Reach, radius: Int, output: Int) {
  require leak(filter) >= 1, is_middle(filter, middle, driven(filter))
  require middle.high <= (output + radius) * parts, (output - radius) * parts <= middle.low
  claim offset(filter, output).abs() <= leak(filter) * radius
}

proof fn stays_clear(filter: Filter, room: Room, starts: Span, start: State, size: Int) {
  require room.is_enough(filter, starts), is_start_within(filter, start, starts), size >= 0
  claim is_clear_for(filter, start, size)

  if size == 0 { return }
  stays_clear(filter, room, starts, start, size - 1)
  (response, history) = (room.response, run_history(filter, start, size))
  (swell, carry) = (largest_offset(filter, start) * room.swell, carried_in(filter, start))
  peak = swell + leak(filter) * room.first_carry
  prove response.is_peak(disturbance(filter, start), peak) by {
    bounds.errors_are_bounded(filter, start)
    most = max(-carried_errors(filter).low, carried_errors(filter).high)
    peak_holds_for_less(response, most, room.first_carry, carry)
    peaks_add_up(
      response,
      pushes(filter, start, filter.order),
      swell,
      [carry],
      room.first_carry,
      -leak(filter),
      leak(filter),
      disturbance(filter, start),
    )
  }

  prove every age in 0..size + 1 + response.memory() {
    history.obeys(response.polynomial, age)
  } by {
    run_obeys(filter, response, start, size, age)
  }

  prove every age in 0..size + 1 { response.absorbs([1], history.pushes, age, peak) } by {
    peak_is_absorbed(response, disturbance(filter, start), peak, history.pushes, age)
  }

  prove weigh([1], history.outputs, size) == 0
  stays_in_reach(response, history, [1], size + 1, 0, room.reach, peak)
  prove every k in 0..filter.order {
    offset(filter, start.outputs[k]).abs() <= leak(filter) * room.radius
  } by {
    offset_is_in_radius(filter, room.middle, room.radius, start.outputs[k])
  }

  prove largest_offset(filter, start) <= leak(filter) * room.radius
  spread = room.radius * room.swell + room.first_carry
  prove peak <= leak(filter) * spread
  last = state_after(filter, start, size - 1)
  output = unbounded_output(filter, last)
  prove weigh([1], history.outputs, 0) == at(history.outputs, 0)
  prove at(history.outputs, 0) == offset(filter, output)
  prove history.unit == leak(filter)
  prove room.reach.low * leak(filter) - peak
    <= offset(filter, output) * parts
    <= room.reach.high * leak(filter) + peak
  bounds.leak_divides_out(
    filter,
    room.middle,
    driven(filter),
    room.reach.low - spread,
    output,
    room.reach.high + spread,
  )
  small_output_fits(filter, exact_sum(filter, last))
}

proof fn room_makes_safe(filter: Filter, room: Room, starts: Span) {
  require room.is_enough(filter, starts)
  claim is_safe(filter, starts)

  prove every start: State {
    every time: Time {
      if is_start_within(filter, start, starts) {
        not filter.step(state_after(filter, start, time.samples)).overflowed
      }
    }
  } by {
    stays_clear(filter, room, starts, start, max(time.samples, 0) + 1)
    prove state_after(filter, start, time.samples)
      == state_after(filter, start, max(time.samples, 0))
  }
}
