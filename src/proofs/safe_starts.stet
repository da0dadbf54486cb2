// Until it first overflows, a run is a History from rest, which its start pushes for a few samples.
// The output that would overflow is in that history too, so it's bounded like the others.
part of overflow

spec fn coefficient(filter: Filter, k: Int) -> Int {
  if 0 <= k < filter.order { filter.taps[k].signed_coefficient() } else { 0 }
}

// What the first `count` starting outputs add to the sum at this sample.
spec fn push(filter: Filter, start: State, count: Int, sample: Int) -> Int {
  if not 0 < count <= max_order { return 0 }
  k = count - 1
  push(filter, start, k, sample) + start.outputs[k] * coefficient(filter, k + sample)
}

spec fn pushes(filter: Filter, start: State, count: Int) -> [Int] {
  range_list(0, max_order).map(sample => push(filter, start, count, sample))
}

// All that a start adds to the first few sums.
spec fn disturbance(filter: Filter, start: State) -> [Int] {
  all = pushes(filter, start, filter.order)
  all.with_item_at(0, all[0] - carried_in(filter, start))
}

spec fn largest_output(start: State) -> Int {
  [y1, y2, y3, y4] = start.outputs
  max(max(Int(y1).abs(), Int(y2).abs()), max(Int(y3).abs(), Int(y4).abs()))
}

spec fn is_swell(filter: Filter, gains: Response, count: Int, swell: Int) -> Bool {
  swell >= 0 and every start: State {
    gains.is_peak(pushes(filter, start, count), largest_output(start) * swell)
  }
}

proof fn swell_grows(filter: Filter, gains: Response, k: Int, swell: Int, later: [Int], peak: Int) {
  require 0 <= k < filter.order, is_swell(filter, gains, k, swell), gains.is_peak(later, peak)
  require later.size == filter.order - k,
    every n in 0..later.size { later[n] == coefficient(filter, k + n) }
  claim is_swell(filter, gains, k + 1, swell + peak)

  prove every start: State {
    gains.is_peak(pushes(filter, start, k + 1), largest_output(start) * (swell + peak))
  } by {
    most = largest_output(start)
    (before, after) = (pushes(filter, start, k), pushes(filter, start, k + 1))
    response.peaks_add_up(gains, before, most * swell, later, peak, start.outputs[k], most, after)
  }
}

// The numbers that a safe radius comes from.
spec data Room {
  gains: Response,
  middle: Reach,
  reach: Reach,
  first_carry: Int,
  swell: Int,
  radius: Int,
}

spec fn Room.is_enough(self, filter: Filter) -> Bool {
  @gains.is_of(filter)
    and @gains.covers_both(@reach, lost_errors(filter), carried_errors(filter), [1])
    and @gains.is_peak(
      [max(-carried_errors(filter).low, carried_errors(filter).high)],
      @first_carry,
    )
    and is_swell(filter, @gains, filter.order, @swell)
    and max(-@reach.low, @reach.high) + @first_carry + @radius * @swell
      <= max_safe_output(filter) * parts
}

// The first `size` samples of a run.
spec fn run_history(filter: Filter, start: State, size: Int) -> History {
  ages = range_list(0, size)
  History {
    outputs: ages.map(age => unbounded_output(filter, state_after(filter, start, size - 1 - age))),
    lost: ages.map(age => lost_at(filter, state_after(filter, start, size - 1 - age))),
    carried: ages.map(age => carried_out(filter, state_after(filter, start, size - 1 - age))),
    pushes: ages.map(age => at(disturbance(filter, start), size - 1 - age)),
    lost_errors: lost_errors(filter),
    carried_errors: carried_errors(filter),
    unit: 1,
  }
}

spec fn is_clear_for(filter: Filter, start: State, samples: Int) -> Bool {
  every n in 0..samples { not filter.step(state_after(filter, start, n)).overflowed }
}

// Each output in a state either came from the run, or is left from its start.
proof fn origin_of_output(filter: Filter, start: State, sample: Int, k: Int) {
  require is_clear_for(filter, start, sample), sample >= 0, 0 <= k < filter.order
  claim state_after(filter, start, sample).outputs[k]
    == if k < sample {
      unbounded_output(filter, state_after(filter, start, sample - 1 - k))
    } else {
      start.outputs[k - sample]
    }

  if sample == 0 { return }
  if k > 0 { origin_of_output(filter, start, sample - 1, k - 1) }
}

// What a tap adds to the sum while it still sees one of the starting outputs.
spec fn left_over(filter: Filter, start: State, sample: Int, k: Int) -> Int {
  if 0 <= sample <= k < filter.order {
    coefficient(filter, k) * start.outputs[k - sample]
  } else {
    0
  }
}

proof fn feedback_splits(
  filter: Filter,
  gains: Response,
  start: State,
  size: Int,
  sample: Int,
  k: Int,
) {
  require gains.is_of(filter),
    is_clear_for(filter, start, sample),
    0 <= sample < size,
    0 <= k < max_order
  claim bounds.feedback(filter, state_after(filter, start, sample), k)
    == left_over(filter, start, sample, k)
      - at(gains.polynomial, k + 1) * at(
        run_history(filter, start, size).outputs,
        size - sample + k,
      )

  if k < filter.order { origin_of_output(filter, start, sample, k) }
}

proof fn disturbance_is_left_over(filter: Filter, start: State, sample: Int) {
  require sample >= 0
  claim at(disturbance(filter, start), sample)
        + (if sample == 0 { carried_in(filter, start) } else { 0 })
      == left_over(filter, start, sample, 0)
        + left_over(filter, start, sample, 1)
        + left_over(filter, start, sample, 2)
        + left_over(filter, start, sample, 3) by {
    unfold push(filter, start, filter.order, sample) 5
  }
}

proof fn run_obeys(filter: Filter, gains: Response, start: State, size: Int, age: Int) {
  require gains.is_of(filter),
    filter.can_hold(start),
    is_clear_for(filter, start, size - 1),
    size >= 0,
    age >= 0
  claim run_history(filter, start, size).obeys(gains.polynomial, age)

  if age >= size { return }
  sample = size - 1 - age
  feedback_splits(filter, gains, start, size, sample, 0)
  feedback_splits(filter, gains, start, size, sample, 1)
  feedback_splits(filter, gains, start, size, sample, 2)
  feedback_splits(filter, gains, start, size, sample, 3)
  disturbance_is_left_over(filter, start, sample)
  bounds.errors_are_bounded(filter, state_after(filter, start, sample))
  if sample > 0 {
    bounds.steps_without_overflow(filter, state_after(filter, start, sample - 1))
  }
}

proof fn small_output_fits(filter: Filter, sum: Int) {
  require rounded_sum(filter, sum).abs() <= max_safe_output(filter)
  claim not overflows_at(filter, sum)

  if filter.accumulator_bits is some(bits) {
    shift = filter.sum_fraction_bits()
    response.product_is_bounded(
      rounded_sum(filter, sum),
      1 << shift,
      (1 << (bits - shift - 1)) - 1,
      1 << shift,
    )
  }
}

proof fn stays_clear(filter: Filter, room: Room, starts: Span, start: State, size: Int) {
  require room.is_enough(filter), is_start_within(filter, start, starts), size >= 0
  claim is_clear_for(filter, start, size)

  if size == 0 { return }
  stays_clear(filter, room, starts, start, size - 1)
  (gains, history) = (room.gains, run_history(filter, start, size))
  (swell, carry) = (largest_output(start) * room.swell, carried_in(filter, start))
  peak = swell + room.first_carry
  prove gains.is_peak(disturbance(filter, start), peak) by {
    bounds.errors_are_bounded(filter, start)
    most = max(-carried_errors(filter).low, carried_errors(filter).high)
    response.peak_holds_for_less(gains, most, room.first_carry, carry)
    response.peaks_add_up(
      gains,
      pushes(filter, start, filter.order),
      swell,
      [carry],
      room.first_carry,
      -1,
      1,
      disturbance(filter, start),
    )
  }

  prove every age in 0..size + 1 + gains.memory() { history.obeys(gains.polynomial, age) } by {
    run_obeys(filter, gains, start, size, age)
  }

  prove every age in 0..size + 1 { gains.absorbs([1], history.pushes, age, peak) } by {
    response.peak_is_absorbed(gains, disturbance(filter, start), peak, history.pushes, age)
  }

  prove weigh([1], history.outputs, size) == 0
  response.stays_in_reach(gains, history, [1], size + 1, 0, room.reach, peak)
  prove swell <= room.radius * room.swell
  last = state_after(filter, start, size - 1)
  prove weigh([1], history.outputs, 0) == at(history.outputs, 0)
  prove at(history.outputs, 0) == unbounded_output(filter, last)
  prove history.unit == 1
  prove room.reach.low - peak <= unbounded_output(filter, last) * parts <= room.reach.high + peak
  small_output_fits(filter, exact_sum(filter, last))
}

proof fn room_makes_safe(filter: Filter, room: Room, starts: Span) {
  require room.is_enough(filter)
  claim is_safe(filter, starts)

  prove every start: State {
    every time: Time {
      if is_start_within(filter, start, starts) {
        not filter.step(state_after(filter, start, time.samples)).overflowed
      }
    }
  } by {
    stays_clear(filter, room, starts, start, max(time.samples, 0) + 1)
    prove state_after(filter, start, time.samples)
      == state_after(filter, start, max(time.samples, 0))
  }
}
