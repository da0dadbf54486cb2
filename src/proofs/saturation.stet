// The argument in src/saturation.stet. Over a run of n samples, z has n times the filter's
// fraction bits, so z and u are scaled up by that much to keep them whole. The input's part of z
// never changes, so it's taken out of the outputs instead, which scales them by the leak too.
part of saturation

spec data Damping { filter: Filter, response: Response, m: Int, middle: Reach, reach: Reach }

spec fn Damping.one(self) -> Int { 1 << @filter.fraction_bits }

spec fn Damping.form(self) -> Form {
  Form { one: @one(), c1: coefficient(@filter, 0), c2: coefficient(@filter, 1), m: @m }
}

// This is what `dies_out` has checked.
spec fn Damping.holds(self) -> Bool {
  @filter.order <= 2
    and @filter.overflow == :saturate
    and (if @filter.accumulator_bits is some(bits) {
      holds_steady_sums(@filter, bits)
    } else {
      true
    })
    and @response.is_of(@filter)
    and @form().is_stable()
    and @response.covers_both(@reach, lost_errors(@filter), carried_errors(@filter), [
      parts,
      0,
      -@m,
    ])
    and leak(@filter) >= 1
    and is_middle(@filter, @middle, driven(@filter) * (parts - @m))
    and max(-@middle.low, @middle.high) + max(-@reach.low, @reach.high)
      < clearance(@filter, @m) * parts
}

// The coefficients are in units of 1 / `one`, and m is in parts.
spec data Form { one: Int, c1: Int, c2: Int, m: Int }

spec fn Form.is_stable(self) -> Bool {
  @one >= 1
    and @c1.abs() + @c2 <= @one
    and 0 <= @m <= parts
    and @c2 * parts + @m * @one >= 0
    and (@c2 < 0 or @m == 0)
}

spec fn Form.before_weight(self) -> Int { @c2 * parts + @m * @one - 2 * @m * @c2 }

spec fn Form.latest_weight(self) -> Int { @before_weight() + (parts - @m) * @c1.abs() }

spec fn Form.total_weight(self) -> Int {
  @latest_weight().abs() + @before_weight().abs() + (2 * @m * @c1).abs()
}

spec fn Form.energy(self, latest: Int, before: Int) -> Int {
  @latest_weight() * latest * latest
    + @before_weight() * before * before
    - 2 * @m * @c1 * latest * before
}

proof fn square_is_not_negative(weight: Int, value: Int) {
  require weight >= 0
  claim weight * value * value >= 0
}

proof fn line_is_not_negative(slope: Int, offset: Int, low: Int, x: Int, high: Int) {
  require low <= x <= high, slope * low + offset >= 0, slope * high + offset >= 0
  claim slope * x + offset >= 0
}

// The energy is linear in c1 and in m, and is a sum of squares at the ends of their ranges.
proof fn energy_is_not_negative(form: Form, u: Int, before: Int) {
  require form.is_stable()
  claim form.energy(u, before) >= 0

  Form { one, c1, c2, m } = form
  square_is_not_negative(form.before_weight(), u)
  if c2 >= 0 { return }

  (q, w) = (-c2, if c1 < 0 { -before } else { before })
  square_is_not_negative(1, one * u - q * w)
  square_is_not_negative(1, q * (u - w))
  square_is_not_negative(one * (one + q), u - w)
  by_m = q * u * u + (one + 2 * q) * w * w - 2 * (one + q) * u * w
  rest = parts * (one * u * u - q * w * w)
  line_is_not_negative(by_m, one * rest, q * parts, m * one, one * parts)
  prove by_m * m + rest >= 0
  by_c1 = (parts - m) * u * u - 2 * m * u * w
  line_is_not_negative(by_c1, form.before_weight() * (u * u + w * w), 0, c1.abs(), one + q)
}

proof fn energy_is_bounded(form: Form, latest: Int, before: Int, most: Int) {
  require latest.abs() <= most, before.abs() <= most
  claim form.energy(latest, before) <= form.total_weight() * most * most

  term_is_bounded(form.latest_weight(), latest, latest, most)
  term_is_bounded(form.before_weight(), before, before, most)
  term_is_bounded(2 * form.m * form.c1, latest, before, most)
}

proof fn term_is_bounded(weight: Int, a: Int, b: Int, most: Int) {
  require a.abs() <= most, b.abs() <= most
  claim (weight * a * b).abs() <= weight.abs() * most * most

  product_is_bounded(a, b, most, most)
}

// The two sides differ by three squares.
proof fn energy_grows_by_no_more(form: Form, u: Int, u1: Int, u2: Int) {
  require form.is_stable()
  claim form.energy(u, u1) - form.energy(u1, u2)
    <= 2 * (form.one * u - form.c1 * u1 - form.c2 * u2) * (parts * u - form.m * u2)

  Form { one, c1, c2, m } = form
  square_is_not_negative(c2 * parts + m * one, u - u2)
  square_is_not_negative((parts - m) * (one - c2 - c1.abs()), u)
  if c1 >= 0 {
    square_is_not_negative((parts - m) * c1, u - u1)
  } else {
    square_is_not_negative((m - parts) * c1, u + u1)
  }
}

// The exact filter's outputs under these errors, times `one` for each of them.
spec fn Form.driven_by(self, errors: [Int]) -> [Int] {
  claim result.size == errors.size

  if errors.size == 0 { return [] }
  older = @driven_by(errors[1..])
  latest = @one.power(older.size) * errors[0] + @c1 * at(older, 0) + @c2 * at(older, 1)
  [latest] + older.map(z => @one * z)
}

proof fn driving_is_exact(form: Form, errors: [Int], age: Int) {
  require age >= 0

  spec z = form.driven_by(errors)
  claim form.one * at(z, age) - form.c1 * at(z, age + 1) - form.c2 * at(z, age + 2)
    == form.one.power(errors.size) * at(errors, age)

  if errors.size == 0 { return }
  older = form.driven_by(errors[1..])
  prove at(z, age + 1) == form.one * at(older, age)
    and at(z, age + 2) == form.one * at(older, age + 1)
  if age > 0 { driving_is_exact(form, errors[1..], age - 1) }
}

// A run from `start`, which has `size` states.
spec data Run { damping: Damping, start: State, size: Int }

spec fn Run.holds(self) -> Bool {
  @damping.holds() and @damping.filter.can_hold(@start) and @size >= 1
}

spec fn Run.state(self, sample: Int) -> State { state_after(@damping.filter, @start, sample) }

spec fn Run.scale(self) -> Int {
  claim result >= 1

  @damping.one().power(max(@size, 0))
}

spec fn Run.unit(self) -> Int {
  claim if leak(@damping.filter) >= 1 { result >= @scale() }

  @scale() * leak(@damping.filter)
}

// These two are the errors of the step that led to a state.
spec fn Run.lost(self, sample: Int) -> Int {
  if sample < 1 { 0 } else { lost_at(@damping.filter, @state(sample - 1)) }
}

spec fn Run.carried(self, sample: Int) -> Int {
  if sample < 0 { 0 } else { carried_in(@damping.filter, @state(sample)) }
}

spec fn Run.error(self, sample: Int) -> Int {
  @lost(sample) + @carried(sample) - @carried(sample - 1)
}

spec fn Run.errors(self) -> [Int] {
  range_list(0, @size).map(age => leak(@damping.filter) * @error(@size - 1 - age))
}

spec fn Run.z(self, sample: Int) -> Int {
  opaque

  at(@damping.form().driven_by(@errors()), @size - 1 - sample)
}

spec fn Run.history_of_z(self) -> History {
  History {
    outputs: @damping.form().driven_by(@errors()),
    lost: range_list(0, @size).map(age => @unit() * @lost(@size - 1 - age)),
    carried: range_list(0, @size).map(age => @unit() * @carried(@size - 1 - age)),
    pushes: [],
    lost_errors: lost_errors(@damping.filter),
    carried_errors: carried_errors(@damping.filter),
    unit: @unit(),
  }
}

proof fn z_follows_errors(run: Run, sample: Int) {
  require run.size >= 1, sample < run.size

  spec form = run.damping.form()
  claim form.one * run.z(sample) - form.c1 * run.z(sample - 1) - form.c2 * run.z(sample - 2)
    == run.unit() * run.error(sample)

  driving_is_exact(form, run.errors(), run.size - 1 - sample)
  prove at(run.errors(), run.size - 1 - sample) == leak(run.damping.filter) * run.error(sample)
}

proof fn z_obeys(run: Run, age: Int) {
  require run.holds(), age >= 0
  claim run.history_of_z().obeys(run.damping.response.polynomial, age)

  (filter, history, sample) = (run.damping.filter, run.history_of_z(), run.size - 1 - age)
  z_follows_errors(run, sample)
  bounds.errors_are_bounded(filter, run.state(sample))
  bounds.errors_are_bounded(filter, run.state(sample - 1))
  prove at(history.lost, age) == run.unit() * run.lost(sample)
  prove at(history.carried, age) == run.unit() * run.carried(sample)
  prove at(history.carried, age + 1) == run.unit() * run.carried(sample - 1)
  prove weigh(run.damping.response.polynomial, history.outputs, age)
      == run.unit() * run.error(sample) by {
    cases filter.order
  }

  scaling_keeps_span(lost_errors(filter), run.lost(sample), run.unit())
  scaling_keeps_span(carried_errors(filter), run.carried(sample), run.unit())
}

proof fn z_is_in_reach(run: Run, sample: Int) {
  require run.holds(), 0 <= sample < run.size

  spec damping = run.damping
  claim damping.reach.low * run.unit()
    <= (parts * run.z(sample) - damping.m * run.z(sample - 2)) * parts
    <= damping.reach.high * run.unit()

  (response, history, weights) = (damping.response, run.history_of_z(), [parts, 0, -damping.m])
  prove every age in 0..run.size + 1 + response.memory() {
    history.obeys(response.polynomial, age)
  } by {
    z_obeys(run, age)
  }

  prove every age in 0..run.size + 1 { response.absorbs(weights, [], age, 0) } by {
    no_push_adds_nothing(response, weights, age)
  }

  prove every age in run.size..run.size + 1 + response.memory() {
    weigh(weights, history.outputs, age) == 0
  }

  prove weigh(weights, history.outputs, run.size) == 0
  now = run.size - 1 - sample
  stays_in_reach(response, history, weights, run.size + 1, now, damping.reach, 0)
}

// This is u, for the output that's `k` samples old.
spec fn Run.u(self, sample: Int, k: Int) -> Int {
  require 0 <= k < max_order

  @scale() * offset(@damping.filter, @state(sample).outputs[k]) - @z(sample - k)
}

spec fn Run.energy(self, sample: Int) -> Int {
  opaque

  @damping.form().energy(@u(sample, 0), @u(sample, 1))
}

spec fn clipped(filter: Filter, state: State) -> Int {
  unbounded_output(filter, state) - filter.step(state).state.outputs[0]
}

proof fn only_the_word_overflows(damping: Damping, state: State) {
  spec filter = damping.filter
  spec next = filter.step(state).state

  require damping.holds(), filter.can_hold(state)

  claim carried_in(filter, next) == carried_out(filter, state)
  claim filter.step(state).overflowed == (clipped(filter, state) != 0)
  claim if clipped(filter, state) > 0 { next.outputs[0] == filter.outputs().high }
  claim if clipped(filter, state) < 0 { next.outputs[0] == filter.outputs().low }
}

proof fn u_follows_clips(run: Run, sample: Int) {
  require run.holds(), 0 <= sample < run.size - 1

  spec form = run.damping.form()
  claim form.one * run.u(sample + 1, 0) - form.c1 * run.u(sample, 0) - form.c2 * run.u(sample, 1)
    == -form.one * clipped(run.damping.filter, run.state(sample)) * run.unit()

  (filter, state) = (run.damping.filter, run.state(sample))
  only_the_word_overflows(run.damping, state)
  z_follows_errors(run, sample + 1)
  bounds.offsets_obey(filter, state)
  next = offset(filter, run.state(sample + 1).outputs[0])
  prove next
    == offset(filter, unbounded_output(filter, state)) - leak(filter) * clipped(filter, state)
  prove form.one * next
      - form.c1 * offset(filter, state.outputs[0])
      - form.c2 * offset(filter, state.outputs[1])
    == leak(filter) * (run.error(sample + 1) - form.one * clipped(filter, state))
}

// Where the output is clipped, u - m u2 is on that side of zero.
proof fn rail_is_beyond_reach(run: Run, sample: Int) {
  require run.holds(), 0 <= sample < run.size - 1

  spec clip = clipped(run.damping.filter, run.state(sample))
  spec lean = parts * run.u(sample + 1, 0) - run.damping.m * run.u(sample, 1)
  claim (clip <= 0 or lean * parts >= run.unit()) and (clip >= 0 or lean * parts <= -run.unit())

  Damping { filter, m, middle, reach, .. } = run.damping
  (y, y2) = (run.state(sample + 1).outputs[0], run.state(sample).outputs[1])
  only_the_word_overflows(run.damping, run.state(sample))
  z_is_in_reach(run, sample + 1)
  product_is_bounded(m, y2, m, -filter.outputs().low)
  (rail, input) = (parts * y - m * y2, driven(filter) * (parts - m))
  z = parts * run.z(sample + 1) - m * run.z(sample - 1)
  prove lean == run.scale() * (leak(filter) * rail - input) - z
  if clip > 0 {
    leans_outward(run.scale(), leak(filter), rail, input, z, middle.high, reach.high)
  }

  if clip < 0 {
    leans_outward(run.scale(), leak(filter), -rail, -input, -z, -middle.low, -reach.low)
  }
}

proof fn leans_outward(
  scale: Int,
  leaks: Int,
  rail: Int,
  input: Int,
  z: Int,
  middle: Int,
  reach: Int,
) {
  require scale >= 1, leaks >= 1, middle + reach < rail * parts
  require input * parts <= middle * leaks, z * parts <= reach * (scale * leaks)
  claim (scale * (leaks * rail - input) - z) * parts >= scale * leaks
}

proof fn cost_of_a_clip(one: Int, unit: Int, clip: Int, lean: Int) {
  require one >= 1, unit >= 1, clip >= 1, lean * parts >= unit
  claim one * clip * unit * lean * parts >= unit * unit
}

proof fn clipping_costs_energy(run: Run, sample: Int) {
  require run.holds(), 0 <= sample < run.size - 1

  spec filter = run.damping.filter
  spec cost = if filter.step(run.state(sample)).overflowed { run.unit() * run.unit() } else { 0 }
  claim run.energy(sample + 1) * parts + cost <= run.energy(sample) * parts

  (form, u, u1, u2) = (run.damping.form(), run.u(sample + 1, 0), run.u(sample, 0), run.u(sample, 1))
  (clip, lean) = (clipped(filter, run.state(sample)), parts * u - form.m * u2)
  prove run.energy(sample + 1) == form.energy(u, u1) by { cases filter.order }
  prove run.energy(sample + 1) - run.energy(sample) <= -2 * form.one * clip * run.unit() * lean by {
    energy_grows_by_no_more(form, u, u1, u2)
    u_follows_clips(run, sample)
  }

  only_the_word_overflows(run.damping, run.state(sample))
  rail_is_beyond_reach(run, sample)
  if clip > 0 { cost_of_a_clip(form.one, run.unit(), clip, lean) }
  if clip < 0 { cost_of_a_clip(form.one, run.unit(), -clip, -lean) }
}

spec fn overflow_count(filter: Filter, start: State, samples: Int) -> Int {
  claim result >= 0 and (result > 0 or is_clear_for(filter, start, samples))

  if samples <= 0 { return 0 }
  overflow_count(filter, start, samples - 1)
    + Int(filter.step(state_after(filter, start, samples - 1)).overflowed)
}

proof fn clips_are_paid_for(run: Run, samples: Int) {
  require run.holds(), 0 <= samples < run.size

  spec clips = overflow_count(run.damping.filter, run.start, samples)
  claim run.energy(samples) * parts + clips * run.unit() * run.unit() <= run.energy(0) * parts

  if samples == 0 { return }
  clips_are_paid_for(run, samples - 1)
  clipping_costs_energy(run, samples - 1)
}

// No run starts with u further from zero than this.
spec fn Damping.max_first_u(self) -> Int { (1 << 32) + driven(@filter).abs() }

proof fn first_u_is_bounded(run: Run) {
  require run.holds()
  claim max(run.u(0, 0).abs(), run.u(0, 1).abs()) <= run.damping.max_first_u() * run.unit()

  z_follows_errors(run, 0)
  prove run.z(-1) == 0 and run.z(-2) == 0
  bounds.errors_are_bounded(run.damping.filter, run.start)
  product_is_bounded(run.unit(), run.error(0), run.unit(), 1 << 31)
  product_is_bounded(1, run.z(0), run.damping.one(), run.z(0).abs())
  offset_is_bounded(run.damping.filter, run.scale(), run.start.outputs[0])
  offset_is_bounded(run.damping.filter, run.scale(), run.start.outputs[1])
}

proof fn offset_is_bounded(filter: Filter, scale: Int, output: i32) {
  require scale >= 1, leak(filter) >= 1

  spec unit = scale * leak(filter)
  claim (scale * offset(filter, output)).abs() <= ((1 << 31) + driven(filter).abs()) * unit

  // The offset has two parts, which are the output's and the input's.
  product_is_bounded(unit, output, unit, 1 << 31)
  product_is_bounded(scale, driven(filter), unit, driven(filter).abs())
}

spec fn Damping.max_clips(self) -> Int {
  @form().total_weight() * @max_first_u() * @max_first_u() * parts
}

proof fn clips_run_out(damping: Damping, start: State, samples: Int) {
  require damping.holds(), damping.filter.can_hold(start), samples >= 0

  spec clips = overflow_count(damping.filter, start, samples)
  claim clips <= damping.max_clips()

  run = Run { damping, start, size: samples + 1 }
  (form, unit) = (damping.form(), run.unit())
  prove run.energy(0) * parts <= damping.max_clips() * unit * unit by {
    first_u_is_bounded(run)
    energy_is_bounded(form, run.u(0, 0), run.u(0, 1), damping.max_first_u() * unit)
  }

  energy_is_not_negative(form, run.u(samples, 0), run.u(samples, 1))
  clips_are_paid_for(run, samples)
  square_divides_out(clips, damping.max_clips(), unit)
}

proof fn square_divides_out(less: Int, more: Int, unit: Int) {
  require unit >= 1, less * unit * unit <= more * unit * unit
  claim less <= more
}

proof fn counts_add_up(filter: Filter, start: State, first: Int, more: Int) {
  require first >= 0, more >= 0
  claim overflow_count(filter, start, first + more)
    == overflow_count(filter, start, first)
      + overflow_count(filter, state_after(filter, start, first), more)

  if more == 0 { return }
  counts_add_up(filter, start, first, more - 1)
  steps_add_up(filter, start, first, more - 1)
}

proof fn cycle_overflows_each_lap(filter: Filter, cycle: Cycle, laps: Int) {
  require cycle.is_true_of(filter), cycle.overflows, laps >= 0
  claim overflow_count(filter, cycle.start, laps * cycle.period) >= laps

  if laps == 0 { return }
  cycle_overflows_each_lap(filter, cycle, laps - 1)
  counts_add_up(filter, cycle.start, cycle.period, (laps - 1) * cycle.period)
}

proof fn damping_stops_cycles(damping: Damping) {
  spec filter = damping.filter

  require damping.holds()

  claim no_cycle_overflows(filter)

  laps = max(damping.max_clips(), 0) + 1
  prove every cycle: Cycle {
    if cycle.is_true_of(filter) and filter.can_hold(cycle.start) { not cycle.overflows }
  } by {
    clips_run_out(damping, cycle.start, laps * cycle.period)
    if cycle.overflows { cycle_overflows_each_lap(filter, cycle, laps) }
  }
}
