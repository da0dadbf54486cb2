part of cycle

pub proof fn steps_add_up(filter: Filter, start: State, first: Int, more: Int) {
  require first >= 0, more >= 0
  claim state_after(filter, state_after(filter, start, first), more)
    == state_after(filter, start, first + more)
}

// A run that has met its own trail never leaves it.
pub proof fn stays_on_trail(filter: Filter, start: State, length: Int, state: State, more: Int) {
  require is_on_trail(filter, start, length, state_after(filter, start, length))
  require is_on_trail(filter, start, length, state), more >= 0
  claim is_on_trail(filter, start, length, state_after(filter, state, more))

  if more == 0 { return }
  stays_on_trail(filter, start, length, state, more - 1)
  n = place_on_trail(filter, start, length, state_after(filter, state, more - 1))
  prove state_after(filter, start, n + 1) == state_after(filter, state, more)
}

pub spec fn place_on_trail(filter: Filter, start: State, length: Int, state: State) -> Int {
  claim if is_on_trail(filter, start, length, state) {
    0 <= result < length and state_after(filter, start, result) == state
  }

  if length <= 0 or state_after(filter, start, length - 1) == state { return length - 1 }
  place_on_trail(filter, start, length - 1, state)
}

// Each state of a cycle leads to every other, in this many steps.
pub spec fn Cycle.distance(self, filter: Filter, from: State, to: State) -> Int {
  require @is_true_of(filter), @has(filter, from), @has(filter, to)
  claim result >= 0 and state_after(filter, from, result) == to

  first = place_on_trail(filter, @start, @period, from)
  last = place_on_trail(filter, @start, @period, to)
  proof steps_add_up(filter, @start, first, @period - first + last)
  proof steps_add_up(filter, @start, @period, last)
  @period - first + last
}

pub proof fn stays_on_cycle(filter: Filter, cycle: Cycle, state: State, more: Int) {
  require cycle.is_true_of(filter), more >= 0
  claim if cycle.has(filter, state) { cycle.has(filter, state_after(filter, state, more)) }

  prove state_after(filter, cycle.start, 0) == cycle.start

  if cycle.has(filter, state) {
    stays_on_trail(filter, cycle.start, cycle.period, state, more)
  }
}
