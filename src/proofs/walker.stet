part of walker

// One walk, with the marks before and after it.
spec data Walk {
  filter: Filter,
  region: Region,
  seed: State,
  length: Int,
  before: Bitmap,
  after: Bitmap,
  reached: Cycle?,
}

spec fn Walk.end(self) -> State { state_after(@filter, @seed, @length) }

spec fn Walk.passed(self, state: State) -> Bool { is_on_trail(@filter, @seed, @length, state) }

spec fn Walk.was_marked(self, state: State) -> Bool { is_marked(@region, @before, state) }

spec fn Walk.is_true(self) -> Bool {
  @length >= 0
    and @filter.can_hold(@seed)
    and has_marked_trail(@filter, @region, @seed, @length, @before, @after)
    and (not @region.has(@end()) or is_marked(@region, @after, @end()))
    and (@reached is not none) == @passed(@end())
    and if @reached is some(cycle) {
      cycle.is_true_of(@filter) and is_on_trail(@filter, @end(), cycle.period, cycle.start)
    }
}

// The trail's states had no marks, and they're just the ones that have gained one.
spec fn has_marked_trail(
  filter: Filter,
  region: Region,
  seed: State,
  length: Int,
  before: Bitmap,
  after: Bitmap,
) -> Bool {
  every state: State {
    if is_on_trail(filter, seed, length, state) {
      is_marked(region, after, state) and not is_marked(region, before, state)
    } else if filter.can_hold(state) {
      is_marked(region, after, state) == is_marked(region, before, state)
    }
  }
}

proof fn mark_extends_trail(
  filter: Filter,
  region: Region,
  seed: State,
  length: Int,
  before: Bitmap,
  marked: Bitmap,
  after: Bitmap,
) {
  spec end = state_after(filter, seed, length)

  require length >= 0, filter.can_hold(seed), region.order == filter.order
  require has_marked_trail(filter, region, seed, length, before, marked)
  require not is_marked(region, marked, end), is_marked(region, after, end)
  require every cell: Int {
    after.has(cell) == (cell == region.cell(end) or marked.has(cell))
  }

  claim has_marked_trail(filter, region, seed, length + 1, before, after)

  prove every state: State {
    if filter.can_hold(state) and region.has(state) and region.cell(state) == region.cell(end) {
      state == end
    }
  } by {
    no_cell_is_shared(region, state, end)
  }
}

proof fn walk_keeps_account(taken: Walk, found: [Cycle], cycle: Cycle) {
  spec filter = taken.filter
  spec now = if taken.reached is some(reached) { found + [reached] } else { found }

  require taken.is_true(), lies_in(filter, taken.region, cycle)
  require is_accounted_for(filter, taken.region, taken.before, found, cycle)

  claim is_accounted_for(filter, taken.region, taken.after, now, cycle)
  claim if cycle.has(filter, taken.seed) { times_found(filter, now, cycle) == 1 }

  prove every state: State {
    if cycle.has(filter, state) {
      taken.passed(state) == (cycle.has(filter, taken.end()) and taken.passed(taken.end()))
    }
  } by {
    passes_all_or_none(taken, cycle, state)
  }

  // A walk that starts on the cycle ends on it.
  stays_on_cycle(filter, cycle, taken.seed, taken.length)
  if taken.reached is some(reached) {
    onward = place_on_trail(filter, taken.end(), reached.period, reached.start)
    stays_on_trail(filter, taken.seed, taken.length, taken.end(), onward)
    stays_on_cycle(filter, cycle, taken.end(), onward)
  }
}

proof fn passes_all_or_none(taken: Walk, cycle: Cycle, state: State) {
  spec filter = taken.filter

  require taken.is_true(), lies_in(filter, taken.region, cycle), cycle.has(filter, state)
  require if cycle.has(filter, taken.end()) {
    taken.was_marked(state) == taken.was_marked(taken.end())
  }

  claim taken.passed(state) == (cycle.has(filter, taken.end()) and taken.passed(taken.end()))

  if taken.passed(state) {
    place = place_on_trail(filter, taken.seed, taken.length, state)
    steps_add_up(filter, taken.seed, place, taken.length - place)
    stays_on_cycle(filter, cycle, state, taken.length - place)
  } else if cycle.has(filter, taken.end()) and taken.passed(taken.end()) {
    onward = cycle.distance(filter, taken.end(), state)
    stays_on_trail(filter, taken.seed, taken.length, taken.end(), onward)
  }
}
