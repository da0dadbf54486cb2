// The cycles that a partial search has met, which it will meet again and again.
import ./cycle { Cycle }
import ./filter { Filter, State }

// It's quicker to go round a shorter cycle again than to remember its states.
const long_period = 1024
const max_members = 1 << 15

pub type Catalog {
  starts: Set<State> = Set(),
  members: Set<State> = Set(),       // These are the other states that runs have named a cycle by.
  periods: Map<State, Int> = Map(),  // This has every state of the first few long cycles.
}

pub fn Catalog.new() -> Catalog { Catalog {} }

// Returns the cycle that `member` is on, unless it's been met before or is the filter at rest.
pub fn Catalog.add(edit self, filter: Filter, member: State, period: Int) -> Cycle? {
  require period >= 1

  if period == 1 and member.is_within(0) { return none }
  if @starts.has(member) or @members.has(member) or @periods.has(member) { return none }
  start = cycle.greatest_state(filter, member, period)
  if start != member and @members.size < max_members { @members.add(member) }
  if not @starts.add(start) { return none }
  if long_period <= period <= max_members - @periods.size {
    var state = start
    for _ in 0..period {
      @periods[state] = period
      state = filter.step(state).state
    }
  }

  cycle.replay(filter, start, period)
}

pub fn Catalog.has_long_cycles(self) -> Bool { not @periods.is_empty() }

// Returns the period of the long cycle that a state is known to be on.
pub fn Catalog.period_at(self, state: State) -> Int? { @periods.get(state) }
