// The cycles that a partial search has met, which it will meet again and again.
import ./cycle { Cycle }
import ./filter { State }
import ./lanes { Cursor, Stepper }

// It's quicker to go round a shorter cycle again than to remember its states.
const long_period = 4096
const max_members = 1 << 15

pub type Catalog {
  names: Set<State> = Set(),  // This has each cycle's start, and other states that runs ended at.
  periods: Map<State, Int> = Map(),  // This has every state of the first few long cycles.
}

pub fn Catalog.new() -> Catalog { Catalog {} }

// Returns the cycle that `member` is on, unless it's been met before or is the filter at rest.
pub fn Catalog.add(edit self, stepper: Stepper, member: State, period: Int) -> Cycle? {
  require period >= 1

  if period == 1 and member.is_within(0) { return none }
  if @names.has(member) or (period >= long_period and @periods.has(member)) { return none }
  start = cycle.greatest_state(stepper, member, period)
  is_new = @names.add(start)
  if @names.size < max_members { @names.add(member) }
  if not is_new { return none }
  if long_period <= period <= max_members - @periods.size {
    var cursor = Cursor.at(start)
    for _ in 0..period {
      @periods[cursor.state()] = period
      cursor = stepper.next(cursor)
    }
  }

  cycle.replay(stepper.filter, start, period)
}

pub fn Catalog.has_long_cycles(self) -> Bool { not @periods.is_empty() }

// Returns the period of the long cycle that a state is known to be on.
pub fn Catalog.period_at(self, state: State) -> Int? { @periods.get(state) }
