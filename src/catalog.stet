// The cycles that a partial search has met, which it will meet again and again.
import ./cycle { Cycle }
import ./filter { State }
import ./level
import ./stepper { Cursor, Stepper }

// It's quicker to go round a shorter cycle again than to put posts along it.
const long_period = 4096
const max_entries = 1 << 15

const post_spacing = 16

pub type Catalog {
  names: Set<State> = Set(),       // Each cycle's start, and other states that runs have ended at.
  posts: Map<State, Int> = Map(),  // Evenly spaced states of long cycles, with their periods.
}

pub fn Catalog.new() -> Catalog { Catalog {} }

// Returns the cycle that `member` is on, unless it's been met before or is the filter at rest.
pub fn Catalog.add(edit self, stepper: Stepper, member: State, period: Int) -> Cycle? {
  require period >= 1
  claim if result is some(found) { found.is_true_of(stepper.filter) }

  if period == 1 and level.rests(stepper.filter).has(member.outputs[0]) { return none }
  if @names.has(member) { return none }
  if period >= long_period and @period_ahead(stepper, member) is not none { return none }
  start = cycle.greatest_state(stepper, member, period)
  is_new = @names.add(start)
  if @names.size < max_entries { @names.add(member) }
  if not is_new { return none }
  if period >= long_period and @posts.size + period / post_spacing < max_entries {
    var cursor = Cursor.at(start)
    for position in 0..period {
      if position % post_spacing == 0 { @posts[cursor.state()] = period }
      cursor = stepper.next(cursor)
    }
  }

  found = cycle.replay(stepper.filter, start, period)
  if found.peak() > 0 { found } else { none }  // A clipped output can rest while its carry moves.
}

pub fn Catalog.has_long_cycles(self) -> Bool { not @posts.is_empty() }

// Returns the period of a long cycle, if a run from this state is on it within `post_spacing`
// steps.
pub fn Catalog.period_ahead(self, stepper: Stepper, state: State) -> Int? {
  var cursor = Cursor.at(state)
  for _ in 0..post_spacing {
    if @posts.get(cursor.state()) is some(period) { return period }
    cursor = stepper.next(cursor)
  }

  none
}
