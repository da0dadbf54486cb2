// Cycles of states. The searches only point to them: each is replayed here before it's reported.
import ./filter { Filter, State }
import ./stepper { Cursor, Stepper }

pub type Cycle {
  pub readonly start: State,
  pub readonly period: Int,
  pub readonly low: i32,  // These are its least and greatest outputs.
  pub readonly high: i32,
  pub readonly overflows: Bool,
}

// Returns the cycle that `member` has to be on. It starts at its greatest state, so it's the same
// for any member.
pub fn Cycle.through(stepper: Stepper, member: State, period: Int) -> Cycle {
  require period >= 1
  claim result.is_true_of(stepper.filter)

  replay(stepper.filter, greatest_state(stepper, member, period), period)
}

pub fn greatest_state(stepper: Stepper, member: State, period: Int) -> State {
  var cursor = Cursor.at(member), greatest = member, high = cursor.y1
  for _ in 1..period {
    cursor = stepper.next(cursor)
    if cursor.y1 >= high {
      (greatest, high) = (max(greatest, cursor.state()), cursor.y1)
    }
  }

  greatest
}

// Returns the cycle that starts at `start`, and panics unless there is one with this period.
// It takes the plain step, so it also checks the quick ones that the searches take.
pub fn replay(filter: Filter, start: State, period: Int) -> Cycle {
  require period >= 1
  claim result.is_true_of(filter)

  var state = start, low = start.outputs[0], high = start.outputs[0], overflows = false
  for done in 0..period {
    invariant state == state_after(filter, start, done)

    if done > 0 and state == start { panic("a search overstated a cycle's period") }
    low = min(low, state.outputs[0])
    high = max(high, state.outputs[0])
    step = filter.step(state)
    state = step.state
    overflows = overflows or step.overflowed
  }

  if state != start { panic("a search found a cycle that doesn't close") }
  Cycle { start, period, low, high, overflows }
}

spec fn state_after(filter: Filter, start: State, samples: Int) -> State {
  if samples <= 0 { start } else { filter.step(state_after(filter, start, samples - 1)).state }
}

// It returns exactly to its start after its period and no sooner, and stays within its range.
spec fn Cycle.is_true_of(self, filter: Filter) -> Bool {
  @period >= 1
    and state_after(filter, @start, @period) == @start
    and every n in 1..@period { state_after(filter, @start, n) != @start }
    and every n in 0..@period { @low <= state_after(filter, @start, n).outputs[0] <= @high }
}

// Returns the furthest that the output gets from zero.
pub fn Cycle.peak(self) -> Int { max(-Int(@low), Int(@high)) }

fn Cycle.size_key(self) -> (Int, Int, State) { (@peak(), Int(@high) - @low, @start) }

// Counts the cycles that a search finds, and keeps only the largest, since there can be millions.
pub type Tally {
  room: Int where it >= 1,
  kept: List<Cycle> = [],  // This is pruned to `room` whenever it has twice that many.
  pub readonly count: Int = 0,
  pub readonly stuck_count: Int = 0,  // This many of them hold one output for ever.
  pub readonly peak: Int = 0,
}

pub fn Tally.new(room: Int) -> Tally { Tally { room } }

// A cycle whose output stays at zero is the filter at rest, whatever it carries, and isn't counted.
pub fn Tally.add(edit self, cycle: Cycle) {
  claim @peak >= old @peak and (cycle.peak() == 0 or @peak == max(old @peak, cycle.peak()))

  if cycle.peak() == 0 { return }
  @count += 1
  @stuck_count += Int(cycle.low == cycle.high)
  @peak = max(@peak, cycle.peak())
  @kept.push(cycle)
  if @kept.size / 2 >= @room { @kept = @largest() }
}

// Returns as many cycles as there's room for, with the largest first.
pub fn Tally.largest(self) -> List<Cycle> {
  @kept.sorted_by(cycle => cycle.size_key()).last_items(@room).reversed()
}
