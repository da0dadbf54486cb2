// Cycles of states. The searches only point to them: each is replayed here before it's reported.
part proofs/cycle

import ./filter { Filter, State }
import ./level { distance }
import ./stepper { Cursor, Stepper }
import ./meaning

pub type Cycle {
  pub readonly start: State,
  pub readonly period: Int,
  pub readonly low: i32,  // These are its least and greatest outputs.
  pub readonly high: i32,
  pub readonly overflows: Bool,
  peak: Int,
}
  claim @low <= @high and @peak >= 0

// Returns the cycle that `member` has to be on. It starts at its greatest state, so it's the same
// for any member.
pub fn Cycle.through(stepper: Stepper, member: State, period: Int) -> Cycle {
  require period >= 1
  claim result.is_true_of(stepper.filter) and result.period == period
  claim if stepper.filter.can_hold(member) {
    is_on_trail(stepper.filter, member, period, result.start)
  }

  replay(stepper.filter, greatest_state(stepper, member, period), period)
}

pub fn greatest_state(stepper: Stepper, member: State, period: Int) -> State {
  require period >= 1
  spec filter = stepper.filter
  claim if filter.can_hold(member) { is_on_trail(filter, member, period, result) }

  var cursor = Cursor.at(member), greatest = member, high = cursor.y1
  for seen in 1..period {
    invariant if filter.can_hold(member) {
      cursor.state() == state_after(filter, member, seen - 1)
        and is_on_trail(filter, member, seen, greatest)
    }

    cursor = stepper.next(cursor)
    if cursor.y1 >= high {
      (greatest, high) = (max(greatest, cursor.state()), cursor.y1)
    }
  }

  greatest
}

// Returns the cycle that starts at `start`, and panics unless there is one with this period.
// It takes the plain step, so it also checks the quick ones that the searches take.
pub fn replay(filter: Filter, start: State, period: Int) -> Cycle {
  require period >= 1
  claim result.is_true_of(filter) and result.start == start and result.period == period

  var state = start, low = start.outputs[0], high = start.outputs[0], overflows = false
  for done in 0..period {
    invariant state == state_after(filter, start, done)

    if done > 0 and state == start { panic("a search overstated a cycle's period") }
    low = min(low, state.outputs[0])
    high = max(high, state.outputs[0])
    step = filter.step(state)
    state = step.state
    overflows = overflows or step.overflowed
  }

  if state != start { panic("a search found a cycle that doesn't close") }
  Cycle { start, period, low, high, overflows, peak: level.peak(filter, low, high) }
}

pub spec fn state_after(filter: Filter, start: State, samples: Int) -> State {
  claim if filter.can_hold(start) { filter.can_hold(result) }

  if samples <= 0 { start } else { filter.step(state_after(filter, start, samples - 1)).state }
}

pub spec fn output_after(filter: Filter, start: State, samples: Int) -> Int {
  state_after(filter, start, samples).outputs[0]
}

// The state is among the first `length` of a run.
pub spec fn is_on_trail(filter: Filter, start: State, length: Int, state: State) -> Bool {
  any n in 0..length { state_after(filter, start, n) == state }
}

pub spec fn Cycle.has(self, filter: Filter, state: State) -> Bool {
  is_on_trail(filter, @start, @period, state)
}

// It returns exactly to its start after its period and no sooner. It stays within its range and
// reaches both ends, and it's put down to overflow just if one of its steps overflows.
pub spec fn Cycle.is_true_of(self, filter: Filter) -> Bool {
  @period >= 1
    and @peak == level.peak_of(filter, @low, @high)
    and state_after(filter, @start, @period) == @start
    and every n in 1..@period { state_after(filter, @start, n) != @start }
    and every n in 0..@period { @low <= output_after(filter, @start, n) <= @high }
    and any n in 0..@period { output_after(filter, @start, n) == @low }
    and any n in 0..@period { output_after(filter, @start, n) == @high }
    and @overflows == any n in 0..@period { filter.step(state_after(filter, @start, n)).overflowed }
}

// Returns the furthest that the output gets from the level, rounded up, or 0 if it's at rest.
pub fn Cycle.peak(self) -> Int { @peak }

// A cycle is a hum unless its output stays at one value that's less than 1 from the level.
pub proof fn only_rest_has_no_peak(filter: Filter, cycle: Cycle) {
  require cycle.is_true_of(filter), meaning.leak(filter) > 0

  spec first = cycle.start.outputs[0]
  spec is_steady = every n in 0..cycle.period { output_after(filter, cycle.start, n) == first }
  claim (cycle.peak() == 0) == (is_steady and meaning.is_near_level(filter, first))

  level.rests_are_near_the_level(filter, first)
}

pub proof fn peak_is_reached_and_never_passed(filter: Filter, cycle: Cycle) {
  require cycle.is_true_of(filter), cycle.peak() > 0
  claim any n in 0..cycle.period {
    distance(filter, output_after(filter, cycle.start, n)) == cycle.peak()
  }

  claim every n in 0..cycle.period {
    distance(filter, output_after(filter, cycle.start, n)) <= cycle.peak()
  }
}

fn Cycle.size_key(self) -> (Int, Int, State) { (@peak(), Int(@high) - @low, @start) }

// Counts the cycles that a search finds, and keeps only the largest, since there can be millions.
pub type Tally {
  room: Int where it >= 1,
  kept: List<Cycle> = [],  // This is pruned to `room` whenever it has twice that many.
  pub readonly count: Int = 0,
  pub readonly stuck_count: Int = 0,  // This many of them hold one output for ever.
  pub readonly peak: Int = 0,
}
  claim @count >= 0 and @peak >= 0 and (@count == 0) == (@peak == 0)
  claim every cycle in @kept { cycle.peak() <= @peak }
  claim @count == 0 or any cycle in @kept { cycle.peak() == @peak }

pub spec fn Tally.keeps(self, cycle: Cycle) -> Bool { @kept.has(cycle) }

pub fn Tally.new(room: Int) -> Tally { Tally { room } }

// A cycle with no peak is the filter at rest, whatever it carries, and isn't counted.
pub fn Tally.add(edit self, cycle: Cycle) {
  claim @peak == max(old @peak, cycle.peak())
  claim @count == old @count + Int(cycle.peak() > 0)
  claim every other in @kept { other == cycle or (old self).keeps(other) }

  if cycle.peak() == 0 { return }
  @count += 1
  @stuck_count += Int(cycle.low == cycle.high)
  @peak = max(@peak, cycle.peak())
  @kept.push(cycle)
  if @kept.size / 2 >= @room { @kept = @largest() }
}

// Returns as many cycles as there's room for, with the largest first.
pub fn Tally.largest(self) -> List<Cycle> {
  // The peak that's reported is that of the first cycle that's listed.
  claim if @count > 0 { result.size > 0 and result[0].peak() == @peak }
  claim every cycle in result { @keeps(cycle) }

  @kept.sorted_by(cycle => cycle.size_key()).last_items(@room).reversed()
}
