// Finds the hums of a region that has too many carries to sweep, by following only a few of them.
//
// Add one to each carry of a cycle, and it's still a cycle with the same outputs, unless one of its
// carries is at an *edge*, where it has no room to grow and round the same. So every hum is one of
// a stack of them, and the top one has a state at an edge. A rounding has at most two edges,
// however many carries it has.
part proofs/edges

import ./carries { carries_step_together, cycle_goes_on }
import ./cycle {
  Cycle, is_on_trail, place_on_trail, state_after, stays_on_cycle, stays_on_trail, steps_add_up,
}
import ./filter { Filter, State }
import ./level
import ./region { Region, cell_is_in_row, outputs_decide_the_row, row_is_counted }
import ./stepper { Cursor, Stepper }
import ./walker { lies_in }

// A step here takes about as long as sweeping this many states.
const step_cost = 16

// A hum's state is walked later, and its mark can take as much memory as this many states' bits.
const mark_cost = 512

// States that are all on hums. They're `top` and those just below it in their carry.
pub data Stack { top: State, size: Int }

spec fn Stack.has(self, state: State) -> Bool {
  state.outputs == @top.outputs and @top.carry - @size < state.carry <= @top.carry
}

// Returns stacks that hold a state of each hum in the region, or none if finding and walking them
// would cost more than a sweep of `max_states` states.
pub fn stacks(stepper: Stepper, region: Region, max_states: Int) -> List<Stack>? {
  require region.is_for(stepper.filter), stepper.filter.carries_error
  spec filter = stepper.filter
  claim if result is some(all) {
    every cycle: Cycle {
      if lies_in(filter, region, cycle) and cycle.peak() > 0 {
        any state: State { cycle.has(filter, state) and hold(all, state) }
      }
    }
  }

  count = try region.size()
  rows = count / region.carries.size()
  if rows > max_states / step_cost { return none }
  edges = edges_of(stepper.filter)
  var found = List<Stack>(), budget = max_states
  for row in 0..rows {
    // A hum's state with the least room is in a stack, if its row is done.
    invariant every state: State {
      if is_stacked(filter, region, state) and region.row(state) < row { hold(found, state) }
    }

    proof row_starts_at(filter, region, row)
    first = region.state_at(row * region.carries.size()) else continue
    for done, carry in edges {
      invariant every state: State {
        if is_stacked(filter, region, state)
            and (region.row(state) < row
              or (region.row(state) == row
                and edges[..done].has(edge_above(filter, state.carry)))) {
          hold(found, state)
        }
      }

      stack = try stack_under(stepper, region, State { ..first, carry }, edit budget)
      if stack.size > 0 { found.push(stack) }
    }
  }

  proof stacks_hold_hums(filter, region, count, found)
  found
}

fn edges_of(filter: Filter) -> List<Int> {
  require filter.carries_error
  claim every carry: Int {
    if filter.carries().has(carry) { result.has(edge_above(filter, carry)) }
  }

  claim every edge in result { filter.carries().has(edge) }

  shift = filter.sum_fraction_bits()
  var edges = List<Int>(), carry = filter.carries().low
  while carry <= filter.carries().high {
    invariant carry >= filter.carries().low and every edge in edges { filter.carries().has(edge) }
    invariant every below in filter.carries().low..carry { edges.has(edge_above(filter, below)) }

    carry += filter.rounding.room(carry, shift)
    edges.push(carry)
    carry += 1
  }

  edges
}

// Goes down from `top` for as long as the states are on hums. Returns none if the budget runs out.
fn stack_under(stepper: Stepper, region: Region, top: State, edit budget: Int) -> Stack? {
  spec filter = stepper.filter
  proved require region.is_for(filter)
  claim if result is some(stack) {
    every state: State {
      if is_stacked(filter, region, state)
          and state.outputs == top.outputs
          and edge_above(filter, state.carry) == top.carry {
        stack.has(state)
      }
    }
  }

  var state = top
  while state.carry >= region.carries.low and try is_on_hum(stepper, region, state, edit budget) {
    state.carry -= 1
  }

  Stack { top, size: top.carry - state.carry }
}

// Follows a run until it comes back, rests, leaves the region or repeats some other state, which it
// sees by Brent's method. Returns none if the budget runs out.
fn is_on_hum(stepper: Stepper, region: Region, state: State, edit budget: Int) -> Bool? {
  spec filter = stepper.filter
  claim if result == false { not repeats(filter, region, state) }

  start = Cursor.at(state)
  var cursor = start, landmark = start, steps = 0
  while budget >= step_cost {
    invariant steps >= 0

    // A state of a hum would come back before it did anything that's answered with false.
    invariant if filter.can_hold(state) {
      is_under_way(filter, state, steps, cursor.state(), landmark.state())
    }

    proof run_ends_or_goes_on(filter, region, state, steps, cursor.state(), landmark.state())
    budget -= step_cost
    steps += 1
    next = stepper.next(cursor)
    if stepper.is_at_rest(cursor, next) or region.index_of(next.state()) is none { return false }
    if next == start {
      budget -= steps * mark_cost
      return if budget >= 0 { true } else { none }
    }

    if next == landmark { return false }
    if steps.is_power_of_two() { landmark = next }
    cursor = next
  }

  none
}
