// Walks from a sweep's seeds to their cycles, and marks each state that it visits by a bit.
part proofs/walker

import ./bitmap { Bitmap }
import ./cycle {
  Cycle, is_on_trail, place_on_trail, state_after, stays_on_cycle, stays_on_trail, steps_add_up,
}
import ./filter { Filter, State }
import ./region { Region, no_cell_is_shared }
import ./stepper { Cursor, Stepper }

pub type Walker {
  stepper: Stepper,
  region: Region,
  visited: Bitmap,
  found: ProofOnly<List<Cycle>> = proof_only([]),  // These are all that its walks have returned.
}
  claim @region.order == @stepper.filter.order
  // A cycle in the region has been found once and is all marked, or else no walk has touched it.
  claim every cycle: Cycle {
    if lies_in(@stepper.filter, @region, cycle) {
      is_accounted_for(@stepper.filter, @region, @visited, @found, cycle)
    }
  }

pub fn Walker.new(stepper: Stepper, region: Region) -> Walker {
  require region.order == stepper.filter.order
  claim result.stepper.filter == stepper.filter and result.region == region and result.found == []

  Walker { stepper, region, visited: Bitmap.new(region.count()) }
}

// Returns the cycle that the seed leads to within the region, unless an earlier walk has found it.
pub fn Walker.walk_from(edit self, seed: State) -> Cycle? {
  require @stepper.filter.can_hold(seed)
  spec filter = (old @stepper).filter
  claim @stepper.filter == filter and @region == old @region
  claim if result is some(cycle) {
    cycle.is_true_of(filter) and @found == old @found + [cycle]
  } else {
    @found == old @found
  }

  // One seed on a cycle is enough, whatever walks came before.
  claim every cycle: Cycle {
    if lies_in(filter, @region, cycle) and cycle.has(filter, seed) {
      times_found(filter, @found, cycle) == 1
    }
  }

  spec before = @visited
  spec earlier = @found
  (reached, length) = walk(@stepper, @region, seed, edit @visited)
  if reached is some(cycle) { @found = proof_only(@found + [cycle]) }
  prove every cycle: Cycle {
    if lies_in(filter, @region, cycle) {
      is_accounted_for(filter, @region, @visited, @found, cycle)
        and (times_found(filter, @found, cycle) == 1 or not cycle.has(filter, seed))
    }
  } by {
    walk_keeps_account(
      Walk { filter, region: @region, seed, length, before, after: @visited, reached },
      earlier,
      cycle,
    )
  }

  reached
}

pub spec fn lies_in(filter: Filter, region: Region, cycle: Cycle) -> Bool {
  cycle.is_true_of(filter)
    and filter.can_hold(cycle.start)
    and every n in 0..cycle.period { region.has(state_after(filter, cycle.start, n)) }
}

spec fn times_found(filter: Filter, found: [Cycle], cycle: Cycle) -> Int {
  found.count(other => cycle.has(filter, other.start))
}

spec fn is_accounted_for(
  filter: Filter,
  region: Region,
  visited: Bitmap,
  found: [Cycle],
  cycle: Cycle,
) -> Bool {
  opaque

  times = times_found(filter, found, cycle)
  times <= 1 and every state: State {
    if cycle.has(filter, state) { is_marked(region, visited, state) == (times == 1) }
  }
}

spec fn is_marked(region: Region, visited: Bitmap, state: State) -> Bool {
  cell = region.cell(state)
  region.has(state) and Int.min_value() <= cell <= Int.max_value() and visited.has(cell)
}

// A walk goes on until it leaves the region or meets a marked state. So the first walk to touch a
// cycle goes all the way round it and meets its own trail, and no later one does.
inline fn walk(
  stepper: Stepper,
  region: Region,
  seed: State,
  edit visited: Bitmap,
) -> (Cycle?, Int) {
  spec filter = stepper.filter
  proved require filter.can_hold(seed), region.order == filter.order
  claim Walk {
    filter,
    region,
    seed,
    length: result.1,
    before: old visited,
    after: visited,
    reached: result.0,
  }.is_true()

  start = Cursor.at(seed)
  var cursor = start, length = 0
  loop {
    invariant length >= 0 and cursor.state() == state_after(filter, seed, length)
    invariant has_marked_trail(filter, region, seed, length, old visited, visited)

    spec marked = visited
    cell = region.index_of(cursor.state()) else return (none, length)
    if not visited.mark(cell) { break }
    proof mark_extends_trail(filter, region, seed, length, old visited, marked, visited)
    cursor = stepper.next(cursor)
    length += 1
  }

  entry = steps_to(stepper, start, cursor, length) else return (none, length)
  (Cycle.through(stepper, cursor.state(), length - entry), length)
}

// Looks for `target` among the first `length` states of a walk. One bit can't say which walk marked
// a state, and repeating the walk costs no memory, however long it was.
inline fn steps_to(stepper: Stepper, start: Cursor, target: Cursor, length: Int) -> Int? {
  proved require stepper.filter.can_hold(start.state())
  claim (result is not none) == is_on_trail(stepper.filter, start.state(), length, target.state())

  var cursor = start
  for steps in 0..length {
    invariant cursor.state() == state_after(stepper.filter, start.state(), steps - 1)
    invariant not is_on_trail(stepper.filter, start.state(), steps, target.state())

    if steps > 0 { cursor = stepper.next(cursor) }
    prove cursor.state() == state_after(stepper.filter, start.state(), steps)
    if cursor == target { return steps }
  }

  none
}
