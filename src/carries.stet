// Narrows a region whose states are mostly carries, by stepping whole runs of them at once.
//
// States that differ only a little in their carry round to the same output, and keep the same
// difference. So a run of carries steps to two or three runs. A cycle steps onto itself, so each
// state of a cycle in the region is still there, however often the region is stepped.
part proofs/carries

import ./cycle { Cycle, place_on_trail, state_after, stays_on_cycle }
import ./filter { Filter, State }
import ./level { is_rest }
import ./meaning { exact_sum, held_sum, wrapped }
import ./region { Region, cell_is_in_row, outputs_decide_the_row, row_is_counted }
import ./rounding { leftover_of, room_rounds_the_same, rounded }
import ./span { Span }
import ./stepper { Cursor, Stepper }
import ./walker { lies_in }

// Stepping a run takes about as long as sifting this many states.
const run_cost = 16

// This many take about a megabyte as boxes.
const few_runs = 1 << 13

// Neighboring cells of the region, which all have the same outputs.
data Run { first: Int, size: Int }

// Returns true if the runs are long, and wouldn't take much more memory than a full bitmap.
pub fn can_narrow(region: Region) -> Bool {
  run_size = region.carries.size()
  run_size >= 2 * run_cost and (run_size >= 4096 or region.count() / run_size <= few_runs)
}

// Returns boxes that hold every state of each cycle in the region, unless it's the filter at rest.
pub fn narrow(stepper: Stepper, region: Region) -> List<Region> {
  require region.is_for(stepper.filter), stepper.filter.carries_error
  spec filter = stepper.filter
  claim every state: State {
    if hums_in(filter, region, state) {
      any box in result { box.uses(state) }
    }
  }

  run_size = region.carries.size()
  var states = region.count(), work = 0
  var runs = List.filled_by(states / run_size, k => Run { first: k * run_size, size: run_size })
  max_runs = max(runs.size, few_runs)
  proof rows_hold_hums(filter, region, states, runs)
  loop {
    invariant are_in_rows(runs, run_size) and hold_hums(filter, region, runs)

    cost = runs.size * run_cost
    runs = merged(stepped(stepper, region, runs), run_size)
    left = runs.sum(run => run.size)
    dropped = replace(edit states, left) - left
    work += cost

    // A slow start is put up with, until it has cost as much as sifting the rest would.
    is_paying = dropped > cost or (dropped > 0 and work < states)
    if not is_paying or runs.size > max_runs { break }
  }

  runs.map(run => box_of(region, run))
}

// The state is on a cycle that stays in the region, and isn't the filter at rest.
pub spec fn hums_in(filter: Filter, region: Region, state: State) -> Bool {
  opaque

  claim if result { filter.can_hold(state) and region.has(state) }

  any cycle: Cycle {
    lies_in(filter, region, cycle) and cycle.peak() > 0 and cycle.has(filter, state)
  }
}

// Returns what the runs step to, apart from states that are outside the region or were at rest.
fn stepped(stepper: Stepper, region: Region, runs: [Run]) -> List<Run> {
  spec filter = stepper.filter
  proved require region.is_for(filter), filter.carries_error
  proved require are_in_rows(runs, region.carries.size()), hold_hums(filter, region, runs)
  claim are_in_rows(result, region.carries.size()) and hold_hums(filter, region, result)

  var images = List<Run>()
  for run in runs { add_image(stepper, region, run, edit images) }

  proof images_hold_hums(filter, region, runs, images)
  images
}

inline fn add_image(stepper: Stepper, region: Region, run: Run, edit images: List<Run>) {
  spec filter = stepper.filter
  proved require region.is_for(filter), filter.carries_error
  proved require run.is_in_row(region.carries.size()), are_in_rows(images, region.carries.size())
  claim are_in_rows(images, region.carries.size()) and (old images).is_prefix_of(images)
  claim hold_image(filter, region, run.first, run.size, images)

  proof members_follow_the_first(region, run)
  start = region.state_at(run.first) else return
  shift = stepper.filter.sum_fraction_bits()
  var cursor = Cursor.at(start), left = run.size
  while left > 0 {
    invariant cursor.state().outputs == start.outputs
      and cursor.carry == start.carry + run.size - left
    invariant left <= run.size and hold_image(filter, region, run.first, run.size - left, images)

    next = stepper.next(cursor)
    size: Size = min(left, stepper.filter.rounding.room(next.carry, shift) + 1)
    is_at_rest = stepper.is_at_rest(cursor, next)
    spec earlier = images
    if not is_at_rest and region.index_of(next.state()) is some(first) {
      proof cell_is_in_row(region, next.state())
      images.push(Run { first, size })
    }

    spec piece = Piece { from: cursor.state(), to: next.state(), size }
    proof piece_is_held(stepper, region, run, run.size - left, piece, earlier, images)
    cursor.carry += size
    left -= size
  }
}

fn merged(take runs: List<Run>, run_size: Int) -> List<Run> {
  proved require run_size >= 1, are_in_rows(runs, run_size)
  claim are_in_rows(result, run_size)
  claim every run in old runs {
    any longer in result { longer.spans(run) }
  }

  runs.sort_by_int(run => run.first)
  spec sorted = runs
  var count = 0
  for k in 0..runs.size {
    invariant 0 <= count <= k and runs.size == sorted.size
    invariant every later in k..runs.size { runs[later] == sorted[later] }
    invariant count == 0 or runs[count - 1].first <= sorted[k - 1].first
    invariant every done in 0..k {
      any kept in 0..count { runs[kept].spans(sorted[done]) }
    }

    run = runs[k]
    if count > 0 and runs[count - 1].joins(run, run_size) {
      edit last = runs[count - 1]
      last.size = max(last.size, run.first + run.size - last.first)
    } else {
      runs[count] = run
      count += 1
    }
  }

  runs.truncate(count)
  runs
}

inline fn Run.joins(self, later: Run, run_size: Int) -> Bool {
  claim if result and run_size >= 1 and @is_in_row(run_size) and later.first >= @first {
    later.first / run_size == @first / run_size
  }

  end = @first + @size
  later.first < end or (later.first == end and end % run_size != 0)
}

fn box_of(region: Region, run: Run) -> Region {
  proved require region.carries.size() >= 1, run.is_in_row(region.carries.size())
  claim every member: State {
    if region.uses(member) and run.has(region.cell(member)) { result.uses(member) }
  }

  proof members_follow_the_first(region, run)
  state = region.state_at(run.first) else panic("a step only leads to states that fit the word")
  var box = Region { ..region, slant: :upright }
  for k, output in state.outputs { box.axes[k] = Span { low: output, high: output } }
  box.carries = Span { low: state.carry, high: state.carry + run.size - 1 }
  box
}
