// Narrows a region whose states are mostly carries, by stepping whole runs of them at once.
//
// States that differ only a little in their carry round to the same output, and keep the same
// difference. So a run of carries steps to two or three runs. A cycle steps onto itself, so each
// state of a cycle in the region is still there, however often the region is stepped.
//
// In a slow filter, the outputs can stay put for millions of samples while the carry *drifts* one
// way. Stepping would wear such a run away a state at a time. But a cycle has to come back, so it
// has no state behind every place where a step can enter the drift, and those all go at once.
part proofs/carries

import ./cycle { Cycle, place_on_trail, state_after, stays_on_cycle }
import ./filter { Filter, State }
import ./level { is_rest }
import ./meaning { exact_sum, held_sum, wrapped }
import ./region { Region, cell_is_in_row, outputs_decide_the_row, row_is_counted }
import ./rounding { leftover_of, room_rounds_the_same, rounded }
import ./span { Span }
import ./stepper { Cursor, Stepper }
import ./walker { lies_in }

// Stepping a run takes about as long as sifting this many states.
const run_cost = 16

// This many take about a megabyte as boxes.
const few_runs = 1 << 13

// Trimming only pays if a drift would take more steps than this to wear its run away.
const slow_drift = 64

// A *row* is the cells of the region that have the same outputs, with one for each carry. A run is
// some neighboring cells of one row.
data Run { first: Int, size: Int }

// What some cells step to. If they keep their outputs, their drift is what their carries gain.
data Image { run: Run, drift: Int }

// Returns true if the rows are long, and wouldn't take much more memory than a full bitmap.
pub fn can_narrow(region: Region) -> Bool {
  row_size = region.carries.size()
  row_size >= 2 * run_cost and (row_size >= 4096 or region.count() / row_size <= few_runs)
}

// Returns boxes that hold every state of each cycle in the region, unless it's the filter at rest.
pub fn narrow(stepper: Stepper, region: Region) -> List<Region> {
  require region.is_for(stepper.filter), stepper.filter.carries_error
  spec filter = stepper.filter
  claim every state: State {
    if hums_in(filter, region, state) {
      any box in result { box.uses(state) }
    }
  }

  row_size = region.carries.size()
  var states = region.count(), work = 0
  var runs = List.filled_by(states / row_size, k => Run { first: k * row_size, size: row_size })
  max_runs = max(runs.size, few_runs)
  proof rows_hold_hums(filter, region, states, runs)
  loop {
    invariant are_in_rows(runs, row_size) and hold_hums(filter, region, runs)

    cost = runs.size * run_cost
    runs = merged(stepped(stepper, region, runs), row_size)
    left = runs.sum(run => run.size)
    dropped = replace(edit states, left) - left
    work += cost

    // A slow start is put up with, until it has cost as much as sifting the rest would.
    is_paying = dropped > cost or (dropped > 0 and work < states)
    if not is_paying or runs.size > max_runs { break }
  }

  runs.map(run => box_of(region, run))
}

// The state is on a cycle that stays in the region, and isn't the filter at rest.
pub spec fn hums_in(filter: Filter, region: Region, state: State) -> Bool {
  opaque

  claim if result { filter.can_hold(state) and region.has(state) }

  any cycle: Cycle {
    lies_in(filter, region, cycle) and cycle.peak() > 0 and cycle.has(filter, state)
  }
}

// Returns what the runs step to, apart from states that are outside the region, were at rest, or
// can only drift away.
fn stepped(stepper: Stepper, region: Region, runs: [Run]) -> List<Run> {
  spec filter = stepper.filter
  proved require region.is_for(filter), filter.carries_error
  proved require are_in_rows(runs, region.carries.size()), hold_hums(filter, region, runs)
  claim are_in_rows(result, region.carries.size()) and hold_hums(filter, region, result)

  var images = List<Image>()
  for run in runs { add_image(stepper, region, run, edit images) }

  proof images_hold_hums(filter, region, runs, images)
  if images.any(image => 0 < image.drift.abs() < image.run.size / slow_drift) {
    images = trimmed(proof_only(stepper.filter), region, images, direction: 1)
    images = trimmed(proof_only(stepper.filter), region, images, direction: -1)
  }

  kept = images.map(image => image.run)
  proof runs_of_images_hold_hums(filter, region, images, kept)
  kept
}

type Direction = Int where it == 1 or it == -1

// Cuts back each image that drifts in this direction, to where the others first enter its row.
fn trimmed(
  filter: ProofOnly<Filter>,
  region: Region,
  images: [Image],
  direction: Direction,
) -> List<Image> {
  proved require region.is_for(filter), are_images_in_rows(images, region.carries.size())
  proved require hold_arrivals(filter, region, images)
  claim are_images_in_rows(result, region.carries.size()) and hold_arrivals(filter, region, result)

  row_size = region.carries.size()
  entries = entries_of(images, direction, row_size)
  kept = images.filter_map(image => image.from_entry(entries, direction, row_size))
  proof trimming_keeps_arrivals(filter, region, images, direction, entries, kept)
  kept
}

// Returns the first place in each row that's reached by an image that doesn't drift that way. A
// place is a cell times the direction.
fn entries_of(images: [Image], direction: Direction, row_size: Int) -> Map<Int, Int> {
  proved require row_size >= 1
  claim every image in images { image.is_entered(result, direction, row_size) }

  var entries = Map<Int, Int>()
  for image in images {
    if image.drifts(direction) { continue }
    place = image.run.cells().times(direction).low
    edit entry = entries.get_or_insert(image.run.first / row_size, place)
    entry = min(entry, place)
  }

  entries
}

inline fn Image.drifts(self, direction: Direction) -> Bool { @drift.sign() == direction }

// Returns what's left of it once it's cut back.
inline fn Image.from_entry(
  self,
  entries: Map<Int, Int>,
  direction: Direction,
  row_size: Int,
) -> Image? {
  proved require @run.is_in_row(row_size)
  claim if result is some(rest) { rest.run.is_in_row(row_size) and rest.drift == @drift }
  claim every cell in @run.first..@run.first + @run.size {
    if @needs(cell, entries, direction, row_size) { result is some(rest) and rest.run.has(cell) }
  }

  if not @drifts(direction) { return self }
  entry = try entries.get(@run.first / row_size)
  cells = @run.cells().keeping(-direction, -entry)
  if cells.size() <= 0 { return none }
  Image { run: Run { first: cells.low, size: cells.size() }, drift: @drift }
}

inline fn Run.cells(self) -> Span { Span { low: @first, high: @first + @size - 1 } }

inline fn add_image(stepper: Stepper, region: Region, run: Run, edit images: List<Image>) {
  spec filter = stepper.filter
  proved require region.is_for(filter), filter.carries_error
  proved require run.is_in_row(region.carries.size()),
    are_images_in_rows(images, region.carries.size())
  claim are_images_in_rows(images, region.carries.size()) and (old images).is_prefix_of(images)
  claim hold_image(filter, region, run.first, run.size, images)

  proof members_follow_the_first(region, run)
  start = region.state_at(run.first) else return
  shift = stepper.filter.sum_fraction_bits()
  var cursor = Cursor.at(start), left = run.size
  while left > 0 {
    invariant cursor.state().outputs == start.outputs
      and cursor.carry == start.carry + run.size - left
    invariant left <= run.size and hold_image(filter, region, run.first, run.size - left, images)

    next = stepper.next(cursor)
    size: Size = min(left, stepper.filter.rounding.room(next.carry, shift) + 1)
    is_at_rest = stepper.is_at_rest(cursor, next)
    spec earlier = images
    if not is_at_rest and region.index_of(next.state()) is some(first) {
      proof cell_is_in_row(region, next.state())
      is_steady = next.state().outputs == start.outputs
      drift = if is_steady { next.carry - cursor.carry } else { 0 }
      images.push(Image { run: Run { first, size }, drift })
    }

    spec piece = Piece { from: cursor.state(), to: next.state(), size }
    proof piece_is_held(stepper, region, run, run.size - left, piece, earlier, images)
    cursor.carry += size
    left -= size
  }
}

fn merged(take runs: List<Run>, row_size: Int) -> List<Run> {
  proved require row_size >= 1, are_in_rows(runs, row_size)
  claim are_in_rows(result, row_size)
  claim every run in old runs {
    any longer in result { longer.spans(run) }
  }

  runs.sort_by_int(run => run.first)
  spec sorted = runs
  var count = 0
  for k in 0..runs.size {
    invariant 0 <= count <= k and runs.size == sorted.size
    invariant every later in k..runs.size { runs[later] == sorted[later] }
    invariant count == 0 or runs[count - 1].first <= sorted[k - 1].first
    invariant every done in 0..k {
      any kept in 0..count { runs[kept].spans(sorted[done]) }
    }

    run = runs[k]
    if count > 0 and runs[count - 1].joins(run, row_size) {
      edit last = runs[count - 1]
      last.size = max(last.size, run.first + run.size - last.first)
    } else {
      runs[count] = run
      count += 1
    }
  }

  runs.truncate(count)
  runs
}

inline fn Run.joins(self, later: Run, row_size: Int) -> Bool {
  claim if result and row_size >= 1 and @is_in_row(row_size) and later.first >= @first {
    later.first / row_size == @first / row_size
  }

  end = @first + @size
  later.first < end or (later.first == end and end % row_size != 0)
}

fn box_of(region: Region, run: Run) -> Region {
  proved require region.carries.size() >= 1, run.is_in_row(region.carries.size())
  claim every member: State {
    if region.uses(member) and run.has(region.cell(member)) { result.uses(member) }
  }

  proof members_follow_the_first(region, run)
  state = region.state_at(run.first) else panic("a step only leads to states that fit the word")
  var box = Region { ..region, slant: :upright }
  for k, output in state.outputs { box.axes[k] = Span { low: output, high: output } }
  box.carries = Span { low: state.carry, high: state.carry + run.size - 1 }
  box
}
