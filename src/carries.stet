// Narrows a region whose states are mostly carries, by stepping whole runs of them at once.
//
// States that differ only a little in their carry round to the same output, and keep the same
// difference. So a run of carries steps to two or three runs. A cycle steps onto itself, so each
// state of a cycle in the region is still there, however often the region is stepped.
import ./region { Region }
import ./span { Span }
import ./stepper { Cursor, Stepper }

// Stepping a run takes about as long as sifting this many states.
const run_cost = 16

// This many take about a megabyte as boxes.
const few_runs = 1 << 13

// Neighboring cells of the region, which all have the same outputs.
data Run { first: Int, size: Int }

// Returns true if the runs are long, and wouldn't take much more memory than a full bitmap.
pub fn can_narrow(region: Region) -> Bool {
  run_size = region.carries.size()
  run_size >= 2 * run_cost and (run_size >= 4096 or region.count() / run_size <= few_runs)
}

// Returns boxes that hold every state of each cycle in the region, unless it's the filter at rest.
pub fn narrow(stepper: Stepper, region: Region) -> List<Region> {
  run_size = region.carries.size()
  var states = region.count(), work = 0
  var runs = List.filled_by(states / run_size, k => Run { first: k * run_size, size: run_size })
  max_runs = max(runs.size, few_runs)
  loop {
    cost = runs.size * run_cost
    runs = merged(stepped(stepper, region, runs), run_size)
    left = runs.sum(run => run.size)
    dropped = replace(edit states, left) - left
    work += cost

    // A slow start is put up with, until it has cost as much as sifting the rest would.
    is_paying = dropped > cost or (dropped > 0 and work < states)
    if not is_paying or runs.size > max_runs { break }
  }

  runs.map(run => box_of(region, run))
}

// Returns what the runs step to, apart from states that are outside the region or were at rest.
fn stepped(stepper: Stepper, region: Region, runs: [Run]) -> List<Run> {
  shift = stepper.filter.sum_fraction_bits()
  var images = List<Run>()
  for run in runs {
    var cursor = Cursor.at(region.state_at(run.first) else continue), left = run.size
    while left > 0 {
      next = stepper.next(cursor)
      size = min(left, stepper.filter.rounding.room(next.carry, shift) + 1)
      is_at_rest = next.y1 == 0 and cursor.state().is_within(0)
      if not is_at_rest and region.index_of(next.state()) is some(first) {
        images.push(Run { first, size })
      }

      cursor.carry += size
      left -= size
    }
  }

  images
}

fn merged(take runs: List<Run>, run_size: Int) -> List<Run> {
  runs.sort_by_int(run => run.first)
  var count = 0
  for k in 0..runs.size {
    run = runs[k]
    if count > 0 and runs[count - 1].joins(run, run_size) {
      edit last = runs[count - 1]
      last.size = max(last.size, run.first + run.size - last.first)
    } else {
      runs[count] = run
      count += 1
    }
  }

  runs.truncate(count)
  runs
}

inline fn Run.joins(self, later: Run, run_size: Int) -> Bool {
  end = @first + @size
  later.first < end or (later.first == end and end % run_size != 0)
}

fn box_of(region: Region, run: Run) -> Region {
  state = region.state_at(run.first) else panic("a step only leads to states that fit the word")
  var box = Region { ..region, slant: :upright }
  for k, output in state.outputs { box.axes[k] = Span { low: output, high: output } }
  box.carries = Span { low: state.carry, high: state.carry + run.size - 1 }
  box
}
