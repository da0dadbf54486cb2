// Thins out a sweep's starts in lanes, where a step costs a hundredth of one through the bitmap.
//
// A sweep needs only one state of each cycle, and any later state of a run will do for its start.
// So runs are moved on together, and two that meet become one. Each cycle also has a *crest*, which
// is a state whose latest output is its greatest. So a run that passes its first output can go.
import parallel
import cpu/simd512
import ./filter { Filter, State }
import ./lanes { Block, Lane, LaneSet, Row, width }
import ./line { Line }
import ./notes { Notes, no_ceiling }
import ./region { Region }
import ./stepper { Stepper }

// What some boxes are known to hold of each cycle. Only runs from crests can be dropped early, so
// the others go further before they're looked at.
pub table Holding | first_leg: Int {
  crests          | 4
  any_state       | 32
}

const jobs_per_wave = 32
const min_job = 1 << 13
const max_job = 1 << 22

// A filter can have millions of cycles. So once a job has this many seeds, it finishes its piece
// and hands back the rest.
const max_seeds = 1 << 12
const piece_size = 1 << 13

// Visits at least one state of each cycle that the boxes hold, along with some others.
pub fn each_seed(stepper: Stepper, take boxes: List<Region>, holding: Holding, visit: fn(State)) {
  job_size = (boxes.sum(Region.count) / jobs_per_wave).clamp(min_job, max_job)
  while not boxes.is_empty() {
    var jobs = List<List<Region>>()
    while not boxes.is_empty() and jobs.size < jobs_per_wave {
      jobs.push(take_states(edit boxes, job_size))
    }

    for (seeds, rest) in parallel.map(jobs, job => sift(stepper, job, holding)) {
      for seed in seeds { visit(seed) }
      boxes.extend(rest)
    }
  }
}

// Takes about `size` states from the end of the list.
fn take_states(edit boxes: List<Region>, size: Int) -> List<Region> {
  claim every state: State {
    if hold(old boxes, state) { hold(result, state) or hold(boxes, state) }
  }

  var part = List<Region>(), taken = 0
  while 2 * taken < size and boxes.pop() is some(box) {
    if box.count() > size {
      boxes.extend(box.halves())
    } else {
      taken += box.count()
      part.push(box)
    }
  }

  part
}

spec fn hold(boxes: [Region], state: State) -> Bool {
  any box in boxes { box.uses(state) }
}

// Returns the seeds, and any boxes that it didn't get to.
fn sift(
  stepper: Stepper,
  take boxes: List<Region>,
  holding: Holding,
) -> (List<State>, List<Region>) {
  var sieve = Sieve.new(stepper.filter, boxes.sum(Region.count), holding)
  while not boxes.is_empty() and sieve.seeds.size < max_seeds {
    for box in take_states(edit boxes, piece_size) {
      box.each_line(line => {
        sieve.pour(stepper, if holding == :crests { line.crests(box.order) } else { line })
      })
    }
  }

  for number in 0..sieve.stages.size { sieve.drain(stepper, number) }
  (take sieve.seeds, boxes)
}

// Runs wait here until they fill a block, and then take `leg` steps.
type Stage {
  leg: Int,
  states: Block = Block {},
  ceilings: Row = [no_ceiling; width],
  size: Int = 0,
  entered: Int = 0,
  passed: Int = 0,
}

// Each stage's leg is as long as all the earlier ones together.
type Sieve { holding: Holding, stages: List<Stage>, notes: Notes, seeds: List<State> = [] }

fn Sieve.new(filter: Filter, states: Int, holding: Holding) -> Sieve {
  // The last stages are nearly empty, so they're kept to about one step for each state of the job.
  var stages: List<Stage> = [Stage { leg: holding.first_leg }], leg = holding.first_leg
  while leg * width <= states {
    stages.push(Stage { leg })
    leg *= 2
  }

  Sieve { holding, stages, notes: Notes.new(filter, has_ceilings: holding == :crests) }
}

fn Sieve.pour(edit self, stepper: Stepper, line: Line) {
  var done = 0
  while done < line.size {
    edit stage = @stages[0]
    count = min(line.size - done, width - stage.size)
    stage.states.put_line(stage.size, line.skip(done), count, stepper.filter.order)
    stage.size += count
    done += count
    if stage.size == width { @drain(stepper, 0) }
  }
}

// Takes a stage's runs through its leg, and passes on those that are still needed.
fn Sieve.drain(edit self, stepper: Stepper, number: Int) {
  edit stage = @stages[number]
  if stage.size == 0 { return }
  var kept = LaneSet.first(stage.size)
  if @holding == :crests {
    if number == 0 { stage.ceilings = stage.states.outputs[0] }
    keep_under_ceilings(stepper, edit stage, edit kept)
  } else {
    for _ in 0..stage.leg { stepper.step(edit stage.states, stage.size) }
  }

  @notes.drop_repeats(stage.states, edit stage.ceilings, number, edit kept)
  stage.entered += replace(edit stage.size, 0)
  stage.passed += kept.size()
  is_last = not stage.is_paying() or number + 1 == @stages.size
  kept.each(lane => {
    if is_last {
      @seeds.push(@stages[number].states.get(lane))
    } else {
      is_full =
        @stages.edit_two(number, number + 1, (edit from, edit to) => to.take_run(from, lane))
      if is_full { @drain(stepper, number + 1) }
    }
  })
}

// Returns true if that has filled the stage.
inline fn Stage.take_run(edit self, from: Stage, lane: Lane) -> Bool {
  @states.copy_lane(@size, from.states, lane)
  @ceilings[@size] = from.ceilings[lane]
  @size += 1
  @size == width
}

// Once a stage drops hardly any runs, they're mostly on cycles, and more steps would be wasted.
fn Stage.is_paying(self) -> Bool {
  is_on_trial = @entered < 8 * width and @entered.ceil_div(width) * @leg < 256
  is_on_trial or 1024 * (@entered - @passed) > @entered * min(@leg, 128)
}

// Takes a stage's runs through its leg, and keeps those that never passed their ceilings.
simd fn keep_under_ceilings(stepper: Stepper, edit stage: Stage, edit kept: LaneSet) {
  simd512.enable()
  var highs = copy stage.ceilings
  for _ in 0..stage.leg {
    stepper.step(edit stage.states, stage.size)
    var any_left: i32 = 0
    for lane in 0..width {
      highs[lane] = max(highs[lane], stage.states.outputs[0][lane])
      any_left |= if highs[lane] == stage.ceilings[lane] { 1 } else { 0 }
    }

    if any_left == 0 { break }  // Neighbors on a line often go together.
  }

  kept.retain_all_at_once(lane => highs[lane] == stage.ceilings[lane])
}
