// Thins out a sweep's starts in lanes, which cost a hundredth of what a walk through the bitmap
// does.
//
// A sweep needs only one state of each cycle, and any later state of a run will do for its start.
// So runs are moved on together, and two that meet become one. Each cycle also has a *crest*, which
// is a state whose latest output is its greatest. So a run that passes its first output can go.
import masks
import parallel
import cpu/simd512
import ./filter { State }
import ./lanes { Block, Lane, Row, Stepper, width }
import ./line { Line }
import ./region { Region }

// What some boxes are known to hold of each cycle. Only runs from crests can be dropped early, so
// the others go further before they're looked at.
pub table Holding | first_leg: Int {
  crests          | 4
  any_state       | 32
}

const no_ceiling = i32.max_value()
const jobs_per_wave = 32
const min_job = 1 << 13
const max_job = 1 << 22

// A filter can have millions of cycles. So once a job has this many seeds, it finishes its piece
// and hands back the rest.
const max_seeds = 1 << 12
const piece_size = 1 << 13

// Visits at least one state of each cycle that the boxes hold, along with some others.
pub fn each_seed(stepper: Stepper, take boxes: List<Region>, holding: Holding, visit: fn(State)) {
  job_size = (boxes.sum(Region.count) / jobs_per_wave).clamp(min_job, max_job)
  while not boxes.is_empty() {
    var jobs = List<List<Region>>()
    while not boxes.is_empty() and jobs.size < jobs_per_wave {
      jobs.push(take_states(edit boxes, job_size))
    }

    for (seeds, rest) in parallel.map(jobs, job => sift(stepper, job, holding)) {
      for seed in seeds { visit(seed) }
      boxes.extend(rest)
    }
  }
}

// Takes about `size` states from the end of the list.
fn take_states(edit boxes: List<Region>, size: Int) -> List<Region> {
  var part = List<Region>(), taken = 0
  while 2 * taken < size and boxes.pop() is some(box) {
    if box.count() > size {
      boxes.extend(box.halves())
    } else {
      taken += box.count()
      part.push(box)
    }
  }

  part
}

// Returns the seeds, and any boxes that it didn't get to.
fn sift(
  stepper: Stepper,
  take boxes: List<Region>,
  holding: Holding,
) -> (List<State>, List<Region>) {
  var sieve = Sieve.new(boxes.sum(Region.count), holding)
  while not boxes.is_empty() and sieve.seeds.size < max_seeds {
    for box in take_states(edit boxes, piece_size) {
      box.each_line(line => {
        sieve.pour(stepper, if holding == :crests { line.crests(box.order) } else { line })
      })
    }
  }

  for level in 0..sieve.stages.size { sieve.drain(stepper, level) }
  (take sieve.seeds, boxes)
}

// Runs wait here until they fill a block, and then take `leg` steps.
type Stage {
  leg: Int,
  states: Block = Block {},
  ceilings: Row = [no_ceiling; width],
  size: Int = 0,
  entered: Int = 0,
  passed: Int = 0,
}

// A run that a stage passed on. The key is its state and the stage's level, two numbers to a word.
data Note { key: (u64, u64, u64) = (0, 0, 0), ceiling: i32 = 0 }

const note_bits = 11

// Each stage's leg is twice the last one's. A note is overwritten by any other with the same hash,
// which only lets a repeat through.
type Sieve { holding: Holding, stages: List<Stage>, notes: List<Note>, seeds: List<State> = [] }

fn Sieve.new(states: Int, holding: Holding) -> Sieve {
  // The last stages are nearly empty, so they're kept to about one step for each state of the job.
  var stages: List<Stage> = [Stage { leg: holding.first_leg }], leg = holding.first_leg
  while leg * width <= states {
    stages.push(Stage { leg })
    leg *= 2
  }

  Sieve { holding, stages, notes: List.filled(1 << note_bits, Note {}) }
}

fn Sieve.pour(edit self, stepper: Stepper, line: Line) {
  var done = 0
  while done < line.size {
    edit stage = @stages[0]
    count = min(line.size - done, width - stage.size)
    stage.states.put_line(stage.size, line.skip(done), count, stepper.filter.order)
    stage.size += count
    done += count
    if stage.size == width { @drain(stepper, 0) }
  }
}

// Takes a stage's runs through its leg, and passes on those that are still needed.
fn Sieve.drain(edit self, stepper: Stepper, level: Int) {
  edit stage = @stages[level]
  if stage.size == 0 { return }
  if level == 0 and @holding == :crests { stage.ceilings = stage.states.outputs[0] }
  survivors = climb(stepper, edit stage.states, stage.ceilings, stage.leg, stage.size)
  var kept = [u8(0); width]
  count = drop_repeats(edit @stages[level], edit @notes, level, survivors, edit kept)
  edit emptied = @stages[level]
  emptied.entered += replace(edit emptied.size, 0)
  emptied.passed += count
  is_last = not emptied.is_paying() or level + 1 == @stages.size
  for lane in kept[..count] {
    if is_last {
      @seeds.push(@stages[level].states.get(lane))
    } else {
      is_full = @stages.edit_two(level, level + 1, (edit from, edit to) => to.take_run(from, lane))
      if is_full { @drain(stepper, level + 1) }
    }
  }
}

// Returns true if that has filled the stage.
inline fn Stage.take_run(edit self, from: Stage, lane: Lane) -> Bool {
  @states.copy_lane(@size, from.states, lane)
  @ceilings[@size] = from.ceilings[lane]
  @size += 1
  @size == width
}

// Once a stage drops hardly any runs, they're mostly on cycles, and more steps would be wasted.
fn Stage.is_paying(self) -> Bool {
  is_on_trial = @entered < 8 * width and @entered.ceil_div(width) * @leg < 256
  is_on_trial or 1024 * (@entered - @passed) > @entered * min(@leg, 128)
}

// Lists the surviving lanes that no earlier run stands for, and returns how many there are. That
// run has to be from the same stage, or one could come round its cycle and be taken for a repeat.
fn drop_repeats(
  edit stage: Stage,
  edit notes: [Note],
  level: Int,
  survivors: [u64; 2],
  edit kept: [u8; width],
) -> Int {
  require notes.size == 1 << note_bits

  tag = i32(level + 1)  // An empty note has none.
  var count = 0
  for half, mask in survivors {
    var left = mask
    while left != 0 {
      lane = 64 * half + masks.first_set_bit(left)
      left = masks.clear_first_set_bit(left)
      a = pair(stage.states.outputs[0][lane], stage.states.outputs[1][lane])
      b = pair(stage.states.outputs[2][lane], stage.states.outputs[3][lane])
      c = pair(stage.states.carries[lane], tag)
      hash = a *% 0x9e3779b97f4a7c15 +% b *% 0xc2b2ae3d27d4eb4f +% c *% 0xd6e8feb86659fd93
      edit note = notes[Int(hash >> (64 - note_bits))]

      // Repeats come at random, so there's no branch on them. One with a higher ceiling goes on
      // with none at all, so that no third run has to follow.
      is_repeat = ((note.key.0 ^ a) | (note.key.1 ^ b) | (note.key.2 ^ c)) == 0
      is_higher = stage.ceilings[lane] > note.ceiling
      raised = if is_higher { no_ceiling } else { note.ceiling }
      ceiling = if is_repeat { raised } else { stage.ceilings[lane] }
      note = Note { key: (a, b, c), ceiling }
      stage.ceilings[lane] = ceiling
      kept[count] = u8(lane)
      count += Int(is_higher | (not is_repeat))
    }
  }

  count
}

inline fn pair(low: i32, high: i32) -> u64 { u64(u32.wrap(low)) | (u64(u32.wrap(high)) << 32) }

// Takes `steps` steps, and returns a bit for each of the first `size` lanes that kept to its
// ceiling.
simd fn climb(
  stepper: Stepper,
  edit states: Block,
  ceilings: Row,
  steps: Int,
  size: Int,
) -> [u64; 2] {
  simd512.enable()
  var highs = ceilings
  for _ in 0..steps {
    stepper.step(edit states, size)
    for lane in 0..width { highs[lane] = max(highs[lane], states.outputs[0][lane]) }
  }

  [
    masks.bitmask_x64(lane => highs[lane] == ceilings[lane]) & first_bits(size),
    masks.bitmask_x64(lane => highs[64 + lane] == ceilings[64 + lane]) & first_bits(size - 64),
  ]
}

inline fn first_bits(count: Int) -> u64 {
  if count >= 64 { u64.max_value() } else { (u64(1) << max(count, 0)) - 1 }
}
