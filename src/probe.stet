// The partial search, for when there are too many states to sweep. It follows a sample of starts,
// so it can find a hum, but can never show that there's none.
import parallel
import random { Rng }
import ./catalog { Catalog }
import ./cycle { Cycle, is_on_trail, state_after }
import ./filter { Filter, State, max_order }
import ./lanes
import ./level
import ./pack { Ending, Tail }
import ./span { Span }
import ./stepper { Cursor, Stepper }

const pack_size = 512
const max_wave = 8 * pack_size

// One run may take `steps` samples, and no run begins once that many have been taken in all.
pub data Effort { starts: Int, steps: Int }

pub data Sample {
  starts: Int,  // This many were followed, and some may be repeats.
  tail: Tail?,  // The last run has one if it never repeated.
}

// Follows starts whose outputs are drawn from `outputs`, and passes `found` each hum once. A run is
// dropped when all of its outputs are within `calm`.
//
// The starts are followed a wave at a time, in lanes and on all cores. But they're counted one by
// one, so the result is the same as if each had waited for the last.
pub fn each_cycle(
  filter: Filter,
  outputs: Span,
  calm: Span?,
  effort: Effort,
  found: fn(Cycle),
) -> Sample {
  stepper = Stepper.new(filter)

  // Too few runs can be longer than this to fill the lanes, so those are followed alone.
  pack_steps = if stepper.is_vectorized() { effort.steps / (2 * lanes.width) } else { 0 }
  var rng = random.new(0), starts = 0, spent = 0  // A fixed seed makes every report repeatable.
  var catalog = Catalog.new()
  while starts < effort.starts and spent < effort.steps {
    wave = List.filled_by(wave_size(effort, starts, spent), _ => draw(edit rng, filter, outputs))
    packs = parallel.map(wave.chunks(pack_size).list(), part => {
      pack.follow(stepper, part, calm, pack_steps, catalog)
    })

    for index, start in wave {
      if spent >= effort.steps { break }
      (ending, steps) =
        packs[index / pack_size][index % pack_size] else follow(stepper, start, calm, effort.steps)
      starts += 1
      spent += steps
      match ending {
        :repeats(member, period) => if catalog.add(stepper, member, period) is some(cycle) {
          found(cycle)
        }
        :settled => {}
        :unsettled(tail) => return Sample { starts, tail }
      }
    }
  }

  Sample { starts, tail: none }
}

// Guesses how many more starts the effort will allow, from the runs so far.
fn wave_size(effort: Effort, starts: Int, spent: Int) -> Int {
  affordable = if starts == 0 { 1 } else { (effort.steps - spent).ceil_div(spent / starts) }
  min(min(affordable, max_wave).round_up(lanes.width), effort.starts - starts)
}

// Overflow often holds the output near one value or flips it about the level at each sample, and
// such a cycle can attract few states. So half of the starts have one of those two shapes.
fn draw(edit rng: Rng, filter: Filter, outputs: Span) -> State {
  var state = State { outputs: [0; max_order], carry: pick(edit rng, filter.carries()) }
  shape = rng.below(4)
  for k in 0..filter.order {
    state.outputs[k] = match shape {
      0 if k > 0 => state.outputs[k - 1]
      1 if k > 0 => flipped(filter, state.outputs[k - 1])
      else => i32(pick(edit rng, outputs))
    }
  }

  state
}

// If its image in the level would be past a rail, this is its image in the middle of the word.
fn flipped(filter: Filter, output: i32) -> i32 {
  image = 2 * level.rests(filter).low - 1 - output
  if filter.outputs().has(image) { i32(image) } else { -1 - output }
}

fn pick(edit rng: Rng, span: Span) -> Int { span.low + rng.below(span.size()) }

// Returns how a run ends, and its number of steps. This is Brent's method, which compares each
// state with a landmark that's moved at every power of two.
fn follow(stepper: Stepper, start: State, calm: Span?, max_steps: Int) -> (Ending, Int) {
  claim if result.0 is :unsettled(_) and stepper.filter.can_hold(start) {
    not has_repeated(stepper.filter, start, max_steps)
  }

  var cursor = Cursor.at(start), landmark = cursor, landmark_at = 0
  span = calm else pack.no_calm
  for done in 0..max_steps {
    invariant if stepper.filter.can_hold(start) {
      cursor.state() == state_after(stepper.filter, start, done)
    }

    steps = done + 1
    cursor = stepper.next(cursor)
    if span.has(cursor.y1) and cursor.state().is_within(span, stepper.filter.order) {
      return (:settled, steps)
    }

    if cursor == landmark {
      return (:repeats(cursor.state(), steps - landmark_at), steps)
    }

    if steps.is_power_of_two() { (landmark, landmark_at) = (cursor, steps) }
  }

  (retrace(stepper.filter, start, cursor.state(), max_steps), max_steps)
}

// A run can reach its cycle after the last landmark that it has time to come back to. So one that's
// out of steps is gone over again, to look for its last state.
fn retrace(filter: Filter, start: State, last: State, steps: Int) -> Ending {
  claim (result is :repeats(_, _)) == is_on_trail(filter, start, steps, last)

  rests = level.rests(filter)
  var state = start, tail = Tail {}
  var period: Int? = none
  for done in 0..steps {
    invariant state == state_after(filter, start, done)
    invariant (period is not none) == is_on_trail(filter, start, done, last)

    if state == last { period = steps - done }
    step = filter.step(state)
    state = step.state
    if done >= steps / 2 {
      tail.peak = max(tail.peak, rests.distance_to(state.outputs[0]))
      tail.overflows = tail.overflows or step.overflowed
    }
  }

  if period is some(length) { :repeats(last, length) } else { :unsettled(tail) }
}

// Once a run has repeated any state, it repeats one at every later step.
spec fn has_repeated(filter: Filter, start: State, steps: Int) -> Bool {
  is_on_trail(filter, start, steps, state_after(filter, start, steps))
}
