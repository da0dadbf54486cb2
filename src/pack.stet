// Follows a pack of runs in lanes, and ends each at the very step where the probe would alone.
import cpu/simd512
import ./catalog { Catalog }
import ./filter { Order, State, max_order }
import ./lanes { Block, LaneCount, Row, vector, width }
import ./span { Span }
import ./stepper { Stepper }

// A run that's settled has come within the calm span, or is on a cycle that's already known.
pub type Ending = repeats(member: State, period: Int) | settled | unsettled(Tail)

// What a run that never repeated did in its second half. Its peak is from the level.
pub data Tail { peak: Int = 0, overflows: Bool = false }

pub const no_calm = Span { low: 1, high: 0 }

// The runs that have ended give up their lanes after each leg. Many end just after a landmark, so
// the legs start short there.
const min_leg = 4
const max_leg = 32

// From this step on, a period can be long enough that it's worth naming a cycle by its summit.
const first_summit = 128

// Most runs end before this step, and aren't worth looking up in the catalog.
const first_lookup = 512

type Group {
  states: Block = Block {},
  landmarks: Block = Block {},

  // The highest state since the landmark. Once a run repeats, that's on its cycle, and it's nearly
  // always the same one for any run, so the catalog knows the cycle without going round it.
  summits: Block = Block {},
  runs: [Int; width] = [0; width],  // Each lane's position among the starts.
}

// The runs that are still going fill the first `size` lanes.
type Pack { groups: List<Group>, size: Int, endings: List<(Ending, Int)?> }

// Returns each run's ending and its number of steps, or none if that's more than `max_steps`.
pub fn follow(
  stepper: Stepper,
  starts: [State],
  calm: Span?,
  max_steps: Int,
  catalog: Catalog,
) -> List<(Ending, Int)?> {
  var pack = Pack.of(starts), steps = 0, landmark_at = 0
  while pack.size > 0 and steps < max_steps {
    next_landmark = max(2 * landmark_at, 1)
    leg = min((steps - landmark_at).clamp(min_leg, max_leg), min(next_landmark, max_steps) - steps)
    pack.advance(stepper, calm, steps, leg, landmark_at)
    steps += leg
    if steps == next_landmark {
      landmark_at = steps
      if steps >= first_lookup and catalog.has_long_cycles() {
        pack.end_known(stepper, catalog, steps, max_steps)
      }

      for edit group in pack.groups[..pack.size.ceil_div(width)] {
        group.landmarks = group.states
        if steps >= first_summit { group.summits = group.states }
      }
    }
  }

  take pack.endings
}

fn Pack.of(starts: [State]) -> Pack {
  var groups = List.filled(starts.size.ceil_div(width), Group {})
  for run, start in starts {
    edit group = groups[run / width]
    group.states.put(run % width, start)
    group.landmarks.put(run % width, start)
    group.runs[run % width] = run
  }

  Pack { groups, size: starts.size, endings: List.filled(starts.size, none) }
}

// Takes `leg` more steps. It goes backward, so that a lane is only refilled from one that's moved.
fn Pack.advance(edit self, stepper: Stepper, calm: Span?, steps: Int, leg: Int, landmark_at: Int) {
  span = calm else no_calm
  has_summits = landmark_at >= first_summit
  for number in reverse 0..@size.ceil_div(width) {
    var events: Row = [no_event; width]
    size = min(width, @size - number * width)
    edit group = @groups[number]
    for step in 1..=leg {
      stepper.step(edit group.states, size)
      watch(group.states, group.landmarks, size, stepper.filter.order, span, i32(step), edit events)
      if has_summits {
        climb(group.states, size, stepper.filter.order, edit group.summits)
      }
    }

    for lane in reverse 0..size {
      if events[lane] == no_event { continue }
      ended_at = steps + events[lane] / 2
      ending: Ending = if events[lane] % 2 == 0 {
        :settled
      } else {
        members = if has_summits { @groups[number].summits } else { @groups[number].landmarks }
        :repeats(members.get(lane), ended_at - landmark_at)
      }

      @end(number * width + lane, ending, ended_at)
    }
  }
}

// A run that's on a cycle ends one period after the first landmark that stays for that long.
fn Pack.end_known(edit self, stepper: Stepper, catalog: Catalog, landmark_at: Int, max_steps: Int) {
  for place in reverse 0..@size {
    // The catalog looks a few steps ahead, so it's asked about a state that the run has left
    // behind.
    earlier = @groups[place / width].landmarks.get(place % width)
    period = catalog.period_ahead(stepper, earlier) else continue
    var last_landmark = landmark_at
    while last_landmark < period { last_landmark *= 2 }
    if last_landmark + period <= max_steps { @end(place, :settled, last_landmark + period) }
  }
}

// Records a run's ending, and moves the last run into its lane.
fn Pack.end(edit self, place: Int, ending: Ending, steps: Int) {
  @size -= 1
  last = @groups[@size / width]
  state = last.states.get(@size % width)
  landmark = last.landmarks.get(@size % width)
  summit = last.summits.get(@size % width)
  run = last.runs[@size % width]

  edit group = @groups[place / width]
  @endings[group.runs[place % width]] = (ending, steps)
  group.states.put(place % width, state)
  group.landmarks.put(place % width, landmark)
  group.summits.put(place % width, summit)
  group.runs[place % width] = run
}

// An event is twice its step for a calm state, and one more for a repeat. So the least comes first.
const no_event: i32 = 1 << 30

simd fn watch(
  states: Block,
  landmarks: Block,
  size: LaneCount,
  order: Order,
  span: Span,
  step: i32,
  edit events: Row,
) {
  simd512.enable()
  calm = 2 * step
  repeat = calm + 1
  (least, most) = (i32(span.low), i32(span.high))

  // A filter of odd order has its last output looked at twice, since the 0 after it may not be
  // calm.
  (second, fourth) = (min(1, order - 1), min(3, order - 1))
  for group in 0..size.ceil_div(vector) {
    at = group * vector
    var moved = [i32(0); vector], low = [i32(0); vector], high = [i32(0); vector]
    for k in 0..vector {
      y1 = states.outputs[0][at + k]
      y2 = states.outputs[second][at + k]
      moved[k] = (y1 ^ landmarks.outputs[0][at + k])
        | (y2 ^ landmarks.outputs[second][at + k])
        | (states.carries[at + k] ^ landmarks.carries[at + k])
      low[k] = min(y1, y2)
      high[k] = max(y1, y2)
    }

    if order > 2 {
      for k in 0..vector {
        y3 = states.outputs[2][at + k]
        y4 = states.outputs[fourth][at + k]
        moved[k] |= (y3 ^ landmarks.outputs[2][at + k]) | (y4 ^ landmarks.outputs[fourth][at + k])
        low[k] = min(low[k], min(y3, y4))
        high[k] = max(high[k], max(y3, y4))
      }
    }

    for k in 0..vector {
      is_calm = (low[k] >= least) & (high[k] <= most)
      event = if is_calm { calm } else if moved[k] == 0 { repeat } else { no_event }
      events[at + k] = min(events[at + k], event)
    }
  }
}

// Replaces each summit whose latest output is lower, or is the same with a lower carry.
simd fn climb(states: Block, size: LaneCount, order: Int, edit summits: Block) {
  simd512.enable()
  for group in 0..size.ceil_div(vector) {
    at = group * vector
    var is_higher = [i32(0); vector]
    for k in 0..vector {
      (output, top) = (states.outputs[0][at + k], summits.outputs[0][at + k])
      has_more = states.carries[at + k] > summits.carries[at + k]
      is_higher[k] = if (output > top) | ((output == top) & has_more) { -1 } else { 0 }
    }

    blend(is_higher, states.carries, edit summits.carries, at)
    for k in 0..max_order {
      if k < order {
        blend(is_higher, states.outputs[k], edit summits.outputs[k], at)
      }
    }
  }
}

inline fn blend(is_taken: [i32; vector], from: Row, edit to: Row, at: Int) {
  var blended = [i32(0); vector]
  for k in 0..vector {
    blended[k] = if is_taken[k] != 0 { from[at + k] } else { to[at + k] }
  }

  for k in 0..vector { to[at + k] = blended[k] }
}
