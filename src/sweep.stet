// The complete search, which follows a region's states and marks each one that it visits by a bit.
import ./carries
import ./cycle { Cycle }
import ./edges
import ./filter { Filter, State }
import ./polygons
import ./region { Region }
import ./sieve { Holding }
import ./stepper { Stepper }
import ./walker { Walker }

// A smaller region is walked sooner than lanes can be set up for it.
const min_sifted = 1 << 11

// This keeps the polygons to a small part of a sweep's time, where they turn out not to help.
const states_per_polygon = 256

// Calls `found` once for each cycle whose states all lie in the region, unless it's the filter
// at rest. A filter can have a cycle like that for each error that it can carry.
pub fn each_cycle(filter: Filter, region: Region, found: fn(Cycle)) {
  stepper = Stepper.new(filter)
  var walker = Walker.new(stepper, region)
  each_seed(stepper, region, seed => {
    if walker.walk_from(seed) is some(cycle) and cycle.peak() > 0 { found(cycle) }
  })
}

// Does the same for a region with too many carries, at no more cost than a sweep of `max_states`
// states. If it can't, it returns false without having called `found`.
pub fn each_cycle_from_edges(
  filter: Filter,
  region: Region,
  max_states: Int,
  found: fn(Cycle),
) -> Bool {
  if not filter.carries_error { return false }
  stepper = Stepper.new(filter)
  stacks = edges.stacks(stepper, region, max_states) else return false
  var walker = Walker.new(stepper, region)
  for stack in stacks {
    for depth in 0..stack.size {
      seed = State { ..stack.top, carry: stack.top.carry - depth }
      if walker.walk_from(seed) is some(cycle) and cycle.peak() > 0 { found(cycle) }
    }
  }

  true
}

// Visits at least one state of each hum in the region.
fn each_seed(stepper: Stepper, region: Region, visit: fn(State)) {
  (boxes, holding) = narrow(stepper, region)
  if boxes.sum(Region.count) >= min_sifted and stepper.is_vectorized() {
    return sieve.each_seed(stepper, boxes, holding, visit)
  }

  for box in boxes { box.each_state((_, state) => visit(state)) }
}

// Returns the boxes that a sweep has to start from, and what they hold of each hum.
fn narrow(stepper: Stepper, region: Region) -> (List<Region>, Holding) {
  filter = stepper.filter
  if carries.can_narrow(region) { return (carries.narrow(stepper, region), :crests) }
  if region.count() >= min_sifted and region == Region.whole(filter) and polygons.suit(filter) {
    boxes = polygons.cover(filter, region.count() / states_per_polygon)
    if boxes.sum(Region.count) < region.count() / 2 { return (boxes, :any_state) }
  }

  ([region], :crests)
}
