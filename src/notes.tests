import random
import ./filter { State }
import ./model { plain_filter }

test "a run is dropped only if one at its stage and state has gone on as high" (
  seed: u64,
  has_ceilings: Bool,
) {
  var rng = random.new(seed)
  filter = plain_filter([2, 27, 28, 32][rng.below(4)], 1, List.filled(1 + rng.below(4), 1))
  outputs = [filter.outputs().low, -1, 0, filter.outputs().high]
  var notes = Notes.new(filter, has_ceilings), passed = Map<(Int, State), i32>(), dropped = 0
  for _ in 0..12 {
    level = [0, 1, 30][rng.below(3)]
    var block = Block {}, ceilings: Row = [no_ceiling; width], kept = LaneSet.first(width)
    for lane in 0..width {
      for k in 0..filter.order { block.outputs[k][lane] = i32(outputs[rng.below(4)]) }
      if has_ceilings { ceilings[lane] = i32(rng.below(3) - 1) }
    }

    asked = ceilings
    notes.drop_repeats(block, edit ceilings, level, edit kept)
    kept.each(lane => {
      edit highest = passed.get_or_insert((level, block.get(lane)), ceilings[lane])
      highest = max(highest, ceilings[lane])
    })

    for lane in 0..width {
      expect passed.get((level, block.get(lane))) is some(highest) and highest >= asked[lane]
    }

    dropped += width - kept.size()
  }

  expect dropped > width
}
