import random
import ./filter { State }
import ./model { plain_filter }

test "a run is dropped only if one at its stage and state has gone on as high" (
  seed: u64,
  has_ceilings: Bool,
) {
  var rng = random.new(seed)
  filter = plain_filter([2, 27, 28, 32][rng.below(4)], 1, List.filled(1 + rng.below(4), 1))
  outputs = [filter.outputs().low, -1, 0, filter.outputs().high]
  var notes = Notes.new(filter, has_ceilings), passed = Map<(Int, State), i32>(), dropped = 0
  for _ in 0..12 {
    stage = [0, 1, 30][rng.below(3)]
    var block = Block {}, ceilings: Row = [no_ceiling; width], kept = LaneSet.first(width)
    for lane in 0..width {
      for k in 0..filter.order { block.outputs[k][lane] = i32(outputs[rng.below(4)]) }
      if has_ceilings { ceilings[lane] = i32(rng.below(3) - 1) }
    }

    asked = ceilings
    notes.drop_repeats(block, edit ceilings, stage, edit kept)
    kept.each(lane => {
      edit highest = passed.get_or_insert((stage, block.get(lane)), ceilings[lane])
      highest = max(highest, ceilings[lane])
    })

    for lane in 0..width {
      expect passed.get((stage, block.get(lane))) is some(highest) and highest >= asked[lane]
    }

    dropped += width - kept.size()
  }

  expect dropped > width
}

test "states that differ in any one bit are never taken for each other" {
  word_bits = each(27, 28, 32)
  plain = plain_filter(word_bits, 31, List.filled(each(1..=4), 1))
  filter = Filter { ..plain, carries_error: each(false, true) }
  has_ceilings = each(false, true)
  for field in 0..filter.order + Int(filter.carries_error) {
    bits = if field < filter.order { word_bits } else { 32 }
    var block = Block {}, ceilings: Row = [no_ceiling; width], kept = LaneSet.first(bits + 1)
    for bit in 0..bits {
      value = i32(if bit + 1 == bits { -(1 << bit) } else { 1 << bit })
      if field < filter.order {
        block.outputs[field][bit + 1] = value
      } else {
        block.carries[bit + 1] = value
      }
    }

    var notes = Notes.new(filter, has_ceilings)
    notes.drop_repeats(block, edit ceilings, 0, edit kept)
    expect kept.size() == bits + 1
  }
}
