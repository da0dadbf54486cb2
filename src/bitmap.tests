import random

test "it marks as a set does, before and after it turns dense" (seed: u64) {
  var rng = random.new(seed), marked = Set<Int>()
  size = 1 + rng.below(1 << 15)
  var bitmap = Bitmap.new(size)
  for _ in 0..200 {
    index = if rng.chance(0.5) { rng.below(size) } else { size - 1 - rng.below(min(size, 100)) }
    expect bitmap.mark(index) == marked.add(index)
  }

  expect not bitmap.dense.is_empty()
}

test "a few marks in the largest region take a few words" {
  var bitmap = Bitmap.new(1 << 34)
  expect bitmap.mark(0) and bitmap.mark((1 << 34) - 1) and not bitmap.mark(0)
  expect bitmap.dense.is_empty() and bitmap.sparse.size == 2
}
