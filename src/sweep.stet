// The complete search, which follows every state of a region and needs one bit for each.
import ./cycle { Cycle }
import ./filter { Filter, State }
import ./region { Region }

type Bitmap { words: List<u64> }

fn Bitmap.new(size: Int) -> Bitmap { Bitmap { words: List.filled(size.ceil_div(64), u64(0)) } }

// Sets a bit, and returns true if it was clear.
inline fn Bitmap.mark(edit self, index: Int) -> Bool {
  edit word = @words[index >> 6]
  bit = u64(1) << (index & 63)
  if word & bit != 0 { return false }
  word |= bit
  true
}

// Calls `found` once for each cycle whose states all lie in the region.
//
// A walk goes on until it leaves the region or meets a marked state. So the first walk to touch a
// cycle goes all the way round it and meets its own trail, and no later one does.
pub fn each_cycle(filter: Filter, region: Region, found: fn(Cycle)) {
  var visited = Bitmap.new(region.size() else panic("the caller checks that the region is small"))
  region.each_state((start_index, start) => {
    if not visited.mark(start_index) { return }
    var state = start, length = 0
    loop {
      state = filter.step(state).state
      length += 1
      index = region.index_of(state) else return

      // Every cell before the start's was marked by an earlier walk, so there's no need to look.
      if index < start_index { return }
      if not visited.mark(index) { break }
    }

    if steps_to(filter, start, state, length) is some(lead_in) {
      found(Cycle.through(filter, state, length - lead_in))
    }
  })
}

// Looks for `target` among the first `length` states of a walk. One bit can't say which walk marked
// a state, and repeating the walk costs no memory, however long it was.
inline fn steps_to(filter: Filter, start: State, target: State, length: Int) -> Int? {
  var state = start
  for steps in 0..length {
    if steps > 0 { state = filter.step(state).state }
    if state == target { return steps }
  }

  none
}
