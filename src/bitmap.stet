// A bit for each cell of a region. Most sweeps mark so few that only the words in use are stored.

// A word in the map takes about as much memory as this many do in a list.
const sparse_cost = 8

pub type Bitmap {
  word_count: Int,
  sparse: Map<Int, u64> = Map(),
  dense: List<u64> = [],  // This takes over once the map would be larger than a quarter of it.
}
  claim @dense.is_empty() or @dense.size == @word_count

pub fn Bitmap.new(size: Int) -> Bitmap {
  claim every index: Int { not result.has(index) }

  Bitmap { word_count: size.ceil_div(64) }
}

pub spec fn Bitmap.has(self, index: Int) -> Bool {
  has_bit(@word_at(index >> 6), index.floor_mod(64))
}

spec fn Bitmap.word_at(self, place: Int) -> u64 {
  if not Int.min_value() <= place <= Int.max_value() { return 0 }
  if @dense.is_empty() { @sparse.get(place) else 0 } else { @dense.get(place) else 0 }
}

// Sets a bit, and returns true if it was clear.
pub inline fn Bitmap.mark(edit self, index: Int) -> Bool {
  claim result == not (old self).has(index)
  claim every other: Int { @has(other) == (other == index or (old self).has(other)) }

  if @dense.is_empty() and 4 * sparse_cost * @sparse.size >= @word_count { @make_dense() }
  edit word = if @dense.is_empty() {
    @sparse.get_or_insert(index >> 6, 0)
  } else {
    @dense[index >> 6]
  }

  bit = u64(1) << (index & 63)
  if word & bit != 0 { return false }
  word |= bit
  true
}

fn Bitmap.make_dense(edit self) {
  require @dense.is_empty()
  claim every place: Int { @word_at(place) == (old self).word_at(place) }

  @dense = List.filled(@word_count, u64(0))
  for place, word in @sparse { @dense[place] = word }
  @sparse = Map()
}
