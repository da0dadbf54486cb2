// The whole numbers from `low` to `high`, with both ends included.
pub data Span { low: Int, high: Int }

pub fn Span.has(self, value: Int) -> Bool { @low <= value <= @high }

pub fn Span.size(self) -> Int { @high - @low + 1 }

// Returns the values that fit in a two's complement word of this many bits.
pub fn Span.of_word(bits: Int) -> Span {
  require 1 <= bits <= 62

  Span { low: -(1 << (bits - 1)), high: (1 << (bits - 1)) - 1 }
}

pub fn Span.magnitude(self) -> Int { max(-@low, @high) }

// Returns how far a value is from the further end.
pub fn Span.distance_to(self, value: Int) -> Int { max(value - @low, @high - value) }

// Returns the greatest distance between a value of each.
pub fn Span.furthest_from(self, other: Span) -> Int { max(@high - other.low, other.high - @low) }

pub fn Span.plus(self, other: Span) -> Span {
  Span { low: @low + other.low, high: @high + other.high }
}

pub fn Span.times(self, factor: Int) -> Span {
  Span { low: min(@low * factor, @high * factor), high: max(@low * factor, @high * factor) }
}

pub fn Span.halves(self) -> (Span, Span) {
  middle = @low + @size() / 2
  (Span { low: @low, high: middle - 1 }, Span { low: middle, high: @high })
}

// Keeps the values for which `factor * value <= limit`. If there are none, the size isn't positive.
pub inline fn Span.keeping(self, factor: Int, limit: Int) -> Span {
  claim every value: Int {
    result.has(value) == (@has(value) and factor * value <= limit)
  }

  match factor {
    0 => if limit >= 0 { self } else { Span { low: @low, high: @low - 1 } }
    1 => Span { low: @low, high: min(@high, limit) }
    -1 => Span { low: max(@low, -limit), high: @high }
    _ if factor > 0 => Span { low: @low, high: min(@high, limit.floor_div(factor)) }
    else => Span { low: max(@low, (-limit).ceil_div(-factor)), high: @high }
  }
}
