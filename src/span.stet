// The whole numbers from `low` to `high`, with both ends included.
pub data Span { low: Int, high: Int }

pub fn Span.has(self, value: Int) -> Bool { @low <= value <= @high }

pub fn Span.size(self) -> Int { @high - @low + 1 }

// Returns the values that fit in a two's complement word of this many bits.
pub fn Span.of_word(bits: Int) -> Span {
  require 1 <= bits <= 62

  Span { low: -(1 << (bits - 1)), high: (1 << (bits - 1)) - 1 }
}

pub fn Span.magnitude(self) -> Int { max(-@low, @high) }

pub fn Span.plus(self, other: Span) -> Span {
  Span { low: @low + other.low, high: @high + other.high }
}

pub fn Span.times(self, factor: Int) -> Span {
  Span { low: min(@low * factor, @high * factor), high: max(@low * factor, @high * factor) }
}
