// The whole numbers from `low` to `high`, with both ends included.
pub data Span { low: Int, high: Int }

pub fn Span.has(self, value: Int) -> Bool { @low <= value <= @high }

pub fn Span.size(self) -> Int { @high - @low + 1 }
