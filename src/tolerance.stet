// The value of --tolerance, which is the largest peak that counts as quiet.

// The digits are kept for printing, since a larger tolerance mustn't be refused for its size.
pub type Tolerance { digits: Text, pub readonly max_peak: Size }

pub const zero = Tolerance { digits: "0", max_peak: 0 }

pub Tolerance is Shown {
  fn text(self) -> Text { @digits }
}

pub Tolerance is FromText {
  misfit = "must be a whole number, 0 or more"

  fn read(text: Str) -> Tolerance? {
    digits = text.trim_prefix("+")
    max_peak = try digits.parse_size_clamped()  // This stops at 2^56, far above any peak.
    if max_peak == 0 { return zero }
    Tolerance { digits: digits[digits.skip(0, "0")..], max_peak }
  }
}
