test "a whole number is read, and printed without a sign or leading zeros" (number: u32) {
  prefix = each("", "+", "00")
  expect Tolerance.read("{prefix}{number}") == Tolerance { digits: "{number}", max_peak: number }
}

test "one that's too large for an Int keeps its digits, and is above any peak" {
  digits = "9".repeat(each(19, 20, 10_000))
  expect Tolerance.read(digits) is some(read) and "{read}" == digits and read.max_peak > 1 << 32
}

expect Tolerance.read(each("", "+", "-1", "++1", "1.5", "1.0", "1e3", "0x10", " 1", "one")) is none
