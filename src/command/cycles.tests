// The cycles that a report lists, and the regions that hold them.
import server/scenarios { CommandResult, run_command, write_file }
import ../main { expect_report, with_tool }

test "a filter that sticks gets its cycles listed, and exits with 1" with scenarios {
  expected = """
    Filter
      word 8
      fraction 3
      y1 add 7
      rounding nearest
      overflow wrap

    Cycles sustained by rounding
      They can only have outputs in -3..4, in a region of 8 states.
      A complete search found 7 (7 stuck at one value).
        peak  period  start  outputs
           4       1  y1=4   4
           3       1  y1=3   3
        and 5 more, which --cycles can list

    Cycles that overflow
      There are none, since no state overflows.

    Verdict
      It hums. The largest cycle found peaks at 4.

    """
  with_tool(() => {
    expect run_command("smoother --cycles 2 --no-remedies")
      == CommandResult { exit_code: 1, stdout: expected }
  })
}

test "a polygon that ties with some of its parts loses no overflow cycle" with scenarios {
  filter = """
    word 8
    fraction 7
    y1 add 138
    y2 subtract 118
    rounding nearest
    overflow wrap
    """
  expected = """
    Cycles sustained by rounding
      They can only have outputs in -9..9, in a region of 361 states.
      A complete search found 7.
        peak  period  start      outputs
           4       6  y1=4 y2=2  2 -2 -4 -2 2 4
        and 6 more, which --cycles can list

    Cycles that overflow
      A complete search found 16.
        peak  period  start        outputs
         128       6  y1=124 y2=6  -128 4 122 -128 6 124
        and 15 more, which --cycles can list

    Verdict
      It hums. The largest cycle found peaks at 128.

    """
  expect_report("--no-remedies --cycles 1", filter, 1, expected)
}

test "a last tap of 0 doesn't leave a quiet biquad undecided" with scenarios {
  filter = """
    word 16
    fraction 14
    y1 add 13751
    y2 subtract 12094
    y3 add 0
    rounding toward-zero
    overflow saturate
    """
  expected = """
    Cycles sustained by rounding
      They can only have outputs in -5..5, in a region of 121 states.
      A complete search found none.

    Cycles that overflow
      There are none, since saturation provably dies out in this filter.

    Verdict
      It's quiet from every starting state.

    """
  expect_report("--no-remedies", filter, 0, expected)
}

test "a last tap of 0 is in no start, and still sets the sum's fraction bits" with scenarios {
  filter = """
    word 8
    fraction 4
    accumulator 7
    y1 subtract 15 drop 4 nearest
    y2 add 0
    rounding nearest
    overflow saturate
    """
  expected = """
    Cycles sustained by rounding
      They can only have outputs in -15..15, in a region of 31 states.
      A complete search found 3.
        peak  period  start  outputs
           3       2  y1=3   -3 3
           2       2  y1=2   -2 2
           1       2  y1=1   -1 1

    Cycles that overflow
      A complete search found 1 (1 stuck at one value).
        peak  period  start  outputs
           4       1  y1=-4  -4

    Verdict
      It hums. The largest cycle found peaks at 4.

    """
  expect_report("--no-remedies", filter, 1, expected)
}

test "a file's filter is printed in order, with no comments and a 0 for a missing tap"
    with scenarios {
  pump = """
    # A fourth-order section, with no y3.
    overflow saturate
    rounding nearest-even  # for the sum

    y4 subtract 3
    y2 subtract 2 drop 2 ceiling
    y1 add 6
    fraction 3
    word 4

    """
  expected = """
    Filter
      word 4
      fraction 3
      y1 add 6
      y2 subtract 2 drop 2 ceiling
      y3 add 0 drop 3 floor
      y4 subtract 3
      rounding nearest-even
      overflow saturate

    Cycles sustained by rounding
      They can only have outputs in -6..5, in a region of 8,316 states.
      A complete search found 1.
        peak  period  start                 outputs
           2       9  y1=2 y2=1 y3=0 y4=-1  1 0 -1 ...

    Cycles that overflow
      A complete search found none.

    Verdict
      It hums. The largest cycle found peaks at 2.

    """
  with_tool(() => {
    write_file("pump.txt", pump)
    expect run_command("pump.txt --cycles 2 --samples 3 --no-remedies")
      == CommandResult { exit_code: 1, stdout: expected }
  })
}

test "a filter that's too slow to bound has all of its states searched" with scenarios {
  filter = """
    word 4
    fraction 24
    y1 add 16777215
    rounding nearest
    overflow saturate
    """
  expected = """
    Cycles sustained by rounding
      The filter dies away too slowly to bound, so they could be anywhere.
      A complete search found 15 (15 stuck at one value).
        peak  period  start  outputs
           8       1  y1=-8  -8
           7       1  y1=7   7
        and 13 more, which --cycles can list

    Cycles that overflow
      There are none, since no state overflows.

    Verdict
      It hums. The largest cycle found peaks at 8.

    """
  expect_report("--cycles 2 --no-remedies", filter, 1, expected)
}
