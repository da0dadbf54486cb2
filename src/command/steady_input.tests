// One input that's held steady, and the level that peaks are measured from.
import server/scenarios { run_command }
import ../main { expect_report, sprayer, with_tool }

test "at a steady input, the sprayer sticks on each side of its level" with scenarios {
  expected = """
    Steady input
      The input is 1000, and the level is 1000.00.

    Cycles sustained by rounding
      They can only have outputs in 856..1144, in a region of 4,335 states.
      A complete search found 264 (264 stuck at one value).
        peak  period  start            outputs
         132       1  y1=1132 y2=1132  1132
         132       1  y1=868 y2=868    868
         131       1  y1=1131 y2=1131  1131
        and 261 more, which --cycles can list

    Cycles that overflow
      There are none, since saturation provably dies out in this filter.

    Verdict
      It hums. The largest cycle found peaks at 132.

    """
  expect_report(
    "--input 1000 --cycles 3 --no-remedies",
    sprayer.replace("x2 add 15", "x2 add 16"),
    1,
    expected,
  )
}

test "advice for an input of 0 can be wrong at another" with scenarios {
  truncating = sprayer.replace("accumulator 32\n", "").replace("nearest", "toward-zero")
  with_tool(() => {
    expect run_command("--no-remedies", input: truncating).exit_code == 0
    run = run_command("--input 1000 --no-remedies", input: truncating)
    expect run.exit_code == 1 and run.stdout.contains("The input is 1000, and the level is 983.87.")
    expect run.stdout.contains("264       1  y1=720 y2=720  720")
  })
}

test "overflow's peaks are measured from the level too" with scenarios {
  filter = """
    word 6
    fraction 3
    y1 add 11
    y2 subtract 6
    x1 add 1
    x0 add 1
    rounding nearest
    overflow wrap
    """
  printed = """
    word 6
    fraction 3
    x0 add 1
    x1 add 1
    y1 add 11
    y2 subtract 6
    rounding nearest
    overflow wrap
    """
  expected = """
    Steady input
      The input is -15, and the level is -10.00.

    Cycles sustained by rounding
      They can only have outputs in -13..-7, in a region of 35 states.
      A complete search found 2 (2 stuck at one value).
        peak  period  start          outputs
           1       1  y1=-9 y2=-9    -9
           1       1  y1=-11 y2=-11  -11

    Cycles that overflow
      A complete search found 3.
        peak  period  start         outputs
          22       8  y1=12 y2=-30  -29 11 -31 9 -32 10 -30 12
          21       2  y1=11 y2=-30  -30 11
          21       2  y1=10 y2=-31  -31 10

    Verdict
      It hums. The largest cycle found peaks at 22.

    """
  expect_report("--input -15 --cycles 3 --no-remedies", filter, 1, expected, printed)
}

test "with no --input, an input tap still sets the sum's fraction bits" with scenarios {
  filter = """
    word 8
    fraction 4
    accumulator 7
    x0 add 1
    y1 add 15 drop 4
    rounding nearest
    overflow wrap
    """
  printed = filter.replace("drop 4", "drop 4 nearest")
  expected = """
    Cycles sustained by rounding
      They can only have outputs in -14..16, in a region of 31 states.
      A complete search found 7 (7 stuck at one value).
        peak  period  start  outputs
           4       1  y1=-4  -4
           3       1  y1=3   3
           3       1  y1=-3  -3
        and 4 more, which --cycles can list

    Cycles that overflow
      A complete search found none.

    Verdict
      It hums. The largest cycle found peaks at 4.

    """
  expect_report("--cycles 3 --no-remedies", filter, 1, expected, printed)
}
