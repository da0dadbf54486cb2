// Which remedies are tried, how they're ranked, and the accumulators that they name.
import server/scenarios { run_command }
import ../main { expect_report, with_tool }

test "remedies are ranked, and the exit code is still the described filter's" with scenarios {
  expected = """
    Remedies, by the largest peak found
      rank  rounding  overflow  quiet from   change
         1        0         0   every state  carry the error
         2        0         0   every state  truncate toward zero
         3        0         0   every state  truncate down, carry the error
         4        0         0   every state  truncate toward zero, carry the error
         5        4         0   -            (as described)
         6        7         0   -            truncate down

    The first remedy in full
      word 8
      fraction 3
      y1 add 7
      rounding nearest
      carry yes
      overflow wrap

    """
  with_tool(() => {
    run = run_command("smoother")
    expect run.exit_code == 1
    expect run.stdout == run_command("smoother --no-remedies").stdout + "\n" + expected
  })
}

test "a remedy that can't overflow outranks one that may, if their peaks are equal" with scenarios {
  filter = """
    word 32
    fraction 30
    x0 add 2140938
    x1 add 4281876
    x2 add 2140938
    y1 add 1955699830
    y2 subtract 890521757
    rounding nearest
    overflow wrap
    """
  expected = """
    Steady input
      The input is 1254923976, and the level is 1254924122.54.

    Cycles sustained by rounding
      They can only have outputs in 1254924060..1254924185, in a region of 1,134 states.
      A complete search found 124 (124 stuck at one value).
        peak  period  start                        outputs
          63       1  y1=1254924185 y2=1254924185  1254924185
          63       1  y1=1254924060 y2=1254924060  1254924060
        and 122 more, which --cycles can list

    Cycles that overflow
      A partial search from 16,384 starts found none.

    Verdict
      It hums. The largest cycle found peaks at 63.
      A larger --search-bits may find more.

    Remedies, by the largest peak found
      rank  rounding  overflow  quiet from  change
         1        1+        0   -           carry the error, saturate
         2        1+        0   -           truncate down, carry the error, saturate
         3        1+        0   -           truncate toward zero, carry the error, saturate
         4        1+        0+  -           carry the error
         5        1+        0+  -           truncate down, carry the error
         6        1+        0+  -           truncate toward zero, carry the error
         7       63         0   -           saturate
         8       63         0+  -           (as described)
         9      125         0   -           truncate down, saturate
        10      125         0   -           truncate toward zero, saturate
        11      125         0+  -           truncate down
        12      125         0+  -           truncate toward zero
      + means that the search was partial, so there may be a larger one.

    The first remedy in full
      word 32
      fraction 30
      x0 add 2140938
      x1 add 4281876
      x2 add 2140938
      y1 add 1955699830
      y2 subtract 890521757
      rounding nearest
      carry yes
      overflow saturate

    """
  expect_report("--input 1254923976 --cycles 2", filter, 1, expected)
}

test "a remedy can make an input's product exact" with scenarios {
  filter = """
    word 6
    fraction 4
    x0 add 5 drop 4 floor
    y1 add 11
    rounding nearest
    overflow wrap
    """
  expected = """
    Steady inputs
      input  level  rounding  overflow
         28  28.00        3         0
         31  31.00        3         0
         30  30.00        2         0
         29  29.00        1         0

    Verdict
      It hums at 4 of 4 inputs. The largest cycle found peaks at 3, at input 28.

    Remedies, by the largest peak found
      rank  rounding  overflow  quiet from   change
         1        0         0   every state  round only the sum, carry the error
         2        0         0   every state  truncate down, round only the sum, carry the error
         3        0         0   every state  truncate toward zero, round only the sum, carry the error
         4        1         0   -            round only the sum
         5        2         0   -            round to nearest
         6        3         0   -            (as described)
         7        3         0   -            truncate down, round only the sum
         8        3         0   -            truncate toward zero, round only the sum
         9        5         0   -            truncate down
        10        5         0   -            truncate toward zero

    The first remedy in full
      word 6
      fraction 4
      x0 add 5
      y1 add 11
      rounding nearest
      carry yes
      overflow wrap

    """
  expect_report("--input 28..31", filter, 1, expected)
}

test "a remedy that rounds only the sum has room for real signals" with scenarios {
  filter = """
    word 12
    fraction 8
    accumulator 16
    x0 add 163 drop 8
    x1 add 329 drop 8
    x2 add 163 drop 8
    y1 subtract 293 drop 8
    y2 subtract 106 drop 8
    rounding floor
    overflow saturate
    """
  printed = filter.replace("drop 8", "drop 8 floor")
  expected = """
    Cycles sustained by rounding
      They can only have outputs in -3..4, in a region of 40 states.
      A complete search found 1.
        peak  period  start       outputs
           2       2  y1=2 y2=-1  -1 2

    Cycles that overflow
      There are none, since saturation provably dies out in this filter.

    Verdict
      It hums. The largest cycle found peaks at 2.

    Remedies, by the largest peak found
      rank  rounding  overflow  quiet from   change
         1        0         0   every state  round only the sum, 23-bit accumulator
         2        0         0   every state  truncate toward zero, round only the sum, 23-bit accumulator
         3        1         0   -            round to nearest
         4        1         0   -            round to nearest, round only the sum, 23-bit accumulator
         5        1         0   -            truncate toward zero, round only the sum, carry the error, 23-bit accumulator
         6        2         0   -            (as described)
         7        2         0   -            truncate toward zero
         8        3         0   -            round only the sum, carry the error, 23-bit accumulator
         9        3         0   -            round to nearest, round only the sum, carry the error, 23-bit accumulator

    The first remedy in full
      word 12
      fraction 8
      accumulator 23
      x0 add 163
      x1 add 329
      x2 add 163
      y1 subtract 293
      y2 subtract 106
      rounding floor
      overflow saturate

    """
  expect_report("", filter, 1, expected, printed)
}

test "a remedy that saturates has room for inputs that weren't searched" with scenarios {
  filter = """
    word 5
    fraction 3
    accumulator 9
    x0 add 3
    x1 add 2
    y1 add 9
    y2 subtract 6
    rounding nearest
    overflow wrap
    """
  expected = """
    Steady inputs
      input  level  rounding  overflow
          0   0.00        1        11
          1   1.00        1        11

    Verdict
      It hums at 2 of 2 inputs. The largest cycle found peaks at 11, at input 0.

    Remedies, by the largest peak found
      rank  rounding  overflow  quiet from  change
         1        1         0   -           saturate, 10-bit accumulator
         2        1         0   -           carry the error, saturate, 10-bit accumulator
         3        1         0   -           truncate down, saturate, 10-bit accumulator
         4        1         0   -           truncate toward zero, saturate, 10-bit accumulator
         5        1         0   -           truncate down, carry the error, saturate, 10-bit accumulator
         6        1         0   -           truncate toward zero, carry the error, saturate, 10-bit accumulator
         7        1        11   -           (as described)
         8        1        12   -           carry the error
         9        1        12   -           truncate down, carry the error
        10        1        13   -           truncate down
        11        1        13   -           truncate toward zero
        12        1        13   -           truncate toward zero, carry the error

    The first remedy in full
      word 5
      fraction 3
      accumulator 10
      x0 add 3
      x1 add 2
      y1 add 9
      y2 subtract 6
      rounding nearest
      overflow saturate

    """
  expect_report("--input 0..1", filter, 1, expected)
}

test "a remedy has room even where the described accumulator can wrap" with scenarios {
  filter = """
    word 5
    fraction 3
    accumulator 5
    y1 add 9 drop 3
    y2 subtract 6 drop 3
    rounding floor
    overflow saturate
    """
  printed = filter.replace("drop 3", "drop 3 floor")
  expected = """
    Cycles sustained by rounding
      They can only have outputs in -5..5, in a region of 99 states.
      A complete search found 2 (2 stuck at one value).
        peak  period  start      outputs
           1       1  y1=1 y2=1  1
        and 1 more, which --cycles can list

    Cycles that overflow
      A complete search found 1.
        peak  period  start         outputs
          11       2  y1=11 y2=-11  -11 11

    Verdict
      It hums. The largest cycle found peaks at 11.

    Remedies, by the largest peak found
      rank  rounding  overflow  quiet from   change
         1        0         0   every state  truncate toward zero, round only the sum, 9-bit accumulator
         2        0         0   every state  truncate toward zero, round only the sum, carry the error, 9-bit accumulator
         3        1         0   -            6-bit accumulator
         4        1         0   -            round only the sum, 9-bit accumulator
         5        1         0   -            round to nearest, 6-bit accumulator
         6        1         0   -            truncate toward zero, 6-bit accumulator
         7        1         0   -            round only the sum, carry the error, 9-bit accumulator
         8        1         0   -            round to nearest, round only the sum, 9-bit accumulator
         9        1         0   -            round to nearest, round only the sum, carry the error, 9-bit accumulator
        10        1        11   -            (as described)
        11        1        12   -            truncate toward zero
        12        1        13   -            round to nearest

    The first remedy in full
      word 5
      fraction 3
      accumulator 9
      y1 add 9
      y2 subtract 6
      rounding toward-zero
      overflow saturate

    """
  expect_report("--cycles 1", filter, 1, expected, printed)
}

test "a filter that hums only by overflow needs only to saturate, and is quiet near zero"
    with scenarios {
  filter = """
    word 6
    fraction 2
    y1 add 6
    y2 subtract 3
    rounding toward-zero
    overflow wrap
    """
  expected = """
    Cycles sustained by rounding
      They can only have outputs in -7..7, in a region of 105 states.
      A complete search found none.

    Cycles that overflow
      A complete search found 4.
        peak  period  start         outputs
          30      12  y1=30 y2=-24  -1 -24 29 -3 -26 28 -3 -25 29 -2 ...
        and 3 more, which --cycles can list

    Verdict
      It hums. The largest cycle found peaks at 30.
      It's quiet from every start with outputs in -8..8.

    Remedies, by the largest peak found
      rank  rounding  overflow  quiet from   change
         1        0         0   every state  saturate
         2        0         0   every state  carry the error, saturate
         3        0         0   every state  round to nearest, carry the error, saturate
         4        0         0   every state  truncate down, carry the error, saturate
         5        2         0   -            round to nearest, saturate
         6        3         0   -            truncate down, saturate
         7        0        29   -9..9        carry the error
         8        0        29   -10..10      round to nearest, carry the error
         9        0        29   -10..10      truncate down, carry the error
        10        0        30   -8..8        (as described)
        11        2        31   -            round to nearest
        12        3        32   -            truncate down

    The first remedy in full
      word 6
      fraction 2
      y1 add 6
      y2 subtract 3
      rounding toward-zero
      overflow saturate

    """
  expect_report("--cycles 1", filter, 1, expected)
}
