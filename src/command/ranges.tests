// A range of inputs, with its table and its verdict.
import server/scenarios { run_command }
import ../main { expect_report, third_order, with_tool }

test "a range lists its worst inputs, and ranks the remedies over all of them" with scenarios {
  filter = """
    word 6
    fraction 3
    x0 add 1
    x1 add 1
    y1 add 11
    y2 subtract 6
    rounding toward-zero
    overflow saturate
    """
  expected = """
    Steady inputs
      input  level  rounding  overflow
          4   2.67        3         0
          5   3.33        3         0
          7   4.67        3         0
          8   5.33        3         0
      and 6 more, which --cycles can list

    Verdict
      It hums at 8 of 10 inputs. The largest cycle found peaks at 3, at input 4.

    Remedies, by the largest peak found
      rank  rounding  overflow  quiet from  change
         1        1         0   -           carry the error
         2        1         0   -           round to nearest, carry the error
         3        1         0   -           truncate down, carry the error
         4        2         0   -           round to nearest
         5        3         0   -           (as described)
         6        3         0   -           truncate down

    The first remedy in full
      word 6
      fraction 3
      x0 add 1
      x1 add 1
      y1 add 11
      y2 subtract 6
      rounding toward-zero
      carry yes
      overflow saturate

    """
  expect_report("--input 0..9 --cycles 4", filter, 1, expected)
}

test "a filter can be quiet at every input of a range" with scenarios {
  filter = """
    word 8
    fraction 4
    x0 add 7 drop 2
    x2 subtract 2
    y1 add 3
    rounding nearest
    overflow saturate
    """
  printed = filter.replace("drop 2", "drop 2 nearest")
  expected = """
    Steady inputs
      input  level  rounding  overflow
         -3  -1.15        0         0
         -2  -0.77        0         0
         -1  -0.38        0         0
          0   0.00        0         0
          1   0.38        0         0
          2   0.77        0         0

    Verdict
      It's quiet from every starting state, at all 6 inputs.

    """
  expect_report("--input -3..2 --cycles 6 --no-remedies", filter, 0, expected, printed)
}

test "a carried error hums wherever the level isn't whole" with scenarios {
  filter = """
    word 8
    fraction 4
    x0 add 3
    y1 add 8
    rounding floor
    carry yes
    overflow saturate
    """
  expected = """
    Steady inputs
      input  level  rounding  overflow
         -1  -0.37        1         0
          1   0.38        1         0
          2   0.75        1         0
          3   1.13        1         0
          0   0.00        0         0

    Verdict
      It hums at 4 of 5 inputs. The largest cycle found peaks at 1, at input -1.

    """
  expect_report("--input -1..3 --no-remedies", filter, 1, expected)
}

test "a range with a partial search is undecided, and a start near its level is quiet"
    with scenarios {
  with_tool(() => {
    range = run_command("--input 1000..1002 --search-bits 16 --no-remedies", input: third_order)
    expect range.exit_code == 3 and range.stdout.contains("1000  1000.00        0         0+\n")
    expect range.stdout.ends_with(
      "Undecided at 3 of 3 inputs.\n  A larger --search-bits may find more.\n"
    )

    run = run_command("--input 1000 --search-bits 16 --no-remedies", input: third_order)
    expect run.exit_code == 3 and run.stdout.contains("every start with outputs in -20176..22176.")
  })
}

test "a range's footnote on + comes after its count of unlisted inputs" with scenarios {
  printed = third_order.replace("y3", "y2 add 0 drop 3 floor\ny3")
  expected = """
    Steady inputs
      input    level  rounding  overflow
       1000  1000.00        0         0+
       1001  1001.00        0         0+
      and 1 more, which --cycles can list
      + means that the search was partial, so there may be a larger one.

    Verdict
      Undecided at 3 of 3 inputs.
      A larger --search-bits may find more.

    """
  expect_report(
    "--input 1000..1002 --search-bits 16 --no-remedies --cycles 2",
    third_order,
    3,
    expected,
    printed,
  )
}
