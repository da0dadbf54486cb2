// Which starting states a verdict covers, and when it's left undecided.
import server/scenarios { run_command }
import ../main { expect_report, smoother, with_carry, with_tool }

test "a quiet filter exits with 0" with scenarios {
  with_tool(() => {
    run = run_command(each("", "-"), input: smoother.replace("nearest", "toward-zero"))
    expect run.exit_code == 0 and run.stdout.contains("It's quiet from every starting state.")
  })
}

test "a filter whose overflow was only sampled is quiet only near zero" with scenarios {
  input = "word 16\nfraction 3\ny1 add 6\ny3 subtract 3\nrounding toward-zero\noverflow saturate"
  with_tool(() => {
    run = run_command("--search-bits 16", input: input)
    expect run.exit_code == 3 and run.stdout.contains("Undecided.")
    expect run.stdout.contains("It's quiet from every start with outputs in -")
    expect not run.stdout.contains("every starting state")
  })
}

test "a filter whose region was only sampled isn't called quiet at all" with scenarios {
  input = "word 32\nfraction 30\ny1 add 1073676289\nrounding floor\ncarry yes\noverflow saturate"
  with_tool(() => {
    run = run_command("--search-bits 16", input: input)
    expect run.exit_code == 3 and not run.stdout.contains("It's quiet")

    // One that dies away sooner has as many states, and is within that limit.
    sooner = input.replace("1073676289", "536870913")
    expect run_command("--search-bits 16", input: sooner).exit_code == 0
  })
}

test "a filter that hums for one carry in 2^31 isn't called quiet" with scenarios {
  filter = """
    word 32
    fraction 31
    y1 add 0
    rounding nearest-away
    carry yes
    overflow saturate
    """
  expected = """
    Cycles sustained by rounding
      They can only have outputs in -1..1, in a region of 6,442,450,947 states.
      A complete search found 1.
        peak  period  start                   outputs
           1       2  y1=1 carry=-1073741824  -1 1

    Cycles that overflow
      There are none, since no state overflows.

    Verdict
      It hums. The largest cycle found peaks at 1.

    """
  expect_report("--no-remedies", filter, 1, expected)
}

const usual_biquad = """
  word 32
  fraction 30
  y1 add 2052100608
  y2 subtract 982454784
  rounding nearest
  overflow saturate
  """

test "the usual 32-bit biquad is quiet if it carries its error" with scenarios {
  expected = """
    Cycles sustained by rounding
      They can only have outputs in -7..7, in a region of 48,318,382,080 states.
      A complete search found none.

    Cycles that overflow
      There are none, since saturation provably dies out in this filter.

    Verdict
      It's quiet from every starting state.

    """
  expect_report("--no-remedies", with_carry(usual_biquad), 0, expected)
}

test "and where it doesn't, the remedies that do are cleared" with scenarios {
  expected = """
    Cycles sustained by rounding
      They can only have outputs in -143..143, in a region of 4,305 states.
      A complete search found 262 (262 stuck at one value).
        peak  period  start          outputs
         131       1  y1=131 y2=131  131
        and 261 more, which --cycles can list

    Cycles that overflow
      There are none, since saturation provably dies out in this filter.

    Verdict
      It hums. The largest cycle found peaks at 131.

    Remedies, by the largest peak found
      rank  rounding  overflow  quiet from   change
         1        0         0   every state  carry the error
         2        0         0   every state  truncate toward zero
         3        0         0   every state  truncate down, carry the error
         4        0         0   every state  truncate toward zero, carry the error
         5      131         0   -            (as described)
         6      262         0   -            truncate down

    The first remedy in full
      word 32
      fraction 30
      y1 add 2052100608
      y2 subtract 982454784
      rounding nearest
      carry yes
      overflow saturate

    """
  expect_report("--cycles 1", usual_biquad, 1, expected)
}

test "a filter that carries 31 fraction bits is cleared" with scenarios {
  filter = """
    word 32
    fraction 31
    y1 add 2126008812
    rounding floor
    carry yes
    overflow saturate
    """
  expected = """
    Cycles sustained by rounding
      They can only have outputs in -1..1, in a region of 6,442,450,944 states.
      A complete search found none.

    Cycles that overflow
      There are none, since no state overflows.

    Verdict
      It's quiet from every starting state.

    """
  expect_report("--no-remedies", filter, 0, expected)
}
