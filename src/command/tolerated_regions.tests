// A partial search passes only if its region is within --tolerance.
import server/scenarios { run_command }
import ../main { expect_report, third_order, with_tool }
import ./tolerance { without_judgments }

test "a tolerated hum doesn't clear a partial search" with scenarios {
  input = third_order.replace("x0 add 5", "x0 add 4")
  options = "--search-bits 16 --no-remedies --tolerance 2"
  expected = """
    Verdict
      Undecided. No cycle above 2 was found, but some starting states weren't covered.
      It's quiet to within 2 from every start with outputs in -20507..22108.
      A larger --search-bits may find more.

    """
  with_tool(() => {
    run = run_command("--input 1001 {options}", input: input)
    expect run.exit_code == 3 and run.stdout.ends_with(expected)

    range = run_command("--input 1000..1002 {options}", input: input)
    expect range.exit_code == 3 and range.stdout.contains("Undecided at 3 of 3 inputs.")
  })
}

// Its flicker closes after millions of samples, which leaves its search partial.
const long_flicker = """
  word 24
  fraction 22
  x0 add 15018
  x1 add 30036
  x2 add 15018
  y1 add 7842268
  y2 subtract 3708037
  rounding nearest
  carry yes
  overflow saturate
  """

test "a region that's within the tolerance covers a partial search for rounding" with scenarios {
  expected = """
    Steady input
      The input is 1000, and the level is 999.98.

    Cycles sustained by rounding
      They can only have outputs in 995..1005, in a region of 138,412,032 states.
      A partial search from 2 starts found 1.
        peak   period  start                          outputs
           1  3784599  y1=1000 y2=1000 carry=1623446  1000 1000 1000 1000 1000 1000 1000 1000 1000 1000 ...

    Cycles that overflow
      There are none, since saturation provably dies out in this filter.

    Verdict
      It's quiet to within 6 from every starting state.

    """
  expect_report("--input 1000 --no-remedies --tolerance 6", long_flicker, 0, expected)
}

test "a region that reaches just past the tolerance doesn't" with scenarios {
  expected = """
    Steady input
      The input is 1000, and the level is 999.98.

    Cycles sustained by rounding
      They can only have outputs in 995..1005, in a region of 138,412,032 states.
      A partial search from 2 starts found 1.
        peak   period  start                          outputs
           1  3784599  y1=1000 y2=1000 carry=1623446  1000 1000 1000 1000 1000 1000 1000 1000 1000 1000 ...

    Cycles that overflow
      There are none, since saturation provably dies out in this filter.

    Verdict
      Undecided. No cycle above 5 was found, but some starting states weren't covered.
      A larger --search-bits may find more.

    """
  expect_report("--input 1000 --no-remedies --tolerance 5", long_flicker, 3, expected)
}

// It carries 30 bits, so its flicker is too long to close.
const endless_flicker = """
  word 32
  fraction 30
  x0 add 1000003
  y1 add 2052100608
  y2 subtract 982454785
  rounding nearest
  carry yes
  overflow saturate
  """

test "a flicker that's too long to close is undecided until the tolerance holds its region"
    with scenarios {
  with_tool(() => {
    options = "--input 1000 --search-bits 16 --no-remedies --tolerance"
    run = run_command("{options} {each(0, 1, 7)}", input: endless_flicker)
    expect run.exit_code == 3 and run.stdout.contains("was still reaching 1.")
    expect run.stdout.contains("Undecided. No cycle closed, but one run didn't settle")

    passed = run_command("{options} {each(8, 1000)}", input: endless_flicker)
    expect passed.exit_code == 0 and passed.stdout.ends_with("from every starting state.\n")
    expect without_judgments(passed.stdout) == without_judgments(run.stdout)
  })
}

test "a region covers a range's inputs and its remedies too, and leaves every +" with scenarios {
  with_tool(() => {
    options = "--input 1000..1002 --search-bits 16 --tolerance"
    run = run_command("{options} 1", input: endless_flicker)
    expect run.exit_code == 3 and not run.stdout.contains("every state")

    passed = run_command("{options} 8", input: endless_flicker)
    expect passed.exit_code == 0 and not passed.stdout.contains("--search-bits")
    expect passed.stdout.contains("1+        0   every state  (as described)")
    expect without_judgments(passed.stdout) == without_judgments(run.stdout)
  })
}

test "a run that didn't repeat is still reported when its region passes" with scenarios {
  expected = """
    Steady input
      The input is 1000, and the level is 244.14.

    Cycles sustained by rounding
      They can only have outputs in 237..252, in a region of 51,539,607,552 states.
      A partial search from 1 start found none.
      One run didn't repeat in the time allowed, and was still reaching 1.

    Cycles that overflow
      There are none, since saturation provably dies out in this filter.

    Verdict
      It's quiet to within 8 from every starting state.

    """
  expect_report(
    "--input 1000 --search-bits 16 --no-remedies --tolerance 8",
    endless_flicker,
    0,
    expected,
  )
}
