// Hums that --tolerance lets pass, and all that it leaves as it was.
import server/scenarios { run_command }
import ../main { expect_report, sprayer, with_carry, with_tool }
import ../description
import ../model
import ../response

// It sticks up to 4 from zero.
const sticking = """
  word 8
  fraction 3
  y1 add 7
  rounding nearest
  overflow saturate
  """

test "a hum at the tolerance is quiet in the verdict and the remedies, and keeps its rank"
    with scenarios {
  expected = """
    Cycles sustained by rounding
      They can only have outputs in -3..4, in a region of 8 states.
      A complete search found 7 (7 stuck at one value).
        peak  period  start  outputs
           4       1  y1=4   4
           3       1  y1=3   3
        and 5 more, which --cycles can list

    Cycles that overflow
      There are none, since no state overflows.

    Verdict
      It's quiet to within 4 from every starting state.

    Remedies, by the largest peak found
      rank  rounding  overflow  quiet from   change
         1        0         0   every state  carry the error
         2        0         0   every state  truncate toward zero
         3        0         0   every state  truncate down, carry the error
         4        0         0   every state  truncate toward zero, carry the error
         5        4         0   every state  (as described)
         6        7         0   -            truncate down

    The first remedy in full
      word 8
      fraction 3
      y1 add 7
      rounding nearest
      carry yes
      overflow saturate

    """
  expect_report("--cycles 2 --tolerance 4", sticking, 0, expected)
}

test "a hum just above the tolerance still fails" with scenarios {
  expected = """
    Cycles sustained by rounding
      They can only have outputs in -3..4, in a region of 8 states.
      A complete search found 7 (7 stuck at one value).
        peak  period  start  outputs
           4       1  y1=4   4
           3       1  y1=3   3
        and 5 more, which --cycles can list

    Cycles that overflow
      There are none, since no state overflows.

    Verdict
      It hums. The largest cycle found peaks at 4.

    """
  expect_report("--cycles 2 --no-remedies --tolerance 3", sticking, 1, expected)
}

test "a filter with no hum is also called quiet to within the tolerance" with scenarios {
  expected = """
    Cycles sustained by rounding
      They can only have outputs in -7..7, in a region of 15 states.
      A complete search found none.

    Cycles that overflow
      There are none, since no state overflows.

    Verdict
      It's quiet to within 2 from every starting state.

    """
  expect_report(
    "--no-remedies --tolerance 2",
    sticking.replace("nearest", "toward-zero"),
    0,
    expected,
  )
}

test "a hum that overflow sustains is tolerated too" with scenarios {
  filter = """
    word 4
    fraction 3
    y1 add 9
    y2 subtract 6
    rounding toward-zero
    overflow wrap
    """
  expected = """
    Cycles sustained by rounding
      They can only have outputs in -5..5, in a region of 99 states.
      A complete search found none.

    Cycles that overflow
      A complete search found 2.
        peak  period  start       outputs
           7       6  y1=7 y2=-4  -6 4 -7 6 -4 7
           6       6  y1=6 y2=-5  -6 5 -6 6 -5 6

    Verdict
      It's quiet to within 7 from every starting state.

    """
  expect_report("--no-remedies --tolerance 7", filter, 0, expected)
}

test "the sprayer's flicker passes at a tolerance of 1" with scenarios {
  expected = """
    Steady input
      The input is 1000, and the level is 983.87.

    Cycles sustained by rounding
      They can only have outputs in 976..991, in a region of 786,432 states.
      A complete search found 4.
        peak  period  start                     outputs
           1    4309  y1=984 y2=984 carry=6811  984 984 984 984 984 984 984 984 984 984 ...
           1    4309  y1=984 y2=984 carry=6810  984 984 984 984 984 984 984 984 984 984 ...
        and 2 more, which --cycles can list

    Cycles that overflow
      There are none, since saturation provably dies out in this filter.

    Verdict
      It's quiet to within 1 from every starting state.

    """
  expect_report(
    "--input 1000 --no-remedies --cycles 2 --tolerance 1",
    with_carry(sprayer),
    0,
    expected,
  )
}

const truncating = """
  word 6
  fraction 3
  x0 add 2
  y1 add 5
  rounding floor
  overflow saturate
  """

test "a range counts only the inputs with a hum above the tolerance" with scenarios {
  expected = """
    Steady inputs
      input  level  rounding  overflow
          2   1.33        3         0
          5   3.33        3         0
          0   0.00        2         0
          1   0.67        2         0
          3   2.00        2         0
      and 1 more, which --cycles can list

    Verdict
      It hums at 2 of 6 inputs. The largest cycle found peaks at 3, at input 2.

    """
  expect_report("--input 0..5 --no-remedies --tolerance 2", truncating, 1, expected)
}

test "a range can pass with tolerated hums, and so can its remedies" with scenarios {
  expected = """
    Steady inputs
      input  level  rounding  overflow
          1   0.67        1         0
          2   1.33        1         0
          4   2.67        1         0
          5   3.33        1         0
          0   0.00        0         0
      and 1 more, which --cycles can list

    Verdict
      It's quiet to within 1 from every starting state, at all 6 inputs.

    Remedies, by the largest peak found
      rank  rounding  overflow  quiet from   change
         1        1         0   every state  (as described)
         2        1         0   every state  round to nearest
         3        1         0   every state  truncate toward zero
         4        2         0   -            round to nearest, drop the carry
         5        3         0   -            drop the carry
         6        3         0   -            truncate toward zero, drop the carry

    """
  expect_report("--input 0..5 --tolerance 1", with_carry(truncating), 0, expected)
}

// Returns a report's words, less its verdict and what its remedies are quiet from.
pub fn without_judgments(stdout: Str) -> List<Text> {
  var kept = List<Text>()
  for part in stdout.split_text("\n\n") {
    if part.starts_with("Verdict") { continue }
    is_remedies = part.starts_with("Remedies")
    for word in part.words() {
      is_quiet_cell = word is "every" | "state" | "-" or word.contains("..")
      if not (is_remedies and is_quiet_cell) { kept.push(word) }
    }
  }

  kept
}

test "raising the tolerance changes no cycle, peak or rank, and fails no filter that passed" (
  seed: u64,
) with scenarios {
  filter = model.driven_filter(seed, 8)
  inputs = model.inputs_toward_zero(filter, each(1, 3))
  args = "--input {inputs.low}{if inputs.size() > 1 { "..{inputs.high}" } else { "" }}"
  input = description.lines(filter).join("\n")
  with_tool(() => {
    var last = run_command(args, input: input)
    expect run_command("{args} --tolerance 0", input: input) == last
    for digits in ["1", "3", "256", "100000000000000000000"] {
      run = run_command("{args} --tolerance {digits}", input: input)
      expect without_judgments(run.stdout) == without_judgments(last.stdout)
      expect run.exit_code == last.exit_code or (last.exit_code, run.exit_code) == (1, 0)
      last = run
    }

    expect last.exit_code == if response.is_stable(filter) { 0 } else { 2 }
  })
}
