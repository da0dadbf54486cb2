// Runs the real main on a simulated machine, for the tests in src/command/. That folder has a file
// for each subject, and the filters here are those that several of them use.
import server/scenarios { CommandResult, run_command }
import ./model

pub const smoother = "word 8\nfraction 3\ny1 add 7\nrounding nearest\noverflow wrap\n"

pub const sprayer = """
  word 16
  fraction 14
  accumulator 32
  x0 add 15
  x1 add 31
  x2 add 15
  y1 add 31313
  y2 subtract 14991
  rounding nearest
  overflow saturate
  """

// No argument rules out its overflow, and it has too many states to search them all.
pub const third_order = """
  word 16
  fraction 3
  x0 add 5
  y1 add 6
  y3 subtract 3
  rounding nearest
  carry yes
  overflow saturate
  """

pub fn with_tool(scene: fn()) {
  scenarios.run(main, autostart: false, files: [("smoother", smoother)], scene)
}

// Expects a whole report, which is the filter and then `findings`. The filter has to be printed
// just as it was described, unless `printed` is given.
pub fn expect_report(args: Str, filter: Str, exit_code: Int, findings: Str, printed: Str? = none) {
  filter_lines = (printed else filter).lines().map(line => "  {line}\n")
  stdout = "Filter\n{filter_lines.join("")}\n{findings}"
  with_tool(() => {
    expect run_command(args, input: filter) == CommandResult { exit_code, stdout }
  })
}

pub fn with_carry(filter: Str) -> Text { filter.replace("overflow", "carry yes\noverflow") }

test "a tolerated hum doesn't clear a partial search" with scenarios {
  input = "word 16\nfraction 3\nx0 add 4\ny1 add 6\ny3 subtract 3\nrounding nearest\ncarry yes\noverflow saturate"
  options = "--search-bits 16 --no-remedies --tolerance 2"
  expected = """
    Verdict
      Undecided. No cycle above 2 was found, but some starting states weren't covered.
      It's quiet to within 2 from every start with outputs in -20507..22108.
      A larger --search-bits may find more.

    """
  with_tool(() => {
    run = run_command("--input 1001 {options}", input: input)
    expect run.exit_code == 3 and run.stdout.ends_with(expected)

    range = run_command("--input 1000..1002 {options}", input: input)
    expect range.exit_code == 3 and range.stdout.contains("Undecided at 3 of 3 inputs.")
  })
}

test "a flicker that's too long to close is undecided until the tolerance holds its region"
    with scenarios {
  input = "word 32\nfraction 30\nx0 add 1000003\ny1 add 2052100608\ny2 subtract 982454785\n"
    + "rounding nearest\ncarry yes\noverflow saturate"
  with_tool(() => {
    options = "--input 1000 --search-bits 16 --no-remedies --tolerance"
    run = run_command("{options} {each(0, 1, 7)}", input: input)
    expect run.exit_code == 3 and run.stdout.contains("was still reaching 1.")
    expect run.stdout.contains("Undecided. No cycle closed, but one run didn't settle")

    passed = run_command("{options} {each(8, 1000)}", input: input)
    expect passed.exit_code == 0 and passed.stdout.ends_with("from every starting state.\n")
    expect without_judgments(passed.stdout) == without_judgments(run.stdout)
  })
}

test "a region covers a range's inputs and its remedies too, and leaves every +" with scenarios {
  input = "word 32\nfraction 30\nx0 add 1000003\ny1 add 2052100608\ny2 subtract 982454785\n"
    + "rounding nearest\ncarry yes\noverflow saturate"
  with_tool(() => {
    options = "--input 1000..1002 --search-bits 16 --tolerance"
    run = run_command("{options} 1", input: input)
    expect run.exit_code == 3 and not run.stdout.contains("every state")

    passed = run_command("{options} 8", input: input)
    expect passed.exit_code == 0 and not passed.stdout.contains("--search-bits")
    expect passed.stdout.contains("1+        0   every state  (as described)")
    expect without_judgments(passed.stdout) == without_judgments(run.stdout)
  })
}

// Returns a report's words, less its verdict and what its remedies are quiet from.
fn without_judgments(stdout: Str) -> List<Text> {
  var kept = List<Text>()
  for part in stdout.split_text("\n\n") {
    if part.starts_with("Verdict") { continue }
    is_remedies = part.starts_with("Remedies")
    for word in part.words() {
      is_quiet_cell = word is "every" | "state" | "-" or word.contains("..")
      if not (is_remedies and is_quiet_cell) { kept.push(word) }
    }
  }

  kept
}

test "raising the tolerance changes no cycle, peak or rank, and fails no filter that passed" (
  seed: u64,
) with scenarios {
  filter = model.driven_filter(seed, 8)
  inputs = model.inputs_toward_zero(filter, each(1, 3))
  args = "--input {inputs.low}{if inputs.size() > 1 { "..{inputs.high}" } else { "" }}"
  input = description.lines(filter).join("\n")
  with_tool(() => {
    var last = run_command(args, input: input)
    expect run_command("{args} --tolerance 0", input: input) == last
    for digits in ["1", "3", "256", "100000000000000000000"] {
      run = run_command("{args} --tolerance {digits}", input: input)
      expect without_judgments(run.stdout) == without_judgments(last.stdout)
      expect run.exit_code == last.exit_code or (last.exit_code, run.exit_code) == (1, 0)
      last = run
    }

    expect last.exit_code == if response.is_stable(filter) { 0 } else { 2 }
  })
}

test "the sprayer's flicker passes at a tolerance of 1" with scenarios {
  filter = """
    word 16
    fraction 14
    accumulator 32
    x0 add 15
    x1 add 31
    x2 add 15
    y1 add 31313
    y2 subtract 14991
    rounding nearest
    carry yes
    overflow saturate
    """
  expected = """
    Steady input
      The input is 1000, and the level is 983.87.

    Cycles sustained by rounding
      They can only have outputs in 976..991, in a region of 786,432 states.
      A complete search found 4.
        peak  period  start                     outputs
           1    4309  y1=984 y2=984 carry=6811  984 984 984 984 984 984 984 984 984 984 ...
           1    4309  y1=984 y2=984 carry=6810  984 984 984 984 984 984 984 984 984 984 ...
        and 2 more, which --cycles can list

    Cycles that overflow
      There are none, since saturation provably dies out in this filter.

    Verdict
      It's quiet to within 1 from every starting state.

    """
  expect_report("--input 1000 --no-remedies --cycles 2 --tolerance 1", filter, 0, expected)
}

test "a hum at the tolerance is quiet in the verdict and the remedies, and keeps its rank"
    with scenarios {
  filter = """
    word 8
    fraction 3
    y1 add 7
    rounding nearest
    overflow saturate
    """
  expected = """
    Cycles sustained by rounding
      They can only have outputs in -3..4, in a region of 8 states.
      A complete search found 7 (7 stuck at one value).
        peak  period  start  outputs
           4       1  y1=4   4
           3       1  y1=3   3
        and 5 more, which --cycles can list

    Cycles that overflow
      There are none, since no state overflows.

    Verdict
      It's quiet to within 4 from every starting state.

    Remedies, by the largest peak found
      rank  rounding  overflow  quiet from   change
         1        0         0   every state  carry the error
         2        0         0   every state  truncate toward zero
         3        0         0   every state  truncate down, carry the error
         4        0         0   every state  truncate toward zero, carry the error
         5        4         0   every state  (as described)
         6        7         0   -            truncate down

    The first remedy in full
      word 8
      fraction 3
      y1 add 7
      rounding nearest
      carry yes
      overflow saturate

    """
  expect_report("--cycles 2 --tolerance 4", filter, 0, expected)
}

test "a hum just above the tolerance still fails" with scenarios {
  filter = """
    word 8
    fraction 3
    y1 add 7
    rounding nearest
    overflow saturate
    """
  expected = """
    Cycles sustained by rounding
      They can only have outputs in -3..4, in a region of 8 states.
      A complete search found 7 (7 stuck at one value).
        peak  period  start  outputs
           4       1  y1=4   4
           3       1  y1=3   3
        and 5 more, which --cycles can list

    Cycles that overflow
      There are none, since no state overflows.

    Verdict
      It hums. The largest cycle found peaks at 4.

    """
  expect_report("--cycles 2 --no-remedies --tolerance 3", filter, 1, expected)
}

test "a hum that overflow sustains is tolerated too" with scenarios {
  filter = """
    word 4
    fraction 3
    y1 add 9
    y2 subtract 6
    rounding toward-zero
    overflow wrap
    """
  expected = """
    Cycles sustained by rounding
      They can only have outputs in -5..5, in a region of 99 states.
      A complete search found none.

    Cycles that overflow
      A complete search found 2.
        peak  period  start       outputs
           7       6  y1=7 y2=-4  -6 4 -7 6 -4 7
           6       6  y1=6 y2=-5  -6 5 -6 6 -5 6

    Verdict
      It's quiet to within 7 from every starting state.

    """
  expect_report("--no-remedies --tolerance 7", filter, 0, expected)
}

test "a filter with no hum is also called quiet to within the tolerance" with scenarios {
  filter = """
    word 8
    fraction 3
    y1 add 7
    rounding toward-zero
    overflow saturate
    """
  expected = """
    Cycles sustained by rounding
      They can only have outputs in -7..7, in a region of 15 states.
      A complete search found none.

    Cycles that overflow
      There are none, since no state overflows.

    Verdict
      It's quiet to within 2 from every starting state.

    """
  expect_report("--no-remedies --tolerance 2", filter, 0, expected)
}

test "a range counts only the inputs with a hum above the tolerance" with scenarios {
  filter = """
    word 6
    fraction 3
    x0 add 2
    y1 add 5
    rounding floor
    overflow saturate
    """
  expected = """
    Steady inputs
      input  level  rounding  overflow
          2   1.33        3         0
          5   3.33        3         0
          0   0.00        2         0
          1   0.67        2         0
          3   2.00        2         0
      and 1 more, which --cycles can list

    Verdict
      It hums at 2 of 6 inputs. The largest cycle found peaks at 3, at input 2.

    """
  expect_report("--input 0..5 --no-remedies --tolerance 2", filter, 1, expected)
}

test "a range can pass with tolerated hums, and so can its remedies" with scenarios {
  filter = """
    word 6
    fraction 3
    x0 add 2
    y1 add 5
    rounding floor
    carry yes
    overflow saturate
    """
  expected = """
    Steady inputs
      input  level  rounding  overflow
          1   0.67        1         0
          2   1.33        1         0
          4   2.67        1         0
          5   3.33        1         0
          0   0.00        0         0
      and 1 more, which --cycles can list

    Verdict
      It's quiet to within 1 from every starting state, at all 6 inputs.

    Remedies, by the largest peak found
      rank  rounding  overflow  quiet from   change
         1        1         0   every state  (as described)
         2        1         0   every state  round to nearest
         3        1         0   every state  truncate toward zero
         4        2         0   -            round to nearest, drop the carry
         5        3         0   -            drop the carry
         6        3         0   -            truncate toward zero, drop the carry

    """
  expect_report("--input 0..5 --tolerance 1", filter, 0, expected)
}

test "a region that's within the tolerance covers a partial search for rounding" with scenarios {
  filter = """
    word 24
    fraction 22
    x0 add 15018
    x1 add 30036
    x2 add 15018
    y1 add 7842268
    y2 subtract 3708037
    rounding nearest
    carry yes
    overflow saturate
    """
  expected = """
    Steady input
      The input is 1000, and the level is 999.98.

    Cycles sustained by rounding
      They can only have outputs in 995..1005, in a region of 138,412,032 states.
      A partial search from 2 starts found 1.
        peak   period  start                          outputs
           1  3784599  y1=1000 y2=1000 carry=1623446  1000 1000 1000 1000 1000 1000 1000 1000 1000 1000 ...

    Cycles that overflow
      There are none, since saturation provably dies out in this filter.

    Verdict
      It's quiet to within 6 from every starting state.

    """
  expect_report("--input 1000 --no-remedies --tolerance 6", filter, 0, expected)
}

test "a region that reaches just past the tolerance doesn't" with scenarios {
  filter = """
    word 24
    fraction 22
    x0 add 15018
    x1 add 30036
    x2 add 15018
    y1 add 7842268
    y2 subtract 3708037
    rounding nearest
    carry yes
    overflow saturate
    """
  expected = """
    Steady input
      The input is 1000, and the level is 999.98.

    Cycles sustained by rounding
      They can only have outputs in 995..1005, in a region of 138,412,032 states.
      A partial search from 2 starts found 1.
        peak   period  start                          outputs
           1  3784599  y1=1000 y2=1000 carry=1623446  1000 1000 1000 1000 1000 1000 1000 1000 1000 1000 ...

    Cycles that overflow
      There are none, since saturation provably dies out in this filter.

    Verdict
      Undecided. No cycle above 5 was found, but some starting states weren't covered.
      A larger --search-bits may find more.

    """
  expect_report("--input 1000 --no-remedies --tolerance 5", filter, 3, expected)
}
