// Runs the real main on a simulated machine, for the tests in src/command/. That folder has a file
// for each subject, and the filters here are those that several of them use.
import server/scenarios { CommandResult, run_command }

pub const smoother = "word 8\nfraction 3\ny1 add 7\nrounding nearest\noverflow wrap\n"

pub const sprayer = """
  word 16
  fraction 14
  accumulator 32
  x0 add 15
  x1 add 31
  x2 add 15
  y1 add 31313
  y2 subtract 14991
  rounding nearest
  overflow saturate
  """

// No argument rules out its overflow, and it has too many states to search them all.
pub const third_order = """
  word 16
  fraction 3
  x0 add 5
  y1 add 6
  y3 subtract 3
  rounding nearest
  carry yes
  overflow saturate
  """

pub fn with_tool(scene: fn()) {
  scenarios.run(main, autostart: false, files: [("smoother", smoother)], scene)
}

// Expects a whole report, which is the filter and then `findings`. The filter has to be printed
// just as it was described, unless `printed` is given.
pub fn expect_report(args: Str, filter: Str, exit_code: Int, findings: Str, printed: Str? = none) {
  filter_lines = (printed else filter).lines().map(line => "  {line}\n")
  stdout = "Filter\n{filter_lines.join("")}\n{findings}"
  with_tool(() => {
    expect run_command(args, input: filter) == CommandResult { exit_code, stdout }
  })
}

pub fn with_carry(filter: Str) -> Text { filter.replace("overflow", "carry yes\noverflow") }
