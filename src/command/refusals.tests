// Mistakes in a description or an option, which exit with 2 and print no report.
import server/scenarios { CommandResult, run_command }
import ../main { smoother, with_tool }

test "a bad description, an unstable filter and a missing file exit with 2" with scenarios {
  with_tool(() => {
    expect run_command("", input: smoother.replace("word 8", "word 64"))
      == CommandResult { exit_code: 2, stderr: "hum: line 1: expected 2 to 32 bits\n" }
    unstable = run_command("", input: smoother.replace("add 7", "add 8"))
    expect unstable.exit_code == 2 and unstable.stderr.contains("wouldn't settle")
    expect run_command("x")
      == CommandResult { exit_code: 2, stderr: "hum: \"x\": no such file or folder\n" }
    expect run_command("smoother --search-bits 35").exit_code == 2
  })
}

test "an input that can't be searched at exits with 2, and there's no report" with scenarios {
  with_tool(() => {
    (args, taps) = each(("0", ""), ("128", "x0 add 0"), ("64", "x0 add 2"), ("one", "x0 add 1"))
    run = run_command("--input {args}", input: smoother + taps)
    expect run.exit_code == 2 and run.stdout == "" and run.stderr.starts_with("hum: ")
  })
}

test "a range whose last level is outside the word is refused" with scenarios {
  input = "word 8\nfraction 4\nx0 add 2\ny1 add 15\nrounding nearest\noverflow saturate\n"
  stderr = "hum: at input 64 the level is 128.00, which is outside the word's -128..127\n"
  with_tool(() => {
    expect run_command("--input 60..64", input: input) == CommandResult { exit_code: 2, stderr }
  })
}

test "a level that's just outside the word isn't printed as its end" with scenarios {
  input = "word 16\nfraction 30\nx0 add 107374183\ny1 add 966367642\nrounding nearest\noverflow saturate\n"
  (end, side) = each((32767, "above"), (-32768, "below"))
  stderr = "hum: at input {end} the level is just {side} {end}, "
    + "which is outside the word's -32768..32767\n"
  with_tool(() => {
    expect run_command("--input {end}", input: input) == CommandResult { exit_code: 2, stderr }
  })
}

test "a tolerance that isn't a whole number, 0 or more, is refused" with scenarios {
  input = smoother.replace("wrap", "saturate")
  with_tool(() => {
    run = run_command("--tolerance {each("-1", "1.5", "one", "")}", input: input)
    expect run.exit_code == 2 and run.stdout == "" and run.stderr.contains("tolerance")
  })
}

test "a filter whose poles are on the unit circle is refused" with scenarios {
  input = "word 8\nfraction 3\ny1 add 12\ny2 subtract 8\nrounding nearest\noverflow saturate\n"
  stderr = "hum: even exact arithmetic wouldn't settle this filter: check its signs and fraction\n"
  with_tool(() => {
    expect run_command("", input: input) == CommandResult { exit_code: 2, stderr }
  })
}
