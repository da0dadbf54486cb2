// hum [FILE]
//
// Reads a fixed-point filter's description, and reports what keeps it moving at a steady input.
import cli
import io
import system
import ./description
import ./filter { Filter }
import ./inputs
import ./probe { Effort }
import ./readings { Reading, Verdict }
import ./remedies
import ./report
import ./response
import ./span { Span }
import ./survey { Limits }

// Finds the oscillations that rounding or overflow sustains in a fixed-point filter.
data Options {
  file: cli.FileOrDash?,         // the filter's description, or else standard input
  input: Text?,                  // hold the input at X for every `x` tap, and not at 0
  cycles: Positive = 5,          // list the N largest cycles of each kind
  samples: Positive = 10,        // list N outputs of each cycle
  search_bits: SearchBits = 26,  // give a complete search the time and memory of 2^N states
  no_remedies: Bool,             // don't try other arithmetic
}

const max_search_bits = 34  // The largest bitmap is 2 GiB.

type Positive = Int where it >= 1
type SearchBits = Int where 16 <= it <= max_search_bits

Options is cli.Cli { file as "FILE", input as "--input X" }

table Exit  | code: u8 {
  quiet     | 0
  hums      | 1
  trouble   | 2
  undecided | 3
}

// A partial search soon stops finding larger cycles, so it gets a fraction of a sweep's time.
fn Options.limits(self) -> Limits {
  states = 1 << @search_bits
  Limits {
    sweep_states: states,
    effort: Effort { starts: states >> 12, steps: states >> 3 },
    listed_cycles: @cycles,
  }
}

fn read_filter(file: cli.FileOrDash?, input: Text?) -> Filter {
  filter = description.parse(io.reader_or_stdin(file?.path()).read_all().utf8_lossy())
  if not response.is_stable(filter) {
    fail description.Mistake {
      message: "even exact arithmetic wouldn't settle this filter: check its signs and fraction",
    }
  }

  if input is some(text) { filter.at(inputs.parse(text, filter)) } else { filter }
}

// Returns the filter's own readings, and the report on its remedies.
fn investigate(filter: Filter, steady: Span, options: Options) -> (List<Reading>, Text) {
  if options.no_remedies {
    return (readings.at_each(filter, steady, options.limits()), "")
  }

  ranked = remedies.compare(filter, steady, options.limits())
  own = ranked.first_where(remedy => remedy.filter == filter) else panic("it's always compared")
  (own.readings, "\n" + report.of_remedies(ranked))
}

fn complain(message: Str) -> u8 {
  io.report(Exit.trouble.code, "hum: {system.unquoted_line(message)}")
}

fn exit_for(found: [Reading]) -> Exit {
  claim (result == :hums) == any reading in found { reading.survey.hums() }
  claim (result == :quiet)
    == every reading in found { reading.survey.is_complete() and not reading.survey.hums() }

  match Verdict.of(found) {
    :hums(_) => :hums
    :undecided(_) => :undecided
    :quiet => :quiet
  }
}

fn main() -> u8 {
  options = cli.read<Options>("hum") catch e { return cli.report(e) }
  filter = read_filter(options.file, options.input) catch e {
    return match e {
      description.Mistake(mistake) => complain(mistake.message)
      io.Error(error) => complain("{error}")
    }
  }

  (found, advice) = investigate(filter, Span { low: filter.input, high: filter.input }, options)
  can_search_more = options.search_bits < max_search_bits
  findings = report.of_survey(
    filter,
    found[0].survey,
    options.samples,
    can_search_more,
    shows_input: options.input is not none,
  )
  io.write_stdout(findings + advice) catch e { return complain("the report is incomplete: {e}") }

  exit_for(found).code
}
