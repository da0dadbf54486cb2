// hum [FILE]
//
// Reads a fixed-point filter's description, and reports what keeps it moving at a steady input.
import cli
import io
import system
import ./description
import ./filter { Filter }
import ./inputs
import ./probe { Effort }
import ./readings { Reading }
import ./remedies { Remedy }
import ./report
import ./response
import ./search { Limits }
import ./span { Span }
import ./tolerance { Tolerance, zero }
import ./verdict { Verdict, covers, hums_above }

// Finds the oscillations that rounding or overflow sustains in a fixed-point filter.
// For --input, describe the input's taps by lines `x0` to `x4`, written as `y1` to `y4` are.
// Peaks are measured from the level, which is where exact arithmetic would settle.
// An output that stays at one value less than 1 from there is at rest.
// A hum within --tolerance is still counted and listed, but doesn't make the exit code 1.
data Options {
  file: cli.FileOrDash?,         // the filter's description, or else standard input
  input: Text?,                  // hold the input at X (or else 0), or at each of A..B (2 to 4,096)
  tolerance: Tolerance = zero,   // count a hum as quiet if its peak is N or less
  cycles: Positive = 5,          // list the N largest cycles of each kind, or N inputs of a range
  samples: Positive = 10,        // list N outputs of each cycle
  search_bits: SearchBits = 26,  // give a complete search the time and memory of 2^N states
  no_remedies: Bool,             // don't try other arithmetic
}

const max_search_bits = 34  // The largest bitmap is 2 GiB.

type Positive = Int where it >= 1
type SearchBits = Int where 16 <= it <= max_search_bits

Options is cli.Cli {
  file as "FILE", input as "--input X", tolerance as "--tolerance N"
}

table Exit  | code: u8 {
  quiet     | 0
  hums      | 1
  trouble   | 2
  undecided | 3
}

// A partial search soon stops finding larger cycles, so it gets a fraction of a sweep's time.
fn Options.limits(self, steady: Span) -> Limits {
  states = 1 << @search_bits
  Limits {
    sweep_states: states,
    effort: Effort { starts: states >> 12, steps: states >> 3 },
    listed_cycles: if steady.size() == 1 { @cycles } else { 1 },  // A range lists no cycles.
  }
}

fn Options.report_settings(self) -> report.Settings {
  report.Settings {
    tolerance: @tolerance,
    samples: @samples,
    max_rows: @cycles,
    shows_input: @input is not none,
    can_search_more: @search_bits < max_search_bits,
  }
}

fn read_filter(file: cli.FileOrDash?) -> Filter {
  filter = description.parse(io.reader_or_stdin(file?.path()).read_all().utf8_lossy())
  if not response.is_stable(filter) {
    fail description.Mistake {
      message: "even exact arithmetic wouldn't settle this filter: check its signs and fraction",
    }
  }

  filter
}

fn read_inputs(input: Text?, filter: Filter) -> Span {
  if input is some(text) { inputs.parse(text, filter) } else { Span { low: 0, high: 0 } }
}

// Returns the filter's own readings, and any remedies with the best first.
fn investigate(filter: Filter, steady: Span, options: Options) -> (List<Reading>, List<Remedy>) {
  limits = options.limits(steady)
  if options.no_remedies { return (readings.at_each(filter, steady, limits), []) }
  ranked = remedies.compare(filter, steady, limits)
  own = ranked.first_where(remedy => remedy.filter == filter) else panic("it's always compared")
  (own.readings, ranked)
}

fn complain(message: Str) -> u8 {
  io.report(Exit.trouble.code, "hum: {system.unquoted_line(message)}")
}

fn exit_for(found: [Reading], tolerance: Size) -> Exit {
  claim (result == :hums) == any reading in found { hums_above(reading.survey, tolerance) }
  claim (result == :quiet) == every reading in found {
    covers(reading.survey, tolerance) and not hums_above(reading.survey, tolerance)
  }

  match Verdict.of(found, tolerance) {
    :hums(_) => :hums
    :undecided(_) => :undecided
    :quiet => :quiet
  }
}

pub proof fn raising_the_tolerance_keeps_a_pass(found: [Reading], lower: Size, higher: Size) {
  require lower <= higher
  claim if exit_for(found, lower).code == 0 { exit_for(found, higher).code == 0 }
}

fn main() -> u8 {
  options = cli.read<Options>("hum") catch e { return cli.report(e) }
  filter = read_filter(options.file) catch e {
    return match e {
      description.Mistake(mistake) => complain(mistake.message)
      io.Error(error) => complain("{error}")
    }
  }

  steady = read_inputs(options.input, filter) catch mistake { return complain(mistake.message) }
  (found, ranked) = investigate(filter, steady, options)
  text = report.of_findings(filter, found, ranked, options.report_settings())
  io.write_stdout(text) catch e { return complain("the report is incomplete: {e}") }

  exit_for(found, options.tolerance.max_peak).code
}
