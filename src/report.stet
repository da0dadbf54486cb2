// Words surveys for the firmware's author.
import unicode
import ./cycle { Cycle, Tally }
import ./description
import ./filter { Filter, State }
import ./level { Level }
import ./readings { Reading, Summary, Worst }
import ./remedies { Remedy }
import ./span { Span }
import ./survey { Coverage, Finding, Survey }
import ./tolerance { Tolerance }
import ./verdict { Quiet, Verdict }

const partial_note = "+ means that the search was partial, so there may be a larger one."
const search_advice = "A larger --search-bits may find more."

pub data Settings {
  tolerance: Tolerance,
  samples: Int,           // It lists at most this many outputs of each cycle.
  max_rows: Int,          // It lists at most this many inputs of a range.
  shows_input: Bool,      // A single input gets a section only if the user gave it.
  can_search_more: Bool,  // A larger --search-bits would be accepted.
}

// Words the whole report, on one input or a range. `ranked` is empty if no remedies were tried.
pub fn of_findings(filter: Filter, found: [Reading], ranked: [Remedy], settings: Settings) -> Text {
  var sections: List<Text> = [section("Filter", description.lines(filter))]
  if found is [only] {
    sections += survey_sections(filter.at(only.input), only.survey, settings)
  } else {
    sections.push(section("Steady inputs", input_lines(filter, found, settings.max_rows)))
  }

  sections.push(section("Verdict", verdict_lines(found, settings)))
  if not ranked.is_empty() { sections.push(of_remedies(ranked, settings.tolerance)) }
  sections.join("\n")
}

fn survey_sections(filter: Filter, survey: Survey, settings: Settings) -> List<Text> {
  var sections = List<Text>()
  if settings.shows_input {
    steady = "The input is {filter.input}, and the level is {Level.of(filter).text()}."
    sections.push(section("Steady input", [steady]))
  }

  by_rounding = [region_line(survey)] + finding_lines(filter, survey.rounding, settings.samples)
  sections.push(section("Cycles sustained by rounding", by_rounding))
  by_overflow = finding_lines(filter, survey.overflow, settings.samples)
  sections.push(section("Cycles that overflow", by_overflow))
  sections
}

fn input_lines(filter: Filter, found: [Reading], max_rows: Int) -> List<Text> {
  var listed = readings.worst_first(found)
  listed.truncate(max_rows)
  var rows: List<List<Text>> = [["input", "level", "rounding", "overflow"]]
  for reading in listed {
    summary = Summary.of([reading])
    rows.push([
      "{reading.input}",
      Level.of(filter.at(reading.input)).text(),
      peak_cell(summary.rounding),
      peak_cell(summary.overflow),
    ])
  }

  var lines = table_lines(rows, [:right, :right, :right, :right])
  lines += unlisted_lines(found.size - listed.size)
  if not Summary.of(listed).is_complete() { lines.push(partial_note) }
  lines
}

fn of_remedies(ranked: [Remedy], tolerance: Tolerance) -> Text {
  var rows: List<List<Text>> = [["rank", "rounding", "overflow", "quiet from", "change"]]
  for index, remedy in ranked {
    summary = remedy.summary()
    rows.push([
      "{index + 1}",
      peak_cell(summary.rounding),
      peak_cell(summary.overflow),
      quiet_cell(remedy.readings, tolerance.max_peak),
      if remedy.changes.is_empty() { "(as described)" } else { remedy.changes.join(", ") },
    ])
  }

  var lines = table_lines(rows, [:right, :right, :right, :left, :left])
  if ranked.any(remedy => not remedy.summary().is_complete()) { lines.push(partial_note) }

  var text = section("Remedies, by the largest peak found", lines)
  if ranked.first() is some(best) and not best.changes.is_empty() {
    text += "\n" + section("The first remedy in full", description.lines(best.filter))
  }

  text
}

fn peak_cell(worst: Worst) -> Text { "{worst.peak}{if worst.is_complete { " " } else { "+" }}" }

fn quiet_cell(found: [Reading], tolerance: Size) -> Text {
  if Verdict.of(found, tolerance) == :quiet { return "every state" }
  if quiet_starts(found, tolerance) is some(starts) { range(starts) } else { "-" }
}

// A range has none to print, since they lie around each input's own level.
fn quiet_starts(found: [Reading], tolerance: Size) -> Span? {
  if found is [only] and Quiet.of(only.survey, tolerance) is :within(starts) {
    starts
  } else {
    none
  }
}

fn section(title: Str, lines: [Text]) -> Text {
  "{title}\n" + lines.map(line => "  {line}\n").join("")
}

fn table_lines(rows: [List<Text>], alignments: [unicode.Align]) -> List<Text> {
  unicode.format_table(rows, alignments).lines().map(line => copy line.trim_end())
}

fn range(span: Span) -> Text { "{span.low}..{span.high}" }

fn region_line(survey: Survey) -> Text {
  region =
    survey.region else return "The filter dies away too slowly to bound, so they could be anywhere."
  size = if region.size() is some(count) { counted(count, "state") } else { "2^63 states or more" }
  "They can only have outputs in {range(region.axes[0])}, in a region of {size}."
}

fn counted(count: Int, noun: Str) -> Text {
  "{count.with_commas()} {noun}{if count == 1 { "" } else { "s" }}"
}

fn finding_lines(filter: Filter, finding: Finding, samples: Int) -> List<Text> {
  var lines: List<Text> = [coverage_line(finding)]
  if finding.unsettled_peak is some(peak) {
    lines.push("One run didn't repeat in the time allowed, and was still reaching {peak}.")
  }

  lines + cycle_lines(filter, finding.cycles, samples)
}

fn coverage_line(finding: Finding) -> Text {
  tally = finding.cycles
  var found: Text = if tally.count == 0 { "none" } else { tally.count.with_commas() }
  if tally.stuck_count > 0 {
    found += " ({tally.stuck_count.with_commas()} stuck at one value)"
  }

  match finding.coverage {
    :swept => "A complete search found {found}."
    :sampled(starts) => "A partial search from {counted(starts, "start")} found {found}."
    :cannot_overflow => "There are none, since no state overflows."
    :saturation_dies_out => "There are none, since saturation provably dies out in this filter."
  }
}

fn cycle_lines(filter: Filter, tally: Tally, samples: Int) -> List<Text> {
  listed = tally.largest()
  if listed.is_empty() { return [] }
  var rows: List<List<Text>> = [["peak", "period", "start", "outputs"]]
  for cycle in listed {
    rows.push([
      "{cycle.peak()}",
      "{cycle.period}",
      state_text(filter, cycle.start),
      outputs_text(filter, cycle, samples),
    ])
  }

  var lines = table_lines(rows, [:right, :right, :left, :left])
  lines += unlisted_lines(tally.count - listed.size)
  lines.map(line => "  {line}")
}

fn unlisted_lines(count: Int) -> List<Text> {
  if count > 0 { ["and {count.with_commas()} more, which --cycles can list"] } else { [] }
}

fn state_text(filter: Filter, state: State) -> Text {
  var fields = List.filled_by(filter.order, k => "y{k + 1}={state.outputs[k]}")
  if filter.carries_error { fields.push("carry={state.carry}") }
  fields.join(" ")
}

fn outputs_text(filter: Filter, cycle: Cycle, samples: Int) -> Text {
  var outputs = List<Text>(), state = cycle.start
  for _ in 0..min(samples, cycle.period) {
    state = filter.step(state).state
    outputs.push("{state.outputs[0]}")
  }

  if cycle.period > samples { outputs.push("...") }
  outputs.join(" ")
}

fn verdict_lines(found: [Reading], settings: Settings) -> List<Text> {
  tolerance = settings.tolerance
  var lines: List<Text> = match Verdict.of(found, tolerance.max_peak) {
    :quiet => return [quiet_line(found, tolerance)]
    :hums(count) => [hum_line(found, count)]
    :undecided(count) => [undecided_line(found, count, tolerance)]
  }

  if quiet_starts(found, tolerance.max_peak) is some(starts) {
    lines.push("{quiet_phrase(tolerance)} from every start with outputs in {range(starts)}.")
  }

  if settings.can_search_more and not Summary.of(found).is_complete() { lines.push(search_advice) }
  lines
}

fn quiet_phrase(tolerance: Tolerance) -> Text {
  if tolerance.max_peak == 0 { "It's quiet" } else { "It's quiet to within {tolerance}" }
}

fn quiet_line(found: [Reading], tolerance: Tolerance) -> Text {
  quiet = "{quiet_phrase(tolerance)} from every starting state"
  if found.size == 1 { "{quiet}." } else { "{quiet}, at all {counted(found.size, "input")}." }
}

fn hum_line(found: [Reading], count: Int) -> Text {
  loudest = found.min_by(reading => (-reading.survey.cycle_peak(), reading.input))
    else panic("one of them hums")
  largest = "The largest cycle found peaks at {loudest.survey.cycle_peak()}"
  if found.size == 1 { return "It hums. {largest}." }
  "It hums at {share_of_inputs(count, found)}. {largest}, at input {loudest.input}."
}

fn undecided_line(found: [Reading], count: Int, tolerance: Tolerance) -> Text {
  [only] = found else return "Undecided at {share_of_inputs(count, found)}."
  survey = only.survey
  no_cycle: Text = if survey.cycle_peak() == 0 { "No cycle" } else { "No cycle above {tolerance}" }
  if survey.unsettled_peak() > 0 {
    "Undecided. {no_cycle} closed, but one run didn't settle: it hums, or dies away very slowly."
  } else {
    "Undecided. {no_cycle} was found, but some starting states weren't covered."
  }
}

fn share_of_inputs(count: Int, found: [Reading]) -> Text {
  "{count.with_commas()} of {counted(found.size, "input")}"
}
