import ./model
import ./probe { Effort }
import ./search { Limits, tight }
import ./tolerance { zero }

fn settings_for(tolerance: Tolerance) -> Settings {
  Settings { tolerance, samples: 1, max_rows: 1, shows_input: false, can_search_more: true }
}

// Words the report on one input, with no remedies.
fn of_survey(filter: Filter, survey: Survey, tolerance: Tolerance, samples: Int = 1) -> Text {
  reading = Reading { input: filter.input, survey }
  of_findings(filter, [reading], [], Settings { ..settings_for(tolerance), samples })
}

fn number(word: Str) -> Int { word.to_int() else panic("expected a number") }

// This reads the printed rows as a user would, so it covers the wording as well as the search.
test "each printed cycle plays back on the model, and returns to its start" (seed: u64) {
  filter = model.each_small_filter(seed, 10)
  effort = Effort { starts: 20, steps: 1 << 16 }
  found = search.alone(filter, Limits { sweep_states: 500, effort, listed_cycles: 1 << 20 })
  rows =
    of_survey(filter, found, zero, samples: 1 << 20).lines().filter(line => line.contains("y1="))
  expect rows.size == found.rounding.cycles.count + found.overflow.cycles.count
  for row in rows {
    words = row.words().list()
    fields = words.filter_map(word => word.cut('=').1).map(number)
    var start = State { outputs: [0; 4], carry: fields.get(filter.order) else 0 }
    for k in 0..filter.order { start.outputs[k] = i32(fields[k]) }

    outputs = words[2 + fields.size..].map(number)
    var state = start
    for output in outputs {
      state = model.step(filter, state).0
      expect state.outputs[0] == output
    }

    expect state == start and outputs.size == number(words[1])
    expect outputs.map(output => model.distance(filter, output)).max() == number(words[0])
  }
}

// Reads the first range in a line, such as -3..4.
fn range_in(line: Str) -> Span? {
  (low, high) = (try line.words().first_where(word => word.contains(".."))).cut_text("..")
  Span { low: number(low), high: number((try high).trim_suffix(",").trim_suffix(".")) }
}

fn tolerating(peak: Int) -> Tolerance { Tolerance.read("{peak}") else panic("it's a whole number") }

fn expect_quiet_within(span: Span, filter: Filter, max_peak: Size) {
  fates = model.fates(filter)
  for start, end in fates.ends {
    if start.outputs[..filter.order].all(output => span.has(output)) {
      expect fates.loops[end].peak() <= max_peak
    }
  }
}

// A line may call no start quiet beyond what the survey does, and none that hums above `max_peak`
// on the model.
fn expect_says_quiet(line: Str, everywhere: Str, filter: Filter, found: Survey, max_peak: Size) {
  expect line.contains(everywhere) == (Quiet.of(found, max_peak) == :everywhere)
  within: Span? = if Quiet.of(found, max_peak) is :within(starts) { starts } else { none }

  expect range_in(line) == within
  if line.contains(everywhere) { expect_quiet_within(filter.outputs(), filter, max_peak) }
  if within is some(span) { expect_quiet_within(span, filter, max_peak) }
}

test "the printed region, coverage and verdict are true of the model" (seed: u64) {
  filter = model.each_small_filter(seed, 10)
  found = search.alone(filter, tight)
  max_peak = each(0, 1, found.cycle_peak())
  lines = of_survey(filter, found, tolerating(max_peak)).lines()
  verdict = lines.first_where(line => line.contains("quiet")) else ""
  expect_says_quiet(verdict, "every starting state", filter, found, max_peak)
  expect verdict.contains("quiet to within {max_peak} from") == (verdict != "" and max_peak > 0)
  expect lines.count(line => line.contains("A partial search"))
    == [found.rounding, found.overflow].count(finding => finding.coverage is :sampled(_))

  region = range_in(lines.first_where(line => line.contains("They can only")) else "") else return
  for one in model.fates(filter).loops {
    expect one.overflows or one.states.all(state => region.has(state.outputs[0]))
  }
}

test "a sampled region covers rounding just if it's within the tolerance" (seed: u64) {
  filter = model.each_small_filter(seed, 10)
  effort = Effort { starts: 3, steps: each(2, 1 << 10) }
  found = search.alone(filter, Limits { ..tight, sweep_states: 0, effort })
  bound = model.greatest_peak(filter, (found.region else return).axes[0])
  max_peak = each(max(bound - 1, 0), bound)
  text = of_survey(filter, found, tolerating(max_peak))
  [_, by_rounding, by_overflow, verdict] =
    text.split_text("\n\n").map(part => copy part) else panic("a report has four sections")
  expect range_in(by_rounding) == found.region?.axes[0]
  expect by_rounding.contains("A partial search")

  is_covered = max_peak >= bound
  passes = is_covered and by_overflow.contains("There are none")
  expect verdict.contains("every starting state") == passes
  expect verdict.contains(search_advice) == not passes
  expect range_in(verdict) == if is_covered and not passes { found.safe_starts } else { none }
  expect_says_quiet(verdict, "every starting state", filter, found, max_peak)
}

// Reads the number that ends the line with this phrase.
fn number_after(text: Str, phrase: Str) -> Int? { number((try text.cut_text(phrase).1).cut('.').0) }

test "an unsettled run is printed under its kind, and never as the largest cycle" (seed: u64) {
  filter = model.each_small_filter(seed, 14)
  for steps in [2, 8, 32] {
    found = search.alone(filter, Limits { ..tight, effort: Effort { starts: 3, steps } })
    text = of_survey(filter, found, zero)
    [_, by_rounding, by_overflow, verdict] =
      text.split_text("\n\n").map(part => copy part) else panic("a report has four sections")
    expect number_after(by_rounding, "still reaching ") == found.rounding.unsettled_peak
    expect number_after(by_overflow, "still reaching ") == found.overflow.unsettled_peak

    rows = (by_rounding.lines() + by_overflow.lines()).filter(line => line.contains("y1="))
    peaks = rows.map(row => number(row.words().list()[0]))
    expect number_after(verdict, "peaks at ") == peaks.max()
  }
}

// A partial search leaves a doubt, unless it's for rounding and the region is within the tolerance.
fn is_in_doubt(filter: Filter, found: Survey, max_peak: Size) -> Bool {
  is_bounded =
    found.region is some(region) and model.greatest_peak(filter, region.axes[0]) <= max_peak
  found.overflow.coverage is :sampled(_)
    or (found.rounding.coverage is :sampled(_) and not is_bounded)
}

test "an undecided verdict owns up to tolerated cycles, and takes none for an unsettled run" (
  seed: u64,
) {
  filter = model.each_small_filter(seed, 14)
  for steps in [2, 8, 32, 1 << 10] {
    found = search.alone(filter, Limits { ..tight, effort: Effort { starts: 3, steps } })
    max_peak = found.peak() + 1
    text = of_survey(filter, found, tolerating(max_peak))
    expect text.contains("Undecided.") == is_in_doubt(filter, found, max_peak)
    if not text.contains("Undecided.") { continue }
    expect text.contains("No cycle above {max_peak} ") == text.contains("y1=")
    expect text.contains("didn't settle")
      == text.lines().any(line => (number_after(line, "still reaching ") else 0) > 0)
  }
}

test "the remedy that's printed in full reads back as the one that was ranked first" (seed: u64) {
  described = model.small_filter(seed, 8)
  ranked = remedies.compare(described, Span { low: 0, high: 0 }, tight)
  text = of_remedies(ranked, zero)
  (_, in_full) = text.cut_text("The first remedy in full")
  expect ranked[0].filter
    == if in_full is some(lines) { description.parse(lines) } else { described }
}

test "each remedy's row has its own peaks, coverage and quiet starts" (seed: u64) {
  filter = model.each_small_filter(seed, 8)
  ranked = remedies.compare(filter, model.inputs_toward_zero(filter, 1), tight)
  max_peak = each(0, 2)
  rows = of_remedies(ranked, tolerating(max_peak)).lines()
  for index, remedy in ranked {
    (row, found) = (rows[2 + index], remedy.readings[0].survey)
    words = row.words().list()
    expect number(words[0]) == index + 1
    for column, finding in [found.rounding, found.overflow] {
      cell = words[1 + column]
      expect cell.ends_with("+") == (finding.coverage is :sampled(_))
      expect number(cell.trim_suffix("+")) == finding.peak()
    }

    expect_says_quiet(row, "every state", remedy.filter, found, max_peak)
  }
}

// What one input's own survey says, as the words of its row.
data Alone { input: Int, cells: List<Text>, found: Survey }

fn alone(filter: Filter, input: Int, limits: Limits) -> Alone {
  found = search.alone(filter.at(input), Limits { ..limits, listed_cycles: 100 })
  cells = [found.rounding, found.overflow].map(finding => {
    "{finding.peak()}{if finding.coverage is :sampled(_) { "+" } else { "" }}"
  })

  Alone { input, cells, found }
}

fn Alone.is_partial(self) -> Bool { @cells.any(cell => cell.ends_with("+")) }

fn Alone.goes_before(self, other: Alone) -> Bool {
  if @found.peak() != other.found.peak() { return @found.peak() > other.found.peak() }
  if @is_partial() != other.is_partial() { return @is_partial() }
  @input < other.input
}

fn verdict_for(filter: Filter, all: [Alone], max_peak: Size) -> Text {
  var humming = 0, peak = 0, at = 0
  for one in all {
    cycles = one.found.rounding.cycles.largest() + one.found.overflow.cycles.largest()
    humming += Int(cycles.any(cycle => cycle.peak() > max_peak))
    for cycle in cycles {
      if cycle.peak() > peak { (peak, at) = (cycle.peak(), one.input) }
    }
  }

  doubtful = all.count(one => is_in_doubt(filter.at(one.input), one.found, max_peak))
  if humming > 0 {
    "It hums at {humming} of {all.size} inputs. The largest cycle found peaks at {peak}, at input {at}."
  } else if doubtful > 0 {
    "Undecided at {doubtful} of {all.size} inputs."
  } else if max_peak > 0 {
    "It's quiet to within {max_peak} from every starting state, at all {all.size} inputs."
  } else {
    "It's quiet from every starting state, at all {all.size} inputs."
  }
}

test "a range's rows and verdict are what its inputs find alone" (
  seed: u64,
  can_search_more: Bool,
) {
  filter = model.driven_filter(seed, 12)
  inputs = model.inputs_toward_zero(filter, 8)
  if inputs.size() < 2 { return }
  limits = Limits { ..tight, effort: Effort { starts: 3, steps: each(4, 1 << 10) } }
  all = List.filled_by(inputs.size(), k => alone(filter, inputs.low + k, limits))
  var ordered = copy all
  ordered.sort_with(Alone.goes_before)
  listed = ordered.first_items(each(2, 8))
  max_peak = each(0, 2)

  settings = Settings {
    ..settings_for(tolerating(max_peak)),
    max_rows: listed.size,
    can_search_more,
  }

  text = of_findings(filter, readings.at_each(filter, inputs, limits), [], settings)
  [_, rows, verdict] = text.split_text("\n\n")
      .map(part => part.lines().map(line => copy line.trim()))
    else panic("a range's report has three sections")
  for index, one in listed {
    words = rows[2 + index].words().map(word => copy word)
    expect number(words[0]) == one.input and words[2..] == one.cells
  }

  var notes = List<Text>(), expected: List<Text> = ["Verdict", verdict_for(filter, all, max_peak)]
  if listed.size < all.size {
    notes.push("and {all.size - listed.size} more, which --cycles can list")
  }

  if listed.any(Alone.is_partial) { notes.push(partial_note) }
  passes = expected[1].starts_with("It's quiet")
  if can_search_more and not passes and all.any(Alone.is_partial) { expected.push(search_advice) }
  expect rows[2 + listed.size..] == notes and verdict == expected
}

test "over a range, a remedy's row has the worst of its inputs" (seed: u64) {
  filter = model.driven_filter(seed, 8)
  inputs = model.inputs_toward_zero(filter, 3)
  if inputs.size() < 2 { return }
  ranked = remedies.compare(filter, inputs, tight)
  max_peak = each(0, 2)
  rows = of_remedies(ranked, tolerating(max_peak)).lines()
  for index, remedy in ranked {
    all = List.filled_by(inputs.size(), k => alone(remedy.filter, inputs.low + k, tight))
    words = rows[2 + index].words().list()
    for column in 0..2 {
      cells = all.map(one => one.cells[column])
      expect words[1 + column].ends_with("+") == cells.any(cell => cell.ends_with("+"))
      expect number(words[1 + column].trim_suffix("+"))
        == cells.map(cell => number(cell.trim_suffix("+"))).max()
    }

    expect words[3]
      == if all.all(one => Quiet.of(one.found, max_peak) == :everywhere) { "every" } else { "-" }
  }
}
