import ./model
import ./probe { Effort }
import ./survey { Limits }

fn number(word: Str) -> Int { word.to_int() else panic("expected a number") }

// This reads the printed rows as a user would, so it covers the wording as well as the search.
test "each printed cycle plays back on the model, and returns to its start" (seed: u64) {
  filter = model.each_small_filter(seed, 10)
  effort = Effort { starts: 20, steps: 1 << 16 }
  found = Survey.of(filter, Limits { sweep_states: 500, effort, listed_cycles: 1 << 20 })
  rows = of_survey(filter, found, 1 << 20, can_search_more: true)
    .lines()
    .filter(line => line.contains("y1="))
  expect rows.size == found.rounding.cycles.count + found.overflow.cycles.count
  for row in rows {
    words = row.words().list()
    fields = words.filter_map(word => word.cut('=').1).map(number)
    var start = State { outputs: [0; 4], carry: fields.get(filter.order) else 0 }
    for k in 0..filter.order { start.outputs[k] = i32(fields[k]) }

    outputs = words[2 + fields.size..].map(number)
    var state = start
    for output in outputs {
      state = model.step(filter, state).0
      expect state.outputs[0] == output
    }

    expect state == start and outputs.size == number(words[1])
    expect outputs.map(output => model.distance(filter, output)).max() == number(words[0])
  }
}

// Reads the first range in a line, such as -3..4.
fn range_in(line: Str) -> Span? {
  (low, high) = (try line.words().first_where(word => word.contains(".."))).cut_text("..")
  Span { low: number(low), high: number((try high).trim_suffix(",").trim_suffix(".")) }
}

fn expect_quiet_within(span: Span, filter: Filter) {
  fates = model.fates(filter)
  for start, end in fates.ends {
    if start.outputs[..filter.order].all(output => span.has(output)) {
      expect fates.loops[end].peak() == 0
    }
  }
}

// A line may call no start quiet beyond what the survey does, and none that hums on the model.
fn expect_says_quiet(line: Str, everywhere: Str, filter: Filter, found: Survey) {
  expect line.contains(everywhere) == (found.quiet() == :everywhere)
  within: Span? = if found.quiet() is :within(starts) { starts } else { none }

  expect range_in(line) == within
  if line.contains(everywhere) { expect_quiet_within(filter.outputs(), filter) }
  if within is some(span) { expect_quiet_within(span, filter) }
}

const tight = Limits {
  sweep_states: 100,
  effort: Effort { starts: 3, steps: 1 << 10 },
  listed_cycles: 1,
}

test "the printed region, coverage and verdict are true of the model" (seed: u64) {
  filter = model.each_small_filter(seed, 10)
  found = Survey.of(filter, tight)
  lines = of_survey(filter, found, 1, can_search_more: true).lines()
  verdict = lines.first_where(line => line.contains("quiet")) else ""
  expect_says_quiet(verdict, "every starting state", filter, found)
  expect lines.count(line => line.contains("A partial search"))
    == [found.rounding, found.overflow].count(finding => finding.coverage is :sampled(_))

  region = range_in(lines.first_where(line => line.contains("They can only")) else "") else return
  for one in model.fates(filter).loops {
    expect one.overflows or one.states.all(state => region.has(state.outputs[0]))
  }
}

// Reads the number that ends the line with this phrase.
fn number_after(text: Str, phrase: Str) -> Int? { number((try text.cut_text(phrase).1).cut('.').0) }

test "an unsettled run is printed under its kind, and never as the largest cycle" (seed: u64) {
  filter = model.each_small_filter(seed, 14)
  for steps in [2, 8, 32] {
    found = Survey.of(filter, Limits { ..tight, effort: Effort { starts: 3, steps } })
    text = of_survey(filter, found, 1, can_search_more: true)
    [_, by_rounding, by_overflow, verdict] =
      text.split_text("\n\n").map(part => copy part) else panic("a report has four sections")
    expect number_after(by_rounding, "still reaching ") == found.rounding.unsettled_peak
    expect number_after(by_overflow, "still reaching ") == found.overflow.unsettled_peak

    rows = (by_rounding.lines() + by_overflow.lines()).filter(line => line.contains("y1="))
    peaks = rows.map(row => number(row.words().list()[0]))
    expect number_after(verdict, "peaks at ") == peaks.max()
  }
}

test "the remedy that's printed in full reads back as the one that was ranked first" (seed: u64) {
  described = model.small_filter(seed, 8)
  ranked = remedies.compare(described, Span { low: 0, high: 0 }, tight)
  text = of_remedies(ranked)
  (_, in_full) = text.cut_text("The first remedy in full")
  expect ranked[0].filter
    == if in_full is some(lines) { description.parse(lines) } else { described }
}

test "each remedy's row has its own peaks, coverage and quiet starts" (seed: u64) {
  filter = model.each_small_filter(seed, 8)
  ranked = remedies.compare(filter, model.inputs_toward_zero(filter, 1), tight)
  rows = of_remedies(ranked).lines()
  for index, remedy in ranked {
    (row, found) = (rows[2 + index], remedy.readings[0].survey)
    words = row.words().list()
    expect number(words[0]) == index + 1
    for column, finding in [found.rounding, found.overflow] {
      cell = words[1 + column]
      expect cell.ends_with("+") == (finding.coverage is :sampled(_))
      expect number(cell.trim_suffix("+")) == finding.peak()
    }

    expect_says_quiet(row, "every state", remedy.filter, found)
  }
}
