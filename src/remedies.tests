import ./description
import ./model { plain_filter }
import ./probe { Effort }
import ./verdict { Quiet, hums_above }

const limits = Limits {
  sweep_states: 1 << 14,
  effort: Effort { starts: 50, steps: 1 << 14 },
  listed_cycles: 1,
}

const at_zero = Span { low: 0, high: 0 }

fn labels(filter: Filter, inputs: Span = at_zero) -> List<Text> {
  candidates(filter, inputs).map(candidate => changes(filter, candidate).join(", "))
}

test "a filter that hums in both ways needs saturation and other rounding" {
  ranked = compare(plain_filter(6, 2, [6, -3]), at_zero, limits)
  expect ranked.map(remedy => remedy.readings[0].survey.peak()).is_sorted()
  expect ranked[..2].all(remedy => Quiet.of(remedy.readings[0].survey, 0) == :everywhere)
  expect ranked[0].changes == ["carry the error", "saturate"]
  expect ranked[1].changes == ["truncate toward zero", "saturate"]
  expect ranked
    .filter(remedy => remedy.changes.size < 2)
    .all(remedy => hums_above(remedy.readings[0].survey, 0))
}

test "an overflow cycle that's too long to close still counts against a remedy" {
  var filter = plain_filter(32, 31, [1 << 31, -(1 << 31), 3 << 29, -(1 << 30) - 3])
  filter.taps[2].kept_bits = 0
  ranked =
    compare(Filter { ..filter, rounding: :toward_zero, carries_error: true }, at_zero, limits)
  place = ranked.find_where(remedy => remedy.changes.is_empty()) else panic("it's compared")
  own = ranked[place].readings[0].survey
  expect own.overflow.cycles.count == 0 and own.peak() > 1 << 29
  expect ranked[place..].all(remedy => remedy.filter.overflow == :wrap)
}

test "saturation comes with an accumulator that's wide enough for it" {
  filter = Filter { ..plain_filter(16, 15, [62626, -29982]), accumulator_bits: 32 }
  expect labels(filter).has("saturate, 33-bit accumulator")
  expect labels(Filter { ..filter, overflow: :saturate }).has("33-bit accumulator")
}

test "exact products come with room for their fraction bits" {
  filter = description.parse(
    "word 8\nfraction 7\naccumulator 8\ny1 add 100 drop 7\nrounding floor\noverflow wrap"
  )
  expect labels(filter).has("round only the sum, carry the error, 15-bit accumulator")
}

test "a remedy keeps a last tap of 0, and makes it exact along with the others" {
  filter = description.parse(
    "word 8\nfraction 4\ny1 add 9 drop 2\ny2 add 0 drop 1\nrounding floor\noverflow wrap"
  )
  expect candidates(filter, at_zero)
    .all(candidate => candidate.order == 1 and candidate.tap_count == 2)
  expect description.lines(with_exact_products(filter)).has("y2 add 0")
}

test "a remedy rounds an input's product its own way, or makes it exact" {
  filter = description.parse(
    "word 8\nfraction 4\nx1 add 5 drop 2 ceiling\ny1 add 9\nrounding floor\noverflow wrap"
  )
  input_lines = Map.of(candidates(filter, at_zero), candidate => {
    (changes(filter, candidate).join(", "), description.lines(candidate)[2])
  })

  expect input_lines.get("truncate down") == "x1 add 5 drop 2 floor"
  expect input_lines.get("round to nearest") == "x1 add 5 drop 2 nearest"
  expect input_lines.get("round only the sum") == "x1 add 5"
}

test "saturation is tried if any input can overflow, with an accumulator for them all" {
  plain = model.with_input_taps(plain_filter(8, 4, [-8]), [24])
  filter = Filter { ..plain, accumulator_bits: 12 }
  expect not labels(filter, Span { low: -42, high: 41 }).any(label => label.contains("saturate"))
  inputs = each(Span { low: -44, high: 0 }, Span { low: 0, high: 43 })
  expect labels(filter, inputs).has("saturate, 13-bit accumulator")
}

test "an input that overflows needn't be at an end of the range" {
  // The two products cancel at an even input, and add 1 at an odd one.
  filter = description.parse(
    "word 4\nfraction 3\nx0 add 4 drop 3 ceiling\nx1 subtract 4 drop 3 floor\ny1 add 7\n"
      + "rounding ceiling\noverflow wrap"
  )
  expect not labels(filter, Span { low: 2, high: 2 }).has("saturate")
  expect not labels(filter, at_zero).has("saturate")
  expect labels(filter, Span { low: 0, high: 2 }).has("saturate")
}

test "each candidate is the same filter, with its own label and a valid description" (seed: u64) {
  drawn = model.each_small_filter(seed, 10)
  (filter, inputs) = (drawn.at(0), model.inputs_toward_zero(drawn, 3))
  expect Set.of(labels(filter, inputs)).size == candidates(filter, inputs).size
  for candidate in candidates(filter, inputs) {
    expect model.input_taps(candidate).map(Tap.signed_coefficient)
      == model.input_taps(filter).map(Tap.signed_coefficient)
    expect description.parse(description.lines(candidate).join("\n")) == candidate
    expect candidate.word_bits == filter.word_bits
    expect candidate.fraction_bits == filter.fraction_bits
    expect candidate.taps.map(Tap.signed_coefficient) == filter.taps.map(Tap.signed_coefficient)
  }
}

test "a remedy keeps the described width, unless it needs room and that has too little" (
  seed: u64,
  spare_bits: u8,
) {
  drawn = model.each_small_filter(seed, 8)
  given = max(drawn.sum_fraction_bits() + 1 + spare_bits % 8, 2)
  filter = Filter { ..drawn.at(0), accumulator_bits: given }
  inputs = each(at_zero, model.inputs_toward_zero(drawn, 3))
  all = candidates(filter, inputs)
  for candidate in all {
    names = changes(filter, candidate)
    enough = max(given, model.narrowest_accumulator(candidate))
    roomy = Filter { ..candidate, accumulator_bits: enough }
    if names.has("round only the sum") or names.has("saturate") { expect candidate == roomy }
    if candidate.accumulator_bits != given {
      expect candidate == roomy and names.has("{enough}-bit accumulator")
    }

    // Whatever can overflow is also tried with saturation and room, even if it saturates already.
    if overflows_at_any(candidate, inputs) {
      expect all.has(Filter { ..roomy, overflow: :saturate })
    }

    if not names.has("round only the sum") and not names.has("saturate") {
      expect all.has(Filter { ..candidate, accumulator_bits: given })
    }
  }

  expect candidates(Filter { ..filter, accumulator_bits: none }, inputs)
    .all(candidate => candidate.accumulator_bits is none)
}

test "equal peaks are ranked by coverage, the rounding peak, and then the changes" (seed: u64) {
  filter = model.each_small_filter(seed, 10)
  tight = Limits { ..limits, sweep_states: each(0, 200) }
  ranked = compare(filter, model.inputs_toward_zero(filter, 3), tight)
  keys = ranked.map(remedy => {
    by_rounding = remedy.readings.map(reading => reading.survey.rounding)
    by_either = by_rounding + remedy.readings.map(reading => reading.survey.overflow)
    [
      by_either.map(finding => finding.peak()).max() else 0,
      Int(by_either.any(finding => finding.coverage is :sampled(_))),
      Int(remedy.readings.any(reading => reading.survey.overflow.coverage is :sampled(_))),
      by_rounding.map(finding => finding.peak()).max() else 0,
      Int(by_rounding.any(finding => finding.coverage is :sampled(_))),
      remedy.changes.size,
    ]
  })

  expect keys.is_sorted()
}
