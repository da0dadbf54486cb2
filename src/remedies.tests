import ./description
import ./model { plain_filter }
import ./probe { Effort }

const limits = Limits {
  sweep_states: 1 << 14,
  effort: Effort { starts: 50, steps: 1 << 14 },
  listed_cycles: 1,
}

fn labels(filter: Filter) -> List<Text> {
  candidates(filter).map(candidate => changes(filter, candidate).join(", "))
}

test "a filter that hums in both ways needs saturation and other rounding" {
  ranked = compare(plain_filter(6, 2, [6, -3]), limits)
  expect ranked.map(remedy => remedy.survey.peak()).is_sorted()
  expect ranked[..2].all(remedy => remedy.survey.quiet() == :everywhere)
  expect ranked[0].changes == ["carry the error", "saturate"]
  expect ranked[1].changes == ["truncate toward zero", "saturate"]
  expect ranked.filter(remedy => remedy.changes.size < 2).all(remedy => remedy.survey.hums())
}

test "an overflow cycle that's too long to close still counts against a remedy" {
  var filter = plain_filter(32, 31, [1 << 31, -(1 << 31), 3 << 29, -(1 << 30) - 3])
  filter.taps[2].kept_bits = 0
  ranked = compare(Filter { ..filter, rounding: :toward_zero, carries_error: true }, limits)
  place = ranked.find_where(remedy => remedy.changes.is_empty()) else panic("it's compared")
  expect ranked[place].survey.overflow.cycles.count == 0 and ranked[place].survey.peak() > 1 << 29
  expect ranked[place..].all(remedy => remedy.filter.overflow == :wrap)
}

test "saturation comes with an accumulator that's wide enough for it" {
  filter = Filter { ..plain_filter(16, 15, [62626, -29982]), accumulator_bits: 32 }
  expect labels(filter).has("saturate, 33-bit accumulator")
  expect labels(Filter { ..filter, overflow: :saturate }).has("33-bit accumulator")
}

test "exact products come with room for their fraction bits" {
  filter = description.parse(
    "word 8\nfraction 7\naccumulator 8\ny1 add 100 drop 7\nrounding floor\noverflow wrap"
  )
  expect labels(filter).has("round only the sum, carry the error, 15-bit accumulator")
}

test "a remedy keeps a last tap of 0, and makes it exact along with the others" {
  filter = description.parse(
    "word 8\nfraction 4\ny1 add 9 drop 2\ny2 add 0 drop 1\nrounding floor\noverflow wrap"
  )
  expect candidates(filter).all(candidate => candidate.order == 1 and candidate.tap_count == 2)
  expect description.lines(with_exact_products(filter)).has("y2 add 0")
}

test "a remedy rounds an input's product its own way, or makes it exact" {
  filter = description.parse(
    "word 8\nfraction 4\nx1 add 5 drop 2 ceiling\ny1 add 9\nrounding floor\noverflow wrap"
  )
  input_lines = Map.of(candidates(filter), candidate => {
    (changes(filter, candidate).join(", "), description.lines(candidate)[2])
  })

  expect input_lines.get("truncate down") == "x1 add 5 drop 2 floor"
  expect input_lines.get("round to nearest") == "x1 add 5 drop 2 nearest"
  expect input_lines.get("round only the sum") == "x1 add 5"
}

test "each candidate is the same filter, with its own label and a valid description" (seed: u64) {
  filter = model.small_filter(seed, 10)
  expect Set.of(labels(filter)).size == candidates(filter).size
  for candidate in candidates(filter) {
    expect description.parse(description.lines(candidate).join("\n")) == candidate
    expect candidate.word_bits == filter.word_bits
    expect candidate.fraction_bits == filter.fraction_bits
    expect candidate.taps.map(Tap.signed_coefficient) == filter.taps.map(Tap.signed_coefficient)
  }
}

test "equal peaks are ranked by coverage, the rounding peak, and then the changes" (seed: u64) {
  ranked = compare(model.small_filter(seed, 10), Limits { ..limits, sweep_states: 200 })
  keys = ranked.map(remedy => {
    (by_rounding, by_overflow) = (remedy.survey.rounding, remedy.survey.overflow)
    is_sampled = by_rounding.coverage is :sampled(_)
    [
      max(by_rounding.peak(), by_overflow.peak()),
      Int(is_sampled or by_overflow.coverage is :sampled(_)),
      by_rounding.peak(),
      Int(is_sampled),
      remedy.changes.size,
    ]
  })

  expect keys.is_sorted()
}
