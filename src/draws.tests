// Random filters, states and boxes that the tests of several modules draw. Unlike src/model.tests,
// these may use the program's own spans and regions.
import random { Rng }
import ./filter { Filter, State }
import ./model { Loop, plain_filter }
import ./region { Region, Slant }
import ./span { Span }

// Half of the draws are at an end of the span.
fn draw(edit rng: Rng, span: Span) -> Int {
  match rng.below(4) {
    0 => span.low
    1 => span.high
    else => span.low + rng.below(span.size())
  }
}

// Its word, fraction and coefficients can have any width, so it's seldom stable.
pub fn wide_filter(edit rng: Rng) -> Filter {
  limit = 1 << draw(edit rng, Span { low: 0, high: 31 })
  coefficients =
    List.filled_by(1 + rng.below(4), _ => draw(edit rng, Span { low: -limit, high: limit }))
  word_bits = draw(edit rng, Span { low: 2, high: 32 })
  var plain = plain_filter(word_bits, draw(edit rng, Span { low: 0, high: 31 }), coefficients)
  if rng.chance(0.5) {
    plain = model.with_any_input_taps(edit rng, plain, limit).at(draw(edit rng, plain.outputs()))
  }

  model.with_any_arithmetic(edit rng, plain)
}

// Draws the carry, and this many of the latest outputs.
pub fn any_state(edit rng: Rng, filter: Filter, count: Int) -> State {
  var state = State { outputs: [0; 4], carry: draw(edit rng, filter.carries()) }
  for k in 0..count { state.outputs[k] = i32(draw(edit rng, filter.outputs())) }
  state
}

// Each axis has this chance of being cut down to a few values near the level.
pub fn box_near_level(edit rng: Rng, filter: Filter, slant: Slant, chance: F64) -> Region {
  var box = Region { ..Region.whole(filter), slant }
  for k in 0..filter.order {
    if rng.chance(chance) {
      box.axes[k] = model.span_near_level(edit rng, filter, slant.weights(k))
    }
  }

  box
}

// Returns the model's hums that never leave the box.
pub fn hums_inside(filter: Filter, box: Region) -> List<Loop> {
  model.fates(filter).loops.filter(one => {
    one.peak() > 0 and one.states.all(state => box.index_of(state) is not none)
  })
}
