import ./model
import ./probe { Effort }
import ./survey { Limits }

fn number(word: Str) -> Int { word.to_int() else panic("expected a number") }

// This reads the printed rows as a user would, so it covers the wording as well as the search.
test "each printed cycle plays back on the model, and returns to its start" (seed: u64) {
  filter = model.small_filter(seed, 10)
  effort = Effort { starts: 20, steps: 1 << 16 }
  found = Survey.of(filter, Limits { sweep_states: 500, effort, listed_cycles: 1 << 20 })
  rows = of_survey(filter, found, 1 << 20).lines().filter(line => line.contains("y1="))
  expect rows.size == found.rounding.cycles.count + found.overflow.cycles.count
  for row in rows {
    words = row.words().list()
    fields = words.filter_map(word => word.cut('=').1).map(number)
    var start = State { outputs: [0; 4], carry: fields.get(filter.order) else 0 }
    for k in 0..filter.order { start.outputs[k] = i32(fields[k]) }

    outputs = words[2 + fields.size..].map(number)
    var state = start
    for output in outputs {
      state = model.step(filter, state).0
      expect state.outputs[0] == output
    }

    expect state == start and outputs.size == number(words[1])
    expect outputs.map(output => output.abs()).max() == number(words[0])
  }
}
